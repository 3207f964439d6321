// Keeps a member from promising the same time twice. It only ever looks at the caller's own
// partnerships, so a refusal can't tell them of a partner's other meetings.
import calls
import time
import server/backend { Tx }
import ./access { OwnPartnership }
import ./account
import ./club_time
import ./held_time { holds_ignoring_lapsed, is_free_elsewhere_counting_lapsed }
import ./rows/schedule { Schedule, Slot, schedule_at }
import ./state { State }

// Fails unless the caller is free to meet this partner at each of these times. The pair's own
// proposal is about to be replaced or accepted, so it's no clash.
pub fn make_room(edit db: State, tx: Tx, mine: OwnPartnership, slots: [Slot]) {
  claim has_only_lost_lapsed(db, old db, tx)
  claim if succeeds {
    every slot in slots {
      is_free_elsewhere_counting_lapsed(db, tx.user_id, mine.id, slot)
    }
  }

  remove_lapsed_proposals(edit db, tx)
  check_free(db, tx.user_id, mine, slots)
  check_days(mine.schedule(db), slots)
}

// The times that `make_room` would refuse to overlap, for a pair that has no open proposal.
pub fn held_times(db: State, caller_id: Str, now: Moment) -> List<Slot> {
  claim if succeeds {
    every id: Text {
      every slot: Slot {
        if holds_ignoring_lapsed(db, id, caller_id, slot, now) { result.has(slot) }
      }
    }
  }

  access.partnerships(db, caller_id).flat_map(mine => held_in(db, mine, now))
}

fn held_in(db: State, mine: OwnPartnership, now: Moment) -> List<Slot> {
  claim every slot: Slot {
    result.has(slot) == schedule_at(db, mine.id).holds_ignoring_lapsed(mine.side, slot, now)
  }

  schedule = mine.schedule(db)
  if schedule.open_proposal(now) is none {
    schedule.booked_slots()
  } else {
    schedule.held_counting_lapsed(mine.side)
  }
}

fn check_free(db: State, caller_id: Str, mine: OwnPartnership, slots: [Slot]) {
  claim if succeeds {
    every slot in slots {
      is_free_elsewhere_counting_lapsed(db, caller_id, mine.id, slot)
    }
  }

  all_mine = access.partnerships(db, caller_id)
  for at, other in all_mine {
    invariant every done in all_mine[..at] { done.id == mine.id or is_free_in(db, done, slots) }

    if clash_in(db, other, other.id == mine.id, slots) is some(reason) {
      fail calls.invalid(reason)
    }
  }
}

fn clash_in(db: State, mine: OwnPartnership, ignores_proposal: Bool, slots: [Slot]) -> Text? {
  claim if result is none and not ignores_proposal { is_free_in(db, mine, slots) }

  (schedule, name) = (mine.schedule(db), account.name_of(db, mine.partner_id()))
  if first_overlap(schedule.booked_slots(), slots) is some(held) {
    return "That overlaps your meeting with {name} on {when(held)}."
  }

  if ignores_proposal { return none }
  proposed = try first_overlap(schedule.proposed_by(mine.side), slots)
  "That overlaps the meeting that you've proposed to {name} for {when(proposed)}."
}

// A pair has one entry of minutes for each day.
fn check_days(schedule: Schedule, slots: [Slot]) {
  days = slots.map(day_of)
  if schedule.booked_slots().first_where(it => days.has(day_of(it))) is some(held) {
    fail calls.invalid("You two already meet on {when(held)}, and can book one meeting a day.")
  }
}

// If these were only ignored, setting the clock back would let one be accepted for a time that its
// sender has since given to someone else.
fn remove_lapsed_proposals(edit db: State, tx: Tx) {
  claim has_only_lost_lapsed(db, old db, tx)

  for mine in access.partnerships(db, tx.user_id) {
    invariant has_only_lost_lapsed(db, old db, tx)

    remove_if_lapsed(edit db, mine, tx.now)
  }
}

fn remove_if_lapsed(edit db: State, mine: OwnPartnership, now: Moment) {
  claim identical(db, State { ..old db, schedules: db.schedules })
  claim db.schedules.differs_only_at((old db).schedules, mine.id)
  claim db.schedules.row(mine.id) == (old db).schedules.row(mine.id)
    or has_lost_lapsed(db, old db, mine.id, now)

  saved = mine.schedule(db)
  if saved.proposal is some(proposal) and proposal.has_lapsed(now) {
    mine.save_schedule(edit db, Schedule { ..saved, proposal: none })
  }
}

fn first_overlap(held: [Slot], wanted: [Slot]) -> Slot? {
  claim (result is none) == every one in held {
    every other in wanted { not one.overlaps(other) }
  }

  held.filter(slot => wanted.any(it => it.overlaps(slot))).min_by(it => it.starts)
}

fn when(slot: Slot) -> Text { club_time.in_words(slot.starts) }

fn day_of(slot: Slot) -> time.Date { club_time.at(slot.starts).day }

// ## For the claims above

spec fn is_free_in(db: State, mine: OwnPartnership, slots: [Slot]) -> Bool {
  every held: Slot {
    if schedule_at(db, mine.id).holds_counting_lapsed(mine.side, held) {
      every slot in slots { not held.overlaps(slot) }
    }
  }
}

spec fn has_lost_lapsed(db: State, earlier: State, id: Str, now: Moment) -> Bool {
  earlier.schedules.row(id) is not none
    and db.schedules.row(id)?.owner == id
    and schedule_at(earlier, id).proposal?.has_lapsed(now) == true
    and schedule_at(db, id).proposal is none
    and schedule_at(db, id).bookings == schedule_at(earlier, id).bookings
}

// Whether all that has changed is that some of the caller's proposals have gone, having lapsed.
spec fn has_only_lost_lapsed(db: State, earlier: State, tx: Tx) -> Bool {
  identical(db, State { ..earlier, schedules: db.schedules }) and every id: Text {
    db.schedules.row(id) == earlier.schedules.row(id)
      or (db.partnerships.row(id)?.side_of(tx.user_id) is not none
        and has_lost_lapsed(db, earlier, id, tx.now))
  }
}
