// Keeps a member from promising the same time twice. It only ever looks at the caller's own
// partnerships, so a refusal can't tell them of a partner's other meetings.
import calls
import time
import server/backend { Tx }
import ./access { OwnPartnership }
import ./account
import ./club_time
import ./held_time { holds_ignoring_lapsed, is_free_elsewhere_counting_lapsed }
import ./rows/schedule { Schedule, Slot, schedule_at }
import ./state { State }

// The times that the caller holds with one partner. A proposal that has lapsed isn't among them.
pub type Held { partnership_id: Text, partner_id: Text, booked: List<Slot>, proposed: List<Slot> }

pub fn Held.overlaps(self, slot: Slot) -> Bool {
  claim result == any held: Slot { @has(held) and held.overlaps(slot) }

  @booked.any(it => it.overlaps(slot)) or @proposed.any(it => it.overlaps(slot))
}

// The proposal form steers around these, and `make_room` refuses to overlap them.
pub fn held_times(db: State, caller_id: Str, now: Moment) -> List<Held> {
  claim if succeeds {
    every id: Text {
      every slot: Slot {
        if holds_ignoring_lapsed(db, id, caller_id, slot, now) {
          result.any(it => it.partnership_id == id and it.has(slot))
        }
      }
    }
  }

  access.partnerships(db, caller_id).map(mine => held_in(db, mine, now))
}

fn held_in(db: State, mine: OwnPartnership, now: Moment) -> Held {
  claim result.partnership_id == mine.id
  claim every slot: Slot {
    result.has(slot) == schedule_at(db, mine.id).holds_ignoring_lapsed(mine.side, slot, now)
  }

  schedule = mine.schedule(db)
  Held {
    partnership_id: mine.id,
    partner_id: mine.partner_id(),
    booked: schedule.booked_slots(),
    proposed: if schedule.open_proposal(now) is none {
      []
    } else {
      schedule.proposed_by(mine.side)
    },
  }
}

// Deletes the lapsed proposals in all of the caller's partnerships, whoever sent them. It then
// fails unless the caller is free to meet this partner at each of these times.
pub fn make_room(edit db: State, tx: Tx, mine: OwnPartnership, slots: [Slot]) {
  claim has_only_lost_lapsed(db, old db, tx)
  claim if succeeds {
    every slot in slots {
      is_free_elsewhere_counting_lapsed(db, tx.user_id, mine.id, slot)
    }
  }

  remove_lapsed_proposals(edit db, tx)
  check_clashes(db, held_times(db, tx.user_id, tx.now), mine.id, slots)
  check_days(mine.schedule(db), slots)
}

fn check_clashes(db: State, all_held: [Held], partnership_id: Str, slots: [Slot]) {
  claim if succeeds {
    every held in all_held {
      if held.partnership_id != partnership_id {
        every slot in slots { not held.overlaps(slot) }
      }
    }
  }

  for held in all_held {
    if first_overlap(held.booked, slots) is some(booked) {
      name = account.name_of(db, held.partner_id)
      fail calls.invalid("That overlaps your meeting with {name} on {when(booked)}.")
    }

    // The pair's own proposal is about to be replaced or accepted, so it's no clash.
    if held.partnership_id != partnership_id
        and first_overlap(held.proposed, slots) is some(proposed) {
      name = account.name_of(db, held.partner_id)
      fail calls.invalid(
        "That overlaps the meeting that you've proposed to {name} for {when(proposed)}."
      )
    }
  }
}

// A pair has one entry of minutes for each day.
fn check_days(schedule: Schedule, slots: [Slot]) {
  days = slots.map(day_of)
  if schedule.booked_slots().first_where(it => days.has(day_of(it))) is some(held) {
    fail calls.invalid("You two already meet on {when(held)}, and can book one meeting a day.")
  }
}

// If these were only ignored, setting the clock back would let one be accepted for a time that its
// sender has since given to someone else.
fn remove_lapsed_proposals(edit db: State, tx: Tx) {
  claim has_only_lost_lapsed(db, old db, tx)
  claim if succeeds {
    every id: Text {
      if db.partnerships.row(id)?.side_of(tx.user_id) is not none { not has_lapsed(db, id, tx.now) }
    }
  }

  all_mine = access.partnerships(db, tx.user_id)
  for at, mine in all_mine {
    invariant has_only_lost_lapsed(db, old db, tx)
    invariant every done in all_mine[..at] { not has_lapsed(db, done.id, tx.now) }

    remove_if_lapsed(edit db, mine, tx.now)
  }
}

fn remove_if_lapsed(edit db: State, mine: OwnPartnership, now: Moment) {
  claim identical(db, State { ..old db, schedules: db.schedules })
  claim db.schedules.differs_only_at((old db).schedules, mine.id)
  claim db.schedules.row(mine.id) == (old db).schedules.row(mine.id)
    or has_lost_lapsed(db, old db, mine.id, now)
  claim not has_lapsed(db, mine.id, now)

  saved = mine.schedule(db)
  if saved.proposal is some(proposal) and proposal.has_lapsed(now) {
    mine.save_schedule(edit db, Schedule { ..saved, proposal: none })
  }
}

fn first_overlap(held: [Slot], wanted: [Slot]) -> Slot? {
  claim (result is none) == every one in held {
    every other in wanted { not one.overlaps(other) }
  }

  held.filter(slot => wanted.any(it => it.overlaps(slot))).min_by(it => it.starts)
}

fn when(slot: Slot) -> Text { club_time.in_words(slot.starts) }

fn day_of(slot: Slot) -> time.Date { club_time.at(slot.starts).day }

// ## For the claims above

spec fn Held.has(self, slot: Slot) -> Bool { @booked.has(slot) or @proposed.has(slot) }

spec fn has_lapsed(db: State, id: Str, now: Moment) -> Bool {
  schedule_at(db, id).proposal?.has_lapsed(now) == true
}

spec fn has_lost_lapsed(db: State, earlier: State, id: Str, now: Moment) -> Bool {
  earlier.schedules.row(id) is not none
    and db.schedules.row(id)?.owner == id
    and has_lapsed(earlier, id, now)
    and schedule_at(db, id).proposal is none
    and schedule_at(db, id).bookings == schedule_at(earlier, id).bookings
}

// Whether all that has changed is that some of the caller's proposals have gone, having lapsed.
spec fn has_only_lost_lapsed(db: State, earlier: State, tx: Tx) -> Bool {
  identical(db, State { ..earlier, schedules: db.schedules }) and every id: Text {
    db.schedules.row(id) == earlier.schedules.row(id)
      or (db.partnerships.row(id)?.side_of(tx.user_id) is not none
        and has_lost_lapsed(db, earlier, id, tx.now))
  }
}
