// Keeps a member from promising the same time twice. It only ever looks at the caller's own
// partnerships, so a refusal can't tell them of a partner's other meetings.
import calls
import time
import server/backend { Tx }
import ./access { OwnPartnership }
import ./account
import ./club_time
import ./rows/schedule { Schedule, Slot }
import ./state { State }

// Fails unless the caller is free to meet this partner at each of these times. The pair's own
// proposal is about to be replaced or accepted, so it's no clash.
pub fn make_room(edit db: State, tx: Tx, mine: OwnPartnership, slots: [Slot]) {
  remove_lapsed_proposals(edit db, tx)
  for other in access.partnerships(db, tx.user_id) {
    schedule = other.schedule(db)
    if first_overlap(schedule.booked_slots(), slots) is some(held) {
      fail calls.invalid("That overlaps your meeting with {name_in(db, other)} on {when(held)}.")
    }

    if other.id != mine.id
        and first_overlap(schedule.proposed_by(other.side), slots) is some(held) {
      fail calls.invalid(
        "That overlaps the meeting that you've proposed to {name_in(db, other)} for {when(held)}."
      )
    }
  }

  // A pair has one entry of minutes for each day.
  days = slots.map(day_of)
  if mine.schedule(db).booked_slots().first_where(it => days.has(day_of(it))) is some(held) {
    fail calls.invalid("You two already meet on {when(held)}, and can book one meeting a day.")
  }
}

// If these were only ignored, setting the clock back would let one be accepted for a time that its
// sender has since given to someone else.
fn remove_lapsed_proposals(edit db: State, tx: Tx) {
  for mine in access.partnerships(db, tx.user_id) {
    saved = mine.schedule(db)
    if saved.proposal is some(proposal) and proposal.has_lapsed(tx.now) {
      mine.save_schedule(edit db, Schedule { ..saved, proposal: none })
    }
  }
}

fn first_overlap(held: [Slot], wanted: [Slot]) -> Slot? {
  held.filter(slot => wanted.any(it => it.overlaps(slot))).min_by(it => it.starts)
}

fn name_in(db: State, mine: OwnPartnership) -> Text { account.name_of(db, mine.partner_id()) }

fn when(slot: Slot) -> Text { club_time.in_words(slot.starts) }

fn day_of(slot: Slot) -> time.Date { club_time.at(slot.starts).day }
