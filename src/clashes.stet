// Keeps a member from promising the same time twice. It only ever looks at the caller's own
// partnerships, so a refusal can't tell them of a partner's other meetings.
import calls
import server/backend { Tx }
import ./access { OwnPartnership }
import ./account
import ./club_time
import ./rows/schedule { Schedule, Slot }
import ./state { State }

// Fails unless the caller is free to meet this partner at each of these times. The pair's own
// proposal is about to be replaced or accepted, so it's no clash.
pub fn make_room(edit db: State, tx: Tx, mine: OwnPartnership, slots: [Slot]) {
  remove_lapsed_proposals(edit db, tx)
  for other in access.partnerships(db, tx.user_id) {
    if other.id == mine.id { continue }
    check_apart(slots, other.schedule(db), other, db)
  }
}

// If these were only ignored, setting the clock back would let one be accepted for a time that its
// sender has since given to someone else.
fn remove_lapsed_proposals(edit db: State, tx: Tx) {
  for mine in access.partnerships(db, tx.user_id) {
    saved = mine.schedule(db)
    if saved.proposal is some(proposal) and proposal.has_lapsed(tx.now) {
      mine.save_schedule(edit db, Schedule { ..saved, proposal: none })
    }
  }
}

fn check_apart(slots: [Slot], schedule: Schedule, mine: OwnPartnership, db: State) {
  clashing = schedule.held_by(mine.side).filter(held => slots.any(it => it.overlaps(held)))
  first = clashing.min_by(it => it.starts) else return
  (name, when) = (account.name_of(db, mine.partner_id()), club_time.in_words(first.starts))
  fail calls.invalid("That overlaps the meeting that you've proposed to {name} for {when}.")
}
