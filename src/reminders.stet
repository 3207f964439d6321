// Reminds both partners of a booking. Its time is saved in the booking, so it outlasts a restart.
import server/backend { Tx }
import server/jobs
import server/saved_state { Operator }
import ./access { OwnPartnership }
import ./news_mail
import ./state { database, State }

// Runs until the server stops.
pub fn queue_when_due(operator: Operator) {
  jobs.when_due(
    database,
    db => db.schedules.times(it => it.reminder),
    (db, tx, id) => queue_due(edit db, edit tx, operator, id),
  )
}

fn queue_due(edit db: State, edit tx: Tx, operator: Operator, id: Str) {
  if not db.schedules.has(id) { panic("a row that's due is there") }
  pair = db.partnerships.get(id) else panic("a partnership is never removed")
  tx.act_for(operator, pair.members.first)  // Only a partner may open or change their schedule.
  mine = as_partner(db, tx.user_id, id)
  saved = mine.schedule(db)
  mine.save_schedule(edit db, saved.reminded(tx.now))
  for booking in saved.bookings {
    if not booking.is_reminder_due(tx.now) { continue }
    news_mail.remind(edit tx, id, pair.members, booking.agreed.slot.starts)
  }
}

// The mail asks this as it's sent, which may be long after it was queued.
pub fn is_wanted(db: State, to_id: Str, partnership_id: Str, starts: Moment, now: Moment) -> Bool {
  mine = as_partner(db, to_id, partnership_id)
  now < starts
    and mine.schedule(db).starting_at(starts) is not none
    and not db.departures.has(mine.partner_id())
}

fn as_partner(db: State, member_id: Str, id: Str) -> OwnPartnership {
  access.partnership(db, member_id, id) catch _ { panic("a partnership keeps its members") }
}
