// What the proposal form starts from, when a pair's weekly meetings run out.
import server/backend { Now, User }
import ../share/fairness { MeetingLength }
import ./access
import ./clashes
import ./club_time { ClubTime }
import ./held_time { is_free_ignoring_lapsed }
import ./rows/schedule { Booking, Schedule, Slot, schedule_at }
import ./state { Place, State }

// `starts` is none if there's no day on which the meeting could be proposed.
pub data UsualTime { starts: ClubTime?, length: MeetingLength, place: Place }

// Returns none if the pair has an open proposal, or no booking to go by. It skips only the weeks in
// which the caller is busy, since skipping the partner's would tell of their other meetings.
export query next(user: User, now: Now, db: State, partnership_id: Text) -> UsualTime? {
  spec saved = schedule_at(db, partnership_id)
  claim succeeds == (db.partnerships.row(partnership_id)?.side_of(user.id) is not none)
  claim if succeeds {
    (result is none)
      == (saved.open_proposal(now) is not none or not saved.bookings.any(it => is_recent(it, now)))
  }

  claim if succeeds and result is some(usual) { usual.is_like_last_of(saved, now) }

  // Neither the calendar nor a clash is a reason to refuse it.
  claim if succeeds and result is some(usual) and usual.starts is some(starts) {
    now < starts.moment <= now + 24h * 366
      and is_free_ignoring_lapsed(
        db,
        user.id,
        Slot { starts: starts.moment, length: usual.length },
        now,
      )
  }

  schedule = access.partnership(db, user.id, partnership_id).schedule(db)
  if schedule.open_proposal(now) is not none { return none }
  last = (try schedule.last(now)).agreed
  length = last.slot.length

  // The pair has no booking after their last, so none of these days is taken up already.
  held = clashes.held_times(db, user.id, now)
  starts = club_time.weeks_after(last.slot.starts, now)
    .first_where(starts => not held.any(it => it.overlaps(Slot { starts, length })))
  UsualTime { starts: starts.map(club_time.at), length, place: last.place }
}

// ## For the claims above

spec fn is_recent(booking: Booking, now: Moment) -> Bool {
  now < booking.agreed.slot.starts + 1m * booking.agreed.slot.length + 24h * 14
}

spec fn UsualTime.is_like_last_of(self, saved: Schedule, now: Moment) -> Bool {
  any last in saved.bookings {
    is_recent(last, now)
      and (@length, @place) == (last.agreed.slot.length, last.agreed.place)
      and every other in saved.bookings {
        if is_recent(other, now) { other.agreed.slot.starts <= last.agreed.slot.starts }
      }
  }
}
