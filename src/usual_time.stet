// What the proposal form starts from, when a pair's weekly meetings run out.
import server/backend { Now, User }
import ../share/fairness { MeetingLength }
import ./access
import ./clashes
import ./club_time { ClubTime }
import ./rows/plan { Place }
import ./rows/schedule { Slot }
import ./state { State }

// `starts` is none if there's no day on which the meeting could be proposed.
pub data UsualTime { starts: ClubTime?, length: MeetingLength, place: Place }

// Returns none if the pair has an open proposal, or no booking to go by. It skips only the weeks in
// which the caller is busy, since skipping the partner's would tell of their other meetings.
export query next(user: User, now: Now, db: State, partnership_id: Text) -> UsualTime? {
  schedule = access.partnership(db, user.id, partnership_id).schedule(db)
  if schedule.open_proposal(now) is not none { return none }
  last = (try schedule.last(now)).agreed
  length = last.slot.length

  // The pair has no booking after their last, so none of these days is taken up already.
  held = clashes.held_times(db, user.id, now)
  starts = club_time.weeks_after(last.slot.starts, now)
    .first_where(starts => not held.any(it => it.overlaps(Slot { starts, length })))
  UsualTime { starts: starts.map(club_time.at), length, place: last.place }
}
