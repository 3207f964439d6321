// The meetings that both partners have agreed to.
import calls { Seen }
import server/backend { Tx }
import ./access
import ./proposals { MeetingTime, time_of }
import ./rows/plan { Place }
import ./rows/schedule { Booking, Schedule }
import ./state { Note, State }

// What a decision about a booking depends on.
pub data Booked { proposal_id: Text, time: MeetingTime, place: Place, note: Note }

pub data ListedBooking { booked: Booked }

fn describe(booking: Booking) -> ListedBooking {
  agreed = booking.agreed
  ListedBooking {
    booked: Booked {
      proposal_id: agreed.proposal_id,
      time: time_of(agreed.slot),
      place: agreed.place,
      note: agreed.note,
    },
  }
}

pub fn upcoming(schedule: Schedule, now: Moment) -> List<ListedBooking> {
  schedule.upcoming(now).map(describe)
}

export mutation call_off(edit db: State, edit tx: Tx, partnership_id: Text, seen: Seen<Booked>) {
  mine = access.active_partnership(db, tx.user_id, partnership_id)
  saved = mine.schedule(db)
  booking = find(saved, seen)
  if booking.has_ended(tx.now) { fail calls.invalid("That meeting is already over.") }
  mine.save_schedule(edit db, saved.without(booking))
}

fn find(schedule: Schedule, seen: Seen<Booked>) -> Booking {
  booking = schedule.starting_at(seen.value.time.starts.moment)
    else fail calls.invalid("That meeting is no longer booked.")
  seen.check_unchanged(describe(booking).booked)
  booking
}
