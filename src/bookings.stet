// The meetings that both partners have agreed to.
import calls { Seen }
import time
import server/backend { Tx }
import ../share/fairness { MeetingLength }
import ./access { OwnPartnership }
import ./news_mail
import ./proposals { MeetingTime, time_of }
import ./rows/schedule { Booking, Schedule }
import ./state { Note, Place, State }

// A booking's `Appointment` as the page is shown it. The page sends it back with a decision about
// the booking, so it has all that those depend on.
pub data Booked { proposal_id: Text, time: MeetingTime, place: Place, note: Note }

pub data ListedBooking { booked: Booked, split_length: MeetingLength }

pub spec fn ListedBooking.shows(self, saved: Booking) -> Bool {
  @booked.time.is_of(saved.agreed.slot)
    and (@booked.place, @booked.note) == (saved.agreed.place, saved.agreed.note)
    and @split_length == saved.split_length
}

fn describe(booking: Booking) -> ListedBooking {
  claim result.shows(booking)

  agreed = booking.agreed
  ListedBooking {
    booked: Booked {
      proposal_id: agreed.proposal_id,
      time: time_of(agreed.slot),
      place: agreed.place,
      note: agreed.note,
    },
    split_length: booking.split_length,
  }
}

pub fn upcoming(schedule: Schedule, now: Moment) -> List<ListedBooking> {
  claim every listed in result { schedule.bookings.any(it => listed.shows(it)) }

  schedule.upcoming(now).map(describe)
}

pub fn ended(schedule: Schedule, now: Moment) -> List<ListedBooking> {
  claim every listed in result { schedule.bookings.any(it => listed.shows(it)) }

  schedule.just_ended(now).map(describe)
}

// Both partners are asked for a booking's minutes until its day has an entry.
pub fn has_entry(db: State, mine: OwnPartnership, booked: Booked) -> Bool {
  db.meetings.find(it => it.day, (mine.id, booked.time.starts.day)) is not none
}

// The day of the latest booking that has begun and has no entry.
pub fn day_to_enter(
  db: State,
  mine: OwnPartnership,
  schedule: Schedule,
  now: Moment,
) -> time.Date? {
  begun = schedule.begun(now).map(it => describe(it).booked)
  begun.last_where(it => not has_entry(db, mine, it))?.time.starts.day
}

// It names the booking, so that a choice from a screen that's behind isn't made for another.
export mutation set_split_length(
  edit db: State,
  edit tx: Tx,
  partnership_id: Text,
  seen: Seen<Booked>,
  length: MeetingLength,
) {
  mine = access.active_partnership(db, tx.user_id, partnership_id)
  saved = mine.schedule(db)
  booking = find(saved, seen)
  if saved.next(tx.now) != booking { fail calls.invalid("That isn't your next meeting any more.") }

  booked = booking.agreed.slot.length
  if length > booked {
    fail calls.invalid("Choose no more than the {booked} that you've booked.", field: "length")
  }

  mine.save_schedule(edit db, saved.with_split_length(booking, length))
}

export mutation call_off(edit db: State, edit tx: Tx, partnership_id: Text, seen: Seen<Booked>) {
  mine = access.active_partnership(db, tx.user_id, partnership_id)
  saved = mine.schedule(db)
  booking = find(saved, seen)
  if booking.has_ended(tx.now) { fail calls.invalid("That meeting is already over.") }
  mine.save_schedule(edit db, saved.without(booking))
  news_mail.tell(edit db, edit tx, mine.partner_id(), :called_off, times: [
    booking.agreed.slot.starts,
  ])
}

// For a partnership that's ending. The other partner gets one mail for all of the bookings.
pub fn call_off_all(edit db: State, edit tx: Tx, mine: OwnPartnership) {
  times = mine.schedule(db).upcoming(tx.now).map(it => it.agreed.slot.starts)
  db.schedules.remove(mine.id)
  if not times.is_empty() {
    news_mail.tell(edit db, edit tx, mine.partner_id(), :called_off, times: times)
  }
}

export mutation did_not_meet(
  edit db: State,
  edit tx: Tx,
  partnership_id: Text,
  seen: Seen<Booked>,
) {
  mine = access.active_partnership(db, tx.user_id, partnership_id)
  saved = mine.schedule(db)
  booking = find(saved, seen)
  if not booking.has_ended(tx.now) {
    fail calls.invalid("That meeting isn't over yet. You can call it off instead.")
  }

  if has_entry(db, mine, describe(booking).booked) {
    fail calls.invalid("One of you has already entered that day. Check that entry instead.")
  }

  mine.save_schedule(edit db, saved.without(booking))
}

fn find(schedule: Schedule, seen: Seen<Booked>) -> Booking {
  booking = schedule.starting_at(seen.value.time.starts.moment)
    else fail calls.invalid("That meeting is no longer booked.")
  seen.check_unchanged(describe(booking).booked)
  booking
}
