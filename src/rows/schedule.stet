// When a pair will meet. It's all in one row, which stays small since a pair meets at most once a
// day, and books at most a year ahead.
// - An `Appointment` is one meeting's terms, just as they were proposed. They never change.
// - A `Booking` is an appointment that was accepted, with what can change afterwards: the length
//   to split, and the reminder.
// - A `Booked`, in bookings.stet, is a booking's appointment as the page is shown it, in the club's
//   zone.
//
// None of these is a `Meeting`, which is the minutes that are entered afterwards.
import server/private_rows { Private }
import server/store
import /share/ended_bookings { listed_after_end }
import /share/fairness { MeetingLength }
import /share/sides { Side }
import ../state { Note, Place, State }

// The time that one meeting takes.
pub data Slot { starts: Moment, length: MeetingLength }

pub fn Slot.ends(self) -> Moment { @starts + 1m * @length }

pub fn Slot.overlaps(self, other: Slot) -> Bool {
  @starts < other.ends() and other.starts < @ends()
}

fn are_apart(slots: [Slot]) -> Bool {
  claim result == every i in 0..slots.size {
    every j in 0..i { not slots[j].overlaps(slots[i]) }
  }

  for i, slot in slots {
    if slots[..i].any(it => it.overlaps(slot)) { return false }
  }

  true
}

// `id` tells a proposal from a later one with the same terms.
pub data Proposal { id: Text, sender: Side, slots: List<Slot>, place: Place, note: Note }

pub fn Proposal.has_lapsed(self, now: Moment) -> Bool { @slots.any(it => it.starts <= now) }

// One of a proposal's meetings.
pub data Appointment { proposal_id: Text, slot: Slot, place: Place, note: Note }

pub fn Proposal.appointments(self) -> List<Appointment> {
  // The rules and `accepting` both call this, so only these claims would notice a mistake in it.
  claim result.size == @slots.size
  claim every i, it in result { it.slot == @slots[i] and it.place == @place }

  @slots.map(slot => Appointment { proposal_id: @id, slot, place: @place, note: @note })
}

pub data Booking {
  agreed: Appointment,
  split_length: MeetingLength,  // how much of it the pair has chosen to divide
  remind_at: Moment? = none,    // none once the reminders are queued, or if there won't be any
} where split_length <= agreed.slot.length

fn Booking.new(agreed: Appointment, accepted_at: Moment) -> Booking {
  day_before = agreed.slot.starts - 24h
  remind_at = if accepted_at <= day_before { some(day_before) } else { none }
  Booking { agreed, split_length: agreed.slot.length, remind_at }
}

pub fn Booking.is_reminder_due(self, now: Moment) -> Bool { @remind_at is some(due) and due <= now }

pub fn Booking.has_ended(self, now: Moment) -> Bool { @agreed.slot.ends() <= now }

// Whether it ended too long ago to ask for its minutes.
pub fn Booking.has_expired(self, now: Moment) -> Bool {
  @agreed.slot.ends() + listed_after_end <= now
}

pub data Schedule { proposal: Proposal? = none, bookings: List<Booking> = [] }
  where are_apart(bookings.map(it => it.agreed.slot))

// For claims: what's saved for the partnership `id`. Code gets it from `OwnPartnership.schedule`.
pub spec fn schedule_at(db: State, id: Str) -> Schedule {
  stored = db.schedules.row(id) else return Schedule {}
  stored.read(private_rows.read_as(stored.owner)) else Schedule {}
}

pub fn Schedule.open_proposal(self, now: Moment) -> Proposal? {
  proposal = try @proposal
  if proposal.has_lapsed(now) { none } else { proposal }
}

// The times that this side has booked or proposed. held_time.stet says when a lapsed proposal
// counts.
pub fn Schedule.held_counting_lapsed(self, side: Side) -> List<Slot> {
  claim every slot: Slot { result.has(slot) == @holds_counting_lapsed(side, slot) }

  @booked_slots() + @proposed_by(side)
}

pub spec fn Schedule.holds_counting_lapsed(self, side: Side, slot: Slot) -> Bool {
  @bookings.any(it => it.agreed.slot == slot)
    or (@proposal is some(proposal) and proposal.sender == side and proposal.slots.has(slot))
}

pub spec fn Schedule.holds_ignoring_lapsed(self, side: Side, slot: Slot, now: Moment) -> Bool {
  @bookings.any(it => it.agreed.slot == slot)
    or (@open_proposal(now) is some(sent) and sent.sender == side and sent.slots.has(slot))
}

pub spec fn Schedule.has_booked(self, agreed: Appointment) -> Bool {
  @bookings.any(it => it.agreed == agreed)
}

// Whether it has the same proposal as `earlier`, and no booking that that didn't.
spec fn Schedule.adds_nothing_to(self, earlier: Schedule) -> Bool {
  @proposal == earlier.proposal
    and (every booking in @bookings { earlier.has_booked(booking.agreed) })
    and every side: Side {
      every slot: Slot {
        if @holds_counting_lapsed(side, slot) { earlier.holds_counting_lapsed(side, slot) }
      }
    }
}

pub fn Schedule.booked_slots(self) -> List<Slot> { @bookings.map(it => it.agreed.slot) }

pub fn Schedule.proposed_by(self, side: Side) -> List<Slot> {
  if @proposal is some(proposal) and proposal.sender == side { proposal.slots } else { [] }
}

// The bookings that haven't ended, soonest first.
pub fn Schedule.upcoming(self, now: Moment) -> List<Booking> {
  @bookings.filter(it => not it.has_ended(now)).sorted_by(it => it.agreed.slot.starts)
}

// The bookings that ended in the last 14 days, oldest first.
pub fn Schedule.just_ended(self, now: Moment) -> List<Booking> {
  @bookings
    .filter(it => it.has_ended(now) and not it.has_expired(now))
    .sorted_by(it => it.agreed.slot.starts)
}

// The bookings that have begun, until 14 days after they end, oldest first.
pub fn Schedule.begun(self, now: Moment) -> List<Booking> {
  @bookings
    .filter(it => it.agreed.slot.starts <= now and not it.has_expired(now))
    .sorted_by(it => it.agreed.slot.starts)
}

pub fn Schedule.next(self, now: Moment) -> Booking? {
  @bookings.filter(it => not it.has_ended(now)).min_by(it => it.agreed.slot.starts)
}

// The latest to start, of those that haven't ended or ended in the last 14 days.
pub fn Schedule.last(self, now: Moment) -> Booking? {
  @bookings.filter(it => not it.has_expired(now)).max_by(it => it.agreed.slot.starts)
}

pub fn Schedule.starting_at(self, starts: Moment) -> Booking? {
  @bookings.first_where(it => it.agreed.slot.starts == starts)
}

pub fn Schedule.without(self, booking: Booking) -> Schedule {
  claim result.adds_nothing_to(self)

  Schedule { ..self, bookings: @bookings.filter(it => it != booking) }
}

pub fn Schedule.with_split_length(self, booking: Booking, length: MeetingLength) -> Schedule {
  require length <= booking.agreed.slot.length
  claim result.adds_nothing_to(self)

  changed = Booking { ..booking, split_length: length }
  Schedule { ..self, bookings: @bookings.map(it => if it == booking { changed } else { it }) }
}

pub fn Schedule.reminded(self, now: Moment) -> Schedule {
  claim result.adds_nothing_to(self)

  bookings = @bookings.map(it => if it.is_reminder_due(now) {
    Booking { ..it, remind_at: none }
  } else {
    it
  })

  Schedule { ..self, bookings }
}

// This is the only way that the list grows, so it also drops what has expired.
pub fn Schedule.accepting(self, proposal: Proposal, now: Moment) -> Schedule {
  claim result.proposal is none
  claim every agreed in proposal.appointments() { result.has_booked(agreed) }
  claim every booking in result.bookings {
    @has_booked(booking.agreed) or proposal.appointments().has(booking.agreed)
  }

  claim every side: Side {
    every slot: Slot {
      if result.holds_counting_lapsed(side, slot) {
        @holds_counting_lapsed(side, slot) or proposal.slots.has(slot)
      }
    }
  }

  added = proposal.appointments().map(agreed => Booking(agreed, now))
  Schedule { proposal: none, bookings: @bookings.filter(it => not it.has_expired(now)) + added }
}

pub data ScheduleIndexes { reminder: store.Due }

pub ScheduleIndexes is store.Indexes<Text, Private<Schedule>> {
  fn add_keys(edit self, _id: Text, stored: Private<Schedule>) {
    @reminder.add(stored.read_for_index(@reminder).bookings.filter_map(it => it.remind_at).min())
  }
}
