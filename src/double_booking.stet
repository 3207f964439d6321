// The proof that nobody is ever booked twice, even if the clock is set back. Nothing here is run.
import ../share/sides { Side }
import ./access { OwnPartnership }
import ./held_time { holds_counting_lapsed, is_free_elsewhere_counting_lapsed }
import ./rows/schedule { Booking, Slot, schedule_at }
import ./state { State }

// Whether the only times that anyone has come to hold are among `slots`, and are the caller's here.
pub spec fn has_only_taken(db: State, earlier: State, mine: OwnPartnership, slots: [Slot]) -> Bool {
  every id: Text {
    every side: Side {
      every slot: Slot {
        if schedule_at(db, id).holds_counting_lapsed(side, slot) {
          schedule_at(earlier, id).holds_counting_lapsed(side, slot)
            or (id == mine.id and side == mine.side and slots.has(slot))
        }
      }
    }
  }
}

// `State.rules` has every change keep this true.
pub spec fn is_sound(db: State) -> Bool { holds_nothing_twice(db) and has_no_stray_schedule(db) }

spec fn holds_nothing_twice(db: State) -> Bool {
  every id: Text {
    every member_id: Text {
      every slot: Slot {
        if holds_counting_lapsed(db, id, member_id, slot) {
          is_free_elsewhere_counting_lapsed(db, member_id, id, slot)
        }
      }
    }
  }
}

spec fn has_no_stray_schedule(db: State) -> Bool {
  every id: Text {
    db.schedules.row(id) is none or db.partnerships.row(id) is not none
  }
}

// That's any new club, and any that was saved before there were bookings.
pub proof fn a_club_with_no_schedules_is_sound(db: State) {
  require every id: Text { db.schedules.row(id) is none }
  claim is_sound(db)
}

// Proposing and accepting are the only changes by which anyone comes to hold a time.
pub proof fn taking_free_time(db: State, earlier: State, mine: OwnPartnership, slots: [Slot]) {
  spec member_id = mine.row.members.on(mine.side)

  require identical(db.partnerships, earlier.partnerships)
    and db.partnerships.row(mine.id) == mine.row
  require has_only_taken(db, earlier, mine, slots)
  require every slot in slots {
    is_free_elsewhere_counting_lapsed(db, member_id, mine.id, slot)
  }

  claim if holds_nothing_twice(earlier) { holds_nothing_twice(db) }

  prove every id: Text {
    every holder: Text {
      every slot: Slot {
        if holds_counting_lapsed(db, id, holder, slot) {
          holds_counting_lapsed(earlier, id, holder, slot)
            or (id == mine.id and holder == member_id and slots.has(slot))
        }
      }
    }
  }
}

spec fn is_booked(db: State, member_id: Str, id: Str, booking: Booking) -> Bool {
  db.partnerships.row(id) is some(pair)
    and (pair.members.first == member_id or pair.members.second == member_id)
    and schedule_at(db, id).bookings.has(booking)
}

// Of two bookings that a member has, with one partner or with two, one ends before the other
// starts.
pub proof fn nobody_is_booked_twice(
  db: State,
  member_id: Text,
  one: (Text, Booking),
  other: (Text, Booking),
) {
  require is_sound(db) and one != other
  require is_booked(db, member_id, one.0, one.1) and is_booked(db, member_id, other.0, other.1)

  spec a = one.1.agreed.slot
  spec b = other.1.agreed.slot
  claim a.starts + 1m * a.length <= b.starts or b.starts + 1m * b.length <= a.starts

  prove holds_counting_lapsed(db, one.0, member_id, a)
    and holds_counting_lapsed(db, other.0, member_id, b)
  if one.0 == other.0 {
    spec saved = schedule_at(db, one.0).bookings
    prove every i in 0..saved.size {
      every j in 0..i { not saved[j].agreed.slot.overlaps(saved[i].agreed.slot) }
    }
  }

  prove not a.overlaps(b)
}
