// Which times a member holds, in terms of the saved rows. These are for claims, and nothing here is
// run. A member holds a time if it's booked, or is in a proposal that they sent.
//
// A proposal that has lapsed stays in its row until something deletes it, so there are two answers:
// - What a member is offered or refused ignores it.
// - `State.rules` counts it, since it would be open again if the clock were set back.
//
// `clashes.make_room` deletes a member's lapsed proposals before they take a time, so that the two
// agree then.
import ./rows/schedule { Slot, schedule_at }
import ./state { State }

// Whether the member holds this very time in the partnership `id`.
pub spec fn holds_ignoring_lapsed(
  db: State,
  id: Str,
  member_id: Str,
  slot: Slot,
  now: Moment,
) -> Bool {
  db.partnerships.row(id)?.side_of(member_id) is some(side)
    and schedule_at(db, id).holds_ignoring_lapsed(side, slot, now)
}

pub spec fn holds_counting_lapsed(db: State, id: Str, member_id: Str, slot: Slot) -> Bool {
  db.partnerships.row(id)?.side_of(member_id) is some(side)
    and schedule_at(db, id).holds_counting_lapsed(side, slot)
}

// Whether it overlaps nothing that the member holds, with any partner.
pub spec fn is_free_ignoring_lapsed(db: State, member_id: Str, slot: Slot, now: Moment) -> Bool {
  every id: Text {
    every held: Slot {
      if holds_ignoring_lapsed(db, id, member_id, held, now) { not held.overlaps(slot) }
    }
  }
}

// Whether it overlaps nothing that the member holds outside the partnership `except`.
pub spec fn is_free_elsewhere_counting_lapsed(
  db: State,
  member_id: Str,
  except: Str,
  slot: Slot,
) -> Bool {
  every id: Text {
    every held: Slot {
      if id != except and holds_counting_lapsed(db, id, member_id, held) { not held.overlaps(slot) }
    }
  }
}
