// What a pair's balance has to be, in terms of the saved rows. The queries in partners.stet claim
// that each balance which they send is this one. So that a slip can't change both, nothing here
// uses an index, or the code that finds, adds up or divides the minutes.
import server/private_rows { Private }
import ../share/sides { Both }
import ./partners { Balance }
import ./rows/meeting { Meeting }
import ./rows/schedule { Booking }
import ./state { State }

// What's in the row, if it's this partnership's.
pub spec fn if_owned_by(row: Private<Meeting>?, id: Str) -> Meeting? {
  (try row).read(private_rows.read_as(id))
}

// This goes through every entry that the club has saved.
pub spec fn meetings_of(db: State, id: Str) -> [Meeting] {
  db.meetings.entries().filter_map(row => if_owned_by(row.1, id))
}

pub spec fn has_right_totals(balance: Balance, meetings: [Meeting]) -> Bool {
  Both { first, second } = balance.totals
  first == meetings.sum(it => if it.is_confirmed { it.entry.minutes.first } else { 0 })
    and second == meetings.sum(it => if it.is_confirmed { it.entry.minutes.second } else { 0 })
    and balance.meetings_held == meetings.count(
      it => it.is_confirmed and (it.entry.minutes.first > 0 or it.entry.minutes.second > 0)
    )
}

// No edit can make agreed minutes vanish. They're either in the totals, or shown as left out.
pub spec fn tells_what_is_left_out(balance: Balance, meetings: [Meeting]) -> Bool {
  (totals, missing) = (balance.totals, balance.left_out.minutes)
  totals.first + missing.first == meetings.sum(it => it.last_agreed?.minutes.first else 0)
    and totals.second + missing.second == meetings.sum(it => it.last_agreed?.minutes.second else 0)
    and balance.left_out.meetings
      == meetings.count(it => not it.is_confirmed and it.last_agreed is not none)
}

pub spec fn bookings_of(db: State, id: Str) -> [Booking] {
  stored = db.schedules.row(id) else return []
  stored.read(private_rows.read_as(id))?.bookings else []
}

spec fn is_still_to_end(booking: Booking, now: Moment) -> Bool {
  now < booking.agreed.slot.starts + 1m * booking.agreed.slot.length
}

// It's what was chosen for the earliest booking that hasn't ended, or else the pair's own length.
pub spec fn has_right_length(balance: Balance, db: State, id: Str, now: Moment) -> Bool {
  booked = bookings_of(db, id)
  if not booked.any(it => is_still_to_end(it, now)) {
    return db.partnerships.row(id)?.meeting_length == balance.next_length
  }

  any next in booked {
    is_still_to_end(next, now)
      and balance.next_length == next.split_length
      and balance.next_length <= next.agreed.slot.length
      and every other in booked {
        if is_still_to_end(other, now) { next.agreed.slot.starts <= other.agreed.slot.starts }
      }
  }
}

// How far apart the totals would be if the first language got this many of the next minutes.
spec fn gap_after(balance: Balance, first: Int) -> Int {
  lead = (balance.totals.first + first) - (balance.totals.second + balance.next_length - first)
  max(lead, -lead)
}

pub spec fn has_fairest_split(balance: Balance) -> Bool {
  Both { first, second } = balance.next_split.minutes
  first >= 0
    and second >= 0
    and first + second == balance.next_length
    and every other in 0..=balance.next_length {
      gap_after(balance, first) <= gap_after(balance, other)
    }
}

pub spec fn has_right_opener(balance: Balance) -> Bool {
  Both { first, second } = balance.totals
  is_firsts_turn = if first == second { balance.meetings_held % 2 == 0 } else { first < second }
  (balance.next_split.opens is :first) == is_firsts_turn
}

// Two splits can be equally close, and then the opening language gets the odd minute.
pub spec fn favors_the_opener(balance: Balance) -> Bool {
  Both { first, second } = balance.next_split.minutes
  lead = if balance.next_split.opens is :first { first - second } else { second - first }
  if balance.totals.first == balance.totals.second { lead >= 0 } else { lead > 0 }
}

pub spec fn is_right(balance: Balance, db: State, id: Str, now: Moment) -> Bool {
  has_right_totals(balance, meetings_of(db, id))
    and tells_what_is_left_out(balance, meetings_of(db, id))
    and has_right_length(balance, db, id, now)
    and has_fairest_split(balance)
    and has_right_opener(balance)
    and favors_the_opener(balance)
}

// ## Proof

// If a map has just the partnership's rows, of the table's first `count`, it has each of them once.
pub proof fn same_meetings(found: SpecMap<Text, Meeting>, db: State, id: Str, count: Int) {
  require 0 <= count <= db.meetings.entries().size

  spec rows = db.meetings.entries()[..count]

  require every row in rows { found.get(row.0) == if_owned_by(row.1, id) }
  require every key in found.keys() { rows.any(row => row.0 == key) }

  claim is_permutation(
    found.entry_list().map(it => it.value),
    rows.filter_map(row => if_owned_by(row.1, id)),
  )

  if count > 0 {
    same_meetings(found.without(rows[count - 1].0), db, id, count - 1)
  }
}
