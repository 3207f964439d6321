// The rules that `State.rules` applies to every change. Each compares the State before and after.
import server/private_rows { Private }
import server/saved_state { Tx }
import ../share/sides { Side }
import ./declines
import ./held_time
import ./roles
import ./rows/language { has_control_character, is_invisible, likeness }
import ./rows/schedule { Schedule, Slot }
import ./state { State }
import ./teaching

pub fn names_are_own(before: State, after: State, tx: Tx) -> Bool {
  roles.is_host(tx.role) or after.names.all_changes(before.names, (id, _, _) => id == tx.user_id)
}

pub fn hosts_manage_languages(before: State, after: State, tx: Tx) -> Bool {
  after.languages.all_changes(before.languages, (_, _, row) => {
    roles.is_host(tx.role) and row is not none
  })
}

// A name that's left as it was isn't tested, since an earlier release may have saved it.
pub fn new_names_are_distinct(before: State, after: State) -> Bool {
  after.languages.all_changes(before.languages, (id, old_row, new_row) => {
    name = new_row?.name else return true
    if old_row?.name == name { return true }
    alike = after.languages.all_with_key(it => it.likeness, likeness(name)).keys()
    alike.all(it => it == id) and not is_invisible(name) and not has_control_character(name)
  })
}

pub fn profiles_are_own(before: State, after: State, tx: Tx) -> Bool {
  after.profiles.all_changes(before.profiles, (id, _, _) => id == tx.user_id)
}

pub fn hosts_record_departures(before: State, after: State, tx: Tx) -> Bool {
  after.departures.all_changes(before.departures, (_, _, _) => roles.is_host(tx.role))
}

// ## Partnerships

pub fn partnerships_are_own(before: State, after: State, tx: Tx) -> Bool {
  after.partnerships.all_changes(before.partnerships, (_, old_row, new_row) => {
    now = new_row else return false
    if now.side_of(tx.user_id) is none { return false }
    was = old_row else return true
    was.members == now.members and was.languages == now.languages
  })
}

pub fn invitations_fit(before: State, after: State, tx: Tx) -> Bool {
  after.partnerships.all_changes(before.partnerships, (_, _, new_row) => {
    now = new_row else return true
    now.status != :invited
      or (now.side_of(tx.user_id) == now.inviter
        and teaching.can_exchange(after, now.members, now.languages))
  })
}

pub fn partners_have_agreed(before: State, after: State, tx: Tx) -> Bool {
  after.partnerships.all_changes(before.partnerships, (_, old_row, new_row) => {
    if new_row?.status != :active { return true }
    was = old_row else return false
    was.status == :active
      or (was.status == :invited and was.side_of(tx.user_id) == was.inviter.other())
  })
}

// Otherwise a sender could mark a declined invitation as withdrawn, and skip the wait.
pub fn closings_are_in_turn(before: State, after: State, tx: Tx) -> Bool {
  after.partnerships.all_changes(before.partnerships, (_, old_row, new_row) => {
    now = new_row else return true
    if now.is_open() { return true }
    was = old_row else return false
    is_sender = was.side_of(tx.user_id) == was.inviter
    match (was.status, now.status) {
      (:invited, :withdrawn) => is_sender
      (:invited, :declined) => not is_sender
      (:active, :ended) => true
      else => was.status == now.status
    }
  })
}

// Any other change to the two people's rows could get around the wait, or cut it short.
pub fn waits_are_served(before: State, after: State, tx: Tx) -> Bool {
  after.partnerships.all_changes(before.partnerships, (_, _, new_row) => {
    now = new_row else return true
    declined = declines.in_force(before, now.members, tx.now) else return true
    now.status == :invited and declined.side_of(tx.user_id) == declined.inviter.other()
  })
}

// A pair's past minutes are only listed if their partnership has begun.
pub fn beginnings_are_remembered(before: State, after: State) -> Bool {
  after.partnerships.all_changes(before.partnerships, (_, old_row, new_row) => {
    now = new_row else return true
    is_beginning = now.status == :active and old_row?.status != :active
    now.has_begun == (is_beginning or old_row?.has_begun == true)
  })
}

// ## Meetings

fn callers_side(db: State, tx: Tx, partnership_id: Str) -> Side? {
  (try db.partnerships.get(partnership_id)).side_of(tx.user_id)
}

fn is_active(db: State, partnership_id: Str) -> Bool {
  db.partnerships.get(partnership_id)?.status == :active
}

fn opened<T: Copy + Owned>(row: Private<T>?) -> T? {
  stored = try row
  stored.read(private_rows.read_as(stored.owner))
}

pub fn meetings_are_own(before: State, after: State, tx: Tx) -> Bool {
  after.meetings.all_changes(before.meetings, (_, old_row, new_row) => match (old_row, new_row) {
    (some(was), some(now)) if was.owner != now.owner => false
    (some(row), _) | (none, some(row)) => callers_side(after, tx, row.owner) is not none
    (none, none) => true
  })
}

// The only change that leaves an entry confirmed is the other partner's confirming it as it stands.
pub fn confirmations_are_mutual(before: State, after: State, tx: Tx) -> Bool {
  after.meetings.all_changes(before.meetings, (_, old_row, new_row) => {
    (some(stored), some(now)) = (new_row, opened(new_row)) else return true
    if not now.is_confirmed { return true }
    was = opened(old_row) else return false
    now.entry == was.entry
      and now.entered_by == was.entered_by
      and callers_side(after, tx, stored.owner) == was.entered_by.other()
  })
}

pub fn entries_name_their_author(before: State, after: State, tx: Tx) -> Bool {
  after.meetings.all_changes(before.meetings, (_, _, new_row) => {
    (some(stored), some(now)) = (new_row, opened(new_row)) else return true
    now.is_confirmed or callers_side(after, tx, stored.owner) == now.entered_by
  })
}

pub fn agreements_are_kept(before: State, after: State) -> Bool {
  after.meetings.all_changes(before.meetings, (_, old_row, new_row) => {
    (was, now) = (opened(old_row), opened(new_row))
    now?.is_confirmed == true or now?.last_agreed == was?.last_agreed
  })
}

// At any other time, an entry that's waiting can still be confirmed or deleted.
pub fn minutes_need_a_partnership(before: State, after: State) -> Bool {
  after.meetings.all_changes(before.meetings, (_, old_row, new_row) => {
    (some(stored), some(now)) = (new_row, opened(new_row)) else return true
    is_confirmation = now.is_confirmed and opened(old_row)?.entry == now.entry
    is_confirmation or is_active(after, stored.owner)
  })
}

// ## Plans

pub fn plans_are_own(before: State, after: State, tx: Tx) -> Bool {
  after.plans.all_changes(before.plans, (id, _, _) => callers_side(after, tx, id) is not none)
}

pub fn plans_are_only_removed(before: State, after: State) -> Bool {
  after.plans.all_changes(before.plans, (_, _, row) => row is none)
}

pub fn endings_leave_no_plan(before: State, after: State) -> Bool {
  after.partnerships.all_changes(before.partnerships, (id, old_row, new_row) => {
    is_ending = old_row?.status == :active and new_row?.status != :active
    not (is_ending and after.plans.has(id))
  })
}

// ## Proposals and bookings

fn schedule_in(row: Private<Schedule>?) -> Schedule { opened(row) else Schedule {} }

pub fn schedules_are_own(before: State, after: State, tx: Tx) -> Bool {
  after.schedules.all_changes(before.schedules, (id, _, row) => {
    callers_side(after, tx, id) is not none and (row is none or row?.owner == id)
  })
}

pub fn schedules_need_a_partnership(before: State, after: State) -> Bool {
  none_begun = after.schedules.all_changes(before.schedules, (id, old_row, new_row) => {
    old_row is not none or new_row is none or is_active(after, id)
  })

  none_begun and after.partnerships.all_changes(before.partnerships, (id, old_row, new_row) => {
    is_ending = old_row?.status == :active and new_row?.status != :active
    not (is_ending and after.schedules.has(id))
  })
}

pub fn proposals_name_their_sender(before: State, after: State, tx: Tx) -> Bool {
  after.schedules.all_changes(before.schedules, (id, old_row, new_row) => {
    proposal = schedule_in(new_row).proposal else return true
    schedule_in(old_row).proposal == proposal or callers_side(after, tx, id) == proposal.sender
  })
}

pub fn bookings_are_agreed(before: State, after: State, tx: Tx) -> Bool {
  after.schedules.all_changes(before.schedules, (id, old_row, new_row) => {
    (was, now) = (schedule_in(old_row), schedule_in(new_row))
    (had, has) = (was.bookings.map(it => it.agreed), now.bookings.map(it => it.agreed))
    if has.all(it => had.has(it)) { return true }

    proposal = was.open_proposal(tx.now) else return false
    offered = proposal.appointments()
    callers_side(after, tx, id) == proposal.sender.other()
      and has.all(it => had.has(it) or offered.has(it))
      and offered.all(it => has.has(it))
  })
}

// A booking's time is held by both partners, so with `Schedule`'s own `where`, this means that no
// member has two bookings that overlap.
pub fn held_times_are_apart(before: State, after: State) -> Bool {
  after.schedules.all_changes(before.schedules, (id, old_row, new_row) => {
    members = after.partnerships.get(id)?.members else return false
    (was, now) = (schedule_in(old_row), schedule_in(new_row))
    takes_only_free_time(after, id, members.first, :first, was, now)
      and takes_only_free_time(after, id, members.second, :second, was, now)
  })
}

fn takes_only_free_time(
  db: State,
  id: Str,
  member_id: Str,
  side: Side,
  was: Schedule,
  now: Schedule,
) -> Bool {
  claim result == every slot: Slot {
    if now.holds_counting_lapsed(side, slot) {
      was.holds_counting_lapsed(side, slot)
        or held_time.is_free_elsewhere_counting_lapsed(db, member_id, id, slot)
    }
  }

  held_before = was.held_counting_lapsed(side)
  now.held_counting_lapsed(side).all(
    slot => held_before.has(slot) or is_free_elsewhere_counting_lapsed(db, member_id, id, slot)
  )
}

// This works out what the spec function of the same name defines.
fn is_free_elsewhere_counting_lapsed(
  db: State,
  member_id: Str,
  partnership_id: Str,
  slot: Slot,
) -> Bool {
  claim result == held_time.is_free_elsewhere_counting_lapsed(db, member_id, partnership_id, slot)

  db.partnerships.all_with_key(it => it.member, member_id).keys().all(id => {
    side = db.partnerships.get(id)?.side_of(member_id) else return true
    id == partnership_id
      or not schedule_in(db.schedules.get(id))
        .held_counting_lapsed(side)
        .any(it => it.overlaps(slot))
  })
}
