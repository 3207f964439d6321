// Who may see and do what. Queries and mutations get their rows from these functions, and don't
// test the user themselves.
import calls
import server/backend { User }
import server/private_rows { Private }
import ../share/sides { Both, Side }
import ./balances
import ./declines
import ./matches
import ./rows/meeting { Meeting }
import ./rows/partnership { Partnership, Status }
import ./rows/plan { Plan }
import ./rows/profile { Profile }
import ./rows/schedule { Proposal, Schedule, schedule_at }
import ./state { State }
import ./teaching

// ## Profiles

// Someone who hasn't filled theirs in has an empty one.
pub fn own_profile(db: State, user: User) -> Profile { db.profiles.get(user.id) else Profile {} }

// Another member's profile, if both are looking for a partner and they fit both ways.
pub fn matching_profile(db: State, user: User, member_id: Str) -> Profile? {
  // Nobody is offered a partner who has nothing to teach them, or nothing to learn from them.
  claim result
    == if matches.are_a_match(db, user.id, member_id) { db.profiles.row(member_id) } else { none }

  (mine, theirs) = (own_profile(db, user), try db.profiles.get(member_id))
  are_looking = mine.is_looking and theirs.is_looking and not db.departures.has(member_id)
  if are_looking and teaching.fit_both_ways(db, mine, theirs) { theirs } else { none }
}

// ## Partnerships

// A partnership that the caller is in. Only this module can make one.
pub check OwnPartnership {
  pub readonly id: Text,
  pub readonly row: Partnership,
  pub readonly side: Side,
}

const not_yours = "That isn't one of your partnerships."

// A mutation passes `tx.user_id`, which is who the rules are about.
pub fn partnership(db: State, caller_id: Str, id: Str) -> OwnPartnership {
  claim if succeeds {
    result.id == id
      and db.partnerships.row(id) == result.row
      and result.row.members.on(result.side) == caller_id
  }

  if db.partnerships.get(id) is some(row) and row.side_of(caller_id) is some(side) {
    return OwnPartnership { id, row, side }
  }

  fail calls.not_found(not_yours)
}

// An invitation that came to nothing gives neither of them a lasting view of the other.
pub fn open_or_past_partnership(db: State, caller_id: Str, id: Str) -> OwnPartnership {
  mine = partnership(db, caller_id, id)
  if not (mine.row.is_open() or mine.row.has_begun) { fail calls.not_found(not_yours) }
  mine
}

const not_partners = "You aren't partners at the moment."

pub fn active_partnership(db: State, caller_id: Str, id: Str) -> OwnPartnership {
  mine = partnership(db, caller_id, id)
  if mine.row.status != :active { fail calls.forbidden(not_partners) }
  mine
}

pub fn partnerships(db: State, caller_id: Str) -> List<OwnPartnership> {
  // None is missed, so nor is a clash.
  claim if succeeds {
    every id: Text {
      if db.partnerships.row(id)?.side_of(caller_id) is some(side) {
        result.any(it => it.id == id and it.side == side)
      }
    }
  }

  // None is there twice.
  claim if succeeds {
    every i in 0..result.size {
      every j in 0..i { result[j].id != result[i].id }
    }
  }

  ids = db.partnerships.all_with_key(it => it.member, caller_id).keys()
  ids.map(id => partnership(db, caller_id, id))
}

pub fn OwnPartnership.partner_id(self) -> Str { @row.members.on(@side.other()) }

pub fn OwnPartnership.is_inviter(self) -> Bool { @row.inviter == @side }

pub fn OwnPartnership.was_just_declined(self, db: State, now: Moment) -> Bool {
  @row.status is :declined and @is_inviter() and declines.in_force(db, @row.members, now) == @row
}

// Returns what in their history keeps the caller from inviting this member, if anything does.
pub fn invitation_refusal(db: State, caller_id: Str, member_id: Str, now: Moment) -> Literal? {
  for mine in partnerships(db, caller_id) {
    if mine.partner_id() != member_id { continue }
    match mine.row.status {
      :active => return "You're already partners."
      :invited if mine.is_inviter() => return "You've already invited them."
      :invited => return "They've already invited you. You can accept under Partners."
      else => {}
    }
  }

  declined = try declines.in_force(db, Both { first: caller_id, second: member_id }, now)
  if declined.side_of(caller_id) != declined.inviter { return none }
  "They declined. You can ask again after 30 days."
}

pub table Step | outcome: Status {
  accept       | :active
  decline      | :declined
  withdraw     | :withdrawn
  end          | :ended
}

pub fn OwnPartnership.permit(self, step: Step) {
  if step_refusal(step, @row.status, @is_inviter()) is some(reason) { fail calls.forbidden(reason) }
}

// The first row that matches wins.
table step_refusal(step: Step, status: Status, is_inviter: Bool) -> Str? {
  :end      | :active    | _     => none
  :end      | _          | _     => not_partners
  :withdraw | :invited   | true  => none
  :withdraw | :invited   | false => "Only its sender can withdraw an invitation."
  _         | :invited   | false => none
  _         | :invited   | true  => "You can't answer your own invitation."
  _         | :withdrawn | _     => "That invitation was withdrawn."
  _         | _          | _     => "That invitation has already been answered."
}

// ## A partnership's private rows

// Returns none if the row is another partnership's.
pub fn OwnPartnership.open<T>(self, stored: Private<T>) -> read T? {
  from stored

  claim (result is not none) == (stored.owner == @id)

  stored.read(private_rows.read_as(@id))
}

pub fn OwnPartnership.plan(self, db: State) -> Plan? { @open(try db.plans.get(@id)) }

// A pair that has never proposed anything has an empty one.
pub fn OwnPartnership.schedule(self, db: State) -> Schedule {
  claim result == schedule_at(db, @id)
  claim db.schedules.row(@id) is none or db.schedules.row(@id)?.owner == @id

  stored = db.schedules.get(@id) else return Schedule {}
  @open(stored) else panic("a schedule is kept under its owner's id")
}

pub fn OwnPartnership.save_schedule(self, edit db: State, schedule: Schedule) {
  claim schedule_at(db, @id) == schedule and db.schedules.row(@id)?.owner == @id
  claim db.schedules.differs_only_at((old db).schedules, @id)

  db.schedules.put(@id, Private(@id, schedule))
}

pub type Answer = accept | decline | withdraw

pub fn OwnPartnership.permit_answer(self, answer: Answer, proposal: Proposal) {
  match (answer, proposal.sender == @side) {
    (:withdraw, false) => fail calls.forbidden("Only its sender can withdraw a proposal.")
    (:accept | :decline, true) => fail calls.forbidden("You can't answer your own proposal.")
    else => {}
  }
}

// All of the pair's meetings, by id.
pub fn OwnPartnership.meetings(self, db: State) -> Map<Text, Meeting> {
  claim is_permutation(result.values(), balances.meetings_of(db, @id))

  var found = Map<Text, Meeting>()
  for row in db.meetings.all_with_key(it => it.partnership, @id) {
    invariant every key: Text {
      found.get(key)
        == if _rest.rows_left().has(key) {
          none
        } else {
          balances.if_owned_by(db.meetings.row(key), @id)
        }
    }

    found[row.key()] = @open(row.value()) else panic("the index is by owner")
  }

  proof balances.same_meetings(SpecMap.of(found), db, @id, db.meetings.entries().size)
  found
}

pub type MeetingAction = confirm | correct | delete

// Returns the meeting and its partnership, if the caller may do `action` to it.
pub fn meeting(
  db: State,
  caller_id: Str,
  id: Str,
  action: MeetingAction,
) -> (OwnPartnership, Meeting) {
  // A stranger gets the same answer whether or not the entry exists.
  missing = calls.not_found("That entry has been deleted.")
  stored = db.meetings.get(id) else fail missing
  mine = partnership(db, caller_id, stored.owner) catch _ { fail missing }
  saved = mine.open(stored) else fail missing
  if mine.meeting_refusal(saved, action) is some(reason) { fail calls.forbidden(reason) }
  (mine, saved)
}

// The list asks this too, so the page offers only what the server would allow.
pub fn OwnPartnership.meeting_refusal(self, saved: Meeting, action: MeetingAction) -> Literal? {
  match action {
    :confirm if saved.entered_by == @side =>
      "Your partner has to confirm the minutes that you entered."
    :confirm if saved.is_confirmed => "You've already confirmed those minutes."
    :correct if @row.status != :active => not_partners
    :delete if saved.last_agreed is not none =>
      "An entry that has been confirmed can be edited, but not deleted."
    else => none
  }
}
