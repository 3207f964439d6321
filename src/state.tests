// These tests break each rule in `State.rules` on purpose. The mutations never do, so nothing else
// would notice if a rule were weakened or removed.
import ../share/sides { Both, Side }
import ./helpers/entries { entered, entry }
import ./rows/language { LanguageName }
import ./rows/partnership { Status }
import ./rows/schedule { Appointment, Booking, Proposal, Slot }

// Returns whether the rules let `user_id` make this edit to `before`.
fn allows(before: State, user_id: Str, role: Role = :member, make_edit: fn(edit State)) -> Bool {
  var after = copy before, tx = saved_state.fake_tx(user_id, Moment.epoch(), role.rank())
  make_edit(edit after)
  saved_state.run_rules(before, after, edit tx)
  tx.broken_rule is none
}

fn new_club() -> State {
  var club = State {}
  club.languages.insert("en", Language { name: "English", greeting: "Hello" })
  club.languages.insert("es", Language { name: "Spanish", greeting: "Hola" })
  club.profiles.insert("ann", Profile { speaks: ["en"], learning: ["es"] })
  club.profiles.insert("bo", Profile { speaks: ["es"], learning: ["en"] })
  club
}

test "only a host can set someone else's name" {
  expect allows(new_club(), "ann", db => db.names.put("ann", "Ann"))
  expect not allows(new_club(), "bo", db => db.names.put("ann", "Ann"))
  expect allows(new_club(), "bo", :host, db => db.names.put("ann", "Ann"))
}

test "only a host changes the language list, and no language is removed" {
  (id, french) = (each("es", "fr"), Language { name: "French", greeting: "Bonjour" })
  expect allows(new_club(), "ann", :host, db => db.languages.put(id, french))
  expect not allows(new_club(), "ann", db => db.languages.put(id, french))
  expect not allows(new_club(), "ann", :host, db => db.languages.remove("es"))
}

fn may_name(id: Str, name: LanguageName) -> Bool {
  allows(new_club(), "ann", :host, db => db.languages.put(id, Language { name, greeting: "" }))
}

test "a language's new name is visible, is like no other's, and has no control character" {
  expect not may_name(each("es", "new"), each("Eng\u{200b}lish", "\u{ff25}nglish", "Old\nNorse"))
  expect not may_name("new", "\u{ad}")
  expect may_name("en", "\u{ff25}nglish")
}

test "a member changes only their own profile" {
  expect allows(new_club(), "ann", db => db.profiles.put("ann", Profile {}))
  expect not allows(new_club(), "bo", :admin, db => db.profiles.put("ann", Profile {}))
}

test "only a host says who has left" {
  expect allows(new_club(), "bo", :host, db => db.departures.put("ann", Moment.epoch()))
  expect not allows(new_club(), "bo", db => db.departures.put("ann", Moment.epoch()))
}

// ## Partnerships

// Ann has invited Bo.
fn pair(status: Status) -> Partnership {
  Partnership {
    members: Both { first: "ann", second: "bo" },
    languages: Both { first: "en", second: "es" },
    status,
    since: Moment.epoch(),
    has_begun: status is :active | :ended,
  }
}

fn club_with_pair(status: Status) -> State {
  var club = new_club()
  club.partnerships.insert("p", pair(status))
  club
}

test "only its partners change a partnership, which keeps its people and languages for good" {
  club = club_with_pair(:active)
  expect allows(club, each("ann", "bo"), db => db.partnerships.put("p", pair(:ended)))
  expect not allows(club, "cy", :admin, db => db.partnerships.put("p", pair(:ended)))
  expect not allows(club, "ann", db => db.partnerships.remove("p"))

  with_cy = Partnership { ..pair(:active), members: Both { first: "ann", second: "cy" } }
  swapped = Partnership { ..pair(:active), languages: Both { first: "es", second: "en" } }
  expect not allows(club, "ann", db => db.partnerships.put("p", with_cy))
  expect not allows(club, "ann", db => db.partnerships.put("p", swapped))
}

test "an invitation comes from its sender, and fits both ways" {
  var club = new_club()
  expect allows(club, "ann", db => db.partnerships.put("p", pair(:invited)))
  expect not allows(club, "bo", db => db.partnerships.put("p", pair(:invited)))

  club.profiles.put("bo", each(Profile { speaks: ["es"] }, Profile { learning: ["en"] }))
  expect not allows(club, "ann", db => db.partnerships.put("p", pair(:invited)))
}

test "a partnership begins only when the person who was invited accepts" {
  expect allows(club_with_pair(:invited), "bo", db => db.partnerships.put("p", pair(:active)))
  expect not allows(club_with_pair(:invited), "ann", db => db.partnerships.put("p", pair(:active)))
  expect not allows(new_club(), "bo", db => db.partnerships.put("p", pair(:active)))

  closed = club_with_pair(each(:withdrawn, :declined, :ended))
  expect not allows(closed, "bo", db => db.partnerships.put("p", pair(:active)))
}

fn may_move(user_id: Str, was: Status, now: Partnership) -> Bool {
  allows(club_with_pair(was), user_id, db => db.partnerships.put("p", now))
}

test "only its sender withdraws an invitation, only the other declines it, and only partners end" {
  proper: [(Str, Status, Status)] = [
    ("ann", :invited, :withdrawn),
    ("bo", :invited, :declined),
    ("ann", :active, :ended),
    ("bo", :active, :ended),
  ]

  (user_id, now) = (each("ann", "bo"), each(Status.withdrawn, Status.declined, Status.ended))
  expect not allows(new_club(), user_id, db => db.partnerships.put("p", pair(now)))
  for was in Status.all.filter(it => it != now) {
    expect may_move(user_id, was, pair(now)) == proper.has((user_id, was, now))
  }
}

test "a decline's wait ends only after 30 days, or by the decliner's own invitation" {
  var club = club_with_pair(:declined)
  (id, from_bo) = (each("p", "q"), Partnership { ..pair(:invited), inviter: :second })
  expect not allows(club, "ann", db => db.partnerships.put(id, pair(:invited)))
  expect allows(club, "bo", db => db.partnerships.put(id, from_bo))

  long_ago = Partnership { ..pair(:declined), since: Moment.epoch() - 24h * 30 }
  expect not allows(club, each("ann", "bo"), db => db.partnerships.put("p", long_ago))

  club.partnerships.put("o", Partnership { ..pair(:withdrawn), since: long_ago.since - 1h })
  renumbered = Partnership { ..pair(:withdrawn), invitation_number: 1 }
  expect not allows(club, each("ann", "bo"), db => db.partnerships.put("o", renumbered))

  club.partnerships.put("p", long_ago)
  expect allows(club, "ann", db => db.partnerships.put(id, pair(:invited)))
}

test "a partnership is marked as begun when it's accepted, and stays so" {
  expect not may_move("bo", :invited, Partnership { ..pair(:active), has_begun: false })
  expect not may_move("bo", :invited, Partnership { ..pair(:declined), has_begun: true })
  expect not may_move("ann", :active, Partnership { ..pair(:ended), has_begun: false })
  expect not may_move("ann", :ended, pair(:invited))
  expect may_move("ann", :ended, Partnership { ..pair(:invited), has_begun: true })
}

// The store's unique indexes keep this rule, and the one on days below.
test "two people have one invitation or partnership open at a time, whoever is named first" {
  from_bo = Partnership { ..pair(:invited), members: Both { first: "bo", second: "ann" } }
  for status in Status.all {
    expect club_with_pair(status).partnerships.has_conflict("q", from_bo)
      == (status is :invited | :active)
  }
}

// ## Meetings

// Whether the rules let the user change one of Ann and Bo's meetings. Ann's side is the first.
fn may_change(user_id: Str, was: Meeting?, now: Meeting?, status: Status = :active) -> Bool {
  var club = club_with_pair(status)
  if was is some(row) { club.meetings.insert("m", Private("p", row)) }
  allows(club, user_id, :admin, db => {
    if now is some(row) { db.meetings.put("m", Private("p", row)) } else { db.meetings.remove("m") }
  })
}

test "only the two partners change their minutes" {
  expect may_change("ann", none, entered(40, 20))
  expect may_change("bo", entered(40, 20), none)
  expect not may_change("cy", none, entered(40, 20))
  expect not may_change("cy", entered(40, 20), none)
}

test "only the other partner confirms an entry, and an edit cancels that" {
  waiting = entered(40, 20)
  expect may_change("bo", waiting, waiting.confirmed())
  expect not may_change(each("ann", "cy"), waiting, waiting.confirmed())

  for user_id in ["ann", "bo"] {
    expect not may_change(user_id, none, waiting.confirmed())
    expect not may_change(user_id, waiting, entered(20, 40).confirmed())
    expect not may_change(user_id, waiting.confirmed(), entered(20, 40).confirmed())
  }
}

test "an entry is in the name of whoever last changed it" {
  expect not may_change("bo", none, entered(40, 20))
  expect not may_change("bo", entered(40, 20), entered(20, 40))
  expect not may_change("ann", entered(40, 20), Meeting { ..entered(40, 20), entered_by: :second })
}

test "what was last agreed is never erased" {
  agreed = entered(40, 20).confirmed()
  changed = agreed.edited(entry(50, 10), :first)
  expect may_change("ann", agreed, changed)
  expect not may_change("ann", agreed, none) and not may_change("ann", changed, none)
  expect not may_change("ann", agreed, entered(50, 10))
}

test "minutes are entered or edited only while the two are partners" {
  (waiting, agreed) = (entered(40, 20), entered(40, 20).confirmed())
  for status in Status.all {
    is_active = status is :active
    expect may_change("ann", none, waiting, status: status) == is_active
    for was in [copy waiting, copy agreed] {
      expect may_change("bo", was, was.edited(entry(5, 5), :second), status: status) == is_active
    }

    // This keeps the figures, but would take them out of the totals.
    unconfirmed = Meeting { ..agreed, is_confirmed: false }
    expect may_change("ann", agreed, unconfirmed, status: status) == is_active
  }
}

test "an entry that was left waiting can be confirmed or deleted, whatever has happened since" {
  waiting = entered(40, 20)
  for status in Status.all {
    expect may_change("bo", waiting, waiting.confirmed(), status: status)
    expect may_change("bo", waiting, none, status: status)
  }
}

test "a pair has one entry for each day" {
  var club = club_with_pair(:active)
  club.meetings.insert("m", Private("p", entered(40, 20)))
  expect club.meetings.has_conflict("n", Private("p", entered(5, 5)))
  expect not club.meetings.has_conflict("n", Private("another", entered(5, 5)))
}

// ## Plans

fn plan_in(place: Place) -> Private<Plan> { Private("p", Plan { starts: Moment.epoch(), place }) }

test "only the two partners change their plan" {
  var club = club_with_pair(:active)
  club.plans.put("p", plan_in("Room 2"))
  expect allows(club, each("ann", "bo"), db => db.plans.remove("p"))
  expect not allows(club, "cy", :admin, db => db.plans.remove("p"))
}

test "no plan is made or changed any more" {
  has_plan = each(false, true)
  for status in Status.all {
    var club = club_with_pair(status)
    if has_plan { club.plans.put("p", plan_in("Room 1")) }
    expect not allows(club, "ann", db => db.plans.put("p", plan_in("Room 2")))
  }
}

test "ending a partnership calls off its plan" {
  var club = club_with_pair(:active)
  club.plans.put("p", plan_in("Room 2"))
  expect not allows(club, "ann", db => db.partnerships.put("p", pair(:ended)))
  expect allows(club, "ann", db => {
    db.partnerships.put("p", pair(:ended))
    db.plans.remove("p")
  })
}

// ## Proposals and bookings

// An hour, from this many minutes after the epoch.
fn slot_at(minute: Int) -> Slot { Slot { starts: Moment.epoch() + 1m * minute, length: 60 } }

fn proposal_at(minute: Int, sender: Side = :first) -> Proposal {
  Proposal { id: "1", sender, slots: [slot_at(minute)], place: "Room 2", note: "" }
}

fn proposing(minute: Int, sender: Side = :first) -> Schedule {
  Schedule { proposal: proposal_at(minute, sender: sender) }
}

// Whether the rules let the user change Ann and Bo's schedule. `with_cy` is that of Ann's other
// partnership, in which her side is the second.
fn may_schedule(
  user_id: Str,
  was: Schedule,
  now: Schedule,
  with_cy: Schedule = Schedule {},
) -> Bool {
  var club = club_with_pair(:active)
  club.partnerships.insert("q", Partnership {
    ..pair(:active),
    members: Both { first: "cy", second: "ann" },
  })

  club.schedules.insert("p", Private("p", was))
  club.schedules.insert("q", Private("q", with_cy))
  allows(club, user_id, :admin, db => db.schedules.put("p", Private("p", now)))
}

test "only the two partners change their proposal and bookings" {
  expect may_schedule(each("ann", "bo"), proposing(100), Schedule {})
  expect not may_schedule("cy", proposing(100), Schedule {})
  anothers = Private("another", Schedule {})
  expect not allows(club_with_pair(:active), "ann", db => db.schedules.put("p", anothers))
}

test "a pair has a proposal or bookings only while the two are partners" {
  row = Private("p", proposing(100))
  for status in Status.all {
    expect allows(club_with_pair(status), "ann", db => db.schedules.put("p", row))
      == (status is :active)
  }

  var club = club_with_pair(:active)
  club.schedules.put("p", row)
  expect not allows(club, "ann", db => db.partnerships.put("p", pair(:ended)))
  expect allows(club, "ann", db => {
    db.partnerships.put("p", pair(:ended))
    db.schedules.remove("p")
  })
}

test "a proposal is in the name of whoever last changed it" {
  was = each(Schedule {}, proposing(500), proposing(100, sender: :second))
  expect may_schedule("ann", was, proposing(100)) and not may_schedule("bo", was, proposing(100))
}

test "nobody comes to hold overlapping times with two partners" {
  minute = each(40, 41, 100, 159, 160)
  (hers, his) = (proposing(minute, sender: :second), proposing(minute))
  expect may_schedule("ann", Schedule {}, proposing(100), with_cy: hers) == (minute is 40 | 160)
  expect may_schedule("ann", Schedule {}, proposing(100), with_cy: his)
  expect may_schedule("bo", Schedule {}, proposing(100, sender: :second), with_cy: hers)
}

fn with_bookings(agreed: [Appointment]) -> Schedule {
  Schedule { bookings: agreed.map(it => Booking { agreed: it, split_length: 1 }) }
}

test "a booking is just what one partner proposed and the other accepted, whole and in time" {
  proposal = Proposal { ..proposal_at(100), slots: [slot_at(100), slot_at(500)] }
  (open, offered) = (Schedule { proposal }, proposal.appointments())
  expect may_schedule("bo", open, with_bookings(offered))
  expect not may_schedule("ann", open, with_bookings(offered))
  expect not may_schedule("bo", Schedule {}, with_bookings(offered))
  expect not may_schedule("bo", open, with_bookings(offered[..1]))
  expect not may_schedule("bo", open, with_bookings(offered + proposal_at(900).appointments()))
  expect not may_schedule("bo", proposing(0), with_bookings(proposal_at(0).appointments()))

  for changed in [
    Appointment { ..offered[1], place: "The café" },
    Appointment { ..offered[1], slot: slot_at(501) },
    Appointment { ..offered[1], slot: Slot { ..slot_at(500), length: 59 } },
  ] {
    altered = with_bookings([offered[0], changed])
    expect not may_schedule("bo", open, altered)
    expect not may_schedule(each("ann", "bo"), with_bookings(offered), altered)
  }
}

test "nobody accepts a time that they've booked or proposed with another partner" {
  other = proposal_at(159, sender: :second)
  with_cy = each(with_bookings(other.appointments()), Schedule { proposal: other })
  for minute in [99, 100] {
    his = proposal_at(minute, sender: :second)
    booked = with_bookings(his.appointments())
    expect may_schedule("ann", Schedule { proposal: his }, booked, with_cy: with_cy)
      == (minute == 99)
  }
}
