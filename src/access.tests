import calls { Edit, Seen }
import server/access_test { Customer }
import server/scenarios { Reply, TestClient, anonymous }
import server/two_worlds
import ../share/free_times { FreeTime }
import ./account
import ./bookings { Booked }
import ./club_time { ClubTime }
import ./helpers/accounts { id_of, invited, joined, signed_in }
import ./helpers/calendar { new_york, utc }
import ./helpers/club_members { ann_and_bo, change_profile, language_id, member }
import ./helpers/entries { confirm_newest, correct_newest, counted, entry, newest }
import ./helpers/pairing { end_partnership, invitation, pair_up, received }
import ./helpers/scenes { Trio, play_club, trio }
import ./helpers/scheduling {
  book, call_off_next, next_booked, propose, proposed, proposing, terms, usual_terms,
}
import ./invitations
import ./languages
import ./main { play }
import ./meetings { Entry }
import ./partners { Partner }
import ./people
import ./plans
import ./profiles { OwnProfile }
import ./proposals { MeetingTime, OpenProposal, Terms }
import ./rows/meeting { Minutes }
import ./state { Note, Place }
import ./usual_time

// This fails if a user can see or change what's another's, or use what's only for staff. It finds
// each export by itself, so only list here what the app is meant to share.
test "each route keeps users apart" with scenarios {
  set_time_limit(5m)
  access_test.run(play_club, set_up_users, [
    :shared("/_calls/account/join"),
    :shared("/_calls/reset/*"),
    :shared("/_calls/languages/list"),
  ])
}

// The test above lets a `:shared` route send anything. This one plays a scene twice, changing only
// a secret, and fails if any route then sends an outsider something different. Those that follow do
// the same for each other thing that the club hides.
test "only hosts can tell what a member's email address is" with scenarios {
  set_time_limit(5m)
  two_worlds.run(play, worlds => {
    (admin, (bo, _)) = (signed_in("admin"), invited("bo"))
    _ = worlds.secretly_either(
      owner: admin,
      outsiders: [bo, anonymous()],
      () => admin.post_call(Server.people.invite("Ann", "ann@example.com", :member)),
      () => admin.post_call(Server.people.invite("Ann", "amy@example.com", :member)),
    )

    pry_into_schedule(bo, "none")
  })
}

// The search only tries a route that the scene has used, so this uses a reset link and a
// withdrawal.
fn prying_admin() -> TestClient {
  (di, _) = invited("di", :admin)
  di.send(Server.people.invite("ed", "ed@example.com", :member))
  di.send(Server.people.withdraw(id_of(di, "ed")))
  di
}

// Nor can it make up these routes' arguments. So a stranger guesses at a meeting on 9 March.
fn pry_into_schedule(stranger: TestClient, id: Str) {
  typed = terms("2027-03-09 18:00")
  starts = ClubTime { moment: utc("2027-03-09T23:00"), day: typed.day, clock: typed.clock }

  (time, place) = (MeetingTime { starts, length: 60 }, typed.place)
  proposal = Seen.of(OpenProposal { id: "", sender: :first, times: [time], place, note: "" })
  booked = Seen.of(Booked { proposal_id: "", time, place, note: "" })
  for call in [
    Server.proposals.send(id, Seen.of(none), typed),
    Server.proposals.withdraw(id, proposal),
    Server.proposals.decline(id, proposal),
    Server.proposals.accept(id, proposal),
    Server.bookings.set_split_length(id, booked, 30),
    Server.bookings.call_off(id, booked),
    Server.bookings.did_not_meet(id, booked),
    Server.plans.cancel(id, Seen.of(plans.Plan { starts, place })),
  ] {
    expect stranger.send(call) fails e and e.kind is :not_found
  }
}

type PairsSecret = minutes | place | message

test "nobody else, not even an admin, can tell a pair's minutes, place or message" with scenarios {
  set_time_limit(10m)
  secret = each(PairsSecret.minutes, PairsSecret.place, PairsSecret.message)
  two_worlds.run(play_club, worlds => {
    (ann, bo) = ann_and_bo()
    outsiders = [member("cy", speaks: ["Spanish"], learning: ["English"]), prying_admin()]
    id = if secret is :message { "" } else { pair_up(ann, bo) }
    _ = worlds.secretly_either(
      owner: bo,
      outsiders: outsiders,
      () => share(ann, id, secret, 10),
      () => share(ann, id, secret, 20),
    )

    for outsider in outsiders { pry_into_schedule(outsider, id) }
  })
}

fn share(ann: TestClient, id: Str, secret: PairsSecret, number: Minutes) -> Reply {
  match secret {
    :minutes => ann.post_call(Server.meetings.enter(id, entry(number, 30)))
    :place => ann.post_call(proposing(ann, id, terms("2027-03-09 18:00", place: "Room {number}")))
    :message => ann.post_call(invitation(ann, "bo", "Call me after {number}:00"))
  }
}

// Why Bo may not see Ann's profile. She speaks English and is learning Spanish.
type Misfit =
  | he_can_only_teach
  | he_can_only_learn
  | he_is_not_looking
  | she_is_not_looking
  | spanish_is_retired
  | he_is_only_a_host

test "nobody can tell what's in a profile unless they fit it both ways" with scenarios {
  set_time_limit(10m)
  misfit = Misfit.all[each(0..Misfit.all.size)]

  // Left to change his profile at will, Bo makes it fit, and then rightly sees hers. So he saves it
  // in the scene instead.
  two_worlds.run(
    play_club,
    worlds => {
      (ann, amy) = (member("ann", speaks: ["English"], learning: ["Spanish"]), invited("amy").0)
      bo = outsider_to(ann, misfit)

      // How many are learning Polish isn't secret, but who they are is.
      polish = language_id(ann, "Polish")
      _ = worlds.secretly_either(
        owner: ann,
        outsiders: [copy bo],
        () => {
          change_profile(ann, it => it.learning.push(polish))
          post_details(ann, "I'm a nurse", :mornings)
        },
        () => {
          change_profile(amy, it => it.learning.push(polish))
          post_details(ann, "I'm a baker", :sundays)
        },
      )

      expect post_details(bo, "I'm a driver", :mornings).status() == 200
      pry_into_schedule(bo, "none")
    },
    except: ["POST /_calls/profiles/save"],
  )
}

fn outsider_to(ann: TestClient, misfit: Misfit) -> TestClient {
  if misfit is :he_is_only_a_host { return invited("bo", :host).0 }
  bo = member("bo", speaks: ["Spanish"], learning: ["English"])
  (french, spanish) = (language_id(bo, "French"), language_id(bo, "Spanish"))
  match misfit {
    :he_can_only_teach => change_profile(bo, it => { it.learning = [french] })
    :he_can_only_learn => change_profile(bo, it => { it.speaks = [french] })
    :he_is_not_looking => change_profile(bo, it => { it.is_looking = false })
    :she_is_not_looking => change_profile(ann, it => { it.is_looking = false })
    :spanish_is_retired => signed_in("admin").send(Server.languages.set_retired(spanish, true))
    :he_is_only_a_host => {}
  }

  bo
}

fn post_details(client: TestClient, about: Note, free_time: FreeTime) -> Reply {
  saved = client.send(Server.profiles.mine())
  changed = OwnProfile { ..saved, about, free_times: [free_time] }
  client.post_call(Server.profiles.save(Edit.of(saved, changed)))
}

// How far Ann and Bo have got.
type Stage = strangers | invited | declined | accepted | met

test "nobody else can tell whether an invitation was sent, declined, accepted or led to a meeting"
    with scenarios {
  set_time_limit(10m)
  (one, other) = each(
    (Stage.invited, Stage.strangers),
    (Stage.declined, Stage.invited),
    (Stage.accepted, Stage.declined),
    (Stage.met, Stage.accepted),
  )

  two_worlds.run(play_club, worlds => {
    // Each of the three fits the other two.
    ann = member("ann", speaks: ["English"], learning: ["French", "Spanish"])
    bo = member("bo", speaks: ["Spanish"], learning: ["English", "French"])
    cy = member("cy", speaks: ["French"], learning: ["English", "Spanish"])
    outsiders = [copy cy, prying_admin()]
    _ = worlds.secretly_either(
      owner: ann,
      outsiders: outsiders,
      () => go_as_far_as(one, ann, bo),
      () => go_as_far_as(other, ann, bo),
    )

    // Cy learns nothing by becoming Ann's partner too, and meeting her on the same day.
    cy.send(Server.meetings.enter(pair_up(cy, ann), entry(10, 20)))
    for outsider in outsiders { pry_into_schedule(outsider, "none") }
  })
}

// The reply has the ids of what was saved, for the outsiders to try.
fn go_as_far_as(stage: Stage, ann: TestClient, bo: TestClient) -> Reply {
  match stage {
    :strangers => {}
    :invited => ann.send(invitation(ann, "bo"))
    :declined => {
      ann.send(invitation(ann, "bo"))
      bo.send(Server.invitations.decline(received(bo)))
    }
    :accepted => _ = pair_up(ann, bo)
    :met => bo.send(Server.meetings.enter(pair_up(ann, bo), entry(40, 20)))
  }

  ann.post_call(Server.partners.overview())
}

// What Ann has arranged with Bo for 9 March at 18:00.
type Arrangement = nothing | she_proposed | he_proposed | booked

test "a partner can't tell what else a member has proposed or booked, even by clashing with it"
    with scenarios {
  set_time_limit(10m)
  secret = each(Arrangement.she_proposed, Arrangement.he_proposed, Arrangement.booked)
  two_worlds.run(play_club, worlds => {
    club = trio()
    outsiders = [copy club.cy, prying_admin()]
    _ = worlds.secretly_either(
      owner: club.bo,
      outsiders: outsiders,
      () => arrange(secret, club),
      () => arrange(:nothing, club),
    )

    Trio { ann, bo: _, cy, with_bo: _, with_cy } = club
    for outsider in outsiders { pry_into_schedule(outsider, club.with_bo) }
    miss_a_meeting(cy, ann, with_cy)

    // A week after this, Ann may be busy.
    book(ann, cy, with_cy, terms("2027-03-02 18:30"))
    expect usual_terms(cy, with_cy) == terms("2027-03-09 18:30")
    call_off_next(cy, with_cy)

    book(ann, cy, with_cy, terms("2027-03-16 19:00"))
    propose(cy, with_cy, terms("2027-03-02 18:30", length: 30, weeks: 2))
  })
}

fn arrange(arrangement: Arrangement, club: Trio) -> Reply {
  typed = terms("2027-03-09 18:00", weeks: 3)
  match arrangement {
    :nothing => {}
    :she_proposed => propose(club.ann, club.with_bo, typed)
    :he_proposed => propose(club.bo, club.with_bo, typed)
    :booked => book(club.ann, club.bo, club.with_bo, typed)
  }

  club.bo.post_call(Server.partners.overview())
}

test "a disabled member is shut out of their partnership, which is kept for their return"
    with scenarios {
  play_club(() => {
    ((ann, bo), host) = (ann_and_bo(), signed_in("admin"))
    id = pair_up_with_records(ann, bo, "Room 2")
    (hers, his) = (ann.send(Server.partners.one(id)), bo.send(Server.partners.one(id)))
    (waiting, proposal, booked) = (newest(bo, id), proposed(bo, id), next_booked(bo, id))
    replacing = proposing(bo, id, terms("2027-03-20 10:00"))
    host.send(Server.people.set_disabled(id_of(host, "bo"), true))

    replies = [
      bo.post_call(Server.partners.overview()),
      bo.post_call(Server.partners.one(id)),
      bo.post_call(Server.partners.set_length(id, 30)),
      bo.post_call(Server.meetings.list(id)),
      bo.post_call(Server.meetings.enter(id, entry(1, 1, "2027-02-01"))),
      bo.post_call(Server.meetings.correct(waiting.id, Edit.of(waiting.entry, entry(1, 1)))),
      bo.post_call(Server.meetings.confirm(Seen.of(waiting))),
      bo.post_call(Server.meetings.delete(Seen.of(waiting))),
      bo.post_call(Server.usual_time.next(id)),
      bo.post_call(replacing),
      bo.post_call(Server.proposals.accept(id, proposal)),
      bo.post_call(Server.proposals.decline(id, proposal)),
      bo.post_call(Server.proposals.withdraw(id, proposal)),
      bo.post_call(Server.bookings.set_split_length(id, booked, 30)),
      bo.post_call(Server.bookings.call_off(id, booked)),
      bo.post_call(Server.bookings.did_not_meet(id, booked)),
      bo.post_call(Server.plans.cancel(id, Seen.of(plans.Plan {
        starts: booked.value.time.starts,
        place: "Room 2",
      }))),
      bo.post_call(Server.partners.end(Seen.of(his.standing))),
    ]

    for reply in replies { expect reply.status() == 401 }
    expect anonymous().send(Server.account.sign_in("bo@example.com", "a-password")) fails _

    // Ann keeps the totals, the proposal and the booking, and can't confirm in his place.
    expect ann.send(Server.partners.one(id)) == Partner { ..hers, has_left: true }
    expect confirm_newest(ann, id) fails e and e.kind is :forbidden

    host.send(Server.people.set_disabled(id_of(host, "bo"), false))
    expect bo.send(Server.partners.one(id)) fails e and e.kind is :signed_out
    expect signed_in("bo").send(Server.partners.one(id)) == his
    confirm_newest(signed_in("bo"), id)
    expect counted(ann, id) == (45, 30)
  })
}

// List what a lower role may use after `except`, so that a route that's added later is refused too.
const only_for_admins = """
  /_calls/people/* except /_calls/people/list /_calls/people/invite /_calls/people/withdraw
  /_calls/people/set_disabled
  """

// This is called for each of two users, on one server. If the test can't make an export work, it
// prints a line to add here, and a release waits for that.
fn set_up_users(name: Str) -> Customer {
  (signed_out, admin) = (joined("old-{name}"), signed_in("admin"))
  expect signed_out.post("/_calls/sign_out", "").status() == 204
  ((clerk, _), (leaver, leaver_id)) =
    (invited("clerk-{name}", :host), invited("left-{name}", :host))
  Customer {
    people: set_up_pair(name, leaver),
    staff: [copy admin, copy clerk, copy leaver],
    staff_only: ["/_calls/people/*", "/_calls/languages/* except /_calls/languages/list"],
    refused: [(signed_out, "/_calls/account/my_name"), (clerk, only_for_admins)],
    leavers: [(leaver, admin.new_call(Server.people.set_disabled(leaver_id, true)))],
  }
}

// Takes two members through each step of a partnership. Each pair has languages of its own, so
// neither fits the other.
fn set_up_pair(name: Str, leaver: TestClient) -> List<TestClient> {
  (hers, his) = if name == access_test.names[0] {
    ("English", "Spanish")
  } else {
    ("French", "German")
  }

  ann = member(name, speaks: [hers], learning: [his])
  bo = member("partner-{name}", speaks: [his], learning: [hers])
  cy = member("match-{name}", speaks: [his], learning: [hers])
  change_profile(leaver, it => {
    it.speaks = [language_id(ann, his)]
    it.learning = [language_id(ann, hers)]
  })

  _ = pair_up_with_records(ann, leaver, "Near {name}'s")

  miss_a_meeting(ann, cy, pair_up(ann, cy))
  end_partnership(cy)
  ann.send(invitation(ann, "match-{name}", "From {name}"))
  ann.send(Server.invitations.withdraw(received(cy)))
  cy.send(invitation(cy, name))
  ann.send(Server.invitations.decline(received(ann)))

  id = pair_up(bo, ann)
  weekly = Terms {
    ..terms("2027-03-10 18:00", weeks: 3, place: "At {name}'s"),
    note: "Ask for {name}",
  }

  propose(ann, id, weekly)
  ann.send(Server.proposals.withdraw(id, proposed(ann, id)))
  propose(bo, id, weekly)
  ann.send(Server.proposals.decline(id, proposed(ann, id)))
  book(bo, ann, id, weekly)
  call_off_next(ann, id)
  ann.send(Server.bookings.set_split_length(id, next_booked(ann, id), 30))
  propose(bo, id, Terms { ..weekly, weeks: 1 })
  bo.send(Server.meetings.enter(id, entry(30, 30)))
  correct_newest(bo, id, Entry { ..entry(40, 20), note: "About {name}" })
  confirm_newest(ann, id)
  bo.send(Server.meetings.enter(id, entry(30, 30, "2027-03-01")))
  [ann, bo, cy]
}

fn miss_a_meeting(ann: TestClient, cy: TestClient, id: Str) {
  soon = new_york().format("%F %R", Clock.now() + 2m)
  book(ann, cy, id, terms(soon, length: 1))
  booked = next_booked(ann, id)
  scenarios.wait(3m)
  ann.send(Server.bookings.did_not_meet(id, booked))
}

// Makes them partners who have a booking and a confirmed entry. A proposal and a newer entry wait
// for `invitee`.
fn pair_up_with_records(inviter: TestClient, invitee: TestClient, place: Place) -> Text {
  id = pair_up(inviter, invitee)
  book(inviter, invitee, id, terms("2027-03-04 10:00", place: place))
  propose(inviter, id, terms("2027-03-05 10:00", place: place))
  inviter.send(Server.meetings.enter(id, Entry { ..entry(40, 20), note: place }))
  confirm_newest(invitee, id)
  inviter.send(Server.meetings.enter(id, entry(5, 10, "2027-03-01")))
  id
}
