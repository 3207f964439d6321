// The mail about proposals and bookings.
import calls { Seen }
import server/scenarios { Checkpoint, checkpoint, kill, set_peer, start, wait }
import ./helpers/accounts { set_disabled, signed_in }
import ./helpers/calendar { wait_until }
import ./helpers/club_members { change_profile }
import ./helpers/inbox { mail_to, quiet_checkpoint }
import ./helpers/pairing { end_partnership, shown }
import ./helpers/scenes { Trio, play_booked, play_club, play_pair, play_planned, trio }
import ./helpers/scheduling { accept, book, call_off_next, propose, proposed, terms }
import ./plans
import ./proposals { Terms }

with scenarios

const has_proposed = "ann has proposed a time to meet."
const has_accepted = "bo has accepted the time that you proposed."
const has_declined = "bo has declined the time that you proposed."

fn called_off_today(clock: Str) -> Text {
  "bo has called off your meeting on:\nMonday 1 March 2027 at {clock} EST"
}

test "a meeting that's called off and booked again ends with the mail of its acceptance" {
  play_pair((ann, bo, id) => {
    wants_mail = each(true, false)
    for client in [ann, bo] {
      change_profile(client, it => { it.wants_mail = wants_mail })
    }

    wait_until("2027-03-01 09:00")
    since = checkpoint()
    book(ann, bo, id, terms("2027-03-01 18:00"))
    call_off_next(bo, id)
    book(ann, bo, id, terms("2027-03-01 19:00"))
    wait(1h)
    call_off_next(bo, id)
    book(ann, bo, id, terms("2027-03-01 20:00"))

    (hers, his) = (mail_to("ann", since), mail_to("bo", since))
    if wants_mail {
      expect hers == [
        has_accepted,
        called_off_today("18:00"),
        has_accepted,
        called_off_today("19:00"),
        has_accepted,
      ]
      expect his == [has_proposed, has_proposed, has_proposed]
    } else {
      expect hers.is_empty() and his.is_empty()
    }
  })
}

test "a call-off that waits for the mail relay isn't overtaken by a later acceptance" {
  play_pair((ann, bo, id) => {
    book(ann, bo, id, terms("2027-03-01 18:00"))
    since = quiet_checkpoint()
    set_peer("smtp", :down)
    call_off_next(bo, id)
    wait(7m)
    set_peer("smtp", :ok)
    book(ann, bo, id, terms("2027-03-01 19:00"))
    wait(20m)
    expect mail_to("ann", since) == [called_off_today("18:00"), has_accepted]
  })
}

test "once a member has declined or replaced a proposal, the next one is mailed to them" {
  play_pair((ann, bo, id) => {
    wait_until("2027-03-01 09:00")
    (since, first, changed) = (checkpoint(), terms("2027-03-09 18:00"), terms("2027-03-09 19:00"))
    propose(ann, id, first)
    ann.send(Server.proposals.withdraw(id, proposed(ann, id)))
    for typed in [first, changed] { propose(ann, id, typed) }
    expect mail_to("bo", since) == [has_proposed]

    bo.send(Server.proposals.decline(id, proposed(bo, id)))
    for typed in [first, changed] { propose(ann, id, typed) }
    expect mail_to("bo", since).size == 2
    bo.send(Server.proposals.decline(id, proposed(bo, id)))
    expect mail_to("ann", since) == [has_declined, has_declined]
    propose(ann, id, first)
    expect mail_to("bo", since).size == 3

    propose(bo, id, changed)
    expect mail_to("ann", since)[2..] == ["bo has proposed a time to meet."]
    for typed in [first, changed] { propose(ann, id, typed) }
    expect mail_to("bo", since) == List.filled(4, Text(has_proposed))
  })
}

test "proposals that go unanswered are mailed once in twelve hours, from the last that was mailed" {
  play_club(() => {
    Trio { ann, bo, cy, with_bo, with_cy } = trio()
    since = quiet_checkpoint()
    typed = Terms { ..terms("2027-03-10 18:00"), note: "Bring a book" }
    for (pause, mails) in [(0s, 1), (11h + 50m, 1), (10m, 2)] {
      wait(pause)
      propose(ann, with_bo, typed)
      ann.send(Server.proposals.withdraw(with_bo, proposed(ann, with_bo)))
      propose(ann, with_bo, typed)
      expect mail_to("bo", since) == List.filled(mails, Text(has_proposed))
    }

    wait(6h)
    bo.send(Server.proposals.decline(with_bo, proposed(bo, with_bo)))
    for (pause, mails) in [(1h, 3), (11h + 50m, 3), (10m, 4)] {
      wait(pause)
      propose(ann, with_bo, typed)
      expect mail_to("bo", since) == List.filled(mails, Text(has_proposed))
    }

    accept(bo, with_bo)
    expect mail_to("ann", since) == [has_declined, has_accepted]

    // What Ann has sent to Bo, or had from him, holds up no mail between her and Cy.
    expect mail_to("cy", since).is_empty()
    book(ann, cy, with_cy, terms("2027-03-30 18:00"))
    expect mail_to("cy", since) == [has_proposed]
    expect mail_to("ann", since).last() == "cy has accepted the time that you proposed."
  })
}

test "every call-off is mailed to the other partner, with its own time" {
  play_booked(club => {
    wait_until("2027-03-10 12:00")
    since = checkpoint()
    call_off_next(club.bo, club.with_bo)
    wait(1m)
    call_off_next(club.bo, club.with_bo)
    wait_until("2027-03-24 12:00")
    expect mail_to("ann", since) == [
      "bo has called off your meeting on:\nTuesday 16 March 2027 at 18:00 EDT",
      "bo has called off your meeting on:\nTuesday 23 March 2027 at 18:00 EDT",
    ]
    expect mail_to("bo", since).is_empty() and mail_to("cy", since).is_empty()
  })
}

test "an ending sends one call-off, with the bookings that hadn't ended, if there are any" {
  play_booked(club => {
    times: [Str] = [
      "Tuesday 9 March 2027 at 18:00 EST",
      "Tuesday 16 March 2027 at 18:00 EDT",
      "Tuesday 23 March 2027 at 18:00 EDT",
    ]

    (day, ended) = each(("09 18:59", 0), ("16 19:00", 2), ("23 19:00", 3))
    wait_until("2027-03-{day}")
    since = checkpoint()
    end_partnership(signed_in("bo"))
    wait(24h * 15)
    call_off: Text = "bo has called off your meeting on:\n{times[ended..].join("\n")}"
    expected: List<Text> = if ended == 3 { [] } else { [call_off] }
    expect mail_to("ann", since) == expected and mail_to("bo", since).is_empty()
  })
}

test "an old plan causes no mail, whether it's kept, called off or ended" {
  play_planned(club => {
    Trio { ann, bo, cy, with_bo, with_cy } = club
    has_booked = each(false, true)
    if has_booked { book(ann, bo, with_bo, terms("2027-03-09 18:00", weeks: 3)) }
    since = quiet_checkpoint()
    end_partnership(bo)
    wait_until("2027-03-09 17:00")
    plan = shown(ann, with_cy).plan else panic("no plan")
    cy.send(Server.plans.cancel(with_cy, Seen.of(plan)))
    wait_until("2027-03-24 12:00")
    expect mail_to("ann", since).size == if has_booked { 1 } else { 0 }
    expect mail_to("bo", since).is_empty() and mail_to("cy", since).is_empty()
  })
}

test "the profile's switch stops all of these" {
  play_club(() => {
    Trio { ann, bo, cy: _, with_bo, with_cy: _ } = trio()
    change_profile(ann, it => { it.wants_mail = false })
    since = quiet_checkpoint()
    propose(ann, with_bo, terms("2027-03-03 18:00"))
    bo.send(Server.proposals.decline(with_bo, proposed(bo, with_bo)))
    book(ann, bo, with_bo, terms("2027-03-03 18:00"))
    book(bo, ann, with_bo, terms("2027-03-04 18:00", weeks: 2))
    call_off_next(bo, with_bo)
    wait_until("2027-03-04 12:00")
    end_partnership(bo)
    expect mail_to("ann", since).is_empty()
  })
}

// ## Reminders

fn reminder(name: Str, day: Str = "Tuesday 9") -> Text {
  "{name} is meeting you on:\n{day} March 2027 at 18:00 EST"
}

fn expect_reminded(since: Checkpoint, is_reminded: Bool) {
  for (name, partner) in [("ann", "bo"), ("bo", "ann")] {
    reminders = mail_to(name, since).filter(it => it.contains("is meeting you"))
    expect reminders == List.filled(if is_reminded { 1 } else { 0 }, reminder(partner))
  }
}

test "both partners are reminded 24 hours before each booking, and nobody else is" {
  play_booked(club => {
    book(club.cy, club.ann, club.with_cy, terms("2027-03-14 18:00"))
    since = quiet_checkpoint()
    wait_until("2027-03-08 17:57")
    expect_reminded(since, false)
    wait_until("2027-03-08 18:00")
    expect_reminded(since, true)

    // The clocks go forward on the 14th.
    wait_until("2027-03-13 16:58")
    expect mail_to("cy", since).is_empty()
    wait_until("2027-03-13 17:00")
    expect mail_to("cy", since) == ["ann is meeting you on:\nSunday 14 March 2027 at 18:00 EDT"]
    for day in [15, 22, 30] { wait_until("2027-03-{day} 18:01") }
    expect mail_to("ann", since).size == 4 and mail_to("cy", since).size == 1
    expect mail_to("bo", since)[1..]
      == [16, 23].map(day => Text("ann is meeting you on:\nTuesday {day} March 2027 at 18:00 EDT"))
  })
}

test "a booking that's accepted less than 24 hours ahead has no reminder, but its next week has" {
  play_club(() => {
    (club, since) = (trio(), checkpoint())
    propose(club.ann, club.with_bo, terms("2027-03-02 18:00", weeks: 2))
    is_late = each(false, true)
    wait_until(if is_late { "2027-03-01 18:01" } else { "2027-03-01 17:59" })
    accept(club.bo, club.with_bo)
    wait_until("2027-03-02 12:00")
    expect mail_to("bo", since).has(reminder("ann", day: "Tuesday 2")) != is_late
    later = checkpoint()
    wait_until("2027-03-09 12:00")
    expect_reminded(later, true)
  })
}

test "a reminder that's missed while the server is down goes late and once, but not after the start" {
  play_booked(_ => {
    since = quiet_checkpoint()
    wait_until("2027-03-08 17:00")
    kill()
    (back, is_in_time) = each(("08 19:00", true), ("09 17:58", true), ("09 18:00", false))
    wait_until("2027-03-{back}")
    start([])
    expect_reminded(since, is_in_time)
    wait(1h)
    start([])
    expect_reminded(since, is_in_time)
  })
}

type Meanwhile = nothing | it_starts | it_is_called_off | bo_is_disabled

test "a reminder that waits for the mail relay is dropped if it's no longer true" {
  play_booked(club => {
    wait_until("2027-03-08 17:00")
    set_peer("smtp", :down)
    wait_until("2027-03-08 19:00")
    meanwhile = Meanwhile.all[each(0..Meanwhile.all.size)]
    match meanwhile {
      :nothing => {}
      :it_starts => wait_until("2027-03-09 18:00")
      :it_is_called_off => call_off_next(club.ann, club.with_bo)
      :bo_is_disabled => set_disabled("bo", true)
    }

    since = checkpoint()
    set_peer("smtp", :ok)
    wait(20m)
    expect_reminded(since, meanwhile is :nothing)
  })
}

test "nobody is reminded of a disabled member's bookings, until they return" {
  play_booked(_ => {
    (since, leaver) = (quiet_checkpoint(), each("ann", "bo"))
    set_disabled(leaver, true)
    wait_until("2027-03-09 12:00")
    set_disabled(leaver, false)
    expect_reminded(since, false)
    wait_until("2027-03-15 18:01")
    expect mail_to("ann", since).size == 1 and mail_to("bo", since).size == 1
  })
}
