import tasks
import server/scenarios { TestClient, move_clock }
import ./helpers/accounts { id_of, signed_in }
import ./helpers/calendar { utc, wait_until }
import ./helpers/entries { counted, entry }
import ./helpers/pairing { end_partnership, overview, pair_up, shown }
import ./helpers/scenes { Trio, play_booked, play_club, play_pair, trio }
import ./helpers/scheduling {
  accept, accepting, book, booked_starts, call_off_next, next_booked, propose, proposed, proposing,
  terms,
}
import ./meetings
import ./partners
import ./people
import ./proposals

with scenarios

test "only the other partner accepts a proposal, which books all of its meetings" {
  play_pair((ann, bo, id) => {
    propose(ann, id, terms("2027-03-09 18:00", weeks: 3))
    expect accept(ann, id) fails e and e.kind is :forbidden
    expect signed_in("admin").send(accepting(bo, id)) fails e and e.kind is :not_found
    expect booked_starts(ann, id).is_empty() and booked_starts(bo, id).is_empty()

    accept(bo, id)
    for client in [ann, bo] {
      partner = shown(client, id)
      expect partner.proposal is none and counted(client, id) == (0, 0)
      expect partner.bookings.all(it => it.booked.place == "Room 2" and it.booked.time.length == 60)
      expect partner.bookings.map(it => it.booked.time.starts.moment)
        == [utc("2027-03-09T23:00"), utc("2027-03-16T22:00"), utc("2027-03-23T22:00")]
    }
  })
}

test "a proposal that has been replaced, or has lapsed, can't be accepted" {
  play_pair((ann, bo, id) => {
    propose(ann, id, terms("2027-03-04 10:00"))
    in_room_2 = accepting(bo, id)
    propose(ann, id, terms("2027-03-04 10:00", place: "The café"))
    expect bo.send(in_room_2) fails e and e.code == "changed_elsewhere"

    in_the_cafe = accepting(bo, id)
    wait_until("2027-03-04 10:00")
    expect bo.send(in_the_cafe) fails e and e.message == "That proposal is no longer open."
    expect booked_starts(bo, id).is_empty()
  })
}

test "an acceptance that clashes in one week books none, but back to back is fine" {
  play_booked(club => {
    Trio { ann, bo: _, cy, with_bo: _, with_cy } = club
    propose(cy, with_cy, terms("2027-03-02 18:30", length: 30, weeks: 2))
    before = overview(cy)
    expect accept(ann, with_cy) fails e
      and e.message == "That overlaps your meeting with bo on Tuesday 9 March 2027 at 18:00 EST."
    expect booked_starts(ann, with_cy).is_empty() and overview(cy) == before

    book(ann, cy, with_cy, terms("2027-03-02 19:00", length: 30, weeks: 2))
    expect booked_starts(cy, with_cy) == ["2027-03-02 19:00", "2027-03-09 19:00"]
  })
}

test "a member can't accept a time that they've proposed to someone else, until they withdraw" {
  play_club(() => {
    Trio { ann, bo: _, cy, with_bo, with_cy } = trio()
    propose(ann, with_bo, terms("2027-03-04 10:00"))
    propose(cy, with_cy, terms("2027-03-04 10:30"))
    expect accept(ann, with_cy) fails e and e.message.contains("you've proposed to bo")
    ann.send(Server.proposals.withdraw(with_bo, proposed(ann, with_bo)))
    accept(ann, with_cy)
  })
}

test "of two proposals for one hour that are accepted at once, one is booked and the other stays" {
  play_club(() => {
    Trio { ann, bo, cy, with_bo, with_cy } = trio()
    propose(bo, with_bo, terms("2027-03-05 10:00"))
    propose(cy, with_cy, terms("2027-03-05 10:00"))
    devices = [copy ann, signed_in("ann")]
    answers = [accepting(ann, with_bo), accepting(ann, with_cy)]
    simulate(only: [], () => {
      replies = tasks.map_index(2, i => devices[i].post_call(answers[i]))
      expect replies.count(reply => reply.contains("That overlaps your meeting")) == 1
      expect overview(ann).current.map(it => (it.bookings.size, it.proposal is none)).sorted()
        == [(0, false), (1, true)]
    })
  })
}

test "when an acceptance races its proposal's replacement, only what was shown is booked" {
  play_pair((ann, bo, id) => {
    propose(ann, id, terms("2027-03-05 10:00"))
    both = [copy ann, copy bo]
    sent = [proposing(ann, id, terms("2027-03-06 10:00", place: "The café")), accepting(bo, id)]
    simulate(only: [], () => {
      replies = tasks.map_index(2, i => both[i].post_call(sent[i]))
      expect replies.count(reply => reply.status() == 200) == 1
      partner = shown(bo, id)
      expect (partner.bookings.map(it => it.booked.place), partner.proposal?.place)
        == if replies[1].status() == 200 { (["Room 2"], none) } else { ([], "The café") }
    })
  })
}

test "a pair has one booking on each of the club's days, which is the day that it starts on" {
  play_booked(club => {
    Trio { ann, bo, cy: _, with_bo, with_cy: _ } = club
    for start in ["2027-03-16 09:00", "2027-03-16 23:30"] {
      expect propose(bo, with_bo, terms(start)) fails e
        and e.message.contains("already meet on Tuesday 16 March 2027")
    }

    book(ann, bo, with_bo, terms("2027-03-15 23:30"))
    book(ann, bo, with_bo, terms("2027-03-17 23:30"))
    expect propose(bo, with_bo, terms("2027-03-18 00:29")) fails e
      and e.message.contains("overlaps your meeting with ann on Wednesday 17 March")

    wait_until("2027-03-09 19:30")
    expect propose(bo, with_bo, terms("2027-03-09 20:00")) fails e
      and e.message.contains("already meet on Tuesday 9 March")
  })
}

test "either partner calls off a booking until it ends, which frees its time" {
  play_booked(club => {
    Trio { ann, bo, cy: _, with_bo, with_cy } = club
    wait_until("2027-03-09 18:59")
    calling_off = Server.bookings.call_off(with_bo, next_booked(ann, with_bo))
    expect club.cy.send(calling_off) fails e and e.kind is :not_found
    bo.send(calling_off)
    expect ann.send(calling_off) fails e and e.message == "That meeting is no longer booked."

    // A call-off that comes late doesn't remove a new booking for the same time.
    calling_off_16th = Server.bookings.call_off(with_bo, next_booked(ann, with_bo))
    ann.send(calling_off_16th)
    book(bo, ann, with_bo, terms("2027-03-16 18:00"))
    expect bo.send(calling_off_16th) fails e and e.code == "changed_elsewhere"
    call_off_next(bo, with_bo)
    propose(ann, with_cy, terms("2027-03-16 18:00"))

    too_late = Server.bookings.call_off(with_bo, next_booked(ann, with_bo))
    wait_until("2027-03-23 19:00")
    expect booked_starts(ann, with_bo).is_empty()
    expect ann.send(too_late) fails e and e.message == "That meeting is already over."
  })
}

test "setting the clock back doesn't reopen a proposal whose time has gone to someone else" {
  play_club(() => {
    Trio { ann, bo, cy, with_bo, with_cy } = trio()
    propose(ann, with_bo, terms("2027-03-01 10:00", weeks: 2))
    late = accepting(bo, with_bo)
    wait_until("2027-03-01 10:30")
    book(cy, ann, with_cy, terms("2027-03-08 10:00"))
    move_clock(-1h)
    expect bo.send(late) fails e and e.message == "That proposal is no longer open."
  })
}

test "ending a partnership removes its proposal and bookings, for good" {
  play_booked(club => {
    Trio { ann, bo, cy: _, with_bo, with_cy } = club
    propose(ann, with_bo, terms("2027-03-17 18:00"))
    (late, again) = (accepting(bo, with_bo), proposing(bo, with_bo, terms("2027-03-18 18:00")))
    end_partnership(bo)
    for call in [late, again] { expect bo.send(call) fails e and e.kind is :forbidden }
    propose(ann, with_cy, terms("2027-03-16 18:00"))
    propose(ann, with_cy, terms("2027-03-17 18:00"))

    expect pair_up(ann, bo) == with_bo
    expect booked_starts(ann, with_bo).is_empty() and shown(ann, with_bo).proposal is none
  })
}

test "a disabled member's bookings are kept, but their proposal can't be accepted" {
  play_booked(club => {
    (Trio { ann, bo, cy: _, with_bo, with_cy }, host) = (club, signed_in("admin"))
    propose(bo, with_bo, terms("2027-03-04 10:00"))
    host.send(Server.people.set_disabled(id_of(host, "bo"), true))
    expect accept(ann, with_bo) fails e and e.message.contains("left the club")
    expect booked_starts(ann, with_bo).size == 3
    expect propose(ann, with_cy, terms("2027-03-09 18:00")) fails e
      and e.message.contains("with bo")

    host.send(Server.people.set_disabled(id_of(host, "bo"), false))
    accept(ann, with_bo)
    expect booked_starts(signed_in("bo"), with_bo)[..2] == ["2027-03-04 10:00", "2027-03-09 18:00"]
  })
}

// ## The split

fn next_length(client: TestClient, id: Str) -> Int { shown(client, id).balance.next_length }

test "a length that's chosen for a booking is for that meeting alone" {
  play_booked(club => {
    Trio { ann, bo, cy, with_bo, with_cy } = club
    ann.send(Server.partners.set_length(with_bo, 75))
    ninth = next_booked(bo, with_bo)
    choosing = Server.bookings.set_split_length(with_bo, ninth, 30)
    expect cy.send(choosing) fails e and e.kind is :not_found
    bo.send(choosing)
    expect (next_length(ann, with_bo), next_length(ann, with_cy)) == (30, 60)
    expect next_booked(ann, with_bo).value == ninth.value

    // Only once it's accepted does an earlier meeting come first.
    propose(ann, with_bo, terms("2027-03-02 10:00", length: 45))
    expect next_length(ann, with_bo) == 30
    accept(bo, with_bo)
    expect next_length(ann, with_bo) == 45
    expect bo.send(choosing) fails e and e.message == "That isn't your next meeting any more."

    wait_until("2027-03-09 18:59")
    expect next_length(ann, with_bo) == 30
    wait_until("2027-03-09 19:00")
    expect bo.send(choosing) fails e and e.message == "That isn't your next meeting any more."
    for _ in 0..2 {
      expect next_length(ann, with_bo) == 60
      call_off_next(ann, with_bo)
    }

    expect next_length(ann, with_bo) == 75
  })
}

// ## Afterwards

fn days_asked(client: TestClient, id: Str) -> List<Text> {
  shown(client, id).awaiting_minutes.map(it => Text("{it.booked.time.starts.day}"))
}

test "a booking's minutes are asked for from its end, under the day that it started on" {
  play_club(() => {
    Trio { ann, bo, cy, with_bo, with_cy } = trio()
    book(ann, bo, with_bo, terms("2027-03-02 23:30"))
    wait_until("2027-03-03 00:29")
    expect days_asked(ann, with_bo).is_empty()
    wait_until("2027-03-03 00:30")
    cy.send(Server.meetings.enter(with_cy, entry(5, 5, "2027-03-02")))
    bo.send(Server.meetings.enter(with_bo, entry(5, 5, "2027-03-03")))

    // A new booking doesn't drop the old one.
    book(ann, bo, with_bo, terms("2027-03-03 10:00"))
    expect days_asked(ann, with_bo) == ["2027-03-02"] and days_asked(bo, with_bo) == ["2027-03-02"]
    end_partnership(bo)
    expect days_asked(ann, with_bo).is_empty()
  })
}

test "nobody says that they didn't meet before the meeting ends, or once its day has an entry" {
  play_booked(club => {
    Trio { ann, bo, cy, with_bo, with_cy: _ } = club
    denying = Server.bookings.did_not_meet(with_bo, next_booked(ann, with_bo))
    wait_until("2027-03-09 18:59")
    expect bo.send(denying) fails e and e.message.contains("isn't over yet")
    wait_until("2027-03-09 19:01")
    expect cy.send(denying) fails e and e.kind is :not_found
    ann.send(Server.meetings.enter(with_bo, entry(30, 30, "2027-03-09")))
    expect bo.send(denying) fails e and e.message.contains("already entered that day")
  })
}
