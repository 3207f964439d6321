import server/scenarios
import ./helpers/accounts { joined, signed_in }
import ./helpers/calendar { utc, wait_until }
import ./helpers/pairing { shown }
import ./helpers/scenes { Trio, play_club, play_pair, trio }
import ./helpers/scheduling { propose, proposed, proposing, terms }

with scenarios

test "both partners are sent a proposal, which its sender withdraws or the other declines" {
  play_pair((ann, bo, id) => {
    propose(ann, id, Terms { ..terms("2027-03-09 18:00", weeks: 3), note: "Bring a book" })
    seen = proposed(bo, id)
    expect shown(ann, id).proposal == seen.value
    expect (seen.value.place, seen.value.note) == ("Room 2", "Bring a book")
    expect seen.value.times.map(it => (it.starts.moment, it.length)) == [
      (utc("2027-03-09T23:00"), 60),
      (utc("2027-03-16T22:00"), 60),
      (utc("2027-03-23T22:00"), 60),
    ]

    (withdrawing, declining) =
      (Server.proposals.withdraw(id, seen), Server.proposals.decline(id, seen))
    expect bo.send(withdrawing) fails e and e.kind is :forbidden
    expect ann.send(declining) fails e and e.kind is :forbidden
    for stranger in [joined("cy"), signed_in("admin")] {
      for call in [withdrawing, declining, proposing(ann, id, terms("2027-03-04 10:00"))] {
        expect stranger.send(call) fails e and e.kind is :not_found
      }
    }

    if each(true, false) { ann.send(withdrawing) } else { bo.send(declining) }
    expect shown(ann, id).proposal is none and shown(bo, id).proposal is none
  })
}

test "either partner replaces the proposal, but not from a screen that's behind" {
  play_pair((ann, bo, id) => {
    unaware = proposing(bo, id, terms("2027-03-05 10:00"))
    propose(ann, id, terms("2027-03-04 10:00"))
    expect bo.send(unaware) fails e and e.code == "changed_elsewhere"

    first = proposed(bo, id)
    propose(ann, id, terms("2027-03-04 10:00", place: each("Room 2", "The café")))
    expect bo.send(Server.proposals.decline(id, first)) fails e and e.code == "changed_elsewhere"

    propose(bo, id, terms("2027-03-04 10:30"))
    expect shown(ann, id).proposal?.sender == :second
  })
}

test "a member's time is held by the proposals that they sent, and not those they received" {
  play_club(() => {
    Trio { ann, bo: _, cy, with_bo, with_cy } = trio()
    propose(ann, with_bo, terms("2027-03-04 10:00"))
    for start in ["2027-03-04 10:59", "2027-03-04 09:01"] {
      expect propose(ann, with_cy, terms(start)) fails e
        and e.message
          == "That overlaps the meeting that you've proposed to bo for Thursday 4 March 2027 at 10:00 EST."
    }

    propose(ann, with_cy, terms(each("2027-03-04 09:00", "2027-03-04 11:00")))
    propose(cy, with_cy, terms("2027-03-04 10:30"))
    propose(ann, with_bo, terms("2027-03-04 10:30"))
  })
}

test "a proposal lapses when its first meeting starts, and then holds none of its times" {
  play_club(() => {
    Trio { ann, bo, cy: _, with_bo, with_cy } = trio()
    propose(ann, with_bo, terms("2027-03-04 10:00", weeks: 2))
    wait_until("2027-03-04 09:59")
    seen = proposed(bo, with_bo)
    expect propose(ann, with_cy, terms("2027-03-11 10:00")) fails _

    wait_until("2027-03-04 10:00")
    expect shown(ann, with_bo).proposal is none and shown(bo, with_bo).proposal is none
    expect bo.send(Server.proposals.decline(with_bo, seen)) fails e
      and e.message == "That proposal is no longer open."
    propose(ann, with_cy, terms("2027-03-11 10:00"))
  })
}

test "a proposal's times have to be ones that the club's clocks show once, in the next 366 days" {
  play_pair((ann, _, id) => {
    for (typed, reason) in [
      (terms("2027-03-01 03:59"), "already passed"),
      (terms("2027-03-07 02:30", weeks: 2), "skip"),
      (terms("2027-11-07 01:30"), "repeat"),
      (terms("2028-02-28 10:00", weeks: 2), "366 days"),
    ] {
      expect propose(ann, id, typed) fails e and e.message.contains(reason)
    }

    expect shown(ann, id).proposal is none
  })
}

// A typed call can't hold these figures, but anyone can send them.
test "the server refuses a length or a number of meetings that's out of range" {
  play_pair((ann, _, id) => {
    body = ann.new_call(proposing(ann, id, terms("2027-03-04 10:00", length: 480, weeks: 12))).body
    for (most, beyond) in [(":480", ":481"), (":480", ":0"), (":12", ":13"), (":12", ":0")] {
      expect ann.post("/_calls/proposals/send", body.replace(most, beyond)).status() == 400
    }

    expect ann.post("/_calls/proposals/send", body).status() == 200
  })
}
