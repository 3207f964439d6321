import server/scenarios
import ./helpers/accounts { joined, signed_in }
import ./helpers/calendar { wait_until }
import ./helpers/pairing { end_partnership }
import ./helpers/scenes { Trio, play_club, play_tuesdays, trio }
import ./helpers/scheduling { book, propose, terms, usual_terms }
import ./proposals { Terms }

with scenarios

fn tuesday(day: Str) -> Terms { terms("{day} 18:00", length: 45) }

test "the usual time is that of the booking that starts last, and not the one that was made last" {
  play_tuesdays(club => {
    Trio { ann, bo, cy, with_bo, with_cy } = club
    book(bo, ann, with_bo, terms("2027-03-11 10:00", place: "Annex"))
    for client in [ann, bo] { expect usual_terms(client, with_bo) == tuesday("2027-03-23") }
    expect ann.send(Server.usual_time.next(with_cy)) is none
    for stranger in [cy, joined("di"), signed_in("admin")] {
      expect stranger.send(Server.usual_time.next(with_bo)) fails e and e.kind is :not_found
    }

    end_partnership(bo)
    expect ann.send(Server.usual_time.next(with_bo)) is none
  })
}

test "a week is skipped for the member who's busy, and their partner learns nothing of it" {
  play_tuesdays(club => {
    Trio { ann, bo, cy, with_bo, with_cy } = club
    book(ann, cy, with_cy, terms("2027-03-23 18:44"))
    propose(ann, with_cy, terms("2027-03-30 17:01"))
    expect usual_terms(ann, with_bo) == tuesday("2027-04-06")
    expect usual_terms(bo, with_bo) == tuesday("2027-03-23")
    if each(true, false) {
      propose(ann, with_bo, tuesday("2027-04-06"))
    } else {
      propose(bo, with_bo, tuesday("2027-03-23"))
    }

    for client in [ann, bo] { expect client.send(Server.usual_time.next(with_bo)) is none }
  })
}

test "a proposal that has lapsed neither hides the usual time nor holds a week" {
  play_club(() => {
    Trio { ann, bo, cy: _, with_bo, with_cy } = trio()
    book(ann, bo, with_bo, tuesday("2027-03-02"))
    propose(ann, each(with_bo, with_cy), terms("2027-03-09 18:30", weeks: 3))
    wait_until("2027-03-09 18:30")
    expect usual_terms(ann, with_bo) == tuesday("2027-03-16")
    propose(ann, with_bo, tuesday("2027-03-16"))
  })
}
