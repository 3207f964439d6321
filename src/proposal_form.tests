// What the proposal form opens with.
import calls { Seen }
import test_tabs { BrowserTab }
import server/scenarios { TestClient, wait }
import ./bookings
import ./helpers/accounts { signed_in }
import ./helpers/calendar { wait_until }
import ./helpers/inbox { mail_to, quiet_checkpoint }
import ./helpers/pairing { shown }
import ./helpers/scenes { Trio, play_pair, play_planned, play_tuesdays }
import ./helpers/scheduling {
  accept, book, booked_starts, call_off_next, next_booked, propose, terms,
}
import ./helpers/screens { booked_rows, tab_in }
import ./partners
import ./proposals { Terms }

with scenarios

fn fields(tab: BrowserTab) -> List<Text> {
  labels = ["Day", "Time", "Minutes long", "Weeks in a row", "Where", "Note (optional)"]
  labels.map(label => tab.value(label))
}

fn open_form(client: TestClient, id: Str, zone: Str = "America/New_York") -> BrowserTab {
  tab = tab_in(client, zone, "/partners/{id}")
  tab.click("Propose a time")
  tab
}

fn form_of(client: TestClient, id: Str, zone: Str = "America/New_York") -> List<Text> {
  tab = open_form(client, id, zone: zone)
  found = fields(tab)
  tab.close()
  found
}

fn as_usual(day: Str) -> List<Text> { [day, "18:00", "45", "1", "Room 2", ""] }

const blank: List<Text> = ["", "", "60", "1", "", ""]

test "the form has the week after the last booking, with its time, booked length and place"
    with test_tabs {
  set_time_limit(120s)
  play_tuesdays(club => {
    Trio { ann, bo, cy: _, with_bo, with_cy: _ } = club
    for client in [ann, bo] { expect form_of(client, with_bo) == as_usual("2027-03-23") }
    expect form_of(ann, with_bo, zone: "Asia/Tokyo") == as_usual("2027-03-23")

    // The second time, the meeting that's shortened is the last booking too.
    for _ in 0..2 {
      bo.send(Server.bookings.set_split_length(with_bo, next_booked(bo, with_bo), 30))
      for client in [ann, bo] { expect form_of(client, with_bo) == as_usual("2027-03-23") }
      if booked_starts(bo, with_bo).size == 2 { call_off_next(bo, with_bo) }
    }
  })
}

test "opening the form saves, holds and mails nothing, and it can be sent as it stands"
    with test_tabs {
  play_tuesdays(club => {
    Trio { ann, bo, cy: _, with_bo, with_cy } = club
    wait(13h)  // so that another proposal would be mailed
    (before, since) = (shown(bo, with_bo), quiet_checkpoint())
    hers = open_form(ann, with_bo)
    propose(ann, with_cy, terms("2027-03-23 18:00"))
    propose(ann, with_cy, terms("2027-03-24 18:00"))
    hers.click("Cancel")
    expect mail_to("bo", since).is_empty()
    expect shown(bo, with_bo) == before and before.proposal is none

    hers.click("Propose a time")
    hers.click("Send proposal")
    expect mail_to("bo", since).size == 1
    accept(bo, with_bo)
    expect booked_starts(bo, with_bo).last() == "2027-03-23 18:00"
    expect form_of(ann, with_bo) == as_usual("2027-03-30")
  })
}

test "the form goes back a week when the last booking is called off, and is blank with none"
    with test_tabs {
  play_tuesdays(club => {
    (bo, id) = (club.bo, club.with_bo)
    bo.send(Server.bookings.call_off(id, Seen.of(shown(bo, id).bookings[1].booked)))
    expect form_of(club.ann, id) == as_usual("2027-03-16")
    call_off_next(bo, id)
    expect form_of(club.ann, id) == blank
  })
}

test "the form skips the weeks that the member has booked or proposed, but not been offered"
    with test_tabs {
  play_tuesdays(club => {
    Trio { ann, bo, cy, with_bo, with_cy } = club
    book(ann, cy, with_cy, terms("2027-03-23 18:30", length: 30))
    propose(ann, with_cy, terms("2027-03-30 17:30", length: 31))
    expect form_of(ann, with_bo) == as_usual("2027-04-06")
    expect form_of(bo, with_bo) == as_usual("2027-03-23")
    propose(ann, with_cy, terms("2027-03-30 17:30", length: 30))
    expect form_of(ann, with_bo) == as_usual("2027-03-30")
    propose(cy, with_cy, terms("2027-03-30 18:00"))
    expect form_of(ann, with_bo) == as_usual("2027-03-30")
  })
}

test "the form has a day in the future, until 14 days after the last booking ends" with test_tabs {
  set_time_limit(120s)
  play_tuesdays(club => {
    for (first, earlier, second, later) in [
      ("2027-03-23 17:59", as_usual("2027-03-23"), "2027-03-23 18:01", as_usual("2027-03-30")),
      ("2027-03-30 18:44", as_usual("2027-04-06"), "2027-03-30 18:46", blank),
    ] {
      wait_until(first)
      tab = open_form(signed_in("ann"), club.with_bo)
      expect fields(tab) == earlier
      tab.click("Cancel")
      wait_until(second)
      tab.click("Propose a time")
      expect fields(tab) == later
      tab.close()
    }
  })
}

test "the form skips a time that the clocks skip, and has no day beyond 366 days" with test_tabs {
  play_tuesdays(club => {
    Trio { ann, bo: _, cy, with_bo: _, with_cy } = club
    book(ann, cy, with_cy, terms("2027-03-07 02:30"))
    expect form_of(ann, with_cy) == ["2027-03-21", "02:30", "60", "1", "Room 2", ""]
    book(ann, cy, with_cy, terms("2028-02-29 10:00", length: 90, place: "Annex"))
    expect form_of(ann, with_cy) == ["", "", "90", "1", "Annex", ""]
  })
}

test "while there's an open proposal, the form has its terms" with test_tabs {
  play_tuesdays(club => {
    id = club.with_bo
    propose(club.bo, id, terms("2027-03-25 10:00", length: 30, weeks: 2, place: "Annex"))
    hers = tab_in(club.ann, "America/New_York", "/partners/{id}")
    for button in ["Change the proposal with bo", "Propose a time"] {
      hers.click(button)
      expect fields(hers) == ["2027-03-25", "10:00", "30", "2", "Annex", ""]
      hers.click("Cancel")
    }

    hers.click("Decline bo's proposal")
    hers.click("Propose a time")
    expect fields(hers) == as_usual("2027-03-23")
  })
}

test "a proposal's note is in its sender's form alone, and is listed with the next of its meetings"
    with test_tabs {
  play_pair((ann, bo, id) => {
    propose(ann, id, Terms { ..terms("2027-03-09 18:00", weeks: 3), note: "Bring a book" })
    (hers, his) = (ann.open_tab("/"), bo.open_tab("/"))
    for (tab, partner, note) in [(hers, "bo", "Bring a book"), (his, "ann", "")] {
      tab.click("Change the proposal with {partner}")
      expect fields(tab) == ["2027-03-09", "18:00", "60", "3", "Room 2", note]
      tab.click("Cancel")
    }

    his.click("Accept ann's proposal")
    his.click("Call off Tue, Mar 9, 2027, 6:00 PM")
    his.click("Call it off")
    expect booked_rows(his) == [
      "Tue, Mar 16, 2027, 6:00 PM With ann · 60 min · Room 2 Bring a book",
      "Tue, Mar 23, 2027, 6:00 PM With ann · 60 min · Room 2",
    ]
  })
}

test "changing one field moves no other, and nor does a booking that's made meanwhile"
    with test_tabs {
  play_tuesdays(club => {
    Trio { ann, bo, cy, with_bo, with_cy } = club
    hers = open_form(ann, with_bo)
    var expected = as_usual("2027-03-23")
    for (at, label, typed) in [
      (2, "Minutes long", "90"),
      (1, "Time", "09:15"),
      (0, "Day", "2027-03-25"),
      (3, "Weeks in a row", "2"),
      (4, "Where", "Annex"),
      (5, "Note (optional)", "Hello"),
    ] {
      hers.type(label, typed)
      expected[at] = typed
      if at == 2 { book(ann, cy, with_cy, terms("2027-03-23 18:00")) }
      wait(5s)
      expect fields(hers) == expected
    }

    hers.click("Send proposal")
    accept(bo, with_bo)
    expect booked_starts(bo, with_bo)[2..] == ["2027-03-25 09:15", "2027-04-01 09:15"]
  })
}

test "with no booking, the form has the pair's own length and an old plan's place" with test_tabs {
  play_planned(club => {
    club.ann.send(Server.partners.set_length(club.with_bo, 75))
    expect form_of(club.ann, club.with_bo) == ["", "", "75", "1", "The café", ""]
  })
}
