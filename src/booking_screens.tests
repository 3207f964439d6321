// Proposals and bookings, through the page.
import calls { Seen }
import test_tabs { BrowserTab, css }
import server/scenarios { becomes_true, wait }
import ./helpers/accounts { set_disabled, signed_in }
import ./helpers/calendar { wait_until }
import ./helpers/club_members { change_profile }
import ./helpers/entries { counted, newest }
import ./helpers/pairing { shown }
import ./helpers/scenes { Trio, play_booked, play_club, play_pair, play_uneven, trio }
import ./helpers/scheduling { book, booked_starts, propose, terms }
import ./helpers/screens { booked_rows, tab_in, turns, type_minutes }
import ./meetings
import ./proposals { Terms }

with scenarios

fn proposal_times(tab: BrowserTab) -> List<Text> { tab.texts(css(".proposal .times li")) }

test "one partner proposes three weeks, and both see them in the club's zone once they're accepted"
    with test_tabs {
  set_time_limit(120s)
  play_club(() => {
    Trio { ann, bo, cy, with_bo, with_cy: _ } = trio()
    hers = tab_in(ann, "Europe/Berlin", "/partners/{with_bo}")
    hers.click("Propose a time")
    expect hers.has_text(css("dialog"), "Times are in the club's zone, America/New York.")
    hers.type("Day", "2027-03-07")
    hers.type("Time", "02:30")
    hers.type("Weeks in a row", "13")
    hers.type("Where", "Room 2")
    hers.type("Note (optional)", "Bring a book")
    hers.click("Send proposal")
    expect hers.is_visible("Choose from 1 to 12 meetings.")
    hers.type("Weeks in a row", "3")
    hers.click("Send proposal")
    expect hers.has_text(css("dialog"), "The clocks skip 02:30 on 14 March 2027.")
    hers.type("Day", "2027-03-09")
    hers.type("Time", "18:00")
    hers.click("Send proposal")
    expect hers.is_visible("hasn't answered your proposal of 3 weekly meetings")
    hers.click("Partners")

    his = tab_in(bo, "Asia/Tokyo", "/")
    for tab in [hers, his] {
      expect proposal_times(tab)
        == [9, 16, 23].map(day => Text("Tue, Mar {day}, 2027, 6:00 PM · 60 min"))
      expect tab.is_visible("Room 2") and tab.is_visible("Bring a book")
      expect booked_rows(tab).is_empty()
    }

    expect not hers.has_text(css("main"), "Accept")
    his.click("Accept ann's proposal")
    expect becomes_true(10s, () => proposal_times(hers).is_empty())
    for (tab, name) in [(hers, "bo"), (his, "ann")] {
      expect booked_rows(tab) == [
        "Tue, Mar 9, 2027, 6:00 PM With {name} · 60 min · Room 2 Bring a book",
        "Tue, Mar 16, 2027, 6:00 PM With {name} · 60 min · Room 2",
        "Tue, Mar 23, 2027, 6:00 PM With {name} · 60 min · Room 2",
      ]
      expect tab.is_visible("Next meeting · Tue, Mar 9, 2027, 6:00 PM")
    }

    for outsider in [cy, signed_in("admin")] {
      screen = outsider.open_tab("/").screen()
      expect not screen.contains("Mar") and not screen.contains("Room 2")
    }
  })
}

test "a clash is explained, and the first screen lists all partners' bookings, soonest first"
    with test_tabs {
  play_booked(club => {
    Trio { ann, bo: _, cy, with_bo: _, with_cy } = club
    propose(cy, with_cy, terms("2027-03-02 18:30", length: 30, weeks: 2, place: "Hall"))
    hers = ann.open_tab("/")
    hers.click("Accept cy's proposal")
    expect hers.has_text(css("body"), "That overlaps your meeting with bo on Tuesday 9 March")
    hers.click("Change the proposal with cy")
    expect hers.is_visible("This will replace their proposal.")
    hers.type("Time", "19:00")
    hers.click("Send proposal")
    expect not hers.is_visible(css("dialog"))
    cy.open_tab("/partners/{with_cy}").click("Accept ann's proposal")

    expect becomes_true(10s, () => proposal_times(hers).is_empty())
    rows = booked_rows(hers)
    expect rows == [
      "Tue, Mar 2, 2027, 7:00 PM With cy · 30 min · Hall",
      "Tue, Mar 9, 2027, 6:00 PM With bo · 60 min · Room 2",
      "Tue, Mar 9, 2027, 7:00 PM With cy · 30 min · Hall",
      "Tue, Mar 16, 2027, 6:00 PM With bo · 60 min · Room 2",
      "Tue, Mar 23, 2027, 6:00 PM With bo · 60 min · Room 2",
    ]

    hers.visit("/partners/{with_cy}")
    expect booked_rows(hers) == [rows[0], rows[2]]
    hers.click("Call off Tue, Mar 9, 2027, 7:00 PM")
    hers.click("Call it off")
    expect booked_rows(hers) == [rows[0]] and booked_starts(cy, with_cy) == ["2027-03-02 19:00"]
  })
}

test "Accept is stopped once if the proposal was replaced while it was on the screen"
    with test_tabs {
  play_pair((ann, bo, id) => {
    propose(ann, id, terms("2027-03-04 10:00"))
    (hers, his) = (ann.open_tab("/"), bo.open_tab("/"))
    hers.click("Change the proposal with bo")
    hers.type("Where", "The café")
    hers.click("Send proposal")
    expect becomes_true(10s, () => his.is_visible("The café"))
    wait(1s)
    his.click("Accept ann's proposal")
    expect his.has_text(css("body"), "has changed since") and booked_starts(bo, id).is_empty()
    his.click("Accept ann's proposal")
    expect booked_rows(his) == ["Thu, Mar 4, 2027, 10:00 AM With ann · 60 min · The café"]
  })
}

test "a proposal goes from both screens when it's withdrawn or declined, or lapses" with test_tabs {
  play_pair((ann, bo, id) => {
    propose(ann, id, terms("2027-03-01 04:05"))
    (hers, his) = (ann.open_tab("/"), bo.open_tab("/"))
    expect his.is_visible("proposes 1 meeting")
    match each(0..3) {
      0 => hers.click("Withdraw your proposal to bo")
      1 => his.click("Decline ann's proposal")
      else => wait(5m)
    }

    expect becomes_true(10s, () => [hers, his].all(tab => proposal_times(tab).is_empty()))
    expect booked_starts(ann, id).is_empty()
  })
}

test "a disabled member is shown as having left, and their proposal can only be declined"
    with test_tabs {
  play_pair((ann, bo, id) => {
    propose(bo, id, terms("2027-03-09 18:00"))
    set_disabled("bo", true)
    tab = ann.open_tab("/")
    expect tab.texts(css(".proposal .badge")) == ["Has left the club"]
    expect tab.texts(css("article .badge")) == ["Has left the club", "Has left the club"]
    expect tab.is_disabled("Accept bo's proposal")

    tab.click("Your meetings with bo")
    expect tab.is_visible("bo has left the club.")
    tab.click("Decline bo's proposal")
    expect proposal_times(tab).is_empty() and shown(ann, id).proposal is none
  })
}

test "proposals and bookings fit on a phone, with the longest name, place and note" with test_tabs {
  play_pair((ann, bo, id) => {
    change_profile(bo, it => { it.name = "W".repeat(100) })
    longest = Terms {
      ..terms("2027-03-24 10:00", length: 480, weeks: 12, place: "W".repeat(100)),
      note: "W".repeat(300),
    }

    book(ann, bo, id, longest)
    propose(bo, id, Terms { ..longest, day: terms("2027-03-25 10:00").day })
    tab = ann.open_tab("/")
    tab.resize(320, 800)
    for address in [Text("/"), "/partners/{id}"] {
      tab.visit(address)
      expect not tab.overflows_horizontally(css("html, .proposal, #booked li, #booked small"))
    }

    tab.click(css(".proposal button", text: "Change"))
    expect not tab.overflows_horizontally(css("dialog"))
  })
}

// ## The split

test "the split is of the next booking's length, or of a shorter one that either chooses"
    with test_tabs {
  play_uneven(club => {
    (hers, his) =
      (club.ann.open_tab("/partners/{club.with_bo}"), club.bo.open_tab("/partners/{club.with_bo}"))
    expect turns(his) == ["55 min Spanish", "35 min English"] and his.is_visible("Open in Spanish")
    his.click("30 minutes")
    expect becomes_true(10s, () => turns(hers) == ["25 min Spanish", "5 min English"])
    expect hers.is_visible("That's for this meeting alone, and all 90 minutes stay booked.")
    expect booked_rows(hers)[0] == "Tue, Mar 2, 2027, 6:00 PM With bo · 90 min · Room 2"
    expect propose(club.ann, club.with_cy, terms("2027-03-02 19:00")) fails e
      and e.message.contains("overlaps your meeting with bo")

    his.click("Other")
    his.type("Length in minutes", "91")
    his.click("Set length")
    expect his.is_visible("Choose no more than the 90 that you've booked.")
    his.press("escape")
    his.click("90 minutes")
    expect turns(his) == ["55 min Spanish", "35 min English"]

    his.click("Call off Tue, Mar 2, 2027, 6:00 PM")
    his.click("Call it off")
    expect turns(his) == ["33 min Spanish", "12 min English"]
    expect his.texts(css(".segmented button")) == ["30", "45"]
  })
}

// ## Afterwards

fn expect_questions(days: [Str]) {
  for name in ["ann", "bo"] {
    tab = signed_in(name).open_tab("/")
    expect tab.texts(css(".question .detail"))
      == days.map(day => Text("How did you spend the time on Tue, {day}, 2027?"))
    tab.close()
  }
}

test "for 14 days both are asked for a booking's minutes, unless they're entered or it didn't happen"
    with test_tabs {
  set_time_limit(120s)
  play_booked(club => {
    id = club.with_bo
    wait_until("2027-03-09 19:01")
    expect_questions(["Mar 9"])
    expect counted(club.ann, id) == (0, 0)

    wait_until("2027-03-10 12:00")
    hers = club.ann.open_tab("/")
    hers.click("Enter minutes with bo for Tue, Mar 9, 2027")
    expect hers.value("Day you met") == "2027-03-09"
    type_minutes(hers, "30", "30")
    hers.click("Send minutes")
    expect hers.is_visible("Sent to bo to confirm.") and not hers.is_visible(css("dialog"))
    hers.close()
    expect_questions([])
    expect shown(club.bo, id).to_confirm.size == 1
    club.ann.send(Server.meetings.delete(Seen.of(newest(club.ann, id))))
    expect_questions(["Mar 9"])

    wait_until("2027-03-17 12:00")
    expect_questions(["Mar 9", "Mar 16"])
    his = signed_in("bo").open_tab("/")
    his.click("We didn't meet: ann, Tue, Mar 16, 2027")
    his.close()
    expect_questions(["Mar 9"])

    wait_until("2027-04-06 18:59")
    expect_questions(["Mar 23"])
    wait_until("2027-04-06 19:01")
    expect_questions([])
    expect counted(signed_in("ann"), id) == (0, 0)
  })
}

test "on a phone, the question's date stays on one line" with test_tabs {
  play_pair((ann, bo, id) => {
    book(ann, bo, id, terms("2027-03-01 04:05", length: 1))
    wait_until("2027-03-01 04:10")
    tab = ann.open_tab("/")
    expect tab.texts(css(".question .unbroken")) == ["Mon, Mar 1, 2027?"]
    one_line = tab.bounding_box(css(".question .unbroken")).height
    for width in [320, 360, 390, 430] {
      tab.resize(width, 800)
      expect tab.bounding_box(css(".question .unbroken")).height == one_line
      expect not tab.overflows_horizontally(css("html, .question"))
    }
  })
}

test "minutes that were typed for one day's question don't turn up in another's" with test_tabs {
  play_pair((ann, bo, id) => {
    for start in ["2027-03-01 10:00", "2027-03-02 10:00"] { book(ann, bo, id, terms(start)) }
    wait_until("2027-03-02 12:00")
    tab = ann.open_tab("/")
    tab.click("Enter minutes with bo for Mon, Mar 1, 2027")
    tab.type("Minutes in English", "30")
    wait(5s)
    tab.reload()
    tab.click("Enter minutes with bo for Tue, Mar 2, 2027")
    expect (tab.value("Day you met"), tab.value("Minutes in English")) == ("2027-03-02", "")
  })
}
