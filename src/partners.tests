import calls { Edit }
import test_tabs { BrowserTab, css }
import server/scenarios { TestClient, becomes_true }
import ./helpers/accounts { joined, signed_in }
import ./helpers/club_members { change_profile, language_id, member }
import ./helpers/entries { confirm_newest, correct_newest, counted, entry, newest }
import ./helpers/pairing { end_partnership, pair_up }
import ./helpers/scenes { play_pair }
import ./helpers/screens { totals_shown, turns }
import ./languages
import ./meetings { Entry, Record }

with scenarios

test "both partners see the same totals and split, from confirmed minutes alone" with test_tabs {
  play_pair((ann, bo, id) => {
    ann.send(Server.meetings.enter(id, entry(45, 15, "2027-02-08")))
    confirm_newest(bo, id)
    bo.send(Server.meetings.enter(id, entry(25, 35, "2027-02-15")))
    confirm_newest(ann, id)
    bo.send(Server.meetings.enter(id, entry(0, 90, "2027-02-22")))

    for (client, opening_tone) in [(ann, "learn"), (bo, "teach")] {
      tab = client.open_tab("/")
      expect turns(tab) == ["40 min Spanish", "20 min English"]
      tab.click(css("article a"))
      expect totals_shown(tab) == ["English 70 min", "Spanish 50 min"]
      expect tab.is_visible("Spanish is 20 minutes behind")
      expect tab.is_visible("So far · 2 confirmed meetings")
      expect tab.is_visible("Open in Spanish") and tab.is_visible("Hola")
      expect turns(tab) == ["40 min Spanish", "20 min English"]
      expect tab.texts(css(".turns li.{opening_tone}")) == ["40 min Spanish"]
      expect tab.is_visible("That leaves you level, at 90 minutes each.")
    }
  })
}

test "a member with two partners has separate totals, lengths and splits" {
  play_pair((ann, bo, with_bo) => {
    cy = member("cy", speaks: ["Spanish"], learning: ["English"])
    with_cy = pair_up(cy, ann)
    ann.send(Server.meetings.enter(with_bo, entry(40, 20)))
    confirm_newest(bo, with_bo)
    ann.send(Server.meetings.enter(with_cy, entry(5, 12)))
    confirm_newest(cy, with_cy)
    cy.send(Server.partners.set_length(with_cy, 31))

    nothing = LeftOut { meetings: 0, minutes: Both { first: 0, second: 0 } }
    expect ann.send(Server.partners.overview()).current.map(it => it.balance) == [
      Balance {
        totals: Both { first: 40, second: 20 },
        meetings_held: 1,
        left_out: nothing,
        next_length: 60,
        next_split: Split { opens: :second, minutes: Both { first: 20, second: 40 } },
      },
      Balance {
        totals: Both { first: 5, second: 12 },
        meetings_held: 1,
        left_out: nothing,
        next_length: 31,
        next_split: Split { opens: :first, minutes: Both { first: 19, second: 12 } },
      },
    ]
  })
}

test "the scales and the bar are drawn to the figures" with test_tabs {
  play_pair((ann, bo, id) => {
    ann.send(Server.meetings.enter(id, entry(45, 15)))
    confirm_newest(bo, id)
    tab = ann.open_tab("/partners/{id}")
    expect tab.bounding_box(css(".teach .pan")).y > tab.bounding_box(css(".learn .pan")).y + 10.0

    (spanish, english) =
      (tab.bounding_box(css(".bar .learn")), tab.bounding_box(css(".bar .teach")))
    expect spanish.x < english.x and (spanish.width - 3.0 * english.width).abs() < 1.0
  })
}

test "a new length changes the split for both partners" with test_tabs {
  play_pair((ann, bo, id) => {
    ann.send(Server.meetings.enter(id, entry(10, 50)))
    confirm_newest(bo, id)
    (hers, his) = (ann.open_tab("/partners/{id}"), bo.open_tab("/partners/{id}"))
    hers.click("30 minutes")
    expect becomes_true(10s, () => turns(his) == ["30 min English"])
    expect his.has_text(css(".outcome"), "That leaves English 10 minutes behind")

    his.click("Other")
    his.type("Length in minutes", "0")
    his.click("Set length")
    expect his.is_visible("Choose from 1 to 480 minutes.")
    his.type("Length in minutes", "75")
    his.click("Set length")
    expect turns(his) == ["58 min English", "17 min Spanish"] and his.is_visible("Other: 75")
    expect his.has_text(css(".outcome"), "That leaves Spanish 1 minute behind")
  })
}

test "when they're level, the languages take turns to open" with test_tabs {
  play_pair((ann, bo, id) => {
    tab = bo.open_tab("/partners/{id}")
    expect tab.is_visible("You teach Spanish and learn English") and tab.is_visible("You're level")
    expect turns(tab) == ["30 min English", "30 min Spanish"]
    ann.send(Server.meetings.enter(id, entry(30, 30)))
    confirm_newest(bo, id)
    expect becomes_true(10s, () => turns(tab) == ["30 min Spanish", "30 min English"])
  })
}

test "a partnership that's ended moves to the past ones" with test_tabs {
  play_pair((ann, _, id) => {
    tab = ann.open_tab("/partners/{id}")
    tab.click("More")
    tab.click("End partnership")
    tab.click("End it")
    expect turns(tab).is_empty() and tab.has_text(css("main"), "You aren't partners at the moment.")
    tab.click("Partners")
    expect tab.texts(css("#past h3")) == ["bo"]
  })
}

test "a past partner's edit waits on that partnership's screen, and not on the first one"
    with test_tabs {
  play_pair((ann, bo, id) => {
    ann.send(Server.meetings.enter(id, entry(60, 0)))
    confirm_newest(bo, id)
    correct_newest(bo, id, Entry { ..entry(0, 480), note: "You owe me" })
    end_partnership(if each(true, false) { ann } else { bo })

    tab = ann.open_tab("/")
    expect not tab.is_visible("You owe me") and not tab.is_visible("Confirm")
    expect tab.has_text(css("#past"), "1 entry is waiting for you")
    tab.click("Your meetings with bo")
    tab.click("Confirm")
    expect counted(ann, id) == (0, 480)
    tab.click("Partners")
    expect not tab.has_text(css("#past"), "waiting")
  })
}

test "only a current partner sets the length" {
  play_pair((ann, bo, id) => {
    expect joined("cy").send(Server.partners.set_length(id, 30)) fails e and e.kind is :not_found
    end_partnership(bo)
    expect ann.send(Server.partners.set_length(id, 30)) fails e and e.kind is :forbidden
  })
}

test "a partner with the longest name fits on a phone" with test_tabs {
  play_pair((ann, bo, id) => {
    change_profile(bo, it => { it.name = "W".repeat(100) })
    bo.send(Server.meetings.enter(id, entry(480, 480)))
    ann.send(Server.meetings.enter(id, entry(1, 1, "2027-03-01")))
    tab = ann.open_tab("/")
    tab.resize(360, 800)
    for address in [Text("/"), "/partners/{id}", "/partners/{id}/timer"] {
      tab.visit(address)
      expect not tab.overflows_horizontally(css("html"))
    }
  })
}

// ## What an edit leaves out

fn left_out_shown(tab: BrowserTab) -> List<Text> { tab.texts(css(".left-out")) }

fn oldest(client: TestClient, id: Str) -> Record {
  client.send(Server.meetings.list(id)).last()?.record else panic("no entries")
}

// Reads all three screens as each partner. The split is given with its opening language first.
fn expect_screens(
  tabs: [BrowserTab],
  id: Str,
  totals: (Int, Int),
  split: [(Int, Str)],
  notes: [Text],
) {
  for tab in tabs {
    tab.visit("/")
    expect turns(tab) == split.map(((minutes, name)) => Text("{minutes} min {name}"))
    expect left_out_shown(tab) == notes
    tab.visit("/partners/{id}")
    expect totals_shown(tab) == ["English {totals.0} min", "Spanish {totals.1} min"]
    expect left_out_shown(tab) == notes
    tab.click("Timer")
    expect tab.texts(css(".clock"))
      == split.map(((minutes, name)) => Text("{name} 0:00 of {minutes} min"))
    expect left_out_shown(tab) == notes
  }
}

test "both partners are told what edits have left out, until it's confirmed again" with test_tabs {
  set_time_limit(120s)
  play_pair((ann, bo, id) => {
    tabs = [ann.open_tab("/"), bo.open_tab("/")]
    for agreed in [entry(55, 5, "2027-02-08"), entry(20, 30, "2027-02-15")] {
      ann.send(Server.meetings.enter(id, agreed))
      confirm_newest(bo, id)
    }

    expect_screens(tabs, id, (75, 35), [(50, "Spanish"), (10, "English")], [])

    first = oldest(bo, id)
    noted = Entry { ..first.entry, note: "Verbs" }
    _ = bo.send(Server.meetings.correct(first.id, Edit.of(first.entry, noted)))
    just_one = "Leaves out 1 edited meeting, last agreed as 55 min of English and 5 min of Spanish."
    expect_screens(tabs, id, (20, 30), [(35, "English"), (25, "Spanish")], [just_one])

    correct_newest(ann, id, entry(25, 25, "2027-02-15"))
    correct_newest(bo, id, entry(10, 40, "2027-02-15"))
    second = newest(ann, id)
    ann.send(Server.meetings.enter(id, entry(30, 30, "2027-02-22")))
    both = "Leaves out 2 edited meetings, last agreed as 75 min of English and 35 min of Spanish."
    expect_screens(tabs, id, (0, 0), [(30, "English"), (30, "Spanish")], [both])

    ann.send(Server.meetings.confirm(Seen.of(second)))
    expect_screens(tabs, id, (10, 40), [(45, "English"), (15, "Spanish")], [just_one])

    end_partnership(bo)
    for tab in tabs {
      tab.visit("/")
      expect tab.texts(css("#past .left-out")) == [just_one]
      tab.visit("/partners/{id}")
      expect tab.texts(css(".balance .left-out")) == [just_one]
    }

    ann.send(Server.meetings.confirm(Seen.of(oldest(ann, id))))
    for tab in tabs {
      tab.visit("/")
      expect left_out_shown(tab).is_empty()
      tab.visit("/partners/{id}")
      expect totals_shown(tab) == ["English 65 min", "Spanish 45 min"]
      expect left_out_shown(tab).is_empty() and tab.has_text(css("tbody"), "Waiting for")
    }
  })
}

test "what's left out fits on a phone, with the longest name for a language" with test_tabs {
  play_pair((ann, bo, id) => {
    spanish = Wording { name: "Spanish", greeting: "Hola" }
    longest = Wording { ..spanish, name: "W".repeat(40) }
    renaming = Server.languages.reword(language_id(ann, "Spanish"), Edit.of(spanish, longest))
    _ = signed_in("admin").send(renaming)
    ann.send(Server.meetings.enter(id, entry(480, 480)))
    confirm_newest(bo, id)
    correct_newest(bo, id, entry(1, 1))
    if each(false, true) { end_partnership(bo) }

    tab = ann.open_tab("/")
    tab.resize(360, 800)
    expect tab.bounding_box(css(".left-out")).width > 250.0
    for address in [Text("/"), "/partners/{id}", "/partners/{id}/timer"] {
      tab.visit(address)
      expect not tab.overflows_horizontally(css("html, .left-out"))
    }
  })
}
