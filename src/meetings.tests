import json
import tasks
import test_tabs { css }
import server/scenarios { TestClient, anonymous, becomes_true, kill, start, wait }
import ../share/sides { Both }
import ./helpers/accounts { joined, signed_in }
import ./helpers/entries { confirm_newest, correct_newest, counted, entry, newest }
import ./helpers/pairing { end_partnership, invitation, overview }
import ./helpers/scenes { play_pair }
import ./helpers/screens { entry_rows, totals_shown, turns, type_minutes }
import ./partners

with scenarios

fn delete_newest(client: TestClient, id: Str) {
  client.send(Server.meetings.delete(Seen.of(newest(client, id))))
}

test "minutes count once the other partner confirms them, and stop when either edits them" {
  play_pair((ann, bo, id) => {
    ann.send(Server.meetings.enter(id, entry(40, 20)))
    expect confirm_newest(ann, id) fails e and e.message.contains("Your partner has to confirm")
    expect counted(ann, id) == (0, 0)
    confirm_newest(bo, id)

    (editor, other) = if each(true, false) { (ann, bo) } else { (bo, ann) }
    correct_newest(editor, id, entry(40, 20))
    expect counted(ann, id) == (40, 20)
    correct_newest(editor, id, entry(35, 25))
    expect counted(ann, id) == (0, 0)
    expect confirm_newest(editor, id) fails e and e.kind is :forbidden
    expect delete_newest(editor, id) fails e and e.kind is :forbidden
    confirm_newest(other, id)
    expect counted(bo, id) == (35, 25)
  })
}

test "a new day or note cancels a confirmation too, and two zeros strike an entry out" {
  play_pair((ann, bo, id) => {
    ann.send(Server.meetings.enter(id, entry(40, 20)))
    moved = entry(40, 20, "2027-02-23")
    for corrected in [copy moved, Entry { ..moved, note: "Verbs" }, entry(0, 0)] {
      confirm_newest(bo, id)
      expect counted(ann, id) == (40, 20)
      correct_newest(ann, id, corrected)
      expect counted(ann, id) == (0, 0)
    }

    confirm_newest(bo, id)
    expect ann.send(Server.partners.one(id)).balance.meetings_held == 0
  })
}

test "a decision on figures that have since changed is refused" {
  play_pair((ann, bo, id) => {
    ann.send(Server.meetings.enter(id, entry(30, 30)))
    seen = Seen.of(newest(bo, id))
    correct_newest(ann, id, entry(300, 30))
    expect bo.send(Server.meetings.confirm(seen)) fails e and e.code == "changed_elsewhere"
    expect bo.send(Server.meetings.delete(seen)) fails e and e.code == "changed_elsewhere"
  })
}

test "when an edit races a confirmation, the new figures never count" {
  play_pair((ann, bo, id) => {
    ann.send(Server.meetings.enter(id, entry(30, 30)))
    record = newest(bo, id)
    correcting = Server.meetings.correct(record.id, Edit.of(record.entry, entry(300, 30)))
    confirming = Server.meetings.confirm(Seen.of(record))
    simulate(only: [], () => {
      _ = tasks.map_index(2, i => if i == 0 {
        ann.post_call(correcting)
      } else {
        bo.post_call(confirming)
      })

      expect counted(bo, id) == (0, 0) and newest(bo, id).entry == entry(300, 30)
    })
  })
}

test "a meeting that both partners enter at once is saved once" {
  play_pair((ann, bo, id) => {
    simulate(only: [], () => {
      both = [copy ann, copy bo]
      replies = tasks.map_index(2, i => both[i].post_call(Server.meetings.enter(id, entry(30, 30))))
      expect replies.count(reply => reply.contains("already entered that day")) == 1
      expect ann.send(Server.meetings.list(id)).size == 1
    })
  })
}

test "an entry needs some minutes, and a free day in the past year" {
  play_pair((ann, _, id) => {
    expect ann.send(Server.meetings.enter(id, entry(0, 0))) fails e
      and e.message == "Enter at least one minute."
    ann.send(Server.meetings.enter(id, entry(0, 1, "2026-03-01")))
    ann.send(Server.meetings.enter(id, entry(480, 0, "2027-03-01")))
    for day in ["2027-03-02", "9999-12-31", "2026-02-01", "2026-03-01"] {
      expect ann.send(Server.meetings.enter(id, entry(5, 5, day))) fails e and e.field == "day"
      expect correct_newest(ann, id, entry(5, 5, day)) fails e and e.field == "day"
    }

    wait(1h)  // It's now March 2 on Kiritimati.
    ann.send(Server.meetings.enter(id, entry(5, 5, "2027-03-02")))
  })
}

// A typed call can't hold these figures, but anyone can send them.
test "the server refuses minutes or a length that's out of range" {
  play_pair((ann, _, id) => {
    for i, number in [-1, 0, 1, 480, 481] {
      typed = json.object()
        .text("day", "2027-02-0{i + 1}")
        .text("note", "")
        .raw("minutes", json.encode(Both { first: number, second: 30 }))
      entering = json.object().text("partnership_id", id).raw("entry", typed.finish()).finish()
      expect ann.post("/_calls/meetings/enter", entering).status()
        == if number is 0..=480 { 200 } else { 400 }

      setting = json.object().text("id", id).int("length", number).finish()
      expect ann.post("/_calls/partners/set_length", setting).status()
        == if number is 1..=480 { 200 } else { 400 }
    }
  })
}

test "nobody else can read or change a pair's minutes, not even an admin" {
  play_pair((ann, _, id) => {
    ann.send(Server.meetings.enter(id, entry(40, 20)))
    record = newest(ann, id)
    change = Edit.of(record.entry, entry(1, 1))
    for stranger in [joined("cy"), signed_in("admin")] {
      expect stranger.send(Server.partners.one(id)) fails e and e.kind is :not_found
      expect stranger.send(Server.meetings.list(id)) fails e and e.kind is :not_found
      expect stranger.send(Server.meetings.enter(id, entry(1, 1))) fails e and e.kind is :not_found
      expect stranger.send(Server.meetings.correct(record.id, change)) fails e
        and e.kind is :not_found
      expect stranger.send(Server.meetings.confirm(Seen.of(record))) fails e
        and e.kind is :not_found
      expect stranger.send(Server.meetings.delete(Seen.of(record))) fails e and e.kind is :not_found
    }

    expect anonymous().send(Server.meetings.list(id)) fails e and e.kind is :signed_out
  })
}

test "after a partnership ends, waiting minutes can be confirmed, and the totals are kept" {
  play_pair((ann, bo, id) => {
    ann.send(Server.meetings.enter(id, entry(50, 10)))
    end_partnership(bo)
    expect correct_newest(bo, id, entry(30, 30)) fails e and e.kind is :forbidden
    confirm_newest(bo, id)

    bo.send(invitation(bo, "ann"))
    expect bo.send(Server.meetings.enter(id, entry(5, 5, "2027-03-01"))) fails e
      and e.kind is :forbidden
    expect overview(ann).received[0].balance.totals == Both { first: 50, second: 10 }
  })
}

test "a confirmation outlasts a crash, and can be sent again" {
  play_pair((ann, bo, id) => {
    ann.send(Server.meetings.enter(id, entry(40, 20)))
    (same_call, seen) = (bo.with_header("idempotency-key", "k1"), Seen.of(newest(bo, id)))
    same_call.send(Server.meetings.confirm(seen))
    kill()
    start([])
    expect counted(ann, id) == (40, 20)
    same_call.send(Server.meetings.confirm(seen))
    expect counted(ann, id) == (40, 20)
  })
}

// ## Through the page

test "one partner enters the minutes, the other corrects them, and the first confirms"
    with test_tabs {
  play_pair((ann, bo, id) => {
    (hers, his) = (ann.open_tab("/"), bo.open_tab("/partners/{id}"))
    his.click("Enter minutes")
    type_minutes(his, "10", "50")
    his.click("Send minutes")
    expect entry_rows(his) == ["Mar 1, 2027 | 10 | 50 | Waiting for ann"]
    expect his.texts(css("thead th"))[1..3] == ["English", "Spanish"]
    expect totals_shown(his) == ["English 0 min", "Spanish 0 min"]
      and his.count(css(".to-confirm")) == 0

    expect becomes_true(10s, () => hers.is_visible("entered the minutes for Mar 1, 2027"))
    expect hers.texts(css(".to-confirm dl div")) == ["English 10 min", "Spanish 50 min"]
    hers.click("Not quite")
    type_minutes(hers, "25", "35")
    hers.click("Save changes")
    expect hers.count(css(".to-confirm")) == 0

    expect becomes_true(10s, () => entry_rows(his) == ["Mar 1, 2027 | 25 | 35 | Waiting for you"])
    his.click("Confirm")
    expect entry_rows(his) == ["Mar 1, 2027 | 25 | 35 | Counted"]
    expect turns(his) == ["35 min English", "25 min Spanish"]
  })
}

test "editing confirmed minutes warns first, and both partners see what had been agreed"
    with test_tabs {
  play_pair((ann, bo, id) => {
    ann.send(Server.meetings.enter(id, entry(40, 20)))
    confirm_newest(bo, id)
    ann.send(Server.meetings.enter(id, entry(1, 2, "2027-01-04")))
    tab = ann.open_tab("/partners/{id}")
    tab.click("Edit Feb 22, 2027")
    expect tab.has_text(css("dialog"), "Editing cancels the confirmation.")
    type_minutes(tab, "45", "15")
    tab.click("Save changes")
    expect entry_rows(tab) == [
      "Feb 22, 2027 | 45 | 15 | Waiting for bo (was 40 and 20)",
      "Jan 4, 2027 | 1 | 2 | Waiting for bo",
    ]
    expect totals_shown(tab) == ["English 0 min", "Spanish 0 min"]
    expect bo.open_tab("/").has_text(css(".to-confirm"), "40 min of English and 20 min of Spanish")

    tab.click("Delete Jan 4, 2027")
    tab.click(css("dialog button", text: "Delete"))
    expect entry_rows(tab).size == 1 and not tab.is_visible("Delete Feb 22, 2027")
  })
}

test "Confirm is stopped once if the figures changed while the page was open" with test_tabs {
  play_pair((ann, bo, id) => {
    ann.send(Server.meetings.enter(id, entry(30, 30)))
    tab = bo.open_tab("/")
    correct_newest(ann, id, entry(300, 30))
    expect becomes_true(10s, () => tab.is_visible("300 min"))
    tab.click("Confirm")
    expect tab.has_text(css("body"), "has changed since") and counted(bo, id) == (0, 0)
    tab.click("Confirm")
    expect counted(bo, id) == (300, 30)
  })
}

test "mistakes are explained, and the entry is saved once whatever the network does"
    with test_tabs {
  play_pair((ann, _, id) => {
    tab = ann.open_tab("/partners/{id}")
    tab.click("Enter minutes")
    type_minutes(tab, "-5", "20")
    tab.click("Send minutes")
    expect tab.is_visible("Enter from 0 to 480 minutes.")
    type_minutes(tab, "5", "20")
    tab.type("Day you met", "2027-04-01")
    tab.click("Send minutes")
    expect tab.has_text(css("dialog"), "That day hasn't come yet.")

    tab.type("Day you met", "2027-02-28")
    tab.set_network(each(:lost_request(1), :lost_reply(1), :repeat(5s)))
    tab.click("Send minutes")
    wait(45s)
    expect entry_rows(tab) == ["Feb 28, 2027 | 5 | 20 | Waiting for bo"]
      and not tab.is_visible(css("dialog"))
  })
}
