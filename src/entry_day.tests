// The day that's filled in for a meeting's minutes.
import test_tabs { BrowserTab, css }
import server/scenarios { wait }
import ./helpers/accounts { signed_in }
import ./helpers/calendar { wait_until }
import ./helpers/entries { entry }
import ./helpers/pairing { shown }
import ./helpers/scenes { play_tuesdays }
import ./helpers/scheduling { book, call_off_next, terms }
import ./helpers/screens { local_tab, tab_in, type_minutes }
import ./meetings

with scenarios

fn day_at(now: Str, id: Str) -> Text {
  wait_until(now)
  tab = local_tab("ann", "/partners/{id}")
  tab.click("Enter minutes")
  day = tab.value("Day you met")
  tab.close()
  day
}

fn send_for_day_filled_in(tab: BrowserTab) -> Text {
  tab.click("Enter minutes")
  day = tab.value("Day you met")
  type_minutes(tab, "20", "25")
  tab.click("Send minutes")
  day
}

fn questions_for(name: Str) -> List<Text> {
  tab = local_tab(name, "/")
  asked = tab.texts(css(".question .detail"))
  tab.close()
  asked
}

test "Enter minutes has the latest booking that has begun and has no entry, and otherwise today"
    with test_tabs {
  set_time_limit(120s)
  play_tuesdays(club => {
    id = club.with_bo
    expect day_at("2027-03-08 12:00", id) == "2027-03-08"
    expect day_at("2027-03-10 09:00", id) == "2027-03-09"

    wait_until("2027-03-17 09:00")
    hers = local_tab("ann", "/partners/{id}")
    expect send_for_day_filled_in(hers) == "2027-03-16"
    for name in ["ann", "bo"] {
      expect questions_for(name) == ["How did you spend the time on Tue, Mar 9, 2027?"]
    }

    expect send_for_day_filled_in(hers) == "2027-03-09"
    for name in ["ann", "bo"] { expect questions_for(name).is_empty() }
    hers.click("Enter minutes")
    expect hers.value("Day you met") == "2027-03-17"
  })
}

test "Enter minutes has a booking's day from its start, until 14 days after its end"
    with test_tabs {
  set_time_limit(120s)
  play_tuesdays(club => {
    id = club.with_bo
    book(club.ann, club.bo, id, terms("2027-03-17 23:30"))
    expect day_at("2027-03-16 17:59", id) == "2027-03-09"
    expect day_at("2027-03-16 18:00", id) == "2027-03-16"
    expect day_at("2027-03-18 00:10", id) == "2027-03-17"
    expect day_at("2027-04-01 00:29", id) == "2027-03-17"
    expect day_at("2027-04-01 00:30", id) == "2027-04-01"
  })
}

test "if the partner enters the day while the form is open, it stays, and isn't entered twice"
    with test_tabs {
  play_tuesdays(club => {
    id = club.with_bo
    wait_until("2027-03-17 09:00")
    hers = local_tab("ann", "/partners/{id}")
    hers.click("Enter minutes")
    has_begun_typing = each(true, false)
    if has_begun_typing { type_minutes(hers, "20", "25") }
    signed_in("bo").send(Server.meetings.enter(id, entry(20, 25, "2027-03-16")))
    wait(5s)
    if not has_begun_typing { type_minutes(hers, "20", "25") }

    expect hers.value("Day you met") == "2027-03-16"
    hers.click("Send minutes")
    expect hers.has_text(css("dialog"), "One of you has already entered that day.")
    expect shown(signed_in("bo"), id).to_confirm.is_empty()
  })
}

// ## The timer

// Ann and Cy have booked an hour from 23:30 on 2 March. The scene is given their partnership's id.
fn play_late_meeting(scene: fn(Text)) {
  play_tuesdays(club => {
    book(club.ann, club.cy, club.with_cy, terms("2027-03-02 23:30"))
    scene(club.with_cy)
  })
}

fn tap_at(now: Str, id: Str) {
  wait_until(now)
  timer = local_tab("ann", "/partners/{id}/timer")
  timer.click(css(".clock", showing: "English"))
  timer.close()
}

fn day_finished_at(now: Str, id: Str) -> Text {
  wait_until(now)
  timer = local_tab("ann", "/partners/{id}/timer")
  timer.click("Finish")
  day = timer.value("Day you met")
  timer.close()
  day
}

test "the timer has a booking's day if it was last tapped during it, however late it's finished"
    with test_tabs {
  set_time_limit(120s)
  play_late_meeting(id => {
    tap_at("2027-03-03 00:10", id)
    for now in ["2027-03-03 00:20", "2027-03-03 09:00", "2027-03-18 09:00"] {
      expect day_finished_at(now, id) == "2027-03-02"
    }
  })
}

test "otherwise the timer has the day of its last tap" with test_tabs {
  set_time_limit(120s)
  play_late_meeting(id => {
    tap_at("2027-03-01 12:00", id)
    expect day_finished_at("2027-03-03 00:10", id) == "2027-03-01"
    timer = local_tab("ann", "/partners/{id}/timer")
    timer.click("Start over")
    timer.click("Reset")
    timer.close()

    tap_at("2027-03-03 00:29", id)
    tap_at("2027-03-03 00:30", id)
    for now in ["2027-03-03 09:00", "2027-03-18 09:00"] {
      expect day_finished_at(now, id) == "2027-03-03"
    }
  })
}

test "the timer doesn't go by a booking that has been called off" with test_tabs {
  play_late_meeting(id => {
    tap_at("2027-03-03 00:10", id)
    call_off_next(signed_in("cy"), id)
    expect day_finished_at("2027-03-03 00:20", id) == "2027-03-03"
  })
}

test "on a device in a far zone, a booking's day is still the club's" with test_tabs {
  play_tuesdays(club => {
    wait_until("2027-03-09 18:00")
    tab = tab_in(signed_in("ann"), "Asia/Tokyo", "/partners/{club.with_bo}")
    tab.click("Enter minutes")
    expect tab.value("Day you met") == "2027-03-09"
    tab.click("Cancel")
    tab.click("Timer")
    tab.click(css(".clock", showing: "English"))
    tab.click("Finish")
    expect tab.value("Day you met") == "2027-03-09"
  })
}
