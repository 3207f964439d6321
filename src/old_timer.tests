// A timer that was left unsent after its meeting.
import test_tabs { BrowserTab, css }
import server/scenarios { wait }
import ./helpers/calendar { wait_until }
import ./helpers/entries { confirm_newest, entry }
import ./helpers/scenes { play_pair, play_tuesdays }
import ./helpers/screens { local_tab }
import ./meetings

with scenarios

fn anns_timer(id: Str) -> BrowserTab { local_tab("ann", "/partners/{id}/timer") }

fn tap(timer: BrowserTab, language: Str) { timer.click(css(".clock", showing: language)) }

// English and then Spanish, whichever opens.
fn times(timer: BrowserTab) -> List<Text> {
  timer.texts(css(".teach .time")) + timer.texts(css(".learn .time"))
}

fn paused_on_the_ninth(id: Str) -> BrowserTab {
  wait_until("2027-03-09 18:00")
  timer = anns_timer(id)
  tap(timer, "English")
  wait(25m + 0.2s, jumps: 2)
  timer.click("Pause")
  timer
}

fn expect_held(timer: BrowserTab) {
  for language in ["Spanish", "English"] {
    expect timer.is_visible("These minutes are from Tue, Mar 9, 2027")
    expect timer.has_text(css("main"), "Finish and send them, or start over")
    tap(timer, language)
    wait(5s)
    expect times(timer) == ["25:00", "0:00"] and timer.is_disabled("Pause")
  }
}

fn finish(timer: BrowserTab) -> List<Text> {
  timer.click("Finish")
  ["Minutes in English", "Minutes in Spanish", "Day you met"].map(label => timer.value(label))
}

fn expect_tap_starts_spanish(timer: BrowserTab, english: Str) {
  expect not timer.has_text(css("main"), "These minutes are from")
  tap(timer, "Spanish")
  wait(5.5s)
  expect times(timer) == [english, "0:05"]
}

test "a timer takes taps until twelve hours after the last" with test_tabs {
  set_time_limit(120s)
  play_tuesdays(club => {
    timer = paused_on_the_ninth(club.with_bo)
    wait_until("2027-03-10 05:59")
    expect_tap_starts_spanish(timer, "25:00")
  })
}

test "after that it says which day it's from, and takes none until it's sent" with test_tabs {
  set_time_limit(120s)
  play_tuesdays(club => {
    var timer = paused_on_the_ninth(club.with_bo)
    is_open_all_night = each(true, false)
    if not is_open_all_night { timer.close() }
    wait_until("2027-03-10 06:01")
    if not is_open_all_night { timer = anns_timer(club.with_bo) }

    expect_held(timer)
    expect finish(timer) == ["25", "0", "2027-03-09"]
    timer.click("Send minutes")
    timer.click("Timer")
    expect times(timer) == ["0:00", "0:00"]
    expect_tap_starts_spanish(timer, "0:00")
  })
}

test "minutes that the partner entered by hand aren't carried into the next meeting"
    with test_tabs {
  set_time_limit(120s)
  play_tuesdays(club => {
    id = club.with_bo
    paused_on_the_ninth(id).close()
    club.bo.send(Server.meetings.enter(id, entry(25, 0, "2027-03-09")))
    confirm_newest(club.ann, id)

    wait_until("2027-03-16 18:00")
    timer = anns_timer(id)
    expect_held(timer)
    expect finish(timer) == ["25", "0", "2027-03-09"]
    timer.click("Send minutes")
    expect timer.has_text(css("dialog"), "One of you has already entered that day.")
    timer.click("Cancel")
    expect_held(timer)

    timer.click("Start over")
    timer.click("Reset")
    tap(timer, "Spanish")
    wait(10m)
    expect finish(timer) == ["0", "10", "2027-03-16"]
  })
}

test "a timer that was left running takes no tap either, but can still be paused" with test_tabs {
  set_time_limit(120s)
  play_tuesdays(club => {
    wait_until("2027-03-09 18:00")
    left = anns_timer(club.with_bo)
    tap(left, "English")
    left.close()
    wait(13h)

    timer = anns_timer(club.with_bo)
    tap(timer, "Spanish")
    wait(5s)
    timer.click("Pause")
    wait(5s)
    expect times(timer) == ["780:05", "0:00"]
    expect timer.is_visible("These minutes are from Tue, Mar 9, 2027")
  })
}

test "with no booking, minutes that were refused don't come back after starting over"
    with test_tabs {
  set_time_limit(120s)
  play_pair((ann, bo, id) => {
    var timer = paused_on_the_ninth(id)
    bo.send(Server.meetings.enter(id, entry(25, 0, "2027-03-09")))
    timer.close()
    wait_until("2027-03-16 18:00")
    timer = anns_timer(id)
    expect_held(timer)
    expect finish(timer) == ["25", "0", "2027-03-09"]
    timer.type("Minutes in English", "26")
    timer.click("Send minutes")
    if each(true, false) { timer.click("Cancel") } else { timer.reload() }

    timer.click("Start over")
    timer.click("Reset")
    tap(timer, "Spanish")
    wait(10m)
    expect finish(timer) == ["0", "10", "2027-03-16"]
  })
}
