// The timer, through the page. site/src/stopwatch.tests has its arithmetic.
import random
import test_tabs { BrowserTab, css }
import server/scenarios { becomes_true, checkpoint, move_clock, wait }
import ./bookings
import ./helpers/accounts { sign_in_by_form, signed_in }
import ./helpers/calendar { wait_until }
import ./helpers/club_members { member }
import ./helpers/entries { confirm_newest, entry }
import ./helpers/inbox { mailed_code }
import ./helpers/pairing { end_partnership, pair_up }
import ./helpers/scenes { play_pair, play_tuesdays, play_uneven }
import ./helpers/scheduling { book, call_off_next, next_booked, terms }
import ./helpers/screens { entry_rows, local_tab, tab_in, turns }
import ./meetings
import ./partners

with scenarios

fn open_timer(id: Str) -> BrowserTab { local_tab("ann", "/partners/{id}/timer") }

fn tap(timer: BrowserTab, language: Str) { timer.click(css(".clock", showing: language)) }

// Each language and its time, with the one that opens first.
fn times(timer: BrowserTab) -> List<Text> {
  timer.texts(css(".clock > strong, .clock > .time")).chunks(2).map(parts => parts.join(" "))
}

fn shares(timer: BrowserTab) -> List<Text> { timer.texts(css(".clock > span:last-child")) }

fn start_over(timer: BrowserTab) {
  timer.click("Start over")
  timer.click("Reset")
}

// Returns what the form is filled in with.
fn finish(timer: BrowserTab) -> List<Text> {
  timer.click("Finish")
  ["Minutes in English", "Minutes in Spanish", "Day you met"].map(label => timer.value(label))
}

fn time_english(tab: BrowserTab, id: Str, time: Duration) {
  tab.visit("/partners/{id}/timer")
  tap(tab, "English")
  wait(time + 0.2s, jumps: 2)
  tab.click("Pause")
}

// ## Timing a meeting

test "the timer says when to switch, lasts through a reload, and fills in the entry"
    with test_tabs {
  play_pair((ann, bo, id) => {
    ann.send(Server.meetings.enter(id, entry(31, 29)))
    confirm_newest(bo, id)
    ann.send(Server.partners.set_length(id, 4))
    tab = ann.open_tab("/partners/{id}/timer")
    expect tab.texts(css(".clock")) == ["Spanish 0:00 of 3 min", "English 0:00 of 1 min"]
    tap(tab, "Spanish")
    wait(65.5s)
    expect times(tab) == ["Spanish 1:05", "English 0:00"]
      and tab.is_visible("2 minutes left in Spanish")
    expect tab.attribute(css(".learn .track span"), "style")?.contains("width: 36%") == true
    tab.reload()
    wait(2m)
    expect tab.is_visible("Time to switch to English")
    tap(tab, "English")
    wait(2m)
    expect tab.is_visible("Both languages have had their time")
    tab.click("Pause")
    wait(2m)

    tab.click("Finish")
    tab.click("Send minutes")
    expect entry_rows(tab)[0] == "Mar 1, 2027 | 2 | 3 | Waiting for bo"
    tab.click("Timer")
    expect times(tab) == ["Spanish 0:00", "English 0:00"]
  })
}

test "a language that has no share of the meeting is told to switch as soon as it's tapped"
    with test_tabs {
  play_pair((ann, bo, id) => {
    ann.send(Server.meetings.enter(id, entry(90, 0)))
    confirm_newest(bo, id)
    timer = open_timer(id)
    expect timer.is_visible("Open in Spanish")
    expect timer.texts(css(".clock")) == ["Spanish 0:00 of 60 min", "English 0:00 of 0 min"]
    tap(timer, "English")
    expect timer.is_visible("Time to switch to Spanish")
  })
}

test "each partnership has a timer of its own" with test_tabs {
  play_pair((ann, _, with_bo) => {
    with_cy = pair_up(ann, member("cy", speaks: ["Spanish"], learning: ["English"]))
    tab = ann.open_tab("/partners/{with_bo}/timer")
    tap(tab, "English")
    wait(65.5s)
    tab.click("Pause")
    tab.visit("/partners/{with_cy}/timer")
    expect times(tab) == ["English 0:00", "Spanish 0:00"]
    tab.visit("/partners/{with_bo}/timer")
    expect times(tab) == ["English 1:05", "Spanish 0:00"]
  })
}

// ## The length that it divides

test "a started timer keeps its length when the booking ends, until it's started over"
    with test_tabs {
  set_time_limit(120s)
  play_uneven(club => {
    (ann, id) = (club.ann, club.with_bo)
    wait_until("2027-03-02 18:10")
    timer = ann.open_tab("/partners/{id}/timer")
    tap(timer, "Spanish")
    timer.click("Pause")
    wait_until("2027-03-02 19:35")
    wait(5s)
    expect shares(timer) == ["of 55 min", "of 35 min"]
    club.bo.send(Server.meetings.enter(id, entry(35, 55, "2027-03-02")))
    timer.reload()
    tap(timer, "English")
    expect shares(timer) == ["of 55 min", "of 35 min"]
    expect timer.is_visible("35 minutes left in English")

    home = ann.open_tab("/")
    expect turns(home)[..2] == ["33 min Spanish", "12 min English"]
    home.click("Call off Thu, Mar 4, 2027, 6:00 PM")
    home.click("Call it off")
    expect turns(home)[..2] == ["40 min Spanish", "20 min English"]

    start_over(timer)
    expect becomes_true(10s, () => shares(timer) == ["of 40 min", "of 20 min"])
  })
}

test "a timer keeps the length that was last chosen, even if its device was asleep then"
    with test_tabs {
  play_uneven(club => {
    id = club.with_bo
    wait_until("2027-03-02 18:10")
    timer = club.ann.open_tab("/partners/{id}/timer")
    tap(timer, "Spanish")
    timer.close()
    club.bo.send(Server.bookings.set_split_length(id, next_booked(club.bo, id), 30))
    wait_until("2027-03-02 19:35")
    expect shares(club.ann.open_tab("/partners/{id}/timer")) == ["of 25 min", "of 5 min"]
  })
}

test "until a booking ends, a started timer follows the pair's choices and call-offs"
    with test_tabs {
  play_uneven(club => {
    (bo, id) = (club.bo, club.with_bo)
    timer = club.ann.open_tab("/partners/{id}/timer")
    tap(timer, "Spanish")
    bo.send(Server.bookings.set_split_length(id, next_booked(bo, id), 30))
    expect becomes_true(10s, () => shares(timer) == ["of 25 min", "of 5 min"])
    call_off_next(bo, id)
    expect becomes_true(10s, () => shares(timer) == ["of 33 min", "of 12 min"])
    call_off_next(bo, id)
    bo.send(Server.partners.set_length(id, 100))
    expect becomes_true(10s, () => shares(timer) == ["of 60 min", "of 40 min"])
  })
}

// ## The day that its minutes are for

test "a timer that's finished days later enters the day of the meeting, and so not twice"
    with test_tabs {
  play_pair((ann, bo, id) => {
    at_the_meeting = ann.open_tab("/partners/{id}/timer")
    tap(at_the_meeting, "English")
    wait(65.5s)
    if each(true, false) { at_the_meeting.click("Pause") }
    at_the_meeting.close()
    bo.send(Server.meetings.enter(id, entry(1, 0, "2027-03-01")))
    wait(48h)

    tab = ann.open_tab("/partners/{id}/timer")
    tab.click("Finish")
    expect tab.value("Day you met") == "2027-03-01"
    tab.click("Send minutes")
    expect tab.has_text(css("dialog"), "One of you has already entered that day.")
  })
}

// Ann and Cy have booked an hour from 23:30 on 2 March. The scene is given their partnership's id.
fn play_late_meeting(scene: fn(Text)) {
  play_tuesdays(club => {
    book(club.ann, club.cy, club.with_cy, terms("2027-03-02 23:30"))
    scene(club.with_cy)
  })
}

fn tap_at(now: Str, id: Str) {
  wait_until(now)
  timer = open_timer(id)
  tap(timer, "English")
  timer.close()
}

fn day_finished_at(now: Str, id: Str) -> Text {
  wait_until(now)
  timer = open_timer(id)
  timer.click("Finish")
  day = timer.value("Day you met")
  timer.close()
  day
}

test "the timer has a booking's day if it was last tapped during it, however late it's finished"
    with test_tabs {
  set_time_limit(120s)
  play_late_meeting(id => {
    tap_at("2027-03-03 00:10", id)
    for now in ["2027-03-03 00:20", "2027-03-03 09:00", "2027-03-18 09:00"] {
      expect day_finished_at(now, id) == "2027-03-02"
    }
  })
}

test "otherwise the timer has the day of its last tap" with test_tabs {
  set_time_limit(120s)
  play_late_meeting(id => {
    tap_at("2027-03-01 12:00", id)
    expect day_finished_at("2027-03-03 00:10", id) == "2027-03-01"
    timer = open_timer(id)
    start_over(timer)
    timer.close()

    tap_at("2027-03-03 00:29", id)
    tap_at("2027-03-03 00:30", id)
    for now in ["2027-03-03 09:00", "2027-03-18 09:00"] {
      expect day_finished_at(now, id) == "2027-03-03"
    }
  })
}

test "the timer doesn't go by a booking that has been called off" with test_tabs {
  play_late_meeting(id => {
    tap_at("2027-03-03 00:10", id)
    call_off_next(signed_in("cy"), id)
    expect day_finished_at("2027-03-03 00:20", id) == "2027-03-03"
  })
}

test "on a device in a far zone, a booking's day is still the club's" with test_tabs {
  play_tuesdays(club => {
    wait_until("2027-03-09 18:00")
    tab = tab_in(signed_in("ann"), "Asia/Tokyo", "/partners/{club.with_bo}")
    tab.click("Enter minutes")
    expect tab.value("Day you met") == "2027-03-09"
    tab.click("Cancel")
    tab.click("Timer")
    tap(tab, "English")
    tab.click("Finish")
    expect tab.value("Day you met") == "2027-03-09"
  })
}

// ## Twelve hours after its last tap

fn paused_on_the_ninth(id: Str) -> BrowserTab {
  wait_until("2027-03-09 18:00")
  timer = open_timer(id)
  tap(timer, "English")
  wait(25m + 0.2s, jumps: 2)
  timer.click("Pause")
  timer
}

fn expect_held(timer: BrowserTab) {
  for language in ["Spanish", "English"] {
    expect timer.is_visible("These minutes are from Tue, Mar 9, 2027")
    expect timer.has_text(css("main"), "Finish and send them, or start over")
    tap(timer, language)
    wait(5s)
    expect times(timer).sorted() == ["English 25:00", "Spanish 0:00"] and timer.is_disabled("Pause")
  }
}

fn expect_tap_starts_spanish(timer: BrowserTab, english: Str) {
  expect not timer.has_text(css("main"), "These minutes are from")
  tap(timer, "Spanish")
  wait(5.5s)
  expect times(timer) == ["English {english}", "Spanish 0:05"]
}

test "a timer takes taps until twelve hours after the last" with test_tabs {
  set_time_limit(120s)
  play_tuesdays(club => {
    timer = paused_on_the_ninth(club.with_bo)
    wait_until("2027-03-10 05:59")
    expect_tap_starts_spanish(timer, "25:00")
  })
}

test "after that it says which day it's from, and takes none until it's sent" with test_tabs {
  set_time_limit(120s)
  play_tuesdays(club => {
    var timer = paused_on_the_ninth(club.with_bo)
    is_open_all_night = each(true, false)
    if not is_open_all_night { timer.close() }
    wait_until("2027-03-10 06:01")
    if not is_open_all_night { timer = open_timer(club.with_bo) }

    expect_held(timer)
    expect finish(timer) == ["25", "0", "2027-03-09"]
    timer.click("Send minutes")
    timer.click("Timer")
    expect times(timer) == ["English 0:00", "Spanish 0:00"]
    expect_tap_starts_spanish(timer, "0:00")
  })
}

test "minutes that the partner entered by hand aren't carried into the next meeting"
    with test_tabs {
  set_time_limit(120s)
  play_tuesdays(club => {
    id = club.with_bo
    paused_on_the_ninth(id).close()
    club.bo.send(Server.meetings.enter(id, entry(25, 0, "2027-03-09")))
    confirm_newest(club.ann, id)

    wait_until("2027-03-16 18:00")
    timer = open_timer(id)
    expect_held(timer)
    expect finish(timer) == ["25", "0", "2027-03-09"]
    timer.click("Send minutes")
    expect timer.has_text(css("dialog"), "One of you has already entered that day.")
    timer.click("Cancel")
    expect_held(timer)

    start_over(timer)
    tap(timer, "Spanish")
    wait(10m)
    expect finish(timer) == ["0", "10", "2027-03-16"]
  })
}

test "a timer that was left running takes no tap either, but can still be paused" with test_tabs {
  set_time_limit(120s)
  play_tuesdays(club => {
    wait_until("2027-03-09 18:00")
    left = open_timer(club.with_bo)
    tap(left, "English")
    left.close()
    wait(13h)

    timer = open_timer(club.with_bo)
    tap(timer, "Spanish")
    wait(5s)
    timer.click("Pause")
    wait(5s)
    expect times(timer) == ["English 780:05", "Spanish 0:00"]
    expect timer.is_visible("These minutes are from Tue, Mar 9, 2027")
  })
}

test "a timer that has run for thirteen hours fills in the most that an entry holds, for its day"
    with test_tabs {
  set_time_limit(120s)
  play_pair((ann, _, id) => {
    left = tab_in(ann, "UTC", "/partners/{id}/timer")
    tap(left, "English")
    left.close()
    wait(13h)

    timer = tab_in(ann, "UTC", "/partners/{id}/timer")
    expect times(timer) == ["English 780:00", "Spanish 0:00"]
    expect timer.is_visible("These minutes are from Mon, Mar 1, 2027")
    expect finish(timer) == ["480", "0", "2027-03-01"]
  })
}

test "with no booking, minutes that were refused don't come back after starting over"
    with test_tabs {
  set_time_limit(120s)
  play_pair((ann, bo, id) => {
    var timer = paused_on_the_ninth(id)
    bo.send(Server.meetings.enter(id, entry(25, 0, "2027-03-09")))
    timer.close()
    wait_until("2027-03-16 18:00")
    timer = open_timer(id)
    expect_held(timer)
    expect finish(timer) == ["25", "0", "2027-03-09"]
    timer.type("Minutes in English", "26")
    timer.click("Send minutes")
    if each(true, false) { timer.click("Cancel") } else { timer.reload() }

    start_over(timer)
    tap(timer, "Spanish")
    wait(10m)
    expect finish(timer) == ["0", "10", "2027-03-16"]
  })
}

// ## What keeps it, and what erases it

test "signing out erases the timer, for its owner and for whoever signs in next" with test_tabs {
  play_pair((ann, _, id) => {
    tab = ann.open_tab("/partners/{id}/timer")
    tap(tab, "English")
    wait(65.5s)
    if each(false, true) { tab.click("Pause") }
    expect times(tab) == ["English 1:05", "Spanish 0:00"]

    tab.click("Account menu")
    tab.click("Sign out")
    expect tab.is_visible("Sign in")

    sign_in_by_form(tab, each("ann", "bo"), "a-password")
    tab.visit("/partners/{id}/timer")
    expect times(tab) == ["English 0:00", "Spanish 0:00"] and tab.is_visible("Open in English")
  })
}

test "a timer is hidden while the two aren't partners, and is as it was if they start again"
    with test_tabs {
  play_pair((ann, bo, id) => {
    ann.send(Server.partners.set_length(id, 45))
    timer = ann.open_tab("/")
    time_english(timer, id, 10m)
    end_partnership(bo)
    expect becomes_true(10s, () => timer.is_visible("You aren't partners at the moment."))
    expect times(timer).is_empty()

    _ = pair_up(bo, ann)
    expect becomes_true(10s, () => times(timer) == ["English 10:00", "Spanish 0:00"])
    expect shares(timer) == ["of 23 min", "of 22 min"]
  })
}

// In a month's wait, an open screen would go on following changes, which takes minutes to simulate.
fn let_session_end() {
  move_clock(24h * 31)
  wait(1m)
}

// Stops short of signing in.
fn reset_password(tab: BrowserTab, name: Str, password: Str) {
  since = checkpoint()
  tab.visit("/forgot-password")
  tab.type("Email", "{name}@example.com")
  tab.click("Send a link")
  tab.visit("/reset#{mailed_code(name, since)}")
  tab.type("Password", password)
  tab.click("Set password")
  tab.click("Sign in with it")
}

fn expect_first_screen(tab: BrowserTab, name: Str) {
  expect tab.texts(css("h1, .own-name")) == [name, "Your partners"]
}

test "resetting a password keeps the timer, whether or not the session had run out" with test_tabs {
  set_time_limit(120s)
  play_pair((ann, _, id) => {
    timer = ann.open_tab("/")
    time_english(timer, id, 25m)
    if each(false, true) { let_session_end() }

    // A mailed link may open in a new tab, with the timer's still there.
    tab = if each(false, true) { test_tabs.open_blank_tab(browser: "ann") } else { timer }
    reset_password(tab, "ann", "another-password")
    sign_in_by_form(tab, "ann", "another-password")
    expect_first_screen(tab, "ann")
    tab.visit("/partners/{id}/timer")
    expect times(tab) == ["English 25:00", "Spanish 0:00"]
  })
}

test "a timer that was put away for a month is still there after a reset" with test_tabs {
  set_time_limit(120s)
  play_pair((ann, _, id) => {
    timer = ann.open_tab("/")
    time_english(timer, id, 25m)
    timer.close()
    wait(24h * 31)

    tab = test_tabs.open_tab("/partners/{id}/timer", browser: "ann")
    reset_password(tab, "ann", "another-password")
    sign_in_by_form(tab, "ann", "another-password")
    tab.visit("/partners/{id}/timer")
    expect times(tab) == ["English 25:00", "Spanish 0:00"]
  })
}

test "someone who resets their password on another's browser gets their own screens and timer"
    with test_tabs {
  set_time_limit(120s)
  play_pair((_, bo, id) => {
    his = bo.open_tab("/")
    time_english(his, id, 10m)
    tab = if each(false, true) { test_tabs.open_blank_tab(browser: "bo") } else { his }
    reset_password(tab, "ann", "another-password")
    sign_in_by_form(tab, "ann", "another-password")
    expect_first_screen(tab, "ann")
    tab.visit("/partners/{id}/timer")
    expect times(tab) == ["English 0:00", "Spanish 0:00"] and not his.is_visible("10:00")
  })
}

// ## Who keeps it, against a model

type Step = reset | change_password | let_session_end | sign_out | sign_in

// One browser. `owner` is whoever last signed in there, and `minutes` are on their timer.
data Model { owner: Text = "ann", is_signed_in: Bool = true, minutes: Int = 0 }

fn take_step(edit model: Model, step: Step, name: Str, signs_in: Bool, tab: BrowserTab, id: Str) {
  match step {
    :reset => {
      wait(11m, jumps: 2)  // A link is sent at most once in ten minutes.
      reset_password(tab, name, "a-password")
      if name == model.owner { model.is_signed_in = false }
      if signs_in { sign_in(edit model, tab, name) }
    }
    :change_password if model.is_signed_in => {
      tab.visit("/account")
      for label in ["Current password", "New password"] { tab.type(label, "a-password") }
      tab.click("Change password")
    }
    :let_session_end => {
      let_session_end()
      model.is_signed_in = false
    }
    :sign_out if model.is_signed_in => {
      tab.click("Account menu")
      tab.click("Sign out")
      model = Model { owner: model.owner, is_signed_in: false }
    }
    else => if not model.is_signed_in { sign_in(edit model, tab, name) }
  }
}

fn sign_in(edit model: Model, tab: BrowserTab, name: Str) {
  sign_in_by_form(tab, name, "a-password")
  model = Model { owner: name, minutes: if name == model.owner { model.minutes } else { 0 } }
}

test "a timer is its owner's alone, and lasts until they sign out or another member signs in"
    with test_tabs {
  set_time_limit(5m)
  seed = each(0..6)
  play_pair((ann, _, id) => {
    tab = ann.open_tab("/")
    var model = Model {}, rng = random.new(seed)
    for _ in 0..16 {
      // A timer that's empty would show nothing of a loss.
      if model.is_signed_in and model.minutes == 0 {
        time_english(tab, id, 1m)
        model.minutes = 1
      }

      step = Step.all[rng.below(Step.all.size)]
      name = if rng.below(3) == 0 { ["ann", "bo"][rng.below(2)] } else { copy model.owner }
      take_step(edit model, step, name, rng.below(2) == 0, tab, id)

      tab.visit("/partners/{id}/timer")
      if model.is_signed_in {
        expect tab.texts(css(".own-name")) == [model.owner]
        expect times(tab) == ["English {model.minutes}:00", "Spanish 0:00"]
      } else {
        expect times(tab).is_empty()
      }
    }
  })
}
