// What keeps a timer that hasn't been sent, and what erases it.
import random
import test_tabs { BrowserTab, css }
import server/scenarios { checkpoint, move_clock, wait }
import ./helpers/accounts { sign_in_by_form }
import ./helpers/inbox { mailed_code }
import ./helpers/scenes { play_pair }

with scenarios

fn time_english(tab: BrowserTab, id: Str, time: Duration) {
  tab.visit("/partners/{id}/timer")
  tab.click(css(".clock", showing: "English"))
  wait(time + 0.2s, jumps: 2)
  tab.click("Pause")
}

fn times_shown(tab: BrowserTab, id: Str) -> List<Text> {
  tab.visit("/partners/{id}/timer")
  tab.texts(css(".time"))
}

// In a month's wait, an open screen would go on following changes, which takes minutes to simulate.
fn let_session_end() {
  move_clock(24h * 31)
  wait(1m)
}

// Stops short of signing in.
fn reset_password(tab: BrowserTab, name: Str, password: Str) {
  since = checkpoint()
  tab.visit("/forgot-password")
  tab.type("Email", "{name}@example.com")
  tab.click("Send a link")
  tab.visit("/reset#{mailed_code(name, since)}")
  tab.type("Password", password)
  tab.click("Set password")
  tab.click("Sign in with it")
}

fn expect_first_screen(tab: BrowserTab, name: Str) {
  expect tab.texts(css("h1, .own-name")) == [name, "Your partners"]
}

test "resetting a password keeps the timer, whether or not the session had run out" with test_tabs {
  set_time_limit(120s)
  play_pair((ann, _, id) => {
    timer = ann.open_tab("/")
    time_english(timer, id, 25m)
    if each(false, true) { let_session_end() }

    // A mailed link may open in a new tab, with the timer's still there.
    tab = if each(false, true) { test_tabs.open_blank_tab(browser: "ann") } else { timer }
    reset_password(tab, "ann", "another-password")
    sign_in_by_form(tab, "ann", "another-password")
    expect_first_screen(tab, "ann")
    expect times_shown(tab, id) == ["25:00", "0:00"]
  })
}

test "a timer that was put away for a month is still there after a reset" with test_tabs {
  set_time_limit(120s)
  play_pair((ann, _, id) => {
    timer = ann.open_tab("/")
    time_english(timer, id, 25m)
    timer.close()
    wait(24h * 31)

    tab = test_tabs.open_tab("/partners/{id}/timer", browser: "ann")
    reset_password(tab, "ann", "another-password")
    sign_in_by_form(tab, "ann", "another-password")
    expect times_shown(tab, id) == ["25:00", "0:00"]
  })
}

test "someone who resets their password on another's browser gets their own screens and timer"
    with test_tabs {
  set_time_limit(120s)
  play_pair((_, bo, id) => {
    his = bo.open_tab("/")
    time_english(his, id, 10m)
    tab = if each(false, true) { test_tabs.open_blank_tab(browser: "bo") } else { his }
    reset_password(tab, "ann", "another-password")
    sign_in_by_form(tab, "ann", "another-password")
    expect_first_screen(tab, "ann")
    expect times_shown(tab, id) == ["0:00", "0:00"] and not his.is_visible("10:00")
  })
}

// ## Against a model

type Step = reset | change_password | let_session_end | sign_out | sign_in

// One browser. `owner` is whoever last signed in there, and `minutes` are on their timer.
data Model { owner: Text = "ann", is_signed_in: Bool = true, minutes: Int = 0 }

fn take_step(edit model: Model, step: Step, name: Str, signs_in: Bool, tab: BrowserTab, id: Str) {
  match step {
    :reset => {
      wait(11m, jumps: 2)  // A link is sent at most once in ten minutes.
      reset_password(tab, name, "a-password")
      if name == model.owner { model.is_signed_in = false }
      if signs_in { sign_in(edit model, tab, name) }
    }
    :change_password if model.is_signed_in => {
      tab.visit("/account")
      for label in ["Current password", "New password"] { tab.type(label, "a-password") }
      tab.click("Change password")
    }
    :let_session_end => {
      let_session_end()
      model.is_signed_in = false
    }
    :sign_out if model.is_signed_in => {
      tab.click("Account menu")
      tab.click("Sign out")
      model = Model { owner: model.owner, is_signed_in: false }
    }
    else => if not model.is_signed_in { sign_in(edit model, tab, name) }
  }
}

fn sign_in(edit model: Model, tab: BrowserTab, name: Str) {
  sign_in_by_form(tab, name, "a-password")
  model = Model { owner: name, minutes: if name == model.owner { model.minutes } else { 0 } }
}

test "a timer is its owner's alone, and lasts until they sign out or another member signs in"
    with test_tabs {
  set_time_limit(5m)
  seed = each(0..6)
  play_pair((ann, _, id) => {
    tab = ann.open_tab("/")
    var model = Model {}, rng = random.new(seed)
    for _ in 0..16 {
      // A timer that's empty would show nothing of a loss.
      if model.is_signed_in and model.minutes == 0 {
        time_english(tab, id, 1m)
        model.minutes = 1
      }

      step = Step.all[rng.below(Step.all.size)]
      name = if rng.below(3) == 0 { ["ann", "bo"][rng.below(2)] } else { copy model.owner }
      take_step(edit model, step, name, rng.below(2) == 0, tab, id)

      shown = times_shown(tab, id)
      if model.is_signed_in {
        expect tab.texts(css(".own-name")) == [model.owner]
        expect shown == ["{model.minutes}:00", "0:00"]
      } else {
        expect shown.is_empty()
      }
    }
  })
}
