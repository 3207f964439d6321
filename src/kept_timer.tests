// What keeps a timer that hasn't been sent, and what erases it.
import test_tabs { BrowserTab, css }
import server/scenarios { checkpoint, wait }
import ./account { mailed_code, sign_in_by_form }
import ./meetings { play_pair }

with scenarios

fn time_english(tab: BrowserTab, id: Str, time: Duration) {
  tab.visit("/partners/{id}/timer")
  tab.click(css(".clock", showing: "English"))
  wait(time + 0.2s)
  tab.click("Pause")
}

fn times_shown(tab: BrowserTab, id: Str) -> List<Text> {
  tab.visit("/partners/{id}/timer")
  tab.texts(css(".time"))
}

// Stops short of signing in.
fn reset_password(tab: BrowserTab, name: Str, password: Str) {
  since = checkpoint()
  tab.visit("/forgot-password")
  tab.type("Email", "{name}@example.com")
  tab.click("Send a link")
  tab.visit("/reset#{mailed_code(name, since)}")
  tab.type("Password", password)
  tab.click("Set password")
  tab.click("Sign in with it")
}

fn expect_first_screen(tab: BrowserTab, name: Str) {
  expect tab.texts(css("h1, .own-name")) == [name, "Your partners"]
}

test "resetting a password keeps the timer, whether or not the session had run out" with test_tabs {
  play_pair((ann, _, id) => {
    timer = ann.open_tab("/")
    time_english(timer, id, 25m)
    wait(each(0s, 24h * 31))

    // A mailed link may open in a new tab, with the timer's still there.
    tab = if each(false, true) { test_tabs.open_blank_tab(browser: "ann") } else { timer }
    reset_password(tab, "ann", "another-password")
    sign_in_by_form(tab, "ann", "another-password")
    expect_first_screen(tab, "ann")
    expect times_shown(tab, id) == ["25:00", "0:00"]
  })
}

test "someone who resets their password on another's browser gets their own screens and timer"
    with test_tabs {
  play_pair((_, bo, id) => {
    tab = bo.open_tab("/")
    time_english(tab, id, 10m)
    reset_password(tab, "ann", "another-password")
    sign_in_by_form(tab, "ann", "another-password")
    expect_first_screen(tab, "ann")
    expect times_shown(tab, id) == ["0:00", "0:00"]
  })
}
