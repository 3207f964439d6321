// README.md's example, step by step.
import test_tabs { BrowserTab, open_tab }
import server/scenarios { becomes_true }
import ./helpers/accounts { join_by_form, sign_in_by_form }
import ./helpers/screens { pick_language, turns, type_minutes }
import ./main { play }

fn newcomer(name: Str, browser: Str, speaks: Str, learning: Str) -> BrowserTab {
  tab = open_tab("/", browser: browser)
  join_by_form(tab, name)
  tab.click("List your languages")
  pick_language(tab, "Languages you speak well", speaks)
  pick_language(tab, "Languages you're learning", learning)
  tab.click("Save profile")
  tab
}

test "an empty club gets to a pair's first confirmed minutes, and their next split"
    with scenarios, test_tabs {
  play(() => {
    admin = open_tab("/", browser: "usual")
    sign_in_by_form(admin, "admin", "a-password")
    for button in ["Add languages", "Start with common languages", "Account menu", "Sign out"] {
      admin.click(button)
    }

    ann = newcomer("Ann", "usual", "English", "Spanish")
    bo = newcomer("Bo", "private", "Spanish", "English")
    for button in ["Find a partner", "Invite Ann", "Send invitation"] { bo.click(button) }
    expect becomes_true(10s, () => ann.is_visible("Accept Bo"))
    for button in ["Accept Bo", "Your meetings with Bo", "Enter minutes"] { ann.click(button) }
    type_minutes(ann, "40", "20")
    ann.click("Send minutes")
    expect ann.is_visible("You're level")

    for button in ["Partners", "Confirm"] { bo.click(button) }
    for tab in [ann, bo] {
      expect becomes_true(10s, () => tab.is_visible("Spanish is 20 minutes behind"))
      expect turns(tab) == ["40 min Spanish", "20 min English"]
    }
  })
}
