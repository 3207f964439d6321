// The day that "Enter minutes" fills in. timer.tests has the timer's.
import test_tabs { BrowserTab, css }
import server/scenarios { wait }
import ./helpers/accounts { signed_in }
import ./helpers/calendar { wait_until }
import ./helpers/entries { entry }
import ./helpers/pairing { shown }
import ./helpers/scenes { play_tuesdays }
import ./helpers/scheduling { book, terms }
import ./helpers/screens { local_tab, type_minutes }
import ./meetings

with scenarios

fn day_at(now: Str, id: Str) -> Text {
  wait_until(now)
  tab = local_tab("ann", "/partners/{id}")
  tab.click("Enter minutes")
  day = tab.value("Day you met")
  tab.close()
  day
}

fn send_for_day_filled_in(tab: BrowserTab) -> Text {
  tab.click("Enter minutes")
  day = tab.value("Day you met")
  type_minutes(tab, "20", "25")
  tab.click("Send minutes")
  day
}

fn questions_for(name: Str) -> List<Text> {
  tab = local_tab(name, "/")
  asked = tab.texts(css(".question .detail"))
  tab.close()
  asked
}

test "Enter minutes has the latest booking that has begun and has no entry, and otherwise today"
    with test_tabs {
  set_time_limit(120s)
  play_tuesdays(club => {
    id = club.with_bo
    expect day_at("2027-03-08 12:00", id) == "2027-03-08"
    expect day_at("2027-03-10 09:00", id) == "2027-03-09"

    wait_until("2027-03-17 09:00")
    hers = local_tab("ann", "/partners/{id}")
    expect send_for_day_filled_in(hers) == "2027-03-16"
    for name in ["ann", "bo"] {
      expect questions_for(name) == ["How did you spend the time on Tue, Mar 9, 2027?"]
    }

    expect send_for_day_filled_in(hers) == "2027-03-09"
    for name in ["ann", "bo"] { expect questions_for(name).is_empty() }
    hers.click("Enter minutes")
    expect hers.value("Day you met") == "2027-03-17"
  })
}

test "Enter minutes has a booking's day from its start, until 14 days after its end"
    with test_tabs {
  set_time_limit(120s)
  play_tuesdays(club => {
    id = club.with_bo
    book(club.ann, club.bo, id, terms("2027-03-17 23:30"))
    expect day_at("2027-03-16 17:59", id) == "2027-03-09"
    expect day_at("2027-03-16 18:00", id) == "2027-03-16"
    expect day_at("2027-03-18 00:10", id) == "2027-03-17"
    expect day_at("2027-04-01 00:29", id) == "2027-03-17"
    expect day_at("2027-04-01 00:30", id) == "2027-04-01"
  })
}

test "if the partner enters the day while the form is open, it stays, and isn't entered twice"
    with test_tabs {
  play_tuesdays(club => {
    id = club.with_bo
    wait_until("2027-03-17 09:00")
    hers = local_tab("ann", "/partners/{id}")
    hers.click("Enter minutes")
    has_begun_typing = each(true, false)
    if has_begun_typing { type_minutes(hers, "20", "25") }
    signed_in("bo").send(Server.meetings.enter(id, entry(20, 25, "2027-03-16")))
    wait(5s)
    if not has_begun_typing { type_minutes(hers, "20", "25") }

    expect hers.value("Day you met") == "2027-03-16"
    hers.click("Send minutes")
    expect hers.has_text(css("dialog"), "One of you has already entered that day.")
    expect shown(signed_in("bo"), id).to_confirm.is_empty()
  })
}
