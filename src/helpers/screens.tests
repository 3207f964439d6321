// Opening the page, and reading or filling in the parts that several features show.
import test_tabs { BrowserTab, css, role }
import server/scenarios { TestClient }
import ./accounts { signed_in }

pub fn tab_in(client: TestClient, zone: Str, address: Str) -> BrowserTab {
  browser = "{client.name} in {zone}"
  client.open_tab("/", browser: browser).close()  // This signs that browser in.
  tab = test_tabs.open_blank_tab(browser: browser)
  tab.set_time_zone(zone)
  tab.visit(address)
  tab
}

// Signs them in afresh, on a device in the club's own zone.
pub fn local_tab(name: Str, address: Str) -> BrowserTab {
  tab_in(signed_in(name), "America/New_York", address)
}

pub fn turns(tab: BrowserTab) -> List<Text> { tab.texts(css(".turns li")) }

pub fn totals_shown(tab: BrowserTab) -> List<Text> { tab.texts(css(".balance dl div")) }

pub fn entry_rows(tab: BrowserTab) -> List<Text> {
  tab.texts(css("tbody td:nth-child(-n+4)")).chunks(4).map(cells => cells.join(" | "))
}

pub fn booked_rows(tab: BrowserTab) -> List<Text> { tab.texts(css("#booked li > div")) }

pub fn type_minutes(tab: BrowserTab, english: Str, spanish: Str) {
  tab.type("Minutes in English", english)
  tab.type("Minutes in Spanish", spanish)
}

pub fn pick_language(tab: BrowserTab, list: Str, language: Str) {
  tab.type(list, language)
  tab.click(role(:option, language))
}
