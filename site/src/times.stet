// Meetings' times, which the server has already put in the club's zone.
import locale
import time
import ../../src/club_time { ClubTime }
import ../../src/partners { Partner }

pub fn date_in_words(day: time.Date) -> Text {
  "{locale.date(day, :short_weekday)}, {locale.date(day)}"
}

pub fn day_in_words(at: ClubTime) -> Text { date_in_words(at.day) }

pub fn time_in_words(at: ClubTime) -> Text { "{day_in_words(at)}, {locale.time(at.clock)}" }

pub fn zone_in_words(partner: Partner) -> Text {
  "Times are in the club's zone, {partner.time_zone.replace("_", " ")}."
}
