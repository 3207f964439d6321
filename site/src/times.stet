// Meetings' times, which the server has already put in the club's zone.
import locale
import ../../src/club_time { ClubTime }
import ../../src/partners { Partner }

pub fn day_in_words(at: ClubTime) -> Text {
  "{locale.date(at.day, :short_weekday)}, {locale.date(at.day)}"
}

pub fn time_in_words(at: ClubTime) -> Text { "{day_in_words(at)}, {locale.time(at.clock)}" }

pub fn zone_in_words(partner: Partner) -> Text {
  "Times are in the club's zone, {partner.time_zone.replace("_", " ")}."
}
