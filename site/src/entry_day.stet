// Which day a meeting's minutes are for. It's their booking's day, in the club's zone. With no
// booking, it's the device's date when they were spoken.
//
// For "Enter minutes", the server picks the booking (`day_to_enter` in src/bookings.stet). A timer
// goes by its last tap on a language, and picks the booking that was on then.
import locale
import time
import ../../share/ended_bookings { listed_after_end }
import ../../src/partners { Partner }
import ../../src/proposals { MeetingTime }
import ./stopwatch { Stopwatch }

pub fn booked_or_local(booked_day: time.Date?, spoken_at: Moment) -> time.Date {
  booked_day else locale.local_date(spoken_at) else time.date(spoken_at)
}

pub fn booked_at_last_tap(partner: Partner, watch: Stopwatch, now: Moment) -> time.Date? {
  if booked_at(partner, watch.since) is some(day) { return day }

  // If the tap was recent, any booking that's missing has been removed, and so doesn't count. An
  // older one may only have dropped off the list, so the day that the tap noted stands.
  if now - watch.since > listed_after_end { watch.booked_day } else { none }
}

// The day of the listed booking that's on at this moment, if any is.
pub fn booked_at(partner: Partner, moment: Moment) -> time.Date? {
  for listed in partner.ended_bookings + partner.bookings {
    MeetingTime { starts, length } = listed.booked.time
    if starts.moment <= moment < starts.moment + 1m * length { return starts.day }
  }

  none
}
