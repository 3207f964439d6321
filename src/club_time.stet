// The club's time zone, which is the setting TIME_ZONE. The server does all of the converting, so
// that a device's own zone, or its idea of when the clocks change, makes no difference.
import calls
import logging
import settings { Given }
import time
import tzdata
import zone { LocalTime, Zone }

// Fails for a name that isn't a zone's, since any other zone would give wrong times with no
// warning.
pub fn zone_from_settings() -> Zone {
  name = settings.text("TIME_ZONE") else {
    logging.warn("meetings are booked in UTC, since TIME_ZONE isn't set")
    return Zone.new_utc().named("UTC")
  }

  tzdata.load(name)
    else fail settings.invalid("TIME_ZONE", "it isn't a zone's name, such as America/New_York")
}

pub fn zone_name() -> Text {
  Given<Zone>.get().name() else panic("the club's zone has a name")
}

// An instant, and what the club's calendar and clock show then.
pub data ClubTime { moment: Moment, day: time.Date, clock: time.TimeOfDay }

pub fn at(moment: Moment) -> ClubTime {
  local = Given<Zone>.get().to_local(moment)
  ClubTime { moment, day: local.date, clock: local.time }
}

// For a mail or a refusal, as in "Tuesday 9 March 2027 at 18:00 EST".
pub fn in_words(moment: Moment) -> Text {
  Given<Zone>.get().format("%A %-d %B %Y at %R %Z", moment)
}

const furthest_ahead = 24h * 366

// When each of `count` weekly meetings starts. They keep their clock time if the clocks change.
pub fn weekly(
  first_day: time.Date,
  clock: time.TimeOfDay,
  count: Int,
  now: Moment,
) -> List<Moment> {
  // No screen shows seconds, so nobody could agree to them.
  if clock.second != 0 or clock.ms != 0 {
    fail calls.invalid("Give the time in whole minutes.", field: "clock")
  }

  List.filled_by(count, week => {
    starts = only_moment(first_day.plus_days(7 * week) else fail too_far(), clock)
    if starts <= now {
      fail calls.invalid("That time has already passed.", field: "day")
    }

    if starts > now + furthest_ahead { fail too_far() }
    starts
  })
}

// The starts that `weekly` would allow on the same weekday and clock time as `earlier`, in the
// weeks after it, soonest first.
pub fn weeks_after(earlier: Moment, now: Moment) -> List<Moment> {
  claim every starts in result { now < starts <= now + 24h * 366 }

  ClubTime { moment: _, day, clock } = at(earlier)
  last_day = at(now + furthest_ahead).day
  var found = List<Moment>(), week = 1
  while day.plus_days(7 * week) is some(later) and later <= last_day {
    if Given<Zone>.get().to_moment(LocalTime { date: later, time: clock }) is :unique(starts)
        and now < starts <= now + furthest_ahead {
      found.push(starts)
    }

    week += 1
  }

  found
}

fn too_far() -> calls.CallError {
  calls.invalid("Every meeting has to start within the next 366 days.", field: "day")
}

fn only_moment(day: time.Date, clock: time.TimeOfDay) -> Moment {
  problem = match Given<Zone>.get().to_moment(LocalTime { date: day, time: clock }) {
    :unique(moment) => return moment
    :skipped(_, _) => "skip"
    :ambiguous(_, _) => "repeat"
  }

  typed = zone.format("%R on %-d %B %Y", day.at(clock))
  fail calls.invalid("The clocks {problem} {typed}. Choose another time.", field: "clock")
}
