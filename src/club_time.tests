import ./helpers/calendar { clock_of, day_of, new_york, utc }

// It's 04:00 on 1 March 2027 in New York.
fn weekly_from(day: Str, clock: Str, count: Int) -> List<Moment> {
  with Given = settings.give(new_york()) {
    weekly(day_of(day), clock_of(clock), count, utc("2027-03-01T09:00"))
  }
}

test "weekly meetings keep their clock time when the clocks change" {
  expect weekly_from("2027-03-09", "18:00", 3)
    == [utc("2027-03-09T23:00"), utc("2027-03-16T22:00"), utc("2027-03-23T22:00")]
  expect weekly_from("2027-10-31", "02:00", 2) == [utc("2027-10-31T06:00"), utc("2027-11-07T07:00")]
}

test "a time that the clocks skip or repeat is refused, in any of the weeks" {
  expect weekly_from("2027-03-07", "02:30", 2) fails e
    and e.message == "The clocks skip 02:30 on 14 March 2027. Choose another time."
  expect weekly_from("2027-11-07", "01:30", 1) fails e
    and e.message == "The clocks repeat 01:30 on 7 November 2027. Choose another time."
}

test "every meeting starts on a whole minute, after now and within 366 days" {
  expect weekly_from("2027-03-01", "04:01", 1).size == 1
  expect weekly_from("2028-02-23", "04:00", 2).size == 2
  expect weekly_from("2027-03-02", "04:00:30", 1) fails e and e.message.contains("whole minutes")
  for day in ["2027-03-01", "2027-02-28", "0000-01-01"] {
    expect weekly_from(day, "04:00", 2) fails e and e.message == "That time has already passed."
  }

  for day in ["2028-02-23", "2028-02-28", "9999-12-31"] {
    expect weekly_from(day, "04:01", 2) fails e and e.message.contains("366 days")
  }
}

type Minutes = Int where 0 <= it <= 600_000  // a little over a year

test "the weeks after a meeting are just those that could be proposed" (
  waited: Minutes,
  booked: Minutes,
) {
  now = utc("2027-03-01T09:00") + 1m * waited
  with Given = settings.give(new_york()) {
    // The last two are at times that the clocks skip and repeat.
    for earlier in [
      now - 24h * 15 + 1m * booked,
      utc("2027-03-07T07:30"),
      utc("2027-03-07T06:30"),
    ] {
      var allowed = List<Moment>()
      for week in 1..120 {
        day = at(earlier).day.plus_days(7 * week) else panic("a day")
        allowed.extend(weekly(day, at(earlier).clock, 1, now) catch _ { continue })
      }

      expect weeks_after(earlier, now) == allowed
    }
  }
}

test "the weeks after a meeting start after now, and at most 366 days from it" {
  with Given = settings.give(new_york()) {
    (earlier, next) = (utc("2027-03-16T22:00"), utc("2027-03-23T22:00"))
    expect weeks_after(earlier, next - 1ms).first() == next
    expect weeks_after(earlier, next).first() == utc("2027-03-30T22:00")
    expect weeks_after(earlier, next - 24h * 366) == [next]
    expect weeks_after(earlier, next - 24h * 366 - 1ms).is_empty()
  }
}

test "a time is given by the club's calendar and clock" {
  with Given = settings.give(new_york()) {
    late = utc("2027-03-17T03:30")
    expect at(late)
      == ClubTime { moment: late, day: day_of("2027-03-16"), clock: clock_of("23:30") }
    expect in_words(late) == "Tuesday 16 March 2027 at 23:30 EDT"
    expect zone_name() == "America/New_York"
  }
}

test "the zone is UTC unless it's set" { expect zone_from_settings().name() == "UTC" }
