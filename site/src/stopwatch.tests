const start = Moment.epoch() + 1h

test "each language adds up its own turns, and a pause counts for neither" {
  var watch = Stopwatch()
  watch.tap(:second, start, none)
  watch.tap(:first, start + 10m, none)
  watch.pause(start + 15m + 29s)
  watch.tap(:second, start + 60m, none)
  expect watch.minutes_in(:first, start + 62m + 30s) == 5
  expect watch.minutes_in(:second, start + 62m + 30s) == 13
}

test "a clock that's set back, or a timer that's forgotten, still gives minutes that fit" {
  var watch = Stopwatch()
  watch.tap(:first, start, none)
  expect watch.minutes_in(:first, start - 1h) == 0
  expect watch.minutes_in(:first, start + 100h) == 480
}

test "nothing but a tap starts a stopwatch, or changes one that hasn't started" {
  var watch = Stopwatch()
  watch.pause(start)
  watch.remember_booking(start)
  expect watch == Stopwatch() and not watch.has_started()

  watch.tap(:first, start, none)
  watch.pause(start)
  watch.remember_booking(start)
  expect watch.has_started() and watch.booked_for == start
}

type Delay = Int where 0 <= it <= 10_000

test "a reading is dated by the last tap on a language, whatever pauses and waits follow" (
  presses: List<(Side?, Delay)>,
) {
  // In seconds, a tap is seldom too late to count. In minutes, it often is.
  unit = each(1s, 1m)
  var watch = Stopwatch(), now = start, last_tap = start
  watch.tap(:first, now, none)
  for (pressed, delay) in presses {
    if pressed is some(side) {
      watch.tap(side, now, none)
      if now < last_tap + 12h { last_tap = now }
    } else {
      watch.pause(now)
    }

    now += unit * delay
    expect watch.reading(now).spoken_at == last_tap
  }
}

test "a timer that was saved before it had a booking's day still reads" {
  saved = `{"earlier_ms":{"first":60000,"second":0},"speaking":null,"since":"2027-03-03T05:10:00Z","booked_for":null}`
  watch = json.decode<Stopwatch>(saved)
  expect watch.minutes_in(:first, watch.since) == 1 and watch.booked_day is none
  expect watch.has_started()
}
