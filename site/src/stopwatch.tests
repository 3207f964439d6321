test "each language adds up its own turns, and a pause counts for neither" {
  start = Moment.epoch()
  var watch = Stopwatch()
  watch.switch_to(:second, start)
  watch.switch_to(:first, start + 10m)
  watch.switch_to(none, start + 15m + 29s)
  watch.switch_to(:second, start + 60m)
  expect watch.minutes_in(:first, start + 62m + 30s) == 5
  expect watch.minutes_in(:second, start + 62m + 30s) == 13
}

test "a clock that's set back, or a timer that's forgotten, still gives minutes that fit" {
  start = Moment.epoch() + 1h
  var watch = Stopwatch()
  watch.switch_to(:first, start)
  expect watch.minutes_in(:first, start - 1h) == 0
  expect watch.minutes_in(:first, start + 100h) == 480
}

type Delay = Int where 0 <= it <= 10_000  // in minutes

test "a reading is dated by the last tap on a language, whatever pauses and waits follow" (
  presses: List<(Side?, Delay)>,
) {
  var watch = Stopwatch(), now = Moment.epoch() + 1h
  var last_tap = now
  watch.switch_to(:first, now)
  for (side, delay) in presses {
    watch.switch_to(side, now)
    if side is not none { last_tap = now }
    now += 1m * delay
    expect watch.reading(now).spoken_at == last_tap
  }
}

test "a timer that was saved before it had a booking's day still reads" {
  saved = `{"earlier_ms":{"first":60000,"second":0},"speaking":null,"since":"2027-03-03T05:10:00Z","booked_for":null}`
  watch = json.decode<Stopwatch>(saved)
  expect watch.minutes_in(:first, watch.since) == 1 and watch.booked_day is none
}
