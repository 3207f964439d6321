test "each language adds up its own turns, and a pause counts for neither" {
  start = Moment.epoch()
  var watch = Stopwatch()
  watch.switch_to(:second, start)
  watch.switch_to(:first, start + 10m)
  watch.switch_to(none, start + 15m + 29s)
  watch.switch_to(:second, start + 60m)
  expect watch.minutes_in(:first, start + 62m + 30s) == 5
  expect watch.minutes_in(:second, start + 62m + 30s) == 13
}

test "a clock that's set back, or a timer that's forgotten, still gives minutes that fit" {
  start = Moment.epoch() + 1h
  var watch = Stopwatch()
  watch.switch_to(:first, start)
  expect watch.minutes_in(:first, start - 1h) == 0
  expect watch.minutes_in(:first, start + 100h) == 480
}
