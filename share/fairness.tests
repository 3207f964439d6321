fn split_for(
  first: Int,
  second: Int,
  length: MeetingLength,
  on_a_tie: Side = :first,
) -> (Side, Int, Int) {
  split = suggest(Both { first, second }, length, on_a_tie)
  (split.opens, split.minutes.first, split.minutes.second)
}

test "level totals share the meeting, and an odd minute goes to the opener" {
  expect split_for(0, 0, 60) == (:first, 30, 30)
  expect split_for(90, 90, 45) == (:first, 23, 22)
  expect split_for(90, 90, 45, on_a_tie: :second) == (:second, 22, 23)
  expect split_for(0, 0, 1, on_a_tie: :second) == (:second, 0, 1)
}

test "the language that's behind opens, and catches up" {
  expect split_for(40, 20, 60) == (:second, 20, 40)
  expect split_for(20, 35, 60) == (:first, 38, 22)
  expect split_for(20, 35, 45) == (:first, 30, 15)
}

test "a language that's behind by a meeting or more gets all of it" {
  expect split_for(60, 0, 60) == (:second, 0, 60)
  expect split_for(5, 1_000_000, 480) == (:first, 480, 0)
}

test "it matches giving out the minutes one at a time" (
  first: u8,
  second: u8,
  length: MeetingLength,
  on_a_tie: Side,
) {
  split = suggest(Both { first: Int(first), second: Int(second) }, length, on_a_tie)
  var first_total = Int(first), second_total = Int(second)
  for _ in 0..length {
    if first_total < second_total or (first_total == second_total and split.opens is :first) {
      first_total += 1
    } else {
      second_total += 1
    }
  }

  expect split.minutes == Both { first: first_total - first, second: second_total - second }
}
