pub fn entry(first: Minutes, second: Minutes, day: Str = "2027-02-22") -> Entry {
  Entry { day: time.Date.parse(day) else panic("not a date"), minutes: Both { first, second } }
}

pub fn entered(first: Minutes, second: Minutes) -> Meeting {
  Meeting { entry: entry(first, second), entered_by: :first }
}

test "only confirmed minutes are in the totals" {
  changed = entered(7, 9).confirmed().edited(entry(8, 9), :second)
  meetings = [entered(40, 20).confirmed(), entered(100, 0), changed, entered(5, 10).confirmed()]
  expect totals(meetings) == Both { first: 45, second: 30 }
  expect totals([]) == Both { first: 0, second: 0 }
}

test "changing an entry back doesn't bring back its confirmation" {
  changed = entered(7, 9).confirmed().edited(entry(8, 9), :first)
  expect not changed.edited(entry(7, 9), :first).is_confirmed
}

test "the languages take turns to open, by the meetings that count" {
  even = entered(30, 30).confirmed()
  expect opener_on_a_tie([]) is :first
  expect opener_on_a_tie([even]) is :second
  expect opener_on_a_tie([even, even]) is :first
  expect opener_on_a_tie([each(entered(30, 30), entered(0, 0).confirmed())]) is :first
}
