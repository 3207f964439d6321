import ../helpers/entries { entered, entry }

test "only confirmed minutes are in the totals" {
  changed = entered(7, 9).confirmed().edited(entry(8, 9), :second)
  meetings = [entered(40, 20).confirmed(), entered(100, 0), changed, entered(5, 10).confirmed()]
  expect totals(meetings) == Both { first: 45, second: 30 }
  expect totals([]) == Both { first: 0, second: 0 }
}

test "an edited entry is left out as it was last agreed, even if that was no minutes" {
  twice = entered(55, 5).confirmed().edited(entry(1, 1), :first).edited(entry(2, 2), :second)
  agreed_again = entered(7, 9).confirmed().edited(entry(20, 30), :first).confirmed()
  struck_out = entered(0, 0).confirmed().edited(entry(4, 4), :first)
  meetings = [twice, agreed_again.edited(entry(3, 3), :first), struck_out, entered(100, 100)]
  expect left_out(meetings) == LeftOut { meetings: 3, minutes: Both { first: 75, second: 35 } }
  expect left_out([agreed_again, entered(100, 100)])
    == LeftOut { meetings: 0, minutes: Both { first: 0, second: 0 } }
}

test "changing an entry back doesn't bring back its confirmation" {
  changed = entered(7, 9).confirmed().edited(entry(8, 9), :first)
  expect not changed.edited(entry(7, 9), :first).is_confirmed
}

test "the languages take turns to open, by the meetings that count" {
  even = entered(30, 30).confirmed()
  expect opener_on_a_tie([]) is :first
  expect opener_on_a_tie([even]) is :second
  expect opener_on_a_tie([even, even]) is :first
  expect opener_on_a_tie([each(entered(30, 30), entered(0, 0).confirmed())]) is :first
}
