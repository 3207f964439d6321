import ./rows/partnership { Status }

const ann_and_cy = Both<Text> { first: "ann", second: "cy" }

fn on_day(day: Int) -> Moment { Moment.epoch() + 24h * day }

fn unnumbered(language: Str, status: Status, day: Int) -> Partnership {
  languages = Both<Text> { first: "en", second: language }
  Partnership { members: ann_and_cy, languages, status, since: on_day(day) }
}

test "a decline that an earlier release saved is in force only if nothing has followed it" {
  (declined, status) = (unnumbered("es", :declined, 5), each(Status.withdrawn, Status.ended))
  var club = State {}
  club.partnerships.put("p", declined)
  other_id = each("o", "q")
  club.partnerships.put(other_id, unnumbered("fr", status, 4))
  expect in_force(club, ann_and_cy, on_day(34)) == declined
  expect in_force(club, ann_and_cy, on_day(35)) is none

  club.partnerships.put(other_id, unnumbered("fr", each(status, :invited, :active), 6))
  expect in_force(club, ann_and_cy, on_day(7)) is none
}
