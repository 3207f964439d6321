// When a decline stands. Nobody should have to turn the same person down day after day, so it does
// for 30 days, unless another invitation follows it. Only the decliner can send one in that time.
import ../share/sides { Both }
import ./rows/partnership { Partnership, pair_key }
import ./state { State }

const wait_after_decline = 24h * 30

// The declined invitation whose sender still has to wait, if these two members have one.
pub fn in_force(db: State, members: Both<Text>, now: Moment) -> Partnership? {
  rows = history(db, members)
  if rows.any(it => it.is_open()) { return none }

  // The clock can be set back, so it only decides among rows that have no number.
  latest = try rows.max_by(it => (it.invitation_number, it.since))
  if latest.status is :declined and now < latest.since + wait_after_decline { latest } else { none }
}

pub fn next_invitation_number(db: State, members: Both<Text>) -> Int {
  (history(db, members).map(it => it.invitation_number).max() else 0) + 1
}

// All of two members' partnerships, in any languages.
fn history(db: State, members: Both<Text>) -> List<Partnership> {
  db.partnerships.all_with_key(it => it.pair, pair_key(members.first, members.second)).values()
}
