// When a decline stands. Nobody should have to turn the same person down day after day, so it does
// for 30 days, unless another invitation follows it. Only the decliner can send one in that time.
import ../share/sides { Both }
import ./rows/partnership { Partnership, pair_key }
import ./state { State }

const wait_after_decline = 24h * 30

spec fn is_between(row: Partnership, members: Both<Text>) -> Bool {
  row.members == members or row.members == members.starting_with(:second)
}

// Whether it's these members' invitation, and was declined less than 30 days ago.
spec fn is_recent_decline(row: Partnership, members: Both<Text>, now: Moment) -> Bool {
  is_between(row, members) and row.status is :declined and now < row.since + 24h * 30
}

spec fn follows(later: Partnership, row: Partnership) -> Bool {
  is_between(later, row.members)
    and (later.status is :invited | :active
      or later.invitation_number > row.invitation_number
      or (later.invitation_number == row.invitation_number and later.since > row.since))
}

// The declined invitation whose sender still has to wait, if these two members have one.
pub fn in_force(db: State, members: Both<Text>, now: Moment) -> Partnership? {
  spec saved = db.partnerships
  claim if result is some(declined) {
    is_recent_decline(declined, members, now)
      and (any id: Text { saved.row(id) == declined })
      and (every id: Text {
        if saved.row(id) is some(other) { not follows(other, declined) }
      })
  }

  // A recent decline that came after all of their other rows is never missed.
  claim every id: Text {
    if saved.row(id) is some(row) and is_recent_decline(row, members, now) and result != row {
      any other_id: Text {
        other_id != id
          and saved.row(other_id) is some(other)
          and is_between(other, members)
          and (follows(other, row) or not follows(row, other))
      }
    }
  }

  rows = history(db, members)
  if rows.any(it => it.is_open()) { return none }

  // The clock can be set back, so it only decides among rows that have no number.
  latest = try rows.max_by(it => (it.invitation_number, it.since))
  if latest.status is :declined and now < latest.since + wait_after_decline { latest } else { none }
}

pub fn next_invitation_number(db: State, members: Both<Text>) -> Int {
  (history(db, members).map(it => it.invitation_number).max() else 0) + 1
}

// All of two members' partnerships, in any languages.
fn history(db: State, members: Both<Text>) -> List<Partnership> {
  db.partnerships.all_with_key(it => it.pair, pair_key(members.first, members.second)).values()
}
