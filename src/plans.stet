// Arranging a pair's next meeting.
import calls { Edit, Seen }
import server/backend { Tx }
import server/private_rows { Private }
import ./access { OwnPartnership }
import ./rows/plan { Place }
import ./state { State }

pub data Plan { starts: Moment, place: Place }

pub fn latest(db: State, mine: OwnPartnership) -> Plan? {
  mine.plan(db).map(saved => Plan { starts: saved.starts, place: saved.place })
}

export mutation save(
  edit db: State,
  edit tx: Tx,
  partnership_id: Text,
  change: Edit<Plan?>,
) -> Plan? {
  mine = access.active_partnership(db, tx.user_id, partnership_id)
  typed = change.over(latest(db, mine)) else fail calls.invalid("Say when and where you'll meet.")
  if typed.starts < tx.now {
    fail calls.invalid("That time has already passed.", field: "starts")
  }

  if typed.starts > tx.now + 24h * 366 {
    fail calls.invalid("That's over a year away. Check the date.", field: "starts")
  }

  db.plans.put(mine.id, Private(mine.id, plan.Plan { starts: typed.starts, place: typed.place }))
  typed
}

export mutation cancel(edit db: State, edit tx: Tx, partnership_id: Text, seen: Seen<Plan>) {
  mine = access.partnership(db, tx.user_id, partnership_id)
  seen.check_unchanged(latest(db, mine) else return)
  db.plans.remove(mine.id)
}
