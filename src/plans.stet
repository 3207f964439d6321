// Arranging a pair's next meeting.
import calls { Edit, Seen }
import server/backend { Tx }
import server/private_rows { Private }
import ../share/fairness { MeetingLength }
import ./access { OwnPartnership }
import ./rows/plan { Place }
import ./state { State }

pub data Plan { starts: Moment, place: Place }

pub fn Plan.is_over(self, length: MeetingLength, now: Moment) -> Bool {
  @starts + 1m * length < now
}

pub fn latest(db: State, mine: OwnPartnership) -> Plan? {
  mine.plan(db).map(saved => Plan { starts: saved.starts, place: saved.place })
}

export mutation save(
  edit db: State,
  edit tx: Tx,
  partnership_id: Text,
  change: Edit<Plan?>,
) -> Plan? {
  mine = access.active_partnership(db, tx.user_id, partnership_id)
  saved = latest(db, mine)
  typed = change.over(saved) else fail calls.invalid("Say when and where you'll meet.")

  // A meeting that has begun can still be moved to another place.
  is_same_meeting =
    typed.starts == saved?.starts and not typed.is_over(mine.row.meeting_length, tx.now)
  if typed.starts < tx.now and not is_same_meeting {
    fail calls.invalid("That time has already passed.", field: "starts")
  }

  if typed.starts > tx.now + 24h * 366 {
    fail calls.invalid("That's over a year away. Check the date.", field: "starts")
  }

  db.plans.put(mine.id, Private(mine.id, plan.Plan { starts: typed.starts, place: typed.place }))
  typed
}

export mutation cancel(edit db: State, edit tx: Tx, partnership_id: Text, seen: Seen<Plan>) {
  mine = access.partnership(db, tx.user_id, partnership_id)
  seen.check_unchanged(latest(db, mine) else return)
  db.plans.remove(mine.id)
}
