// The plans that one partner could set alone, before there were bookings. No new one can be made.
import calls { Seen }
import server/backend { Tx }
import ../share/fairness { MeetingLength }
import ./access { OwnPartnership }
import ./club_time { ClubTime }
import ./state { Place, State }

pub data Plan { starts: ClubTime, place: Place }

pub fn Plan.is_over(self, length: MeetingLength, now: Moment) -> Bool {
  @starts.moment + 1m * length < now
}

pub fn latest(db: State, mine: OwnPartnership) -> Plan? {
  mine.plan(db).map(saved => Plan { starts: club_time.at(saved.starts), place: saved.place })
}

export mutation cancel(edit db: State, edit tx: Tx, partnership_id: Text, seen: Seen<Plan>) {
  mine = access.partnership(db, tx.user_id, partnership_id)
  seen.check_unchanged(latest(db, mine) else return)
  db.plans.remove(mine.id)
}
