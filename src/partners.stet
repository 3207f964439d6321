// A member's partners and invitations.
import calls { Seen }
import time
import server/backend { Now, Tx, User }
import ../share/fairness { MeetingLength, Split }
import ../share/sides { Both, Side }
import ./access { OwnPartnership, Step }
import ./account
import ./balances
import ./bookings { ListedBooking }
import ./club_time
import ./languages { Wording }
import ./meetings { ListedMeeting }
import ./plans { Plan }
import ./proposals { OpenProposal }
import ./rows/meeting { LeftOut }
import ./rows/partnership { Partnership }
import ./rows/schedule { Schedule, schedule_at }
import ./state { State }

pub type Status = partnership.Status

// What a decision about a partnership depends on. `since` tells one invitation from the next.
pub data Standing { id: Text, status: Status, since: Moment }

// Where a pair stands by their confirmed minutes, and how to divide their next meeting.
pub data Balance {
  totals: Both<Int>,
  meetings_held: Int,
  left_out: LeftOut,
  next_length: MeetingLength,
  next_split: Split,
}

// A partnership as one of its members sees it. `name` is the other's.
pub data Partner {
  standing: Standing,
  name: Text,
  has_left: Bool,
  my_side: Side,
  languages: Both<Wording>,
  message: Text,
  balance: Balance,
  to_confirm: List<ListedMeeting>,
  plan: Plan?,
  is_plan_over: Bool,
  proposal: OpenProposal?,
  bookings: List<ListedBooking>,        // those that haven't ended, soonest first
  ended_bookings: List<ListedBooking>,  // those of the last 14 days, for a timer that runs on
  awaiting_minutes: List<ListedBooking>,
  day_to_enter: time.Date?,  // the booking's day that "Enter minutes" fills in
  time_zone: Text,
}

// Whether it's one of this member's own partnerships, and has that pair's balance and schedule.
spec fn Partner.is_right_for(self, db: State, member_id: Str, now: Moment) -> Bool {
  opaque

  db.partnerships.row(@standing.id) is some(row)
    and row.members.on(@my_side) == member_id
    and db.languages.row(row.languages.first)?.name == @languages.first.name
    and db.languages.row(row.languages.second)?.name == @languages.second.name
    and balances.is_right(@balance, db, @standing.id, now)
    and @has_own_schedule(schedule_at(db, @standing.id))
}

// Whether each proposal or booking in it is one of this pair's, as it's saved.
spec fn Partner.has_own_schedule(self, saved: Schedule) -> Bool {
  (if @proposal is some(shown) { saved.proposal is some(proposal) and shown.shows(proposal) })
    and every listed in @bookings + @ended_bookings + @awaiting_minutes {
      saved.bookings.any(it => listed.shows(it))
    }
}

// Anyone who fits can send an invitation, so one that came to nothing mustn't go on showing the
// other's name. It only does while it tells its sender that they were declined.
spec fn Partner.may_be_shown(self, db: State, now: Moment) -> Bool {
  row = db.partnerships.row(@standing.id) else return false
  row.has_begun
    or row.status is :invited | :active
    or (row.status is :declined and row.inviter == @my_side and now < row.since + 24h * 30)
}

// Whether these two people have an invitation or a partnership open, in any languages.
spec fn Partner.has_anything_open(self, db: State) -> Bool {
  row = db.partnerships.row(@standing.id) else return false
  any id: Text {
    db.partnerships.row(id) is some(other)
      and other.status is :invited | :active
      and (other.members == row.members or other.members == row.members.starting_with(:second))
  }
}

// A partner may be in more than one of these lists.
pub data Overview {
  with_minutes_to_confirm: List<Partner> = [],
  received: List<Partner> = [],
  sent: List<Partner> = [],
  declined: List<Partner> = [],
  current: List<Partner> = [],
  past: List<Partner> = [],
}

spec fn Overview.everyone(self) -> [Partner] {
  // A new list won't compile until it's named here.
  Overview { with_minutes_to_confirm, received, sent, declined, current, past } = self
  with_minutes_to_confirm + received + sent + declined + current + past
}

spec fn Overview.lists_once(self, id: Str, row: Partnership) -> Bool {
  @current.count(it => it.standing.id == id) == Int(row.status is :active)
    and @past.count(it => it.standing.id == id) == Int(row.has_begun and row.status is not :active)
}

export query overview(user: User, now: Now, db: State) -> Overview {
  claim if succeeds {
    every partner in result.everyone() {
      partner.is_right_for(db, user.id, now) and partner.may_be_shown(db, now)
    }
  }

  // Only a current partner can dispute an entry, so nobody else is pressed to confirm one.
  claim if succeeds {
    every partner in result.with_minutes_to_confirm {
      db.partnerships.row(partner.standing.id)?.status == :active
    }
  }

  claim if succeeds {
    every partner in result.declined { not partner.has_anything_open(db) }
  }

  // Every partnership that has ever begun is listed once, as current or past, and no other is past.
  claim if succeeds {
    every id: Text {
      if db.partnerships.row(id) is some(row) and row.side_of(user.id) is not none {
        result.lists_once(id, row)
      }
    }
  }

  var lists = Overview {}
  all_mine = access.partnerships(db, user.id)
  for at, mine in all_mine {
    invariant every done in all_mine[..at] { lists.lists_once(done.id, done.row) }
    invariant every listed in lists.current + lists.past {
      all_mine[..at].any(it => it.id == listed.standing.id)
    }

    invariant every listed in lists.everyone() {
      listed.is_right_for(db, user.id, now) and listed.may_be_shown(db, now)
    }

    partner = describe(db, mine, now)
    if mine.was_just_declined(db, now) { lists.declined.push(partner) }
    if mine.row.has_begun and mine.row.status != :active { lists.past.push(partner) }
    match mine.row.status {
      :invited if mine.is_inviter() => lists.sent.push(partner)
      :invited => lists.received.push(partner)
      :active => {
        lists.current.push(partner)
        if not partner.to_confirm.is_empty() { lists.with_minutes_to_confirm.push(partner) }
      }
      :withdrawn | :declined | :ended => {}
    }
  }

  lists
}

export query one(user: User, now: Now, db: State, id: Text) -> Partner {
  claim if succeeds {
    result.standing.id == id
      and result.is_right_for(db, user.id, now)
      and result.may_be_shown(db, now)
  }

  claim succeeds
    == (db.partnerships.row(id) is some(row)
      and row.side_of(user.id) is not none
      and (row.has_begun or row.status is :invited | :active))

  describe(db, access.open_or_past_partnership(db, user.id, id), now)
}

fn describe(db: State, mine: OwnPartnership, now: Moment) -> Partner {
  proved require db.partnerships.row(mine.id) == mine.row
  claim result.standing.id == mine.id and result.my_side == mine.side
  claim result.is_right_for(db, mine.row.members.on(mine.side), now)

  (plan, schedule) = (plans.latest(db, mine), mine.schedule(db))
  ended_bookings = bookings.ended(schedule, now)
  Partner {
    standing: standing_of(mine),
    name: account.name_of(db, mine.partner_id()),
    has_left: db.departures.has(mine.partner_id()),
    my_side: mine.side,
    languages: Both {
      first: languages.wording_of(languages.with_id(db, mine.row.languages.first)),
      second: languages.wording_of(languages.with_id(db, mine.row.languages.second)),
    },
    message: mine.row.message,
    balance: balance_of(db, mine, now),
    to_confirm: meetings.newest_first(db, mine).filter(it => it.may_confirm),
    plan,
    is_plan_over: plan is some(made) and made.is_over(mine.row.meeting_length, now),
    proposal: schedule.open_proposal(now).map(proposals.describe),
    bookings: bookings.upcoming(schedule, now),
    awaiting_minutes: ended_bookings.filter(it => not bookings.has_entry(db, mine, it.booked)),
    ended_bookings,
    day_to_enter: bookings.day_to_enter(db, mine, schedule, now),
    time_zone: club_time.zone_name(),
  }
}

fn balance_of(db: State, mine: OwnPartnership, now: Moment) -> Balance {
  proved require db.partnerships.row(mine.id) == mine.row
  claim balances.has_right_totals(result, balances.meetings_of(db, mine.id))
  claim balances.tells_what_is_left_out(result, balances.meetings_of(db, mine.id))
  claim balances.has_right_length(result, db, mine.id, now)
  claim balances.has_fairest_split(result)
  claim balances.has_right_opener(result)
  claim balances.favors_the_opener(result)

  saved = mine.meetings(db).values()
  totals = meeting.totals(saved)
  length = mine.schedule(db).next(now)?.split_length else mine.row.meeting_length
  Balance {
    totals,
    meetings_held: meeting.count_held(saved),
    left_out: meeting.left_out(saved),
    next_length: length,
    next_split: fairness.suggest(totals, length, meeting.opener_on_a_tie(saved)),
  }
}

fn standing_of(mine: OwnPartnership) -> Standing {
  Standing { id: mine.id, status: mine.row.status, since: mine.row.since }
}

// This is the pair's own length, which is used while they have no booking.
export mutation set_length(edit db: State, edit tx: Tx, id: Text, length: MeetingLength) {
  claim if succeeds { db.partnerships.row(id)?.meeting_length == length }

  mine = access.active_partnership(db, tx.user_id, id)
  db.partnerships.put(id, Partnership { ..mine.row, meeting_length: length })
}

export mutation end(edit db: State, edit tx: Tx, seen: Seen<Standing>) {
  take_step(edit db, tx, seen, :end)
  db.plans.remove(seen.value.id)
  bookings.call_off_all(edit db, edit tx, access.partnership(db, tx.user_id, seen.value.id))
}

pub fn take_step(edit db: State, tx: Tx, seen: Seen<Standing>, step: Step) {
  mine = access.partnership(db, tx.user_id, seen.value.id)
  mine.permit(step)
  seen.check_unchanged(standing_of(mine))
  if step is :accept and db.departures.has(mine.partner_id()) {
    fail calls.invalid("They've left the club since they invited you.")
  }

  has_begun = mine.row.has_begun or step is :accept
  db.partnerships.put(mine.id, Partnership {
    ..mine.row,
    status: step.outcome,
    since: tx.now,
    has_begun,
  })
}
