// Entering a meeting's minutes, and confirming or correcting them.
import calls { Edit, Seen }
import time
import server/backend { Tx, User }
import server/private_rows { Private }
import ../share/sides { Side }
import ./access { OwnPartnership }
import ./balances
import ./news_mail
import ./rows/meeting { Meeting }
import ./state { State }

pub type Entry = meeting.Entry

// A saved `Meeting` as the page is shown it. The page sends it back to confirm or delete the entry,
// so it has all that those decisions depend on.
pub data Record { id: Text, entry: Entry, entered_by: Side, is_confirmed: Bool }

pub data ListedMeeting {
  record: Record,
  last_agreed: Entry?,
  may_confirm: Bool,
  may_correct: Bool,
  may_delete: Bool,
}

// What's saved under this id, whoever it belongs to.
spec fn saved_at(db: State, id: Str) -> Meeting? {
  stored = try db.meetings.row(id)
  balances.if_owned_by(stored, stored.owner)
}

spec fn Record.is_as_saved(self, db: State) -> Bool {
  saved_at(db, @id) is some(saved)
    and saved.entry == @entry
    and saved.entered_by == @entered_by
    and saved.is_confirmed == @is_confirmed
}

spec fn Record.is_waiting_for(self, db: State, member_id: Str) -> Bool {
  not @is_confirmed
    and db.meetings.row(@id) is some(stored)
    and db.partnerships.row(stored.owner) is some(pair)
    and member_id == if @entered_by is :first { pair.members.second } else { pair.members.first }
}

export query list(user: User, db: State, partnership_id: Text) -> List<ListedMeeting> {
  claim succeeds
    == (db.partnerships.row(partnership_id) is some(row) and row.side_of(user.id) is not none)

  newest_first(db, access.partnership(db, user.id, partnership_id))
}

pub fn newest_first(db: State, mine: OwnPartnership) -> List<ListedMeeting> {
  listed = mine.meetings(db).map((id, saved) => ListedMeeting {
    record: record_of(id, saved),
    last_agreed: saved.last_agreed,
    may_confirm: mine.meeting_refusal(saved, :confirm) is none,
    may_correct: mine.meeting_refusal(saved, :correct) is none,
    may_delete: mine.meeting_refusal(saved, :delete) is none,
  })

  listed.sorted_by(it => it.record.entry.day).reversed()
}

fn record_of(id: Str, saved: Meeting) -> Record {
  Record { id, entry: saved.entry, entered_by: saved.entered_by, is_confirmed: saved.is_confirmed }
}

export mutation enter(edit db: State, edit tx: Tx, partnership_id: Text, entry: Entry) {
  // It adds just what was entered, to that pair's entries, and it doesn't count yet.
  claim if succeeds {
    any id: Text {
      (old db).meetings.row(id) is none
        and db.meetings.differs_only_at((old db).meetings, id)
        and balances.if_owned_by(db.meetings.row(id), partnership_id) is some(added)
        and added.entry == entry
        and not added.is_confirmed
    }
  }

  mine = access.active_partnership(db, tx.user_id, partnership_id)
  if entry.length() == 0 { fail calls.invalid("Enter at least one minute.") }
  check_day(db, mine, entry.day, tx.now)
  db.meetings.insert(tx.new_id(), Private(mine.id, Meeting { entry, entered_by: mine.side }))
  news_mail.tell(edit db, edit tx, mine.partner_id(), :entered_minutes)
}

// A correction may have no minutes at all, which is how a pair strikes out a confirmed mistake.
export mutation correct(edit db: State, edit tx: Tx, id: Text, change: Edit<Entry>) -> Entry {
  claim if succeeds { saved_at(db, id)?.entry == result }
  claim db.meetings.differs_only_at((old db).meetings, id)

  (mine, saved) = access.meeting(db, tx.user_id, id, :correct)
  entry = change.over(saved.entry)
  if entry.day != saved.entry.day { check_day(db, mine, entry.day, tx.now) }
  db.meetings.put(id, Private(mine.id, saved.edited(entry, mine.side)))
  if entry != saved.entry {
    news_mail.tell(edit db, edit tx, mine.partner_id(), :entered_minutes)
  }

  entry
}

export mutation confirm(edit db: State, edit tx: Tx, seen: Seen<Record>) {
  // A member confirms just the figures that they were shown, and always can if it's their turn.
  spec shown = seen.value
  claim succeeds == (shown.is_as_saved(old db) and shown.is_waiting_for(old db, tx.user_id))
  claim if succeeds { Record { ..shown, is_confirmed: true }.is_as_saved(db) }
  claim db.meetings.differs_only_at((old db).meetings, shown.id)

  id = seen.value.id
  (mine, saved) = access.meeting(db, tx.user_id, id, :confirm)
  seen.check_unchanged(record_of(id, saved))
  db.meetings.put(id, Private(mine.id, saved.confirmed()))
}

export mutation delete(edit db: State, edit tx: Tx, seen: Seen<Record>) {
  // It removes just the entry that was shown, and only if that hasn't changed since.
  claim if succeeds {
    seen.value.is_as_saved(old db) and db.meetings.row(seen.value.id) is none
  }

  claim db.meetings.differs_only_at((old db).meetings, seen.value.id)

  id = seen.value.id
  (_, saved) = access.meeting(db, tx.user_id, id, :delete)
  seen.check_unchanged(record_of(id, saved))
  db.meetings.remove(id)
}

// An entry's day is by the member's own calendar, and no zone is further ahead of UTC than this.
const greatest_utc_offset = 14h

fn check_day(db: State, mine: OwnPartnership, day: time.Date, now: Moment) {
  if day > time.date(now + greatest_utc_offset) {
    fail calls.invalid(
      "That day hasn't come yet. Enter the minutes after you've met.",
      field: "day",
    )
  }

  if day < time.date(now - 24h * 366) {
    fail calls.invalid("That's over a year ago. Check the date.", field: "day")
  }

  if db.meetings.find(it => it.day, (mine.id, day)) is not none {
    fail calls.invalid(
      "One of you has already entered that day. Check that entry instead.",
      field: "day",
    )
  }
}
