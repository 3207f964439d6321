// The minutes of a meeting that has taken place, and the totals that a pair's meetings add up to.
// - An `Entry` is what a partner types: a day, each language's minutes and a note.
// - A `Meeting` is the saved row: an entry, who wrote it and whether it's confirmed. It's minutes
//   and not a booking, and it needs no booking. Only a day links the two.
// - A `Record`, in meetings.stet, is a `Meeting` as the page is shown it, with its id.
import time
import server/private_rows { Private }
import server/store
import /share/fairness { longest_meeting }
import /share/sides { Both, Side }
import ../state { Note }

pub type Minutes = Int where 0 <= it <= longest_meeting, "Enter from 0 to 480 minutes."

// What one partner enters, and the other confirms.
pub data Entry { day: time.Date, minutes: Both<Minutes>, note: Note = "" }

pub fn Entry.length(self) -> Int { @minutes.first + @minutes.second }

pub data Meeting {
  entry: Entry,
  entered_by: Side,  // who entered it, or last edited it
  is_confirmed: Bool = false,
  last_agreed: Entry? = none,  // the entry as it was when it was last confirmed
} where not is_confirmed or last_agreed == entry

// Saving an entry as it was isn't an edit.
pub fn Meeting.edited(self, entry: Entry, editor: Side) -> Meeting {
  claim result.entry == entry and result.last_agreed == @last_agreed
  claim if entry == @entry {
    result == self
  } else {
    not result.is_confirmed and result.entered_by == editor
  }

  if entry == @entry { return self }
  Meeting { entry, entered_by: editor, last_agreed: @last_agreed }
}

pub fn Meeting.confirmed(self) -> Meeting {
  Meeting { ..self, is_confirmed: true, last_agreed: @entry }
}

// The minutes that count for each language.
pub fn totals(meetings: [Meeting]) -> Both<Int> {
  // Nobody comes to owe time on their partner's word alone.
  claim result.first == meetings.sum(it => if it.is_confirmed { it.entry.minutes.first } else { 0 })
  claim result.second
    == meetings.sum(it => if it.is_confirmed { it.entry.minutes.second } else { 0 })

  var first = 0, second = 0
  for meeting in meetings {
    if not meeting.is_confirmed { continue }
    first += meeting.entry.minutes.first
    second += meeting.entry.minutes.second
  }

  Both { first, second }
}

// The entries that an edit has taken out of the totals, and their minutes as they were last agreed.
pub data LeftOut { meetings: Int, minutes: Both<Int> }

pub fn left_out(meetings: [Meeting]) -> LeftOut {
  spec counted = totals(meetings)
  claim counted.first + result.minutes.first
    == meetings.sum(it => it.last_agreed?.minutes.first else 0)
  claim counted.second + result.minutes.second
    == meetings.sum(it => it.last_agreed?.minutes.second else 0)
  claim result.meetings == meetings.count(it => not it.is_confirmed and it.last_agreed is not none)

  var count = 0, first = 0, second = 0
  for meeting in meetings {
    if meeting.is_confirmed { continue }
    agreed = meeting.last_agreed else continue
    count += 1
    first += agreed.minutes.first
    second += agreed.minutes.second
  }

  LeftOut { meetings: count, minutes: Both { first, second } }
}

// An entry that both have corrected to no minutes at all wasn't a meeting.
pub fn count_held(meetings: [Meeting]) -> Int {
  meetings.count(it => it.is_confirmed and it.entry.length() > 0)
}

// A pair who always keep to the split are always level, so their languages take turns to open.
pub fn opener_on_a_tie(meetings: [Meeting]) -> Side {
  if count_held(meetings) % 2 == 0 { :first } else { :second }
}

// A saved meeting's owner is its partnership's id.
pub data MeetingIndexes { partnership: store.Index<Text>, day: store.Index<(Text, time.Date)> }

pub MeetingIndexes is store.Indexes<Text, Private<Meeting>> {
  fn add_keys(edit self, _id: Text, stored: Private<Meeting>) {
    @partnership.add(stored.owner)
    day = stored.read_for_index(@day).entry.day
    @day.add_unique((stored.owner, day))
  }
}
