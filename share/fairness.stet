// How to divide a meeting between two languages.
import ./sides { Both, Side }

pub const longest_meeting = 480

pub type MeetingLength = Int where 1 <= it <= longest_meeting, "Choose from 1 to 480 minutes."

pub data Split { opens: Side, minutes: Both<Int> }

// How far apart the two totals would be after a meeting with these minutes.
spec fn gap_after(totals: Both<Int>, first: Int, second: Int) -> Int {
  difference = (totals.first + first) - (totals.second + second)
  if difference < 0 { -difference } else { difference }
}

// `totals` is the time that each language has had. If that's level, `on_a_tie` opens.
pub fn suggest(totals: Both<Int>, length: MeetingLength, on_a_tie: Side) -> Split {
  // The split adds up to the meeting's length.
  claim result.minutes.first + result.minutes.second == length
  claim result.minutes.first >= 0 and result.minutes.second >= 0

  // No other split in whole minutes leaves the totals closer.
  claim every other in 0..=length {
    gap_after(totals, result.minutes.first, result.minutes.second)
      <= gap_after(totals, other, length - other)
  }

  // The meeting opens in the language that has had less time.
  claim if totals.first < totals.second { result.opens is :first }
  claim if totals.second < totals.first { result.opens is :second }
  claim if totals.first == totals.second { result.opens == on_a_tie }

  // These are the harms. Whoever has taught more is never asked to teach the larger part, nobody
  // ends up owed more than they were, but for an odd minute, and no language opens for no time.
  claim if totals.first > totals.second { result.minutes.first < result.minutes.second }
  claim if totals.second > totals.first { result.minutes.second < result.minutes.first }
  claim gap_after(totals, result.minutes.first, result.minutes.second)
    <= max(gap_after(totals, 0, 0), 1)
  claim result.minutes.on(result.opens) >= 1

  opens = side_behind(totals) else on_a_tie

  // The opening language first catches up. What's left is shared, and it gets any odd minute.
  catching_up = min(gap(totals), length)
  closing = (length - catching_up) / 2
  first = if opens is :first { length - closing } else { closing }
  Split { opens, minutes: Both { first, second: length - first } }
}

// The side whose language has had less time, or none if they're level.
pub fn side_behind(totals: Both<Int>) -> Side? {
  if totals.first == totals.second { return none }
  if totals.first < totals.second { Side.first } else { Side.second }
}

pub fn gap(totals: Both<Int>) -> Int { (totals.first - totals.second).abs() }
