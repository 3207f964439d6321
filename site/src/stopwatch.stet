// Times a meeting's two languages, as a chess clock would. It goes by the time of day and doesn't
// count ticks, so it stays right while a phone sleeps.
import json { Json }
import time
import ../../share/fairness { longest_meeting }
import ../../share/sides { Both, Side }

pub type Stopwatch {
  earlier_ms: Both<Int> = Both { first: 0, second: 0 },
  pub readonly speaking: Side? = none,
  pub readonly since: Moment = Moment.epoch(),  // when a language was last tapped
  pub booked_for: Moment? = none,               // the start of the booking that it's timing
  // the day of any booking that was on at that last tap
  pub readonly booked_day: time.Date? = none,
}

pub Stopwatch is Json

pub fn Stopwatch.new() -> Stopwatch { Stopwatch {} }

pub fn Stopwatch.ms_in(self, side: Side, now: Moment) -> Int {
  // The device's clock may have been set back.
  this_turn = if @speaking == side { max(0, (now - @since).ms()) } else { 0 }
  @earlier_ms.on(side) + this_turn
}

// This is to the nearest minute, and no more than an entry can hold.
pub fn Stopwatch.minutes_in(self, side: Side, now: Moment) -> Int {
  min((@ms_in(side, now) + 30_000) / 60_000, longest_meeting)
}

// Minutes go with when they were spoken, since they may be entered days later.
pub data Reading { minutes: Both<Int>, spoken_at: Moment }

pub fn Stopwatch.reading(self, now: Moment) -> Reading {
  minutes = Both { first: @minutes_in(:first, now), second: @minutes_in(:second, now) }
  Reading { minutes, spoken_at: @since }
}

pub fn Stopwatch.was_tapped(self) -> Bool { @since != Moment.epoch() }

// This long after the last tap, its minutes are an earlier meeting's.
pub const old_after = 12h

pub fn Stopwatch.is_old(self, now: Moment) -> Bool { @was_tapped() and now - @since >= old_after }

pub fn Stopwatch.tap(edit self, side: Side, now: Moment, booked_day: time.Date?) {
  // Minutes from an earlier meeting are never started again, nor given a later day.
  claim if old @since != Moment.epoch() and now - old @since >= 12h {
    identical(self, old self)
  } else {
    @speaking == side and @since == now and @booked_day == booked_day
  }

  if @is_old(now) { return }
  @switch_to(side, now)
  @booked_day = booked_day
}

pub fn Stopwatch.pause(edit self, now: Moment) {
  claim @speaking is none and @since == old @since and @booked_day == old @booked_day

  @switch_to(none, now)
}

fn Stopwatch.switch_to(edit self, side: Side?, now: Moment) {
  @earlier_ms = Both { first: @ms_in(:first, now), second: @ms_in(:second, now) }
  @speaking = side
  if side is not none { @since = now }
}
