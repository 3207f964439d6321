// Times a meeting's two languages, as a chess clock would. It goes by the time of day and doesn't
// count ticks, so it stays right while a phone sleeps.
import json { Json }
import time
import ../../share/fairness { longest_meeting }
import ../../share/sides { Both, Side }

// Browsers have saved these fields, so they keep their names.
pub type Stopwatch {
  earlier_ms: Both<Int> = Both { first: 0, second: 0 },
  pub readonly speaking: Side? = none,
  pub readonly since: Moment = Moment.epoch(),  // when a language was last tapped

  // The start of the booking whose length it divides, which may not have begun yet.
  pub readonly booked_for: Moment? = none,

  // The day of any booking that was on at the last tap, for when the server no longer lists it.
  pub readonly booked_day: time.Date? = none,
}

pub Stopwatch is Json

pub fn Stopwatch.new() -> Stopwatch { Stopwatch {} }

pub fn Stopwatch.ms_in(self, side: Side, now: Moment) -> Int {
  // The device's clock may have been set back.
  this_turn = if @speaking == side { max(0, (now - @since).ms()) } else { 0 }
  @earlier_ms.on(side) + this_turn
}

// This is to the nearest minute, and no more than an entry can hold.
pub fn Stopwatch.minutes_in(self, side: Side, now: Moment) -> Int {
  min((@ms_in(side, now) + 30_000) / 60_000, longest_meeting)
}

// Minutes go with when they were spoken, since they may be entered days later.
pub data Reading { minutes: Both<Int>, spoken_at: Moment }

pub fn Stopwatch.reading(self, now: Moment) -> Reading {
  minutes = Both { first: @minutes_in(:first, now), second: @minutes_in(:second, now) }
  Reading { minutes, spoken_at: @since }
}

// Until a language is tapped, nothing changes a stopwatch.
pub fn Stopwatch.has_started(self) -> Bool { @since != Moment.epoch() }

// This long after the last tap, its minutes are an earlier meeting's.
pub const old_after = 12h

pub fn Stopwatch.is_old(self, now: Moment) -> Bool { @has_started() and now - @since >= old_after }

pub fn Stopwatch.tap(edit self, side: Side, now: Moment, booked_day: time.Date?) {
  // Minutes from an earlier meeting are never started again, nor given a later day.
  claim if old @since != Moment.epoch() and now - old @since >= 12h {
    identical(self, old self)
  } else {
    @speaking == side and @since == now and @booked_day == booked_day
  }

  if @is_old(now) { return }
  @pause(now)
  @speaking = side
  @since = now
  @booked_day = booked_day
}

pub fn Stopwatch.pause(edit self, now: Moment) {
  claim @speaking is none and @since == old @since and @booked_day == old @booked_day

  @earlier_ms = Both { first: @ms_in(:first, now), second: @ms_in(:second, now) }
  @speaking = none
}

pub fn Stopwatch.remember_booking(edit self, starts: Moment?) {
  // Another tab may have just started it over.
  if @has_started() { @booked_for = starts }
}
