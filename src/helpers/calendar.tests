// Days and times in the tests' club, which is in New York.
import time
import tzdata
import zone { LocalTime, Zone }
import server/scenarios { wait }

pub fn new_york() -> Zone { tzdata.load("America/New_York") else panic("a zone") }

pub fn day_of(text: Str) -> time.Date { time.Date.parse(text) else panic("not a day") }

pub fn clock_of(text: Str) -> time.TimeOfDay { time.TimeOfDay.parse(text) else panic("not a time") }

pub fn utc(text: Str) -> Moment { time.parse("{text}:00Z") else panic("not a time") }

// Lets time pass until New York's clocks show this, as in "2027-03-09 18:00".
pub fn wait_until(start: Str) {
  local = LocalTime { date: day_of(start[..10]), time: clock_of(start[11..]) }
  :unique(moment) = new_york().to_moment(local) else panic("the clocks change then")
  wait(moment - Clock.now())
}
