// Helpers that several modules' tests share.
import time
import ./schedule { Period }

pub fn day(text: Str) -> time.Date { time.Date.parse(text) else panic("that's a date") }
pub fn at(text: Str) -> Moment { time.parse("{text}:00Z") else panic("that's a time") }

pub fn fortnight(first: Str) -> Period {
  schedule.round_from(day(first)) else panic("the calendar has room")
}
