// Helpers that several modules' tests share.
import time
import ./roster { Roster }
import ./schedule { Period }

pub fn day(text: Str) -> time.Date { time.Date.parse(text) else panic("that's a date") }
pub fn at(text: Str) -> Moment { time.parse("{text}:00Z") else panic("that's a time") }

pub fn fortnight(first: Str) -> Period {
  schedule.round_from(day(first)) else panic("the calendar has room")
}

pub const roster_header = "id,name,email,team,timezone,hours,days,away\n"

// Returns a roster's row for someone in UTC, whose name is their id in capitals.
pub fn row(
  id: Str,
  team: Str = "",
  hours: Str = "09:00-17:00",
  days: Str = "",
  away: Str = "",
) -> Text {
  "{id},{id.upper_ascii()},{id}@example.com,{team},UTC,{hours},{days},{away}\n"
}

// Returns rows for people who all keep the same hours, from a list such as "ann bob".
pub fn rows(ids: Str) -> Text { ids.words().map(id => row(id)).join("") }

pub fn roster_of(lines: Str) -> Roster { roster.parse("{roster_header}{lines}") }
