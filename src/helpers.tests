// Helpers that several modules' tests share.
import random
import time
import ./exclusions { Exclusions }
import ./pool { Pool }
import ./roster { Id, Roster }
import ./rounds { Attendance, Group, Round, Unmatched }
import ./schedule { Period }

pub fn day(text: Str) -> time.Date { time.Date.parse(text) else panic("that's a date") }
pub fn at(text: Str) -> Moment { time.parse("{text}:00Z") else panic("that's a time") }

pub fn fortnight(first: Str) -> Period {
  schedule.round_from(day(first)) else panic("the calendar has room")
}

pub const london = "Europe/London"
pub const roster_header = "id,name,email,team,timezone,hours,days,away\n"

// Returns a roster's row for someone whose name is their id in capitals.
pub fn row(
  id: Str,
  team: Str = "",
  hours: Str = "09:00-17:00",
  days: Str = "",
  away: Str = "",
  zone: Str = "UTC",
) -> Text {
  "{id},{id.upper_ascii()},{id}@example.com,{team},{zone},{hours},{days},{away}\n"
}

// Returns rows for people who all keep the same hours, from a list such as "ann bob".
pub fn rows(ids: Str, hours: Str = "09:00-17:00", days: Str = "", zone: Str = "UTC") -> Text {
  ids.words().map(id => row(id, hours: hours, days: days, zone: zone)).join("")
}

pub fn roster_of(lines: Str) -> Roster { roster.parse("{roster_header}{lines}") }

pub fn ids(words: Str) -> List<Id> {
  words.words().map(word => Id.of(word) else panic("that's an id"))
}

pub fn group(
  members: Str,
  attendance: Attendance = :unknown,
  time: Str = "2027-01-20T10:00",
) -> Group {
  Group { members: ids(members), time: at(time), attendance }
}

pub fn met(members: Str) -> Group { group(members, :met(ids(members))) }

pub fn round_of(first: Str, groups: [Group], unmatched: Str = "") -> Round {
  Round {
    period: fortnight(first),
    groups: copy groups,
    unmatched: ids(unmatched).map(id => Unmatched { id, reason: :no_place }),
  }
}

pub fn exclusions_of(lines: Str, people: Roster) -> Exclusions {
  exclusions.parse("person,avoid\n{lines}", people)
}

// Returns the pool for a round that starts on 7 June 2027, numbered in the roster's order.
pub fn pool_of(lines: Str, excluded: Str = "", earlier: [Round] = []) -> Pool {
  people = roster_of(lines)
  Pool(
    people.people,
    exclusions_of(excluded, people),
    earlier,
    fortnight("2027-06-07"),
    Moment.epoch(),
  )
}

// Returns rows for up to `max_size` people named p0, p1 and so on, with mixed teams and days.
pub fn random_rows(edit rng: random.Rng, max_size: Int) -> List<Text> {
  days = ["mon tue", "tue wed", "wed mon", "mon", "thu", "", "", ""]
  variety = rng.below(days.size) + 1
  List.filled_by(rng.below(max_size + 1), number => {
    row("p{number}", "team {rng.below(3)}", days: days[days.size - 1 - rng.below(variety)])
  })
}

// Returns exclusions among that many people, from none of their pairs to most of them.
pub fn random_exclusions(edit rng: random.Rng, size: Size) -> Text {
  density = rng.below(9)
  var lines = ""
  for a in 0..size {
    for b in 0..a {
      if rng.below(10) < density { lines.add("p{a},p{b}\n") }
    }
  }

  lines
}

// Returns a remark as someone might type it into a file, where quotes can join two lines.
pub fn random_remark(edit rng: random.Rng) -> Str {
  remarks = ["", "", "as asked", "\"a, b\"", "\"\"\"\"", "\"", "\"", "\"see below", "as above\""]
  remarks[rng.below(remarks.size)]
}

// Returns a small pool, some of whom have met or sat out.
pub fn random_pool(seed: Int) -> Pool {
  var rng = random.new(seed)
  lines = random_rows(edit rng, 11)
  excluded = random_exclusions(edit rng, lines.size)
  var earlier = List<Round>()
  for first in ["2027-01-11", "2027-05-10", "2027-05-24"] {
    var names = List.filled_by(11, number => "p{number}")
    rng.shuffle(edit names)
    groups = names[..8].chunks(2).map(pair => met(pair.join(" ")))
    earlier.push(round_of(first, groups, names[8..].join(" ")))
  }

  pool_of(lines.join(""), excluded, earlier)
}

// Returns each group's ids, as in ["ann bob", "cat dan"].
pub fn memberships(round: Round) -> List<Text> {
  round.groups.map(group => group.members.join(" ")).sorted()
}

pub fn is_unmatched(round: Round, id: Str) -> Bool { round.unmatched.any(entry => entry.id == id) }
