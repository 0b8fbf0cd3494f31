// Records which chats happened.
import time
import ./problem { Problem }
import ./roster { Id }
import ./rounds { Attendance, History, Members, Round }

pub type Outcome = met | missed | unknown

pub data Request {
  outcome: Outcome,
  members: List<Id> = [],  // Each stands for their group.
  absent: List<Id> = [],   // Members of those groups who didn't come.
  rest: Bool = false,      // It's also for every overdue chat.
  day: time.Date? = none,  // Any day of the round that's meant.
}

// Returns the round that a request is for, with its attendance recorded.
pub fn apply(history: History, request: Request, now: Moment) -> Round {
  // Each chat keeps its members. Without a day, one that hasn't begun stays just as it was.
  claim if succeeds {
    any earlier in history.rounds {
      earlier.period == result.period and every was in earlier.groups {
        (any group in result.groups { group.members == was.members })
          and if request.day is none and was.time > now { result.groups.has(was) }
      }
    }
  }

  position = choose_round(history, request.day, now)
  var round = history.rounds[position]
  if request.day is none {
    check_guess(round, history.rounds[position + 1..], request.members + request.absent, now)
  }

  var chosen = groups_of(round, request.members)
  if request.rest { chosen.append(overdue_groups(round, now)) }
  record(edit round, chosen, request.outcome, request.absent)
  round
}

// Returns the position of the round that has this day. With no day, it guesses the one that's
// waiting for its attendance, or else the latest to have begun. It won't guess between two that are
// waiting, since on a new round's first day it's often the old one that's meant.
fn choose_round(history: History, day: time.Date?, now: Moment) -> Size {
  if day is not none or history.rounds.is_empty() { return history.choose(day) }
  begun = history.rounds.filter(round => round.has_begun(now))
  latest = begun.last() else fail Problem("no round has begun yet. Choose one with --round")
  waiting = begun.filter(round => round.groups.any(group => group.attendance is :unknown))
  history.choose_among(waiting, otherwise: latest)
}

// Refuses a round that was guessed, if a named person's chat suggests that another round is meant.
fn check_guess(round: Round, later: [Round], named: [Id], now: Moment) {
  claim if succeeds {
    every id in named {
      if round.group_of(id) is some(group) { group.time <= now }
    }
  }

  has_later_begun = later.any(other => other.has_begun(now))
  for id in named {
    group = round.group_of(id) else continue

    // This is likelier to be a late correction to an earlier round.
    if group.time > now {
      fail Problem(
        "{id}'s chat in the round of {round.period.first} hasn't begun. "
          + "Choose the round with --round"
      )
    }

    // This may be meant for the later round, and would overwrite what's on record for this one.
    if has_later_begun and group.attendance is not :unknown {
      fail Problem(
        "{id}'s chat in the round of {round.period.first} has its attendance, and a later round "
          + "has begun. Choose one with --round"
      )
    }
  }
}

// Returns the positions of the groups that these people are in.
pub fn groups_of(round: Round, ids: [Id]) -> List<Size> {
  claim if succeeds {
    every at in result {
      at < round.groups.size and any id in ids { round.group_of(id) == round.groups[at] }
    }
  }

  ids.map(id => round.position_of_group(id))
}

// Returns the positions of the groups whose chats are overdue.
pub fn overdue_groups(round: Round, now: Moment) -> List<Size> {
  claim every at in result { at < round.groups.size and round.groups[at].time <= now }

  var overdue = List<Size>()
  for at, group in round.groups {
    if group.is_overdue(now) { overdue.push(at) }
  }

  overdue
}

pub fn record(edit round: Round, chosen: [Size], outcome: Outcome, absent: [Id]) {
  // A chat that's said to be missed, or someone who's said to be absent, is never put down as met.
  claim if succeeds {
    every at in chosen {
      if round.groups[at].attendance is :met(came) {
        outcome is :met and every id in came { not absent.has(id) }
      }
    }
  }

  // No other chat is touched.
  claim every at, was in old round.groups { chosen.has(at) or round.groups.get(at) == was }

  for id in absent {
    if not chosen.any(at => round.groups[at].members.has(id)) {
      fail Problem("{id} isn't in any of those groups")
    }
  }

  for at in chosen {
    round.groups[at].attendance = attendance_of(round.groups[at].members, outcome, absent)
  }
}

fn attendance_of(members: Members, outcome: Outcome, absent: [Id]) -> Attendance {
  // Nobody is put down as having met unless their group did, and they were there.
  claim if result is :met(came) {
    outcome is :met and every id in came { members.has(id) and not absent.has(id) }
  }

  // A chat counts for all who came, as long as two did.
  claim if outcome is :met and members.count(id => not absent.has(id)) >= 2 {
    result is :met(came) and every id in members { absent.has(id) or came.has(id) }
  }

  match outcome {
    :met => if Members.of(members.filter(id => not absent.has(id))) is some(came) {
      :met(came)
    } else {
      :missed
    }
    :missed => :missed
    :unknown => :unknown
  }
}
