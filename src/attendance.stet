// Records which chats happened.
import time
import ./problem { Problem }
import ./roster { Id }
import ./rounds { Attendance, History, Members, Round }

pub type Outcome = met | missed | unknown

// Returns the position of the round that's waiting for its attendance, or else of the latest to
// have begun. It won't guess between two, since on a new round's first day it's often the old one.
// Nor will it correct an old round's record of someone who's named, as the latest may be meant,
// or take a chat of theirs that hasn't begun, as an earlier one may be.
pub fn choose_round(history: History, day: time.Date?, now: Moment, named: [Id] = []) -> Size {
  claim if succeeds and day is none {
    every id in named {
      if history.rounds[result].group_of(id) is some(group) { group.time <= now }
    }
  }

  if day is not none or history.rounds.is_empty() { return history.choose(day) }
  begun = history.rounds.filter(round => round.has_begun(now))
  latest = begun.last() else fail Problem("no round has begun yet. Choose one with --round")
  waiting = begun.filter(round => round.groups.any(group => group.attendance is :unknown))
  chosen = history.choose_among(waiting, otherwise: latest)
  round = history.rounds[chosen]
  for id in named {
    group = round.group_of(id) else continue
    if group.time > now {
      fail Problem(
        "{id}'s chat in the round of {round.period.first} hasn't begun. "
          + "Choose the round with --round"
      )
    }

    if round.period != latest.period and group.attendance is not :unknown {
      fail Problem(
        "{id}'s chat in the round of {round.period.first} has its attendance, and a later round "
          + "has begun. Choose one with --round"
      )
    }
  }

  chosen
}

// Returns the positions of the groups that these people are in.
pub fn groups_of(round: Round, ids: [Id]) -> List<Size> {
  claim if succeeds {
    every at in result {
      at < round.groups.size and any id in ids { round.group_of(id) == round.groups[at] }
    }
  }

  ids.map(id => round.position_of_group(id))
}

// Returns the positions of the groups whose time has come, and that have no attendance yet.
pub fn overdue_groups(round: Round, now: Moment) -> List<Size> {
  claim every at in result { at < round.groups.size and round.groups[at].time <= now }

  var overdue = List<Size>()
  for at, group in round.groups {
    if group.attendance is :unknown and group.time <= now { overdue.push(at) }
  }

  overdue
}

pub fn record(edit round: Round, chosen: [Size], outcome: Outcome, absent: [Id]) {
  // A chat that's said to be missed, or someone who's said to be absent, is never put down as met.
  claim if succeeds {
    every at in chosen {
      if round.groups[at].attendance is :met(came) {
        outcome is :met and every id in came { not absent.has(id) }
      }
    }
  }

  // No other chat is touched.
  claim every at, was in old round.groups { chosen.has(at) or round.groups.get(at) == was }

  for id in absent {
    if not chosen.any(at => round.groups[at].members.has(id)) {
      fail Problem("{id} isn't in any of those groups")
    }
  }

  for at in chosen {
    round.groups[at].attendance = attendance_of(round.groups[at].members, outcome, absent)
  }
}

fn attendance_of(members: Members, outcome: Outcome, absent: [Id]) -> Attendance {
  // Nobody is put down as having met unless their group did, and they were there.
  claim if result is :met(came) {
    outcome is :met and every id in came { members.has(id) and not absent.has(id) }
  }

  // A chat counts for all who came, as long as two did.
  claim if outcome is :met and members.count(id => not absent.has(id)) >= 2 {
    result is :met(came) and every id in members { absent.has(id) or came.has(id) }
  }

  match outcome {
    :met => if Members.of(members.filter(id => not absent.has(id))) is some(came) {
      :met(came)
    } else {
      :missed
    }
    :missed => :missed
    :unknown => :unknown
  }
}
