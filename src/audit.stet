// The last word on a round, before it's saved or anyone is invited. It doesn't rely on the
// search for groups, so a mistake there stops the command, and reaches nobody.
import ./exclusions { Exclusions }
import ./free_time { FreeTime, have_time, is_free }
import ./reasons
import ./roster { Id, Person, Roster }
import ./rounds { Group, Round }
import ./schedule { Period }

pub fn approves(round: Round, people: Roster, exclusions: Exclusions, now: Moment) -> Bool {
  // Nobody who's available is forgotten, passed off as away, or booked twice.
  claim if result {
    every person in people.people {
      if person.is_available(round.period) and not round.dropped.has(person.id) {
        round.groups.sum(group => group.members.count(id => id == person.id))
            + round.unmatched.count(entry => entry.id == person.id)
          == 1
      }
    }
  }

  // Nobody on the roster who has dropped out is still in a group.
  claim if result {
    every person in people.people {
      if round.dropped.has(person.id) {
        round.groups.sum(group => group.members.count(id => id == person.id)) == 0
      }
    }
  }

  // Any group that may yet meet is free of exclusions, whatever its size.
  claim if result {
    every group in round.groups {
      every a in group.members {
        every b in group.members {
          if exclusions.forbids(a, b) { group.attendance is not :unknown }
        }
      }
    }
  }

  // Everyone who's invited is on the roster, and is at work for the whole chat.
  claim if result {
    every group in round.groups {
      if group.attendance is :unknown and group.time > now {
        every id in group.members {
          people.find(id) is some(person) and person.schedule.allows_chat(round.period, group.time)
        }
      }
    }
  }

  // Everyone who's unmatched is available, and the reason that's given for them is true.
  claim if result {
    every entry in round.unmatched { reasons.is_true(entry, round, people, exclusions, now) }
  }

  free = FreeTime(round, people, now)
  people.people.all(person => has_one_place(round, person))
    and round.unmatched.all(entry => reasons.holds(entry, free, exclusions))
    and round.groups.all(
      group => group.attendance is not :unknown or keeps_apart(group, exclusions)
    )
    and round.groups.all(
      group => not group.is_upcoming(now) or are_working(group.members, group.time, round, people)
    )
}

// A chat can go ahead if its members are all on the roster and at work then, on one of the round's
// days, and none avoids another.
pub spec fn can_meet_at(
  members: [Id],
  start: Moment,
  period: Period,
  people: Roster,
  exclusions: Exclusions,
) -> Bool {
  every id in members {
    people.find(id) is some(person)
      and person.schedule.allows_chat(period, start)
      and every other in members { not exclusions.forbids(id, other) }
  }
}

// Says whether each upcoming chat can go ahead, by today's roster and exclusions.
pub fn can_invite(round: Round, people: Roster, exclusions: Exclusions, now: Moment) -> Bool {
  claim result == every group in round.groups {
    if group.attendance is :unknown and group.time > now {
      can_meet_at(group.members, group.time, round.period, people, exclusions)
    }
  }

  round.groups.all(group => {
    not group.is_upcoming(now)
      or (keeps_apart(group, exclusions) and are_working(group.members, group.time, round, people))
  })
}

fn has_one_place(round: Round, person: Person) -> Bool {
  places = round.groups.sum(group => group.members.count(id => id == person.id))
    + round.unmatched.count(entry => entry.id == person.id)
  if round.dropped.has(person.id) {
    places == 0
  } else if round.away.has(person.id) {
    places == 0 and not person.is_available(round.period)
  } else {
    places == 1
  }
}

fn keeps_apart(group: Group, exclusions: Exclusions) -> Bool {
  group.members.all(a => group.members.all(b => not exclusions.forbids(a, b)))
}

fn are_working(members: [Id], start: Moment, round: Round, people: Roster) -> Bool {
  claim result == every id in members {
    people.find(id) is some(person) and person.schedule.allows_chat(round.period, start)
  }

  members.all(id => {
    person = people.find(id) else return false
    person.schedule.shifts(round.period).any(shift => shift.has_chat_at(start))
  })
}

// Two who had a chat at `start` may have met already, or can keep it, or have time for another.
spec fn can_still_meet(
  pair: [Id],
  start: Moment,
  round: Round,
  people: Roster,
  exclusions: Exclusions,
  now: Moment,
) -> Bool {
  [a, b] = pair else return false
  can_keep_time = is_free(a, start, round, people) and is_free(b, start, round, people)
  not (round.dropped.has(a) or round.dropped.has(b) or exclusions.forbids(a, b))
    and (start <= now or can_keep_time or have_time([a, b], round, people, now))
}

// Judges a round against the saved one that it's to replace.
pub fn approves_repair(
  before: Round,
  after: Round,
  people: Roster,
  exclusions: Exclusions,
  now: Moment,
) -> Bool {
  // A pair that can still meet is still a pair, so the next repair has to keep it too.
  claim if result {
    every was in before.groups {
      if was.pair() is some(pair)
          and can_still_meet(pair, was.time, after, people, exclusions, now) {
        any group in after.groups { group.pair() == pair }
      }
    }
  }

  // No attendance is lost or changed.
  claim if result {
    every was in before.groups { was.attendance is :unknown or after.groups.has(was) }
  }

  // A chat whose time has passed may have happened, so it stays as it was unless a member drops
  // out.
  claim if result {
    every was in before.groups {
      if was.time <= now and not after.groups.has(was) {
        any id in was.members { after.dropped.has(id) }
      }
    }
  }

  free = FreeTime(after, people, now)
  groups = Set.of(after.groups)
  pairs = Set.of(after.groups.filter_map(group => group.pair()))
  before.groups.all(was => was.attendance is :unknown or groups.has(was))
    and before.groups.all(
      was => was.time > now or groups.has(was) or was.members.any(id => after.dropped.has(id))
    )
    and before.groups.all(was => {
      pair = was.pair() else return true
      pairs.has(pair) or not must_keep(pair, was.time, free, exclusions)
    })
}

fn must_keep(pair: [Id], start: Moment, free: FreeTime, exclusions: Exclusions) -> Bool {
  claim result == can_still_meet(pair, start, free.round, free.people, exclusions, free.now)

  [a, b] = pair else return false
  if pair.any(id => free.round.dropped.has(id)) or exclusions.forbids(a, b) { return false }
  start <= free.now or are_working(pair, start, free.round, free.people) or free.is_shared(a, b)
}
