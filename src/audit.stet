// The last word on a round, before it's saved or anyone is invited. It shares no code with the
// search for groups, so a mistake there stops the command, and reaches nobody.
import ./exclusions { Exclusions }
import ./free_time { FreeTime }
import ./reasons
import ./roster { Person, Roster }
import ./rounds { Group, Round }

pub fn approves(round: Round, people: Roster, exclusions: Exclusions, now: Moment) -> Bool {
  // Nobody who's available is forgotten, passed off as away, or booked twice.
  claim if result {
    every person in people.people {
      if person.is_available(round.period) and not round.dropped.has(person.id) {
        round.groups.sum(group => group.members.count(id => id == person.id))
            + round.unmatched.count(entry => entry.id == person.id)
          == 1
      }
    }
  }

  // Any group that may yet meet is free of exclusions, whatever its size.
  claim if result {
    every group in round.groups {
      every a in group.members {
        every b in group.members {
          if exclusions.forbids(a, b) { group.attendance is not :unknown }
        }
      }
    }
  }

  // Everyone who's invited is on the roster, and is at work for the whole chat.
  claim if result {
    every group in round.groups {
      if group.attendance is :unknown and group.time > now {
        every id in group.members {
          people.find(id) is some(person) and person.schedule.allows_chat(round.period, group.time)
        }
      }
    }
  }

  // Everyone who's unmatched is available, and the reason that's given for them is true.
  claim if result {
    every entry in round.unmatched { reasons.is_true(entry, round, people, exclusions, now) }
  }

  free = FreeTime(round, people, now)
  people.people.all(person => has_one_place(round, person))
    and round.unmatched.all(entry => reasons.holds(entry, free, exclusions))
    and round.groups.all(
      group => group.attendance is not :unknown or keeps_apart(group, exclusions)
    )
    and round.groups.all(
      group => not group.is_upcoming(now) or suits_everyone(group, round, people)
    )
}

fn has_one_place(round: Round, person: Person) -> Bool {
  places = round.groups.sum(group => group.members.count(id => id == person.id))
    + round.unmatched.count(entry => entry.id == person.id)
  if round.dropped.has(person.id) {
    places == 0
  } else if round.away.has(person.id) {
    places == 0 and not person.is_available(round.period)
  } else {
    places == 1
  }
}

fn keeps_apart(group: Group, exclusions: Exclusions) -> Bool {
  group.members.all(a => group.members.all(b => not exclusions.forbids(a, b)))
}

fn suits_everyone(group: Group, round: Round, people: Roster) -> Bool {
  group.members.all(id => {
    person = people.find(id) else return false
    person.schedule.shifts(round.period).any(shift => shift.has_chat_at(group.time))
  })
}
