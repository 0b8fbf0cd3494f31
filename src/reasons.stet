// What each reason on the unmatched list means, and the audit's check that it's true.
import ./exclusions { Exclusions }
import ./free_time { FreeTime, have_time, takes_part }
import ./roster { Id, Roster }
import ./rounds { Group, Round, Unmatched }
import ./schedule

// A pair can take a third until its notice runs out, if all three may meet and have time to.
spec fn can_take(
  group: Group,
  id: Id,
  round: Round,
  people: Roster,
  exclusions: Exclusions,
  now: Moment,
) -> Bool {
  group.members.size == 2
    and group.attendance is :unknown
    and group.time >= schedule.earliest_chat(now)
    and every member in group.members { not exclusions.forbids(id, member) }
    and have_time([id, group.members[0], group.members[1]], round, people, now)
}

spec fn shares_hours(id: Id, other: Id, round: Round, people: Roster, now: Moment) -> Bool {
  other != id and have_time([id, other], round, people, now)
}

pub spec fn is_true(
  entry: Unmatched,
  round: Round,
  people: Roster,
  exclusions: Exclusions,
  now: Moment,
) -> Bool {
  id = entry.id
  has_company = any other in people.people {
    other.id != id and takes_part(other.id, round, people)
  }

  has_shared_hours = any other in people.people { shares_hours(id, other.id, round, people, now) }
  has_partner = any other in people.people {
    shares_hours(id, other.id, round, people, now) and not exclusions.forbids(id, other.id)
  }

  has_unmatched_partner = any other in round.unmatched {
    shares_hours(id, other.id, round, people, now) and not exclusions.forbids(id, other.id)
  }

  has_opening = any group in round.groups { can_take(group, id, round, people, exclusions, now) }

  takes_part(id, round, people) and match entry.reason {
    :alone => not has_company
    :no_shared_hours => has_company and not has_shared_hours
    :excluded => has_shared_hours and not has_partner
    :no_place => has_partner and not has_unmatched_partner and not has_opening
  }
}

pub fn holds(entry: Unmatched, free: FreeTime, exclusions: Exclusions) -> Bool {
  claim result == is_true(entry, free.round, free.people, exclusions, free.now)

  id = entry.id
  everyone = free.people.people
  free.has(id) and match entry.reason {
    :alone => not has_company(id, free)
    :no_shared_hours => has_company(id, free) and not has_shared_hours(id, free)
    :excluded => has_shared_hours(id, free)
      and not everyone.any(other => could_pair(id, other.id, free, exclusions))
    :no_place => everyone.any(other => could_pair(id, other.id, free, exclusions))
      and not free.round.unmatched.any(other => could_pair(id, other.id, free, exclusions))
      and not free.round.groups.any(group => could_join(id, group, free, exclusions))
  }
}

fn has_company(id: Id, free: FreeTime) -> Bool {
  free.people.people.any(other => other.id != id and free.has(other.id))
}

// Late in a round nobody has time left, and the first test then saves comparing every two people.
fn has_shared_hours(id: Id, free: FreeTime) -> Bool {
  free.is_shared(id, id)
    and free.people.people.any(other => other.id != id and free.is_shared(id, other.id))
}

fn could_pair(id: Id, other: Id, free: FreeTime, exclusions: Exclusions) -> Bool {
  other != id and free.is_shared(id, other) and not exclusions.forbids(id, other)
}

fn could_join(id: Id, group: Group, free: FreeTime, exclusions: Exclusions) -> Bool {
  claim result == can_take(group, id, free.round, free.people, exclusions, free.now)

  [a, b] = group.members else return false
  group.attendance is :unknown
    and group.time >= schedule.earliest_chat(free.now)
    and free.is_shared_by_trio(id, a, b)
    and not (exclusions.forbids(id, a) or exclusions.forbids(id, b))
}
