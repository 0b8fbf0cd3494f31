// Plans a new round.
import random
import time
import ./exclusions { Exclusions }
import ./grouping
import ./pool { Pool }
import ./problem { Problem }
import ./roster { Person, Roster }
import ./rounds { Group, Reason, Round, Unmatched }
import ./schedule { Period, earliest_chat }
import ./swapping

// On a Monday, that's today.
pub fn coming_monday(now: Moment) -> time.Date {
  today = time.date(now)
  today.plus_days((8 - today.weekday()) % 7) else fail Problem("there are no Mondays left")
}

// Ties and times are drawn by lot, so that no name or weekday is always first. The lots depend only
// on the round, so the same files give the same plan.
pub fn lots_for(period: Period) -> random.Rng { random.new(period.first.day_number()) }

pub fn available(people: Roster, period: Period, edit lots: random.Rng) -> List<Person> {
  var found = people.people.filter(person => person.is_available(period))
  found.sort_by(person => person.id[..])
  lots.shuffle(edit found)
  found
}

pub fn plan(
  people: Roster,
  exclusions: Exclusions,
  earlier: [Round],
  first_day: time.Date,
  now: Moment,
) -> Round {
  claim if succeeds { result.dropped.is_empty() }

  period =
    schedule.round_from(first_day) else fail Problem("that round would end after the year 9999")
  if period.last < time.date(now) {
    fail Problem("the round of {first_day} would be over already")
  }

  if earlier.last() is some(latest) and first_day <= latest.period.last {
    fail Problem(
      "the round of {latest.period.first} runs to {latest.period.last}, so start after that"
    )
  }

  var lots = lots_for(period)
  candidates =
    Pool(available(people, period, edit lots), exclusions, earlier, period, earliest_chat(now))
  groups = best_groups(candidates)
  placed = Set.of(groups.flat_map(members => members))
  Round {
    period,
    groups: groups
      .map(members => arrange(candidates, members, edit lots))
      .sorted_by(group => group.time),
    unmatched: explain(candidates, candidates.everyone().filter(person => not placed.has(person))),
    away: people.people.filter(person => not person.is_available(period)).map(person => person.id),
  }
}

// Places as many people as it can, and then swaps until no swap would help.
fn best_groups(people: Pool) -> List<List<Size>> {
  var groups = grouping.build(people)
  swapping.improve(people, edit groups)
  swapping.use_substitutes(people, edit groups)
  groups
}

// Picks a time for people who can meet.
pub fn arrange(people: Pool, members: [Size], edit lots: random.Rng) -> Group {
  Group {
    members: members.map(member => people.people[member].id).sorted(),
    time: lots.choice(schedule.chat_times(people.shared_time(members))) else panic("they can meet"),
  }
}

pub fn explain(people: Pool, left_over: [Size]) -> List<Unmatched> {
  left_over
    .map(person => Unmatched { id: people.people[person].id, reason: reason_for(people, person) })
    .sorted_by(entry => entry.id[..])
}

fn reason_for(people: Pool, person: Size) -> Reason {
  others = people.everyone().filter(other => other != person)
  if others.is_empty() { return :alone }
  if others.any(other => people.can_pair(person, other)) { return :no_place }
  if others.any(other => people.share_time(person, other)) { :excluded } else { :no_shared_hours }
}
