// What earlier rounds say about who has met and who sat out.
import time
import ./rounds { Group, Round }

pub type Pair = (Text, Text)

spec fn are_two_of(people: [Text], pair: Pair) -> Bool {
  pair.0 != pair.1 and people.has(pair.0) and people.has(pair.1)
}

spec fn met_in(round: Round, pair: Pair) -> Bool {
  any group in round.groups {
    group.attendance is :met(present) and are_two_of(present, pair)
  }
}

// Returns each two of these people, both ways round.
fn pairs_among(people: [Text]) -> List<Pair> {
  claim every pair: Pair { result.has(pair) == are_two_of(people, pair) }

  var pairs = List<Pair>()
  for a in people {
    for b in people {
      if a != b { pairs.push((a, b)) }
    }
  }

  pairs
}

fn pairs_who_met(round: Round) -> List<Pair> {
  claim every pair: Pair { result.has(pair) == met_in(round, pair) }

  var pairs = List<Pair>()
  for group in round.groups {
    if group.attendance is :met(present) { pairs.append(pairs_among(present)) }
  }

  pairs
}

// Returns the first day of the latest round in which each two people met, both ways round.
pub fn last_meetings(earlier: [Round]) -> Map<Pair, time.Date> {
  // Two people only count as having met if both came to one meeting.
  claim every pair, day in result {
    any round in earlier { round.period.first == day and met_in(round, pair) }
  }

  // No meeting is forgotten, or hidden by an older one.
  claim every round in earlier {
    every pair: Pair {
      if met_in(round, pair) { has_met_since(result, pair, round.period.first) }
    }
  }

  var latest = Map<Pair, time.Date>()
  for done, round in earlier {
    invariant every past in earlier[..done] {
      every pair: Pair {
        if met_in(past, pair) { has_met_since(latest, pair, past.period.first) }
      }
    }

    note_meetings(edit latest, pairs_who_met(round), round.period.first)
  }

  latest
}

spec fn has_met_since(latest: Map<Pair, time.Date>, pair: Pair, since: time.Date) -> Bool {
  latest.get(pair) is some(day) and day >= since
}

fn note_meetings(edit latest: Map<Pair, time.Date>, pairs: [Pair], day: time.Date) {
  claim every pair in pairs { has_met_since(latest, pair, day) }
  claim every pair, known in old latest { has_met_since(latest, pair, known) }
  claim every pair, known in latest {
    (old latest).get(pair) == known or (known == day and pairs.has(pair))
  }

  for pair in pairs {
    if latest.get(pair) is some(known) and known >= day { continue }
    latest[pair] = day
  }
}

// Returns those who were invited together, but whose attendance was never taken.
pub fn unconfirmed_pairs(earlier: [Round]) -> Set<Pair> {
  var pairs = Set<Pair>()
  for round in earlier {
    for group in round.groups {
      if group.attendance is :unknown { pairs.extend(pairs_among(group.members)) }
    }
  }

  pairs
}

// Ranks those who have ever sat out, from 1 up. Whoever did so more recently ranks higher, and a
// tie goes by the time before that, so that a long wait can't go on for ever.
pub fn priorities(earlier: [Round]) -> Map<Text, Int> {
  var sat_out = Map<Text, List<Int>>()
  for number, round in reverse earlier {
    for person in round.unmatched { sat_out.get_or_insert(person.id, []).push(number) }
  }

  ranked = sat_out.values().sorted()
  var ranks = Map<Text, Int>()
  for id, numbers in sat_out {
    ranks[id] = 1 + ranked.partition_point(other => other < numbers)
  }

  ranks
}
