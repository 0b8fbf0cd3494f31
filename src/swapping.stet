// Improves groups by exchanging people between them, or with those who sit out.
import ./pool { Pool }

// A group's members, by their numbers in the pool.
type Lineup = List<Size>

// Makes exchanges until none is left that lowers the total cost. Each one does, so this ends.
pub fn improve(people: Pool, edit groups: List<Lineup>) {
  var costs = groups.map(group => people.group_cost(group)), has_changed = true
  while has_changed {
    has_changed = false
    for a in 0..groups.size {
      for b in 0..groups.size {
        if a == b or costs[a] == 0 { continue }
        (ours, theirs) = exchange(people, groups[a], groups[b], costs[a] + costs[b]) else continue
        costs[a] = people.group_cost(ours)
        costs[b] = people.group_cost(theirs)
        groups[a] = ours
        groups[b] = theirs
        has_changed = true
      }
    }
  }
}

// Goes on from `improve`, until no swap with someone who sits out lowers the total cost either.
pub fn use_substitutes(people: Pool, edit groups: List<Lineup>) {
  placed = Set.of(groups.flat_map(members => members))
  var sitting_out = people.everyone().filter(person => not placed.has(person))
  while substitute(people, edit groups, edit sitting_out) { improve(people, edit groups) }
}

// Gives a place to each person who suits its group better than its holder does, and says whether
// there were any. The two need equal priority, so that the turns at sitting out stay fair.
fn substitute(people: Pool, edit groups: List<Lineup>, edit sitting_out: List<Size>) -> Bool {
  var has_changed = false
  for edit group in groups {
    for at in 0..group.size {
      for edit incoming in sitting_out {
        outgoing = group[at]
        if people.people[incoming].priority == people.people[outgoing].priority
            and cost_beside(people, incoming, group, outgoing)
              < cost_beside(people, outgoing, group, outgoing)
            and people.can_meet(group.filter(member => member != outgoing) + [incoming]) {
          swap(edit group[at], edit incoming)
          has_changed = true
        }
      }
    }
  }

  has_changed
}

// Returns the two groups after a swap, or after a trio's member moves to a pair, if there's one
// that costs less than they do now.
fn exchange(people: Pool, ours: [Size], theirs: [Size], cost: Int) -> (Lineup, Lineup)? {
  for at, outgoing in ours {
    for their_at, incoming in theirs {
      change = cost_beside(people, incoming, ours, outgoing)
        + cost_beside(people, outgoing, theirs, incoming)
        - cost_beside(people, outgoing, ours, outgoing)
        - cost_beside(people, incoming, theirs, incoming)
      if change >= 0 { continue }
      var new_ours = copy ours, new_theirs = copy theirs
      swap(edit new_ours[at], edit new_theirs[their_at])
      if people.can_meet(new_ours) and people.can_meet(new_theirs) { return (new_ours, new_theirs) }
    }

    if ours.size > theirs.size {
      pair = ours.filter(member => member != outgoing)
      trio = theirs + [outgoing]
      if people.group_cost(pair) + people.group_cost(trio) < cost and people.can_meet(trio) {
        return (pair, trio)
      }
    }
  }

  none
}

// Returns what it costs to put a person with a group, in the place of one of its members.
fn cost_beside(people: Pool, person: Size, group: [Size], replaced: Size) -> Int {
  group.sum(member => if member == replaced { 0 } else { Int(people.cost(person, member)) })
}
