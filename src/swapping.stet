// Improves groups by exchanging people between them, or with those who sit out.
import ./pool { Pool }

type Group = List<Size>

// Makes exchanges until none is left that lowers the total cost. Each one does, so this ends.
pub fn improve(people: Pool, edit groups: List<Group>) {
  var costs = groups.map(group => people.group_cost(group)), has_changed = true
  while has_changed {
    has_changed = false
    for a in 0..groups.size {
      for b in 0..groups.size {
        if a == b or costs[a] == 0 { continue }
        (ours, theirs) = exchange(people, groups[a], groups[b], costs[a] + costs[b]) else continue
        costs[a] = people.group_cost(ours)
        costs[b] = people.group_cost(theirs)
        groups[a] = ours
        groups[b] = theirs
        has_changed = true
      }
    }
  }
}

// Goes on from `improve`, until no swap with someone who sits out lowers the total cost either.
pub fn use_substitutes(people: Pool, edit groups: List<Group>) {
  placed = Set.of(groups.flat_map(members => members))
  var sitting_out = people.everyone().filter(person => not placed.has(person))
  while substitute(people, edit groups, edit sitting_out) { improve(people, edit groups) }
}

// Gives a place to each person who suits its group better than its holder does, and says whether
// there were any. The two need equal priority, so that the turns at sitting out stay fair.
fn substitute(people: Pool, edit groups: List<Group>, edit sitting_out: List<Size>) -> Bool {
  var has_changed = false
  for edit group in groups {
    for at in 0..group.size {
      for edit joiner in sitting_out {
        leaver = group[at]
        if people.people[joiner].priority == people.people[leaver].priority
            and cost_beside(people, joiner, group, leaver)
              < cost_beside(people, leaver, group, leaver)
            and people.can_meet(group.filter(member => member != leaver) + [joiner]) {
          swap(edit group[at], edit joiner)
          has_changed = true
        }
      }
    }
  }

  has_changed
}

// Returns the two groups after a swap, or after a trio's member moves to a pair, if there's one
// that costs less than they do now.
fn exchange(people: Pool, ours: [Size], theirs: [Size], cost: Int) -> (Group, Group)? {
  for at, leaver in ours {
    for their_at, joiner in theirs {
      change = cost_beside(people, joiner, ours, leaver)
        + cost_beside(people, leaver, theirs, joiner)
        - cost_beside(people, leaver, ours, leaver)
        - cost_beside(people, joiner, theirs, joiner)
      if change >= 0 { continue }
      var new_ours = copy ours, new_theirs = copy theirs
      swap(edit new_ours[at], edit new_theirs[their_at])
      if people.can_meet(new_ours) and people.can_meet(new_theirs) { return (new_ours, new_theirs) }
    }

    if ours.size > theirs.size {
      pair = ours.filter(member => member != leaver)
      trio = theirs + [leaver]
      if people.group_cost(pair) + people.group_cost(trio) < cost and people.can_meet(trio) {
        return (pair, trio)
      }
    }
  }

  none
}

// Returns what it costs to put a person with a group, in the place of one of its members.
fn cost_beside(people: Pool, person: Size, group: [Size], replaced: Size) -> Int {
  group.sum(member => if member == replaced { 0 } else { Int(people.cost(person, member)) })
}
