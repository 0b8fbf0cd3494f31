// Puts as many people as possible in groups, with as few trios as that takes.
import ./pairing { Chains, Pairing }
import ./pool { Pool, any_cost }

// Returns the groups' members. Where someone has to sit out, it's whoever has least priority.
pub fn build(people: Pool) -> List<List<Size>> {
  var pairs = pairing.pair_up(people), trios = List<List<Size>>()
  for person in left_over(people, pairs) {
    chains = pairs.search(people, person, any_cost)
    if find_trio(people, pairs, chains) is some((trio, rest)) {
      trios.push(trio)
      pairs = rest
    }
  }

  for person in left_over(people, pairs) {
    chains = pairs.search(people, person, any_cost)
    next_in_turn =
      chains.spare.min_by(spare => people.people[spare].priority) else panic("the root is spare")
    pairs.leave_out(chains, next_in_turn)
  }

  pairs.pairs() + trios
}

fn left_over(people: Pool, pairs: Pairing) -> List<Size> {
  people.everyone().filter(person => pairs.is_left_over(person))
}

// Returns a trio that gives the root of the chains a place, and the pairs that then remain.
fn find_trio(people: Pool, pairs: Pairing, chains: Chains) -> (List<Size>, Pairing)? {
  // Joining a pair as it stands keeps all the other pairs, so that comes first.
  joined = pairs.pairs().map(pair => [chains.spare[0]] + pair).filter(trio => people.can_meet(trio))
  if joined.min_by(trio => people.group_cost(trio)) is some(trio) {
    return (trio, pairs.without_trio(people, chains, trio) else panic("it abandons nobody"))
  }

  for first, a in chains.spare {
    neighbors = chains.spare[first + 1..].filter(other => people.can_pair(a, other))
    for second, b in neighbors {
      for c in neighbors[second + 1..] {
        trio: List<Size> = [a, b, c]
        if not people.can_meet(trio) { continue }
        if pairs.without_trio(people, chains, trio) is some(rest) { return (trio, rest) }
      }
    }
  }

  none
}
