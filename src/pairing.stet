// Pairs as many people as possible, by Edmonds's blossom algorithm.
//
// Someone without a partner takes another's, who then takes another's, and so on, until the chain
// reaches a second person who has none. The graph library's matching can't start from given pairs,
// or say who could give way to whom, and trios and turns at sitting out need both.
import ./pool { Cost, Pool }

// Searches pass over those who are `settled`.
pub type Pairing { pub readonly partners: List<Size?>, settled: List<Bool> }

// The chains that start at one person, the root.
pub type Chains {
  // The root, and everyone whom a chain could leave without a partner in the root's place.
  pub readonly spare: List<Size>,
  is_spare: List<Bool>,
  previous: List<Size?>,  // Who would take each person as their new partner.
  bases: List<Size>,      // An odd ring, or blossom, acts as one person, which is its base.
  end: Size? = none,      // Someone without a partner whom a chain has reached.
}

// Builds pairs from the best suited up, so a worse pair is only tried once the better run out.
pub fn pair_up(people: Pool) -> Pairing {
  var pairing = Pairing {
    partners: List.filled(people.size(), none),
    settled: List.filled(people.size(), false),
  }

  for limit in pool.cost_limits {
    for root in 0..people.size() {
      if pairing.partners[root] is not none { continue }
      chains = pairing.search(people, root, limit)
      if chains.end is some(end) {
        pairing.shift(chains, end)
      } else {
        // No later chain under this limit can get through these people, so it needn't try.
        for person in chains.spare { pairing.settle_with_partner(person) }
      }
    }

    pairing.settled = List.filled(people.size(), false)
  }

  pairing
}

fn Pairing.settle_with_partner(edit self, person: Size) {
  @settled[person] = true
  if @partners[person] is some(partner) { @settled[partner] = true }
}

pub fn Pairing.pairs(self) -> List<List<Size>> {
  var pairs = List<List<Size>>()
  for person, partner in @partners {
    if partner is some(other) and person < other { pairs.push([person, other]) }
  }

  pairs
}

pub fn Pairing.is_left_over(self, person: Size) -> Bool {
  @partners[person] is none and not @settled[person]
}

// Follows chains from a root who has no partner, through pairs that cost at most `limit`.
pub fn Pairing.search(self, people: Pool, root: Size, limit: Cost) -> Chains {
  var chains = Chains {
    spare: [],
    is_spare: List.filled(people.size(), false),
    previous: List.filled(people.size(), none),
    bases: List.filled_by(people.size(), person => person),
  }

  chains.add_spare(root)
  var next = 0
  while chains.spare.get(next) is some(person) {
    next += 1

    // Looking for an end first saves merging rings, which is slow when most pairs are possible.
    for other in 0..people.size() {
      if other != root and @is_left_over(other) and people.cost(person, other) <= limit {
        chains.previous[other] = person
        chains.end = other
        return chains
      }
    }

    for other in 0..people.size() {
      if @settled[other] or people.cost(person, other) > limit { continue }
      if @partners[person] == other or chains.bases[person] == chains.bases[other] { continue }
      if chains.is_spare[other] {
        chains.merge_ring(self, person, other)
      } else if chains.previous[other] is none {
        chains.previous[other] = person
        chains.add_spare(@partner_of(other))
      }
    }
  }

  chains
}

fn Pairing.partner_of(self, person: Size) -> Size {
  @partners[person] else panic("everyone inside a chain has a partner")
}

// Gives everyone on the chain from `end` back to the root their new partner.
fn Pairing.shift(edit self, chains: Chains, end: Size) {
  var next: Size? = end
  while next is some(person) {
    taker = chains.taker_of(person)
    next = @partners[taker]
    @partners[person] = taker
    @partners[taker] = person
  }
}

// Shifts partners along a chain, so that the root has one and this spare person doesn't.
pub fn Pairing.leave_out(edit self, chains: Chains, person: Size) {
  if @partners[person].take() is some(partner) { @shift(chains, partner) }
}

// Returns the pairing of everyone else once three spare people are taken out, or none if that would
// leave someone without a partner. No chain from the root may have an end.
pub fn Pairing.without_trio(self, people: Pool, chains: Chains, trio: [Size]) -> Pairing? {
  var rest = copy self
  rest.leave_out(chains, trio[0])
  var abandoned = List<Size>()
  for member in trio {
    rest.settled[member] = true
    if rest.partners[member].take() is some(partner) {
      rest.partners[partner] = none
      if not trio.has(partner) { abandoned.push(partner) }
    }
  }

  // There are two of them or none, and a chain from one can only end at the other.
  if abandoned.first() is some(root) {
    mending = rest.search(people, root, pool.any_cost)
    rest.shift(mending, try mending.end)
  }

  rest
}

fn Chains.taker_of(self, person: Size) -> Size {
  @previous[person] else panic("every chain leads back to the root")
}

fn Chains.add_spare(edit self, person: Size) {
  if not @is_spare[person] {
    @is_spare[person] = true
    @spare.push(person)
  }
}

// Returns the bases that the chain from this spare person to the root goes through.
fn Chains.bases_to_root(self, pairing: Pairing, person: Size) -> List<Size> {
  var path: List<Size> = [@bases[person]]
  while pairing.partners[path[path.size - 1]] is some(partner) {
    path.push(@bases[@taker_of(partner)])
  }

  path
}

// Two spare people who could pair close a ring of odd length. A chain can go round it either way,
// so all of its members are spare.
fn Chains.merge_ring(edit self, pairing: Pairing, a: Size, b: Size) {
  above_a = Set.of(@bases_to_root(pairing, a))
  base = @bases_to_root(pairing, b).first_where(base => above_a.has(base))
    else panic("both chains reach the root")

  var is_in_ring = List.filled(@bases.size, false)
  for (start, across) in [(a, b), (b, a)] {
    var person = start, taker = across
    while @bases[person] != base {
      partner = pairing.partner_of(person)
      is_in_ring[@bases[person]] = true
      is_in_ring[@bases[partner]] = true
      @previous[person] = taker
      taker = partner
      person = @taker_of(partner)
    }
  }

  for person in 0..@bases.size {
    if is_in_ring[@bases[person]] {
      @bases[person] = base
      @add_spare(person)
    }
  }
}
