import graph
import ./helpers { pool_of, random_pool, row }

fn most_pairs(people: Pool, limit: Cost) -> Int {
  var edges = List<(Int, Int)>()
  for a in 0..people.size() {
    for b in 0..a {
      if people.cost(a, b) <= limit { edges.push((a, b)) }
    }
  }

  network = graph.Network.undirected(people.size(), edges) else panic("the edges are in range")
  network.maximum_matching().count(partner => partner is not none) / 2
}

test "a pair is split if that finds partners for two more" {
  people = pool_of(
    row("a", days: "mon tue")
      + row("b", days: "mon wed")
      + row("c", days: "tue")
      + row("d", days: "wed")
  )

  expect pair_up(people).pairs() == [[0, 2], [1, 3]]
}

test "it makes as many pairs as the graph library, and all of strangers if that's possible" {
  for seed in 0..2000 {
    people = random_pool(seed)
    pairs = pair_up(people).pairs()
    expect pairs.size == most_pairs(people, pool.any_cost)
    expect pairs.all(pair => people.can_meet(pair))
    expect Set.of(pairs.flat_map(pair => pair)).size == 2 * pairs.size
    if most_pairs(people, 0) == pairs.size {
      expect pairs.all(pair => people.group_cost(pair) == 0)
    }
  }
}
