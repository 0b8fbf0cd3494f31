import ./helpers { pool_of, random_pool, round_of, row, rows }

fn sorted(groups: [List<Size>]) -> List<List<Size>> { groups.map(group => group.sorted()).sorted() }

test "an odd number makes one trio" {
  expect build(pool_of(rows("a b c d e f g"))).map(group => group.size) == [2, 2, 3]
  expect build(pool_of(rows(each("", "a")))).is_empty()
}

test "two odd offices that share no time have a trio each" {
  night = rows("x y z", hours: "20:00-04:00")
  expect sorted(build(pool_of(rows("a b c") + night))) == [[0, 1, 2], [3, 4, 5]]
}

test "pairs are rearranged if the one left over can join none of them" {
  people = pool_of(rows("a b c d e"), "e,a\ne,b\ne,c\nd,a\nd,b\n")
  expect sorted(build(people)) == [[0, 1, 2], [3, 4]]
}

test "two people who can't meet take turns at sitting out" {
  (sat_out, number) = each(("a", 0), ("b", 1))
  people = pool_of(rows("a b c"), "a,b\n", [round_of("2027-05-24", [], sat_out)])
  expect sorted(build(people)) == [[number, 2]]
}

// Less is better: how many sit out, how much priority they have, and how many trios there are.
type Score = (Int, Int, Int)

// Tries every way to group these people.
fn best_score(people: Pool, waiting: [Size]) -> Score {
  first = waiting.first() else return (0, 0, 0)
  others = waiting[1..]
  alone = best_score(people, others)
  var best = (alone.0 + 1, alone.1 + people.people[first].priority, alone.2)
  for at, second in others {
    if not people.can_meet([first, second]) { continue }
    best = min(best, best_score(people, others.filter(other => other != second)))
    for third in others[at + 1..] {
      if not people.can_meet([first, second, third]) { continue }
      rest = best_score(people, others.filter(other => other != second and other != third))
      best = min(best, (rest.0, rest.1, rest.2 + 1))
    }
  }

  best
}

test "no grouping places more people, takes fairer turns or needs fewer trios" {
  set_time_limit(120s)
  for seed in 0..1500 {
    people = random_pool(seed)
    everyone = people.everyone()
    groups = build(people)
    placed = groups.flat_map(group => group)
    expect groups.all(group => people.can_meet(group)) and Set.of(placed).size == placed.size

    out = everyone.filter(person => not placed.has(person))
    turns = out.sum(person => people.people[person].priority)
    expect (out.size, turns, groups.count(group => group.size == 3)) == best_score(people, everyone)
  }
}
