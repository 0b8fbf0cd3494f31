import ./grouping
import ./helpers { met, pool_of, random_pool, round_of, rows }

fn improved(people: Pool, take groups: List<Lineup>) -> List<Lineup> {
  improve(people, edit groups)
  groups.map(group => group.sorted()).sorted()
}

test "when everyone has met, the longest separated meet again" {
  people = pool_of(rows("a b c d"), earlier: [
    round_of("2027-04-26", [met("a d"), met("b c")]),
    round_of("2027-05-10", [met("a c"), met("b d")]),
    round_of("2027-05-24", [met("a b"), met("c d")]),
  ])

  expect improved(people, [[0, 1], [2, 3]]) == [[0, 3], [1, 2]]
}

test "a swap that would break an exclusion isn't made" {
  people =
    pool_of(rows("a b c d"), "a,c\na,d\n", [round_of("2027-05-24", [met("a b"), met("c d")])])
  expect improved(people, [[0, 1], [2, 3]]) == [[0, 1], [2, 3]]
}

test "a trio's third member moves to a pair of strangers" {
  people =
    pool_of(rows("a b c d e"), "a,d\na,e\nb,d\nb,e\n", [round_of("2027-05-24", [met("a c")])])
  expect improved(people, [[0, 1, 2], [3, 4]]) == [[0, 1], [2, 3, 4]]
}

fn total(people: Pool, groups: [Lineup]) -> Int { groups.sum(group => people.group_cost(group)) }

test "swapping keeps everyone in a group that can meet, and leaves no swap that would help" {
  for seed in 0..500 {
    people = random_pool(seed)
    built = grouping.build(people)
    groups = improved(people, built)
    placed = groups.flat_map(group => group)
    expect placed.sorted() == built.flat_map(group => group).sorted()
    expect groups.all(group => 2 <= group.size <= 3 and people.can_meet(group))
    expect total(people, groups) <= total(people, built)
    for a in placed {
      for b in placed {
        swapped =
          groups.map(group => group.map(x => if x == a { b } else if x == b { a } else { x }))
        if swapped.all(group => people.can_meet(group)) {
          expect total(people, swapped) >= total(people, groups)
        }
      }
    }
  }
}
