import ./helpers { group, met, pool_of, round_of, row, rows }

test "strangers come first, then the long separated, then teammates, then a recent partner" {
  pool = pool_of(
    row("me", "Sales") + rows("new missed unsure old") + row("mate", " SALES") + row("recent"),
    earlier: [
      round_of("2026-06-01", [met("me old"), met("gone new")]),
      round_of("2027-04-26", [group("me unsure")]),
      round_of("2027-05-10", [met("recent me")]),
      round_of("2027-05-24", [group("me missed", :missed)]),
    ],
  )

  expect pool.cost(0, 1) == 0 and pool.cost(0, 2) == 0
  for other in 2..6 { expect pool.cost(0, other) < pool.cost(0, other + 1) }
  for other in 0..7 { expect pool.cost(0, other) == pool.cost(other, 0) }
  expect pool.cost(1, 2) == 0  // Neither has a team.
}

test "an exclusion rules out a pair, and any trio that it's in" {
  pool = pool_of(rows("a b c d"), "c,a\n")
  expect not pool.can_pair(0, 2) and not pool.can_pair(2, 0) and not pool.can_meet([0, 1, 2])
  expect pool.can_meet([0, 1, 3])
}

test "a trio needs a time that suits all three" {
  pool = pool_of(row("a", days: "mon tue") + row("b", days: "tue wed") + row("c", days: "wed mon"))
  expect pool.can_meet([0, 1]) and pool.can_meet([1, 2]) and pool.can_meet([0, 2])
  expect not pool.can_meet([0, 1, 2])
}
