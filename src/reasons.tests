import ./helpers { at, exclusions_of, group, ids, met, roster_of, round_of, row, rows }
import ./rounds { Reason }

// Returns the reasons that would be true of x. It's the round's second day unless a test says so.
fn true_reasons(
  lines: Str,
  groups: [Group] = [],
  unmatched: Str = "x",
  excluded: Str = "",
  dropped: Str = "",
  now: Str = "2027-01-12T09:00",
) -> List<Reason> {
  people = roster_of(lines)
  round = Round { ..round_of("2027-01-11", groups, unmatched), dropped: ids(dropped) }
  free = FreeTime(round, people, at(now))
  Reason.all.filter(
    reason => holds(Unmatched { id: "x", reason }, free, exclusions_of(excluded, people))
  )
}

test "those who are away or have dropped out are no company, and need no reason" {
  expect true_reasons(rows("x a") + row("b", away: "yes"), dropped: "a") == [:alone]
  expect true_reasons(rows("x"), dropped: "x").is_empty()
  expect true_reasons(row("x", away: "yes")).is_empty()
}

test "hours are only shared if a whole chat fits in them, with an hour's notice" {
  (lines, groups) = (rows("x a b"), [met("a b")])
  expect true_reasons(row("x", hours: "16:31-20:00") + rows("a b"), groups) == [:no_shared_hours]
  expect true_reasons(lines, groups, now: "2027-01-22T15:30") == [:no_place]
  expect true_reasons(lines, groups, now: "2027-01-22T15:31") == [:no_shared_hours]
}

test "exclusions are the reason only if they rule out everyone who shares the hours" {
  (lines, groups) = (rows("x a b") + row("night", hours: "20:00-23:00"), [group("a b")])
  expect true_reasons(lines, groups, "x night", excluded: "x,a\nb,x\n") == [:excluded]
  expect true_reasons(lines, groups, "x night", excluded: "x,a\n") == [:no_place]
}

test "no reason is true of someone who could have a partner, or join a pair" {
  expect true_reasons(rows("x a"), unmatched: "x a").is_empty()
  expect true_reasons(rows("x a b"), [group("a b", time: "2027-01-12T10:00")]).is_empty()
}

test "a trio has no place, and nor has a pair that's about to meet or has no time for a third" {
  expect true_reasons(rows("x a b c"), [group("a b c")]) == [:no_place]
  expect true_reasons(rows("x a b"), [group("a b", time: "2027-01-12T09:30")]) == [:no_place]

  lines = row("x", days: "mon tue") + row("a", days: "tue wed") + row("b", days: "wed mon")
  expect true_reasons(lines, [group("a b")]) == [:no_place]
}
