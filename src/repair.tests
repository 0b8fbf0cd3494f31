import ./audit
import ./helpers {
  at, day, exclusions_of, group, ids, memberships, met, random_exclusions, random_rows, roster_of,
  round_of, row, rows,
}

// It's the round's second day, and a group meets on its second Wednesday unless a test says so.
fn repaired(
  lines: Str,
  groups: [Group],
  dropped: Str = "",
  excluded: Str = "",
  now: Str = "2027-01-12T09:00",
) -> Round {
  people = roster_of(lines)
  exclusions = exclusions_of(excluded, people)
  before = Round { ..round_of("2027-01-11", groups), dropped: ids(dropped) }
  after = repair(before, people, exclusions, [], at(now))
  expect audit.approves(after, people, exclusions, at(now))
  after
}

test "a trio that loses a member carries on as a pair, at the same time" {
  round = repaired(rows("a b c"), [group("a b c")], dropped: "b")
  expect round.groups == [group("a c")] and round.canceled == [ids("a b c")]
}

test "two who are stranded are paired, and nobody else is disturbed" {
  round = repaired(rows("a b c d e f"), [group("a b"), group("c d"), group("e f")], dropped: "a c")
  expect memberships(round) == ["b d", "e f"] and round.groups.has(group("e f"))
}

test "one who's stranded joins a pair, at a new time only if they need one" {
  groups = [group("a b"), group("c d")]
  round = repaired(rows("a b c d"), groups, dropped: "a")
  expect round.groups == [group("c d b")] and round.canceled == [ids("a b")]

  moved = repaired(rows("a c d") + row("b", days: "thu"), groups, dropped: "a")
  expect memberships(moved) == ["c d b"] and moved.groups[0].time != groups[1].time
}

test "one who's stranded takes a trio's last member, rather than make a second trio" {
  round =
    repaired(rows("a b c d e f g"), [group("a b"), group("d e c"), group("f g")], dropped: "a")
  expect memberships(round) == ["b c", "d e", "f g"]
}

test "nobody joins a pair with someone they exclude" {
  round = repaired(rows("a b c d"), [group("a b"), group("c d")], dropped: "a", excluded: "d,b\n")
  expect round.groups == [group("c d")]
    and round.unmatched.map(entry => entry.reason) == [:no_place]
}

test "nobody joins a chat that's recorded, past or about to start" {
  pair =
    each(met("c d"), group("c d", time: "2027-01-11T10:00"), group("c d", time: "2027-01-12T09:30"))
  round = repaired(rows("a b c d"), [group("a b"), pair], dropped: "a")
  expect round.groups == [pair] and round.unmatched.map(entry => entry.id) == ids("b")
}

test "a new exclusion parts a pair or a trio" {
  trio = repaired(rows("a b c d e"), [group("a b c"), group("d e")], excluded: "a,c\n")
  expect memberships(trio) == ["b c", "d e a"]
  pair = repaired(rows("a b"), [group("a b", time: "2027-01-11T10:00")], excluded: "a,b\n")
  expect pair.groups.is_empty() and pair.unmatched.size == 2
}

test "the roster's leavers and newcomers are taken into account" {
  round = repaired(rows("b new") + row("c", away: "yes"), [group("a b c")])
  expect memberships(round) == ["b new"] and round.away == ids("c")
}

test "a chat that may have happened stays, even if a member has left since" {
  past = group("a b", time: "2027-01-11T10:00")
  expect repaired(rows("b"), [past]).groups == [past]
}

test "a run of dropouts and new exclusions keeps every rule, and every pair that's unaffected" {
  for seed in 0..300 {
    var rng = random.new(seed), now = at("2027-01-08T09:00")
    lines = random_rows(edit rng, 14)
    people = roster_of(lines.join(""))
    var excluded = random_exclusions(edit rng, lines.size)
    var round = planning.plan(people, exclusions_of(excluded, people), [], day("2027-01-11"), now)
    expect repair(round, people, exclusions_of(excluded, people), [], now) == round

    for _ in 0..min(lines.size, 4) {
      now += 1h * rng.below(90)
      (a, b) = ("p{rng.below(lines.size)}", "p{rng.below(lines.size)}")
      if a != b and rng.chance(0.5) { excluded.add("{a},{b}\n") } else { round.dropped += ids(a) }
      exclusions = exclusions_of(excluded, people)
      after = repair(round, people, exclusions, [], now)
      expect audit.approves(after, people, exclusions, now)
      for was in round.groups {
        if was.members.size > 2 or was.members.has(ids(a)[0]) { continue }
        expect after.groups.any(group => was.members.all(id => group.members.has(id)))
      }

      expect after.groups.all(
        group => group.time > now or round.groups.any(was => was.time == group.time)
      )
      round = after
    }
  }
}
