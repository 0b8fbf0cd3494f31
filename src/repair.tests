import ./audit
import ./drawn { Step }
import ./helpers {
  at, day, exclusions_of, group, ids, memberships, met, random_exclusions, random_rows, roster_of,
  round_of, row, rows,
}
import ./schedule

// It's the round's second day, and a group meets on its second Wednesday unless a test says so.
fn repaired(
  lines: Str,
  groups: [Group],
  dropped: Str = "",
  excluded: Str = "",
  now: Str = "2027-01-12T09:00",
) -> Round {
  people = roster_of(lines)
  exclusions = exclusions_of(excluded, people)
  before = round_of("2027-01-11", groups)
  after = repair(before, :drop(ids(dropped), true), people, exclusions, [], at(now))
  expect audit.approves(after, people, exclusions, at(now))
  expect audit.approves_repair(before, after, people, exclusions, at(now))
  after
}

// Returns the trio that's made when its last member joins the first two.
fn joined(members: Str) -> Group { Group { ..group(members), joiner: ids(members)[2] } }

test "a trio that loses a member carries on as a pair, at the same time" {
  round = repaired(rows("a b c"), [group("a b c")], dropped: "b")
  expect round.groups == [group("a c")] and round.canceled == [ids("a b c")]
}

test "two who are stranded are paired, and nobody else is disturbed" {
  round = repaired(rows("a b c d e f"), [group("a b"), group("c d"), group("e f")], dropped: "a c")
  expect memberships(round) == ["b d", "e f"] and round.groups.has(group("e f"))
}

test "one who's stranded joins a pair, at a new time only if they need one" {
  groups = [group("a b"), group("c d")]
  round = repaired(rows("a b c d"), groups, dropped: "a")
  expect round.groups == [joined("c d b")] and round.canceled == [ids("a b")]

  moved = repaired(rows("a c d") + row("b", days: "thu"), groups, dropped: "a")
  expect memberships(moved) == ["c d b"] and moved.groups[0].time != groups[1].time
}

test "one who's stranded takes a trio's last member, rather than make a second trio" {
  round =
    repaired(rows("a b c d e f g"), [group("a b"), group("d e c"), group("f g")], dropped: "a")
  expect memberships(round) == ["b c", "d e", "f g"]
}

test "nobody joins a pair with someone they exclude" {
  round = repaired(rows("a b c d"), [group("a b"), group("c d")], dropped: "a", excluded: "d,b\n")
  expect round.groups == [group("c d")]
    and round.unmatched.map(entry => entry.reason) == [:no_place]
}

test "nobody joins a chat that's recorded, past or about to start" {
  pair =
    each(met("c d"), group("c d", time: "2027-01-11T10:00"), group("c d", time: "2027-01-12T09:30"))
  round = repaired(rows("a b c d"), [group("a b"), pair], dropped: "a")
  expect round.groups == [pair] and round.unmatched.map(entry => entry.id) == ids("b")
}

test "a new exclusion parts a pair or a trio" {
  trio = repaired(rows("a b c d e"), [group("a b c"), group("d e")], excluded: "a,c\n")
  expect memberships(trio) == ["b c", "d e a"]
  pair = repaired(rows("a b"), [group("a b", time: "2027-01-12T09:01")], excluded: "a,b\n")
  expect pair.groups.is_empty() and pair.unmatched.size == 2
}

test "a refusal names one member of each past chat that has an excluded pair and no attendance" {
  past = ["a b", "c d", "e f g"].map(members => group(members, time: "2027-01-12T09:00"))
  groups = past + [group("h i", :missed, "2027-01-11T10:00"), group("j k")]
  expect repaired(
    rows("a b c d e f g h i j k"),
    groups,
    excluded: "b,a\nf,g\nh,i\nj,k\n",
  ) fails Problem { message } and message.ends_with("the chat of: a, e")
}

test "a past trio with an excluded pair carries on only if one of those two drops out" {
  trio = Group { ..each(group("a b c"), joined("a b c")), time: at("2027-01-11T10:00") }
  expect repaired(rows("a b c"), [trio], dropped: "c", excluded: "a,b\n") fails Problem { .. }
  expect repaired(rows("a b c"), [trio], dropped: "a", excluded: "a,b\n").groups
    == [group("b c", time: "2027-01-11T10:00")]
}

test "the roster's leavers and newcomers are taken into account" {
  round = repaired(rows("b new") + row("c", away: "yes"), [group("a b c")])
  expect memberships(round) == ["b new"] and round.away == ids("c")
}

test "a chat that may have happened stays, even if a member has left since" {
  past = group("a b", time: "2027-01-11T10:00")
  expect repaired(rows("b"), [past]).groups == [past]
}

test "a run of dropouts and new exclusions keeps every rule, and every pair that's unaffected" {
  for seed in 0..300 {
    var rng = random.new(seed), now = at("2027-01-08T09:00")
    lines = random_rows(edit rng, 14)
    people = roster_of(lines.join(""))
    var excluded = random_exclusions(edit rng, lines.size)
    var round = planning.plan(people, exclusions_of(excluded, people), [], day("2027-01-11"), now)
    expect repair(round, :repair, people, exclusions_of(excluded, people), [], now) == round

    for _ in 0..min(lines.size, 4) {
      now += 1h * rng.below(90)
      (a, b) = ("p{rng.below(lines.size)}", "p{rng.below(lines.size)}")
      if a != b and rng.chance(0.5) { excluded.add("{a},{b}\n") } else { round.dropped += ids(a) }
      exclusions = exclusions_of(excluded, people)
      if round.group_of(ids(a)[0]) is some(chat)
          and chat.time <= now
          and chat.members.has(ids(b)[0])
          and exclusions.forbids(a, b) {
        expect repair(round, drawn.not_met, people, exclusions, [], now) fails Problem { .. }
        round.dropped += ids(a)
      }

      after = repair(round, drawn.not_met, people, exclusions, [], now)
      expect audit.approves(after, people, exclusions, now)
      for was in round.groups {
        if was.members.size > 2 or was.members.has(ids(a)[0]) { continue }
        expect after.groups.any(group => was.members.all(id => group.members.has(id)))
      }

      expect after.groups.all(
        group => group.time > now or round.groups.any(was => was.time == group.time)
      )
      round = after
    }
  }
}

test "a trio that began as a pair gives up only the one who joined" {
  split = repaired(rows("a b c d"), [joined("a b c")])
  expect memberships(split) == ["a b", "c d"] and split.groups.has(group("a b"))
  expect repaired(rows("a b c d"), [joined("a b c")], excluded: "c,d\n").groups == [joined("a b c")]
  expect memberships(repaired(rows("a b c d"), [group("a b c")], excluded: "c,d\n"))
    == ["a c", "b d"]
}

test "a trio that began as a pair falls back to that pair, even at a new time" {
  excluded = each("a,c\n", "b,c\n")
  expect repaired(rows("a b c"), [joined("a b c")], excluded: excluded).groups == [group("a b")]

  lines = row("a", days: "thu") + row("b") + row("c", days: "wed")
  expect memberships(repaired(lines, [joined("a b c")])) == ["a b"]
}

test "a planned trio falls back to the two who can keep its time" {
  lines = row("a", days: "wed") + row("b") + row("c", days: "thu")
  expect repaired(lines, [group("a b c")]).groups == [group("a b")]
}

test "a trio that was saved without its joiner is known by the order of its names" {
  expect repaired(rows("a b c d"), [group("b c a")], excluded: "a,d\n").groups == [group("b c a")]
}

// Says whether two people who had a chat at `start` can keep it, or have time left for another.
fn can_still_meet(step: Step, pair: [Id], start: Moment) -> Bool {
  if pair.any(id => step.after.dropped.has(id)) or step.exclusions.forbids(pair[0], pair[1]) {
    return false
  }

  if start <= step.now { return true }
  first = step.people.find(pair[0]) else return false
  second = step.people.find(pair[1]) else return false
  period = step.after.period
  shared = schedule.shared_time(first.schedule.shifts(period), second.schedule.shifts(period))
  shared.any(span => span.has_chat_at(start) or span.end >= schedule.earliest_chat(step.now) + 30m)
}

// The test remembers the pairs for itself, and doesn't rely on what the round says of them.
test "a pair stays together through any number of repairs, for as long as it can meet" {
  set_time_limit(120s)
  var kept_in_trios = 0
  drawn.for_each_round(steps => {
    var pairs = List<List<Id>>()
    for step in steps {
      pairs.retain(pair => {
        was = step.before.group_of(pair[0]) else panic("they were together")
        was.attendance is not :unknown or can_still_meet(step, pair, was.time)
      })

      for pair in pairs {
        expect step.after.group_of(pair[0]) is some(group) and group.members.has(pair[1])
        if step.before.group_of(pair[0])?.members.size == 3 { kept_in_trios += 1 }
      }

      for group in step.after.groups {
        if group.members.size == 2 { pairs.push_unique(group.members) }
      }
    }
  })

  expect kept_in_trios > 100
}

test "a second repair changes nothing, and a later one changes no group" {
  set_time_limit(120s)
  drawn.for_each_step(step => {
    expect repair(step.after, :repair, step.people, step.exclusions, [], step.now) == step.after
    later = repair(step.after, :repair, step.people, step.exclusions, [], step.now + 50h)
    expect later.groups == step.after.groups
  })
}
