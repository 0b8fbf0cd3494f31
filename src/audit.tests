import random
import ./drawn
import ./helpers {
  at, day, exclusions_of, group, ids, met, random_exclusions, random_rows, roster_of, round_of, row,
  rows,
}
import ./planning
import ./rounds { Reason }

fn is_approved(groups: [Group], unmatched: Str = "", away: Str = "f", dropped: Str = "") -> Bool {
  people = roster_of(rows("a b c d") + row("e", away: "2027-01-21") + row("f", away: "yes"))
  round = Round {
    ..round_of("2027-01-11", groups, unmatched),
    away: ids(away),
    dropped: ids(dropped),
  }

  approves(round, people, exclusions_of("e,a\n", people), at("2027-01-06T09:00"))
}

expect is_approved([group("a b"), group("c d e")])
expect is_approved([group("a b"), met("c d")], "e")

test "a false reason is caught, and so is one for someone who isn't available" {
  expect not is_approved([group("a b"), group("c d")], "e")
  expect not is_approved([group("a b"), group("c d e")], "f", away: "")
  expect not is_approved([group("a b"), group("c d e")], "zed")
}

test "someone forgotten, placed twice or wrongly called away is caught" {
  expect not is_approved([group("a b"), group("c d")])
  expect not is_approved([group("a b c"), group("c d e")])
  expect not is_approved([group("a a b"), group("c d e")])
  expect not is_approved([group("a b"), group("c d e")], "e")
  expect not is_approved([group("a b"), group("c d")], away: "e f")
}

test "someone who dropped out has no place" {
  expect is_approved([group("a b"), group("c d")], dropped: "e")
  expect not is_approved([group("a b"), group("c d e")], dropped: "e")
}

test "an excluded pair is caught, even in a trio, unless it's already history" {
  expect not is_approved([group("a e"), group("b c d")])
  expect not is_approved([group("a b e"), group("c d")])
  expect is_approved([met("a e"), group("b c d")])
}

test "a time outside someone's hours is caught" {
  time = each("2027-01-20T16:45", "2027-01-16T10:00", "2027-01-25T10:00")
  expect not is_approved([group("a b", time: time), group("c d e")])
  expect not is_approved([group("a b f"), group("c d e")], away: "")
}

test "a day away is caught, and so is someone who isn't on the roster" {
  expect is_approved([group("a b", time: "2027-01-21T10:00"), group("c d e")])
  expect not is_approved([group("a b"), group("c d e", time: "2027-01-21T10:00")])
  expect not is_approved([group("a b zed"), group("c d e")])
}

test "every plan is approved" (seed: Int) {
  var rng = random.new(seed)
  lines = random_rows(edit rng, 30)
  people = roster_of(lines.join(""))
  exclusions = exclusions_of(random_exclusions(edit rng, lines.size), people)
  now = at("2027-01-06T09:00") + 1h * rng.below(18 * 24)
  round = planning.plan(people, exclusions, [], day("2027-01-11"), now)
  expect approves(round, people, exclusions, now)
}

test "every step of a drawn round is approved, but not with any other reason" {
  set_time_limit(120s)
  var given = Set<Reason>()
  drawn.for_each_step(step => {
    expect approves(step.after, step.people, step.exclusions, step.now)
    expect approves_repair(step.before, step.after, step.people, step.exclusions, step.now)
    for position, entry in step.after.unmatched {
      given.add(entry.reason)
      for other in Reason.all.filter(reason => reason != entry.reason) {
        var round = copy step.after
        round.unmatched[position].reason = other
        expect not approves(round, step.people, step.exclusions, step.now)
      }
    }
  })

  expect given == Set.of(Reason.all)
}

// It's the round's second day. A and e have an exclusion, f is away, and t works only on Thursdays.
fn is_fair_repair(before: [Group], after: [Group], dropped: Str = "") -> Bool {
  people = roster_of(rows("a b c d e") + row("f", away: "yes") + row("t", days: "thu"))
  repaired = Round { ..round_of("2027-01-11", after), dropped: ids(dropped) }
  exclusions = exclusions_of("e,a\n", people)
  approves_repair(
    round_of("2027-01-11", before),
    repaired,
    people,
    exclusions,
    at("2027-01-12T09:00"),
  )
}

test "parting a pair is caught, unless it can no longer meet" {
  pair = each(group("a b"), group("a t"), group("a f", time: "2027-01-11T10:00"))
  expect not is_fair_repair([pair], [])
  expect is_fair_repair([pair], [], dropped: "a")
  expect is_fair_repair([group("a e"), group("b f")], [])
}

test "a pair that gains a third has to stay known as a pair" {
  trio = Group { ..group("a b c"), joiner: ids("c")[0] }
  expect is_fair_repair([group("a b")], [trio])
  expect not is_fair_repair([group("a b")], [group("a b c")])
  expect is_fair_repair([trio], [group("a b"), group("c d")])
  expect not is_fair_repair([trio], [group("a c"), group("b d")])
}

test "a repair that loses attendance is caught" {
  expect is_fair_repair([met("a b")], [met("a b")])
  expect not is_fair_repair([met("a b")], [group("a b")])
}

test "changing a chat whose time has passed is caught, unless a member dropped out" {
  past = group(each("a e", "a b e", "a b c"), time: each("2027-01-11T10:00", "2027-01-12T09:00"))
  expect is_fair_repair([past], [past])
  expect not is_fair_repair([past], [Group { ..past, time: at("2027-01-20T10:00") }])
  expect not is_fair_repair([past], [], dropped: each("", "d"))
  expect is_fair_repair([past], [], dropped: "a")
}
