import ./audit
import ./drawn
import ./helpers {
  at, day, exclusions_of, ids, is_unmatched, memberships, random_exclusions, roster_of, round_of,
  row, rows,
}

fn planned(
  lines: Str,
  excluded: Str = "",
  now: Str = "2027-01-06T09:00",
  earlier: [Round] = [],
) -> Round {
  people = roster_of(lines)
  plan(people, exclusions_of(excluded, people), earlier, day("2027-01-11"), at(now))
}

fn reasons(round: Round) -> List<Text> {
  round.unmatched.map(entry => "{entry.id} {entry.reason.name}")
}

test "each unmatched person has their own reason" {
  expect reasons(planned(row("a") + row("b", away: "yes"))) == ["a alone"]
  expect reasons(planned(rows("a b") + row("c", hours: "17:00-23:00"))) == ["c no_shared_hours"]
  expect reasons(planned(rows("a b c"), "c,a\nb,c\n")) == ["c excluded"]
  expect planned(rows("a b c"), "a,b\n").unmatched.map(entry => entry.reason) == [:no_place]
}

test "someone who's away isn't unmatched" {
  round = planned(rows("a b") + row("c", away: "2027-01-01..2027-01-31"))
  expect memberships(round) == ["a b"] and round.unmatched.is_empty() and round.away == ids("c")
}

test "an empty roster gives an empty round" { expect planned("") == round_of("2027-01-11", []) }

test "the order of the roster's rows makes no difference" {
  expect planned(rows("a b c d e f g")) == planned(rows("g c a f b e d"))
}

test "a round that's planned late only has times that give an hour's notice" {
  expect planned(rows("a b"), now: "2027-01-22T15:01").groups[0].time == at("2027-01-22T16:30")
  expect planned(rows("a b"), now: "2027-01-22T15:31").groups.is_empty()
}

test "a round can't be in the past, or overlap or come before the latest" {
  expect planned("", now: "2027-01-25T00:00") fails Problem { .. }
  expect planned("", earlier: [
    round_of(each("2026-12-29", "2027-01-11", "2027-03-01"), []),
  ]) fails Problem { .. }
  expect planned("", earlier: [round_of("2026-12-28", [])]).groups.is_empty()
}

// Plans rounds one after another, in which everyone comes.
fn season(lines: Str, excluded: Str, count: Int) -> List<Round> {
  people = roster_of(lines)
  var played = List<Round>()
  for number in 0..count {
    first = day("2027-01-11").plus_days(14 * number) else panic("that's a date")
    var round = plan(people, exclusions_of(excluded, people), played, first, Moment.epoch())
    for edit group in round.groups { group.attendance = :met(group.members) }
    played.push(round)
  }

  played
}

test "two teams of six meet across teams for six rounds with no repeat" {
  lines = List.filled_by(12, n => row(if n < 6 { "a{n}" } else { "b{n}" }, "team {n / 6}")).join("")
  pairs = season(lines, "", 6).flat_map(round => memberships(round))
  expect Set.of(pairs).size == 36
    and pairs.all(pair => pair.starts_with("a") and pair.contains(" b"))
}

test "three who can only meet one colleague take it in turns" {
  pairs = season(rows("a b c hub"), "a,b\nb,c\na,c\n", 6).flat_map(round => memberships(round))
  expect pairs[..3].sorted() == ["a hub", "b hub", "c hub"] and pairs[3..] == pairs[..3]
}

test "the next plan is the same as if those who didn't come had never been invited" {
  set_time_limit(120s)
  var steered = 0
  drawn.for_each_step(step => {
    var recorded = copy step.after, all_came = copy step.after
    var happened = Round { period: step.after.period, unmatched: step.after.unmatched }
    for position, group in step.after.groups {
      came = copy group.members[position % 2..]
      recorded.groups[position].attendance = if came.size < 2 { :missed } else { :met(came) }
      all_came.groups[position].attendance = :met(group.members)
      if came.size >= 2 {
        happened.groups.push(Group { ..group, members: came, attendance: :met(came) })
      }
    }

    plans = [recorded, happened, all_came].map(earlier => {
      plan(step.people, step.exclusions, [earlier], day("2027-04-05"), step.now)
    })

    expect plans[0] == plans[1]
    if plans[0] != plans[2] { steered += 1 }
  })

  expect steered > 50  // Had everyone come, it would often have made a difference.
}

// Less is better: how many sit out, how much priority they have, how many trios there are, and how
// well the groups' members know each other already.
fn score(people: Pool, groups: [List<Size>]) -> (Int, Int, Int, Int) {
  out = people.everyone().filter(person => not groups.any(group => group.has(person)))
  turns = out.sum(person => people.people[person].priority)
  (
    out.size,
    turns,
    groups.count(group => group.size == 3),
    groups.sum(group => people.group_cost(group)),
  )
}

// Most people work on a day or two, so that some have to sit out, and in time they take turns.
test "no swap of any two people would improve a plan, whether or not they have a place" {
  set_time_limit(120s)
  var swaps_with_sitters = 0
  for seed in 0..1000 {
    var rng = random.new(seed), played = List<Round>()
    people = roster_of(
      List
        .filled_by(5 + rng.below(7), number => {
          days =
            List.filled_by(1 + rng.below(2), _ => ["mon", "tue", "wed", "thu", "fri"][rng.below(5)])
          row("p{number}", "team {rng.below(2)}", days: days.join(" "))
        })
        .join("")
    )
    exclusions = exclusions_of(random_exclusions(edit rng, people.people.size), people)
    for first in ["2027-01-11", "2027-01-25", "2027-02-08"] {
      var round = plan(people, exclusions, played, day(first), Moment.epoch())
      expect audit.approves(round, people, exclusions, Moment.epoch())
      candidates = Pool(people.people, exclusions, played, round.period, Moment.epoch())
      groups = round.groups.map(
        group => candidates.everyone()
          .filter(person => group.members.has(candidates.people[person].id))
      )
      (ours, built) = (score(candidates, groups), score(candidates, grouping.build(candidates)))
      expect (ours.0, ours.1, ours.2) == (built.0, built.1, built.2)

      for a in groups.flat_map(group => group) {
        for b in candidates.everyone() {
          swapped =
            groups.map(group => group.map(x => if x == a { b } else if x == b { a } else { x }))
          if not swapped.all(group => candidates.can_meet(group)) { continue }
          expect score(candidates, swapped) >= ours
          if is_unmatched(round, candidates.people[b].id) { swaps_with_sitters += 1 }
        }
      }

      for edit group in round.groups { group.attendance = :met(group.members) }
      played.push(round)
    }
  }

  expect swaps_with_sitters > 1000
}
