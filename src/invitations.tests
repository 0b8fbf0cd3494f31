import ./drawn
import ./helpers { at, group, ids, is_unmatched, met, roster_of, round_of, row, rows }
import ./rounds { Unmatched }

test "an invitation names the others, and gives the time by the reader's clock" {
  people = roster_of(
    "ann,Ann Lee,ann@example.com,Design,America/New_York,05:00-13:00,,\n"
      + row("bob", "Sales")
      + row("cat")
  )

  all = messages(round_of("2027-01-11", [group("ann bob cat")]), people, at("2027-01-08T09:00"))
  expect all.map(message => message.to) == ids("ann bob cat")
  expect all[1].text.contains("Wednesday 20 January 2027 at 10:00 UTC")
  expect all[0].text == """
    To: ann@example.com
    Subject: Coffee round, 2027-01-11 to 2027-01-24

    Hello Ann Lee,

    You're invited to a half-hour coffee chat with:

      BOB (Sales), bob@example.com
      CAT, cat@example.com

    Suggested time: Wednesday 20 January 2027 at 05:00 EST, by your own clock.
    If that doesn't suit, agree on another time by 2027-01-24.

    This replaces any earlier message about this round.

    """
}

test "nobody is invited to a chat that's over" {
  groups = [met("a b"), group("c d", :missed), group("e f", time: "2027-01-12T10:00")]
  people = roster_of(rows("a b c d e f"))
  expect messages(round_of("2027-01-11", groups), people, at("2027-01-13T09:00")).is_empty()
}

test "a trio's messages don't show who joined it" {
  (people, now) = (roster_of(rows("a b c")), at("2027-01-08T09:00"))
  planned = messages(round_of("2027-01-11", [group("a b c")]), people, now)
  trio = group(each("b c a", "a c b", "c b a"))
  repaired =
    messages(round_of("2027-01-11", [Group { ..trio, joiner: trio.members[2] }]), people, now)
  expect repaired.sorted_by(message => message.to[..]) == planned
}

test "whatever led to a person's place, their message is what a plan of just that would give" {
  set_time_limit(120s)
  drawn.for_each_step(step => {
    for message in messages(step.after, step.people, step.now) {
      var plain = Round { period: step.after.period }
      match step.after.group_of(message.to) {
        some(ours) =>
          plain.groups.push(Group { members: ours.members.sorted(), time: ours.time, joiner: none })
        none => plain.unmatched.push(Unmatched { id: message.to, reason: :alone })
      }

      expect messages(plain, step.people, step.now).has(message)
    }
  })
}

// Returns what a person has been told, in words that are the same only if their place is.
fn place(round: Round, id: Id) -> Text? {
  if round.group_of(id) is some(ours) { return "{ours.members.sorted()} at {ours.time}" }
  if is_unmatched(round, id) { "unmatched" } else { none }
}

test "those who need a new message are just those whose group or time changed" {
  set_time_limit(120s)
  var only_moved = 0
  drawn.for_each_step(step => {
    (before, after) = (step.before, step.after)
    changed = step.people.people
      .map(person => person.id)
      .filter(id => place(after, id) is not none and place(after, id) != place(before, id))

    // What's left of a trio whose time has passed has nothing to be invited to.
    too_late = changed.filter(id => {
      before.group_of(id) is some(was)
        and was.members.size == 3
        and was.time <= step.now
        and after.group_of(id)?.time == was.time
    })

    expect outdated(before, after, step.now) == changed.filter(id => not too_late.has(id)).sorted()
    only_moved += changed.count(id => {
      after.group_of(id) is some(ours) and before.group_of(id)?.members == ours.members
    })
  })

  expect only_moved > 50
}

test "a group whose names are only reordered needs no new message" {
  (before, after) =
    (round_of("2027-01-11", [group("a b c")]), round_of("2027-01-11", [group("b c a")]))
  expect outdated(before, after, at("2027-01-08T09:00")).is_empty()
}
