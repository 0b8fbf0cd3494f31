import random
import ./drawn
import ./invitations
import ./outbox
import ./helpers { at, exclusions_of, group, ids, met, roster_of, round_of, row, rows }
import ./repair
import ./rounds { Delivery, Group, History, Sent }

// It's the round's second day, and a group meets on its second Wednesday unless a test says so.
fn moved(
  groups: [Group],
  start: Moment,
  lines: Str = rows("a b c d e"),
  excluded: Str = "",
) -> List<Group> {
  round = round_of("2027-01-11", groups)
  people = roster_of(lines)
  move_chat(
    round,
    ids("a")[0],
    start,
    people,
    exclusions_of(excluded, people),
    at("2027-01-12T09:00"),
  ).round.groups
}

test "a chat takes its new time and its place in the order, even if its old time has passed" {
  ours = group("b a", time: each("2027-01-11T10:00", "2027-01-14T10:00", "2027-01-22T10:00"))
  groups = [ours, met("c d")].sorted_by(group => group.time)
  expect moved(groups, at("2027-01-12T09:01"))
    == [group("b a", time: "2027-01-12T09:01"), met("c d")]
  expect moved(groups, at("2027-01-21T16:30"))
    == [met("c d"), group("b a", time: "2027-01-21T16:30")]
}

test "a trio that began as a pair is still known as one" {
  trio = Group { ..group("a b c"), joiner: ids("c")[0] }
  expect moved([trio], at("2027-01-14T15:00")) == [Group { ..trio, time: at("2027-01-14T15:00") }]
}

test "there has to be a chat, with no attendance" {
  start = at("2027-01-14T15:00")
  expect moved([group("b c")], start) fails Problem { message }
    and message == "a has no group in the round of 2027-01-11"
  expect moved([each(met("a b"), group("a b", :missed))], start) fails Problem { message }
    and message == "a's chat has its attendance. To move it, first set that to unknown"
}

test "the new time has to be a whole minute that's still to come, and in the round" {
  (start, reason) = each(
    (at("2027-01-12T09:00"), "has to be later than now"),
    (at("2027-01-11T15:00"), "has to be later than now"),
    (at("2027-01-14T15:00") + 30s, "has to be a whole minute"),
    (at("2027-01-14T15:00") + 1us, "has to be a whole minute"),
    (at("2027-01-25T10:00"), "is outside the round of 2027-01-11 to 2027-01-24"),
    (at("9999-12-31T23:59") + 10h, "is outside the round of 2027-01-11 to 2027-01-24"),
  )

  expect moved([group("a b")], start) fails Problem { message }
    and message == "the new time {reason}"
}

test "the round's days go by the members' clocks" {
  (place, hours, inside, outside) = each(
    ("Pacific/Auckland", "09:00-17:00", "2027-01-24T20:00", "2027-02-07T20:00"),
    ("America/Los_Angeles", "09:00-17:00", "2027-02-08T00:30", "2027-01-25T00:30"),
    ("UTC", "22:00-06:00", "2027-02-08T05:30", "2027-02-08T22:00"),
  )

  people = roster_of(rows("a b", hours, "mon-sun", place))
  round = round_of("2027-01-25", [group("a b", time: "2027-01-27T23:00")])
  (id, now) = (ids("a")[0], at("2027-01-12T09:00"))
  expect move_chat(round, id, at(inside), people, Exclusions(), now).round.groups
    == [group("a b", time: inside)]
  expect move_chat(round, id, at(outside), people, Exclusions(), now) fails Problem { message }
    and message.contains("outside the round")
}

test "every member has to be at work for the whole chat" {
  start = at("2027-01-14T15:00")
  expect moved([group("a b c")], start, rows("a b") + row("c", hours: "15:00-15:30"))[0].time
    == start
  third = each(
    row("c", hours: "09:00-15:29"),
    row("c", hours: "15:01-17:00"),
    row("c", days: "mon-wed"),
    row("c", away: "2027-01-14"),
    row("c", away: "yes"),
  )

  expect moved([group("a b c")], start, rows("a b") + third) fails Problem { message }
    and message == "that half hour is outside c's working hours in this round, or they're away"
  expect moved([group("a b c")], start, rows("a b")) fails Problem { message }
    and message == "c isn't on the roster"
}

test "a chat that holds an excluded pair can't be moved, but another chat can" {
  start = at("2027-01-14T15:00")
  trio = group("a b c", time: each("2027-01-11T10:00", "2027-01-14T15:00", "2027-01-20T10:00"))
  expect moved([trio], start, excluded: each("a,b\n", "c,b\n")) fails Problem { message }
    and message == "a's chat holds an excluded pair, so the round of 2027-01-11 needs a repair"
  expect moved([trio, group("d e")], start, excluded: "d,e\na,d\n")[0].time == start
}

// Returns a history in which each member of each chat, past or not, was sent their invitation.
fn all_sent(round: Round) -> History {
  var history = History { rounds: [round] }
  for group in round.groups {
    history.record_sent(group.members.map(id => Delivery {
      period: round.period,
      id,
      sent: Sent { email: "{id}@example.com", chat: group.chat() },
    }))
  }

  history
}

test "a move in a drawn round changes one time, tells just those members, and lasts" {
  set_time_limit(120s)
  var rng = random.new(0), put_off = 0, refused = 0
  drawn.for_each_step(step => {
    (round, people, exclusions, now) = (step.after, step.people, step.exclusions, step.now)
    for was in round.groups {
      id = was.members[rng.below(was.members.size)]
      start = now + 1m * (rng.below(7 * 24 * 60) - 60)
      expected = Group { ..was, time: start }
      is_allowed = expected.is_upcoming(now)
        and audit.can_invite(Round { ..round, groups: [expected] }, people, exclusions, now)
      result = move_chat(round, id, start, people, exclusions, now) catch _ {
        expect not is_allowed
        refused += 1
        continue
      }

      after = result.round
      expect result.group == expected
      expect is_allowed and Round { ..after, groups: round.groups } == round
      expect after.groups.filter(group => group != expected)
        == round.groups.filter(group => group != was)
      expect after.groups.has(expected) and after.groups.map(group => group.time).is_sorted()

      listed: List<Id> = if start == was.time { [] } else { was.members.sorted() }
      expect invitations.outdated(round, after, now) == listed
      invited = outbox.unsent(all_sent(round).with_round(after), people, exclusions, now)
        .filter(row => row.notice.news is not :unmatched)
      expect invited.map(row => row.notice.to) == listed
      expect invited.all(row => row.notice.chat() == expected.chat())

      // With nobody left over to join it, the chat is no reason for a repair to change anything.
      if round.unmatched.is_empty() {
        expect repair.repair(after, :repair, people, exclusions, [], now) == after
      }

      if was.time <= now { put_off += 1 }
    }
  })

  expect put_off > 50 and refused > 50
}
