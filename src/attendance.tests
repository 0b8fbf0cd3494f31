import ./drawn
import ./helpers { at, day, group, ids, met, round_of }
import ./rounds { Group }

fn recorded(names: Str, outcome: Outcome, absent: Str = "") -> List<Attendance> {
  var round = round_of("2027-01-11", [met("a b"), group("c d e")], "f")
  record(edit round, groups_of(round, ids(names)), outcome, ids(absent))
  round.groups.map(group => group.attendance)
}

test "one member stands for their group, and a mistake can be corrected" {
  expect recorded("d", :met) == [:met(ids("a b")), :met(ids("c d e"))]
  expect recorded("b c", :missed) == [:missed, :missed]
  expect recorded("a", :unknown) == [:unknown, :unknown]
}

test "a trio meets without one member, but a pair doesn't" {
  expect recorded("a c", :met, absent: "b d") == [:missed, :met(ids("c e"))]
}

test "someone outside the groups is refused" {
  expect recorded(each("f", "a zed"), :met) fails Problem { .. }
  expect recorded("c", :met, absent: "a") fails Problem { .. }
}

test "the rest are only those whose time has come" {
  groups = [group("a b", :missed), group("c d"), group("e f", time: "2027-01-22T10:00")]
  expect overdue_groups(round_of("2027-01-11", groups), at("2027-01-21T09:00")) == [1]
}

test "the round is chosen only if there's no doubt" {
  next = round_of("2027-01-25", [group("a b", time: "2027-01-27T10:00")])
  waiting = History { rounds: [round_of("2027-01-11", [group("a b")]), next] }
  expect choose_round(waiting, none, at("2027-01-10T09:00")) fails Problem { .. }
  expect choose_round(waiting, none, at("2027-01-24T09:00")) == 0
  expect choose_round(waiting, none, at("2027-01-25T09:00")) fails Problem { .. }
  expect choose_round(waiting, day("2027-01-12"), at("2027-01-25T09:00")) == 0

  taken = History { rounds: [round_of("2027-01-11", [met("a b")]), next] }
  expect choose_round(taken, none, at("2027-01-24T09:00")) == 0
  expect choose_round(taken, none, at("2027-01-25T09:00")) == 1
}

test "once a chat's time has come, its attendance never goes to an earlier round" {
  (taken, waiting) = (round_of("2027-01-11", [met("a b")]), round_of("2027-01-11", [group("a b")]))
  var before_first_day = 0
  drawn.for_each_distant_plan(round => {
    for group in round.groups {
      expect choose_round(History { rounds: [taken, round] }, none, group.time) == 1
      expect choose_round(History { rounds: [waiting, round] }, none, group.time) fails Problem {
        ..,
      }

      if time.date(group.time) < round.period.first { before_first_day += 1 }
    }
  })

  expect before_first_day > 10
}

test "naming someone needs a day until the moment that their chat begins" {
  theirs = group("c d", each(Attendance.unknown, Attendance.missed), "2027-01-21T14:00")
  history = History { rounds: [round_of("2027-01-11", [group("a b"), theirs])] }
  early = at("2027-01-21T13:59")
  both = Request { outcome: :met, members: ids("a d") }
  all_met = [met("a b"), Group { ..theirs, attendance: :met(theirs.members) }]
  expect apply(history, both, early) fails Problem { message } and message.starts_with("d's chat")
  expect apply(history, Request { ..both, members: ids("a") }, early).groups == [met("a b"), theirs]
  expect apply(history, Request { ..both, day: day("2027-01-11") }, early).groups == all_met
  expect apply(history, both, theirs.time).groups == all_met
}
