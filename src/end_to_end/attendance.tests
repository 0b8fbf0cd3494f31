// `attendance`: what it records, and which round it records that in.
import random
import server/scenarios
import ../attendance { Outcome }
import ../helpers { group, ids, met, round_of, rows }
import ../main {
  Office, afterward, first_round, four_in_london, friday, output, plan_four_in_london, refusal,
  saved_round, saved_rounds, six_people, two_chats, with_office, write_history,
}
import ../rounds { Round }

// Runs a command on a history of these rounds, and returns the rounds that it saves.
fn rounds_after(arguments: Str, before: [Round]) -> List<Round> {
  write_history(before)
  _ = output(arguments)
  saved_rounds()
}

test "attendance is recorded, and can be corrected" with scenarios {
  with_office(six_people, () => {
    _ = output("plan {friday}")
    expect output("attendance missed Bob {afterward}").contains("16:30 UTC  missed\n")
    expect output("attendance met --rest {afterward}")
      == first_round
        .replace("16:30 UTC", "16:30 UTC  missed")
        .replace("09:00 UTC", "09:00 UTC  met")
    _ = output("attendance unknown ann cat {afterward}")
    expect output("show") == first_round
    expect refusal("attendance met ann eve {afterward}")
      == "eve has no group in the round of 2027-01-11"
    expect refusal("attendance met {afterward}") == "name one member of each group, or add --rest"
  })
}

test "a second id after --without isn't taken for a group" with scenarios {
  with_office(two_chats, () => {
    expect refusal(
      "attendance met --rest --without ann cat --now 2027-01-22T09:00:00Z",
      exit_code: 2,
    ).contains("give --without again for each absent person")
    _ = output("attendance met --rest --without ann --without cat --now 2027-01-22T09:00:00Z")
    expect saved_round().groups.all(group => group.attendance is :missed)
  })
}

test "nobody who's named after --without is put down as met, in any order" with scenarios {
  set_time_limit(120s)
  round = round_of("2027-01-11", [group("ann bob eve"), group("cat dan")])
  without = each("--without ann", "--without=ann")
  var words: List<Text> = ["met", "bob", without, each("cat", "--without cat"), "--rest"]
  with_office(Office { ..six_people, rounds: [round] }, () => {
    var rng = random.new(0)
    for _ in 0..100 {
      rng.shuffle(edit words)
      if words.first_where(word => not word.starts_with("--")) != "met" { continue }
      command = "{afterward} attendance {words.join(" ")}"
      first_without =
        words.find_where(word => word.starts_with("--without")) else panic("it's there")
      if words[first_without..].any(word => word == "bob" or word == "cat") {
        expect refusal(command, exit_code: 2).contains("give --without again")
      } else {
        expect rounds_after(command, [round])[0].groups.map(group => group.attendance)
          == [:met(ids("bob eve")), if words.has("cat") { :met(ids("cat dan")) } else { :missed }]
      }
    }
  })
}

test "attendance for a chat before the round's first day in UTC goes to that round" with scenarios {
  first = round_of("2027-01-11", [group("ann bob", :missed)])
  next = round_of("2027-01-25", [group("ann bob", time: "2027-01-24T22:00")])  // Monday in Sydney.
  with_office(Office { ..six_people, rounds: [first, next] }, () => {
    _ = output("attendance met ann --now 2027-01-24T23:00:00Z")
    expect output("history ann") == "2027-01-11  chat with bob missed\n2027-01-25  met bob\n"
  })
}

test "a late correction doesn't land on a chat that's still to come" with scenarios {
  words = each("{each(Outcome.all).name} ann", "met --rest --without ann")
  with_office(four_in_london, () => {
    plan_four_in_london()
    _ = output("attendance met --rest {afterward}")
    expect output("plan {afterward}").contains("ann, cat  Thu 2027-02-04 13:30 UTC")
    expect refusal("attendance {words} --now 2027-01-25T09:00:00Z")
      == "ann's chat in the round of 2027-01-25 hasn't begun. Choose the round with --round"
    _ = output("attendance missed ann --round 2027-01-19 --now 2027-01-25T09:00:00Z")
    expect output("history ann")
      == "2027-01-11  chat with dan missed\n2027-01-25  chat with cat planned\n"
  })
}

test "a correction doesn't land on an old round that's missing some attendance" with scenarios {
  first = [
    group("ann bob", :missed, "2027-01-12T10:00"),
    group("cat dan", time: "2027-01-21T14:00"),
  ]
  next = [
    group("ann cat", :missed, "2027-01-26T10:00"),
    group("bob dan", :met(ids("bob dan")), "2027-02-02T14:00"),
  ]
  both = [round_of("2027-01-11", first), round_of("2027-01-25", next)]
  with_office(Office { people: rows("ann bob cat dan"), rounds: both }, () => {
    expect refusal(
      "attendance met {each("ann", "--rest --without ann")} --now 2027-02-08T09:00:00Z"
    )
      == "ann's chat in the round of 2027-01-11 has its attendance, and a later round has begun. "
        + "Choose one with --round"
    _ = output("attendance met ann --round 2027-01-25 --now 2027-02-08T09:00:00Z")
    expect output("history ann") == "2027-01-11  chat with bob missed\n2027-01-25  met cat\n"
  })
}

test "only --round can change what's recorded for a round before the latest" with scenarios {
  set_time_limit(120s)
  first = [
    each(group("ann bob"), group("ann bob", :missed), met("ann bob")),
    each(group("cat dan"), met("cat dan")),
  ]
  next = [
    group("ann cat", :missed, "2027-01-26T10:00"),
    group("bob dan", :missed, "2027-01-26T10:00"),
  ]
  both = [round_of("2027-01-11", first), round_of("2027-01-25", next)]
  (now, latest) = each(
    ("2027-01-24T23:59:00Z", "2027-01-11"),
    ("2027-01-25T00:00:00Z", "2027-01-25"),
    ("2027-01-26T10:00:00Z", "2027-01-25"),
  )
  meant = if first.any(group => group.attendance is :unknown) { "2027-01-11" } else { latest }
  with_office(six_people, () => {
    for outcome in Outcome.all {
      for names in ["ann", "dan", "cat bob", "--rest", "bob --rest", "ann dan --without cat"] {
        command = "attendance {outcome.name} {names} --now {now}"
        chosen = rounds_after("{command} --round {meant}", both)
        is_correction = first.any(group => {
          group.attendance is not :unknown and group.members.any(id => names.contains(id))
        })

        if is_correction and meant != latest {
          write_history(both)
          expect refusal(command).ends_with("Choose one with --round")
        } else if meant == "2027-01-25" and now < "2027-01-26" and names != "--rest" {
          write_history(both)
          expect refusal(command).ends_with("hasn't begun. Choose the round with --round")
        } else {
          expect rounds_after(command, both) == chosen
          expect latest == "2027-01-11"
            or first.all(was => was.attendance is :unknown or chosen[0].groups.has(was))
        }
      }
    }
  })
}
