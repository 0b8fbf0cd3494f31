// `repair`, after a change to the roster or the exclusions.
import server/scenarios { read_file }
import ../helpers { group, ids, round_of, row, rows }
import ../main {
  Office, files_below, four_in_london, friday, message_to, one_pair, output, refusal, saved_round,
  tuesday, two_chats, unread, wednesday, with_office, write_exclusions,
}
import ../rounds { Round }

test "a pair parted by a new exclusion is told just what a dropout's partner is" with scenarios {
  with_office(Office { people: rows("ann bob") }, () => {
    _ = output("plan {friday}") + output("drop bob {tuesday}")
    after_dropout = message_to("ann")
    _ = output("rejoin bob {tuesday}")
    write_exclusions("bob,ann\n")
    expect output("repair {tuesday}").ends_with("to: ann, bob\n")
    expect message_to("ann") == after_dropout
  })
}

test "a second repair doesn't part the pair that the first one added to" with scenarios {
  with_office(four_in_london, () => {
    _ = output("plan {friday}")
    write_exclusions("ann,dan\n")
    report = """
      Round of 2027-01-11 to 2027-01-24
      Groups:
        bob, cat, ann  Thu 2027-01-21 14:00 UTC
      Unmatched:
        dan  everyone they could meet is in a group that can't take them

      """
    expect output("repair {friday}")
      == "{report}Send the new messages in invitations/2027-01-11 to: ann, bob, cat, dan\n"
    expect saved_round().groups[0].joiner == "ann"

    saved = (read_file("history.json"), files_below("invitations"))
    expect output("repair {friday}") == "{report}Nobody needs a new message.\n"
    expect (read_file("history.json"), files_below("invitations")) == saved
  })
}

test "a repair points out an excluded pair in a round that was planned ahead" with scenarios {
  first = [group("ann bob", time: "2027-01-12T10:00"), group("cat dan", time: "2027-01-21T14:00")]
  next = [group("ann cat", time: "2027-01-26T10:00"), group("bob dan", time: "2027-02-02T14:00")]
  both = [round_of("2027-01-11", first), round_of("2027-01-25", next)].map(round => Round {
    ..round,
    away: ids("eve"),
  })

  people = rows("ann bob cat dan") + row("eve", hours: "18:00-08:00", away: "yes")
  with_office(Office { people, excluded: "cat,ann\n", rounds: both }, () => {
    expect output("repair --round 2027-01-11 {wednesday}") == """
      Round of 2027-01-11 to 2027-01-24
      Groups:
        ann, bob  Tue 2027-01-12 10:00 UTC
        cat, dan  Thu 2027-01-21 14:00 UTC
      Away: eve
      The round of 2027-01-25 needs a repair.
      Nobody needs a new message.

      """
    _ = output("repair --round 2027-01-25 {wednesday}")
    expect not output("repair --round 2027-01-11 {wednesday}").contains("needs a repair")
  })
}

test "a repair whose output is lost still says who needs a new message" with scenarios {
  with_office(Office { ..one_pair, excluded: "ann,bob\n" }, () => {
    expect unread("repair {friday}")
      .ends_with("\nSend the new messages in invitations/2027-01-11 to: ann, bob\n")
  })
}

test "a new exclusion waits for the attendance of a chat whose time has passed" with scenarios {
  with_office(Office { ..two_chats, excluded: "ann,bob\n" }, () => {
    expect refusal("{each("repair", "drop cat", "rejoin ann")} {wednesday}")
      == "in the round of 2027-01-11, an excluded pair may have met already. "
        + "First take attendance for the chat of: ann"

    report = """
      Round of 2027-01-11 to 2027-01-24
      Groups:
        ann, bob  Tue 2027-01-12 10:00 UTC  met
        cat, dan  Thu 2027-01-21 14:00 UTC

      """
    expect output("attendance met ann {wednesday}") == report
    expect output("repair {wednesday}") == "{report}Nobody needs a new message.\n"
    expect files_below("invitations/2027-01-11").keys().sorted() == ["cat.txt", "dan.txt"]
  })
}

test "a round whose chats have all passed can be repaired, and then again" with scenarios {
  groups = [group("ann bob", time: "2027-01-12T10:00"), group("cat dan", time: "2027-01-20T14:00")]
  with_office(Office { ..two_chats, rounds: [round_of("2027-01-11", groups)] }, () => {
    for time in ["15:00", "15:05"] {
      expect output("repair --now 2027-01-22T{time}:00Z") == """
        Round of 2027-01-11 to 2027-01-24
        Groups:
          ann, bob  Tue 2027-01-12 10:00 UTC
          cat, dan  Wed 2027-01-20 14:00 UTC
        Nobody needs a new message.

        """
      expect files_below("invitations").is_empty()
    }
  })
}

test "a chat that falls after the round's last day in UTC can be called off" with scenarios {
  people = rows("ann bob", days: "sun", zone: "America/Los_Angeles")
  round = round_of("2027-01-11", [group("ann bob", time: "2027-01-25T00:30")])
  with_office(Office { people, excluded: "ann,bob\n", rounds: [round] }, () => {
    expect output("repair --now 2027-01-25T00:05:00Z").ends_with("2027-01-11 to: ann, bob\n")
    expect saved_round().groups.is_empty()
  })
}

// No command saves such a round, but the history can be edited by hand.
test "only a drop can call off a past chat, even if a member is down as dropped" with scenarios {
  round = Round { ..two_chats.rounds[0], dropped: ids("bob") }
  with_office(Office { ..two_chats, rounds: [round] }, () => {
    expect refusal("{each("repair", "rejoin cat", "drop cat")} {wednesday}")
      .contains("the time has passed for the chat of: bob.")
  })
}
