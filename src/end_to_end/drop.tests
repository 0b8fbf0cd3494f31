// `drop`, and `rejoin`, which undoes it.
import server/scenarios
import ../helpers { group, ids, met, round_of, row, rows }
import ../main {
  Office, afterward, files_below, four_in_london, friday, message_to, one_trio, output,
  plan_four_in_london, refusal, saved_round, saved_rounds, six_people, tuesday, two_chats,
  wednesday, with_office, write_exclusions,
}

test "a dropout's partner is regrouped, and only those affected get a new message" with scenarios {
  with_office(six_people, () => {
    _ = output("plan {friday}")
    expect output("drop bob {tuesday}") == """
      Round of 2027-01-11 to 2027-01-24
      Groups:
        ann, dan, cat  Fri 2027-01-22 09:00 UTC
      Unmatched:
        eve  has no half hour of work left in common with anyone available
      Away: fay
      Dropped out: bob
      Send the new messages in invitations/2027-01-11 to: ann, cat, dan

      """
    expect message_to("bob") is none and message_to("ann") is some(text) and text.contains("CAT")
    expect output("{each("drop bob", "repair")} {tuesday}")
      .ends_with("Nobody needs a new message.\n")

    rejoined = output("rejoin bob {tuesday}")
    expect rejoined.contains("ann, dan  Fri") and rejoined.contains("bob, cat")
    expect not rejoined.contains("Dropped")
  })
}

test "the last upcoming chat's messages go when it's dropped, and come back" with scenarios {
  people = rows("ann bob") + row("cat", hours: "10:00-10:30", days: "fri") + row("dan")
  groups = [
    group("ann bob", :met(ids("ann bob")), "2027-01-12T10:00"),
    group("cat dan", time: "2027-01-22T10:00"),
  ]
  with_office(Office { people, rounds: [round_of("2027-01-11", groups)] }, () => {
    expect output("drop cat dan --now 2027-01-18T09:00:00Z") == """
      Round of 2027-01-11 to 2027-01-24
      Groups:
        ann, bob  Tue 2027-01-12 10:00 UTC  met
      Dropped out: cat, dan
      Nobody needs a new message.

      """
    expect files_below("invitations").is_empty()
    expect output("rejoin cat dan --now 2027-01-19T09:00:00Z") == """
      Round of 2027-01-11 to 2027-01-24
      Groups:
        ann, bob  Tue 2027-01-12 10:00 UTC  met
        cat, dan  Fri 2027-01-22 10:00 UTC
      Send the new messages in invitations/2027-01-11 to: cat, dan

      """
    expect files_below("invitations/2027-01-11").keys().sorted() == ["cat.txt", "dan.txt"]
  })
}

test "a later round's repair remembers who has met, and lists only its own changes" with scenarios {
  (acquaintance, listed) = each(("cat", "bob, eve, fay"), ("eve", "bob, cat, dan"))
  first = round_of("2027-01-11", [met("bob {acquaintance}")])
  pairs = ["ann bob", "cat dan", "eve fay"].map(pair => group(pair, time: "2027-01-27T10:00"))
  people = rows("ann bob cat dan eve fay")
  with_office(Office { people, rounds: [first, round_of("2027-01-25", pairs)] }, () => {
    expect output("drop ann --now 2027-01-25T09:00:00Z").ends_with("2027-01-25 to: {listed}\n")
    expect saved_round() == first
  })
}

test "a dropout that can't be right is refused" with scenarios {
  with_office(six_people, () => {
    _ = output("plan {friday}") + output("attendance met bob --round 2027-01-11 {tuesday}")
    expect refusal("{each("drop", "rejoin")} ann zed {tuesday}") == "zed isn't on the roster"
    expect refusal("drop bob {tuesday}").starts_with("bob's chat has its attendance.")
    expect refusal("drop ann --now 2027-01-25T09:00:00Z") == "the round of 2027-01-11 is over"
    _ = output("plan 2027-01-25 {tuesday}")
    expect refusal("drop ann {tuesday}")
      == "that could be the round of 2027-01-11 or 2027-01-25. Choose one with --round"
    expect output("drop ann --round 2027-01-25 {tuesday}").starts_with("Round of 2027-01-25")
  })
}

test "a drop is refused whole if it could erase a chat that took place" with scenarios {
  (words, now, named) = each(
    ("dan", "20T09:00", "dan"),
    ("cat dan", "20T09:00", "dan"),
    ("Dan dan", "19T16:30", "dan"),
    ("cat dan ann", "21T14:00", "ann, dan, cat"),
  )

  with_office(four_in_london, () => {
    plan_four_in_london()
    write_exclusions("{each("", "ann,dan\n")}")
    expect refusal("drop {words} --now 2027-01-{now}:00Z")
      == "in the round of 2027-01-11, the time has passed for the chat of: {named}. "
        + "Take its attendance, or add --not-met if they didn't have that chat"
  })
}

test "--not-met is needed only for a past chat of someone who's named" with scenarios {
  (words, now, groups) = each(
    ("dan", "19T16:29", "bob, cat, ann  Thu 2027-01-21 14:00 UTC"),
    ("dan --not-met", "19T16:29", "bob, cat, ann  Thu 2027-01-21 14:00 UTC"),
    ("--not-met dan", "19T16:30", "bob, cat, ann  Thu 2027-01-21 14:00 UTC"),
    ("bob cat", "20T09:00", "ann, dan  Tue 2027-01-19 16:30 UTC"),
  )

  with_office(four_in_london, () => {
    plan_four_in_london()
    expect output("drop {words} --now 2027-01-{now}:00Z").contains("Groups:\n  {groups}\nDropped")
    _ = refusal("{each("rejoin dan", "repair")} --not-met {afterward}", exit_code: 2)
  })
}

test "a dropout from a trio whose time has passed is recorded" with scenarios {
  with_office(one_trio, () => {
    expect output("drop cat --not-met --now 2027-01-21T09:00:00Z") == """
      Round of 2027-01-11 to 2027-01-24
      Groups:
        ann, bob  Wed 2027-01-20 10:00 UTC
      Dropped out: cat
      Nobody needs a new message.

      """
    expect files_below("invitations").is_empty()
    expect output("history cat")
      == "2027-01-11  chat with ann and bob called off\n2027-01-11  dropped out\n"
  })
}

test "an excluded pair whose time has passed can be parted by dropping one" with scenarios {
  with_office(Office { ..two_chats, excluded: "ann,bob\n" }, () => {
    expect output("drop bob --not-met {wednesday}") == """
      Round of 2027-01-11 to 2027-01-24
      Groups:
        cat, dan, ann  Thu 2027-01-21 14:00 UTC
      Dropped out: bob
      Send the new messages in invitations/2027-01-11 to: ann, cat, dan

      """
  })
}

test "an earlier round's missing attendance doesn't hold up a drop" with scenarios {
  with_office(four_in_london, () => {
    plan_four_in_london()
    first = saved_round()
    _ = output("plan {afterward}") + output("drop dan --now 2027-01-25T08:00:00Z")
    expect saved_round() == first and saved_rounds()[1].dropped == ids("dan")
  })
}
