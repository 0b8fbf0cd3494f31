import ./helpers { at, group, ids, met, roster_of, round_of, row, rows }

test "an invitation names the others, and gives the time by the reader's clock" {
  people = roster_of(
    "ann,Ann Lee,ann@example.com,Design,America/New_York,05:00-13:00,,\n"
      + row("bob", "Sales")
      + row("cat")
  )

  all = messages(round_of("2027-01-11", [group("ann bob cat")]), people, at("2027-01-08T09:00"))
  expect all.map(message => message.to) == ids("ann bob cat")
  expect all[1].text.contains("Wednesday 20 January 2027 at 10:00 UTC")
  expect all[0].text == """
    To: ann@example.com
    Subject: Coffee round, 2027-01-11 to 2027-01-24

    Hello Ann Lee,

    You're invited to a half-hour coffee chat with:

      BOB (Sales), bob@example.com
      CAT, cat@example.com

    Suggested time: Wednesday 20 January 2027 at 05:00 EST, by your own clock.
    If that doesn't suit, agree on another time by 2027-01-24.

    This replaces any earlier message about this round.

    """
}

test "nobody is invited to a chat that's over" {
  groups = [met("a b"), group("c d", :missed), group("e f", time: "2027-01-12T10:00")]
  people = roster_of(rows("a b c d e f"))
  expect messages(round_of("2027-01-11", groups), people, at("2027-01-13T09:00")).is_empty()
}
