// `plan`, and `show` of what it saved.
import server/scenarios { remove_file }
import ../helpers { group, london, memberships, round_of, row, rows }
import ../main {
  Office, afterward, files_below, first_round, friday, message_to, output, refusal, saved_rounds,
  six_people, with_office, write_exclusions, write_roster,
}
import ../rounds { Round }

test "a round is planned, saved and shown" with scenarios {
  with_office(six_people, () => {
    expect refusal("show") == "no round has been planned yet"
    expect output("plan {friday}") == "{first_round}Send the messages in invitations/2027-01-11\n"
    expect output("show") == first_round
    expect refusal("plan {friday}")
      == "the round of 2027-01-11 runs to 2027-01-24, so start after that"
    expect output("plan 2027-01-26 {friday}").starts_with("Round of 2027-01-26 to 2027-02-08\n")
    expect output("show --round 2027-01-24") == first_round
    expect refusal("show --round 2027-01-25") == "no round includes 2027-01-25"
  })
}

test "everyone who's available gets a message, which names only their own group" with scenarios {
  with_office(six_people, () => {
    _ = output("plan {friday}")
    expect message_to("ann") is some(text) and text.contains("DAN") and not text.contains("BOB")
    expect message_to("eve") is some(note) and note.contains("We don't have a coffee chat for you")
    expect message_to("fay") is none
  })
}

test "sitting out for an exclusion reads just like sitting out for your hours" with scenarios {
  with_office(six_people, () => {
    _ = output("plan {friday}")
    for_hours = message_to("eve")
    remove_file("history.json")
    write_roster(rows("ann bob eve"))
    write_exclusions("eve,ann\nbob,eve\n")
    expect output("plan {friday}").contains("eve  exclusions rule out")
    expect message_to("eve") == for_hours
  })
}

test "a plan with nobody available clears what an unfinished plan left" with scenarios {
  with_office(six_people, () => {
    _ = output("plan {friday}")
    remove_file("history.json")
    write_roster(row("ann", away: "yes") + row("bob", away: "yes"))
    report = "Round of 2027-01-11 to 2027-01-24\nAway: ann, bob\n"
    expect output("plan {friday}") == "{report}Send the messages in invitations/2027-01-11\n"
    expect output("show") == report and files_below("invitations").is_empty()
  })
}

test "a pair who missed their chat are still strangers, unlike a pair who met" with scenarios {
  // These teams make ann with dan, and bob with cat, the best pairs until they've met.
  people = row("ann", "x") + row("bob", "y") + row("cat", "x") + row("dan", "y")
  with_office(Office { people, excluded: "ann,bob\n" }, () => {
    expect output("plan {friday}").contains("ann, dan")
    (outcome, next_pair) = each(("missed", "ann, dan"), ("met", "ann, cat"))
    _ = output("attendance {outcome} --rest {afterward}")
    next = output("plan {afterward}")
    expect next.contains(next_pair) and not next.contains("Attendance is still missing")
  })
}

test "planning points out attendance that was never taken" with scenarios {
  with_office(six_people, () => {
    _ = output("plan {friday}")
    expect output("plan {afterward}").contains("Attendance is still missing for 2027-01-11, so")
  })
}

test "a pair doesn't repeat while a stranger who could take the place sits out" with scenarios {
  people = row("ann", zone: london)
    + row("bob", days: "fri", zone: london)
    + row("cat", days: "wed", zone: london)
    + row("dan", hours: "09:00-13:00", days: "mon", zone: london)
    + row("eve", hours: "13:00-17:00", days: "wed", zone: london)
    + row("fay", days: "fri", zone: london)
    + row("gus", hours: "09:00-13:00", days: "wed", zone: london)
  with_office(Office { people }, () => {
    _ = output("plan {friday}") + output("attendance met --rest {afterward}")
    _ = output("plan {afterward}")
    expect saved_rounds().map(round => memberships(round))
      == [["ann dan", "bob fay", "cat eve"], ["ann eve", "bob fay", "cat gus"]]
  })
}

test "teammates aren't paired while another could take the place, unless it's their turn"
    with scenarios {
  lines = [
    ("ann", "Design", "tue"),
    ("bob", "Sales", "mon thu"),
    ("cat", "Design", "tue thu fri"),
    ("dan", "Sales", "wed fri"),
    ("eve", "Sales", "wed"),
  ].map(
    ((id, team, days)) => row(id, team, "09:00-09:30", days, "2027-02-01..2027-02-07", zone: london)
  )
  missed = [
    group("dan eve", :missed, "2027-01-13T09:00"),
    group("bob cat", :missed, "2027-01-14T09:00"),
  ]
  (has_ann_sat_out, groups, left_out) = each(
    (false, "dan, eve  Wed 2027-01-27 09:00 UTC\n  bob, cat  Thu 2027-01-28 09:00 UTC", "ann"),
    (true, "ann, cat  Tue 2027-01-26 09:00 UTC\n  dan, eve  Wed 2027-01-27 09:00 UTC", "bob"),
  )

  earlier: List<Round> = if has_ann_sat_out {
    [round_of("2027-01-11", missed, unmatched: "ann")]
  } else {
    []
  }

  with_office(Office { people: lines.join(""), rounds: earlier }, () => {
    expect output("plan --now 2027-01-22T09:00:00Z") == """
      Round of 2027-01-25 to 2027-02-07
      Groups:
        {groups}
      Unmatched:
        {left_out}  everyone they could meet is in a group that can't take them
      Send the messages in invitations/2027-01-25

      """
  })
}
