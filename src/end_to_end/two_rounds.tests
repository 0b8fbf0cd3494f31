// One office through two rounds, with all that each command prints.
import server/scenarios
import ../helpers { london, row }
import ../main { Office, afterward, friday, output, refusal, wednesday, with_office }

// Returns the row of someone who has half an hour on one day, and is away from the second week on.
fn part_timer(id: Str, team: Str, day: Str) -> Text {
  row(id, team, "09:00-09:30", day, "2027-01-18..2027-02-07", london)
}

fn trio_round(status: Str = "") -> Text {
  """
    Round of 2027-01-11 to 2027-01-24
    Groups:
      ann, bob, cat  Tue 2027-01-12 09:00 UTC{status}
    Unmatched:
      dan  exclusions rule out everyone who shares their hours
      eve  exclusions rule out everyone who shares their hours
      fay  has no half hour of work left in common with anyone available
    Away: gus

    """
}

test "a trio's attendance is taken and taken back, and the next plan misses it" with scenarios {
  people = part_timer("ann", "Design", "tue")
    + part_timer("bob", "Sales", "tue")
    + part_timer("cat", "Finance", "tue")
    + part_timer("dan", "Design", "wed")
    + part_timer("eve", "Sales", "wed")
    + row("fay", "Support", hours: "20:00-23:00", zone: london)
    + row("gus", "Support", away: "yes", zone: london)
  with_office(Office { people, excluded: "eve,dan\n" }, () => {
    expect output("{friday} plan") == "{trio_round()}Send the messages in invitations/2027-01-11\n"
    expect output("{wednesday} attendance met ann --without cat") == trio_round("  met without cat")
    expect output("{wednesday} history cat") == "2027-01-11  chat with ann and bob missed\n"
    expect refusal("{wednesday} discard 2027-01-11")
      == "the round of 2027-01-11 has attendance, so it's kept"
    expect output("{wednesday} attendance unknown bob") == trio_round()

    expect output("{afterward} plan") == """
      Round of 2027-01-25 to 2027-02-07
      Unmatched:
        fay  nobody else is available
      Away: ann, bob, cat, dan, eve, gus
      Attendance is still missing for 2027-01-11, so those chats don't count as met.
      Send the messages in invitations/2027-01-25

      """
    expect output("{afterward} history") == """
      round       met  missed  unknown  called off  sat out
      2027-01-11  0    0       1        0           3
      2027-01-25  0    0       0        0           1

      """
    expect output("{afterward} show --round 2027-01-24") == trio_round()
  })
}
