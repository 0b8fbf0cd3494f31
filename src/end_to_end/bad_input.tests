// A command line, a roster, exclusions or a history that no command can use.
import server/scenarios { read_file, remove_file, write_file }
import ../helpers { london, roster_header, row, rows }
import ../main {
  Office, four_in_london, friday, output, refusal, six_people, with_office, write_exclusions,
  write_roster,
}

test "a wrong command line exits with 2" with scenarios {
  with_office(six_people, () => {
    _ = refusal(each("", "brew", "plan 2027-02-30"), exit_code: 2)
    expect output("--help").contains("usage")
  })
}

test "nothing is planned without both files in good order" with scenarios {
  with_office(six_people, () => {
    write_exclusions("ann,bbo\n")
    expect refusal("plan") == "exclusions.csv: line 2: \"bbo\" isn't an id on the roster"
    remove_file("exclusions.csv")
    expect refusal("plan").starts_with("exclusions.csv is missing.")
    write_roster(rows("ann ann"))
    expect refusal("plan") == "roster.csv: line 3: the id ann is used twice"
    remove_file("roster.csv")
    expect refusal("plan") == "roster.csv: no such file or folder"
  })
}

test "office hours by the 12-hour clock aren't taken for a night shift" with scenarios {
  with_office(Office { people: rows("ann bob", hours: "9:00-5:00") }, () => {
    expect refusal("plan --now 2027-01-07T09:00:00Z")
      == "roster.csv: line 2: hours should be like 09:00-17:00, by the 24-hour clock. "
        + "A night shift can last 14 hours at most"
  })
}

test "an exclusion in an extra column is refused, and the column is named" with scenarios {
  with_office(four_in_london, () => {
    write_file("exclusions.csv", "person,avoid,also avoid\nann,bob,dan\n")
    expect refusal("plan {friday}")
      == "exclusions.csv: there can't be a column \"also avoid\". "
        + "The only ones allowed are: person,avoid,why"
  })
}

test "ditto marks can't hide an exclusion or a person" with scenarios {
  (file, text) = each(
    ("exclusions.csv", "person,avoid,why\nann,bob,asked in person\nann,cat,\"\nann,dan,\"\n"),
    (
      "roster.csv",
      roster_header.replace("\n", ",note\n")
        + row("ann", zone: london).replace("\n", ",new starter\n")
        + rows("bob cat", zone: london).replace("\n", ",\"\n")
        + row("dan", zone: london).replace("\n", ",\n"),
    ),
  )

  with_office(four_in_london, () => {
    write_file(file, text)
    expect refusal("plan {friday}")
      == "{file}: line 3: a cell can't hold a line break. Look for a stray \" or a ditto mark"
  })
}

test "a damaged history is refused, and never overwritten" with scenarios {
  with_office(six_people, () => {
    _ = output("plan {friday}") + output("plan 2027-01-25 {friday}")
    saved = read_file("history.json") else panic("it was saved")
    write_file("history.json", each("", saved[..saved.size / 2], saved.replace("01-25", "01-24")))
    expect refusal("plan 2027-03-01 {friday}").starts_with("history.json is damaged: ")
  })
}
