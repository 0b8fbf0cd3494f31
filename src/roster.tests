import random
import ./helpers { fortnight, random_remark, roster_header, roster_of, row, rows }

fn refusal(text: Str) -> Text {
  _ = parse(text) catch problem { return problem.message }
  "accepted"
}

test "a spreadsheet's export is read, whatever its column order, case and spacing" {
  people = parse(
    "\u{feff}Name;ID;Desk;Email;Team;Timezone;Hours;Days;Away\r\n"
      + "Lee, Zoë; Zoe ;4;zoe@example.com;Design;Europe/Paris;9:00-17:00;;\r\n;;;;;;;;\r\n"
  )

  expect people.people.size == 1
  expect people.find("zoe")?.name == "Lee, Zoë"
  expect people.find("ann") is none
}

test "someone is available if they work on any day of the round" {
  people = roster_of(
    row("ann", away: "2027-01-11..2027-01-21") + row("bob", away: "2027-01-11..2027-01-22")
  )

  expect people.people.map(person => person.is_available(fortnight("2027-01-11"))) == [true, false]
}

test "nobody can be listed twice" {
  expect refusal(roster_header + rows("ann bob ANN")) == "line 4: the id ann is used twice"
  expect refusal(roster_header + row("ann") + "al,Al,Ann@example.com,,UTC,09:00-17:00,,\n")
    == "line 3: the email Ann@example.com is used twice"
}

test "a bad cell is refused with its line" {
  (good, bad, message) = each(
    ("ann,", "../ann,", "the id"),
    ("ANN", "", "the name"),
    ("ANN", "A\u{2028}Bcc: x", "the name"),
    ("Sales", "Sales\u{2028}and more", "the team"),
    ("@", " at ", "the email"),
    ("UTC", "Mars/Olympus", "the timezone"),
    ("09:00", "nine", "hours"),
    ("mon", "someday", "days"),
    ("yes", "soon", "away"),
  )

  line = row("ann", "Sales", days: "mon", away: "yes").replace(good, bad)
  expect refusal(roster_header + line).starts_with("line 2: {message} should be")
}

test "a line break in a name or a team is refused" {
  (good, bad) = each(("ANN", "\"A\nBcc: x\""), ("Sales", "\"Sales\nand more\""))
  expect refusal(roster_header + row("ann", "Sales").replace(good, bad))
    .starts_with("line 2: a cell can't hold a line break.")
}

test "a missing column or cell is refused" {
  expect refusal("").starts_with("there's no column id.")
  expect refusal(roster_header.replace("away", "awya")).starts_with("there's no column away.")
  expect refusal("{roster_header}ann,Ann\n").starts_with("line 2: ")
}

test "a damaged roster is read or refused, and never crashes" (position: u8, damage: Text) {
  line = row("ann", "Sales", days: "mon-fri", away: "2027-01-12..2027-01-13")
  cut = Int(position) % line.size
  people = roster_of("{line[..cut]}{damage}{line[cut + 1..]}") catch _ { return }
  for person in people.people { _ = person.is_available(fortnight("2027-01-11")) }
}

test "an email is used twice whatever its case, even beyond ASCII" {
  twin = each("ZOË", "zoe\u{308}")
  expect refusal(roster_header + row("a").replace("a@", "zoë@") + row("b").replace("b@", "{twin}@"))
    == "line 3: the email {twin}@example.com is used twice"
}

// It goes by the lines as they were typed, and not by the rows that CSV makes of them.
test "every person who's typed counts, or the roster is refused" {
  var accepted = 0, refused = 0
  for seed in 0..3000 {
    var rng = random.new(seed)
    listed = List.filled_by(rng.below(5), number => "p{number}")
    var lines: List<Text> = [roster_header.trim()]
    for id in listed { lines.push(row(id).trim()) }
    for heading in ["note", "desk", "\""].filter(_ => rng.chance(0.4)) {
      is_first = rng.chance(0.5)
      for at in 0..lines.size {
        cell = if at == 0 { heading } else { random_remark(edit rng) }
        lines[at] = if is_first { "{cell},{lines[at]}" } else { "{lines[at]},{cell}" }
      }
    }

    text = lines.join(if rng.chance(0.5) { "\n" } else { "\r\n" })
    people = parse(text) catch _ {
      expect text.contains("\"")
      refused += 1
      continue
    }

    expect people.people.map(person => "{person.id}") == listed
    accepted += 1
  }

  expect accepted > 500 and refused > 500
}
