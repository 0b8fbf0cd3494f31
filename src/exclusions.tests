import random
import ./helpers { random_remark, roster_of, rows }
import ./problem { Problem }

fn read(text: Str) -> Exclusions { parse(text, roster_of(rows("ann bob cat"))) }

test "an exclusion holds both ways, however its ids are typed" {
  exclusions = read("Person,Avoid,Why\n ANN ,bob,asked in May\n")
  expect exclusions.forbids("ann", "bob") and exclusions.forbids("bob", "ann")
  expect not exclusions.forbids("ann", "cat")
}

test "a line that might be a mistyped exclusion is refused" {
  expect read("person,avoid\nann,bbo\n") fails Problem {
    message: "line 2: \"bbo\" isn't an id on the roster",
  }

  expect read("person,avoid\nann,\n") fails Problem {
    message: "line 2: \"\" isn't an id on the roster",
  }

  expect read("person,avoid\nann,ann\n") fails Problem {
    message: "line 2: it names the same person twice",
  }

  expect read("person,avoid,Avoid\nann,bob,cat\n") fails Problem { .. }
  expect read(each("", "ann,bob\n", "person,avoid\nann,bob,cat\n")) fails Problem { .. }
}

test "a second id is refused even if a spreadsheet has padded the first line for it" {
  expect read("person,avoid,\nann,bob,cat\n") fails Problem {
    message: "line 2: \"cat\" is in a column that has no heading",
  }
}

test "any other heading is named as it was typed, even if its column is empty" {
  (headings, names) = each(
    ("person,avoid, Note ", `"Note"`),
    ("person,aviod", `"aviod"`),
    ("also,why,person,avoid,also", `"also" or "also"`),
    ("person;avoid;2;3", `"2" or "3"`),
  )

  expect read("{headings}\n") fails Problem {
    message: "there can't be a column {names}. The only ones allowed are: person,avoid,why",
  }
}

test "the words under why have no effect, and a padded first line is no heading" {
  exclusions = read("why,person,avoid,\ncat,ann,bob,\n\"bob, cat\",,,\n")
  expect exclusions.pairs() == [("ann", "bob")]
}

// It goes by the lines as they were typed, and not by the rows that CSV makes of them.
test "every exclusion that's typed counts, or the file is refused" {
  people = roster_of(rows("p0 p1 p2 p3 p4 p5 p6 p7"))
  var accepted = 0, refused = 0
  for seed in 0..3000 {
    var rng = random.new(seed), listed = List<(Text, Text)>()
    extras = ["why", "also avoid", "", "\""].filter(_ => rng.chance(0.3))
    var lines: List<Text> = [(["person", "avoid"] + extras).join(",")]
    for number in 0..rng.below(5) {
      (person, avoided, other) = ("p{number}", "p{4 + rng.below(4)}", "p{4 + rng.below(4)}")
      var cells: List<Text> = [person, avoided]
      listed.push((person, avoided))
      for heading in extras {
        if heading == "why" or rng.chance(0.7) {
          cells.push(random_remark(edit rng))
        } else {
          cells.push(other)
          listed.push((person, other))
        }
      }

      lines.push(cells.join(","))
    }

    text = lines.join(if rng.chance(0.5) { "\n" } else { "\r\n" })
    exclusions = parse(text, people) catch _ {
      expect extras.any(heading => heading != "why") or text.contains("\"")
      refused += 1
      continue
    }

    expect Set.of(exclusions.pairs()) == Set.of(listed)
    accepted += 1
  }

  expect accepted > 500 and refused > 500
}
