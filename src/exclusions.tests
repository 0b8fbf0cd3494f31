import ./helpers { roster_of, rows }
import ./problem { Problem }

fn read(text: Str) -> Exclusions { parse(text, roster_of(rows("ann bob cat"))) }

test "an exclusion holds both ways, however its ids are typed" {
  exclusions = read("Person,Avoid,Note\n ANN ,bob,asked in May\n")
  expect exclusions.forbids("ann", "bob") and exclusions.forbids("bob", "ann")
  expect not exclusions.forbids("ann", "cat")
}

test "a line that might be a mistyped exclusion is refused" {
  expect read("person,avoid\nann,bbo\n") fails Problem {
    message: "line 2: \"bbo\" isn't an id on the roster",
  }

  expect read("person,avoid\nann,\n") fails Problem {
    message: "line 2: \"\" isn't an id on the roster",
  }

  expect read("person,avoid\nann,ann\n") fails Problem {
    message: "line 2: it names the same person twice",
  }

  expect read("person,avoid,Avoid\nann,bob,cat\n") fails Problem { .. }
  expect read(each("", "ann,bob\n", "person,avoid\nann,bob,cat\n")) fails Problem { .. }
}

test "a second id is refused even if a spreadsheet has padded the first line for it" {
  expect read("person,avoid,\nann,bob,cat\n") fails Problem {
    message: "line 2: \"cat\" is in a column that has no heading",
  }
}
