// The private list of people who must never be put together.
import ./roster { Id, Roster }
import ./sheet

pub type Exclusions { pairs: Set<(Text, Text)> }

pub fn Exclusions.new() -> Exclusions { Exclusions { pairs: Set() } }

pub fn Exclusions.forbids(self, a: Str, b: Str) -> Bool {
  @pairs.has((copy a, copy b)) or @pairs.has((copy b, copy a))
}

pub fn Exclusions.forbids_any(self, members: [Id]) -> Bool {
  members.any(a => members.any(b => @forbids(a, b)))
}

fn Exclusions.add(edit self, person: Str, avoided: Str) {
  // An exclusion holds both ways, and adding one changes no other.
  claim @forbids(person, avoided) and @forbids(avoided, person)
  claim every a: Text, b: Text {
    is_new = (a == person and b == avoided) or (a == avoided and b == person)
    @forbids(a, b) == (is_new or (old self).forbids(a, b))
  }

  @pairs.add((copy person, copy avoided))
}

pub fn Exclusions.pairs(self) -> List<(Text, Text)> { @pairs.keys() }

const layout = sheet.Layout {
  columns: ["person", "avoid"],
  other_columns: :refused_except(["why"]),  // Any other might hold more ids.
  allows_line_breaks: false,
}

// An id that isn't on the roster is refused, since a typo would let two people meet.
pub fn parse(text: Str, people: Roster) -> Exclusions {
  var exclusions = Exclusions()
  for row in sheet.read(text, layout) {
    person = known_id(row, row.cells[0], people)
    avoided = known_id(row, row.cells[1], people)
    if person == avoided { fail row.problem("it names the same person twice") }
    exclusions.add(person, avoided)
  }

  exclusions
}

fn known_id(row: sheet.Row, cell: Str, people: Roster) -> Id {
  person =
    people.find(cell.lower_ascii()) else fail row.problem("\"{cell}\" isn't an id on the roster")
  person.id
}
