// The people who take part. The roster holds no exclusions, so invitations can be written from it.
import smtp
import tzdata
import unicode
import ./problem { Problem }
import ./schedule { Period, Schedule }
import ./sheet

// What the history, the exclusions and the commands call a person. It also names their invitation's
// file. It's in lower case, so that nobody has two spellings.
pub type Id = Text where is_id(it)

pub data Person { id: Id, name: Text, email: Text, team: Text, schedule: Schedule }

pub type Roster { pub readonly people: List<Person>, positions: Map<Text, Size> }
  // An id leads to the one person who has it.
  claim every id, at in @positions { at < @people.size and @people[at].id == id }
  claim every at, person in @people { @positions.get(person.id) == at }

const layout = sheet.Layout {
  columns: ["id", "name", "email", "team", "timezone", "hours", "days", "away"],
  other_columns: :allowed,
  allows_line_breaks: false,
}

const max_id_bytes = 200  // This leaves room for the rest of a file's name.

fn is_id(text: Str) -> Bool {
  1 <= text.size <= max_id_bytes
    and text[0] is 'a'..='z' | '0'..='9'
    and text.bytes.all(byte => byte is 'a'..='z' | '0'..='9' | '.' | '_' | '-')
}

pub fn parse_id(text: Str) -> Id? { Id.of(text.lower_ascii()) }

// Reads an id from the command line, and refuses a word that isn't one.
pub fn require_id(word: Str) -> Id { parse_id(word) else fail Problem("\"{word}\" isn't an id") }

pub fn parse(text: Str) -> Roster {
  var people = List<Person>(), positions = Map<Text, Size>(), emails = Set<Text>()
  for row in sheet.read(text, layout) {
    person = parse_person(row)
    if positions.has(person.id) { fail row.problem("the id {person.id} is used twice") }

    // A second row for one person would get around their exclusions.
    if not emails.add(unicode.name_key(person.email)) {
      fail row.problem("the email {person.email} is used twice")
    }

    positions[person.id] = people.size
    people.push(person)
  }

  Roster { people, positions }
}

// Names and teams go into messages as they are.
fn is_one_line(text: Str) -> Bool { not text.char_list().any(c => c.is_unsafe_to_print()) }

fn parse_person(row: sheet.Row) -> Person {
  [id, name, email, team, place, hours, days, away] = row.cells else panic("a cell for each column")
  if name.is_empty() or not is_one_line(name) {
    fail row.problem("the name should be one line of text")
  }

  if not is_one_line(team) { fail row.problem("the team should be one line of text") }
  if smtp.Address.parse_international(email) is none {
    fail row.problem("the email should be like ann@example.com")
  }

  schedule = Schedule {
    zone: tzdata.load(place) else fail row.problem("the timezone should be like Europe/London"),
    hours: schedule.parse_hours(hours) else fail row.problem(
      "hours should be like 09:00-17:00, by the 24-hour clock. "
        + "A night shift can last {schedule.max_night_hours} hours at most"
    ),
    days: schedule.parse_days(days) else fail row.problem("days should be like mon-wed fri"),
    away: schedule.parse_absence(away)
      else fail row.problem("away should be blank, yes, or like 2027-01-11 2027-02-01..2027-02-12"),
  }

  Person {
    id: parse_id(id)
      else fail row.problem("the id should be letters and digits, like ann or a.lee2"),
    name,
    email,
    team,
    schedule,
  }
}

pub fn Roster.find(self, id: Str) -> read Person? {
  claim if result is some(person) { person.id == id and @people.any(listed => listed.id == id) }
  claim every person in @people {
    if person.id == id { result is some(found) and identical(found, person) }
  }

  @people[try @positions.get(id)]
}

// A person is available if they work at some time in the round.
pub fn Person.is_available(self, period: Period) -> Bool {
  claim result == any start: Moment { @schedule.allows_chat(period, start) }

  not @schedule.shifts(period).is_empty()
}
