// Reads the CSV files that the office manager keeps in a spreadsheet.
import csv
import unicode
import ./problem { Problem }

// A row's cells, trimmed, in the order that their columns were asked for.
pub data Row { line: Int, cells: List<Text> }

// Every column has to be there, so that a misspelled heading can't hide its cells. Other columns
// and blank rows are ignored, but a cell with no heading may have spilled over, so it's refused.
// If `optional` is given, it lists the only other columns that there may be.
pub fn read(
  text: Str,
  columns: [Str],
  optional: [Str]? = none,
  allows_line_breaks: Bool = false,
) -> List<Row> {
  {
    separator = find_separator(text, columns)

    // The headings are checked as they were typed, before they're trimmed or compared.
    var top = csv.reader(text, separator)
    _ = top.next()
    if not allows_line_breaks { check_one_line(top) }
    if optional is some(others) { check_headings(top.row, columns + others) }

    var reader = csv.named_reader(text, separator)
    reader.rename_columns(name => column_name(name))
    if columns.first_where(column => not reader.names.any(name => name == column)) is some(column) {
      fail Problem("there's no column {column}. The first line should be: {columns.join(",")}")
    }

    var rows = List<Row>()
    while reader.next() {
      if not allows_line_breaks { check_one_line(reader) }
      for at, heading in reader.names {
        cell = unicode.trim(reader.row[at])
        if heading.is_empty() and not cell.is_empty() {
          fail Problem("line {reader.line}: \"{cell}\" is in a column that has no heading")
        }
      }

      cells = columns.map(column => copy unicode.trim(reader.get(column) else panic("it's there")))
      if cells.any(cell => not cell.is_empty()) { rows.push(Row { line: reader.line, cells }) }
    }

    rows
  } catch csv.ParseError(e) {
    fail Problem("line {e.line}: {e.kind.message()}")
  }
}

// Two stray quotes make one cell of all that's between them, which would hide the rows there.
fn check_one_line(reader: csv.Reader) {
  if reader.row.any(cell => cell.has('\n') or cell.has('\r')) {
    fail Problem(
      "line {reader.line}: a cell can't hold a line break. Look for a stray \" or a ditto mark"
    )
  }
}

fn check_headings(headings: [Text], allowed: [Str]) {
  unknown = headings.filter(heading => {
    not (heading.is_blank() or allowed.any(column => column == column_name(heading)))
  })

  if unknown.is_empty() { return }
  names = unknown.map(heading => "\"{heading.trim()}\"").join(" or ")
  fail Problem("there can't be a column {names}. The only ones allowed are: {allowed.join(",")}")
}

fn column_name(heading: Str) -> Text { heading.trim().lower_ascii() }

// The lines of a message's body can mislead the guess, so it only breaks a tie.
fn find_separator(text: Str, columns: [Str]) -> csv.Separator {
  choices: List<csv.Separator> = [csv.guess_separator(text), ',', ';', '\t', '|']
  choices.min_by(separator => missing_columns(text, separator, columns))
    else panic("there are five")
}

fn missing_columns(text: Str, separator: csv.Separator, columns: [Str]) -> Int {
  var reader = csv.reader(text, separator)
  _ = reader.next() catch csv.ParseError(_) { return columns.size }
  columns.count(column => not reader.row.any(heading => column_name(heading) == column))
}

pub fn Row.problem(self, message: Str) -> Problem { Problem("line {@line}: {message}") }
