// Reads the CSV files that the office manager keeps in a spreadsheet.
import csv
import unicode
import ./problem { Problem }

// What one kind of file has to hold, and what else it may.
pub data Layout {
  columns: List<Text>,  // Each has to be there, so that a misspelled heading can't hide its cells.
  other_columns: OtherColumns,
  allows_line_breaks: Bool,
}

// Their cells are never read.
pub type OtherColumns = allowed | refused_except(List<Text>)

// A row's cells, and the line that it begins on.
pub data Row { line: Int, cells: List<Text> }

// Returns the rows that aren't blank, with their cells trimmed and in the order of the layout.
pub fn read(text: Str, layout: Layout) -> List<Row> {
  {
    separator = find_separator(text, layout.columns)
    check_headings(first_row(text, separator), layout)
    read_rows(text, separator, layout)
  } catch csv.ParseError(e) {
    fail Problem("line {e.line}: {e.kind.message()}")
  }
}

// Returns the headings as they were typed. A reader that goes by their names can't give those,
// since it refuses two that are the same before it shows any.
fn first_row(text: Str, separator: csv.Separator) -> Row {
  var reader = csv.reader(text, separator)
  _ = reader.next()
  Row { line: reader.line, cells: reader.row }
}

fn check_headings(headings: Row, layout: Layout) {
  if not layout.allows_line_breaks { check_one_line(headings.line, headings.cells) }
  :refused_except(others) = layout.other_columns else return
  known = layout.columns + others
  unknown =
    headings.cells.filter(heading => not (heading.is_blank() or known.has(column_name(heading))))
  if unknown.is_empty() { return }
  names = unknown.map(heading => "\"{heading.trim()}\"").join(" or ")
  fail Problem("there can't be a column {names}. The only ones allowed are: {known.join(",")}")
}

fn read_rows(text: Str, separator: csv.Separator, layout: Layout) -> List<Row> {
  var reader = csv.named_reader(text, separator)
  reader.rename_columns(name => column_name(name))
  positions = layout.columns.map(column => position_of(column, reader.names, layout))
  var rows = List<Row>()
  while reader.next() {
    if not layout.allows_line_breaks { check_one_line(reader.line, reader.row) }
    check_no_stray_cell(reader)
    cells = positions.map(at => copy unicode.trim(reader.row[at]))
    if cells.any(cell => not cell.is_empty()) { rows.push(Row { line: reader.line, cells }) }
  }

  rows
}

fn position_of(column: Text, names: [Text], layout: Layout) -> Size {
  names.find(column) else fail Problem(
    "there's no column {column}. The first line should be: {layout.columns.join(",")}"
  )
}

// Two stray quotes make one cell of all that's between them, which would hide the rows there.
fn check_one_line(line: Int, cells: [Text]) {
  if cells.any(cell => cell.has('\n') or cell.has('\r')) {
    fail Problem("line {line}: a cell can't hold a line break. Look for a stray \" or a ditto mark")
  }
}

// A cell with no heading may have spilled over from the one before.
fn check_no_stray_cell(reader: csv.Reader) {
  for at, heading in reader.names {
    cell = unicode.trim(reader.row[at])
    if heading.is_empty() and not cell.is_empty() {
      fail Problem("line {reader.line}: \"{cell}\" is in a column that has no heading")
    }
  }
}

fn column_name(heading: Str) -> Text { heading.trim().lower_ascii() }

// The lines of a message's body can mislead the guess, so it only breaks a tie.
fn find_separator(text: Str, columns: [Text]) -> csv.Separator {
  choices: List<csv.Separator> = [csv.guess_separator(text), ',', ';', '\t', '|']
  choices.min_by(separator => missing_columns(text, separator, columns))
    else panic("there are five")
}

fn missing_columns(text: Str, separator: csv.Separator, columns: [Text]) -> Int {
  headings = first_row(text, separator) catch csv.ParseError(_) { return columns.size }
  columns.count(column => not headings.cells.any(heading => column_name(heading) == column))
}

pub fn Row.problem(self, message: Str) -> Problem { Problem("line {@line}: {message}") }
