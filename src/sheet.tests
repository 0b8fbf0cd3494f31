const layout = Layout { columns: ["id"], other_columns: :allowed, allows_line_breaks: false }

test "a cell is only ever ignored if it's blank, or under a heading of its own" {
  headings = [each("", " ", "desk"), "id", each("", " ", "note"), each("", "floor")]
  cells = [each("", "x"), each("", "ann"), each("", " ", "x"), each("", "x")]
  separator = each(",", ";")
  text = "{headings.join(separator)}\n{cells.join(separator)}\n"
  if headings.count(heading => heading == " ") > 1 {
    expect read(text, layout) fails Problem { message: "line 1: two columns have the same name" }
  } else if any at in 0..cells.size { headings[at].is_blank() and not cells[at].is_blank() } {
    expect read(text, layout) fails Problem { .. }
  } else {
    expect read(text, layout).map(row => row.cells[0]).join(" ") == cells[1]
  }
}

test "a line break in any cell is refused by its row's first line, unless it's allowed" {
  var cells: List<List<Text>> = [["id", "note"], ["ann", "x"], ["", ""], ["bob", "y"]]
  (row, column, gap) = (each(0..4), each(0..2), each("\n", "\r\n", "\r", "\n\n"))
  cell = cells[row][column]
  cells[row][column] = each("\"{gap}{cell}\"", "\"{cell}{gap}\"")
  text = cells.map(line => "\n{line.join(",")}\n").join("")
  expect read(text, layout) fails Problem { message }
    and message.starts_with("line {2 * row + 2}: a cell can't hold a line break.")
  expect read(text, Layout { ..layout, allows_line_breaks: true }).map(found => found.cells[0])
    == ["ann", "bob"]
}
