test "a cell is only ever ignored if it's blank, or under a heading of its own" {
  headings = [each("", " ", "desk"), "id", each("", " ", "note"), each("", "floor")]
  cells = [each("", "x"), each("", "ann"), each("", " ", "x"), each("", "x")]
  separator = each(",", ";")
  text = "{headings.join(separator)}\n{cells.join(separator)}\n"
  if headings.count(heading => heading == " ") > 1 {
    expect read(text, ["id"]) fails Problem { message: "line 1: two columns have the same name" }
  } else if any at in 0..cells.size { headings[at].is_blank() and not cells[at].is_blank() } {
    expect read(text, ["id"]) fails Problem { .. }
  } else {
    expect read(text, ["id"]).map(row => row.cells[0]).join(" ") == cells[1]
  }
}
