import ./helpers { at, fortnight, ids }
import ./problem { Problem }

const header = "round,id,time,with,to\n"
const invitation = "2027-01-11..2027-01-24,bob,2027-01-14T10:00:00Z,ann cat,bob@example.com"

fn to_bob() -> Delivery {
  chat = Chat { members: ids("ann bob cat"), time: at("2027-01-14T10:00") }
  Delivery {
    period: fortnight("2027-01-11"),
    id: "bob",
    sent: Sent { email: "bob@example.com", chat },
  }
}

test "a sheet is read as a spreadsheet may have saved it" {
  (mark, separator, ending) = (each("", "\u{feff}"), each(",", ";", "\t"), each("\n", "\r\n"))
  body = "\"Hello Bob,\n\nA, b, c, d, e, f, g; \"\"h\"\".\n\nSo long, and thanks, Ann.\""
  lines: List<List<Str>> = [
    ["Body", " TO ", "With", "time", "ID", "round"],
    ["", "", "", "", "", ""],
    [
      body,
      "bob@example.com ",
      "Cat  ANN",
      "2027-01-14T11:00:00+01:00",
      " Bob",
      "2027-01-11..2027-01-24",
    ],
  ]

  expect parse(mark + lines.map(line => line.join(separator) + ending).join("")) == [to_bob()]
}

test "the punctuation in a body isn't taken for the sheet's separator" {
  (separator, mark) = (each(",", ";", "\t", "|"), each(",", ";", "\t", "|"))
  body = "\"Hello Bob{mark}\n\n{"Ann{mark} and Cat\n".repeat(6)}Bye.\""
  text = "{header.trim()},body\n{invitation},".replace(",", separator) + "{body}\n"
  expect parse(text) == [to_bob()]
  expect parse(text.replace("with", "partners")) fails Problem {
    message: "there's no column with. The first line should be: round,id,time,with,to",
  }
}

test "a note that there's no chat has neither a time nor partners" {
  expect parse("{header}2027-01-11..2027-01-24,bob, ,,bob@example.com\n")
    == [Delivery { ..to_bob(), sent: Sent { email: "bob@example.com", chat: none } }]
}

test "a missing column is named" {
  column = each("round", "id", "time", "with", "to")
  expect parse("{header.replace(column, "other")}{invitation}\n") fails Problem {
    message: "there's no column {column}. The first line should be: round,id,time,with,to",
  }
}

test "a cell that isn't of its form is refused, by its line and column" {
  (column, cell) = each(
    (0, ""),
    (0, "2027-01-11"),
    (0, "2027-01-11..2027-01-23"),
    (0, "2027-01-11..2027-01-25"),
    (0, "2027-01-24..2027-01-11"),
    (0, "2027-02-16..2027-02-29"),
    (1, ""),
    (1, "bob cat"),
    (2, ""),
    (2, "Thursday"),
    (2, "2027-01-14"),
    (2, "2027-01-14 10:00:00"),
    (3, ""),
    (3, "ann & cat"),
    (4, ""),
    (4, "bob"),
  )

  var row = invitation.split(',').list()
  row[column] = cell
  _ = parse("{header}{invitation}\n{row.join(",")}\n") catch e {
    expect e.message.starts_with("line 3: {header.trim().split(',').list()[column]} ")
    return
  }

  panic("it was accepted")
}
