// The CSV sheet that goes to a mail merge.
import csv
import time
import ./invitations
import ./outbox { Unsent }
import ./roster { Roster }

pub fn write(rows: [Unsent], people: Roster) -> Text {
  var writer = csv.Writer.for_programs(',', line_ending: :lf)
  writer.write_row(["round", "id", "time", "with", "to", "subject", "body"])
  for row in rows { writer.write_row(cells(row, people)) }
  writer.take_text()
}

fn cells(row: Unsent, people: Roster) -> List<Text> {
  (period, id) = (row.period, row.notice.to)
  letter = invitations.compose(row.notice, period, people)
  (start, partners) = match row.notice.chat {
    some(chat) => ("{time.Timestamp.of(chat.time)}", chat.partners_of(id).join(" "))
    none => ("", "")
  }

  ["{period.first}..{period.last}", id, start, partners, letter.email, letter.subject, letter.body]
}
