// The CSV sheet that goes to a mail merge, and comes back to be recorded as sent.
import csv
import smtp
import time
import ./invitations
import ./outbox { Unsent }
import ./roster { Id, Roster }
import ./rounds { Chat, Delivery, Sent }
import ./schedule { Period, days_in_round }
import ./sheet

pub fn write(rows: [Unsent], people: Roster) -> Text {
  var writer = csv.Writer.for_programs(',', line_ending: :lf)
  writer.write_row(["round", "id", "time", "with", "to", "subject", "body"])
  for row in rows { writer.write_row(cells(row, people)) }
  writer.take_text()
}

fn cells(row: Unsent, people: Roster) -> List<Text> {
  (period, id) = (row.period, row.notice.to)
  letter = invitations.compose(row.notice, period, people)
  (start, partners) = match row.notice.chat() {
    some(chat) => ("{time.Timestamp.of(chat.time)}", chat.partners_of(id).join(" "))
    none => ("", "")
  }

  ["{period.first}..{period.last}", id, start, partners, letter.email, letter.subject, letter.body]
}

// The subject and the body may have been reworded or removed, so they aren't read.
const layout = sheet.Layout {
  columns: ["round", "id", "time", "with", "to"],
  other_columns: :allowed,
  allows_line_breaks: true,
}

pub fn parse(text: Str) -> List<Delivery> {
  sheet.read(text, layout).map(row => parse_delivery(row))
}

fn parse_delivery(row: sheet.Row) -> Delivery {
  [days, person, start, partners, email] = row.cells else panic("a cell for each column")
  period = parse_round(days)
    else fail row.problem("round should be {days_in_round} days, like 2027-01-11..2027-01-24")
  id = roster.parse_id(person)
    else fail row.problem("id should be letters and digits, like ann or a.lee2")
  chat = parse_chat(row, id, start, partners)
  if smtp.Address.parse_international(email) is none {
    fail row.problem("to should be an email, like ann@example.com")
  }

  Delivery { period, id, sent: Sent { email, chat } }
}

fn parse_round(text: Str) -> Period? {
  period = try schedule.parse_period(text)
  if time.days_between(period.first, period.last) + 1 == days_in_round { period } else { none }
}

fn parse_chat(row: sheet.Row, id: Id, start: Str, partners: Str) -> Chat? {
  if start.is_empty() and partners.is_empty() { return none }
  if start.is_empty() { fail row.problem("time can't be blank unless with is too") }
  if partners.is_empty() { fail row.problem("with can't be blank unless time is too") }

  moment = time.parse(start) else fail row.problem("time should be like 2027-01-12T10:00:00Z")
  others = partners.words().map(word => {
    roster.parse_id(word) else fail row.problem("with should be ids, like bob cat")
  })

  Chat { members: (others + [id]).sorted(), time: moment }
}
