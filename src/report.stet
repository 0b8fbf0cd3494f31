// What the office manager sees. Unlike an invitation, it may say that exclusions played a part.
import unicode
import zone
import ./attendance
import ./rounds { Group, Round }

pub fn describe(round: Round) -> Text {
  var text = "Round of {round.period.first} to {round.period.last}\n"
  text += section("Groups", round.groups.map(group => group_row(group)))
  text += section("Unmatched", round.unmatched.map(entry => [entry.id, entry.reason.explanation]))
  if not round.away.is_empty() { text += "Away: {round.away.join(", ")}\n" }
  if not round.dropped.is_empty() { text += "Dropped out: {round.dropped.join(", ")}\n" }
  text
}

fn group_row(group: Group) -> List<Text> {
  [group.members.join(", "), zone.format("%a %F %H:%M UTC", group.time), status(group)]
}

fn status(group: Group) -> Text {
  match group.attendance {
    :unknown => ""
    :missed => "missed"
    :met(came) => {
      absent = group.members.filter(id => not came.has(id))
      if absent.is_empty() { "met" } else { "met without {absent.join(", ")}" }
    }
  }
}

// Points out chats that may have happened, but that won't count until they're recorded.
pub fn attendance_reminder(earlier: [Round], now: Moment) -> Text {
  waiting = earlier.filter(round => not attendance.overdue_groups(round, now).is_empty())
  if waiting.is_empty() { return "" }
  days = waiting.map(round => "{round.period.first}").join(", ")
  "Attendance is still missing for {days}, so those chats don't count as met.\n"
}

fn section(title: Str, rows: [List<Text>]) -> Text {
  if rows.is_empty() { return "" }
  lines = unicode.format_table(rows, []).lines().map(line => "  {line}\n")
  "{title}:\n{lines.join("")}"
}
