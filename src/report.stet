// What the office manager sees. Unlike an invitation, it may say that exclusions played a part.
import unicode
import zone
import ./rounds { Group, Round }

pub fn describe(round: Round) -> Text {
  var text = "Round of {round.period.first} to {round.period.last}\n"
  text += section("Groups", round.groups.map(group => group_row(group)))
  text += section("Unmatched", round.unmatched.map(entry => [entry.id, entry.reason.explanation]))
  if not round.away.is_empty() { text += "Away: {round.away.join(", ")}\n" }
  text
}

fn group_row(group: Group) -> List<Text> {
  [group.members.join(", "), zone.format("%a %F %H:%M UTC", group.time)]
}

fn section(title: Str, rows: [List<Text>]) -> Text {
  if rows.is_empty() { return "" }
  lines = unicode.format_table(rows, []).lines().map(line => "  {line}\n")
  "{title}:\n{lines.join("")}"
}
