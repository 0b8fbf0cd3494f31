// What the office manager sees. Unlike an invitation, it may say that exclusions played a part.
import time
import unicode
import zone
import ./roster { Id }
import ./rounds { Group, Round }

pub fn describe(round: Round) -> Text {
  var text = "Round of {round.period.first} to {round.period.last}\n"
  text += section("Groups", round.groups.map(group => group_row(group)))
  text += section("Unmatched", round.unmatched.map(entry => [entry.id, entry.reason.explanation]))
  if not round.away.is_empty() { text += "Away: {round.away.join(", ")}\n" }
  if not round.dropped.is_empty() { text += "Dropped out: {round.dropped.join(", ")}\n" }
  text
}

fn group_row(group: Group) -> List<Text> {
  [group.members.join(", "), zone.format("%a %F %H:%M UTC", group.time), status(group)]
}

fn status(group: Group) -> Text {
  match group.attendance {
    :unknown => ""
    :missed => "missed"
    :met(came) => {
      absent = group.members.filter(id => not came.has(id))
      if absent.is_empty() { "met" } else { "met without {absent.join(", ")}" }
    }
  }
}

// Points out chats that may have happened, but that won't count until they're recorded.
pub fn attendance_reminder(earlier: [Round], now: Moment) -> Text {
  waiting = earlier.filter(round => round.groups.any(group => group.is_overdue(now)))
  if waiting.is_empty() { return "" }
  days = waiting.map(round => "{round.period.first}").join(", ")
  "Attendance is still missing for {days}, so those chats don't count as met.\n"
}

pub fn repair_reminder(first_days: [time.Date]) -> Text {
  first_days.map(day => "The round of {day} needs a repair.\n").join("")
}

pub fn send_reminder(folder: Path) -> Text { "Send the messages in {folder}\n" }

// `outdated` lists those whose earlier message is wrong now that their round has changed.
pub fn resend_reminder(folder: Path, outdated: [Id]) -> Text {
  if outdated.is_empty() { return "Nobody needs a new message.\n" }
  "Send the new messages in {folder} to: {outdated.join(", ")}\n"
}

// Returns a line of totals for each round.
pub fn overview(all: [Round]) -> Text {
  headings: List<Text> = ["round", "met", "missed", "unknown", "called off", "sat out"]
  totals = all.map(round => {
    counts = [
      round.groups.count(group => group.attendance is :met(_)),
      round.groups.count(group => group.attendance is :missed),
      round.groups.count(group => group.attendance is :unknown),
      round.canceled.size,
      round.unmatched.size,
    ]
    ["{round.period.first}"] + counts.map(count => "{count}")
  })

  unicode.format_table([headings] + totals, [])
}

// Returns what happened to one person in each round, or none if no round mentions them.
pub fn personal_history(all: [Round], id: Id) -> Text? {
  rows: List<List<Text>> = all.flat_map(round => {
    events(round, id).map(event => ["{round.period.first}", event])
  })

  if rows.is_empty() { none } else { unicode.format_table(rows, []) }
}

fn events(round: Round, id: Id) -> List<Text> {
  var found = round.canceled
    .filter(members => members.has(id))
    .map(members => "chat with {others(members, id)} called off")
  if round.group_of(id) is some(group) {
    found.push(match group.attendance {
      :unknown => "chat with {others(group.members, id)} planned"
      :met(came) if came.has(id) => "met {others(came, id)}"
      :met(_) | :missed => "chat with {others(group.members, id)} missed"
    })
  }

  for entry in round.unmatched {
    if entry.id == id { found.push("sat out: {entry.reason.explanation}") }
  }

  if round.away.has(id) { found.push("away") }
  if round.dropped.has(id) { found.push("dropped out") }
  found
}

fn others(members: [Id], id: Id) -> Text { members.filter(other => other != id).join(" and ") }

fn section(title: Str, rows: [List<Text>]) -> Text {
  if rows.is_empty() { return "" }
  lines = unicode.format_table(rows, []).lines().map(line => "  {line}\n")
  "{title}:\n{lines.join("")}"
}
