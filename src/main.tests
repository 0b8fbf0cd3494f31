// What the tests in end_to_end/ share: an office to start from, a way to run a command in it, and
// ways to read what the command left. That folder has a file for each command.
import csv
import json
import server/scenarios { main_host, read_file, run_command, start_command, write_file }
import ./helpers { group, london, roster_header, round_of, row, rows }
import ./rounds { Round }

// What the folder holds when a test begins.
pub data Office {
  people: Text,              // The roster's rows.
  excluded: Text = "",       // The rows of the exclusions.
  rounds: List<Round> = [],  // Everyone who has a group in one has an invitation on file too.
}

// Runs a scene on a simulated machine that has the real main, and this office in its folder.
pub fn with_office(setup: Office, scene: fn()) {
  scenarios.run(main, autostart: false, () => {
    write_roster(setup.people)
    write_exclusions(setup.excluded)
    if not setup.rounds.is_empty() { write_history(setup.rounds) }
    for round in setup.rounds {
      for id in round.groups.flat_map(group => copy group.members[..]) {
        write_file("invitations/{round.period.first}/{id}.txt", "An earlier invitation.\n")
      }
    }

    scene()
  })
}

pub fn write_roster(lines: Str) { write_file("roster.csv", roster_header + lines) }
pub fn write_exclusions(lines: Str) { write_file("exclusions.csv", "person,avoid\n{lines}") }

pub fn write_history(all: [Round]) {
  write_file("history.json", json.encode(History { rounds: copy all }))
}

// Ann and Bob can't meet each other, Eve shares no hours with anyone, and Fay is away.
pub const six_people = Office {
  people: rows("ann bob cat dan") + row("eve", hours: "20:00-23:00") + row("fay", away: "yes"),
  excluded: "ann,bob\n",
}

// This is the plan that six_people get on the Friday.
pub const first_round = """
  Round of 2027-01-11 to 2027-01-24
  Groups:
    bob, cat  Tue 2027-01-19 16:30 UTC
    ann, dan  Fri 2027-01-22 09:00 UTC
  Unmatched:
    eve  has no half hour of work left in common with anyone available
  Away: fay

  """

pub const four_in_london = Office { people: rows("ann bob cat dan", zone: london) }

// This gives Ann and Dan the 19th at 16:30, and Bob and Cat the 21st at 14:00.
pub fn plan_four_in_london() {
  expect output("plan {friday}")
    .contains("ann, dan  Tue 2027-01-19 16:30 UTC\n  bob, cat  Thu 2027-01-21 14:00 UTC\n")
}

// Ann and Bob's chat is on the 20th at 10:00.
pub const one_pair = Office {
  people: rows("ann bob"),
  rounds: [round_of("2027-01-11", [group("ann bob")])],
}

pub const one_trio = Office {
  people: rows("ann bob cat"),
  rounds: [round_of("2027-01-11", [group("ann bob cat")])],
}

// Ann and Bob's chat is on the round's second day, and Cat and Dan's is in its second week.
pub const two_chats = Office {
  people: rows("ann bob cat dan"),
  rounds: [
    round_of("2027-01-11", [
      group("ann bob", time: "2027-01-12T10:00"),
      group("cat dan", time: "2027-01-21T14:00"),
    ]),
  ],
}

pub const friday = "--now 2027-01-08T09:00:00Z"  // The first round starts on the Monday after this.
pub const monday = "--now 2027-01-11T09:00:00Z"
pub const tuesday = "--now 2027-01-12T09:00:00Z"
pub const wednesday = "--now 2027-01-13T09:00:00Z"
pub const afterward = "--now 2027-01-23T09:00:00Z"  // The first round's last working day is over.

// Returns what a command prints, which has to succeed.
pub fn output(arguments: Str) -> Text {
  result = run_command(arguments)
  expect result.exit_code == 0 and result.stderr == ""
  result.stdout
}

// Returns the message of a command that has to fail, and leave the history and the messages alone.
pub fn refusal(arguments: Str, exit_code: u8 = 1) -> Text {
  before = (read_file("history.json"), files_below("invitations"))
  result = run_command(arguments)
  expect result.exit_code == exit_code and result.stdout == ""
  expect (read_file("history.json"), files_below("invitations")) == before
  result.stderr.trim_prefix("coffee: ").trim_end()
}

// Runs a command whose output nobody reads, and returns what it says of that.
pub fn unread(arguments: Str) -> Text {
  process = start_command(arguments)
  process.close_output()
  expect process.wait_for_exit(1m) == 3
  process.stderr()
}

// Returns what a command prints, or else what it says when its output is lost.
pub fn printed_by(arguments: Str, is_output_lost: Bool) -> Text {
  if is_output_lost { unread(arguments) } else { output(arguments) }
}

pub fn saved_rounds() -> List<Round> {
  saved = read_file("history.json") else panic("it was saved")
  json.decode_saved<History>(saved).rounds
}

pub fn saved_round() -> Round { saved_rounds()[0] }

// Returns each file's text, by its path below this folder.
pub fn files_below(folder: Str) -> Map<Text, Text> {
  var found = Map<Text, Text>()
  for path, contents in main_host().edit_disk(disk => copy disk.files) {
    if path.strip_prefix("{folder}/") is some(name) { found[name] = contents.utf8_lossy() }
  }

  found
}

// Returns the message that's on file for this person in the first round.
pub fn message_to(id: Str) -> Text? { read_file("invitations/2027-01-11/{id}.txt") }

pub const sheet_header = "round,id,time,with,to,subject,body\n"

pub fn note_that_chat_is_off(id: Str) -> Text {
  name = id.upper_ascii()
  """
    2027-01-11..2027-01-24,{id},,,{id}@example.com,"Coffee round, 2027-01-11 to 2027-01-24","Hello {name},

    The coffee chat that you were invited to is off, sorry.

    This replaces any earlier message about this round."

    """
}

pub fn note_that_chat_was_rearranged(id: Str) -> Text {
  note_that_chat_is_off(id).replace(
    "The coffee chat that you were invited to is off, sorry.",
    "Your coffee chat was rearranged, so you can ignore the invitation that we last sent you.",
  )
}

// Returns the id, the time and the partners of each row of the outbox.
pub fn waiting(now: Str) -> List<Text> {
  csv.rows(output("outbox {now}"), ',')[1..].map(cells => cells[1..4].join(" ").trim())
}

// Records all that's in the outbox as sent.
pub fn send_all(now: Str) {
  count = waiting(now).size
  write_file("mail.csv", output("outbox {now}"))
  expect output("sent mail.csv {now}") == "Recorded as sent: {count}\n"
  expect output("outbox {now}") == sheet_header
}
