// What the tests in end_to_end/ share: an office to start from, a way to run a command in it, and
// ways to read what the command left. That folder has a file for each command.
import csv
import json
import server/scenarios {
  main_host, read_file, remove_file, run_command, start_command, write_file,
}
import ./helpers { group, ids, london, met, roster_header, round_of, row, rows }

// What the folder holds when a test begins.
pub data Office {
  people: Text,              // The roster's rows.
  excluded: Text = "",       // The rows of the exclusions.
  rounds: List<Round> = [],  // Everyone who has a group in one has an invitation on file too.
}

// Runs a scene on a simulated machine that has the real main, and this office in its folder.
pub fn with_office(setup: Office, scene: fn()) {
  scenarios.run(main, autostart: false, () => {
    write_roster(setup.people)
    write_exclusions(setup.excluded)
    if not setup.rounds.is_empty() { write_history(setup.rounds) }
    for round in setup.rounds {
      for id in round.groups.flat_map(group => copy group.members[..]) {
        write_file("invitations/{round.period.first}/{id}.txt", "An earlier invitation.\n")
      }
    }

    scene()
  })
}

pub fn write_roster(lines: Str) { write_file("roster.csv", roster_header + lines) }
pub fn write_exclusions(lines: Str) { write_file("exclusions.csv", "person,avoid\n{lines}") }

pub fn write_history(all: [Round]) {
  write_file("history.json", json.encode(History { rounds: copy all }))
}

// Ann and Bob can't meet each other, Eve shares no hours with anyone, and Fay is away.
pub const six_people = Office {
  people: rows("ann bob cat dan") + row("eve", hours: "20:00-23:00") + row("fay", away: "yes"),
  excluded: "ann,bob\n",
}

// This is the plan that six_people get on the Friday.
pub const first_round = """
  Round of 2027-01-11 to 2027-01-24
  Groups:
    bob, cat  Tue 2027-01-19 16:30 UTC
    ann, dan  Fri 2027-01-22 09:00 UTC
  Unmatched:
    eve  has no half hour of work left in common with anyone available
  Away: fay

  """

pub const four_in_london = Office { people: rows("ann bob cat dan", zone: london) }

// This gives Ann and Dan the 19th at 16:30, and Bob and Cat the 21st at 14:00.
pub fn plan_four_in_london() {
  expect output("plan {friday}")
    .contains("ann, dan  Tue 2027-01-19 16:30 UTC\n  bob, cat  Thu 2027-01-21 14:00 UTC\n")
}

// Ann and Bob's chat is on the 20th at 10:00.
pub const one_pair = Office {
  people: rows("ann bob"),
  rounds: [round_of("2027-01-11", [group("ann bob")])],
}

pub const one_trio = Office {
  people: rows("ann bob cat"),
  rounds: [round_of("2027-01-11", [group("ann bob cat")])],
}

// Ann and Bob's chat is on the round's second day, and Cat and Dan's is in its second week.
pub const two_chats = Office {
  people: rows("ann bob cat dan"),
  rounds: [
    round_of("2027-01-11", [
      group("ann bob", time: "2027-01-12T10:00"),
      group("cat dan", time: "2027-01-21T14:00"),
    ]),
  ],
}

pub const friday = "--now 2027-01-08T09:00:00Z"  // The first round starts on the Monday after this.
pub const monday = "--now 2027-01-11T09:00:00Z"
pub const tuesday = "--now 2027-01-12T09:00:00Z"
pub const wednesday = "--now 2027-01-13T09:00:00Z"
pub const afterward = "--now 2027-01-23T09:00:00Z"  // The first round's last working day is over.

// Returns what a command prints, which has to succeed.
pub fn output(arguments: Str) -> Text {
  result = run_command(arguments)
  expect result.exit_code == 0 and result.stderr == ""
  result.stdout
}

// Returns the message of a command that has to fail, and leave the history and the messages alone.
pub fn refusal(arguments: Str, exit_code: u8 = 1) -> Text {
  before = (read_file("history.json"), files_below("invitations"))
  result = run_command(arguments)
  expect result.exit_code == exit_code and result.stdout == ""
  expect (read_file("history.json"), files_below("invitations")) == before
  result.stderr.trim_prefix("coffee: ").trim_end()
}

// Runs a command whose output nobody reads, and returns what it says of that.
pub fn unread(arguments: Str) -> Text {
  process = start_command(arguments)
  process.close_output()
  expect process.wait_for_exit(1m) == 3
  process.stderr()
}

// Returns what a command prints, or else what it says when its output is lost.
pub fn printed_by(arguments: Str, is_output_lost: Bool) -> Text {
  if is_output_lost { unread(arguments) } else { output(arguments) }
}

pub fn saved_rounds() -> List<Round> {
  saved = read_file("history.json") else panic("it was saved")
  json.decode_saved<History>(saved).rounds
}

pub fn saved_round() -> Round { saved_rounds()[0] }

// Returns each file's text, by its path below this folder.
pub fn files_below(folder: Str) -> Map<Text, Text> {
  var found = Map<Text, Text>()
  for path, contents in main_host().edit_disk(disk => copy disk.files) {
    if path.strip_prefix("{folder}/") is some(name) { found[name] = contents.utf8_lossy() }
  }

  found
}

// Returns the message that's on file for this person in the first round.
pub fn message_to(id: Str) -> Text? { read_file("invitations/2027-01-11/{id}.txt") }

pub const sheet_header = "round,id,time,with,to,subject,body\n"

// Returns the id, the time and the partners of each row of the outbox.
pub fn waiting(now: Str) -> List<Text> {
  csv.rows(output("outbox {now}"), ',')[1..].map(cells => cells[1..4].join(" ").trim())
}

// Records all that's in the outbox as sent.
pub fn send_all(now: Str) {
  count = waiting(now).size
  write_file("mail.csv", output("outbox {now}"))
  expect output("sent mail.csv {now}") == "Recorded as sent: {count}\n"
  expect output("outbox {now}") == sheet_header
}

// Ann and Bob's chat is on the first Thursday, Dan and Eve's is before that, and Cat sits out.
const under_way = Office {
  people: """
    ann,Ann,ann@example.com,Design,Europe/London,09:00-17:00,,
    bob,"Bob ""Bo"" Ray",bob@example.com,Sales,Europe/Berlin,09:00-17:00,,
    cat,Cat,cat@example.com,,Australia/Sydney,09:00-17:00,,
    dan,Dan,dan@example.com,,Europe/London,09:00-17:00,,
    eve,Eve,eve@example.com,,Europe/London,09:00-17:00,,

    """,
  rounds: [
    round_of(
      "2027-01-11",
      [group("dan eve", time: "2027-01-11T10:00"), group("ann bob", time: "2027-01-14T10:00")],
      unmatched: "cat",
    ),
  ],
}

test "the outbox has a row for each upcoming chat's members, and the unmatched" with scenarios {
  with_office(under_way, () => {
    before = main_host().edit_disk(disk => copy disk.files)
    expect output("outbox {tuesday}") == """
      round,id,time,with,to,subject,body
      2027-01-11..2027-01-24,ann,2027-01-14T10:00:00Z,bob,ann@example.com,"Coffee round, 2027-01-11 to 2027-01-24","Hello Ann,

      You're invited to a half-hour coffee chat with:

        Bob ""Bo"" Ray (Sales), bob@example.com

      Suggested time: Thursday 14 January 2027 at 10:00 GMT, by your own clock.
      If that doesn't suit, agree on another time by 2027-01-24.

      This replaces any earlier message about this round."
      2027-01-11..2027-01-24,bob,2027-01-14T10:00:00Z,ann,bob@example.com,"Coffee round, 2027-01-11 to 2027-01-24","Hello Bob ""Bo"" Ray,

      You're invited to a half-hour coffee chat with:

        Ann (Design), ann@example.com

      Suggested time: Thursday 14 January 2027 at 11:00 CET, by your own clock.
      If that doesn't suit, agree on another time by 2027-01-24.

      This replaces any earlier message about this round."
      2027-01-11..2027-01-24,cat,,,cat@example.com,"Coffee round, 2027-01-11 to 2027-01-24","Hello Cat,

      We don't have a coffee chat for you this round, sorry.
      People who sit out get priority next time.

      This replaces any earlier message about this round."

      """
    expect main_host().edit_disk(disk => copy disk.files) == before
  })
}

test "the outbox is just its first line before any round, and after one is over" with scenarios {
  with_office(six_people, () => { expect output("outbox {friday}") == sheet_header })
  with_office(Office { ..under_way, excluded: "ann,bob\n" }, () => {
    expect output("outbox --now 2027-01-24T23:59:59Z").contains("Hello Cat,")
    expect output("outbox --now 2027-01-25T00:00:00Z") == sheet_header
  })
}

test "someone who sat out and then left has no row" with scenarios {
  with_office(Office { ..under_way, people: rows("ann bob") }, () => {
    sheet = output("outbox {tuesday}")
    expect sheet.count("Hello") == 2 and not sheet.contains("cat")
  })
}

test "the outbox is refused while an upcoming chat can't go ahead" with scenarios {
  (bob, excluded, is_first_sound) = each(
    (row("bob", away: "2027-01-27"), "", true),
    (row("bob", days: "thu"), "", true),
    (row("bob", hours: "09:00-10:29"), "", false),
    ("", "", false),
    (row("bob"), "bob,ann\n", false),
  )

  both = [
    round_of("2027-01-11", [group("ann bob", time: "2027-01-14T10:00")]),
    round_of("2027-01-25", [group("ann bob", time: "2027-01-27T10:00")]),
  ]
  with_office(Office { people: row("ann") + bob, excluded, rounds: both }, () => {
    first = if is_first_sound { "" } else { "the round of 2027-01-11 needs a repair; " }
    expect refusal("outbox {friday}") == "{first}the round of 2027-01-25 needs a repair"
    expect refusal("outbox --now 2027-01-14T10:00:00Z") == "the round of 2027-01-25 needs a repair"
    for day in ["2027-01-11", "2027-01-25"] { _ = output("repair --round {day} {friday}") }
    expect output("outbox {friday}").count("Hello ANN,") == 2
  })
}

test "what was sent stays out of the outbox, whatever is saved after it" with scenarios {
  with_office(six_people, () => {
    _ = output("plan {friday}")
    before = (saved_rounds(), files_below("invitations"))
    send_all(friday)
    expect (saved_rounds(), files_below("invitations")) == before
    _ = output("repair {friday}") + output("attendance met bob --round 2027-01-11 {tuesday}")
    _ = output("plan 2027-01-25 {tuesday}")
    expect output("outbox {tuesday}").count("\n2027-01-25..2027-02-07,") == 5
    _ = output("discard 2027-01-25")
    expect output("outbox {tuesday}") == sheet_header
  })
}

test "a corrected email gets a row, unless only its case changed" with scenarios {
  with_office(two_chats, () => {
    send_all(friday)
    lines = rows("ann bob cat dan").replace("bob@", "robert@").replace("cat@", "CAT@")
    write_roster(lines.replace("DAN", "Daniel"))
    expect waiting(friday) == ["bob 2027-01-12T10:00:00Z ann"]
  })
}

test "a change that's undone before it's sent gets no row" with scenarios {
  with_office(one_trio, () => {
    send_all(friday)
    _ = output("drop cat {friday}")
    expect waiting(friday).has("ann 2027-01-20T10:00:00Z bob")
    _ = output("rejoin cat {friday}")
    expect waiting(friday).is_empty()
  })
}

test "the later of two rows counts, and a row that was deleted is still waiting" with scenarios {
  right = "2027-01-11..2027-01-24,ann,2027-01-12T10:00:00Z,bob,ann@example.com,,\n"
  wrong = right.replace("T10", "T11")
  (lines, left) = each((wrong + right, "bob cat dan"), (right + wrong, "ann bob cat dan"))
  with_office(two_chats, () => {
    write_file("mail.csv", sheet_header + lines)
    expect output("sent mail.csv") == "Recorded as sent: 2\n"
    expect waiting(friday).map(line => line[..3]).join(" ") == left
  })
}

test "a sheet with one bad row is refused whole" with scenarios {
  with_office(two_chats, () => {
    write_file(
      "bad.csv",
      """
        round,id,time,with,to
        2027-01-11..2027-01-24,eve,,,eve@example.com
        2027-01-11..2027-01-24,dan,Thursday,eve,dan@example.com

        """,
    )
    expect refusal("sent bad.csv") == "bad.csv: line 3: time should be like 2027-01-12T10:00:00Z"
    expect refusal("sent lost.csv") == "lost.csv: no such file or folder"
    _ = refusal("sent", exit_code: 2)
  })
}

test "a sheet is recorded without the roster, or its round" with scenarios {
  with_office(two_chats, () => {
    write_file("mail.csv", output("outbox {friday}"))
    _ = output("discard 2027-01-11")
    remove_file("roster.csv")
    expect output("sent mail.csv") == "Recorded as sent: 4\n"
  })
}

fn note_that_chat_is_off(id: Str) -> Text {
  name = id.upper_ascii()
  """
    2027-01-11..2027-01-24,{id},,,{id}@example.com,"Coffee round, 2027-01-11 to 2027-01-24","Hello {name},

    The coffee chat that you were invited to is off, sorry.

    This replaces any earlier message about this round."

    """
}

test "a sheet from before a dropout is recorded as it is, and outlasts a discard" with scenarios {
  // An earlier version wrote this history, with no record of what was sent.
  history = `{"rounds": [{"period": {"first": "2027-01-11", "last": "2027-01-24"}, "groups": [`
    + `{"members": ["ann", "bob"], "time": "2027-01-14T10:00:00.000Z", "attendance": "unknown"}, `
    + `{"members": ["dan", "eve"], "time": "2027-01-21T14:00:00.000Z", "attendance": "unknown"}], `
    + `"unmatched": [], "away": [], "dropped": ["cat"], "canceled": [["ann", "bob", "cat"]]}]}`
  mailed = [
    "ann,2027-01-14T10:00:00Z,bob cat,ann@example.com",
    "bob,2027-01-14T10:00:00Z,ann cat,bob@example.com",
    "cat,2027-01-14T10:00:00Z,ann bob,cat@example.com",
    "dan,2027-01-21T14:00:00Z,eve,dan@exmaple.com",
    "eve,2027-01-21T14:00:00Z,dan,Eve@Example.com",
  ].map(cells => "2027-01-11..2027-01-24,{cells},\"Hello,\nsee you there.\"\r\n")

  with_office(Office { people: rows("ann bob cat dan eve", zone: london) }, () => {
    write_file("history.json", history)
    write_file("mail.csv", "round,id,time,with,to,body\r\n{mailed.join("")}")
    expect output("sent mail.csv {friday}") == "Recorded as sent: 5\n"
    expect waiting(friday) == [
      "ann 2027-01-14T10:00:00Z bob",
      "bob 2027-01-14T10:00:00Z ann",
      "cat",
      "dan 2027-01-21T14:00:00Z eve",
    ]
    expect output("outbox {friday}").contains(note_that_chat_is_off("cat"))

    expect output("discard 2027-01-11") == "The round of 2027-01-11 and its messages are gone.\n"
    expect output("outbox --now 2027-01-14T10:00:00Z")
      == sheet_header + note_that_chat_is_off("dan") + note_that_chat_is_off("eve")
  })
}

test "the note that a chat is off is the same whatever the cause, and isn't filed" with scenarios {
  (away, command) = each(("", "drop ann"), ("yes", "repair"), ("", "discard 2027-01-11"))
  with_office(one_pair, () => {
    send_all(friday)
    write_roster(row("ann", away: away) + row("bob"))
    _ = output("{command} {friday}")
    expect output("outbox {friday}").starts_with(sheet_header + note_that_chat_is_off("ann"))
    expect message_to("ann") is none
    send_all(friday)
  })
}

test "no note goes to a leaver, or for a chat whose attendance was taken early" with scenarios {
  with_office(two_chats, () => {
    send_all(friday)
    write_roster(rows("bob cat dan"))
    _ = output("attendance missed cat --round 2027-01-11 {friday}") + output("repair {friday}")
    expect waiting(friday) == ["bob"] and not output("outbox {friday}").contains("is off")
  })
}

test "a round that's planned again replaces its invitations only on the same days" with scenarios {
  round = round_of("2027-01-11", [group("ann bob", time: "2027-01-20T10:05")])
  with_office(Office { people: rows("ann bob"), rounds: [round] }, () => {
    send_all(friday)
    (first_day, expected) = each(
      ("2027-01-11", "01-11 invited"),
      ("2027-01-12", "01-11 off, 01-12 invited"),
      ("2027-01-10", "01-10 invited, 01-11 off"),
    )

    _ = output("discard 2027-01-11") + output("plan {first_day} {friday}")
    to_ann = csv.rows(output("outbox {friday}"), ',').filter(cells => cells[1] == "ann")
    told = to_ann.map(cells => {
      "{cells[0][5..10]} {if cells[6].contains("is off") { "off" } else { "invited" }}"
    })

    expect told.join(", ") == expected
  })
}

test "a pair parted by a new exclusion gets just the row that a dropout's partner does"
    with scenarios {
  with_office(one_pair, () => {
    send_all(friday)
    _ = output("drop bob {tuesday}")
    after_dropout = csv.rows(output("outbox {tuesday}"), ',')[1]
    _ = output("rejoin bob {tuesday}")
    write_exclusions("bob,ann\n")
    _ = output("repair {tuesday}")
    expect after_dropout[1] == "ann"
      and csv.rows(output("outbox {tuesday}"), ',')[1] == after_dropout
  })
}

fn note_that_chat_was_rearranged(id: Str) -> Text {
  note_that_chat_is_off(id).replace(
    "The coffee chat that you were invited to is off, sorry.",
    "Your coffee chat was rearranged, so you can ignore the invitation that we last sent you.",
  )
}

test "two who had their chat early aren't told that it's off" with scenarios {
  (attendance, now) =
    each(("met", "09:58"), ("met", "12:00"), ("missed", "12:00"), ("unknown", "10:00"))
  round = round_of("2027-01-11", [group("ann bob", time: "2027-01-13T10:00")])
  with_office(Office { people: rows("ann bob"), rounds: [round] }, () => {
    send_all(friday)
    _ = output("move ann 2027-01-11T10:00:00Z {monday}")
    later = "--now 2027-01-11T{now}:00Z"
    _ = output("attendance {attendance} ann --round 2027-01-11 {later}")
    expect output("outbox {later}")
      == sheet_header + note_that_chat_was_rearranged("ann") + note_that_chat_was_rearranged("bob")
    expect output("outbox --now 2027-01-13T10:00:00Z") == sheet_header
    send_all(later)
  })
}

test "a chat is off only for those who have none of the partners that they were sent"
    with scenarios {
  invited = [
    group("ann bob", time: "2027-01-13T10:00"),
    group("cat dan", time: "2027-01-14T10:00"),
    group("eve fay", time: "2027-01-15T10:00"),
  ]
  held = [
    group("ann bob", :met(ids("ann bob")), "2027-01-11T10:00"),
    group("cat eve fay", time: "2027-01-11T11:00"),
  ]
  people = rows("ann bob cat dan eve fay", zone: london)
  with_office(Office { people, rounds: [round_of("2027-01-11", invited)] }, () => {
    write_file("exclusions.csv", "person,avoid,Why\nann,dan,\"asked in person, last May\"\n")
    write_file("mail.csv", output("outbox {friday}"))
    write_history([Round { ..round_of("2027-01-11", held), dropped: ids("dan") }])
    _ = output("sent mail.csv")
    expect output("outbox --now 2027-01-11T12:00:00Z")
      == sheet_header
        + note_that_chat_was_rearranged("ann")
        + note_that_chat_was_rearranged("bob")
        + note_that_chat_is_off("cat")
        + note_that_chat_is_off("dan")
        + note_that_chat_was_rearranged("eve")
        + note_that_chat_was_rearranged("fay")
  })
}
