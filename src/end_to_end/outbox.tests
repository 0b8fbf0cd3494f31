// `outbox`: who gets a row, and what it says.
import csv
import server/scenarios { main_host, write_file }
import ../helpers { group, ids, london, met, round_of, row, rows }
import ../main {
  Office, friday, message_to, monday, note_that_chat_is_off, note_that_chat_was_rearranged,
  one_pair, one_trio, output, refusal, send_all, sheet_header, six_people, tuesday, two_chats,
  waiting, with_office, write_exclusions, write_history, write_roster,
}
import ../rounds { Round }

// Ann and Bob's chat is on the first Thursday, Dan and Eve's is before that, and Cat sits out.
const under_way = Office {
  people: """
    ann,Ann,ann@example.com,Design,Europe/London,09:00-17:00,,
    bob,"Bob ""Bo"" Ray",bob@example.com,Sales,Europe/Berlin,09:00-17:00,,
    cat,Cat,cat@example.com,,Australia/Sydney,09:00-17:00,,
    dan,Dan,dan@example.com,,Europe/London,09:00-17:00,,
    eve,Eve,eve@example.com,,Europe/London,09:00-17:00,,

    """,
  rounds: [
    round_of(
      "2027-01-11",
      [group("dan eve", time: "2027-01-11T10:00"), group("ann bob", time: "2027-01-14T10:00")],
      unmatched: "cat",
    ),
  ],
}

test "the outbox has a row for each upcoming chat's members, and the unmatched" with scenarios {
  with_office(under_way, () => {
    before = main_host().edit_disk(disk => copy disk.files)
    expect output("outbox {tuesday}") == """
      round,id,time,with,to,subject,body
      2027-01-11..2027-01-24,ann,2027-01-14T10:00:00Z,bob,ann@example.com,"Coffee round, 2027-01-11 to 2027-01-24","Hello Ann,

      You're invited to a half-hour coffee chat with:

        Bob ""Bo"" Ray (Sales), bob@example.com

      Suggested time: Thursday 14 January 2027 at 10:00 GMT, by your own clock.
      If that doesn't suit, agree on another time by 2027-01-24.

      This replaces any earlier message about this round."
      2027-01-11..2027-01-24,bob,2027-01-14T10:00:00Z,ann,bob@example.com,"Coffee round, 2027-01-11 to 2027-01-24","Hello Bob ""Bo"" Ray,

      You're invited to a half-hour coffee chat with:

        Ann (Design), ann@example.com

      Suggested time: Thursday 14 January 2027 at 11:00 CET, by your own clock.
      If that doesn't suit, agree on another time by 2027-01-24.

      This replaces any earlier message about this round."
      2027-01-11..2027-01-24,cat,,,cat@example.com,"Coffee round, 2027-01-11 to 2027-01-24","Hello Cat,

      We don't have a coffee chat for you this round, sorry.
      People who sit out get priority next time.

      This replaces any earlier message about this round."

      """
    expect main_host().edit_disk(disk => copy disk.files) == before
  })
}

test "the outbox is just its first line before any round, and after one is over" with scenarios {
  with_office(six_people, () => { expect output("outbox {friday}") == sheet_header })
  with_office(Office { ..under_way, excluded: "ann,bob\n" }, () => {
    expect output("outbox --now 2027-01-24T23:59:59Z").contains("Hello Cat,")
    expect output("outbox --now 2027-01-25T00:00:00Z") == sheet_header
  })
}

test "someone who sat out and then left has no row" with scenarios {
  with_office(Office { ..under_way, people: rows("ann bob") }, () => {
    sheet = output("outbox {tuesday}")
    expect sheet.count("Hello") == 2 and not sheet.contains("cat")
  })
}

test "the outbox is refused while an upcoming chat can't go ahead" with scenarios {
  (bob, excluded, is_first_sound) = each(
    (row("bob", away: "2027-01-27"), "", true),
    (row("bob", days: "thu"), "", true),
    (row("bob", hours: "09:00-10:29"), "", false),
    ("", "", false),
    (row("bob"), "bob,ann\n", false),
  )

  both = [
    round_of("2027-01-11", [group("ann bob", time: "2027-01-14T10:00")]),
    round_of("2027-01-25", [group("ann bob", time: "2027-01-27T10:00")]),
  ]
  with_office(Office { people: row("ann") + bob, excluded, rounds: both }, () => {
    first = if is_first_sound { "" } else { "the round of 2027-01-11 needs a repair; " }
    expect refusal("outbox {friday}") == "{first}the round of 2027-01-25 needs a repair"
    expect refusal("outbox --now 2027-01-14T10:00:00Z") == "the round of 2027-01-25 needs a repair"
    for day in ["2027-01-11", "2027-01-25"] { _ = output("repair --round {day} {friday}") }
    expect output("outbox {friday}").count("Hello ANN,") == 2
  })
}

test "a corrected email gets a row, unless only its case changed" with scenarios {
  with_office(two_chats, () => {
    send_all(friday)
    lines = rows("ann bob cat dan").replace("bob@", "robert@").replace("cat@", "CAT@")
    write_roster(lines.replace("DAN", "Daniel"))
    expect waiting(friday) == ["bob 2027-01-12T10:00:00Z ann"]
  })
}

test "a change that's undone before it's sent gets no row" with scenarios {
  with_office(one_trio, () => {
    send_all(friday)
    _ = output("drop cat {friday}")
    expect waiting(friday).has("ann 2027-01-20T10:00:00Z bob")
    _ = output("rejoin cat {friday}")
    expect waiting(friday).is_empty()
  })
}

test "a pair parted by a new exclusion gets just the row that a dropout's partner does"
    with scenarios {
  with_office(one_pair, () => {
    send_all(friday)
    _ = output("drop bob {tuesday}")
    after_dropout = csv.rows(output("outbox {tuesday}"), ',')[1]
    _ = output("rejoin bob {tuesday}")
    write_exclusions("bob,ann\n")
    _ = output("repair {tuesday}")
    expect after_dropout[1] == "ann"
      and csv.rows(output("outbox {tuesday}"), ',')[1] == after_dropout
  })
}

test "the note that a chat is off is the same whatever the cause, and isn't filed" with scenarios {
  (away, command) = each(("", "drop ann"), ("yes", "repair"), ("", "discard 2027-01-11"))
  with_office(one_pair, () => {
    send_all(friday)
    write_roster(row("ann", away: away) + row("bob"))
    _ = output("{command} {friday}")
    expect output("outbox {friday}").starts_with(sheet_header + note_that_chat_is_off("ann"))
    expect message_to("ann") is none
    send_all(friday)
  })
}

test "no note goes to a leaver, or for a chat whose attendance was taken early" with scenarios {
  with_office(two_chats, () => {
    send_all(friday)
    write_roster(rows("bob cat dan"))
    _ = output("attendance missed cat --round 2027-01-11 {friday}") + output("repair {friday}")
    expect waiting(friday) == ["bob"] and not output("outbox {friday}").contains("is off")
  })
}

test "a round that's planned again replaces its invitations only on the same days" with scenarios {
  round = round_of("2027-01-11", [group("ann bob", time: "2027-01-20T10:05")])
  with_office(Office { people: rows("ann bob"), rounds: [round] }, () => {
    send_all(friday)
    (first_day, expected) = each(
      ("2027-01-11", "01-11 invited"),
      ("2027-01-12", "01-11 off, 01-12 invited"),
      ("2027-01-10", "01-10 invited, 01-11 off"),
    )

    _ = output("discard 2027-01-11") + output("plan {first_day} {friday}")
    to_ann = csv.rows(output("outbox {friday}"), ',').filter(cells => cells[1] == "ann")
    told = to_ann.map(cells => {
      "{cells[0][5..10]} {if cells[6].contains("is off") { "off" } else { "invited" }}"
    })

    expect told.join(", ") == expected
  })
}

test "two who had their chat early aren't told that it's off" with scenarios {
  (attendance, now) =
    each(("met", "09:58"), ("met", "12:00"), ("missed", "12:00"), ("unknown", "10:00"))
  round = round_of("2027-01-11", [group("ann bob", time: "2027-01-13T10:00")])
  with_office(Office { people: rows("ann bob"), rounds: [round] }, () => {
    send_all(friday)
    _ = output("move ann 2027-01-11T10:00:00Z {monday}")
    later = "--now 2027-01-11T{now}:00Z"
    _ = output("attendance {attendance} ann --round 2027-01-11 {later}")
    expect output("outbox {later}")
      == sheet_header + note_that_chat_was_rearranged("ann") + note_that_chat_was_rearranged("bob")
    expect output("outbox --now 2027-01-13T10:00:00Z") == sheet_header
    send_all(later)
  })
}

test "a chat is off only for those who have none of the partners that they were sent"
    with scenarios {
  invited = [
    group("ann bob", time: "2027-01-13T10:00"),
    group("cat dan", time: "2027-01-14T10:00"),
    group("eve fay", time: "2027-01-15T10:00"),
  ]
  held = [
    group("ann bob", :met(ids("ann bob")), "2027-01-11T10:00"),
    group("cat eve fay", time: "2027-01-11T11:00"),
  ]
  people = rows("ann bob cat dan eve fay", zone: london)
  with_office(Office { people, rounds: [round_of("2027-01-11", invited)] }, () => {
    write_file("exclusions.csv", "person,avoid,Why\nann,dan,\"asked in person, last May\"\n")
    write_file("mail.csv", output("outbox {friday}"))
    write_history([Round { ..round_of("2027-01-11", held), dropped: ids("dan") }])
    _ = output("sent mail.csv")
    expect output("outbox --now 2027-01-11T12:00:00Z")
      == sheet_header
        + note_that_chat_was_rearranged("ann")
        + note_that_chat_was_rearranged("bob")
        + note_that_chat_is_off("cat")
        + note_that_chat_is_off("dan")
        + note_that_chat_was_rearranged("eve")
        + note_that_chat_was_rearranged("fay")
  })
}
