// `sent`: which sheets it takes, and what it remembers of them.
import server/scenarios { remove_file, write_file }
import ../helpers { london, rows }
import ../main {
  Office, files_below, friday, note_that_chat_is_off, output, refusal, saved_rounds, send_all,
  sheet_header, six_people, tuesday, two_chats, waiting, with_office,
}

test "what was sent stays out of the outbox, whatever is saved after it" with scenarios {
  with_office(six_people, () => {
    _ = output("plan {friday}")
    before = (saved_rounds(), files_below("invitations"))
    send_all(friday)
    expect (saved_rounds(), files_below("invitations")) == before
    _ = output("repair {friday}") + output("attendance met bob --round 2027-01-11 {tuesday}")
    _ = output("plan 2027-01-25 {tuesday}")
    expect output("outbox {tuesday}").count("\n2027-01-25..2027-02-07,") == 5
    _ = output("discard 2027-01-25")
    expect output("outbox {tuesday}") == sheet_header
  })
}

test "the later of two rows counts, and a row that was deleted is still waiting" with scenarios {
  right = "2027-01-11..2027-01-24,ann,2027-01-12T10:00:00Z,bob,ann@example.com,,\n"
  wrong = right.replace("T10", "T11")
  (lines, left) = each((wrong + right, "bob cat dan"), (right + wrong, "ann bob cat dan"))
  with_office(two_chats, () => {
    write_file("mail.csv", sheet_header + lines)
    expect output("sent mail.csv") == "Recorded as sent: 2\n"
    expect waiting(friday).map(line => line[..3]).join(" ") == left
  })
}

test "a sheet with one bad row is refused whole" with scenarios {
  with_office(two_chats, () => {
    write_file(
      "bad.csv",
      """
        round,id,time,with,to
        2027-01-11..2027-01-24,eve,,,eve@example.com
        2027-01-11..2027-01-24,dan,Thursday,eve,dan@example.com

        """,
    )
    expect refusal("sent bad.csv") == "bad.csv: line 3: time should be like 2027-01-12T10:00:00Z"
    expect refusal("sent lost.csv") == "lost.csv: no such file or folder"
    _ = refusal("sent", exit_code: 2)
  })
}

test "a sheet is recorded without the roster, or its round" with scenarios {
  with_office(two_chats, () => {
    write_file("mail.csv", output("outbox {friday}"))
    _ = output("discard 2027-01-11")
    remove_file("roster.csv")
    expect output("sent mail.csv") == "Recorded as sent: 4\n"
  })
}

test "a sheet from before a dropout is recorded as it is, and outlasts a discard" with scenarios {
  // An earlier version wrote this history, with no record of what was sent.
  history = `{"rounds": [{"period": {"first": "2027-01-11", "last": "2027-01-24"}, "groups": [`
    + `{"members": ["ann", "bob"], "time": "2027-01-14T10:00:00.000Z", "attendance": "unknown"}, `
    + `{"members": ["dan", "eve"], "time": "2027-01-21T14:00:00.000Z", "attendance": "unknown"}], `
    + `"unmatched": [], "away": [], "dropped": ["cat"], "canceled": [["ann", "bob", "cat"]]}]}`
  mailed = [
    "ann,2027-01-14T10:00:00Z,bob cat,ann@example.com",
    "bob,2027-01-14T10:00:00Z,ann cat,bob@example.com",
    "cat,2027-01-14T10:00:00Z,ann bob,cat@example.com",
    "dan,2027-01-21T14:00:00Z,eve,dan@exmaple.com",
    "eve,2027-01-21T14:00:00Z,dan,Eve@Example.com",
  ].map(cells => "2027-01-11..2027-01-24,{cells},\"Hello,\nsee you there.\"\r\n")

  with_office(Office { people: rows("ann bob cat dan eve", zone: london) }, () => {
    write_file("history.json", history)
    write_file("mail.csv", "round,id,time,with,to,body\r\n{mailed.join("")}")
    expect output("sent mail.csv {friday}") == "Recorded as sent: 5\n"
    expect waiting(friday) == [
      "ann 2027-01-14T10:00:00Z bob",
      "bob 2027-01-14T10:00:00Z ann",
      "cat",
      "dan 2027-01-21T14:00:00Z eve",
    ]
    expect output("outbox {friday}").contains(note_that_chat_is_off("cat"))

    expect output("discard 2027-01-11") == "The round of 2027-01-11 and its messages are gone.\n"
    expect output("outbox --now 2027-01-14T10:00:00Z")
      == sheet_header + note_that_chat_is_off("dan") + note_that_chat_is_off("eve")
  })
}
