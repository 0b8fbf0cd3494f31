// `move`, and what the other commands then make of the new time.
import server/scenarios
import ../helpers { group, is_unmatched, london, round_of, row, rows }
import ../main {
  Office, files_below, message_to, monday, output, printed_by, refusal, saved_round, saved_rounds,
  send_all, sheet_header, wednesday, with_office, write_exclusions, write_history,
}
import ../rounds { Round }

// Seven people have three chats in the round's first week, and Cat's clock is an hour ahead.
const three_chats = Office {
  people: row("ann", "Design", zone: london)
    + row("bob", "Sales", zone: london)
    + row("cat", "Design", zone: "Europe/Berlin")
    + rows("dan eve fay gus", zone: london),
  rounds: [
    round_of("2027-01-11", [
      group("ann bob", time: "2027-01-12T10:00"),
      group("cat dan eve", time: "2027-01-13T11:00"),
      group("fay gus", time: "2027-01-14T09:30"),
    ]),
  ],
}

const move_ann = "move ann 2027-01-14T15:00:00Z"

const after_move = """
  Round of 2027-01-11 to 2027-01-24
  Groups:
    cat, dan, eve  Wed 2027-01-13 11:00 UTC
    fay, gus       Thu 2027-01-14 09:30 UTC
    ann, bob       Thu 2027-01-14 15:00 UTC

  """

test "a moved chat has its new time in its messages, the outbox and a repair" with scenarios {
  with_office(three_chats, () => {
    send_all(monday)
    expect output("{move_ann} {monday}")
      == "{after_move}Send the new messages in invitations/2027-01-11 to: ann, bob\n"
    expect output("show") == after_move

    var sheet: Text = sheet_header, folder = files_below("invitations/2027-01-11")
    for (id, other, team) in [("ann", "bob", "Sales"), ("bob", "ann", "Design")] {
      subject = "Coffee round, 2027-01-11 to 2027-01-24"
      body = """
        Hello {id.upper_ascii()},

        You're invited to a half-hour coffee chat with:

          {other.upper_ascii()} ({team}), {other}@example.com

        Suggested time: Thursday 14 January 2027 at 15:00 GMT, by your own clock.
        If that doesn't suit, agree on another time by 2027-01-24.

        This replaces any earlier message about this round.
        """
      expect folder.swap_remove("{id}.txt")
        == "To: {id}@example.com\nSubject: {subject}\n\n{body}\n"
      sheet += "2027-01-11..2027-01-24,{id},2027-01-14T15:00:00Z,{other},{id}@example.com,"
      sheet += "\"{subject}\",\"{body}\"\n"
    }

    expect folder.size == 5 and folder.all((_, text) => text == "An earlier invitation.\n")
    expect output("outbox {monday}") == sheet
    expect output("repair --now 2027-01-12T12:00:00Z")
      == "{after_move}Nobody needs a new message.\n"
  })
}

test "a chat that was put off isn't counted as met before its new time" with scenarios {
  with_office(three_chats, () => {
    expect output("move Dan 2027-01-15T15:10:00+01:00 --now 2027-01-15T13:50:00Z") == """
      Round of 2027-01-11 to 2027-01-24
      Groups:
        ann, bob       Tue 2027-01-12 10:00 UTC
        fay, gus       Thu 2027-01-14 09:30 UTC
        cat, dan, eve  Fri 2027-01-15 14:10 UTC
      Send the new messages in invitations/2027-01-11 to: cat, dan, eve

      """
    expect message_to("cat") is some(text) and text.contains("Friday 15 January 2027 at 15:10 CET")

    now = "--now 2027-01-15T14:00:00Z"
    expect output("attendance met --rest {now}") == """
      Round of 2027-01-11 to 2027-01-24
      Groups:
        ann, bob       Tue 2027-01-12 10:00 UTC  met
        fay, gus       Thu 2027-01-14 09:30 UTC  met
        cat, dan, eve  Fri 2027-01-15 14:10 UTC

      """
    expect refusal("move bob 2027-01-19T10:00:00Z {now}").contains("attendance")
    expect refusal("move eve 2027-01-15T14:00:00Z {now}") == "the new time has to be later than now"
    expect output("attendance met --rest --now 2027-01-15T14:10:00Z").ends_with("14:10 UTC  met\n")
  })
}

test "a pair that was put off takes a third only at the next repair" with scenarios {
  round = round_of("2027-01-11", [group("ann bob", time: "2027-01-12T10:00")])
  with_office(Office { people: rows("ann bob cat"), rounds: [round] }, () => {
    expect output("repair {wednesday}").contains("cat  everyone they could meet is in a group")
    note = message_to("cat")
    expect output("move ann 2027-01-14T15:07:00Z {wednesday}").ends_with(" to: ann, bob\n")
    expect is_unmatched(saved_round(), "cat") and message_to("cat") == note
    expect output("repair {wednesday}").contains("ann, bob, cat  Thu 2027-01-14 15:07 UTC\n")
  })
}

test "a move's round is chosen as a drop's is, and the same time lists nobody" with scenarios {
  next = [
    group("ann dan", time: "2027-01-26T10:00"),
    group("bob eve", time: "2027-01-27T11:00"),
    group("cat fay gus", time: "2027-02-02T14:00"),
  ]
  both = three_chats.rounds + [round_of("2027-01-25", next)]
  with_office(Office { ..three_chats, rounds: both }, () => {
    move_eve = "move eve 2027-01-27T11:00:00Z"
    expect refusal("{move_eve} {monday}")
      == "that could be the round of 2027-01-11 or 2027-01-25. Choose one with --round"
    expect refusal("{move_eve} --round 2027-01-11 {monday}").contains("is outside the round")
    expect refusal("{move_eve} --now 2027-02-08T00:00:00Z") == "the round of 2027-01-25 is over"
    expect output("{move_eve} {each("--round 2027-01-25 {monday}", "--now 2027-01-25T09:00:00Z")}")
      == """
        Round of 2027-01-25 to 2027-02-07
        Groups:
          ann, dan       Tue 2027-01-26 10:00 UTC
          bob, eve       Wed 2027-01-27 11:00 UTC
          cat, fay, gus  Tue 2027-02-02 14:00 UTC
        Nobody needs a new message.

        """
    expect saved_rounds() == both
  })
}

test "a move that's badly written, or can't be right, changes nothing" with scenarios {
  with_office(three_chats, () => {
    for words in ["", "ann", "ann 2027-01-14", "ann 2027-01-14T15:00:00", "ann 2027-01-14T15:00Z"] {
      _ = refusal("move {words} {monday}", exit_code: 2)
    }

    expect refusal("move zed 2027-01-14T15:00:00Z {monday}")
      == "zed has no group in the round of 2027-01-11"
    expect refusal("move ann 2027-01-14T15:00:30Z {monday}").contains("whole minute")
    expect refusal("move dan 2027-01-14T16:00:00Z {monday}").contains("cat's working hours")
    write_exclusions("bob,ann\n")
    expect refusal("{move_ann} {monday}").contains("holds an excluded pair")
  })
}

test "a move goes ahead while the rest of its round needs a repair, and writes to nobody else"
    with scenarios {
  (people, excluded, reminder) = each(
    (rows("ann bob cat dan eve new"), "", ""),
    (rows("ann bob cat dan"), "", ""),
    (rows("ann bob cat eve"), "", ""),
    (rows("ann bob cat eve") + row("dan", away: "yes"), "", ""),
    (rows("ann bob cat dan eve"), "cat,dan\n", "The round of 2027-01-11 needs a repair.\n"),
  )

  round = round_of("2027-01-11", [group("ann bob"), group("cat dan")], unmatched: "eve")
  with_office(Office { people, excluded }, () => {
    write_history([round])  // The round has no folder, so whatever is there next is the move's.
    printed = printed_by("{move_ann} {monday}", is_output_lost: each(false, true))
    expect printed.ends_with(
      "\n{reminder}Send the new messages in invitations/2027-01-11 to: ann, bob\n"
    )
    expect saved_round()
      == Round { ..round, groups: [group("ann bob", time: "2027-01-14T15:00"), group("cat dan")] }
    expect files_below("invitations/2027-01-11").keys().sorted() == ["ann.txt", "bob.txt"]
  })
}

test "a move points out an excluded pair in another round" with scenarios {
  both = three_chats.rounds + [round_of("2027-01-25", [group("ann cat", time: "2027-01-26T10:00")])]
  with_office(Office { ..three_chats, excluded: "cat,ann\n", rounds: both }, () => {
    expect output("{move_ann} --round 2027-01-11 {monday}")
      == "{after_move}The round of 2027-01-25 needs a repair.\n"
        + "Send the new messages in invitations/2027-01-11 to: ann, bob\n"
  })
}
