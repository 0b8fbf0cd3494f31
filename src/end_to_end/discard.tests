// `discard`. What it leaves in the outbox is tested with `outbox`.
import server/scenarios { read_file }
import ../helpers { group, round_of, rows }
import ../main {
  Office, files_below, first_round, friday, output, refusal, six_people, tuesday, with_office,
}

test "a round can be discarded until it has attendance" with scenarios {
  with_office(six_people, () => {
    _ = output("plan {friday}") + output("plan 2072-01-25 {friday}")
    expect output("discard 2072-01-25") == "The round of 2072-01-25 and its messages are gone.\n"
    expect output("show") == first_round and read_file("invitations/2072-01-25/ann.txt") is none
    _ = output("attendance missed ann --round 2027-01-11 {tuesday}")
    expect refusal("discard 2027-01-11") == "the round of 2027-01-11 has attendance, so it's kept"
  })
}

test "a round that everyone has dropped out of can be discarded" with scenarios {
  round = round_of("2027-01-11", [group("ann bob", time: "2027-01-12T10:00")])
  with_office(Office { people: rows("ann bob"), rounds: [round] }, () => {
    expect output("drop ann bob {friday}")
      == "Round of 2027-01-11 to 2027-01-24\nDropped out: ann, bob\nNobody needs a new message.\n"
    expect files_below("invitations").is_empty()
    expect output("discard 2027-01-11") == "The round of 2027-01-11 and its messages are gone.\n"
  })
}
