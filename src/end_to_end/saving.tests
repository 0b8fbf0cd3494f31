// Every command that saves, when it's cut short or runs at the same time as another.
import server/scenarios { check_all_or_nothing, check_concurrent, write_file }
import ../main {
  friday, one_pair, output, sheet_header, six_people, tuesday, two_chats, with_office,
}

table Change | arguments: Str {
  plan       | "plan 2027-01-25"
  drop       | "drop bob --round 2027-01-11"
  move       | "move ann 2027-01-14T15:00:00Z --round 2027-01-11"
  attendance | "attendance met ann --round 2027-01-11"
  discard    | "discard 2027-01-11"
}

test "a plan that's cut short is saved whole or not at all" with scenarios {
  with_office(six_people, () => check_all_or_nothing("plan {friday}", reads: ["show"]))
}

test "a change that's cut short is saved whole or not at all" with scenarios {
  set_time_limit(120s)
  change = each(Change.drop, Change.move, Change.attendance, Change.discard)
  with_office(six_people, () => {
    _ = output("plan {friday}")
    check_all_or_nothing("{change.arguments} {tuesday}", reads: ["show"])
  })
}

test "a drop that leaves no message is saved whole or not at all" with scenarios {
  set_time_limit(120s)
  with_office(one_pair, () => {
    check_all_or_nothing("drop ann bob {friday}", reads: ["show"])
  })
}

test "a sheet that's cut short is recorded whole or not at all" with scenarios {
  set_time_limit(120s)
  with_office(two_chats, () => {
    write_file("mail.csv", output("outbox {friday}"))
    check_all_or_nothing("sent mail.csv", reads: ["show", "outbox {friday}"])
  })
}

test "two commands at once act as if one ran after the other" with scenarios {
  set_time_limit(120s)
  (first, second) = (each(Change.all), each(Change.all))
  with_office(six_people, () => {
    _ = output("plan {friday}")
    check_concurrent("{first.arguments} {tuesday}", "{second.arguments} {tuesday}")
  })
}

test "recording a sheet and another change act as if one ran after the other" with scenarios {
  set_time_limit(120s)
  other = each(Change.all.map(change => "{change.arguments} {tuesday}") + ["sent other.csv"])
  (first, second) = each(("sent mail.csv", other), (other, "sent mail.csv"))
  with_office(two_chats, () => {
    write_file("mail.csv", output("outbox {friday}"))
    write_file("other.csv", "{sheet_header}2027-01-11..2027-01-24,eve,,,eve@example.com,,\n")
    check_concurrent(first, second)
  })
}
