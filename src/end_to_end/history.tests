// `history`, for every round and for one person.
import server/scenarios
import ../main { afterward, friday, output, refusal, six_people, tuesday, with_office }

test "the history tells who met, who sat out and which chats never happened" with scenarios {
  with_office(six_people, () => {
    _ = output("plan {friday}") + output("drop bob {tuesday}")
    _ = output("attendance met ann --without dan {afterward}") + output("plan {afterward}")
    expect output("history") == """
      round       met  missed  unknown  called off  sat out
      2027-01-11  1    0       0        1           1
      2027-01-25  0    0       2        0           1

      """
    expect output("history cat") == """
      2027-01-11  chat with bob called off
      2027-01-11  met ann
      2027-01-25  chat with bob planned

      """
    expect output("history dan").starts_with("2027-01-11  chat with ann and cat missed\n")
    expect output("history bob").contains("2027-01-11  dropped out\n")
    expect output("history eve").starts_with("2027-01-11  sat out: has no half hour")
    expect output("history fay") == "2027-01-11  away\n2027-01-25  away\n"
    expect refusal("history zed") == "zed hasn't been in any round"
  })
}
