import ./helpers { day, group, ids, met, round_of }

test "only those who came have met" {
  groups = [group("a b", :missed), group("c d"), group("e f g", :met(ids("e g")))]
  earlier = [round_of("2027-01-11", groups)]
  expect last_meetings(earlier).keys() == [("e", "g"), ("g", "e")]
  expect unconfirmed_pairs(earlier).keys() == [("c", "d"), ("d", "c")]
}

test "a later meeting replaces an earlier one, but a missed one doesn't" {
  earlier = [
    round_of("2027-01-11", [met("a b")]),
    round_of("2027-01-25", [met("b c a")]),
    round_of("2027-02-08", [group("a b", :missed)]),
  ]

  expect last_meetings(earlier).get(("a", "b")) == day("2027-01-25")
}

test "sitting out lately counts most, and earlier rounds break a tie" {
  earlier = [round_of("2027-01-11", [], "a b"), round_of("2027-01-25", [], "b c d")]
  expect priorities(earlier) == Map.of_pairs([("a", 1), ("c", 2), ("d", 2), ("b", 4)])
}
