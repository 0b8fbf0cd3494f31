import ./drawn
import ./helpers { round_of }

test "until a chat begins, its round is open, and isn't passed over for the next" {
  var after_last_day = 0
  drawn.for_each_distant_plan(round => {
    both = History { rounds: [round, round_of("2028-01-10", [])] }
    for group in round.groups {
      now = group.time - 1m
      expect History { rounds: [round] }.choose_open(none, now) == 0
      expect both.choose_open(round.period.first, now) == 0
      expect both.choose_open(none, now) fails Problem { .. }
      if time.date(now) > round.period.last { after_last_day += 1 }
    }
  })

  expect after_last_day > 10
}
