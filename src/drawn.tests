// Takes drawn offices through a whole round, so that each module can check its rules at every step.
import random
import ./attendance { Outcome }
import ./exclusions { Exclusions }
import ./helpers { at, day, exclusions_of, ids, roster_of, row, rows }
import ./moving
import ./planning
import ./repair
import ./roster { Id, Roster }
import ./rounds { Round }

// A plan or a repair, and what it was given. Before a plan, the round is empty.
pub data Step { before: Round, after: Round, people: Roster, exclusions: Exclusions, now: Moment }

// What the office manager's two files hold. Someone who isn't on the roster has no row.
type Files { rows: Map<Text, Text> = Map(), excluded: List<(Id, Id)> = [] }

type Event = drop | rejoin | exclude | forgive | edit_row | leave | attendance | move | wait

// The request for a round whose dropouts are marked already, and didn't have their chats.
pub const not_met: repair.Request = :drop([], true)

// Returns a row that may have any time zone, a night shift, a very short day or days away.
pub fn unusual_row(edit rng: random.Rng, id: Str) -> Text {
  places = ["UTC", "Europe/London", "America/New_York", "Asia/Kathmandu", "Australia/Sydney"]
  hours = ["09:00-17:00", "09:00-12:00", "11:30-12:00", "11:31-20:00", "22:00-02:30", "01:30-09:45"]
  days = ["", "", "mon-sun", "mon tue", "tue wed", "sat-mon"]
  away = ["", "", "", "yes", "2027-03-23 2027-03-29", "2027-03-24..2027-04-01"]
  row(
    id,
    "team {rng.below(3)}",
    pick(edit rng, hours),
    pick(edit rng, days),
    pick(edit rng, away),
    pick(edit rng, places),
  )
}

fn pick<T: Copy>(edit rng: random.Rng, choices: [T]) -> T { choices[rng.below(choices.size)] }

fn Files.read(self) -> (Roster, Exclusions) {
  people = roster_of(@rows.values().join(""))
  known = @excluded.filter(((a, b)) => @rows.has(a) and @rows.has(b))
  (people, exclusions_of(known.map(((a, b)) => "{a},{b}\n").join(""), people))
}

fn draw_files(edit rng: random.Rng, staff: [Id]) -> Files {
  (variety, density) = (rng.below(5), rng.below(6))
  var files = Files {}
  for number, id in staff {
    files.rows[id] = if rng.below(4) < variety { unusual_row(edit rng, id) } else { row(id) }
    for other in staff[..number] {
      if rng.below(10) < density { files.excluded.push((id, other)) }
    }
  }

  files
}

// Returns a plan and then its repairs. The clocks go forward in London during the round, and back
// in Sydney.
fn draw_steps(seed: Int) -> List<Step> {
  var rng = random.new(seed), now = at("2027-03-19T09:00") + 1m * rng.below(6 * 24 * 60)
  staff = copy ids("a b c d e f g h i")[..1 + rng.below(9)]
  var files = draw_files(edit rng, staff)
  (first_people, first_exclusions) = files.read()
  var round = planning.plan(first_people, first_exclusions, [], day("2027-03-22"), now)
  var steps: List<Step> = [
    Step {
      before: Round { period: round.period },
      after: round,
      people: first_people,
      exclusions: first_exclusions,
      now,
    },
  ]

  for _ in 0..12 {
    for _ in 0..=rng.below(3) {
      id = pick(edit rng, staff)
      happen(edit rng, id, edit files, edit round, edit now)
    }

    if round.is_over(now) { break }
    (people, exclusions) = files.read()
    after = repair.repair(round, not_met, people, exclusions, [], now) catch _ {
      // A refused command drops nobody. The office manager takes attendance, and then repairs.
      round.dropped = steps[steps.size - 1].after.dropped
      attendance.record(edit round, attendance.overdue_groups(round, now), :met, [])
      repair.repair(round, not_met, people, exclusions, [], now)
    }

    steps.push(Step { before: round, after, people, exclusions, now })
    round = after
  }

  steps
}

// Draws something to happen to this person before the next repair.
fn happen(edit rng: random.Rng, id: Id, edit files: Files, edit round: Round, edit now: Moment) {
  match pick(edit rng, Event.all) {
    :drop => if (round.group_of(id)?.attendance else :unknown) is :unknown {
      round.dropped.push_unique(id)
    }
    :rejoin => _ = round.dropped.pop()
    :exclude => if round.group_of(id) is some(group) {
      files.excluded.push((id, pick(edit rng, group.members.filter(other => other != id))))
    }
    :forgive => files.excluded.retain(((a, b)) => a != id and b != id)
    :edit_row => files.rows[id] = if rng.chance(0.5) { unusual_row(edit rng, id) } else { row(id) }
    :leave => if rng.chance(0.3) { _ = files.rows.swap_remove(id) }
    :attendance => if round.group_of(id) is some(group) and rng.chance(0.5) {
      // A drop and its repair are one command, so no attendance can come between them.
      if group.members.any(member => round.dropped.has(member)) { return }
      outcome = pick(edit rng, Outcome.all)
      attendance.record(edit round, attendance.groups_of(round, [id]), outcome, [])
    }
    :move => if not round.dropped.any(other => round.group_of(other) is not none) {
      // Most times don't suit, so several are tried.
      (people, exclusions) = files.read()
      for _ in 0..20 {
        start = now + 1m * rng.below(7 * 24 * 60)
        moved = moving.move_chat(round, id, start, people, exclusions, now) catch _ { continue }
        round = moved.round
        return
      }
    }
    :wait => now += 1m * rng.below(7 * 24 * 60)
  }
}

// Calls `check` with the steps of each drawn round.
pub fn for_each_round(check: fn([Step])) {
  for seed in 0..400 { check(draw_steps(seed)) }
}

pub fn for_each_step(check: fn(Step)) {
  for_each_round(steps => {
    for step in steps { check(step) }
  })
}

// Calls `check` with plans for offices far from UTC, whose chats may fall outside the round's days
// there. Each round is in 2027, and starts on any day of the week.
pub fn for_each_distant_plan(check: fn(Round)) {
  for seed in 0..400 {
    var rng = random.new(seed)
    place = pick(edit rng, ["America/Los_Angeles", "Pacific/Honolulu", "Pacific/Auckland"])
    hours = pick(edit rng, ["09:00-17:00", "06:00-10:00", "22:00-06:00"])
    people = roster_of(rows("a b c d e f", hours, zone: place))
    first = day("2027-02-01").plus_days(rng.below(300)) else panic("that's a date")
    check(planning.plan(people, Exclusions(), [], first, Moment.epoch()))
  }
}
