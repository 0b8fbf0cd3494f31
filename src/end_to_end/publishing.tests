// What `plan`, `repair`, `drop` and `rejoin` all have to do, tried on drawn offices.
import random
import server/scenarios { read_file, write_file }
import ../helpers { at, ids, row, rows }
import ../invitations
import ../main {
  Office, files_below, friday, message_to, output, printed_by, refusal, saved_round, saved_rounds,
  with_office, write_exclusions, write_roster,
}
import ../roster { Id }

// Returns each of these with an even chance, so sometimes none of them and sometimes all.
fn some_of(edit rng: random.Rng, all: [Id]) -> List<Id> { all.filter(_ => rng.chance(0.5)) }

fn draw_people(edit rng: random.Rng, staff: [Id]) -> Text {
  lines = staff.map(id => match rng.below(8) {
    0 => row(id, away: "yes")
    1 => row(id, hours: "20:00-23:00")
    else => row(id)
  })

  lines.join("")
}

fn draw_exclusions(edit rng: random.Rng, staff: [Id]) -> Text {
  var lines = ""
  for number, id in staff {
    for other in some_of(edit rng, staff[..number]) { lines.add("{id},{other}\n") }
  }

  lines
}

// Says whether the exclusions file has a line for two of these people.
fn has_excluded_pair(members: [Id]) -> Bool {
  lines = (read_file("exclusions.csv") else panic("it was written")).lines()
  members.any(a => members.any(b => lines.has("{a},{b}")))
}

// Returns a member of each chat that has to have its attendance before this repair, drop or rejoin.
fn awaited(command: Str, now: Moment) -> List<Id> {
  saved_round().groups.filter_map(group => {
    if group.attendance is not :unknown or group.time > now { return none }
    staying = group.members.filter(id => not (command.starts_with("drop") and command.contains(id)))
    if has_excluded_pair(staying) { staying[0] } else { none }
  })
}

// Returns those whom this command drops from a chat whose time has passed.
fn dropped_late(command: Str, now: Moment) -> List<Id> {
  saved_round().groups
    .filter(group => command.starts_with("drop") and group.time <= now)
    .flat_map(group => group.members.filter(id => command.contains(id)))
}

// Runs a valid plan, repair, drop or rejoin of the round of 11 January, and checks that it's saved,
// that its folder has just the messages that are due, and that a repair lists those that changed.
// Returns how many are due.
fn check_published(command: Str, now: Moment, is_output_lost: Bool) -> Size {
  next_round = files_below("invitations/2027-01-25")
  sent = files_below("invitations/2027-01-11")
  printed = printed_by("{command} --now {now}", is_output_lost)
  if not is_output_lost {
    expect printed.lines()[..printed.count("\n") - 1] == output("show --round 2027-01-11").lines()
  }

  round = saved_round()
  var due = round.unmatched.map(entry => entry.id)
  for group in round.groups {
    if group.attendance is :unknown and group.time > now { due.extend(group.members) }
  }

  folder = files_below("invitations/2027-01-11")
  expect folder.keys().sorted() == due.map(id => "{id}.txt").sorted()
  expect due.all(id => message_to(id) is some(text) and text.starts_with("To: {id}@example.com\n"))
  people = roster.parse(read_file("roster.csv") else panic("it was written"))
  expect invitations.messages(round, people, now)
    .all(message => message_to(message.to) == message.text)
  expect files_below("invitations/2027-01-25") == next_round
  expect files_below("invitations").size == folder.size + next_round.size

  if command == "plan" {
    expect printed.ends_with("\nSend the messages in invitations/2027-01-11\n")
  } else {
    changed = due.filter(id => folder.get("{id}.txt") != sent.get("{id}.txt")).sorted()
    expect printed.ends_with(
      if changed.is_empty() {
        "Nobody needs a new message.\n"
      } else {
        " to: {changed.join(", ")}\n"
      }
    )
  }

  due.size
}

test "whatever becomes of a round, it's saved with just the messages that are due" with scenarios {
  set_time_limit(120s)
  is_output_lost = each(false, true)
  var counts = Set<Size>(), refusals = 0, late_drops = 0
  for seed in 0..60 {
    var rng = random.new(seed), now = at("2027-01-08T09:00")
    staff = copy ids("ann bob cat dan eve")[..seed % 6]
    people = draw_people(edit rng, staff)
    with_office(Office { people }, () => {
      write_file("invitations/2027-01-11/zed.txt", "An unfinished plan left this.\n")
      write_file("invitations/2027-01-25/zed.txt", "This belongs to another round.\n")
      counts.add(check_published("plan", now, is_output_lost))

      while now < at("2027-01-25T00:00") {
        // Someone whose chat has its attendance can't drop out.
        round = saved_round()
        chosen = some_of(edit rng, staff)
          .filter(id => (round.group_of(id)?.attendance else :unknown) is :unknown)
        var command = match rng.below(3) {
          0 if not chosen.is_empty() => "drop {chosen.join(" ")}"
          1 if not chosen.is_empty() => "rejoin {chosen.join(" ")}"
          else => "repair"
        }

        late = dropped_late(command, now)
        if not late.is_empty() {
          expect refusal("{command} --now {now}").contains("the chat of: {late.join(", ")}. Take")
          command += " --not-met"
          late_drops += 1
        }

        named = awaited(command, now)
        if not named.is_empty() {
          expect refusal("{command} --now {now}").ends_with("the chat of: {named.join(", ")}")
          _ = output("attendance met {named.join(" ")} --now {now}")
          refusals += 1
          continue
        }

        counts.add(check_published(command, now, is_output_lost))
        for id in chosen {
          if command != "repair" {
            expect saved_round().dropped.has(id) == command.starts_with("drop")
          }
        }

        now += 1h * rng.below(96)
        if rng.chance(0.2) { write_roster(draw_people(edit rng, staff)) }
        if rng.chance(0.3) { write_exclusions(draw_exclusions(edit rng, staff)) }
        if rng.chance(0.2) {
          _ = output("attendance met --rest --round 2027-01-11 --now {now}")
        }
      }
    })
  }

  expect counts == Set.of([0, 1, 2, 3, 4, 5]) and refusals > 0 and late_drops > 0
}

test "no change succeeds in silence while an excluded pair has an upcoming chat" with scenarios {
  set_time_limit(120s)
  (command, is_output_lost) = (each("plan", "repair", "drop ann", "rejoin ann"), each(false, true))
  var counts = Set<Size>()
  for seed in 0..20 {
    with_office(Office { people: rows("ann bob cat dan eve"), excluded: "ann,bob\n" }, () => {
      var rng = random.new(seed)
      for first in ["01-11", "01-25", "02-08"] { _ = output("plan 2027-{first} {friday}") }
      write_exclusions(draw_exclusions(edit rng, ids("ann bob cat dan eve")))
      if rng.chance(0.5) { _ = output("attendance met bob --round 2027-02-08 {friday}") }

      // The first round may be under way, and the command is for a later one.
      now = at("2027-01-11T00:00") + 1h * rng.below(14 * 24)
      others =
        saved_rounds().filter(round => command == "plan" or "{round.period.first}" != "2027-01-25")
      arguments = if command == "plan" { "plan 2027-02-22" } else { "{command} --round 2027-01-25" }
      printed = printed_by("{arguments} --now {now}", is_output_lost)
      expect others.all(round => saved_rounds().has(round))
      warnings = saved_rounds()
        .filter(round => round.groups.any(group => {
          group.attendance is :unknown and group.time > now and has_excluded_pair(group.members)
        }))
        .map(round => "The round of {round.period.first} needs a repair.\n")
      last_line = printed.lines()[printed.count("\n") - 1]
      expect last_line.contains("message") and printed.ends_with("{warnings.join("")}{last_line}\n")
      expect printed.count("needs a repair") == warnings.size
      counts.add(warnings.size)
    })
  }

  expect counts.has_all(Set.of([0, 1, 2]))
}
