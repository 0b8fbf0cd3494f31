import csv
import random
import time
import ./drawn { Step }
import ./helpers { at, group, is_unmatched, roster_of, round_of, rows }
import ./mail_merge
import ./rounds { Group }

// Returns the sheet's rows, each with the cells round, id, time, with, to, subject and body.
fn sheet_rows(history: History, step: Step) -> List<List<Text>> {
  text = mail_merge.write(unsent(history, step.people, step.exclusions, step.now), step.people)
  copy csv.rows(text, ',')[1..]
}

fn record(edit history: History, sent: [List<Text>]) {
  var writer = csv.Writer.for_programs(',')
  writer.write_row(["round", "id", "time", "with", "to", "subject", "body"])
  for cells in sent { writer.write_row(cells) }
  history.record_sent(mail_merge.parse(writer.take_text()))
}

// Returns the `time` and `with` cells of this person's invitation to a group.
fn invitation_cells(group: Group, id: Id) -> List<Text> {
  partners = group.members.filter(member => member != id).sorted()
  ["{group.time}".replace(".000Z", "Z"), partners.join(" ")]
}

// Says whether a row invites to a time that's still to come, and the round lacks that chat.
fn is_misleading(cells: [Text], id: Id, round: Round, now: Moment) -> Bool {
  time.parse(cells[2]) is some(start)
    and start > now
    and not (round.group_of(id) is some(ours) and invitation_cells(ours, id) == cells[2..4])
}

// A plain model of one person's row: its `time`, its `with`, and some words of its body.
fn expected_row(id: Id, last: [Text]?, round: Round, now: Moment) -> List<Text>? {
  due: List<Text> = if round.group_of(id) is some(ours) and ours.is_upcoming(now) {
    invitation_cells(ours, id) + ["You're invited"]
  } else if is_unmatched(round, id) and not round.is_over(now) {
    ["", "", "We don't have a coffee chat"]
  } else if last is some(cells) and is_misleading(cells, id, round, now) {
    has_partner = round.group_of(id) is some(held)
      and helpers.ids(cells[3]).any(partner => held.members.has(partner))
    return ["", "", if has_partner { "was rearranged, so" } else { "is off, sorry." }]
  } else {
    return none
  }

  cells = last else return due
  if cells[2..4] == due[..2] and cells[4].lower_ascii() == "{id}@example.com" { none } else { due }
}

// Calls `check` at each step of the drawn rounds, with the round, the sheet's rows, and the last
// row that each person was sent. Sheets are recorded late, in part and with other addresses.
fn for_each_sheet(check: fn(Step, Round, [List<Text>], Map<Text, List<Text>>)) {
  var rng = random.new(0)
  drawn.for_each_round(steps => {
    var history = History {}, inboxes = Map<Text, List<Text>>(), mailed = List<List<Text>>()
    for step in steps {
      is_discarded = rng.chance(0.15)
      round = if is_discarded { Round { period: step.after.period } } else { step.after }
      history = History { ..history, rounds: if is_discarded { [] } else { [round] } }
      printed = sheet_rows(history, step)
      check(step, round, printed, inboxes)

      for cells in printed.filter(_ => rng.chance(0.8)) {
        email = [cells[4], cells[4], cells[4].upper_ascii(), "x{cells[4]}"][rng.below(4)]
        mailed.push(cells[..4] + [email] + cells[5..])
      }

      if rng.chance(0.3) { continue }
      record(edit history, mailed)
      for cells in mailed { inboxes[cells[1]] = cells }
      mailed.clear()
    }
  })
}

test "the sheet has the rows that a plain model gives, whatever was sent" {
  set_time_limit(120s)
  var kinds = Map<Text, Int>()
  for_each_sheet((step, round, printed, inboxes) => {
    expected = step.people.people
      .map(person => person.id)
      .sorted()
      .filter_map(id => { (id, try expected_row(id, inboxes.get(id), round, step.now)) })

    expect printed.size == expected.size
    for position, (id, row) in expected {
      cells = printed[position]
      expect cells[..5] == ["2027-03-22..2027-04-04", id, row[0], row[1], "{id}@example.com"]
      expect cells[6].contains(row[2])
      kinds.increment(row[2])
    }
  })

  expect kinds.swap_remove("was rearranged, so") is some(rearranged) and rearranged > 10
  expect kinds.size == 3 and kinds.all((_, count) => count > 200)
}

test "nobody is left expecting a chat that's gone, or is invited with someone they avoid" {
  set_time_limit(120s)
  for_each_sheet((step, round, printed, inboxes) => {
    for person in step.people.people {
      if inboxes.get(person.id) is some(last) and is_misleading(last, person.id, round, step.now) {
        expect printed.any(cells => cells[1] == person.id)
      }
    }

    for cells in printed {
      expect not step.exclusions.forbids_any(helpers.ids("{cells[1]} {cells[3]}"))
    }
  })
}

test "nobody reads that a chat is off while they're still grouped with someone from it" {
  set_time_limit(120s)
  for_each_sheet((_, round, printed, inboxes) => {
    for cells in printed.filter(cells => cells[6].contains("is off")) {
      last = inboxes.get(cells[1]) else panic("they were invited")
      ours = round.group_of(helpers.ids(cells[1])[0]) else continue
      expect not helpers.ids(last[3]).any(partner => ours.members.has(partner))
    }
  })
}

test "a row has the words of the person's file, and sending every row empties the outbox" {
  set_time_limit(120s)
  drawn.for_each_step(step => {
    var history = History { rounds: [step.after] }
    printed = sheet_rows(history, step)
    files = invitations.messages(step.after, step.people, step.now)
    for cells in printed {
      text = "To: {cells[4]}\nSubject: {cells[5]}\n\n{cells[6]}\n"
      expect files.any(file => file.to == cells[1] and file.text == text)
    }

    record(edit history, printed)
    expect sheet_rows(history, step).is_empty() and history.rounds == [step.after]
  })
}

test "rows go by round, and then by id" {
  history = History {
    rounds: [
      round_of("2027-01-11", [group("d b")], unmatched: "c a"),
      round_of("2027-01-25", [group("c a", time: "2027-01-27T10:00")], unmatched: "b"),
    ],
  }

  waiting = unsent(history, roster_of(rows("d c b a")), Exclusions(), at("2027-01-08T09:00"))
  expect waiting.map(row => "{row.period.first.day}{row.notice.to}").join(" ")
    == "11a 11b 11c 11d 25a 25b 25c"
}
