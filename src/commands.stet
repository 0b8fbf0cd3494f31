// What each command does with the office's files: it reads them, asks another module for the
// decision, saves that, and returns what's to be printed.
import cli
import time
import ./attendance
import ./audit
import ./exclusions { Exclusions }
import ./invitations
import ./mail_merge
import ./moving
import ./office
import ./outbox
import ./planning
import ./problem { Problem }
import ./repair
import ./report
import ./roster { Id, Roster }
import ./rounds { History, Round }

// `to_do` says which rounds need a repair, and which messages to send. It mustn't be lost.
pub data Output { report: Text, to_do: Text? = none }

pub fn plan(first_day: time.Date, now: Moment) -> Output {
  _lock = office.lock()
  people = office.read_roster()
  exclusions = office.read_exclusions(people)
  history = office.read_history()
  round = planning.plan(people, exclusions, history.rounds, first_day, now)
  reminder = publish(history, round, people, exclusions, now)
  Output {
    report: report.describe(round) + report.attendance_reminder(history.rounds, now),
    to_do: reminder + report.send_reminder(office.invitation_folder(round)),
  }
}

pub fn show_outbox(now: Moment) -> Text {
  people = office.read_roster()
  exclusions = office.read_exclusions(people)
  mail_merge.write(outbox.unsent(office.read_history(), people, exclusions, now), people)
}

pub fn record_sent(file: cli.File) -> Text {
  deliveries = office.read_sheet(file)
  _lock = office.lock()
  var history = office.read_history()
  history.record_sent(deliveries)
  office.save_history(history)
  "Recorded as sent: {deliveries.size}\n"
}

pub fn show(day: time.Date?) -> Text {
  history = office.read_history()
  report.describe(history.rounds[history.choose(day)])
}

pub fn show_overview() -> Text { report.overview(office.read_history().rounds) }

pub fn show_personal_history(word: Str) -> Text {
  history = office.read_history()
  id = roster.require_id(word)
  report.personal_history(history.rounds, id) else fail Problem("{id} hasn't been in any round")
}

pub fn take_attendance(request: attendance.Request, now: Moment) -> Text {
  _lock = office.lock()
  history = office.read_history()
  round = attendance.apply(history, request, now)
  _ = save_round(history, round)
  report.describe(round)
}

// Carries out a drop, a rejoin or a repair.
pub fn mend(request: repair.Request, day: time.Date?, now: Moment) -> Output {
  _lock = office.lock()
  people = office.read_roster()
  exclusions = office.read_exclusions(people)
  history = office.read_history()
  at = history.choose_open(day, now)
  saved = history.rounds[at]
  round = repair.repair(saved, request, people, exclusions, history.rounds[..at], now)
  reminder = publish(history, round, people, exclusions, now)
  change_output(saved, round, reminder, now)
}

pub fn move_chat(id: Id, start: Moment, day: time.Date?, now: Moment) -> Output {
  // It reports success only once the moved chat's messages and its round have both been written.
  claim if succeeds {
    last moving.move_chat(_, id, start, _, _, now) returned moved
      and office.update_invitations(moved.round, moved.group, _, now) returned _
      and any office.save_history(updated) returned _ { updated.rounds.has(moved.round) }
  }

  _lock = office.lock()
  people = office.read_roster()
  exclusions = office.read_exclusions(people)
  history = office.read_history()
  saved = history.rounds[history.choose_open(day, now)]
  moving.Move { round, group } = moving.move_chat(saved, id, start, people, exclusions, now)

  // The rest of the round may be waiting for a repair, so nobody else is written to.
  office.update_invitations(round, group, people, now)
  reminder = repairs_needed(save_round(history, round), exclusions, now)
  change_output(saved, round, reminder, now)
}

pub fn discard(day: time.Date) -> Text {
  _lock = office.lock()
  var history = office.read_history()
  round = history.rounds.remove(history.choose(day))
  if round.groups.any(group => group.attendance is not :unknown) {
    fail Problem("the round of {round.period.first} has attendance, so it's kept")
  }

  office.remove_invitations(round)
  office.save_history(history)
  "The round of {round.period.first} and its messages are gone.\n"
}

// Every command that makes groups or changes their members ends here. It changes one round, and
// returns a line for each other that needs a repair.
fn publish(
  take history: History,
  round: Round,
  people: Roster,
  exclusions: Exclusions,
  now: Moment,
) -> Text {
  claim before office.save_history(_) {
    audit.approves(round, people, exclusions, now) returned true
  }

  // It reports success only once the messages and the history have both been written.
  claim if succeeds {
    office.write_invitations(round, people, now) returned _
      and any office.save_history(saved) returned _ { saved.rounds.has(round) }
  }

  if not audit.approves(round, people, exclusions, now) {
    panic("the round broke a rule, so nothing was saved")
  }

  if history.round_for(round.period) is some(saved)
      and not audit.approves_repair(saved, round, people, exclusions, now) {
    panic("the repair broke a rule, so nothing was saved")
  }

  office.write_invitations(round, people, now)
  repairs_needed(save_round(history, round), exclusions, now)
}

// Saves the history with this round in it, and returns that. Any messages are written first, so a
// command that's cut short can simply be run again.
fn save_round(take history: History, round: Round) -> History {
  // A round takes the place of the one with the same days. To see that no other round's chats are
  // lost, the claims on `main.run` need to know that there's only one.
  proof rounds.periods_differ(history)

  updated = history.with_round(round)
  office.save_history(updated)
  updated
}

// Returns a line for each round that needs a repair.
fn repairs_needed(history: History, exclusions: Exclusions, now: Moment) -> Text {
  report.repair_reminder(repair.rounds_to_repair(history, exclusions, now))
}

fn change_output(before: Round, after: Round, reminder: Str, now: Moment) -> Output {
  outdated = invitations.outdated(before, after, now)
  Output {
    report: report.describe(after),
    to_do: reminder + report.resend_reminder(office.invitation_folder(after), outdated),
  }
}
