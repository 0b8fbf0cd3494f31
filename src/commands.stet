// What each command does with the office's files: it reads them, asks another module for the
// decision, saves that, and returns what's to be printed.
import cli
import time
import ./attendance
import ./audit
import ./exclusions { Exclusions }
import ./invitations
import ./mail_merge
import ./moving
import ./office
import ./outbox
import ./planning
import ./problem { Problem }
import ./repair
import ./report
import ./roster { Id, Roster }
import ./rounds { History, Round }

// `to_do` says which rounds need a repair, and which messages to send. It mustn't be lost.
pub data Output { report: Text, to_do: Text? = none }

pub fn plan(first_day: time.Date, now: Moment) -> Output {
  _lock = office.lock()
  people = office.read_roster()
  exclusions = office.read_exclusions(people)
  history = office.read_history()
  round = planning.plan(people, exclusions, history.rounds, first_day, now)
  reminder = publish(history, round, people, exclusions, now)
  Output {
    report: report.describe(round) + report.attendance_reminder(history.rounds, now),
    to_do: reminder + report.send_reminder(office.invitation_folder(round)),
  }
}

pub fn show_outbox(now: Moment) -> Text {
  people = office.read_roster()
  exclusions = office.read_exclusions(people)
  mail_merge.write(outbox.unsent(office.read_history(), people, exclusions, now), people)
}

pub fn record_sent(file: cli.File) -> Text {
  deliveries = office.read_sheet(file)
  _lock = office.lock()
  var history = office.read_history()
  history.record_sent(deliveries)
  office.save_history(history)
  "Recorded as sent: {deliveries.size}\n"
}

pub fn show(day: time.Date?) -> Text {
  history = office.read_history()
  report.describe(history.rounds[history.choose(day)])
}

pub fn show_overview() -> Text { report.overview(office.read_history().rounds) }

pub fn show_personal_history(word: Str) -> Text {
  history = office.read_history()
  id = roster.require_id(word)
  report.personal_history(history.rounds, id) else fail Problem("{id} hasn't been in any round")
}

pub fn take_attendance(request: attendance.Request, now: Moment) -> Text {
  _lock = office.lock()
  history = office.read_history()
  round = attendance.apply(history, request, now)
  office.save_history(history.with_round(round))
  report.describe(round)
}

pub fn mend(
  day: time.Date?,
  now: Moment,
  leaving: [Id] = [],
  returning: [Id] = [],
  not_met: Bool = false,
) -> Output {
  _lock = office.lock()
  people = office.read_roster()
  exclusions = office.read_exclusions(people)
  history = office.read_history()
  chosen = repair.choose_round(history, day, now)
  var round = copy history.rounds[chosen]
  for id in leaving { repair.drop_out(edit round, id, people) }
  for id in returning { repair.rejoin(edit round, id, people) }
  if not not_met { repair.check_past_dropouts(round, now) }
  round = repair.repair(round, people, exclusions, history.rounds[..chosen], now)
  reminder = publish(history, round, people, exclusions, now)
  change_output(history.rounds[chosen], round, reminder, now)
}

pub fn move_chat(id: Id, start: Moment, day: time.Date?, now: Moment) -> Output {
  // It reports success only once the moved chat's messages and its round have both been written.
  claim if succeeds {
    last moving.move_chat(_, id, start, _, _, now) returned moved
      and office.update_invitations(moved.round, moved.group, _, now) returned _
      and any office.save_history(updated) returned _ { updated.rounds.has(moved.round) }
  }

  _lock = office.lock()
  people = office.read_roster()
  exclusions = office.read_exclusions(people)
  history = office.read_history()
  saved = history.rounds[repair.choose_round(history, day, now)]
  moving.Move { round, group } = moving.move_chat(saved, id, start, people, exclusions, now)

  // The rest of the round may be waiting for a repair, so nobody else is written to.
  office.update_invitations(round, group, people, now)
  change_output(saved, round, save_round(history, round, exclusions, now), now)
}

pub fn discard(day: time.Date) -> Text {
  _lock = office.lock()
  var history = office.read_history()
  round = history.rounds.remove(history.choose(day))
  if round.groups.any(group => group.attendance is not :unknown) {
    fail Problem("the round of {round.period.first} has attendance, so it's kept")
  }

  office.remove_invitations(round)
  office.save_history(history)
  "The round of {round.period.first} and its messages are gone.\n"
}

// Every command that makes groups or changes their members ends here. It changes one round, and
// returns a line for each other that needs a repair.
fn publish(
  take history: History,
  round: Round,
  people: Roster,
  exclusions: Exclusions,
  now: Moment,
) -> Text {
  claim before office.save_history(_) {
    audit.approves(round, people, exclusions, now) returned true
  }

  // It reports success only once the messages and the history have both been written.
  claim if succeeds {
    office.write_invitations(round, people, now) returned _
      and any office.save_history(saved) returned _ { saved.rounds.has(round) }
  }

  if not audit.approves(round, people, exclusions, now) {
    panic("the round broke a rule, so nothing was saved")
  }

  if history.round_for(round.period) is some(saved)
      and not audit.approves_repair(saved, round, people, exclusions, now) {
    panic("the repair broke a rule, so nothing was saved")
  }

  office.write_invitations(round, people, now)
  save_round(history, round, exclusions, now)
}

// This comes after the messages, so a command that's cut short can simply be run again. It returns
// a line for each round that needs a repair.
fn save_round(take history: History, round: Round, exclusions: Exclusions, now: Moment) -> Text {
  updated = history.with_round(round)
  office.save_history(updated)
  report.repair_reminder(repair.rounds_to_repair(updated, exclusions, now))
}

fn change_output(before: Round, after: Round, reminder: Str, now: Moment) -> Output {
  outdated = invitations.outdated(before, after, now)
  Output {
    report: report.describe(after),
    to_do: reminder + report.resend_reminder(office.invitation_folder(after), outdated),
  }
}
