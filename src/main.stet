// The command line. Each command returns what it has to print.
import cli
import io
import system
import time
import ./attendance { Outcome }
import ./audit
import ./exclusions { Exclusions }
import ./invitations
import ./mail_merge
import ./moving
import ./office
import ./outbox
import ./planning
import ./problem { Problem }
import ./repair
import ./report
import ./roster { Id, Roster }
import ./rounds { History, Round }

// Pairs colleagues for coffee, from roster.csv and exclusions.csv in this folder.
data Options {
  now: Moment?,  // act as if it were this time, such as 2027-01-08T09:00:00Z
  command: Command,
}

type Command =
  // plan two weeks from that day, or from the coming Monday
  | plan(first_day: time.Date?)
  // print a CSV sheet of the messages that are still to be sent
  | outbox
  // record the rows of such a sheet as sent
  | sent(file: cli.File)
  // print a round's groups, and who is unmatched
  | show(Which)
  // record these people's groups as met, missed or unknown
  | attendance(outcome: Outcome, Attendance)
  // give this person's chat the time that its members agreed on
  | move(id: Text, time: Moment, Which)
  // take people out of the round, and regroup their partners
  | drop(ids: Names, Drop)
  // bring back people who dropped out
  | rejoin(ids: Names, Which)
  // update the round after a change to the roster or the exclusions
  | repair(Which)
  // list every round, or what happened to one person
  | history(id: Text?)
  // forget a round that was planned by mistake
  | discard(day: time.Date)

type Names = List<Text> where it.size > 0

data Which {
  round: time.Date?,  // any day of the round that you mean
}

data Drop {
  not_met: Bool,      // they didn't have their chat, though its time has passed
  round: time.Date?,  // any day of the round that you mean
}

data Attendance {
  rest: Bool,  // also every group whose time has come, and that has no attendance yet
  named: List<Named>,
  round: time.Date?,  // any day of the round that you mean
}
  where groups_come_first(named),
    "give --without again for each absent person. Ids that stand for groups come before the first one"

type Named =
  | group(Text)
  | without(Text)  // a member who didn't come

// In "--without ann cat", Cat is likelier to be absent than to stand for a group.
fn groups_come_first(named: [Named]) -> Bool {
  every at in 1..named.size { named[at - 1] is :group(_) or named[at] is :without(_) }
}

// `to_do` says which rounds need a repair, and which messages to send. It mustn't be lost.
data Output { report: Text, to_do: Text? = none }

Options is cli.Cli { now as "--now TIME", command as "COMMAND" }
Which is cli.Cli { round as "--round DATE" }
Drop is cli.Cli { round as "--round DATE" }
Attendance is cli.Cli { round as "--round DATE" }
Named is cli.Cli { group as "IDS", without as "--without ID" }

// Invitations are only written for a round that passed the audit, against the exclusions and the
// history as they were last read.
claim before office.write_invitations(round, people, now) {
  last office.read_exclusions(people) returned exclusions
    and audit.approves(round, people, exclusions, now) returned true
    and last office.read_history() returned history
    and if history.round_for(round.period) is some(saved) {
      audit.approves_repair(saved, round, people, exclusions, now) returned true
    }
}

// A move writes them for just one chat, which has to be able to go ahead.
claim before office.update_invitations(round, group, people, _) {
  last office.read_exclusions(people) returned exclusions
    and moving.can_meet_at(group.members, group.time, round.period, people, exclusions)
}

// A command that saves takes the lock, and does so before it reads the history.
claim before office.save_history(_) { office.lock returned _ }
claim before office.lock() { not office.read_history called }

// There's no other way to write an invitation or the history.
claim never uses files except [
  files.read,
  office.lock,
  office.save_history,
  office.write_invitations,
  office.update_invitations,
  office.remove_invitations,
]

fn main() -> u8 {
  options = cli.read<Options>("coffee") catch e { return cli.report(e) }
  output = run(options.command, options.now else Clock.now()) catch failure {
    message = match failure {
      Problem(problem) => problem.message
      io.Error(e) => "{e.unquoted()}"
    }

    return io.report(1, "coffee: {system.unquoted_line(message)}")
  }

  io.write_stdout(output.report + (output.to_do else "")) catch e {
    Log.line("coffee: the command worked, but its output was lost: {e}")
    if output.to_do is some(lines) { io.print_error(lines.trim_end()) }
    return 3
  }

  0
}

fn run(command: Command, now: Moment) -> Output {
  // A command that's refused changes neither the history nor any message. A folder of messages that
  // can't be written is reported as a Problem too.
  claim if fails Problem(_) {
    office.save_history never called
      and office.remove_invitations never called
      and office.update_invitations never called
      and (office.write_invitations never called or office.write_invitations failed Problem(_))
  }

  // Recording a sheet changes no round, and nothing else changes what was sent.
  claim before office.save_history(saved) {
    last office.read_history() returned history
      and if command is :sent(_) {
        saved.rounds == history.rounds
      } else {
        identical(saved.sent, history.sent)
      }
  }

  // A chat whose time has passed may have happened, so only --not-met can break it up. A discard
  // forgets its whole round.
  claim before office.save_history(saved) {
    last office.read_history() returned history
      and (command is :discard(_)
        or (command is :drop(_, options) and options.not_met)
        or keeps_past_chats(history, saved, now))
  }

  claim if command is :outbox { office.save_history never called }
  claim if command is :outbox | :sent(_) {
    office.write_invitations never called
      and office.update_invitations never called
      and office.remove_invitations never called
  }

  match command {
    :plan(first_day) => plan(first_day else planning.coming_monday(now), now)
    :outbox => Output { report: show_outbox(now) }
    :sent(file) => Output { report: record_sent(file) }
    :show(which) => Output { report: show(which.round) }
    :attendance(outcome, options) => Output { report: take_attendance(outcome, options, now) }
    :move(id, start, which) => move_chat(parse_id(id), start, which.round, now)
    :drop(ids, options) =>
      mend(options.round, now, leaving: parse_ids(ids), not_met: options.not_met)
    :rejoin(ids, which) => mend(which.round, now, returning: parse_ids(ids))
    :repair(which) => mend(which.round, now)
    :history(id) => Output { report: show_history(id) }
    :discard(day) => Output { report: discard(day) }
  }
}

spec fn keeps_past_chats(before: History, after: History, now: Moment) -> Bool {
  every earlier in before.rounds {
    any round in after.rounds {
      round.period == earlier.period and every was in earlier.groups {
        if was.time <= now {
          any group in round.groups { group.members == was.members }
        }
      }
    }
  }
}

spec fn keeps_future_chats(before: History, after: History, now: Moment) -> Bool {
  every earlier in before.rounds {
    any round in after.rounds {
      round.period == earlier.period and every was in earlier.groups {
        if was.time > now { round.groups.has(was) }
      }
    }
  }
}

fn parse_id(word: Str) -> Id {
  roster.parse_id(word) else fail Problem("\"{word}\" isn't an id")
}

fn parse_ids(words: [Text]) -> List<Id> { words.map(word => parse_id(word)) }

fn plan(first_day: time.Date, now: Moment) -> Output {
  _lock = office.lock()
  people = office.read_roster()
  exclusions = office.read_exclusions(people)
  history = office.read_history()
  proof rounds.periods_differ(history)
  round = planning.plan(people, exclusions, history.rounds, first_day, now)
  reminder = publish(history, round, people, exclusions, now)
  Output {
    report: report.describe(round) + report.attendance_reminder(history.rounds, now),
    to_do: "{reminder}Send the messages in {office.invitation_folder(round)}\n",
  }
}

fn show_outbox(now: Moment) -> Text {
  people = office.read_roster()
  exclusions = office.read_exclusions(people)
  mail_merge.write(outbox.unsent(office.read_history(), people, exclusions, now), people)
}

fn record_sent(file: cli.File) -> Text {
  deliveries = office.read_sheet(file)
  _lock = office.lock()
  var history = office.read_history()
  history.record_sent(deliveries)
  office.save_history(history)
  "Recorded as sent: {deliveries.size}\n"
}

fn show(day: time.Date?) -> Text {
  history = office.read_history()
  report.describe(history.rounds[history.choose(day)])
}

fn show_history(person: Text?) -> Text {
  history = office.read_history()
  id = parse_id(person else return report.overview(history.rounds))
  report.personal_history(history.rounds, id) else fail Problem("{id} hasn't been in any round")
}

fn take_attendance(outcome: Outcome, options: Attendance, now: Moment) -> Text {
  // Without --round, a chat that hasn't begun is saved just as it was.
  claim before office.save_history(saved) {
    last office.read_history() returned history
      and (options.round is not none or keeps_future_chats(history, saved, now))
  }

  var ids = List<Id>(), absent = List<Id>()
  for named in options.named {
    match named {
      :group(word) => ids.push(parse_id(word))
      :without(word) => absent.push(parse_id(word))
    }
  }

  if ids.is_empty() and not options.rest {
    fail Problem("name one member of each group, or add --rest")
  }

  _lock = office.lock()
  history = office.read_history()
  proof rounds.periods_differ(history)
  var round = history.rounds[attendance.choose_round(history, options.round, now, ids + absent)]
  var chosen = attendance.groups_of(round, ids)
  if options.rest { chosen.append(attendance.overdue_groups(round, now)) }
  spec earlier = round
  prove every id in ids { (ids + absent).has(id) }
  prove if options.round is none {
    every at in chosen { round.groups[at].time <= now }
  }

  attendance.record(edit round, chosen, outcome, absent)
  prove if options.round is none {
    every was in earlier.groups {
      if was.time > now { round.groups.has(was) }
    }
  }

  office.save_history(history.with_round(round))
  report.describe(round)
}

fn mend(
  day: time.Date?,
  now: Moment,
  leaving: [Id] = [],
  returning: [Id] = [],
  not_met: Bool = false,
) -> Output {
  _lock = office.lock()
  people = office.read_roster()
  exclusions = office.read_exclusions(people)
  history = office.read_history()
  proof rounds.periods_differ(history)
  chosen = repair.choose_round(history, day, now)
  var round = copy history.rounds[chosen]
  for id in leaving { repair.drop_out(edit round, id, people) }
  for id in returning { repair.rejoin(edit round, id, people) }
  if not not_met { repair.check_past_dropouts(round, now) }
  round = repair.repair(round, people, exclusions, history.rounds[..chosen], now)
  reminder = publish(history, round, people, exclusions, now)
  describe_change(history.rounds[chosen], round, reminder, now)
}

fn move_chat(id: Id, start: Moment, day: time.Date?, now: Moment) -> Output {
  // It reports success only once the moved chat's messages and its round have both been written.
  claim if succeeds {
    last moving.move_chat(_, id, start, _, _, now) returned moved
      and office.update_invitations(moved.round, moved.group, _, now) returned _
      and any office.save_history(updated) returned _ { updated.rounds.has(moved.round) }
  }

  _lock = office.lock()
  people = office.read_roster()
  exclusions = office.read_exclusions(people)
  history = office.read_history()
  proof rounds.periods_differ(history)
  saved = history.rounds[repair.choose_round(history, day, now)]
  moving.Move { round, group } = moving.move_chat(saved, id, start, people, exclusions, now)

  // The rest of the round may be waiting for a repair, so nobody else is written to.
  office.update_invitations(round, group, people, now)
  describe_change(saved, round, save_round(history, round, exclusions, now), now)
}

fn describe_change(before: Round, round: Round, reminder: Str, now: Moment) -> Output {
  outdated = invitations.outdated(before, round, now)
  to_send = if outdated.is_empty() {
    "Nobody needs a new message.\n"
  } else {
    "Send the new messages in {office.invitation_folder(round)} to: {outdated.join(", ")}\n"
  }

  Output { report: report.describe(round), to_do: reminder + to_send }
}

fn discard(day: time.Date) -> Text {
  _lock = office.lock()
  var history = office.read_history()
  round = history.rounds.remove(history.choose(day))
  if round.groups.any(group => group.attendance is not :unknown) {
    fail Problem("the round of {round.period.first} has attendance, so it's kept")
  }

  office.remove_invitations(round)
  office.save_history(history)
  "The round of {round.period.first} and its messages are gone.\n"
}

// Every command that makes groups or changes their members ends here. It changes one round, and
// returns a line for each other that needs a repair.
fn publish(
  take history: History,
  round: Round,
  people: Roster,
  exclusions: Exclusions,
  now: Moment,
) -> Text {
  claim before office.save_history(_) {
    audit.approves(round, people, exclusions, now) returned true
  }

  // It reports success only once the messages and the history have both been written.
  claim if succeeds {
    office.write_invitations(round, people, now) returned _
      and any office.save_history(saved) returned _ { saved.rounds.has(round) }
  }

  if not audit.approves(round, people, exclusions, now) {
    panic("the round broke a rule, so nothing was saved")
  }

  if history.round_for(round.period) is some(saved)
      and not audit.approves_repair(saved, round, people, exclusions, now) {
    panic("the repair broke a rule, so nothing was saved")
  }

  office.write_invitations(round, people, now)
  save_round(history, round, exclusions, now)
}

// This comes after the messages, so a command that's cut short can simply be run again. It returns
// a line for each round that needs a repair.
fn save_round(take history: History, round: Round, exclusions: Exclusions, now: Moment) -> Text {
  updated = history.with_round(round)
  office.save_history(updated)
  report.repair_reminder(repair.rounds_to_repair(updated, exclusions, now))
}
