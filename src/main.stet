// The command line: it reads the words, runs their command and prints its output. The claims here
// are the rules that every command has to keep.
import cli
import io
import system
import time
import ./attendance { Outcome }
import ./audit
import ./commands { Output }
import ./office
import ./planning
import ./problem { Problem }
import ./roster { Id, require_id }
import ./rounds { History }

// Pairs colleagues for coffee, from roster.csv and exclusions.csv in this folder.
data Options {
  now: Moment?,  // act as if it were this time, such as 2027-01-08T09:00:00Z
  command: Command,
}

type Command =
  // plan two weeks from that day, or from the coming Monday
  | plan(first_day: time.Date?)
  // print a CSV sheet of the messages that are still to be sent
  | outbox
  // record the rows of such a sheet as sent
  | sent(file: cli.File)
  // print a round's groups, and who is unmatched
  | show(Which)
  // record these people's groups as met, missed or unknown
  | attendance(outcome: Outcome, Attendance)
  // give this person's chat the time that its members agreed on
  | move(id: Text, time: Moment, Which)
  // take people out of the round, and regroup their partners
  | drop(ids: Names, Drop)
  // bring back people who dropped out
  | rejoin(ids: Names, Which)
  // update the round after a change to the roster or the exclusions
  | repair(Which)
  // list every round, or what happened to one person
  | history(id: Text?)
  // forget a round that was planned by mistake
  | discard(day: time.Date)

type Names = List<Text> where it.size > 0

data Which {
  round: time.Date?,  // any day of the round that you mean
}

data Drop {
  not_met: Bool,      // they didn't have their chat, though its time has passed
  round: time.Date?,  // any day of the round that you mean
}

data Attendance {
  rest: Bool,  // also every group whose time has come, and that has no attendance yet
  named: List<Named>,
  round: time.Date?,  // any day of the round that you mean
}
  where groups_come_first(named),
    "give --without again for each absent person. Ids that stand for groups come before the first one"

type Named =
  | group(Text)
  | without(Text)  // a member who didn't come

// In "--without ann cat", Cat is likelier to be absent than to stand for a group.
fn groups_come_first(named: [Named]) -> Bool {
  every at in 1..named.size { named[at - 1] is :group(_) or named[at] is :without(_) }
}

Options is cli.Cli { now as "--now TIME", command as "COMMAND" }
Which is cli.Cli { round as "--round DATE" }
Drop is cli.Cli { round as "--round DATE" }
Attendance is cli.Cli { round as "--round DATE" }
Named is cli.Cli { group as "IDS", without as "--without ID" }

// Invitations are only written for a round that passed the audit, against the exclusions and the
// history as they were last read.
claim before office.write_invitations(round, people, now) {
  last office.read_exclusions(people) returned exclusions
    and audit.approves(round, people, exclusions, now) returned true
    and last office.read_history() returned history
    and if history.round_for(round.period) is some(saved) {
      audit.approves_repair(saved, round, people, exclusions, now) returned true
    }
}

// A move writes them for just one chat, which has to be able to go ahead.
claim before office.update_invitations(round, group, people, _) {
  last office.read_exclusions(people) returned exclusions
    and audit.can_meet_at(group.members, group.time, round.period, people, exclusions)
}

// A command that saves takes the lock, and does so before it reads the history.
claim before office.save_history(_) { office.lock returned _ }
claim before office.lock() { not office.read_history called }

// There's no other way to write an invitation or the history.
claim never uses files except [
  files.read,
  office.lock,
  office.save_history,
  office.write_invitations,
  office.update_invitations,
  office.remove_invitations,
]

fn main() -> u8 {
  options = cli.read<Options>("coffee") catch e { return cli.report(e) }
  output = run(options.command, options.now else Clock.now()) catch failure {
    message = match failure {
      Problem(problem) => problem.message
      io.Error(e) => "{e.unquoted()}"
    }

    return io.report(1, "coffee: {system.unquoted_line(message)}")
  }

  io.write_stdout(output.report + (output.to_do else "")) catch e {
    Log.line("coffee: the command worked, but its output was lost: {e}")
    if output.to_do is some(lines) { io.print_error(lines.trim_end()) }
    return 3
  }

  0
}

fn run(command: Command, now: Moment) -> Output {
  // A command that's refused changes neither the history nor any message. A folder of messages that
  // can't be written is reported as a Problem too.
  claim if fails Problem(_) {
    office.save_history never called
      and office.remove_invitations never called
      and office.update_invitations never called
      and (office.write_invitations never called or office.write_invitations failed Problem(_))
  }

  // Recording a sheet changes no round, and nothing else changes what was sent.
  claim before office.save_history(saved) {
    last office.read_history() returned history
      and if command is :sent(_) {
        saved.rounds == history.rounds
      } else {
        identical(saved.sent, history.sent)
      }
  }

  // A chat whose time has passed may have happened, so only --not-met can break it up. A discard
  // forgets its whole round.
  claim before office.save_history(saved) {
    last office.read_history() returned history
      and (command is :discard(_)
        or (command is :drop(_, options) and options.not_met)
        or keeps_past_chats(history, saved, now))
  }

  // Without --round, taking attendance saves a chat that hasn't begun just as it was.
  claim before office.save_history(saved) {
    last office.read_history() returned history
      and if command is :attendance(_, options) and options.round is none {
        keeps_future_chats(history, saved, now)
      }
  }

  claim if command is :outbox { office.save_history never called }
  claim if command is :outbox | :sent(_) {
    office.write_invitations never called
      and office.update_invitations never called
      and office.remove_invitations never called
  }

  match command {
    :plan(first_day) => commands.plan(first_day else planning.coming_monday(now), now)
    :outbox => Output { report: commands.show_outbox(now) }
    :sent(file) => Output { report: commands.record_sent(file) }
    :show(which) => Output { report: commands.show(which.round) }
    :attendance(outcome, options) => Output {
      report: commands.take_attendance(attendance_request(outcome, options), now),
    }
    :move(id, start, which) => commands.move_chat(require_id(id), start, which.round, now)
    :drop(ids, options) =>
      commands.mend(:drop(require_ids(ids), options.not_met), options.round, now)
    :rejoin(ids, which) => commands.mend(:rejoin(require_ids(ids)), which.round, now)
    :repair(which) => commands.mend(:repair, which.round, now)
    :history(none) => Output { report: commands.show_overview() }
    :history(some(word)) => Output { report: commands.show_personal_history(word) }
    :discard(day) => Output { report: commands.discard(day) }
  }
}

fn require_ids(words: [Text]) -> List<Id> { words.map(word => require_id(word)) }

fn attendance_request(outcome: Outcome, options: Attendance) -> attendance.Request {
  claim if succeeds { result.day == options.round }

  var members = List<Id>(), absent = List<Id>()
  for named in options.named {
    match named {
      :group(word) => members.push(require_id(word))
      :without(word) => absent.push(require_id(word))
    }
  }

  if members.is_empty() and not options.rest {
    fail Problem("name one member of each group, or add --rest")
  }

  attendance.Request { outcome, members, absent, rest: options.rest, day: options.round }
}

spec fn keeps_past_chats(before: History, after: History, now: Moment) -> Bool {
  every earlier in before.rounds {
    any round in after.rounds {
      round.period == earlier.period and every was in earlier.groups {
        if was.time <= now {
          any group in round.groups { group.members == was.members }
        }
      }
    }
  }
}

spec fn keeps_future_chats(before: History, after: History, now: Moment) -> Bool {
  every earlier in before.rounds {
    any round in after.rounds {
      round.period == earlier.period and every was in earlier.groups {
        if was.time > now { round.groups.has(was) }
      }
    }
  }
}
