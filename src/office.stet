// The files in the working folder, and the sheet that the command line names.
import cli
import file_trees
import io
import json
import system
import ./exclusions { Exclusions }
import ./invitations
import ./mail_merge
import ./problem { Problem }
import ./roster { Roster }
import ./rounds { Delivery, Group, History, Round }

// Commands that change anything hold this throughout, so they take turns.
pub fn lock() -> io.Lock { io.lock("./") }

pub fn read_roster() -> Roster {
  text = io.read_text("roster.csv")
  roster.parse(text) catch e { fail Problem("roster.csv: {e.message}") }
}

// A missing file is refused, because taking it for an empty one would lift every exclusion.
pub fn read_exclusions(people: Roster) -> Exclusions {
  text = io.read_text("exclusions.csv") catch io.Error { reason: :missing, .. } {
    fail Problem(
      "exclusions.csv is missing. If there are none, it needs just the line: person,avoid"
    )
  }

  exclusions.parse(text, people) catch e { fail Problem("exclusions.csv: {e.message}") }
}

pub fn read_sheet(file: cli.File) -> List<Delivery> {
  text = io.read_text(file.path())
  mail_merge.parse(text) catch e { fail Problem("{file.text()}: {e.message}") }
}

pub fn read_history() -> History {
  saved = io.read("history.json") catch io.Error { reason: :missing, .. } { return History {} }
  json.decode_saved<History>(saved) catch e { fail Problem("history.json is damaged: {e}") }
}

pub fn save_history(history: History) {
  io.save("history.json", "{json.pretty(json.encode(history))}\n")
}

pub fn invitation_folder(round: Round) -> Path { "invitations/{round.period.first}" }

// Replaces the round's whole folder at once, so it never has an outdated message beside a new one.
pub fn write_invitations(round: Round, people: Roster, now: Moment) {
  messages = invitations.messages(round, people, now)
  options = system.TreeOptions {
    max_total_bytes: Size.largest(),
    mode: 0o666,
    replace_target: true,
  }

  io.make_folders("invitations")
  file_trees.save_tree_with(invitation_folder(round), options, (edit tree) => {
    tree.add_folder("")  // There may be no messages, and an empty tree has to be asked for.
    for message in messages { tree.add_file("{message.to}.txt", add => add(message.text)) }
  }) catch e {
    fail Problem("{invitation_folder(round)} couldn't be written: {e}")
  }
}

// Replaces the messages to one group's members, and leaves the rest of the round's folder alone.
pub fn update_invitations(round: Round, group: Group, people: Roster, now: Moment) {
  messages = invitations.messages(Round { period: round.period, groups: [group] }, people, now)
  folder = invitation_folder(round)
  io.make_folders(folder)
  for message in messages { io.save("{folder}/{message.to}.txt", message.text) }
}

pub fn remove_invitations(round: Round) { io.remove_tree(invitation_folder(round)) }
