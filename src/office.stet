// The files in the working folder.
import io
import json
import ./exclusions { Exclusions }
import ./problem { Problem }
import ./roster { Roster }
import ./rounds { History }

// Commands that change anything hold this throughout, so they take turns.
pub fn lock() -> io.Lock { io.lock("./") }

pub fn read_roster() -> Roster {
  text = io.read_text("roster.csv")
  roster.parse(text) catch e { fail Problem("roster.csv: {e.message}") }
}

// A missing file is refused, because taking it for an empty one would lift every exclusion.
pub fn read_exclusions(people: Roster) -> Exclusions {
  text = io.read_text("exclusions.csv") catch io.Error { reason: :missing, .. } {
    fail Problem(
      "exclusions.csv is missing. If there are none, it needs just the line: person,avoid"
    )
  }

  exclusions.parse(text, people) catch e { fail Problem("exclusions.csv: {e.message}") }
}

pub fn read_history() -> History {
  saved = io.read("history.json") catch io.Error { reason: :missing, .. } { return History {} }
  json.decode_saved<History>(saved) catch e { fail Problem("history.json is damaged: {e}") }
}

pub fn save_history(history: History) {
  io.save("history.json", "{json.pretty(json.encode(history))}\n")
}
