// Gives a chat the time that its members agreed on.
import ./problem { Problem }
import ./roster { Id, Roster }
import ./rounds { Round }
import ./schedule { Period }

// Returns the round with this person's chat at `start`, and its groups in order of time.
pub fn move_chat(round: Round, id: Id, start: Moment, people: Roster, now: Moment) -> Round {
  at = round.position_of_group(id)
  group = round.groups[at]
  if group.attendance is not :unknown {
    fail Problem("{id}'s chat has its attendance. To move it, first set that to unknown")
  }

  if start <= now { fail Problem("the new time has to be later than now") }
  if start.round_down(1m) != start { fail Problem("the new time has to be a whole minute") }
  for member in group.members { check_member(member, start, round.period, people) }

  var groups = round.groups
  groups[at].time = start
  Round { ..round, groups: groups.sorted_by(other => other.time) }
}

// As in a plan, the round's days go by each member's own clock.
fn check_member(id: Id, start: Moment, period: Period, people: Roster) {
  person = people.find(id) else fail Problem("{id} isn't on the roster")
  if person.schedule.shifts(period).any(shift => shift.has_chat_at(start)) { return }
  if not period.has(person.schedule.zone.to_local(start).date) {
    fail Problem("the new time is outside the round of {period.first} to {period.last}")
  }
}
