// Gives a chat the time that its members agreed on.
import ./exclusions { Exclusions }
import ./problem { Problem }
import ./roster { Id, Roster }
import ./rounds { Round }
import ./schedule { Period }

// Returns the round with this person's chat at `start`, and its groups in order of time.
pub fn move_chat(
  round: Round,
  id: Id,
  start: Moment,
  people: Roster,
  exclusions: Exclusions,
  now: Moment,
) -> Round {
  at = round.position_of_group(id)
  group = round.groups[at]
  if group.attendance is not :unknown {
    fail Problem("{id}'s chat has its attendance. To move it, first set that to unknown")
  }

  if start <= now { fail Problem("the new time has to be later than now") }
  if start.round_down(1m) != start { fail Problem("the new time has to be a whole minute") }

  // The members are about to be invited again, so the chat has to be one that a plan could make.
  if exclusions.forbids_any(group.members) {
    fail Problem(
      "{id}'s chat holds an excluded pair, so the round of {round.period.first} needs a repair"
    )
  }

  for member in group.members { check_at_work(member, start, round.period, people) }

  var groups = round.groups
  groups[at].time = start
  Round { ..round, groups: groups.sorted_by(other => other.time) }
}

// As in a plan, the round's days go by each member's own clock.
fn check_at_work(id: Id, start: Moment, period: Period, people: Roster) {
  person = people.find(id) else fail Problem("{id} isn't on the roster")
  if person.schedule.shifts(period).any(shift => shift.has_chat_at(start)) { return }
  if not period.has(person.schedule.zone.to_local(start).date) {
    fail Problem("the new time is outside the round of {period.first} to {period.last}")
  }

  fail Problem("that half hour is outside {id}'s working hours in this round, or they're away")
}
