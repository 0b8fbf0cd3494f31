// Gives a chat the time that its members agreed on.
import ./audit
import ./exclusions { Exclusions }
import ./outbox
import ./problem { Problem }
import ./roster { Id, Roster }
import ./rounds { Group, History, Round }
import ./schedule { Period }

// The round after a move, and the group that has the new time.
pub data Move { round: Round, group: Group }

// Moves this person's chat to `start`, and keeps the round's groups in order of time.
pub fn move_chat(
  round: Round,
  id: Id,
  start: Moment,
  people: Roster,
  exclusions: Exclusions,
  now: Moment,
) -> Move {
  claim succeeds
    == (round.group_of(id) is some(was)
      and was.attendance is :unknown
      and start > now
      and start.micros().floor_mod(60_000_000) == 0
      and audit.can_meet_at(was.members, start, round.period, people, exclusions))

  // The chat changes in nothing but its time.
  claim if succeeds {
    round.group_of(id) is some(was) and result.group == Group { ..was, time: start }
  }

  // It takes the old one's place, and nothing else in the round is changed, added or lost.
  claim if succeeds {
    any at, was in round.groups {
      was == round.group_of(id)
        and is_permutation(
          result.round.groups,
          round.groups[..at] + [result.group] + round.groups[at + 1..],
        )
    }
  }

  claim if succeeds { Round { ..result.round, groups: round.groups } == round }

  at = round.position_of_group(id)
  group = round.groups[at]
  if group.attendance is not :unknown {
    fail Problem("{id}'s chat has its attendance. To move it, first set that to unknown")
  }

  if start <= now { fail Problem("the new time has to be later than now") }
  if start.round_down(1m) != start { fail Problem("the new time has to be a whole minute") }

  // The members are about to be invited again, so the chat has to be one that a plan could make.
  if exclusions.forbids_any(group.members) {
    fail Problem(
      "{id}'s chat holds an excluded pair, so the round of {round.period.first} needs a repair"
    )
  }

  for member in group.members { check_at_work(member, start, round.period, people) }

  var groups = round.groups
  groups[at].time = start
  Move {
    round: Round { ..round, groups: groups.sorted_by(other => other.time) },
    group: groups[at],
  }
}

// As in a plan, the round's days go by each member's own clock.
fn check_at_work(id: Id, start: Moment, period: Period, people: Roster) {
  claim succeeds == (people.find(id) is some(person) and person.schedule.allows_chat(period, start))

  person = people.find(id) else fail Problem("{id} isn't on the roster")
  if person.schedule.shifts(period).any(shift => shift.has_chat_at(start)) { return }
  if not period.has(person.schedule.zone.to_local(start).date) {
    fail Problem("the new time is outside the round of {period.first} to {period.last}")
  }

  fail Problem("that half hour is outside {id}'s working hours in this round, or they're away")
}

// Straight after a move, any outbox gives the new time to each member who was last sent another.
pub proof fn member_is_told(
  round: Round,
  id: Id,
  start: Moment,
  member: Id,
  history: History,
  people: Roster,
  exclusions: Exclusions,
  now: Moment,
) {
  require history.last_sent(round.period, member) is some(sent)
    and sent.chat is some(told)
    and told.time != start

  claim if move_chat(round, id, start, people, exclusions, now) returns moved
      and moved.group.members.has(member)
      and history.round_for(round.period) == moved.round
      and outbox.unsent(history, people, exclusions, now) returns rows {
    any row in rows {
      row.period == round.period
        and row.notice.to == member
        and row.notice.news is :invited(chat)
        and chat.time == start
    }
  }

  if move_chat(round, id, start, people, exclusions, now) returns moved
      and moved.group.members.has(member)
      and history.round_for(round.period) == moved.round {
    outbox.new_time_has_row(moved.round, moved.group, member, history, people, exclusions, now)
  }
}
