// Mends a round after a dropout, or a change to the roster or the exclusions. People have already
// been invited, so it disturbs as few groups as it can, and makes no swaps between them.
import random
import time
import ./exclusions { Exclusions }
import ./grouping
import ./planning
import ./pool { Pool }
import ./problem { Problem }
import ./roster { Id, Roster }
import ./rounds { Group, History, Round }
import ./schedule { Period }
import ./swapping

// What a command asks for. Each also brings the round into line with the roster and the exclusions.
pub type Request =
  | drop(ids: List<Id>, not_met: Bool)  // `not_met` says that their overdue chats didn't happen.
  | rejoin(ids: List<Id>)
  | repair

pub fn repair(
  take round: Round,
  request: Request,
  people: Roster,
  exclusions: Exclusions,
  earlier: [Round],
  now: Moment,
) -> Round {
  claim if succeeds { result.period == old round.period }

  // Only a drop with `not_met` leaves a member of an overdue chat among the dropouts.
  claim if succeeds and request is not :drop(_, true) {
    every was in old round.groups {
      if was.attendance is :unknown and was.time <= now {
        every id in was.members { not result.dropped.has(id) }
      }
    }
  }

  match request {
    :drop(ids, _) => for id in ids { drop_out(edit round, id, people) }
    :rejoin(ids) => for id in ids { rejoin(edit round, id, people) }
    :repair => {}
  }

  check_overdue_dropouts(round, request, now)
  check_overdue_exclusions(round, exclusions, now)
  regroup(round, people, exclusions, earlier, now)
}

fn drop_out(edit round: Round, id: Id, people: Roster) {
  if round.group_of(id) is some(group) {
    if group.attendance is not :unknown {
      fail Problem("{id}'s chat has its attendance. To plan it again, first set that to unknown")
    }
  } else if people.find(id) is none {
    fail Problem("{id} isn't on the roster")
  }

  round.dropped.push_unique(id)
}

fn rejoin(edit round: Round, id: Id, people: Roster) {
  if people.find(id) is none { fail Problem("{id} isn't on the roster") }
  round.dropped.retain(other => other != id)
}

// A dropout's chat is called off, which would erase one that has happened. So an overdue chat can
// only lose a member to a drop which says that it didn't happen.
fn check_overdue_dropouts(round: Round, request: Request, now: Moment) {
  claim fails
    == (request is not :drop(_, true) and any group in round.groups {
      group.attendance is :unknown
        and group.time <= now
        and any id in group.members { round.dropped.has(id) }
    })

  if request is :drop(_, not_met) and not_met { return }
  leavers = round.groups
    .filter(group => group.is_overdue(now))
    .flat_map(group => group.members.filter(id => round.dropped.has(id)))
  if leavers.is_empty() { return }
  names = leavers.join(", ")
  fail Problem(
    "in the round of {round.period.first}, the time has passed for the chat of: {names}. "
      + "Take its attendance, or add --not-met if they didn't have that chat"
  )
}

// An excluded pair whose chat is overdue may have met. Parting them would lose that, and their new
// messages could give the exclusion away.
fn check_overdue_exclusions(round: Round, exclusions: Exclusions, now: Moment) {
  claim fails == any group in round.groups {
    group.attendance is :unknown and group.time <= now and any a in group.members {
      any b in group.members {
        exclusions.forbids(a, b) and not round.dropped.has(a) and not round.dropped.has(b)
      }
    }
  }

  waiting = round.groups
    .filter(group => group.is_overdue(now))
    .map(group => group.members.filter(id => not round.dropped.has(id)))
    .filter(staying => exclusions.forbids_any(staying))
  if waiting.is_empty() { return }
  names = waiting.map(staying => staying[0]).join(", ")
  fail Problem(
    "in the round of {round.period.first}, an excluded pair may have met already. "
      + "First take attendance for the chat of: {names}"
  )
}

type Repair {
  period: Period,
  dropped: [Id],
  people: read Roster,
  exclusions: read Exclusions,
  now: Moment,
  pool: Pool,                // Everyone who's available and hasn't dropped out, in a group or not.
  numbers: Map<Text, Size>,  // Where each of them is in the pool.
  lots: random.Rng,
  groups: List<Group> = [],
}

// Keeps what it can of each group, and then finds places for those who have none.
fn regroup(
  take round: Round,
  people: Roster,
  exclusions: Exclusions,
  earlier: [Round],
  now: Moment,
) -> Round {
  claim if succeeds {
    result.period == old round.period and result.dropped == old round.dropped
  }

  var lots = planning.lots_for(round.period)
  present = planning.available(people, round.period, edit lots)
    .filter(person => not round.dropped.has(person.id))
  pool = Pool(present, exclusions, earlier, round.period, schedule.earliest_chat(now))
  var numbers = Map<Text, Size>()
  for number, person in present { numbers[person.id] = number }

  var work = Repair {
    period: round.period,
    dropped: round.dropped,
    people,
    exclusions,
    now,
    pool,
    numbers,
    lots,
  }

  for group in round.groups {
    if work.salvage(group) is some(kept) { work.groups.push(kept) }
  }

  work.group_the_rest()

  // Splits come before joins, since two pairs are better than a further trio.
  for person in work.ungrouped() { work.split_trio_for(person) }
  for person in work.ungrouped() { work.join_pair(person) }

  away = people.people.map(person => person.id).filter(id => {
    not (work.numbers.has(id)
      or round.dropped.has(id)
      or work.groups.any(group => group.members.has(id)))
  })

  broken = round.groups.filter(was => {
    not work.groups.any(group => was.members.all(id => group.members.has(id)))
  })

  Round {
    ..round,
    groups: work.groups.sorted_by(group => group.time),
    unmatched: planning.explain(work.pool, work.ungrouped()),
    away,
    canceled: round.canceled + broken.map(group => group.members),
  }
}

// Returns as much of the group as can still meet, at the same time if that's possible.
fn Repair.salvage(edit self, group: Group) -> Group? {
  if group.attendance is not :unknown { return group }
  if @reschedule(group.members, group.time) is some(whole) {
    return Group { ..group, time: whole.time }
  }

  if group.members.size == 2 { return none }

  // A trio that began as a pair falls back to that pair, even if it needs a new time.
  pairs = group.members.map(leaver => group.members.filter(id => id != leaver))
  for pair in pairs.sorted_by(pair => (pair != group.pair(), not @can_stand(pair, group.time))) {
    if @reschedule(pair, group.time) is some(kept) { return kept }
  }

  none
}

// Returns these people's group at this time, or at a new one, or none if they can't meet.
fn Repair.reschedule(edit self, members: [Id], start: Moment) -> Group? {
  if @can_stand(members, start) { return Group { members: copy members, time: start } }
  numbers = members.filter_map(id => @numbers.get(id))
  if numbers.size < members.size or not @pool.can_meet(numbers) { return none }
  Group { ..planning.arrange(@pool, numbers, edit @lots), members: copy members }
}

// A chat whose time has passed may have happened, so later changes to the roster don't undo it.
fn Repair.can_stand(self, members: [Id], start: Moment) -> Bool {
  members.all(id => not @dropped.has(id))
    and not @exclusions.forbids_any(members)
    and (start <= @now or members.all(id => @is_working(id, start)))
}

fn Repair.is_working(self, id: Str, start: Moment) -> Bool {
  person = @people.find(id) else return false
  person.schedule.shifts(@period).any(shift => shift.has_chat_at(start))
}

// Returns those in the pool who have no group, with the highest priority first.
fn Repair.ungrouped(self) -> List<Size> {
  grouped = Set.of(@groups.flat_map(group => copy group.members[..]))
  @pool.everyone()
    .filter(person => not grouped.has(@pool.people[person].id))
    .sorted_by(person => -@pool.people[person].priority)
}

// Groups those who have no group with each other. Unlike a plan, it uses no substitutes. Whoever is
// left over goes on to split a trio or join a pair, and a swap here could cost someone a place.
fn Repair.group_the_rest(edit self) {
  rest = @pool.only(@ungrouped())
  var groups = grouping.build(rest)
  swapping.improve(rest, edit groups)
  for members in groups { @groups.push(planning.arrange(rest, members, edit @lots)) }
}

// Returns the position and the members of each group of this size that can be told of a change in
// time.
fn Repair.open_groups(self, size: Int) -> List<(Size, List<Size>)> {
  var open = List<(Size, List<Size>)>()
  for at, group in @groups {
    if group.members.size != size or not group.is_upcoming(@now) { continue }
    if group.time < schedule.earliest_chat(@now) { continue }
    open.push((at, group.members.map(id => @numbers.get(id) else panic("they're working then"))))
  }

  open
}

// Turns a trio and this person into two pairs, if there's a trio that allows it. One that began as
// a pair can only give up the member who joined.
fn Repair.split_trio_for(edit self, person: Size) {
  // A tie goes to the last member.
  (at, partner) = @open_groups(3)
      .flat_map(((at, members)) => members.reversed().map(member => (at, member)))
      .filter(((_, member)) => @pool.can_pair(person, member))
      .filter(((at, member)) => not is_in_pair(@groups[at], @pool.people[member].id))
      .min_by(((_, member)) => @pool.cost(person, member))
    else return

  @groups[at].members.retain(id => id != @pool.people[partner].id)
  @groups[at].joiner = none
  @groups.push(planning.arrange(@pool, [person, partner], edit @lots))
}

fn is_in_pair(group: Group, id: Id) -> Bool { group.pair() is some(pair) and pair.has(id) }

// Adds this person to the pair that suits them best, and then to one that can keep its time.
fn Repair.join_pair(edit self, person: Size) {
  id = @pool.people[person].id
  (at, _) = @open_groups(2)
      .filter(((_, pair)) => @pool.can_meet(pair + [person]))
      .min_by(((at, pair)) => {
        (pair.sum(member => Int(@pool.cost(person, member))), not @is_working(id, @groups[at].time))
      })
    else return

  trio = [@groups[at].members[0], @groups[at].members[1], id]
  @groups[at] = @reschedule(trio, @groups[at].time) else panic("they can meet")
  @groups[at].joiner = id
}

// Returns the first day of each round that has an upcoming chat with an excluded pair, oldest
// first.
pub fn rounds_to_repair(history: History, exclusions: Exclusions, now: Moment) -> List<time.Date> {
  claim every day: time.Date {
    result.has(day) == any round in history.rounds {
      round.period.first == day and invites_excluded_pair(round, exclusions, now)
    }
  }

  history.rounds
    .filter(round => {
      round.groups.any(group => group.is_upcoming(now) and exclusions.forbids_any(group.members))
    })
    .map(round => round.period.first)
}

spec fn invites_excluded_pair(round: Round, exclusions: Exclusions, now: Moment) -> Bool {
  any group in round.groups {
    group.attendance is :unknown and group.time > now and any a in group.members {
      any b in group.members { exclusions.forbids(a, b) }
    }
  }
}
