// What's saved: each round's groups, who was left out, who came, and what they were sent.
import json { Json }
import time
import ./problem { Problem }
import ./roster { Id }
import ./schedule { Period }

pub type Members = List<Id> where 2 <= it.size <= 3

// `met` lists those who came, which in a trio may be only two.
pub type Attendance = unknown | met(Members) | missed

pub data Group {
  members: Members,
  time: Moment,
  attendance: Attendance = :unknown,
  joiner: Id? = none,  // In a trio that began as a pair, the member whom a repair added.
}

// These are for the office manager, and never go in an invitation.
pub table Reason  | explanation: Str {
  alone           | "nobody else is available"
  no_shared_hours | "has no half hour of work left in common with anyone available"
  excluded        | "exclusions rule out everyone who shares their hours"
  no_place        | "everyone they could meet is in a group that can't take them"
}

pub data Unmatched { id: Id, reason: Reason }

pub data Round {
  period: Period,
  groups: List<Group> = [],
  unmatched: List<Unmatched> = [],
  away: List<Id> = [],
  dropped: List<Id> = [],
  canceled: List<Members> = [],  // Groups that were planned, and then broken up by a repair.
}

// A group as its members are told of it. They're sorted, since their order in the group shows
// whether a repair added one of them.
pub data Chat { members: List<Id>, time: Moment }

// Where a message went, and what it invited to. A note that there's no chat has none.
pub data Sent { email: Text, chat: Chat? }

// A message that has gone to one person, about one round.
pub data Delivery { period: Period, id: Id, sent: Sent }

pub data History {
  rounds: List<Round> = [],

  // The last thing sent to each person. It's kept apart from the rounds, to outlast a discard.
  sent: Map<Period, Map<Id, Sent>> = Map(),
} where are_in_order(rounds), "the rounds have to be in order, and can't overlap"

pub History is Json { is_saved = true }

// A chat with no attendance is upcoming until it begins. From then on it's overdue, and may or may
// not have happened.
pub fn Group.is_upcoming(self, now: Moment) -> Bool { @attendance is :unknown and @time > now }
pub fn Group.is_overdue(self, now: Moment) -> Bool { @attendance is :unknown and @time <= now }

pub fn Group.chat(self) -> Chat { Chat { members: @members.sorted(), time: @time } }

pub fn Chat.partners_of(self, id: Id) -> List<Id> { @members.filter(member => member != id) }

// Returns the two who were invited as a pair, even if a third has joined them since.
pub fn Group.pair(self) -> List<Id>? {
  claim if @members.size == 2 { result == @members }
  claim if @members is [a, b, c] and @joiner == c and c != a and c != b {
    result is some([x, y]) and x == a and y == b
  }

  claim if result is some(pair) {
    pair.size == 2 and every id in pair { @members.has(id) }
  }

  if @members.size == 2 { return @members }
  founders = @members.filter(id => id != @joiner)
  if founders.size == 2 { return founders }

  // Older histories have no `joiner`, but only a joiner ever puts a trio's names out of order.
  if @members.is_sorted() { none } else { [@members[0], @members[1]] }
}

pub fn Round.group_of(self, id: Id) -> read Group? {
  @groups.first_where(group => group.members.has(id))
}

pub fn Round.position_of_group(self, id: Id) -> Size {
  @groups.find_where(group => group.members.has(id))
    else fail Problem("{id} has no group in the round of {@period.first}")
}

// Chats go by their members' clocks, so one can fall before the round's first day in UTC.
pub fn Round.has_begun(self, now: Moment) -> Bool {
  @period.first <= time.date(now) or @groups.any(group => group.time <= now)
}

// Likewise, one can fall after its last day.
pub fn Round.is_over(self, now: Moment) -> Bool {
  @period.last < time.date(now) and not @groups.any(group => group.is_upcoming(now))
}

fn are_in_order(rounds: [Round]) -> Bool {
  every at in 1..rounds.size { rounds[at - 1].period.last < rounds[at].period.first }
}

proof fn later_begins_later(rounds: [Round], a: Size, b: Size) {
  require are_in_order(rounds), a < b < rounds.size
  claim rounds[a].period.last < rounds[b].period.first

  if a < b - 1 { later_begins_later(rounds, a, b - 1) }
}

// No two rounds have the same days.
pub proof fn periods_differ(history: History) {
  claim every a in 0..history.rounds.size {
    every b in a + 1..history.rounds.size { history.rounds[a].period != history.rounds[b].period }
  } by {
    later_begins_later(history.rounds, a, b)
  }
}

pub fn History.round_for(self, period: Period) -> read Round? {
  claim (result is not none) == any saved in @rounds { saved.period == period }
  claim if result is some(found) { found.period == period and @rounds.has(found) }

  @rounds.first_where(saved => saved.period == period)
}

// Replaces the round that has the same days, or else adds this one as the latest.
pub fn History.with_round(take self, take round: Round) -> History {
  // The round is stored, and no other is changed, moved or lost.
  claim result.rounds.has(old round)
  claim every at, saved in old @rounds {
    saved.period == (old round).period or result.rounds.get(at) == saved
  }

  claim identical(result.sent, old @sent)

  var rounds = take @rounds
  match rounds.find_where(saved => saved.period == round.period) {
    some(at) => rounds[at] = round
    none => rounds.push(round)
  }

  // allow(slow-guard): the order is tested once for each command.
  History { rounds, sent: take @sent }
}

pub fn History.last_sent(self, period: Period, id: Id) -> read Sent? {
  (try @sent.get(period)).get(id)
}

pub fn History.record_sent(edit self, deliveries: [Delivery]) {
  claim @rounds == old @rounds

  // Of a person's deliveries for a round, the later counts. If there's none, nothing changes.
  claim every period: Period, id: Id {
    if deliveries.last_where(row => row.period == period and row.id == id) is some(latest) {
      @last_sent(period, id) == latest.sent
    } else {
      @last_sent(period, id) == (old self).last_sent(period, id)
    }
  }

  for delivery in deliveries {
    @sent.get_or_insert(delivery.period, Map())[delivery.id] = delivery.sent
  }
}

// Returns the position of the round that has this day in it, or of the latest if there's no day.
pub fn History.choose(self, day: time.Date?) -> Size {
  if @rounds.is_empty() { fail Problem("no round has been planned yet") }
  wanted = day else return @rounds.size - 1
  @rounds.find_where(round => round.period.has(wanted))
    else fail Problem("no round includes {wanted}")
}

// Returns the position of the round to change, which can't be one that's over. With no day, that's
// the only one that's still open.
pub fn History.choose_open(self, day: time.Date?, now: Moment) -> Size {
  var chosen = @choose(day)
  if day is none {
    open = @rounds.filter(round => not round.is_over(now))
    chosen = @choose_among(open, otherwise: @rounds[chosen])
  }

  round = @rounds[chosen]
  if round.is_over(now) { fail Problem("the round of {round.period.first} is over") }
  chosen
}

// Returns the position of the one likely round. If there are several, the user has to say which.
pub fn History.choose_among(self, likely: [Round], otherwise: Round) -> Size {
  if likely.size > 1 {
    days = likely.map(round => "{round.period.first}").join(" or ")
    fail Problem("that could be the round of {days}. Choose one with --round")
  }

  @choose(likely.first()?.period.first else otherwise.period.first)
}
