// The people who are to be grouped, numbered from 0, and how well each two would suit.
import time
import unicode
import ./exclusions { Exclusions }
import ./memory
import ./roster { Id, Person }
import ./rounds { Round }
import ./schedule { Period, Span }

// How well two people know each other already. Strangers from different teams cost nothing.
pub type Cost = u32

const forbidden: Cost = u32.max_value()  // They're excluded, or share no time.
const unconfirmed_cost: Cost = 1         // This only breaks ties.
const teammate_cost: Cost = meeting_cost(8 * 7)

// Pairs are sought below each of these in turn, so the best suited are tried first.
pub const cost_limits: [Cost; 6] = [
  0,
  unconfirmed_cost,
  meeting_cost(26 * 7),
  teammate_cost,
  meeting_cost(4 * 7),
  any_cost,
]

pub const any_cost: Cost = forbidden - 1

// `priority` comes from sitting out, and is 0 for someone who never has.
pub data Candidate { id: Id, free: List<Span>, priority: Int }

// `costs` has a row for each person, and a column for each person.
pub type Pool { pub readonly people: List<Candidate>, costs: List<List<Cost>> }

// It falls off steeply, so one recent repeat is worse than several old ones.
fn meeting_cost(days_ago: Int) -> Cost {
  require days_ago > 0
  claim result > unconfirmed_cost

  u32(2 + 56_000_000 / days_ago)
}

// Only time from `earliest` on counts as free.
pub fn Pool.new(
  people: [Person],
  exclusions: Exclusions,
  earlier: [Round],
  period: Period,
  earliest: Moment,
) -> Pool {
  priorities = memory.priorities(earlier)
  candidates = people.map(person => Candidate {
    id: person.id,
    free: schedule.remaining(person.schedule.shifts(period), earliest),
    priority: priorities.get(person.id) else 0,
  })

  var costs = team_costs(people)
  var numbers = Map<Text, Size>()
  for number, person in people { numbers[person.id] = number }

  // The history names people who have since left or are away, and they're passed over.
  for (a, b) in memory.unconfirmed_pairs(earlier) {
    costs[numbers.get(a) else continue][numbers.get(b) else continue] += unconfirmed_cost
  }

  for (a, b), day in memory.last_meetings(earlier) {
    cost = meeting_cost(time.days_between(day, period.first))
    costs[numbers.get(a) else continue][numbers.get(b) else continue] += cost
  }

  var pool = Pool { people: candidates, costs }
  for (a, b) in exclusions.pairs() {
    pool.forbid(numbers.get(a) else continue, numbers.get(b) else continue)
  }

  for a in 0..people.size {
    for b in a..people.size {
      if a == b or not pool.share_time(a, b) { pool.forbid(a, b) }
    }
  }

  pool
}

// A blank team is no team.
fn team_costs(people: [Person]) -> List<List<Cost>> {
  teams = people.map(person => unicode.name_key(person.team))
  teams.map(ours => teams.map(theirs => {
    if ours == theirs and not ours.is_empty() { teammate_cost } else { Cost(0) }
  }))
}

fn Pool.forbid(edit self, a: Size, b: Size) {
  @costs[a][b] = forbidden
  @costs[b][a] = forbidden
}

// Returns the pool of just these people, numbered in this order.
pub fn Pool.only(self, chosen: [Size]) -> Pool {
  Pool {
    people: chosen.map(person => @people[person]),
    costs: chosen.map(a => chosen.map(b => @costs[a][b])),
  }
}

pub fn Pool.size(self) -> Size { @people.size }
pub fn Pool.everyone(self) -> List<Size> { List.filled_by(@size(), person => person) }
pub fn Pool.cost(self, a: Size, b: Size) -> Cost { @costs[a][b] }
pub fn Pool.can_pair(self, a: Size, b: Size) -> Bool { @costs[a][b] != forbidden }

pub fn Pool.share_time(self, a: Size, b: Size) -> Bool {
  schedule.have_shared_time(@people[a].free, @people[b].free)
}

// Returns the stretches when all of these people are free.
pub fn Pool.shared_time(self, members: [Size]) -> List<Span> {
  var shared = @people[members[0]].free
  for member in members[1..] { shared = schedule.shared_time(shared, @people[member].free) }
  shared
}

// Each two of a trio may share time when all three don't, so that's tested too.
pub fn Pool.can_meet(self, members: [Size]) -> Bool {
  for at, a in members {
    if members[..at].any(b => not @can_pair(a, b)) { return false }
  }

  not @shared_time(members).is_empty()
}

pub fn Pool.group_cost(self, members: [Size]) -> Int {
  var total = 0
  for at, a in members { total += members[..at].sum(b => Int(@cost(a, b))) }
  total
}
