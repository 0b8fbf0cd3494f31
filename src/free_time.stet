// Who could still meet in a round. The audit asks this, and not the pool that the search uses.
import ./roster { Id, Roster }
import ./rounds { Round }
import ./schedule { Span, earliest_chat, fits }

// Says whether this person is on the roster, hasn't dropped out, and is at work for a chat then.
pub spec fn is_free(id: Id, start: Moment, round: Round, people: Roster) -> Bool {
  not round.dropped.has(id)
    and people.find(id) is some(person)
    and person.schedule.allows_chat(round.period, start)
}

pub spec fn takes_part(id: Id, round: Round, people: Roster) -> Bool {
  any start: Moment { is_free(id, start, round, people) }
}

// Says whether there's a time, with enough notice, when all of these people are free.
pub spec fn have_time(ids: [Id], round: Round, people: Roster, now: Moment) -> Bool {
  any start: Moment {
    start >= earliest_chat(now) and every id in ids { is_free(id, start, round, people) }
  }
}

// Each person's shifts are worked out once, since they may be compared with everyone else's.
pub type FreeTime {
  pub readonly round: read Round,
  pub readonly people: read Roster,
  pub readonly now: Moment,
  shifts: Map<Text, List<Span>>,
}
  claim every id: Id { @shifts.has(id) == takes_part(id, @round, @people) }
  claim every id: Id, start: Moment {
    (@shifts.get(id) is some(spans) and fits(spans, start))
      == (start >= earliest_chat(@now) and is_free(id, start, @round, @people))
  }

pub fn FreeTime.new(round: Round, people: Roster, now: Moment) -> FreeTime {
  claim identical(result.round, round) and identical(result.people, people) and result.now == now

  var shifts = Map<Text, List<Span>>()
  for done, person in people.people {
    invariant every past in people.people[..done] {
      if takes_part(past.id, round, people) { shifts.has(past.id) }
    }

    invariant every id: Id {
      if shifts.has(id) { takes_part(id, round, people) }
    }

    invariant every id: Id, start: Moment {
      if shifts.get(id) is some(spans) {
        fits(spans, start) == (start >= earliest_chat(now) and is_free(id, start, round, people))
      }
    }

    if time_left(person.id, round, people, now) is some(spans) { shifts[person.id] = spans }
  }

  FreeTime { round, people, now, shifts }
}

// Returns none for someone who doesn't take part at all.
fn time_left(id: Id, round: Round, people: Roster, now: Moment) -> List<Span>? {
  claim (result is not none) == takes_part(id, round, people)
  claim every start: Moment {
    (result is some(spans) and fits(spans, start))
      == (start >= earliest_chat(now) and is_free(id, start, round, people))
  }

  person = try people.find(id)
  if round.dropped.has(id) or not person.is_available(round.period) { return none }
  schedule.remaining(person.schedule.shifts(round.period), earliest_chat(now))
}

pub fn FreeTime.has(self, id: Id) -> Bool {
  claim result == takes_part(id, @round, @people)

  @shifts.has(id)
}

pub fn FreeTime.is_shared(self, a: Id, b: Id) -> Bool {
  claim result == have_time([a, b], @round, @people, @now)

  @shifts.get(a) is some(first)
    and not first.is_empty()
    and @shifts.get(b) is some(second)
    and schedule.have_shared_time(first, second)
}

pub fn FreeTime.is_shared_by_trio(self, a: Id, b: Id, c: Id) -> Bool {
  claim result == have_time([a, b, c], @round, @people, @now)

  @shifts.get(a) is some(first)
    and @shifts.get(b) is some(second)
    and @shifts.get(c) is some(third)
    and schedule.have_shared_time(schedule.shared_time(first, second), third)
}
