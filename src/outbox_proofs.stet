part of outbox

// The outbox's lemmas. The public ones are rules of their own, and the rest serve `unsent`.

// Given what someone was sent, their row goes only by their own place in the round. So it can't
// show why they have that place, or what became of anyone else.
pub proof fn cause_is_hidden(
  a: Round,
  b: Round,
  history: History,
  people: Roster,
  now: Moment,
  id: Id,
) {
  require a.period == b.period, a.is_over(now) == b.is_over(now)
  require every notice: Notice {
    if notice.to == id { is_due(notice, a, now) == is_due(notice, b, now) }
  }

  require if history.last_sent(a.period, id) is some(sent) and sent.chat is some(chat) {
    has_chat(a, chat) == has_chat(b, chat)
  }

  require keeps_partner(id, a, history) == keeps_partner(id, b, history)

  claim every notice: Notice {
    if notice.to == id {
      round_owes(notice, a, history, people, now) == round_owes(notice, b, history, people, now)
    }
  }
}

// A member of an upcoming chat who was last sent another time gets a row with this one.
pub proof fn new_time_has_row(
  round: Round,
  group: Group,
  id: Id,
  history: History,
  people: Roster,
  exclusions: Exclusions,
  now: Moment,
) {
  require history.round_for(round.period) == round, round.groups.has(group)
  require group.is_upcoming(now), group.members.has(id), people.find(id) is not none
  require history.last_sent(round.period, id) is some(sent)
    and sent.chat is some(told)
    and told.time != group.time

  spec row = Unsent {
    period: round.period,
    notice: Notice { to: id, news: :invited(group.chat()) },
  }

  claim if unsent(history, people, exclusions, now) returns rows { rows.has(row) }

  prove is_due(row.notice, round, now)
}

// This gives `unsent` its claim that nobody is left expecting a chat that's gone.
proof fn misled_have_rows(history: History, people: Roster, now: Moment) {
  claim every period: Period, id: Id {
    if people.find(id) is not none
        and is_misled(id, round_or_empty(history, period), history, now) {
      any row: Unsent {
        row.period == period
          and row.notice.to == id
          and belongs_in_outbox(row, history, people, now)
      }
    }
  } by {
    misled_has_row(period, id, history, people, now)
  }
}

proof fn misled_has_row(period: Period, id: Id, history: History, people: Roster, now: Moment) {
  spec round = round_or_empty(history, period)

  require people.find(id) is not none, is_misled(id, round, history, now)

  claim any row: Unsent {
    row.period == period and row.notice.to == id and belongs_in_outbox(row, history, people, now)
  }

  // A message that's due can't be the one that was sent. If none is due, they get the note.
  if any notice: Notice { notice.to == id and is_current(notice, round, now) } {
    prove every notice: Notice {
      if notice.to == id and is_current(notice, round, now) {
        belongs_in_outbox(Unsent { period, notice }, history, people, now)
      }
    }
  } else {
    note = Notice {
      to: id,
      news: if keeps_partner(id, round, history) { :rearranged } else { :called_off },
    }

    prove belongs_in_outbox(Unsent { period, notice: note }, history, people, now)
  }
}

// This gives `unsent` its claim that nobody who keeps a partner is told that their chat is off.
proof fn notes_are_true(history: History, people: Roster, now: Moment) {
  claim every row: Unsent {
    if belongs_in_outbox(row, history, people, now)
        and row.notice.news is :called_off
        and history.round_for(row.period) is some(round) {
      not keeps_partner(row.notice.to, round, history)
    }
  }
}

// This gives `unsent` its claim that every chat that a row invites to can go ahead.
proof fn invitations_are_sound(
  history: History,
  people: Roster,
  exclusions: Exclusions,
  now: Moment,
) {
  require every round in history.rounds { audit.can_invite(round, people, exclusions, now) }

  claim every row: Unsent {
    if belongs_in_outbox(row, history, people, now) and row.notice.news is :invited(chat) {
      audit.can_meet_at(chat.members, chat.time, row.period, people, exclusions)
    }
  }
}

// This gives `owed_notices` the half of its claim that's about messages.
proof fn messages_are_owed(
  fresh: [Notice],
  round: Round,
  history: History,
  people: Roster,
  now: Moment,
) {
  require every notice: Notice {
    fresh.has(notice)
      == (is_current(notice, round, now)
        and is_new(notice, history.last_sent(round.period, notice.to), people))
  }

  claim every notice: Notice {
    fresh.has(notice)
      == (notice.news is :invited(_) | :unmatched
        and round_owes(notice, round, history, people, now))
  }
}

// This gives it the half that's about notes.
proof fn notes_are_owed(
  notes: [Notice],
  unwarned: [Id],
  replaced: Set<Id>,
  round: Round,
  history: History,
  people: Roster,
  now: Moment,
) {
  require every id: Id {
    replaced.has(id) == any notice: Notice { notice.to == id and is_current(notice, round, now) }
  }

  require every id: Id {
    unwarned.has(id)
      == (is_misled(id, round, history, now)
        and not replaced.has(id)
        and people.find(id) is not none)
  }

  require notes == unwarned.map(id => Notice { to: id, news: note_for(id, round, history) })

  claim every notice: Notice {
    notes.has(notice)
      == (notice.news is :called_off | :rearranged
        and round_owes(notice, round, history, people, now))
  }

  prove every notice: Notice {
    if notice.news is :called_off | :rearranged
        and round_owes(notice, round, history, people, now) {
      unwarned.has(notice.to)
    }
  }
}
