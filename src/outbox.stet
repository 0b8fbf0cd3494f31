// Decides who still has to be told something, and what.
import unicode
import ./audit
import ./exclusions { Exclusions }
import ./invitations { News, Notice, is_due }
import ./problem { Problem }
import ./roster { Id, Roster }
import ./rounds { Chat, Group, History, Round, Sent }
import ./schedule { Period }

// A row of the outbox, before it's put into words.
pub data Unsent { period: Period, notice: Notice }

spec fn has_chat(round: Round, chat: Chat) -> Bool {
  any group in round.groups {
    group.time == chat.time and group.members.sorted() == chat.members
  }
}

// The person is in an upcoming chat, or is unmatched in a round that isn't over.
spec fn is_current(notice: Notice, round: Round, now: Moment) -> Bool {
  is_due(notice, round, now) and (notice.news is :invited(_) or not round.is_over(now))
}

// The person was last invited to a time that's still to come, for a chat that's no more.
spec fn is_misled(id: Id, round: Round, history: History, now: Moment) -> Bool {
  history.last_sent(round.period, id) is some(sent)
    and sent.chat is some(chat)
    and chat.time > now
    and not has_chat(round, chat)
}

// The person is in a group with someone whom they were last invited to meet.
spec fn keeps_partner(id: Id, round: Round, history: History) -> Bool {
  history.last_sent(round.period, id) is some(sent)
    and sent.chat is some(chat)
    and any group in round.groups {
      group.members.has(id)
        and any other in chat.members { other != id and group.members.has(other) }
    }
}

spec fn is_owed(
  notice: Notice,
  round: Round,
  history: History,
  people: Roster,
  now: Moment,
) -> Bool {
  person = people.find(notice.to) else return false
  sent = history.last_sent(round.period, notice.to) else return is_current(notice, round, now)
  has_new_email = unicode.name_key(sent.email) != unicode.name_key(person.email)
  match notice.news {
    :invited(chat) => is_current(notice, round, now) and (sent.chat != chat or has_new_email)
    :unmatched => is_current(notice, round, now) and (sent.chat is not none or has_new_email)
    :called_off | :rearranged => is_misled(notice.to, round, history, now)
      and (notice.news is :rearranged) == keeps_partner(notice.to, round, history)
      and not any other: Notice { other.to == notice.to and is_current(other, round, now) }
  }
}

spec fn is_waiting(row: Unsent, history: History, people: Roster, now: Moment) -> Bool {
  opaque

  claim if result {
    history.round_for(row.period) is not none or history.sent.has(row.period)
  }

  is_owed(row.notice, round_or_empty(history, row.period), history, people, now)
}

// Returns what's still to be sent, by round and then by id.
pub fn unsent(
  history: History,
  people: Roster,
  exclusions: Exclusions,
  now: Moment,
) -> List<Unsent> {
  claim fails
    == any round in history.rounds { not audit.can_invite(round, people, exclusions, now) }

  claim if succeeds {
    every row: Unsent { result.has(row) == is_waiting(row, history, people, now) }
  }

  // Nobody on the roster is left expecting a chat that's gone.
  claim if succeeds {
    every period: Period, id: Id {
      if people.find(id) is not none
          and history.last_sent(period, id) is some(sent)
          and sent.chat is some(chat)
          and chat.time > now {
        (any round in history.rounds { round.period == period and has_chat(round, chat) })
          or any row in result { row.period == period and row.notice.to == id }
      }
    }
  }

  // Nobody is told that a chat is off while they're still grouped with someone from it.
  claim if succeeds {
    every row in result {
      if row.notice.news is :called_off
          and history.last_sent(row.period, row.notice.to) is some(sent)
          and sent.chat is some(chat)
          and history.round_for(row.period) is some(round) {
        every group in round.groups {
          if group.members.has(row.notice.to) {
            every id in chat.members { id == row.notice.to or not group.members.has(id) }
          }
        }
      }
    }
  }

  // Nobody is invited with someone they avoid, or to a time when any of them isn't at work.
  claim if succeeds {
    every row in result {
      if row.notice.news is :invited(chat) {
        audit.can_meet_at(chat.members, chat.time, row.period, people, exclusions)
      }
    }
  }

  // The roster or the exclusions may have been edited since a round passed the audit.
  broken = history.rounds.filter(round => not audit.can_invite(round, people, exclusions, now))
  if not broken.is_empty() {
    fail Problem(broken.map(round => "the round of {round.period.first} needs a repair").join("; "))
  }

  rows = known_periods(history).flat_map(period => unsent_for(period, history, people, now))
  prove every row: Unsent { rows.has(row) == is_waiting(row, history, people, now) }
  prove every period: Period, id: Id {
    if people.find(id) is not none
        and is_misled(id, round_or_empty(history, period), history, now) {
      any row in rows { row.period == period and row.notice.to == id }
    }
  } by {
    misled_has_row(period, id, history, people, now)
  }

  proof invitations_are_sound(history, people, exclusions, now)
  proof notes_are_true(history, people, now)
  rows
}

// Returns the days of each round that's planned or was written about, oldest first.
fn known_periods(history: History) -> List<Period> {
  claim every period: Period {
    result.has(period) == (history.round_for(period) is not none or history.sent.has(period))
  }

  periods = Set.of(history.rounds.map(round => round.period) + history.sent.keys())
  periods.keys().sorted_by(period => period.first)
}

fn unsent_for(period: Period, history: History, people: Roster, now: Moment) -> List<Unsent> {
  claim every row: Unsent {
    result.has(row) == (row.period == period and is_waiting(row, history, people, now))
  }

  notices = unsent_in(round_or_empty(history, period), history, people, now)
  prove every row: Unsent {
    if row.period == period and is_waiting(row, history, people, now) { notices.has(row.notice) }
  }

  notices.map(notice => Unsent { period, notice })
}

// A round that was discarded is like one with nobody in it.
fn round_or_empty(history: History, period: Period) -> Round {
  claim result.period == period
  claim identical(result, history.round_for(period) else Round { period })

  history.round_for(period) else Round { period }
}

fn unsent_in(round: Round, history: History, people: Roster, now: Moment) -> List<Notice> {
  claim every notice: Notice {
    result.has(notice) == is_owed(notice, round, history, people, now)
  }

  due = current(round, now)
  fresh = due.filter(notice => is_new(notice, history.last_sent(round.period, notice.to), people))

  // Any message that's due replaces the invitation, so only the others need a note.
  replaced = Set.of(due.map(notice => notice.to))
  notes = misled(round, history, now)
    .filter(id => not replaced.has(id) and people.find(id) is not none)
    .map(id => Notice { to: id, news: note_for(id, round, history) })
  prove every id: Id {
    replaced.has(id) == any notice: Notice { notice.to == id and is_current(notice, round, now) }
  }

  prove every notice: Notice {
    fresh.has(notice)
      == (notice.news is :invited(_) | :unmatched and is_owed(notice, round, history, people, now))
  }

  prove every notice: Notice {
    if notice.news is :called_off | :rearranged and is_owed(notice, round, history, people, now) {
      misled(round, history, now).has(notice.to) and not replaced.has(notice.to)
    }
  }

  prove every notice: Notice {
    notes.has(notice)
      == (notice.news is :called_off | :rearranged and is_owed(notice, round, history, people, now))
  }

  (fresh + notes).sorted_by(notice => notice.to[..])
}

fn current(round: Round, now: Moment) -> List<Notice> {
  claim every notice: Notice { result.has(notice) == is_current(notice, round, now) }

  if round.is_over(now) { [] } else { invitations.notices(round, now) }
}

fn misled(round: Round, history: History, now: Moment) -> List<Id> {
  claim every id: Id { result.has(id) == is_misled(id, round, history, now) }

  sent = history.sent.get(round.period) else return []
  chats = Set.of(round.groups.map(group => group.chat()))
  sent
    .filter((_, last) => last.chat is some(chat) and chat.time > now and not chats.has(chat))
    .keys()
}

// Someone who still has a partner from their invitation may well have had that chat.
fn note_for(id: Id, round: Round, history: History) -> News {
  claim result == if keeps_partner(id, round, history) { News.rearranged } else { News.called_off }

  sent = history.last_sent(round.period, id) else return :called_off
  chat = sent.chat else return :called_off
  has_partner = round.groups.any(group => {
    group.members.has(id) and chat.members.any(other => other != id and group.members.has(other))
  })

  if has_partner { :rearranged } else { :called_off }
}

fn is_new(notice: Notice, last: read Sent?, people: Roster) -> Bool {
  person = people.find(notice.to) else return false
  sent = last else return true
  sent.chat != notice.chat() or unicode.name_key(sent.email) != unicode.name_key(person.email)
}

// Given what someone was sent, their row goes only by their own place in the round. So it can't
// show why they have that place, or what became of anyone else.
pub proof fn cause_is_hidden(
  a: Round,
  b: Round,
  history: History,
  people: Roster,
  now: Moment,
  id: Id,
) {
  require a.period == b.period, a.is_over(now) == b.is_over(now)
  require every notice: Notice {
    if notice.to == id { is_due(notice, a, now) == is_due(notice, b, now) }
  }

  require if history.last_sent(a.period, id) is some(sent) and sent.chat is some(chat) {
    has_chat(a, chat) == has_chat(b, chat)
  }

  require keeps_partner(id, a, history) == keeps_partner(id, b, history)

  claim every notice: Notice {
    if notice.to == id {
      is_owed(notice, a, history, people, now) == is_owed(notice, b, history, people, now)
    }
  }
}

// A member of an upcoming chat who was last sent another time gets a row with this one.
pub proof fn new_time_has_row(
  round: Round,
  group: Group,
  id: Id,
  history: History,
  people: Roster,
  exclusions: Exclusions,
  now: Moment,
) {
  require history.round_for(round.period) == round, round.groups.has(group)
  require group.is_upcoming(now), group.members.has(id), people.find(id) is not none
  require history.last_sent(round.period, id) is some(sent)
    and sent.chat is some(told)
    and told.time != group.time

  spec row = Unsent {
    period: round.period,
    notice: Notice { to: id, news: :invited(group.chat()) },
  }

  claim if unsent(history, people, exclusions, now) returns rows { rows.has(row) }

  prove is_due(row.notice, round, now)
}

proof fn misled_has_row(period: Period, id: Id, history: History, people: Roster, now: Moment) {
  spec round = round_or_empty(history, period)

  require people.find(id) is not none, is_misled(id, round, history, now)

  claim any row: Unsent {
    row.period == period and row.notice.to == id and is_waiting(row, history, people, now)
  }

  // A message that's due can't be the one that was sent. If none is due, they get the note.
  if any notice: Notice { notice.to == id and is_current(notice, round, now) } {
    prove every notice: Notice {
      if notice.to == id and is_current(notice, round, now) {
        is_waiting(Unsent { period, notice }, history, people, now)
      }
    }
  } else {
    note = Notice {
      to: id,
      news: if keeps_partner(id, round, history) { :rearranged } else { :called_off },
    }

    prove is_waiting(Unsent { period, notice: note }, history, people, now)
  }
}

proof fn notes_are_true(history: History, people: Roster, now: Moment) {
  claim every row: Unsent {
    if is_waiting(row, history, people, now)
        and row.notice.news is :called_off
        and history.round_for(row.period) is some(round) {
      not keeps_partner(row.notice.to, round, history)
    }
  }
}

proof fn invitations_are_sound(
  history: History,
  people: Roster,
  exclusions: Exclusions,
  now: Moment,
) {
  require every round in history.rounds { audit.can_invite(round, people, exclusions, now) }

  claim every row: Unsent {
    if is_waiting(row, history, people, now) and row.notice.news is :invited(chat) {
      audit.can_meet_at(chat.members, chat.time, row.period, people, exclusions)
    }
  }
}
