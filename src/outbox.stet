// Decides who still has to be told something, and what. The terms that its claims use are defined
// in outbox_spec.stet, and its lemmas are in outbox_proofs.stet.
part outbox_spec, outbox_proofs

import unicode
import ./audit
import ./exclusions { Exclusions }
import ./invitations { News, Notice, is_due }
import ./problem { Problem }
import ./roster { Id, Roster }
import ./rounds { Chat, Group, History, Round, Sent }
import ./schedule { Period }

// A row of the outbox, before it's put into words.
pub data Unsent { period: Period, notice: Notice }

// Returns what's still to be sent, by round and then by id.
pub fn unsent(
  history: History,
  people: Roster,
  exclusions: Exclusions,
  now: Moment,
) -> List<Unsent> {
  claim fails
    == any round in history.rounds { not audit.can_invite(round, people, exclusions, now) }

  claim if succeeds {
    every row: Unsent {
      result.has(row) == belongs_in_outbox(row, history, people, now)
    }
  }

  // Nobody on the roster is left expecting a chat that's gone.
  claim if succeeds {
    every period: Period, id: Id {
      if people.find(id) is not none
          and history.last_sent(period, id) is some(sent)
          and sent.chat is some(chat)
          and chat.time > now {
        (any round in history.rounds { round.period == period and has_chat(round, chat) })
          or any row in result { row.period == period and row.notice.to == id }
      }
    }
  }

  // Nobody is told that a chat is off while they're still grouped with someone from it.
  claim if succeeds {
    every row in result {
      if row.notice.news is :called_off
          and history.last_sent(row.period, row.notice.to) is some(sent)
          and sent.chat is some(chat)
          and history.round_for(row.period) is some(round) {
        every group in round.groups {
          if group.members.has(row.notice.to) {
            every id in chat.members { id == row.notice.to or not group.members.has(id) }
          }
        }
      }
    }
  }

  // Nobody is invited with someone they avoid, or to a time when any of them isn't at work.
  claim if succeeds {
    every row in result {
      if row.notice.news is :invited(chat) {
        audit.can_meet_at(chat.members, chat.time, row.period, people, exclusions)
      }
    }
  }

  // The roster or the exclusions may have been edited since a round passed the audit.
  broken = history.rounds.filter(round => not audit.can_invite(round, people, exclusions, now))
  if not broken.is_empty() {
    fail Problem(broken.map(round => "the round of {round.period.first} needs a repair").join("; "))
  }

  rows = known_periods(history).flat_map(period => rows_for_period(period, history, people, now))
  prove every row: Unsent {
    rows.has(row) == belongs_in_outbox(row, history, people, now)
  }

  proof misled_have_rows(history, people, now)
  proof invitations_are_sound(history, people, exclusions, now)
  proof notes_are_true(history, people, now)
  rows
}

// Returns the days of each round that's planned or was written about, oldest first.
fn known_periods(history: History) -> List<Period> {
  claim every period: Period {
    result.has(period) == (history.round_for(period) is not none or history.sent.has(period))
  }

  periods = Set.of(history.rounds.map(round => round.period) + history.sent.keys())
  periods.keys().sorted_by(period => period.first)
}

// Returns the rows for the round that has these days, even if it was discarded.
fn rows_for_period(period: Period, history: History, people: Roster, now: Moment) -> List<Unsent> {
  claim every row: Unsent {
    result.has(row) == (row.period == period and belongs_in_outbox(row, history, people, now))
  }

  notices = owed_notices(round_or_empty(history, period), history, people, now)
  prove every row: Unsent {
    if row.period == period and belongs_in_outbox(row, history, people, now) {
      notices.has(row.notice)
    }
  }

  notices.map(notice => Unsent { period, notice })
}

// A round that was discarded is like one with nobody in it.
fn round_or_empty(history: History, period: Period) -> Round {
  claim result.period == period
  claim identical(result, history.round_for(period) else Round { period })

  history.round_for(period) else Round { period }
}

// Returns what one round owes to people, by id: each message that's due and hasn't been sent, and a
// note for anyone else who still expects a chat that's gone.
fn owed_notices(round: Round, history: History, people: Roster, now: Moment) -> List<Notice> {
  claim every notice: Notice {
    result.has(notice) == round_owes(notice, round, history, people, now)
  }

  due = current(round, now)
  fresh = due.filter(notice => is_new(notice, history.last_sent(round.period, notice.to), people))

  // Any message that's due replaces the invitation, so only the others need a note.
  replaced = Set.of(due.map(notice => notice.to))
  unwarned =
    misled(round, history, now).filter(id => not replaced.has(id) and people.find(id) is not none)
  notes = unwarned.map(id => Notice { to: id, news: note_for(id, round, history) })
  proof messages_are_owed(fresh, round, history, people, now)
  proof notes_are_owed(notes, unwarned, replaced, round, history, people, now)
  (fresh + notes).sorted_by(notice => notice.to[..])
}

// Returns the messages that are due, whether or not they were sent.
fn current(round: Round, now: Moment) -> List<Notice> {
  claim every notice: Notice { result.has(notice) == is_current(notice, round, now) }

  if round.is_over(now) { [] } else { invitations.notices(round, now) }
}

// Returns those who were last invited to a chat that's still to come, and that the round lacks.
fn misled(round: Round, history: History, now: Moment) -> List<Id> {
  claim every id: Id { result.has(id) == is_misled(id, round, history, now) }

  sent = history.sent.get(round.period) else return []
  chats = Set.of(round.groups.map(group => group.chat()))
  sent
    .filter((_, last) => last.chat is some(chat) and chat.time > now and not chats.has(chat))
    .keys()
}

// Someone who still has a partner from their invitation may well have had that chat.
fn note_for(id: Id, round: Round, history: History) -> News {
  claim result == if keeps_partner(id, round, history) { News.rearranged } else { News.called_off }

  sent = history.last_sent(round.period, id) else return :called_off
  chat = sent.chat else return :called_off
  has_partner = round.groups.any(group => {
    group.members.has(id) and chat.members.any(other => other != id and group.members.has(other))
  })

  if has_partner { :rearranged } else { :called_off }
}

// Says whether this person is on the roster, and hasn't had this message at their email.
fn is_new(notice: Notice, last: read Sent?, people: Roster) -> Bool {
  person = people.find(notice.to) else return false
  sent = last else return true
  sent.chat != notice.chat() or unicode.name_key(sent.email) != unicode.name_key(person.email)
}
