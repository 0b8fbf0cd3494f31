part of outbox

// What the outbox has to hold, in terms that only claims use. They're never run, and are written
// apart from the code, so that one slip can't change both.

// The round has a group with just that time and those members, whatever its attendance.
spec fn has_chat(round: Round, chat: Chat) -> Bool {
  any group in round.groups {
    group.time == chat.time and group.members.sorted() == chat.members
  }
}

// The person is in an upcoming chat, or is unmatched in a round that isn't over.
spec fn is_current(notice: Notice, round: Round, now: Moment) -> Bool {
  is_due(notice, round, now) and (notice.news is :invited(_) or not round.is_over(now))
}

// The person was last invited to a time that's still to come, for a chat that's no more.
spec fn is_misled(id: Id, round: Round, history: History, now: Moment) -> Bool {
  history.last_sent(round.period, id) is some(sent)
    and sent.chat is some(chat)
    and chat.time > now
    and not has_chat(round, chat)
}

// The person is in a group with someone whom they were last invited to meet.
spec fn keeps_partner(id: Id, round: Round, history: History) -> Bool {
  history.last_sent(round.period, id) is some(sent)
    and sent.chat is some(chat)
    and any group in round.groups {
      group.members.has(id)
        and any other in chat.members { other != id and group.members.has(other) }
    }
}

// Given what they were last sent, this round owes the person this notice. These are the two cases
// in which README.md gives someone a row.
spec fn round_owes(
  notice: Notice,
  round: Round,
  history: History,
  people: Roster,
  now: Moment,
) -> Bool {
  person = people.find(notice.to) else return false
  sent = history.last_sent(round.period, notice.to) else return is_current(notice, round, now)
  has_new_email = unicode.name_key(sent.email) != unicode.name_key(person.email)
  match notice.news {
    :invited(chat) => is_current(notice, round, now) and (sent.chat != chat or has_new_email)
    :unmatched => is_current(notice, round, now) and (sent.chat is not none or has_new_email)
    :called_off | :rearranged => is_misled(notice.to, round, history, now)
      and (notice.news is :rearranged) == keeps_partner(notice.to, round, history)
      and not any other: Notice { other.to == notice.to and is_current(other, round, now) }
  }
}

// The row's notice is owed by whichever round of the history has its days.
spec fn belongs_in_outbox(row: Unsent, history: History, people: Roster, now: Moment) -> Bool {
  // If the prover opened this for every row, its search would run out in the claims of `unsent`.
  // Those rely on the claim below, and on the lemmas, in its place.
  opaque

  claim if result {
    history.round_for(row.period) is not none or history.sent.has(row.period)
  }

  round_owes(row.notice, round_or_empty(history, row.period), history, people, now)
}
