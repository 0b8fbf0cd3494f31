// Decides who still has to be told something, and what.
import unicode
import ./audit
import ./exclusions { Exclusions }
import ./invitations { Notice }
import ./problem { Problem }
import ./roster { Id, Roster }
import ./rounds { History, Round, Sent }
import ./schedule { Period }

// A row of the outbox, before it's put into words.
pub data Unsent { period: Period, notice: Notice }

// Returns what's still to be sent, by round and then by id.
pub fn unsent(
  history: History,
  people: Roster,
  exclusions: Exclusions,
  now: Moment,
) -> List<Unsent> {
  // The roster or the exclusions may have been edited since a round passed the audit.
  broken = history.rounds.filter(round => not audit.can_invite(round, people, exclusions, now))
  if not broken.is_empty() {
    fail Problem(broken.map(round => "the round of {round.period.first} needs a repair").join("; "))
  }

  // A round that was discarded is like one with nobody in it.
  discarded = history.sent.keys()
    .filter(period => history.round_for(period) is none)
    .map(period => Round { period })
  (history.rounds + discarded).sorted_by(round => round.period.first).flat_map(round => {
    unsent_in(round, history, people, now).map(notice => Unsent { period: round.period, notice })
  })
}

fn unsent_in(round: Round, history: History, people: Roster, now: Moment) -> List<Notice> {
  due = if round.is_over(now) { [] } else { invitations.notices(round, now) }
  fresh = due.filter(notice => is_new(notice, history.last_sent(round.period, notice.to), people))

  // Any message that's due replaces the invitation, so only the others need a note.
  replaced = Set.of(due.map(notice => notice.to))
  notes = misled(round, history, now)
    .filter(id => not replaced.has(id) and people.find(id) is not none)
    .map(id => Notice { to: id, news: :called_off })
  (fresh + notes).sorted_by(notice => notice.to[..])
}

// Returns those who were last invited to a time that's still to come, for a chat that's no more.
fn misled(round: Round, history: History, now: Moment) -> List<Id> {
  sent = history.sent.get(round.period) else return []
  chats = Set.of(round.groups.map(group => group.chat()))
  sent
    .filter((_, last) => last.chat is some(chat) and chat.time > now and not chats.has(chat))
    .keys()
}

fn is_new(notice: Notice, last: read Sent?, people: Roster) -> Bool {
  person = people.find(notice.to) else return false
  sent = last else return true
  sent.chat != notice.chat() or unicode.name_key(sent.email) != unicode.name_key(person.email)
}
