// Decides who still has to be told something, and what.
import unicode
import ./audit
import ./exclusions { Exclusions }
import ./invitations { Notice }
import ./problem { Problem }
import ./roster { Person, Roster }
import ./rounds { History, Round, Sent }
import ./schedule { Period }

// A row of the outbox, before it's put into words.
pub data Unsent { period: Period, notice: Notice }

// Returns what's still to be sent, by round and then by id.
pub fn unsent(
  history: History,
  people: Roster,
  exclusions: Exclusions,
  now: Moment,
) -> List<Unsent> {
  // The roster or the exclusions may have been edited since a round passed the audit.
  broken = history.rounds.filter(round => not audit.can_invite(round, people, exclusions, now))
  if not broken.is_empty() {
    fail Problem(broken.map(round => "the round of {round.period.first} needs a repair").join("; "))
  }

  history.rounds.flat_map(round => {
    unsent_in(round, history, people, now).map(notice => Unsent { period: round.period, notice })
  })
}

fn unsent_in(round: Round, history: History, people: Roster, now: Moment) -> List<Notice> {
  due = if round.is_over(now) { [] } else { invitations.notices(round, now) }
  due
    .filter(notice => {
      person = people.find(notice.to) else return false
      not (history.last_sent(round.period, notice.to) is some(sent) and tells(sent, notice, person))
    })
    .sorted_by(notice => notice.to[..])
}

fn tells(sent: Sent, notice: Notice, person: Person) -> Bool {
  sent.chat == notice.chat and unicode.name_key(sent.email) == unicode.name_key(person.email)
}
