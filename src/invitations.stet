// The messages that colleagues get. Their words never depend on why a group was made or changed, or
// why someone has none, since any difference could give an exclusion away.
import ./roster { Id, Person, Roster }
import ./rounds { Group, Round }
import ./schedule { Period }

pub data Message { to: Id, text: Text }

// Returns a message for each member of a group that's still to meet, and for each unmatched person.
pub fn messages(round: Round, people: Roster, now: Moment) -> List<Message> {
  compose(round.period, round.groups, round.unmatched.map(entry => entry.id), people, now)
}

// The messages are the same whatever the reasons were for leaving people unmatched.
pub proof fn reasons_are_hidden(a: Round, b: Round, people: Roster, now: Moment) {
  require a.period == b.period, a.groups == b.groups
  require a.unmatched.map(entry => entry.id) == b.unmatched.map(entry => entry.id)

  claim messages(a, people, now) == messages(b, people, now)
}

// Returns those whose earlier message, if they had one, is wrong now that the round has changed.
pub fn outdated(before: Round, after: Round, now: Moment) -> List<Id> {
  regrouped = after.groups
    .filter(group => group.is_upcoming(now) and not before.groups.has(group))
    .flat_map(group => copy group.members[..])
  left_out = after.unmatched.map(entry => entry.id).filter(id => not before.is_unmatched(id))
  (regrouped + left_out).sorted()
}

fn compose(
  period: Period,
  groups: [Group],
  unmatched: [Id],
  people: Roster,
  now: Moment,
) -> List<Message> uses nothing {
  var all = List<Message>()
  for group in groups {
    if not group.is_upcoming(now) { continue }
    for id in group.members {
      all.push(invitation(listed(people, id), group, period, people))
    }
  }

  for id in unmatched { all.push(regrets(listed(people, id), period)) }
  all
}

fn listed(people: Roster, id: Str) -> read Person {
  people.find(id) else panic("only people on the roster are written to")
}

fn invitation(person: Person, group: Group, period: Period, people: Roster) -> Message {
  partners = group.members.filter(id => id != person.id).map(id => introduction(listed(people, id)))
  local_time = person.schedule.zone.format("%A %-d %B %Y at %H:%M %Z", group.time)
  letter(person, period, """
    You're invited to a half-hour coffee chat with:

    {partners.join("\n")}

    Suggested time: {local_time}, by your own clock.
    If that doesn't suit, agree on another time by {period.last}.
    """)
}

fn introduction(person: Person) -> Text {
  team = if person.team.is_empty() { "" } else { " ({person.team})" }
  "  {person.name}{team}, {person.email}"
}

fn regrets(person: Person, period: Period) -> Message {
  letter(person, period, """
    We don't have a coffee chat for you this round, sorry.
    People who sit out get priority next time.
    """)
}

// The last line is in every message, so that a changed one doesn't stand out.
fn letter(person: Person, period: Period, body: Str) -> Message {
  text = """
    To: {person.email}
    Subject: Coffee round, {period.first} to {period.last}

    Hello {person.name},

    {body}

    This replaces any earlier message about this round.

    """
  Message { to: person.id, text }
}
