// The messages that colleagues get. Their words never depend on why a group was made or changed, or
// why someone has none, since any difference could give an exclusion away.
import ./roster { Id, Person, Roster }
import ./rounds { Chat, Group, Round }
import ./schedule { Period }

pub data Message { to: Id, text: Text }

pub data Letter { email: Text, subject: Text, body: Text }

// All that a message is written from, apart from the roster and the round's dates.
pub data Notice { to: Id, news: News }

// Only the outbox says that a chat is called off or rearranged, since that depends on what was
// sent.
pub type News = invited(Chat) | unmatched | called_off | rearranged

pub fn Notice.chat(self) -> read Chat? {
  if @news is :invited(chat) { chat } else { none }
}

spec fn invites_to(notice: Notice, group: Group, now: Moment) -> Bool {
  group.attendance is :unknown
    and group.time > now
    and group.members.has(notice.to)
    and notice.news is :invited(chat)
    and chat.time == group.time
    and chat.members == group.members.sorted()
}

pub spec fn is_due(notice: Notice, round: Round, now: Moment) -> Bool {
  match notice.news {
    :invited(_) => any group in round.groups { invites_to(notice, group, now) }
    :unmatched => any entry in round.unmatched { entry.id == notice.to }
    :called_off | :rearranged => false
  }
}

spec fn upcoming_chats(groups: [Group], id: Id, now: Moment) -> Int {
  groups.sum(group => {
    if group.attendance is :unknown and group.time > now {
      group.members.count(member => member == id)
    } else {
      0
    }
  })
}

pub fn notices(round: Round, now: Moment) -> List<Notice> {
  unmatched = round.unmatched.map(entry => entry.id)
  chat_notices(round.groups, now) + unmatched.map(id => Notice { to: id, news: :unmatched })
}

fn chat_notices(groups: [Group], now: Moment) -> List<Notice> {
  claim every notice: Notice {
    result.has(notice) == any group in groups { invites_to(notice, group, now) }
  }

  claim every id: Id {
    result.count(notice => notice.to == id) == upcoming_chats(groups, id, now)
  }

  var all = List<Notice>()
  for group in groups {
    if not group.is_upcoming(now) { continue }
    chat = group.chat()
    for id in group.members { all.push(Notice { to: id, news: :invited(chat) }) }
  }

  all
}

// Returns a message for each member of a group that's still to meet, and for each unmatched person.
pub fn messages(round: Round, people: Roster, now: Moment) -> List<Message> {
  // Each of them gets one for each place that they have, and nobody else gets any.
  claim every id: Id {
    result.count(message => message.to == id)
      == upcoming_chats(round.groups, id, now) + round.unmatched.count(entry => entry.id == id)
  }

  compose_all(notices(round, now), round.period, people)
}

// The messages are the same whatever the reasons were for leaving people unmatched.
pub proof fn reasons_are_hidden(a: Round, b: Round, people: Roster, now: Moment) {
  require a.period == b.period, a.groups == b.groups
  require a.unmatched.map(entry => entry.id) == b.unmatched.map(entry => entry.id)

  claim messages(a, people, now) == messages(b, people, now)
}

// Someone who has the same partners and time in two rounds, or is unmatched in both, gets the same
// message. So it can't show what a repair did, or why, or what became of anyone else.
pub proof fn cause_is_hidden(a: Round, b: Round, people: Roster, now: Moment, id: Id) {
  require a.period == b.period
  require every notice: Notice {
    if notice.to == id { is_due(notice, a, now) == is_due(notice, b, now) }
  }

  claim if messages(a, people, now) returns ours and messages(b, people, now) returns theirs {
    every message in ours {
      if message.to == id { theirs.has(message) }
    }
  }

  prove every notice in notices(a, now) {
    if notice.to == id { notices(b, now).has(notice) }
  }
}

// Returns those whose earlier message, if they had one, is wrong now that the round has changed.
pub fn outdated(before: Round, after: Round, now: Moment) -> List<Id> {
  // They're just those who are due a message with other partners or another time than before, or
  // who are newly unmatched. The cause makes no difference.
  claim every id: Id {
    result.has(id) == any notice: Notice {
      notice.to == id and is_due(notice, after, now) and not is_due(notice, before, now)
    }
  }

  (earlier, latest) = (notices(before, now), notices(after, now))
  prove every notice: Notice { earlier.has(notice) == is_due(notice, before, now) }
  prove every notice: Notice { latest.has(notice) == is_due(notice, after, now) }
  told = Set.of(earlier)
  latest.filter(notice => not told.has(notice)).map(notice => notice.to).sorted()
}

fn compose_all(all: [Notice], period: Period, people: Roster) -> List<Message> {
  claim result.size == all.size
  claim every at, notice in all {
    result[at].to == notice.to and result[at].text == compose(notice, period, people).as_file()
  }

  all.map(notice => Message { to: notice.to, text: compose(notice, period, people).as_file() })
}

pub fn compose(notice: Notice, period: Period, people: Roster) -> Letter uses nothing {
  person = listed(people, notice.to)
  middle = match notice.news {
    :invited(chat) => invitation(person, chat, period, people)
    :unmatched => regrets
    :called_off => "The coffee chat that you were invited to is off, sorry."
    :rearranged =>
      "Your coffee chat was rearranged, so you can ignore the invitation that we last sent you."
  }

  letter(person, period, middle)
}

fn listed(people: Roster, id: Str) -> read Person {
  people.find(id) else panic("only people on the roster are written to")
}

fn invitation(person: Person, chat: Chat, period: Period, people: Roster) -> Text {
  partners = chat.partners_of(person.id).map(id => introduction(listed(people, id)))
  local_time = person.schedule.zone.format("%A %-d %B %Y at %H:%M %Z", chat.time)
  """
    You're invited to a half-hour coffee chat with:

    {partners.join("\n")}

    Suggested time: {local_time}, by your own clock.
    If that doesn't suit, agree on another time by {period.last}.
    """
}

fn introduction(person: Person) -> Text {
  team = if person.team.is_empty() { "" } else { " ({person.team})" }
  "  {person.name}{team}, {person.email}"
}

const regrets = """
  We don't have a coffee chat for you this round, sorry.
  People who sit out get priority next time.
  """

// The last line is in every message, so that a changed one doesn't stand out.
fn letter(person: Person, period: Period, middle: Str) -> Letter {
  Letter {
    email: person.email,
    subject: "Coffee round, {period.first} to {period.last}",
    body: "Hello {person.name},\n\n{middle}\n\nThis replaces any earlier message about this round.",
  }
}

fn Letter.as_file(self) -> Text { "To: {@email}\nSubject: {@subject}\n\n{@body}\n" }
