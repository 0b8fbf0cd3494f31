# Notes

## Rules that must always hold
1. Every available person is in exactly one group, or on the unmatched list with a true reason.
2. Two people with an exclusion are never put together, even in a trio, whichever of them asked.
   If one is added while the two have an upcoming chat, in any round, no row of the outbox invites
   them to it, and no plan, repair, drop, rejoin or move succeeds in silence while that chat stands.
3. A missed meeting doesn't count as having met, and nor does a trio for the one who didn't come.
4. No invitation, and no row of the outbox, reveals an exclusion.
5. Nobody is invited to a time outside their working hours, or on a day when they're away.
6. Every person and exclusion that's listed counts, or the file is refused.
7. No dropout or other repair, nor any run of them, separates a pair that can still meet. A pair is
   still one after a third has joined it.
8. A chat whose time has passed is broken up only when a member is dropped with `--not-met`.
   Discarding its whole round isn't breaking it up.
9. A valid plan, repair, drop or rejoin is carried out and saved, however few messages it leaves.
   The round's folder then holds exactly one message for each member of an upcoming chat and each
   unmatched person, and nothing else. Other rounds' folders are untouched.
10. A crash, or two commands at once, never damages or loses the history. A command that's refused
    changes neither the history nor any message.
11. A move changes no group's members, no attendance, and no other chat's time. Recording a sheet
    changes no group and no attendance, and no other command changes what was sent.
12. Anyone on the roster who was last sent an invitation for a time still to come either has that
    very chat, or has a row in any sheet that `outbox` now prints. Straight after a move to another
    time, any such sheet gives the new time to each member who was last sent the old one.
13. Nobody is told that a chat is off while they're still grouped, in its round, with someone from
    it.

## Other rules
Planning
- A round has to start after the latest one ends, and can't be over already. "Today" is the date in
  UTC.
- Someone is available if they work for half an hour on any day of the round. Being away or dropping
  out isn't sitting out, and earns no priority.
- Placing everyone comes before meeting someone new, so a pair repeats rather than sit out.
- A further trio is made whenever it saves someone from sitting out, and never otherwise. Hours and
  exclusions can split an even roster into two odd parts.
- Being on one team weighs as much as a chat eight weeks ago. It's a preference, and teammates still
  meet rather than sit out.
- If someone has to sit out, it's whoever did so longest ago or never. Earlier rounds break a tie.
  Of two who are still tied, a place goes to the one who suits its group better.
- A chat's time is drawn by lot from the hours its members share, with at least an hour's notice.
  The same files give the same plan, as long as the round hasn't begun.
- A message names the partners in the order of their ids, however the group came about.
- An unmatched person gets a short note, in the same words whatever the reason. Only the office
  manager sees the reason, which can say that exclusions were the cause, but never names the other
  person.
- A reason is true as of the plan or repair that gave it. It counts only those who haven't dropped
  out, and only the hours left after the notice, which runs on to the next hour or half hour.

The roster and the exclusions
- Ids, emails and teams are compared without regard to case. No id or email can appear twice.
- An exclusion that names someone who isn't on the roster is refused, since it may be a typo. When a
  person leaves, remove their exclusions too, or keep their row with `away` set to `yes`.
- In either file, anything in a column with no heading is refused, since it may be a second id or
  date that would be ignored. A column that's blank throughout, heading and all, is passed over.
- A line break is an LF or a CR. It's refused in a heading too, and at either end of a cell.
- Hours that end at `00:00` count as a night shift, so `09:00-00:00` is too long, while
  `09:00-23:59` is accepted.

Repairs, drops and rejoins
- A trio that loses a member carries on as a pair. One that began as a pair falls back to that pair
  if they can meet, even at a new time. A group keeps its time if that still suits.
- A trio that an earlier version saved is taken to have begun as a pair only if its ids are out of
  order.
- Those without a group, including newcomers and the unmatched, are first grouped with each other,
  even if they've met lately. Unlike a plan, a repair makes no swap with someone who sits out.
- Anyone left takes one member of a trio, or else joins a pair. A trio that began as a pair gives up
  only the one who joined. Each in turn gets the pair that suits them best, even if that was the
  only one open to the next. So a repair can leave someone unmatched whom a fresh plan would have
  placed.
- A group with attendance is never changed.
- Nobody joins a group whose time has passed or is within the notice. A chat's time has passed from
  the moment that it begins.
- A group that loses a member is remembered as called off.
- Those who get no message aren't listed for a new one: dropouts, leavers, the newly away, and the
  rest of a trio whose time has passed. A corrected name, email, team or time zone reaches the
  files, but lists nobody unless it changes a chat.
- `--not-met` goes for everyone whom the drop names, and does nothing if none of them needs it. A
  past chat in another round doesn't hold up a drop.
- A refusal for past chats with an excluded pair names each one's first member whom the command
  doesn't drop, whoever asked for the exclusion.
- A round that's over can't be repaired. It's over once its last day has passed and no chat is still
  to come, as one may be west of UTC or on a night shift.

Moving a chat
- A move to the time that the chat already has is refused in the same cases as any other.
- A move isn't held up by another chat that needs a repair, or by a newcomer. If a pair that was put
  off could now take someone who's unmatched, it's the next repair that adds them.

Sending
- What was sent is remembered by the round's days. If a discarded round is planned again from
  another day, it's another round, so two people can be told that their old chat is off, and be
  invited together in the new round.
- The notes that a chat is off or was rearranged are recorded like the note for the unmatched, with
  no `time` or `with`. So someone who was sent one of them isn't then sent another.
- A chat counts as rearranged whatever its attendance, even if it was missed.
- A chat whose attendance is taken early is still in its round, so that alone gives nobody a row.
- In a sheet, the ids in `with` may be in any case or order, and `time` may have any offset from
  UTC.
- `sent` needs neither the roster nor the round, and counts a repeated row each time. The sheet that
  was recorded last counts, even if it was printed first.

Attendance
- A chat without attendance doesn't count as met. Its members are only kept apart when an equally
  good partner is free.
- A round begins on its first day, or with its first chat if that's sooner, as it may be east of
  UTC.
- Missing attendance doesn't hold up the next plan, which prints a reminder.
