# Coffee pairing rounds

`coffee` is a command for an office manager who introduces colleagues to each other. Every other
week it pairs them for a half-hour chat, within their working hours. It favors people from different
teams who have never met, then those who met longest ago, and makes a trio when the number is odd.
It keeps apart any two who have a private exclusion. It also writes the invitations, remembers who
has been told and who has met, and repairs a round when someone drops out.

## An example
Build the program, and make a copy of the office in example/, which has nine people and one
exclusion.

```sh
stet build -o tmp/coffee
export PATH="$PWD/tmp:$PATH"
cp -r example tmp/office && cd tmp/office
```

The commands below use `--now` to act as if it were January 2027, so they print the same on any
date. In real use, leave it out.

First plan a round on a Friday. It covers the two weeks from the coming Monday. Fay is away, and
Kai in Auckland shares no working hours with anyone.

```console
$ coffee plan --now 2027-01-08T09:00:00Z
Round of 2027-01-11 to 2027-01-24
Groups:
  ann, eve       Mon 2027-01-18 12:00 UTC
  bob, dan, gus  Tue 2027-01-19 14:00 UTC
  cat, hal       Fri 2027-01-22 08:30 UTC
Unmatched:
  kai  has no half hour of work left in common with anyone available
Away: fay
Send the messages in invitations/2027-01-11
```

The program sends no mail itself. `outbox` prints a sheet for your mail merge, with a row for each
message. Once the mail has gone, record the sheet as sent.

```console
$ coffee outbox --now 2027-01-08T09:00:00Z > mail.csv
$ head -n 11 mail.csv
round,id,time,with,to,subject,body
2027-01-11..2027-01-24,ann,2027-01-18T12:00:00Z,eve,ann@example.com,"Coffee round, 2027-01-11 to 2027-01-24","Hello Ann Lee,

You're invited to a half-hour coffee chat with:

  Eve Müller (Finance), eve@example.com

Suggested time: Monday 18 January 2027 at 12:00 GMT, by your own clock.
If that doesn't suit, agree on another time by 2027-01-24.

This replaces any earlier message about this round."
$ coffee sent mail.csv
Recorded as sent: 8
```

When the chats are over, take attendance. One member stands for their group. Here Cat and Hal missed
their chat, and the rest met, except that Gus didn't come. The next plan takes account of that.

```console
$ coffee attendance missed cat --now 2027-01-23T09:00:00Z
Round of 2027-01-11 to 2027-01-24
Groups:
  ann, eve       Mon 2027-01-18 12:00 UTC
  bob, dan, gus  Tue 2027-01-19 14:00 UTC
  cat, hal       Fri 2027-01-22 08:30 UTC  missed
Unmatched:
  kai  has no half hour of work left in common with anyone available
Away: fay
$ coffee attendance met --rest --without gus --now 2027-01-23T09:00:00Z
Round of 2027-01-11 to 2027-01-24
Groups:
  ann, eve       Mon 2027-01-18 12:00 UTC  met
  bob, dan, gus  Tue 2027-01-19 14:00 UTC  met without gus
  cat, hal       Fri 2027-01-22 08:30 UTC  missed
Unmatched:
  kai  has no half hour of work left in common with anyone available
Away: fay
$ coffee history bob
2027-01-11  met dan
```

## The files
The files are in the folder where you run `coffee`. Only the invitations are meant for colleagues to
see.

**roster.csv** needs all of these columns, and may have others:

| Column | Example | |
|-|-|-|
| id | `ann` | Letters, digits, `.`, `_` and `-`. The history goes by it, so don't change or reuse one |
| name, email | `Ann Lee`, `ann@example.com` | |
| team | `Design` | Blank for none |
| timezone | `Europe/London` | |
| hours | `09:00-17:00` | By their own 24-hour clock. `22:00-06:00` is a night shift |
| days | `mon-wed fri` | Blank for Monday to Friday |
| away | `2027-01-11 2027-02-01..2027-02-12` | Blank for never, or `yes` until further notice |

Hours whose end is earlier on the clock than their start may span 14 hours at most, so `18:00-08:00`
is accepted and `9:00-5:00` is refused. Hours within one day have no limit, and `1:00-5:00` still
means the small hours. A night shift belongs to the day that it begins on, for `days` and `away`.

**exclusions.csv** has the columns `person` and `avoid`, with an id in each, and may have `why`,
whose words have no effect. Any other heading is refused, so give each exclusion a row of its own.
An exclusion holds both ways. The file has to exist, even if it has only its first line. After you
add one, repair each round that isn't over.

In both files, a cell that holds a line break is refused, with the line where its row begins. A `"`
typed as a ditto mark can make such a cell, out of the rows below it.

**history.json** and **invitations/** are written by the program. A plan or a repair replaces that
round's whole folder of invitations, so keep nothing of your own there. It has a file for each
message, apart from notes that a chat is off or was rearranged, and is left empty if there's nobody
to write to.

## The commands
`coffee --help` lists them all. A round lasts 14 days, and `--round DATE` names one by any of its
days. If it's unclear which round you mean, you're asked for that. A chat with no attendance is
*upcoming* until it begins, and *overdue* from then on.

The exit code is 1 for a refusal or a failure, 2 for a wrong command line, and 3 if only the output
was lost. The lines that say which rounds need a repair and which messages to send then go to
standard error.

### plan
`coffee plan` plans a round from the coming Monday, and `coffee plan DATE` from that day. It prints
the groups, and gives a reason for each person who is unmatched.

### outbox and sent
After a plan, repair, drop, rejoin, move or discard, run `coffee outbox > mail.csv`, do a mail merge
with the columns `to`, `subject` and `body`, and then run `coffee sent mail.csv`. The outbox changes
nothing. Its rows go by round and then by id, and someone on the roster has one if:

1. They're in an upcoming chat, or unmatched in a round that isn't over, and the last thing sent to
   them for that round had another time, other partners or another email, or nothing was sent.
2. They're due no such message, but were last invited to a time that's still to come, and the round
   no longer has that chat, with that time and those members, or was discarded. If their group in
   that round still has a partner whom they were last sent, their row says that the chat was
   rearranged. Otherwise it says that the chat is off. Neither says why.

`outbox` is refused while an upcoming chat holds an excluded pair, or someone who's off the roster
or not at work then. Repair the rounds that it names.

Before `sent`, you may delete rows that bounced, which then stay in the outbox, or reword a body.
It records what the sheet says, even if the round has changed since, and of two rows for one person
and round, the later counts. It needs just these columns, and one bad cell refuses the whole sheet:

| Column | Example | |
|-|-|-|
| round | `2027-01-11..2027-01-24` | Always 14 days |
| id | `ann` | |
| time | `2027-01-12T10:00:00Z` | The chat's start. Blank, along with `with`, if there's no chat |
| with | `bob cat` | The partners' ids |
| to | `ann@example.com` | |

### attendance
`coffee attendance met ann cat` records that Ann's group and Cat's group met. Use `missed` for a
chat that didn't happen, and `unknown` to take a record back. `--rest` adds every overdue chat.

`--without ID` names a member who didn't come, and a chat counts if at least two came. Give it again
for each absent person. Ids that stand for groups come before the first one.

Without `--round`, attendance is for the one round that has begun and is still missing some, or else
for the latest that has begun. With it, you can take or correct attendance for any round, at any
time. Whatever the outcome, you need it to name someone, even after `--without`, in two cases:

- Their chat hasn't begun.
- Their chat has its attendance already, and a later round has begun.

### repair
Run `coffee repair` after you edit the roster or the exclusions. It regroups people as needed,
and changes no group if there's nothing to mend. It then lists those who need a new message,
because their group or time changed or they're newly unmatched. That list has only what this repair
changed, whatever was sent, while the outbox has all that's still to be sent.

A repair is refused while its round has an overdue chat that holds an excluded pair. Take that
chat's attendance first. If the two have yet to meet, part them by dropping one with `--not-met`.

A plan, repair, drop, rejoin or move changes one round only. For each round that's left with an
upcoming chat with an excluded pair, oldest first, it prints a line such as "The round of 2027-01-25
needs a repair." If a repair or a move was killed or failed, run it again. Each message replaces any
earlier one.

### drop and rejoin
`coffee drop bob cat` takes people out of a round, and `coffee rejoin bob` brings them back. Each
also repairs the round, so it's refused too if an overdue chat still holds an excluded pair.

A drop is refused if anyone it names has an overdue chat in that round. Take its attendance, or add
`--not-met` if they didn't have that chat. Someone whose chat has its attendance can't drop out.

### move
When a chat's members agree on another time, record it, even if the old time has passed. In
`coffee move ann 2027-01-14T15:00:00Z`, Ann stands for her group. The time may have an offset such
as `+01:00`, and needs no hour's notice. The command rewrites only those members' messages, mends
nothing else, and prints the round and who needs a new message. From then on it's a chat like any
other at that time. A move is refused if:

- The person has no group in the round, or the chat has attendance.
- The new time isn't later than now, isn't a whole minute, or is outside the round.
- A member is off the roster, or is away or outside their working hours for any of the half hour.
- The chat holds an excluded pair.

The round's days and the days away go by each member's own clock, and not by UTC. A chat in a round
that's over can't be moved.

### show and history
`coffee show` prints the latest round, or the one that `--round` names. `coffee history` prints each
round's totals, and `coffee history ann` prints what happened to one person.

### discard
`coffee discard DATE` forgets a round and removes its messages. It's refused if the round has any
attendance, but not because a chat is overdue.

## What's proved, and what's only tested
The proofs cover what the program decides. The steps around each decision are only tested: reading
the files and the command line, finding the round that you mean, telling when a round is over, and
putting the answer into words. The time zones' rules are taken on trust.

Some rules are *checked on every run*. A plan, repair, drop or rejoin tests its round against them,
and stops if one is broken. It's proved that a round that passes keeps those rules, and that these
commands write no invitation until it has passed. That a valid command does pass is only tested.

**The rules in SPEC.md:**
- *Every available person is in exactly one group, or on an explained unmatched list.* This is
  checked on every run, for all who haven't dropped out, and so is the truth of each reason. A later
  move or roster edit can put a reason out of date.
- *Excluded pairs never meet, even in a trio.* This is checked on every run, for each group that has
  no attendance. It's proved that neither a move nor the outbox invites such a pair.
- *A missed meeting doesn't count as having met.* It's proved that a missed chat, or someone marked
  absent, is never recorded as met, and that two people count as having met only if the history says
  that both came. How that steers the next plan is only tested.
- *No invitation reveals an exclusion.* It's proved that, for a given roster and dates, a person's
  file depends only on their partners and time, or on their being unmatched. That a row of the
  outbox has the same words is only tested. Colleagues might still guess from the groups, as when
  two who were parted learn that both have new partners.

**Also checked on every run:**
- Each upcoming chat is within its members' working hours, and not on a day when one is away.
- A repair keeps all attendance, and every pair that can still meet, though its time may change.
  It leaves a chat whose time has passed as it was, unless a member has dropped out.

**Also proved:**
- Without `--round`, taking attendance changes no chat that hasn't begun.
- Only `drop --not-met` and `discard` can remove a chat whose time has passed, or change its
  members. For a repair, drop or rejoin, that relies on the checks above.
- Once its round is found, a move is refused in exactly the cases listed under "move". Otherwise it
  changes that chat's time, and nothing else in the round but the order of its groups.
- Unless it's refused, the outbox has a row in exactly the two cases under "outbox and sent". So
  anyone on the roster who was last invited to a time that's still to come has that very chat, or
  has a row. That no row is repeated is only tested.
- Recording a sheet changes no round and no message, and no other command changes what was sent.
- A command that's refused has written neither the history nor any message. For a wrong command line
  or a file that can't be read, that's only tested. A write that fails isn't a refusal, and may
  leave some messages changed.

`stet prove --list-claims` prints the claims in full.

**Only tested:**
- A plan places as many people as possible, gives priority to those who sat out, and uses as few
  trios as that takes. This is compared with trying every grouping, for up to 11 people.
- No single swap would improve a plan, though it may still not be the best plan there is.
- A repair with nothing to mend changes no group.
- Every person and exclusion that's listed counts, or the file is refused.
- A message names the right partners, and gives the time by the reader's clock.
- The history survives a kill, a power cut, a failing disk, and two commands at once.

Planning takes under a second for 2,000 people, and about 12 seconds and 500 MB for 10,000.
`outbox`, `sent` and `move` take under a second for 10,000.

## Working on it
Start with src/main.stet, which reads the command line, and src/commands.stet, which has each
command's steps. Every other module there begins by saying what it's for, and most have their tests
beside them. src/end_to_end/ tests each command on a simulated machine, and the scripts in test/ run
the built program, on the example above among others. NOTES.md has the rules that must always hold,
and the finer ones that this page leaves out.

Check a change with `stet prove --thorough`, and then `stet test --thorough --scripts`.
