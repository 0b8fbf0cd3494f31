# Coffee pairing rounds

`coffee` pairs colleagues for a half-hour chat every other week. It favors people from different
teams who have never met, then those who met longest ago, and makes a trio when the number is odd.
It writes the invitations, remembers who has been told, moves a chat to another time, takes
attendance, and repairs a round when someone drops out.

## Try it

    stet build -o tmp/coffee
    export PATH="$PWD/tmp:$PATH"
    cp -r example tmp/office && cd tmp/office

    coffee plan                  # two weeks from the coming Monday, or give the first day
    coffee outbox > mail.csv     # what's still to be sent, for your mail merge
    coffee sent mail.csv         # run this once the mail has gone
    coffee drop bob              # regroups as needed, and says who needs a new message
    coffee rejoin bob
    coffee repair                # run this after you edit the roster or the exclusions
    coffee outbox > mail.csv     # now just those who have to hear of a change
    coffee sent mail.csv
    coffee show

Once the chats are over, take attendance. One member stands for their group. To try this before the
round has begun, add `--now` with a later time, such as `--now 2099-01-01T00:00:00Z`.

    coffee attendance missed cat
    coffee attendance met dan --without dan    # Dan didn't come, so it counts only in a trio
    coffee attendance met --rest               # every other chat whose time has come
    coffee history
    coffee history ann

Give `--without` again for each absent person. Ids that stand for groups come before the first one.
To name someone whose chat hasn't begun, whatever the outcome, you need `--round DATE`.
`coffee attendance unknown ID` takes a record back, and `coffee discard DATE` forgets a round that
has no attendance. If it's unclear which round you mean, you're asked for `--round DATE`. The exit
code is 1 for a refusal or a failure, 2 for a wrong command line, and 3 if only the output was lost.
The lines that say which rounds need a repair and which messages to send then go to standard error.

A plan, repair, drop, rejoin or move changes one round only. For each round that's left with an
upcoming chat with an excluded pair, oldest first, it prints a line such as "The round of 2027-01-25
needs a repair."

A drop is refused if anyone it names has a chat in that round whose time has passed, and that has no
attendance. Take its attendance, or add `--not-met` if they didn't have that chat.

A repair, drop or rejoin is refused while its round has a chat whose time has passed, that has no
attendance, and that holds an excluded pair. Take that chat's attendance first. If the two have yet
to meet, you can part them by dropping one with `--not-met`.

A repair lists only what it changed itself, but the outbox has all that's still to be sent. If a
repair or a move was killed or failed, run it again. Each message replaces any earlier one.

## Moving a chat
When a chat's members agree on another time, record it, even if the old time has passed:

    coffee move ann 2027-01-14T15:00:00Z
    coffee move dan 2027-01-15T15:10:00+01:00 --round 2027-01-11

One member stands for their group. The time is written as for `--now`, and needs no hour's notice.
The command rewrites those members' messages, and prints the round and who needs a new message. From
then on it's a chat like any other at that time. A move is refused if:

- The person has no group in the round, or the chat has attendance.
- The new time isn't later than now, isn't a whole minute, or is outside the round.
- A member is off the roster, or is away or outside their working hours for any of the half hour.
- The chat holds an excluded pair.

The round's days and the days away go by each member's own clock, and a night shift belongs to the
day that it begins on. A chat in a round that's over can't be moved.

## Sending
After a plan, repair, drop, rejoin, move or discard, run `coffee outbox > mail.csv`, do a mail merge
with the columns `to`, `subject` and `body`, and then run `coffee sent mail.csv`. The outbox changes
nothing. Its rows go by round and then by id, and someone on the roster has one if:

1. They're in an upcoming chat, or unmatched in a round that isn't over, and the last thing sent to
   them for that round had another time, other partners or another email, or nothing was sent.
2. They're due no such message, but were last invited to a time that's still to come, and the round
   no longer has that chat, with that time and those members, or was discarded. If their group in
   that round still has a partner whom they were last sent, their row says that the chat was
   rearranged. Otherwise it says that the chat is off. Neither says why.

`outbox` is refused while an upcoming chat holds an excluded pair, or someone who's off the roster
or not at work then. Repair the rounds that it names.

Before `sent`, you may delete rows that bounced, which then stay in the outbox, or reword a body.
It records what the sheet says, even if the round has changed since, and of two rows for one person
and round, the later counts. It needs just these columns, and one bad cell refuses the whole sheet:

| Column | Example | |
|-|-|-|
| round | `2027-01-11..2027-01-24` | Always 14 days |
| id | `ann` | |
| time | `2027-01-12T10:00:00Z` | The chat's start. Blank, along with `with`, if there's no chat |
| with | `bob cat` | The partners' ids |
| to | `ann@example.com` | |

## The files
They're in the folder that you run it in. Only the invitations are meant for colleagues to see.

**roster.csv** needs all of these columns, and may have others:

| Column | Example | |
|-|-|-|
| id | `ann` | Letters, digits, `.`, `_` and `-`. The history goes by it, so don't change or reuse one |
| name, email | `Ann Lee`, `ann@example.com` | |
| team | `Design` | Blank for none |
| timezone | `Europe/London` | |
| hours | `09:00-17:00` | By their own 24-hour clock. `22:00-06:00` is a night shift |
| days | `mon-wed fri` | Blank for Monday to Friday |
| away | `2027-01-11 2027-02-01..2027-02-12` | Blank for never, or `yes` until further notice |

Hours whose end is earlier on the clock than their start may span 14 hours at most, so `18:00-08:00`
is accepted and `9:00-5:00` is refused. Hours within one day have no limit, and `1:00-5:00` still
means the small hours.

**exclusions.csv** has the columns `person` and `avoid`, with an id in each, and may have `why`,
whose words have no effect. Any other heading is refused, so give each exclusion a row of its own.
An exclusion holds both ways. The file has to exist, even if it has only its first line. After you
add one, repair each round that isn't over.

In both files, a cell that holds a line break is refused, with the line where its row begins. A `"`
typed as a ditto mark can make such a cell, out of the rows below it.

**history.json** and **invitations/** are written by the program. A plan or a repair replaces that
round's whole folder of invitations, so keep nothing of your own there. It has a file for each
message, apart from notes that a chat is off or was rearranged, and is left empty if there's nobody
to write to.

## What's proved, and what's tested
The proofs cover what the program decides. The steps around each decision are only tested: reading
the files and the command line, finding the round or group that you mean, telling when a round is
over, asking for the decision with the right data, and writing or printing its answer in the right
words and order. The time zones' rules are taken on trust.

**Checked on every plan, repair, drop and rejoin,** which stops if a check fails:
- Everyone who's available and hasn't dropped out is in exactly one group, or unmatched.
- Nobody on the roster who has dropped out is in a group.
- Everyone who's unmatched is available, and their reason is true, as src/reasons.stet defines it.
  A later move or roster edit can make it out of date.
- No group that's still without attendance holds an excluded pair.
- Each upcoming chat is within a shift of each member, and that shift doesn't begin on a day away.
- A repair keeps all attendance, and every pair that can still meet, even if a third has joined it.
  The pair may get a new time.
- A repair leaves a chat whose time has passed as it was, unless one of its members has dropped out.

It's proved that a round that passes these checks keeps those rules, and that these commands write
no invitation until it has passed. That a valid command does pass is only tested.

**Proved of attendance and repairs:**
- Two people count as having met if, and only if, the history says that both came to the same chat.
  How that steers the next plan is only tested.
- A missed chat, or someone marked absent, is never recorded as met.
- Without `--round`, taking attendance changes no chat that hasn't begun.
- Apart from `drop --not-met` and `discard`, no command saves a history in which a chat whose time
  has passed is gone, or has other members. For a repair, drop or rejoin, that relies on the checks
  above.
- A past chat holds up a repair if, and only if, it has no attendance and either holds an excluded
  pair of whom neither has dropped out, or would lose a dropout without `--not-met`.
- The rounds that are found to need a repair are exactly those that have an upcoming chat with an
  excluded pair.

**Proved of messages:**
- There's one message for each place in an upcoming chat or on the unmatched list, and no other.
- For a given roster and dates, a person's message depends only on their partners and time, or on
  their being unmatched. So its words can't show why they're unmatched, what caused a repair, or who
  joined a trio. Colleagues might still guess from the groups, as when two who were parted learn
  that both have new partners.
- Those listed for a new message are exactly the ones who are newly unmatched, or whose upcoming
  chat is new or has other members or another time, whatever the cause.

**Proved of moves:**
- Once its round is found, a move is refused in exactly the cases listed under "Moving a chat". It
  writes no invitation for an excluded pair, or for a time when a member isn't at work.
- A move gives that person's chat the new time, and changes nothing else in the round but the order
  of its groups.
- Straight after a move, the outbox has the new time for each member who was last sent another,
  unless the outbox is refused. If that row is still unsent when the chat begins or gets its
  attendance, and the old time is still to come, it becomes a note, as in case 2 under "Sending".

**Proved of sending:**
- The outbox has a row in exactly the two cases under "Sending". So anyone on the roster who was
  last invited to a time that's still to come has that very chat, or has a row. That no row is
  repeated is only tested.
- Once the files are read, the outbox is refused if, and only if, an upcoming chat holds an excluded
  pair, or someone who's off the roster or not at work then. No row invites anyone to such a chat.
- Nobody gets the note that a chat is off while they're in a group, in that round, with someone from
  it. The notes' words are only tested.
- Which row someone gets depends on what they were sent, their own place in the round and whether
  it's over, and never on why they have that place.
- Recording a sheet remembers each person's last row for a round, and changes no round and no
  message. No other command changes what was sent.

**Proved of saving:**
- A command that's refused hasn't written the history or any message. For a wrong command line or
  a missing roster, that's only tested. A write that fails isn't a refusal, and may leave some
  messages changed.
- Putting a round in the history changes no other round. That each command saves its round that way
  is only tested.
- A command that saves takes the lock before it reads the history. That it holds the lock to the end
  is only tested.

**Only tested:**
- Every person and exclusion that's listed counts, or the file is refused. This is tried on drawn
  files with extra columns and stray quotes.
- A plan places as many people as possible, gives priority to those who sat out, and uses as few
  trios as that takes. This is compared with trying every grouping, for up to 11 people.
- No single swap would improve a plan, whether it's between two groups, or with someone who sits out
  and has equal priority. It may still not be the best plan there is.
- A repair with nothing to mend changes no group. This is tried after each step of 400 drawn rounds,
  with dropouts, moves, new exclusions, roster edits, night shifts and changes of the clocks.
- A move rewrites its own members' messages and no others, and a repair with nothing to mend keeps
  the new time.
- A message names the right partners, and gives the time by the reader's clock.
- A plan, repair, drop or rejoin is saved however few messages it leaves. The round's folder then
  has one for each member of an upcoming chat and each unmatched person, and nothing else.
- If a command's output is lost, standard error says which rounds need a repair and which messages
  to send.
- A chat can be repaired until it begins, and its attendance then goes to no earlier round, even if
  it falls outside the round's days in UTC.
- Without `--round`, no attendance is overwritten in a round before the latest to have begun.
- An id for a group is refused after `--without`, and so is a night shift of more than 14 hours.
- A row has the same words as the person's file, and recording a whole sheet empties the outbox.
  The rows are compared with a plain model over the drawn rounds, with sheets recorded late and in
  part.
- The history survives a kill, a power cut, a failing disk, and two commands at once, `sent` and
  `move` among them.

Planning takes under a second for 2,000 people, and about 12 seconds and 500 MB for 10,000.
`outbox`, `sent` and `move` take under a second for 10,000.
