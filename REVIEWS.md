# Reviews

## 2027-01-07, after `move` was added (75ff393)
**No bug found.** Six gaps that could hurt a user are listed below, for the owner to decide.

### What was tried, on the built program
- 600 random offices of up to 60 steps each, with every command that changes a round, roster edits,
  new exclusions, night shifts, clock changes and sheets recorded in part. A separate model checked
  the places, hours and messages, each move and its refusals, and the outbox's rows.
- `move` with odd times: the years 0 and 9999, leap seconds, fractions, offsets and a shift's edges.
- Exclusions with doubled headings, ragged rows, stray quotes and bare CRs, which are all refused.
  Names with quotes, emoji and other scripts, and misspelled time zones.
- A history that's cut short, empty or behind a link, `outbox` piped into `sent`, a full output
  device, and 40 moves and 40 repairs at once.
- 10,001 people in four shapes of company, early and late in a round: 16 s at worst. After 30 rounds
  the history is 125 MB, and `outbox`, `sent` and `move` take a second at most.

Kills and power cuts weren't tried again.

### For the owner to decide
The program does what the notes or a ticket say in each of these. Unless it says otherwise, Ann and
Bob work 09:00-17:00 in London, and `plan` on 2027-01-08 has given them 13 January at 10:00.

1. **People whose moved chat took place can be told that it's off.** Record their invitations as
   sent. At 09:55 on the 11th, run `move ann 2027-01-11T10:00:00Z`, and send nothing, since they
   chose that time. From 10:00 until the old time, `outbox` tells both "The coffee chat that you
   were invited to is off, sorry.", even after `attendance met --rest`. So it does if a chat is
   moved and its attendance is taken early. That's case 2 under "Sending", but NOTES.md also says
   that nobody is told that a chat is off when its attendance is taken early. Should they get no
   row, or other words?
2. **An agreed time that runs past someone's hours can't be recorded.** This is the open question in
   NOTES.md. `move ann 2027-01-22T16:45:00Z` is refused, though the ticket allows any whole minute
   and lists no such refusal. So `attendance met --rest` on that morning still counts the chat
   before it has happened. If you widen their hours for the move, and put them back too soon,
   `outbox` is refused, and the repair that it asks for replaces the agreed time.
3. **A repair can replace an agreed time to fit in a third.** Run `move ann 2027-01-22T09:10:00Z`,
   add Cat, who works 13:00-17:00, and repair. The trio gets 12 January at 15:00, ten days before
   the time that the two agreed on. All three are listed for a new message. Should an agreed time
   outrank placing someone?
4. **A move can leave someone out for a reason that's no longer true.** On the 22nd at 09:00, add
   Cat, with the same hours, and repair, which leaves her unmatched. Then run
   `move ann 2027-01-22T15:00:00Z`. It still prints "everyone they could meet is in a group that
   can't take them", and `outbox` tells her that there's no chat. A repair would now place her, but
   nothing suggests one.
5. **The edges of a day can surprise.** With the hours 22:00-06:00, a move to 03:00 on a date that
   Ann has as `away` is accepted. So is one to 03:00 on the 23rd in a round that ends on the 22nd,
   whose message then says to "agree on another time by 2027-01-22". In Los Angeles, with a round
   that ends on Wednesday the 27th and no chat still to come, a move at 16:05 that day to 16:30 is
   refused because the round "is over".
6. **A move that fails can leave its members with different times.** If bob.txt can't be written,
   the move exits with 1 and names that file. By then ann.txt has the new time, while the history
   has the old one, until the move or a repair is run again.

## 2027-01-07, again, looking where the review above didn't (cae3fb7)
**One small bug,** in who is paired when someone has to sit out. Six more gaps follow it.

### Bug: a plan repeats a pair while a stranger who could take the place sits out
Everyone is in Europe/London, with no team, no days away and no exclusions.

| id | hours | days |
|-|-|-|
| ann | 09:00-17:00 | |
| bob | 09:00-17:00 | fri |
| cat | 09:00-17:00 | wed |
| dan | 09:00-13:00 | mon |
| eve | 13:00-17:00 | wed |
| fay | 09:00-17:00 | fri |
| gus | 09:00-13:00 | wed |

    coffee --now 2027-01-08T09:00:00Z plan    # ann-dan, cat-eve and bob-fay, and Gus sits out
    coffee --now 2027-01-23T09:00:00Z attendance met --rest
    coffee --now 2027-01-23T09:00:00Z plan

- **What it did:** the second plan is cat-gus, bob-fay and ann-dan, and Eve sits out. So Ann meets
  Dan again, two weeks after their last chat.
- **The right answer:** a plan at least as good as that one with Dan and Eve swapped. Ann and Eve
  have never met, and share Wednesday afternoons. Neither Dan nor Eve has ever sat out, and just as
  many people are placed, so neither of NOTES.md's reasons for a repeat applies. SPEC.md favors
  strangers, and README.md says "No single swap would improve a plan."

It happens with teams too, even in a first round. With everyone on 09:00-17:00 in London, put ann
(fri), bob (wed) and eve (wed-fri) in Design, and cat (mon) and dan (mon-fri) in Sales. The plan on
2027-01-08 is cat-dan and bob-eve, both teammates, and Ann sits out, though she could meet Dan.

It's rare: 18 of the 12,000 plans below had such a swap. None had one between two groups.

### What was tried, on the built program
- 1,000 random offices of 3 to 13 people, for 12 rounds each, with part-timers, exclusions, nine
  time zones, and chats that were missed, partly attended or never recorded. A separate model tried
  every grouping and every swap, and checked the turns at sitting out, the trios, each message's
  local time and `history ID`.
- 900 runs of `plan`, `drop`, `move`, `sent`, `attendance` and `discard`, each sent a kill at a
  random moment and then run again. All ended with the same files as a run that wasn't killed.
- 6,001 to 8,001 people in six shapes, such as one team, a team for each zone and short rotas, with
  2,000 dropping out, rejoining or being added in mid-round: 7 s at worst.
- Ids such as `con`, `help`, `a..b` and one of 200 bytes, byte-order marks, CR LF, Latin-1 and
  invisible characters in names. Folders of messages that are missing, private or behind a link.

Power cuts weren't tried.

### For the owner to decide
Unless it says otherwise, Ann, Bob, Cat and Dan work 09:00-17:00 in London, and `plan` on 2027-01-08
has given them ann-dan on the 19th and bob-cat on the 21st.

1. **An exclusion can be passed over without a word.** Before that plan, give exclusions.csv the
   heading `person,avoid,also avoid` and the row `ann,bob,dan`. Ann is paired with Dan, since other
   columns are ignored. So she is with a column `why`, and ditto marks typed in a text editor:
   `ann,cat,"` and then `ann,dan,"`, which CSV reads as one row. Should such files be refused?
2. **A late correction lands on a chat that hasn't happened.** Record the round as met, and plan the
   next. On the 25th, `attendance missed ann`, meant for the 19th, marks her chat of 4 February as
   missed, and a later `attendance met --rest` leaves that as it is. Only the printed round shows
   the slip. Should attendance for a chat that's still to come need `--round`?
3. **Dropping someone after their chat erases it.** Ann and Dan meet, and on the 20th, before
   attendance is taken, you run `drop dan`. Their chat is "called off", and Ann is invited to a
   second. `attendance met ann` then records that she met Bob and Cat. Rule 11 allows this. Should
   `drop` ask for the attendance first?
4. **Ids with leading zeros may not survive a spreadsheet.** If `0012` and `0034` come back as `12`
   and `34`, `sent` says "Recorded as sent: 2", but their rows stay in the outbox. If both then drop
   out, neither is told that the chat is off. Should `sent` point out ids that it has never seen?
5. **`EST` is accepted as a time zone, and has no summer time.** In July, someone in New York who's
   listed that way is invited to "11:30 EST, by your own clock", while their partner in
   America/New_York is told 12:30.
6. **A repair takes no account of a round that was planned ahead.** Add Eve and Fay before the first
   plan, and run `plan 2027-01-25` too, which pairs Cat with Dan. `drop ann eve --round 2027-01-11`
   then pairs them on the 22nd as well. Nothing says that they now have two chats in a row.
