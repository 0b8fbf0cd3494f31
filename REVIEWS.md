# Reviews

## 2027-01-07, after `move` was added (75ff393)
**No bug found.** Six gaps that could hurt a user are listed below, for the owner to decide.

### What was tried, on the built program
- 600 random offices of up to 60 steps each, with every command that changes a round, roster edits,
  new exclusions, night shifts, clock changes and sheets recorded in part. A separate model checked
  the places, hours and messages, each move and its refusals, and the outbox's rows.
- `move` with odd times: the years 0 and 9999, leap seconds, fractions, offsets and a shift's edges.
- Exclusions with doubled headings, ragged rows, stray quotes and bare CRs, which are all refused.
  Names with quotes, emoji and other scripts, and misspelled time zones.
- A history that's cut short, empty or behind a link, `outbox` piped into `sent`, a full output
  device, and 40 moves and 40 repairs at once.
- 10,001 people in four shapes of company, early and late in a round: 16 s at worst. After 30 rounds
  the history is 125 MB, and `outbox`, `sent` and `move` take a second at most.

Kills and power cuts weren't tried again.

### For the owner to decide
The program does what the notes or a ticket say in each of these. Unless it says otherwise, Ann and
Bob work 09:00-17:00 in London, and `plan` on 2027-01-08 has given them 13 January at 10:00.

1. **People whose moved chat took place can be told that it's off.** Record their invitations as
   sent. At 09:55 on the 11th, run `move ann 2027-01-11T10:00:00Z`, and send nothing, since they
   chose that time. From 10:00 until the old time, `outbox` tells both "The coffee chat that you
   were invited to is off, sorry.", even after `attendance met --rest`. So it does if a chat is
   moved and its attendance is taken early. That's case 2 under "Sending", but NOTES.md also says
   that nobody is told that a chat is off when its attendance is taken early. Should they get no
   row, or other words?
2. **An agreed time that runs past someone's hours can't be recorded.** This is the open question in
   NOTES.md. `move ann 2027-01-22T16:45:00Z` is refused, though the ticket allows any whole minute
   and lists no such refusal. So `attendance met --rest` on that morning still counts the chat
   before it has happened. If you widen their hours for the move, and put them back too soon,
   `outbox` is refused, and the repair that it asks for replaces the agreed time.
3. **A repair can replace an agreed time to fit in a third.** Run `move ann 2027-01-22T09:10:00Z`,
   add Cat, who works 13:00-17:00, and repair. The trio gets 12 January at 15:00, ten days before
   the time that the two agreed on. All three are listed for a new message. Should an agreed time
   outrank placing someone?
4. **A move can leave someone out for a reason that's no longer true.** On the 22nd at 09:00, add
   Cat, with the same hours, and repair, which leaves her unmatched. Then run
   `move ann 2027-01-22T15:00:00Z`. It still prints "everyone they could meet is in a group that
   can't take them", and `outbox` tells her that there's no chat. A repair would now place her, but
   nothing suggests one.
5. **The edges of a day can surprise.** With the hours 22:00-06:00, a move to 03:00 on a date that
   Ann has as `away` is accepted. So is one to 03:00 on the 23rd in a round that ends on the 22nd,
   whose message then says to "agree on another time by 2027-01-22". In Los Angeles, with a round
   that ends on Wednesday the 27th and no chat still to come, a move at 16:05 that day to 16:30 is
   refused because the round "is over".
6. **A move that fails can leave its members with different times.** If bob.txt can't be written,
   the move exits with 1 and names that file. By then ann.txt has the new time, while the history
   has the old one, until the move or a repair is run again.
