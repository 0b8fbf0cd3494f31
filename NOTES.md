# Notes

## Open questions about the spec
- **Can a round have more than one trio?** The spec asks for one when the number is odd. Hours and
  exclusions can split an even roster into two odd parts, so a further trio is made whenever it
  saves someone from sitting out, and never otherwise.
- **Are teammates strangers?** They work together, so no. Being on one team weighs as much as a chat
  eight weeks ago. It's a preference, and teammates still meet rather than sit out.
- **Has a group met if nobody took its attendance?** No. It's only avoided when an equally good
  partner is free.
- **Who may see why someone is unmatched?** The office manager, who keeps the exclusions anyway. A
  reason can say that exclusions were the cause, but never names the other person.

## Rules that must always hold
1. Every available person is in exactly one group, or on the unmatched list with a true reason.
2. Two people with an exclusion are never put together, even in a trio, whichever of them asked.
3. A missed meeting doesn't count as having met, and nor does a trio for the one who didn't come.
4. No invitation reveals an exclusion.
5. Nobody is invited to a time outside their working hours, or on a day when they're away.
6. When someone drops out, a pair that can still meet is never separated.
7. A crash, or two commands at once, never damages or loses the history.
