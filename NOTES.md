# Notes

## Open questions
None.

## Rules that must always hold
1. A notice is complete only when every listed household has confirmed it or been excused.
2. Each household that has yet to read a notice is on exactly one copy, however often the round is split.
3. Only a household itself can confirm. Being skipped never counts as having read a notice, and nor does listing, which changes nothing.
4. A mark, a comment or an answer that the server has acknowledged is never lost or counted twice, even through a crash, a replaced connection or a wrong clock. Marks and comments never change, and an answer does only on request. A refused request changes nothing.
5. An absent household never holds up its neighbors, and the notice comes back to it.
6. If everyone reads at their usual pace, and the slowest has time to, the notice meets its deadline. It isn't split if one round would do, reckoning a whole typical delay for a household that gets it back.
7. Only organizers and the households that a notice has reached can see it, its choices and its comments. A household learns nothing of its neighbors' answers but the places left.
8. A notice keeps the text, the choices, the households and the deadline that it was posted with. Accepted text comes back byte for byte, also after a restart, except that a blank comment is left out.
9. Only an organizer posts, excuses, assigns or removes, and an organizer never acts as a household, even one of the same name.
10. No household or organizer, however often it signs in, keeps another out, closes another's connection or changes anyone's turn.
11. No choice ever has more households than places, however the round is split, and a household that has yet to answer always has a choice with room.
12. On a notice with choices, each confirmed household has exactly one answer, which only it can change. An excused one has at most one, and an unread one has none.
13. Every notice that a household can confirm, or has a mark on, is in its list just once, with its true mark and answer.
14. No token under 16 bytes ever signs in.
15. Once the clock has been right for a minute, no notice is overdue before its deadline, and no household holds one while it's away.

## Other rules
- A notice is planned with the typical delays as they were when it was posted. What's learned meanwhile applies to later notices.
- A reading delay adds up all of a household's turns with that notice, including any time that the server was down. It has no cap, so a new household that takes a month over its first notice may keep the next for two, as far as the deadline allows.
- The server can't tell a slow clock from a fast one that has been put right. So while the clock is behind, an overdue notice may circulate again and a past absence may apply again. A household that loses a notice because its absence applies again is counted as skipped.
- Copies are never joined again, and a household never moves to an older copy, though it's shown the comments from all of them. `copies` counts all that were started.
- An absence applies to every incomplete notice and to those posted during it. A new one replaces the last, and confirming doesn't end it.
- An answer can be changed, but never taken back. No place is kept for a household that's away or later on the round.
- Labels are compared byte for byte, so `出席` and `出席 ` may both be choices.
- Every organizer can see and act on every notice. A resident who is also an organizer needs two different tokens.
- A household that's taken out of `HOUSEHOLDS` stays on its notices until it's excused.
- A replaced connection finishes the request that's being carried out, without a reply, and begins no other.
- A connection that's replaced, or refused for its first line or a line that's too long, gets up to two seconds to catch up before it's closed. It gets none if eight of that caller's replaced connections, or 32 refused ones in all, are already doing so.
- The message about a short token names the setting and gives the 16. It shows no token and no name, since the two may have been swapped.
- An Internet address gets 30 wrong tokens under 16 bytes, and then one every two seconds. A longer token is always checked, so nobody is locked out. Local addresses aren't limited.
- A request gets `bad_request` for a field that it doesn't take, for a null `choice`, `choices` or `places`, and for a `choice` or a notice's number that has a point or an exponent, or doesn't fit in 64 bits. So does a `choose` or an `assign` with no `choice`.
