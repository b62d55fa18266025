# Notes

## Open questions
None.

## Rules that must always hold
1. A notice is complete only when every listed household has confirmed it or been excused.
2. Each household that has yet to read a notice is on exactly one copy, however often the round is split.
3. Being skipped never counts as having read it. Only a household itself can confirm.
4. A confirmation or a comment that the server has acknowledged is never lost, changed or counted twice.
5. An absent household never holds up its neighbors, and the notice comes back to it.
6. If everyone reads at their usual pace, and the slowest has time to, the notice meets its deadline. It isn't split if one round would do, reckoning a whole typical delay for a household that gets it back.
7. Only organizers and the households that a notice has reached can see it and its comments.
8. A notice keeps the text, the choices, the households and the deadline that it was posted with.
9. Only an organizer posts, excuses, assigns or removes, and an organizer never acts as a household, even one of the same name.
10. No household or organizer, however often it signs in, keeps another out or closes another's connection.
11. Replacing a connection never loses an acknowledged confirmation or comment, and changes nobody's turn.
12. Accepted text comes back byte for byte, also after a restart, except that a blank comment is left out.
13. No choice ever has more households than places, however the round is split, and a household that has yet to answer always has a choice with room.
14. On a notice with choices, each confirmed household has exactly one answer, which only it can change. An excused one has at most one, and an unread one has none.
15. A household learns nothing of its neighbors' answers but the places left, and nothing of a notice's choices before it may read the notice.
16. An answer that the server has acknowledged outlasts a crash, and a refused request changes nothing.
17. Every notice that a household can confirm, or has a mark on, is in its list just once, with its true mark and answer.
18. Listing changes nothing. It never counts as reading a notice, and moves nobody's turn.
19. No token under 16 bytes ever signs in.
20. Once the clock has been right for a minute, no notice is overdue before its deadline, and no household holds one while it's away.
21. A wrong clock never loses or changes a mark, a comment or an answer.

## Other rules
- A notice is planned with the typical delays as they were when it was posted. What's learned meanwhile applies to later notices.
- A reading delay adds up all of a household's turns with that notice, including any time that the server was down, and leaves out the time between turns.
- Nothing is learned from a confirmation that the clock puts before the notice's posting. So a notice that was posted while the clock was ahead teaches nothing until the true time gets there.
- A long silence counts as a reading delay, with no cap. So a new household that takes a month over its first notice may keep the next for two, as far as the deadline allows.
- A household that gets a notice back is planned its whole typical delay again, however long it held it before.
- At the deadline a notice becomes overdue, and stays open until everyone has confirmed it or been excused.
- The server can't tell a slow clock from a fast one that has been put right. So while the clock is behind, an overdue notice may circulate again and a past absence may apply again, which can cost a household a skip.
- A turn that began while the clock was ahead doesn't start again, since a clock that's briefly slow would then cut short every turn. So a silent holder may keep the notice longer by the size of the jump, as far as the deadline allows.
- A household that loses a notice because its absence applies again is counted as skipped.
- Only an organizer excuses a household. An absence never does, however long it is.
- After a split, a household is shown the comments from all copies.
- A household that was skipped may still confirm, if it was ever offered the notice.
- A household may know that a notice exists before it can see it. One that's listed gets `not_offered` and not `missing`, and a gap in the numbers shows that there were others.
- Rule 7 comes before a household's `list`, which leaves out a notice until the household is offered it or excused from it. That includes one posted while the household is away.
- Copies are never joined again, and a household never moves to an older copy. `copies` counts all that were started.
- An absence applies to every incomplete notice and to those posted during it. A new one replaces the last, and confirming doesn't end it.
- An excused household can read the notice, but can't confirm it, comment or choose.
- An answer can be changed, but never taken back. No place is kept for a household that's away or later on the round.
- Picking the choice that a household already has changes nothing, so no fresh report is sent. Nor is one sent for an answer on a notice that's still incomplete.
- Every organizer can see and act on every notice. A resident who is also an organizer needs two different tokens.
- A household is its name. Whoever has its token inherits its history and its notices, and one that's taken out of `HOUSEHOLDS` stays on its notices until it's excused.
- Text that's already saved is shown as it was, even if it would now be blank.
- A blank comment is still refused if it's too long or holds a forbidden character, and then the household isn't confirmed.
- A household and an organizer of the same name have eight connections each. A closed connection no longer counts, and a failed sign-in replaces nothing.
- A replaced connection finishes the request that's being carried out, without a reply, and begins no other. The caller's next read waits for that request.
- A replaced connection that's behind with its reading gets two seconds to catch up, unless eight of that caller's are already doing so. Then it's cut off at once.
- A connection that's refused for its first line, or for a line that's too long, gets up to two seconds to finish sending and reading before it's closed. If 32 are already doing so, it's sent the error and closed at once.
- The message about a short token names the setting and gives the 16. It shows no token and no name, since the two may have been swapped.
- An Internet address gets 30 wrong tokens, and then one every two seconds. A token of 16 bytes or more is always checked and never counted, so nobody is locked out. Local addresses aren't limited.
- A request with a field that it doesn't take is rejected.
- A `choice`, `choices` or `places` that's null is a `bad_request`. So is a `choice` that has a point or an exponent, or doesn't fit in 64 bits, as a notice's number is.
- A `choose` or an `assign` with no `choice` is a `bad_request`. Only `confirm` gets `bad_choice` for that.
- Labels are compared byte for byte, so `出席` and `出席 ` may both be choices.
