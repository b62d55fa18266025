# Reviews

## 2027-01-07, at 1b79439

**No bug found.**

### For the owner to decide
Each was seen in the built server. None is ruled out by SPEC.md, README.md or NOTES.md.

1. **A household's `list` leaves out a notice that hasn't reached it, though the ticket asks for all that are addressed to it.** 101 says that it's away, sato posts for 101, 102 and 103, and 101 sends `back`. Its list is empty until 102 and 103 have had their turns, although the report shows it as skipped once. So this skipped resident still comes home to an empty tablet. It's the open question in NOTES.md: showing the notice would break rule 7.
2. **A new resident can browse the last one's history.** Give 101 a new token and restart. `list` shows each earlier notice with the last resident's answer, and `read` shows the comments. NOTES.md says that a token inherits these, but `list` now makes them easy to find.
3. **One long wait lets a household hold up the next notice, even if the wait was the server's fault.** With `--first-guess 100ms --shortest-turn 200ms`, the server was down for 3 s while 101 held its first notice. 101 confirmed at once after the restart, and then kept the next notice from 102 for 6 s. By the same rule, a week's outage could cost two weeks, as far as the deadline allows.
4. **Any organizer can remove another's incomplete notice, with no undo.** ito removed a notice of sato's that was still circulating, and it left the households' lists.
5. **If the journal is cut short after a crash, the server starts without the lost part.** After 20 confirmed notices and `kill -9`, cutting the journal in half left 9. The only sign was a line in the log about 84 bytes. The store's library takes it for a torn write, and refuses the same cut after a clean stop. README.md doesn't mention backups.
6. **At the limits, a rush makes everyone wait.** With 2,000 notices of 500 households, all answered, one list takes up to 45 ms. When all 500 listed at once it took 17 s, and an organizer's `excuse` waited 14 s. With 50 overdue notices of 500 and every tablet watching, 500 `away` requests at once took 27 s. All were answered.
7. **A notice can still look empty.** One whose title and body are just U+2800 is accepted.

### What was tried
- **Input:** times at the year 10000, leap seconds and offsets; bad choices and labels; control, direction and invisible characters; repeated keys, deep nesting and bad UTF-8; lines at and over the limit; pipelined requests with a half-close; and a line that arrives in two parts around an event.
- **Callers at once:** 12 households and an organizer sent random posts, confirmations, answers, absences, excusals and removals, with turns of about 100 ms and 12 kills. Reports, lists and each watcher's events matched what had been acknowledged.
- **Time:** 12 readers who kept their pace met four deadlines, on 12, 6, 2 and 1 copies. With 50 notices of 500 silent households, all 50 became overdue, and in the three sampled everyone held a copy. Watchers outlasted five silent minutes, and other connections didn't.
- **Strangers:** 300 connections that never signed in, on a server with 256 files, kept nobody out and closed no household's or organizer's connection.
- **Data:** the journal cut short, emptied, changed, deleted, replaced while in use and reached through a link, and a second server on the same folder. Apart from item 5, the server refused to start, answered `unsure` or lost nothing.
- **Size:** a million confirmations, each with an answer and a comment. After a kill the server started in 2 s, in 385 MB, and the list that was checked was right.
- **Not tried:** the limit on wrong tokens, which doesn't apply to local addresses.
