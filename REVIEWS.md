# Reviews

## 2027-01-07, at 1b79439

**No bug found.**

### For the owner to decide
Each was seen in the built server. None is ruled out by SPEC.md, README.md or NOTES.md.

1. **A household's `list` leaves out a notice that hasn't reached it, though the ticket asks for all that are addressed to it.** 101 says that it's away, sato posts for 101, 102 and 103, and 101 sends `back`. Its list is empty until 102 and 103 have had their turns, although the report shows it as skipped once. So this skipped resident still comes home to an empty tablet. It's the open question in NOTES.md: showing the notice would break rule 7.
2. **A new resident can browse the last one's history.** Give 101 a new token and restart. `list` shows each earlier notice with the last resident's answer, and `read` shows the comments. NOTES.md says that a token inherits these, but `list` now makes them easy to find.
3. **One long wait lets a household hold up the next notice, even if the wait was the server's fault.** With `--first-guess 100ms --shortest-turn 200ms`, the server was down for 3 s while 101 held its first notice. 101 confirmed at once after the restart, and then kept the next notice from 102 for 6 s. By the same rule, a week's outage could cost two weeks, as far as the deadline allows.
4. **Any organizer can remove another's incomplete notice, with no undo.** ito removed a notice of sato's that was still circulating, and it left the households' lists.
5. **If the journal is cut short after a crash, the server starts without the lost part.** After 20 confirmed notices and `kill -9`, cutting the journal in half left 9. The only sign was a line in the log about 84 bytes. The store's library takes it for a torn write, and refuses the same cut after a clean stop. README.md doesn't mention backups.
6. **At the limits, a rush makes everyone wait.** With 2,000 notices of 500 households, all answered, one list takes up to 45 ms. When all 500 listed at once it took 17 s, and an organizer's `excuse` waited 14 s. With 50 overdue notices of 500 and every tablet watching, 500 `away` requests at once took 27 s. All were answered.
7. **A notice can still look empty.** One whose title and body are just U+2800 is accepted.

### What was tried
- **Input:** times at the year 10000, leap seconds and offsets; bad choices and labels; control, direction and invisible characters; repeated keys, deep nesting and bad UTF-8; lines at and over the limit; pipelined requests with a half-close; and a line that arrives in two parts around an event.
- **Callers at once:** 12 households and an organizer sent random posts, confirmations, answers, absences, excusals and removals, with turns of about 100 ms and 12 kills. Reports, lists and each watcher's events matched what had been acknowledged.
- **Time:** 12 readers who kept their pace met four deadlines, on 12, 6, 2 and 1 copies. With 50 notices of 500 silent households, all 50 became overdue, and in the three sampled everyone held a copy. Watchers outlasted five silent minutes, and other connections didn't.
- **Strangers:** 300 connections that never signed in, on a server with 256 files, kept nobody out and closed no household's or organizer's connection.
- **Data:** the journal cut short, emptied, changed, deleted, replaced while in use and reached through a link, and a second server on the same folder. Apart from item 5, the server refused to start, answered `unsure` or lost nothing.
- **Size:** a million confirmations, each with an answer and a comment. After a kill the server started in 2 s, in 385 MB, and the list that was checked was right.
- **Not tried:** the limit on wrong tokens, which doesn't apply to local addresses.

## 2027-01-07, second review, at fbb36d0

**No bug found.** This one looked where the review above didn't.

### For the owner to decide
Items 3 and 4 were seen in a simulated run of the real `main`, and the rest in the built server.

1. **A short token can be guessed from the building's own network.** Local addresses have no limit on wrong tokens. With `HOUSEHOLDS=101:4821`, counting up from 0000 over loopback signed in as 101 in 0.3 s, and the guesses weren't logged. The server warns of a short token as it starts, but accepts it.
2. **A household can work out its neighbors' answers when a choice is limited.** With 賛成 (3 places) and 反対 (no limit), 101 read the notice again after each neighbor confirmed with a comment. The new comment said who, and `left` said which choice. Rule 15 allows it, but an organizer might take such a question for a secret ballot.
3. **A clock that's briefly fast leaves a notice `overdue` before its deadline.** 101 was away for a month, and a notice for four was due in a week. The clock went a year ahead for 5 s, and was put right. The notice was left on four copies, and 101 held one although it was still away. Two days later `list` still said `overdue`.
4. **A clock that's briefly slow is learned as a reading delay.** 102 was offered its first notice while the clock was a year behind, and confirmed 5 s after it was put right. Its typical delay became a year, and the next notice began on three copies where one would do. No request resets a delay.
5. **One empty flat can stop all posting.** 103 said that it was away until 9999, and the others confirmed everything. The 51st post got `full`, whose message doesn't say that it's the incomplete notices that are too many. The organizer has to excuse 103 notice by notice, and `households` doesn't show the absence.
6. **An excusal can't be undone.** 103 was excused, came `back`, and got `already_excused` when it tried to confirm with a comment. A mistyped room number would do the same.
7. **A removed notice isn't erased at once.** Its body was still in the data folder after `remove` and a clean stop. The store's documents say that can last a day. README.md says only that it's deleted.
8. **An organizer that's behind with its reading can miss a final report.** Ten notices were completed and then removed from another connection while a watcher wasn't reading. It was never sent their `complete` reports.
9. **128 characters are refused that README.md doesn't name.** They're the private-use U+10FE80 to U+10FEFF. A title of U+10FE80 gets "holds the forbidden character", and one of U+10FE7F is posted.

### What was tried
- **Settings:** Japanese names, two tokens for one household, malformed lists, odd durations, and a household taken out of `HOUSEHOLDS` while it held a notice.
- **Input:** every Unicode character in a comment, eleven ways of writing a time, and requests of the wrong shape.
- **Wrong tokens from the Internet (simulated):** the limit held. Signing in with a good token between guesses didn't reset it, and padding a short token didn't get in.
- **Failing writes:** for 4 s no write could succeed, while a turn and a deadline ran out. Changes got `try_later`, reads went on, and the rounds caught up afterwards without a restart.
- **Stops:** ten kills while the journal was being rewritten lost none of 851 acknowledged comments. Ten stops by SIGTERM or SIGINT, with 2,000 confirmations pipelined, answered and kept them all.
- **Connections:** 300 strangers that sent a byte a second kept nobody out. Six half-closed connections of one household got every reply. 20,000 connections that were reset leaked no files or memory.
- **Floods from one caller:** 2,000 pipelined reports or reads of 1 MB each, 30,000 lists, and 600 absences and returns on 50 notices of 500. All were answered, and another caller waited at most 0.13 s.
- **Watching organizers:** with 1,950 notices of 500 answers each, a confirmation took about 2 ms with none or one watching, and 8 ms with eight. An organizer and a household that stopped reading for 20 s caught up correctly, apart from item 8.
