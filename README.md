# Kairanban

Residents of a Japanese apartment building are used to a *kairanban*, a folder of notices that each household reads, marks and passes to the next. This program is a TCP server that does that job for their hallway tablets.

An organizer posts a notice with a deadline, and the server offers it to each household in turn, with the earlier neighbors' comments. It learns how long each household takes, skips those that are absent and circles back to them, and starts extra copies when one round would miss the deadline. A notice may also ask a question, with limited places for each choice. The organizer gets the merged comments, the answers and a list of who hasn't read it.

## Trying it
Build the server, and start it with two households and an organizer. It saves everything in a new folder named `data`.

    stet build
    export HOUSEHOLDS=101:demo-token-for-room-101,102:demo-token-for-room-102
    export ORGANIZERS=sato:demo-token-for-sato
    tmp/main --listen 127.0.0.1:9000

In a second terminal that runs bash, define this function. It signs in, sends one request and prints the reply.

    call() {
      exec 3<> /dev/tcp/127.0.0.1/9000
      printf '{"op":"sign_in","token":"demo-token-for-%s"}\n%s\n' "$1" "$2" >&3
      head -n 2 <&3 | tail -n 1
    }

Now the organizer posts a notice, 101 confirms it with a comment, 102 reads it, and the organizer asks how far it has got. Each reply is shown as a comment below its request. Your `at` times will differ.

    call sato '{"op":"post","title":"断水のお知らせ","body":"No water on Monday.","deadline":"2099-04-01T18:00:00+09:00","households":["101","102"]}'
    # {"reply":"posted","notice":1}

    call room-101 '{"op":"confirm","notice":1,"comment":"From what time?"}'
    # {"reply":"ok"}

    call room-102 '{"op":"read","notice":1}'
    # {"reply":"notice","notice":1,"title":"断水のお知らせ","body":"No water on Monday.","organizer":"sato","deadline":"2099-04-01T09:00:00.000Z","comments":[{"household":"101","at":"2027-01-07T18:07:53.051Z","copy_number":1,"text":"From what time?"}]}

    call sato '{"op":"report","notice":1}'
    # {"reply":"report","notice":1,"title":"断水のお知らせ","deadline":"2099-04-01T09:00:00.000Z","status":"circulating","copies":1,"confirmed":["101"],"excused":[],"unread":[{"household":"102","copy_number":1,"is_holding":true,"skips":0}],"comments":[{"household":"101","at":"2027-01-07T18:07:53.051Z","copy_number":1,"text":"From what time?"}]}

## Running it for a building

| Setting | Meaning |
|-|-|
| `HOUSEHOLDS`, `ORGANIZERS` | These list the callers, as `name:token` pairs. A change takes a restart. |
| `DATA` | This is the folder that everything is saved in, which is `data` by default. |
| `DATA_THERE` | Set this to `1` after the first start. The server then refuses to start if its data is missing, where otherwise it would start empty. |
| `BACKUP_SENT` | This is the folder where Stet's backup tool, which `stet deploy backup` writes, leaves a receipt for each backup that it sends. The server logs a warning if it knows of no recent backup, unless you set this to `none`. Setting it doesn't make a backup. |
| `--first-guess 8h` | This is how long a new household is expected to take. |
| `--shortest-turn 12h` | This is how long a silent household keeps a notice, at the least. |

- **Back up the data folder.** One way is to stop the server and copy the folder. If the journal in it is cut short after a crash, the server starts without the changes at its end, and the only sign is a line in the log.
- **Make each token random as well as long,** as with `openssl rand -hex 16`. Guesses of 16 bytes or more aren't limited, so a predictable token can be guessed. If any token is under 16 bytes, the server exits with code 2, without listening or touching its data.
- **Give a new resident a new household name.** With the old name and a new token, they can list and read the last resident's notices.
- **Removing a notice doesn't erase it at once.** Its text can stay in the data folder for a day. A watching organizer that's behind may never get its last report.
- **Use a network that you trust, or a tunnel,** since connections aren't encrypted.
- **Allow enough open files.** The server takes about two connections for every three files that it may open, so set `ulimit -n` to leave room for eight for each household and organizer.
- **Don't go back to a build from before posting times were saved.** It refuses to start on data in which this one has saved a notice.

## How a notice travels
- **In turn.** It visits the households in the order that the organizer listed them.
- **Learning.** A household's typical delay is the median time for which it held its last seven notices before it confirmed them. Until it has seven, the first guess counts as one. Nothing is learned from a delay that's longer than the time from the notice's posting to its confirmation, since only a wrong clock can cause that. Other clock errors can still be learned, such as a confirmation that's made while the clock is ahead. So can any delay on a notice that an earlier build saved without its posting time.
- **Skipping.** A household that has said it's away is skipped at once. A silent one is skipped after twice its typical delay, or the shortest turn if that's longer, provided that another on its copy is at home. Either goes to the back of its copy's queue, and may still read and confirm the notice if it was ever offered it.
- **Splitting.** Whenever the typical delays of those at home on a copy add up to more than the time left, its queue is cut into the fewest runs that fit, and each becomes a copy. So by the deadline, every unread household that's at home has one.
- **Excusing.** An organizer can excuse a household, which may then read the notice but can't confirm it, comment or choose. An absence never excuses one, however long it is.
- **The deadline.** A notice that's incomplete at its deadline becomes `overdue`, and stays open until everyone has confirmed it or been excused.
- **A wrong clock.** Within a minute of a fast clock being put right, or of the next start, an incomplete notice whose deadline is still ahead is `circulating` again, and is reported again at that deadline. An absence whose end is still ahead applies again, unless the household has since ended or replaced it. Copies, skips and marks made meanwhile stay, and a household that was offered the notice can still read and confirm it. A turn that began while the clock was ahead doesn't start again, so a silent holder may keep the notice longer by the size of the jump. The round is still split to meet the deadline.

## The protocol
Each message is one line of JSON, in UTF-8. Times are RFC 3339, and the server sends them in UTC. Each request names its `op`, and gets one line that names its `reply`, in order.

| Who | `op` | Fields | `reply` |
|-|-|-|-|
| anyone, first | `sign_in` | `token` | `welcome`: `name`, `role` |
| both | `watch` | | `ok`, and then events |
| household | `inbox` | | `inbox`: the `notices` that it holds, each with `notice`, `title`, `deadline`, `status` |
| household | `list` | | `list`: the `notices` that have reached it, as in `inbox`, each with `my_mark`, `is_holding` and any `my_choice` |
| household | `read` | `notice` | `notice`: `notice`, `title`, `body`, `organizer`, `deadline`, `comments`, and any `choices` and `my_choice` |
| household | `confirm` | `notice`, optionally `comment`, and `choice` if the notice has choices | `ok` |
| household | `choose` | `notice`, `choice` | `ok` |
| household | `away` | `until` | `ok` |
| household | `back` | | `ok` |
| organizer | `post` | `title`, `body`, `deadline`, `households`, and optionally `choices` | `posted`: `notice`, its number |
| organizer | `list` | | `list`: all `notices`, as in `inbox` |
| organizer | `report` | `notice` | `report`: `notice`, `title`, `deadline`, `status`, `copies`, `confirmed`, `excused`, `unread`, `comments`, and any `choices` |
| organizer | `excuse` | `notice`, `household` | `ok` |
| organizer | `assign` | `notice`, `household`, `choice` | `ok` |
| organizer | `remove` | `notice` | `ok`. It's deleted with its comments and answers, complete or not |
| organizer | `households` | | `households`: a list of that name, each with `household`, `typical_seconds`, and `away_until` while it's away |

A `status` is `circulating`, `overdue` or `complete`. A comment has `household`, `at`, `copy_number` and `text`. An entry in `unread` has `household`, `copy_number`, `is_holding`, `skips`, and `away_until` if it's away.

**A household's list** has each notice that it has ever been offered or has been excused from, complete or not, in order of number, until that's removed. One that's addressed to it but hasn't reached it yet is left out, since it may not see that one. `my_mark` is `confirmed`, `excused` or `unread`, `is_holding` says whether the notice is in its `inbox`, and `my_choice` is its own answer, if it has one. It can list while it's away, and listing never counts as reading.

**Choices.** A notice may ask a question, with 2 to 12 `choices`, as in `[{"label":"土曜","places":2},{"label":"日曜"}]`. They're numbered from 1, and never change. A label follows a title's rules, and no two are the same. `places` is from 1 to 500 households, and if every choice has it, they must add up to at least the number of households. A post that breaks these gets a `bad_request` that names `choices`.
- `confirm` needs a `choice`, and records both together. Places go first come, first served, across all copies, also after the deadline. If it's refused, the household is still unread and keeps its turn.
- A household that has confirmed may `choose` again before the deadline, even on a complete notice. That frees its old place, and leaves its confirmation, comment and reading delay as they were.
- An excused household has no answer until an organizer sends `assign`, which may be done at any time, and again to change it. The household stays excused.
- Picking the choice that a household already has never gets `choice_full`.
- In `read` and `offer`, each choice has its `label`, and if it's limited, `places` and `left`. `my_choice` is the household's own answer, if it has one. No new `offer` is sent when `left` changes.
- In `report`, each has its `label`, any `places`, and its `households`, in the order that the notice lists them.

**A limited choice isn't a secret ballot.** A household that reads the notice again after a neighbor confirms can tell from `left` which choice that neighbor took, and from a comment who it was. One limited choice is enough: with 賛成 (3 places) and 反対 (no limit), a `left` that stays the same means 反対. A private question should have no `places` on any of its choices.

**Events** come between replies on a connection that watches, and name their `event`. A household gets `offer`, with the fields of `read`'s reply, for each notice that it holds or comes to hold, and `moved_on` with the `notice` once it doesn't. An organizer gets `report` for each notice that is or becomes overdue, for each that becomes complete, and again when an answer on a complete one is added or changed. Changes close together may share a report. `list` shows those that were completed while nobody watched. A second `watch` on a connection changes nothing. A connection that doesn't watch is closed after five silent minutes.

**Connections.** Each household, and each organizer, may have 8 signed-in connections open. A ninth is welcomed, and that caller's earliest is sent the error `replaced` and closed, within about two seconds. A client that's behind with its reading may be cut off before the error reaches it.

**Errors** are `{"reply":"error","code":…,"message":…}`.

| `code` | Meaning |
|-|-|
| `not_signed_in`, `too_long` | A bad first line or token, or a line over 128 KB (1 KB for the first). The connection closes |
| `replaced` | A newer connection has taken this one's place, and this one closes. It can come at any time, and isn't a request's reply |
| `bad_request`, `forbidden` | It isn't a valid request, or it's for the other role |
| `missing` | There's no such notice, or it isn't for this household |
| `not_offered` | The notice hasn't reached this household yet |
| `already_confirmed`, `already_excused` | The household has its mark, which is final |
| `not_confirmed`, `not_excused` | `choose` is only for a household that has confirmed, and `assign` for one that's excused |
| `unknown_household`, `not_listed` | The household isn't in `HOUSEHOLDS`, or isn't on this notice |
| `bad_choice`, `choice_full` | The notice has no such choice or needs one, or the choice has no places left |
| `past` | The time has passed |
| `full` | There are too many notices. The message gives each limit that has been reached: `50` `incomplete` notices, or `2000` in all |
| `try_later`, `unsure` | Nothing was done, or the change may or may not have been saved |

If several apply to an answer, it gets the first in its row:

| `op` | Refusals |
|-|-|
| `confirm` | `missing`, `not_offered`, `already_confirmed`, `already_excused`, `bad_choice`, `choice_full` |
| `choose` | `missing`, `not_offered`, `already_excused`, `not_confirmed`, `bad_choice`, `past`, `choice_full` |
| `assign` | `missing`, `not_listed`, `not_excused`, `bad_choice`, `choice_full` |

A change is answered only once it's on disk. After `unsure`, `replaced` or no reply, it's safe to send any request again except `post`, for which the same organizer should check `list` first. Each household's or organizer's requests are carried out one at a time, across all of its connections, so a read waits for a change that it sent earlier.

**Text.** A title, body or comment is kept and shown exactly as it was sent. It can't hold a control character, a line or paragraph separator, or a mark that changes the direction of text, except that a body or a comment may have tabs, line feeds, and a carriage return directly before a line feed. The private-use characters U+10FE80 to U+10FEFF are refused too. A title or a body can't be blank, and a blank comment counts as no comment. A refusal is a `bad_request` that names the field and the first of these that applies: it's too long (with the limit), it holds a forbidden character (the first, as in `U+001B`), or it's `blank`.

Text is blank if it has nothing but white space and these: U+00AD, U+034F, U+115F, U+1160, U+200B to U+200D, U+2060 to U+2064, U+3164, U+FE00 to U+FE0F, U+FEFF, U+FFA0 and U+E0100 to U+E01EF. They're accepted beside visible text. Other characters that look empty aren't caught.

**Limits.** The server keeps 2,000 notices, of which 50 may be incomplete. A household that's away for long keeps its notices incomplete until it's excused from them, and `households` shows who's away. A notice lists up to 500 households. A title takes up to 300 bytes, a body 16,000, a comment 1,000 and a label 100.

## What's proved, and what's only tested
`stet prove --thorough` checks the proofs, which hold for every input. `stet test --thorough --scripts` runs the tests, which try many inputs but not all.

### The three promises
SPEC.md makes three promises, and each is proved for anything that can be done to a notice.

1. **A notice is complete only when every listed household has confirmed it or been excused.** A report says `complete` exactly when it shows nobody as unread. That it shows the right households as excused, and that the `status` in a list agrees, are only tested.
2. **Splitting a round puts each remaining household on exactly one copy.** Every listed household either has one mark or waits on one copy, and a report shows it just once. When a round is split, and that this meets the deadline, are only tested.
3. **Being skipped never counts as having read it.** Only a household's own `confirm` marks it as having read a notice. Skips, absences, splits and lists change no mark.

### What else is proved
**What's recorded stays, and can't be forged.** Until a notice is removed, it keeps its text, choices, households, deadline, marks and comments, and a household that has an answer goes on having one. Only a household itself comments, or changes its saved absence and its learned delays. Only an organizer posts, excuses or removes. A confirmed household's answer is its own to change, and an excused one's is an organizer's. These rules are also checked before each change is saved. That an acknowledged change survives a crash is only tested.

**A household can have its turn.** One that a round has down as away holds no copy, and no copy lies idle while one of its households is down as at home. A household that has been offered a notice and has no mark isn't refused when it confirms, provided that it picks a choice with room if there are choices, and none otherwise. Its comment is recorded unless it's blank. That the rounds have the right households down as away and as offered, even after a skip or a split, is only tested.

**Answers fit their places.** No choice has more households than places, and a household that has yet to answer always has a choice with room. If there are choices, each confirmed household has exactly one answer, and an unread one has none. `choose` and `assign` are accepted just when the protocol says, record the answer that was sent, and change nothing else. Which refusal comes first is only tested, and so are the `left` and `my_choice` in `read` and `offer`.

**Reports and lists are true.** A report lists as confirmed exactly the households that did confirm, and under each choice exactly those that picked it. A household's list has exactly the notices that it has been offered or has a mark on, in order, each with its true mark and answer. Their other fields, including the comments, are only tested, and so is that a report is of the right notice.

**Secrets are kept.** Until a household has been offered a notice or excused from it, no reply or event tells it anything of the title, body, organizer, comments, choices or answers. It can tell that the notice exists. After that, it learns nothing of its neighbors' answers but the places left. A household can't read a report or the typical delays. That the deadline and the notice's progress stay hidden is only tested, and nothing checks what a reply's timing gives away.

**A wrong clock does limited harm.** Recovery leaves no notice overdue before its deadline, and none held by a household that's away. It changes no mark, comment, answer or learned delay. If a notice has its posting time, it never teaches a delay that's longer than it has been posted, or than a millisecond if that's longer. It's only tested that new notices have that time, that recovery runs within a minute, and that it restores the absences of those who hold no copy.

**Signing in is limited.** No token under 16 bytes is accepted. The list of signed-in connections has at most 8 for each caller, and a sign-in takes off only that caller's earliest, and only if it had 8. That a token gives the right caller, and that a replaced connection is really closed, are only tested.

### Where the proofs stop
The proofs of a request begin once it has been decoded and its caller is known, and end before its reply is encoded. A change that's proved to be accepted may still fail to be saved. The proofs cover calls that don't panic, and they trust the store's library to keep rows and indexes as it says.

Everything else is only tested. That includes the connections, when skips and events happen, how delays are learned, and the limits on text and notices. It also includes that each role is let through to its own requests, that a read which should be answered is, and that `post`, `excuse`, `remove`, `away` and `back` do what was asked.

## Finding your way in the code

| To see | Read |
|-|-|
| How a connection is served and closed | src/talk.stet, src/sessions.stet and src/closing.stet |
| What each request does and shows | src/requests.stet and src/views.stet, with the proofs of secrecy in src/privacy.stet |
| What's saved, and the rules for changing it | src/state.stet and src/state/ |
| How a notice goes round | src/round.stet, src/folder.stet and src/plan.stet |
| Tests of the whole server, on a simulated network, disk and clock | src/scenes/, and src/main.tests for its settings |
| Random steps that are compared with a plain record | src/round.tests and src/views.tests |
| Tests of the built server at its limits, and on data from earlier builds | test/ |

NOTES.md has the rules that must always hold, and some finer points that this page leaves out.
