# Kairanban

A TCP server that passes notices from household to household, like a Japanese circular board. Each hallway tablet is offered the notice in turn, with the neighbors' comments. The server learns how long each household takes, skips those that are absent and circles back to them, and starts extra copies when one round would miss the deadline. A notice may ask a question, with limited places for each choice. The organizer gets the merged comments, the answers and the unread list.

## Running it

    stet build
    export HOUSEHOLDS=101:demo-token-for-room-101,102:demo-token-for-room-102
    export ORGANIZERS=sato:demo-token-for-sato
    tmp/main --listen 127.0.0.1:9000

| Setting | Meaning |
|-|-|
| `HOUSEHOLDS`, `ORGANIZERS` | `name:token` pairs. Make each real token from 16 random bytes, as with `openssl rand -hex 16`. If any is under 16 bytes long, the server exits with code 2, without listening or touching its data. A change takes a restart |
| `DATA` | The folder that everything is saved in, `data` by default |
| `--first-guess 8h` | How long a new household is expected to take |
| `--shortest-turn 12h` | How long a silent household keeps a notice, at the least |

Once this build has saved a notice, one from before posting times were saved refuses to start on that data.

Connections aren't encrypted, so use a network that you trust, or a tunnel. The server takes about two connections for every three files that it may open, so set `ulimit -n` to leave room for eight for each household and organizer.

Try it from a second terminal, in bash:

    call() {
      exec 3<> /dev/tcp/127.0.0.1/9000
      printf '{"op":"sign_in","token":"demo-token-for-%s"}\n%s\n' "$1" "$2" >&3
      head -n 2 <&3 | tail -n 1
    }
    call sato '{"op":"post","title":"断水のお知らせ","body":"No water on Monday.","deadline":"2099-04-01T18:00:00+09:00","households":["101","102"]}'
    call room-101 '{"op":"confirm","notice":1,"comment":"From what time?"}'
    call room-102 '{"op":"read","notice":1}'
    call sato '{"op":"report","notice":1}'

## How a notice travels
- **In turn.** It visits the households in the order that the organizer listed them.
- **Learning.** A household's typical delay is the median time for which it held its last seven notices before it confirmed them. Until it has seven, the first guess counts as one. Nothing is learned from a delay that's longer than the time from the notice's posting to its confirmation, since only a wrong clock can cause that. Other clock errors can still be learned, such as a confirmation that's made while the clock is ahead. So can any delay on a notice that an earlier build saved without its posting time.
- **Skipping.** A household that has said it's away is skipped at once. A silent one is skipped after twice its typical delay, or the shortest turn if that's longer, provided that another on its copy is at home. Either goes to the back of its copy's queue.
- **Splitting.** Whenever the typical delays of those at home on a copy add up to more than the time left, its queue is cut into the fewest runs that fit, and each becomes a copy. So by the deadline, every unread household that's at home has one.
- **A wrong clock.** Within a minute of a fast clock being put right, or of the next start, an incomplete notice whose deadline is still ahead is `circulating` again, and is reported again at that deadline. An absence whose end is still ahead applies again, unless the household has since ended or replaced it. Copies, skips and marks made meanwhile stay, and a household that was offered the notice can still read and confirm it. A turn that began while the clock was ahead runs from that later time, though the round is still split to meet the deadline.

## The protocol
Each message is one line of JSON, in UTF-8. Times are RFC 3339, and the server sends them in UTC. Each request names its `op`, and gets one line that names its `reply`, in order.

| Who | `op` | Fields | `reply` |
|-|-|-|-|
| anyone, first | `sign_in` | `token` | `welcome`: `name`, `role` |
| both | `watch` | | `ok`, and then events |
| household | `inbox` | | `inbox`: the `notices` that it holds, each with `notice`, `title`, `deadline`, `status` |
| household | `list` | | `list`: the `notices` that have reached it, as in `inbox`, each with `my_mark`, `is_holding` and any `my_choice` |
| household | `read` | `notice` | `notice`: `notice`, `title`, `body`, `organizer`, `deadline`, `comments`, and any `choices` and `my_choice` |
| household | `confirm` | `notice`, optionally `comment`, and `choice` if the notice has choices | `ok` |
| household | `choose` | `notice`, `choice` | `ok` |
| household | `away` | `until` | `ok` |
| household | `back` | | `ok` |
| organizer | `post` | `title`, `body`, `deadline`, `households`, and optionally `choices` | `posted`: `notice`, its number |
| organizer | `list` | | `list`: all `notices`, as in `inbox` |
| organizer | `report` | `notice` | `report`: `notice`, `title`, `deadline`, `status`, `copies`, `confirmed`, `excused`, `unread`, `comments`, and any `choices` |
| organizer | `excuse` | `notice`, `household` | `ok` |
| organizer | `assign` | `notice`, `household`, `choice` | `ok` |
| organizer | `remove` | `notice` | `ok`. It's deleted with its comments and answers, complete or not |
| organizer | `households` | | `households`: a list of that name, each with `household`, `typical_seconds`, and `away_until` while it's away |

A `status` is `circulating`, `overdue` or `complete`. A comment has `household`, `at`, `copy_number` and `text`. An entry in `unread` has `household`, `copy_number`, `is_holding`, `skips`, and `away_until` if it's away.

**A household's list** has each notice that it has ever been offered or has been excused from, complete or not, in order of number, until that's removed. One that's addressed to it but hasn't reached it yet is left out, since it may not see that one. `my_mark` is `confirmed`, `excused` or `unread`, `is_holding` says whether the notice is in its `inbox`, and `my_choice` is its own answer, if it has one. It can list while it's away, and listing never counts as reading.

**Choices.** A notice may ask a question, with 2 to 12 `choices`, as in `[{"label":"土曜","places":2},{"label":"日曜"}]`. They're numbered from 1, and never change. A label follows a title's rules, and no two are the same. `places` is from 1 to 500 households, and if every choice has it, they must add up to at least the number of households. A post that breaks these gets a `bad_request` that names `choices`.
- `confirm` needs a `choice`, and records both together. Places go first come, first served, across all copies, also after the deadline. If it's refused, the household is still unread and keeps its turn.
- A household that has confirmed may `choose` again before the deadline, even on a complete notice. That frees its old place, and leaves its confirmation, comment and reading delay as they were.
- An excused household has no answer until an organizer sends `assign`, which may be done at any time, and again to change it. The household stays excused.
- Picking the choice that a household already has never gets `choice_full`.
- In `read` and `offer`, each choice has its `label`, and if it's limited, `places` and `left`. `my_choice` is the household's own answer, if it has one. No new `offer` is sent when `left` changes.
- In `report`, each has its `label`, any `places`, and its `households`, in the order that the notice lists them.

**A limited choice isn't a secret ballot.** A household that reads the notice again after a neighbor confirms can tell from `left` which choice that neighbor took, and from a comment who it was. One limited choice is enough: with 賛成 (3 places) and 反対 (no limit), a `left` that stays the same means 反対. A private question should have no `places` on any of its choices.

**Events** come between replies on a connection that watches, and name their `event`. A household gets `offer`, with the fields of `read`'s reply, for each notice that it holds or comes to hold, and `moved_on` with the `notice` once it doesn't. An organizer gets `report` for each notice that is or becomes overdue, for each that becomes complete, and again when an answer on a complete one is added or changed. Changes close together may share a report. `list` shows those that were completed while nobody watched. A second `watch` on a connection changes nothing. A connection that doesn't watch is closed after five silent minutes.

**Connections.** Each household, and each organizer, may have 8 signed-in connections open. A ninth is welcomed, and that caller's earliest is sent the error `replaced` and closed, within about two seconds. A client that's behind with its reading may be cut off before the error reaches it.

**Errors** are `{"reply":"error","code":…,"message":…}`.

| `code` | Meaning |
|-|-|
| `not_signed_in`, `too_long` | A bad first line or token, or a line over 128 KB (1 KB for the first). The connection closes |
| `replaced` | A newer connection has taken this one's place, and this one closes. It can come at any time, and isn't a request's reply |
| `bad_request`, `forbidden` | It isn't a valid request, or it's for the other role |
| `missing` | There's no such notice, or it isn't for this household |
| `not_offered` | The notice hasn't reached this household yet |
| `already_confirmed`, `already_excused` | The household has its mark, which is final |
| `not_confirmed`, `not_excused` | `choose` is only for a household that has confirmed, and `assign` for one that's excused |
| `unknown_household`, `not_listed` | The household isn't in `HOUSEHOLDS`, or isn't on this notice |
| `bad_choice`, `choice_full` | The notice has no such choice or needs one, or the choice has no places left |
| `past` | The time has passed |
| `full` | There are too many notices. The message gives each limit that has been reached: `50` `incomplete` notices, or `2000` in all |
| `try_later`, `unsure` | Nothing was done, or the change may or may not have been saved |

If several apply to an answer, it gets the first in its row:

| `op` | Refusals |
|-|-|
| `confirm` | `missing`, `not_offered`, `already_confirmed`, `already_excused`, `bad_choice`, `choice_full` |
| `choose` | `missing`, `not_offered`, `already_excused`, `not_confirmed`, `bad_choice`, `past`, `choice_full` |
| `assign` | `missing`, `not_listed`, `not_excused`, `bad_choice`, `choice_full` |

A change is answered only once it's on disk. After `unsure`, `replaced` or no reply, it's safe to send any request again except `post`, for which the same organizer should check `list` first. Each household's or organizer's requests are carried out one at a time, across all of its connections, so a read waits for a change that it sent earlier.

**Text.** A title, body or comment is kept and shown exactly as it was sent. It can't hold a control character, a line or paragraph separator, or a mark that changes the direction of text, except that a body or a comment may have tabs, line feeds, and a carriage return directly before a line feed. A title or a body can't be blank, and a blank comment counts as no comment. A refusal is a `bad_request` that names the field and the first of these that applies: it's too long (with the limit), it holds a forbidden character (the first, as in `U+001B`), or it's `blank`.

Text is blank if it has nothing but white space and these: U+00AD, U+034F, U+115F, U+1160, U+200B to U+200D, U+2060 to U+2064, U+3164, U+FE00 to U+FE0F, U+FEFF, U+FFA0 and U+E0100 to U+E01EF. They're accepted beside visible text. Other characters that look empty aren't caught.

**Limits.** The server keeps 2,000 notices, of which 50 may be incomplete. A household that's away for long keeps its notices incomplete until it's excused from them, and `households` shows who's away. A notice lists up to 500 households. A title takes up to 300 bytes, a body 16,000, a comment 1,000 and a label 100.

## What's proved, and what's tested
These are proved of a notice's round (src/round.stet and src/folder.stet), whatever is done to it:
- It's complete exactly when every listed household has confirmed it or been excused.
- Each listed household either has one mark or is on exactly one copy, and nobody else has either.
- Only confirming marks a household as having read it, and only that household. Skips, absences and splits change no mark, and no mark is ever changed or lost.
- No copy is held by a household that the round has down as away, or lies idle while it has one down as at home.

These are proved of a notice's answers (src/sheet.stet and src/state/answers.stet), after any run of changes:
- Each answer is one of the notice's choices, and no choice has more households than places.
- A listed household that has yet to answer always has a choice with room.
- If a notice has choices, a confirmed household has exactly one answer, an excused one at most one, and an unread one none.

These are proved of every change that a request or a timer makes (src/state/rules.stet and src/state/authors.stet). They're also checked as it runs, and a change that broke one wouldn't be saved:
- Until a notice is removed, it keeps its text, its choices, its households, its deadline, its marks and its comments, and a household that has an answer goes on having one.
- Only a household itself adds its confirmation or its comment, or changes its saved reading delays and absence, which new notices are planned from. An organizer of the same name can't.
- Only a confirmed household itself gives or changes its answer, and only an organizer does so for an excused one.
- Only an organizer posts, excuses or removes.

These are proved of a wrong clock (src/state/absences.stet and src/state/changes.stet):
- The step that recovers from one leaves no notice overdue before its deadline, and none held by a household that's away. It changes no mark, comment, answer or reading delay. That it runs within a minute, and that it also restores the absences of those who hold no copy, are only tested.
- If a notice has its posting time, confirming it never teaches a delay that's longer than the time since then, or than a millisecond if that's longer. That new notices have that time, and that every other delay is learned, are only tested.

These are proved of requests and their replies (src/requests.stet and src/views.stet):
- A household that has been offered a notice, and has no mark, isn't refused when it confirms it, provided that it picks a choice with room, or none if there are no choices. Its confirmation is recorded, with its comment unless that's blank. No other request counts as a confirmation. Saving it may still fail.
- `choose` is accepted exactly when the household has confirmed, the deadline is still ahead, and the choice has room or is already its own. `assign` is accepted exactly when the household is excused, and the choice has room or is already its own. Neither changes anything but answers.
- The answer that was sent is the one recorded, and every other stays as it was until its notice is removed.
- A report has each listed household just once, as confirmed, excused or unread. It lists as confirmed exactly those that did confirm, and says `complete` exactly when it shows nobody as unread. Each choice in it has just the listed households that picked it.
- A household's list has exactly the notices that it has been offered or has a mark on, and so all that it can confirm. Each is there just once, in order of number, with its true mark and answer.
- A `list` saves no change, so it marks nobody and moves nobody's turn.
- A household can't read a report or the typical delays, and an organizer can't read an inbox or a household's view of a notice.

These are proved of every reply, refusal and event that a household is sent (src/privacy.stet):
- Until it has been offered a notice or excused from it, it learns nothing of the title, body, organizer, comments, choices or answers. It can tell that the notice exists. That the deadline and the notice's progress stay hidden is only tested.
- After that, it learns nothing of its neighbors' answers but the places left in the limited choices.

This is proved of signing in (src/roster.stet): no token under 16 bytes is accepted. That the server refuses to start with one is only tested.

This is proved of the list of signed-in connections (src/sessions.stet): it has at most 8 for each caller. A sign-in is always added, and takes off only that caller's earliest, and only if it had 8. Taking off a connection that has closed leaves all the others.

**Where the proofs stop.** Those of requests begin with a caller and a decoded request, and end with a reply that has yet to be encoded. Those of a report cover only making it, and not picking the notice or sending it. "Offered" means that the round has the household down as offered now. Nothing checks what the timing of a reply gives away. The proofs cover calls that don't panic, and trust the store's library to keep rows and indexes as it says, and to change none in its own upkeep.

The rest is only tested:
- That a token gives the right caller, that each role is let through to its own requests, and that a connection passes on that caller's requests and sends their replies and events.
- That a connection is on that list from its sign-in until it ends, and that one which was replaced is told and closed, and finishes a change that it had begun.
- That a household is down as offered only once it has held a copy, and stays so after a skip, an absence or a split. So it's only tested that a skipped household still has the notice in its list, and can read and confirm it.
- That a report is of the right notice, and shows as excused just those that were. That a report, a `read` and an `offer` show all of the saved comments.
- When skips, returns and splits happen, that readers who keep their pace meet the deadline, and the learning of delays.
- That an absence reaches every incomplete notice and outlasts a confirmation, that a notice has a household down as away only if it said so, the `away_until` in `households`, the limits on notices, text and wrong tokens, and which limits `full` names.
- Which text is blank or forbidden, what a refusal of it says, and that accepted text comes back byte for byte.
- The limits on choices and labels, which refusal comes first, that a refused `confirm` saves nothing, and the `left` and `my_choice` in `read` and `offer`.
- The `title`, `deadline`, `status` and `is_holding` in a household's list, and what's in an organizer's.
- That `post`, `excuse`, `remove`, `away` and `back` do what was asked, that a read which should be answered is, the rest of what replies say, and when events are sent.
- That acknowledged changes survive a crash, and that a caller's requests are carried out one at a time.

src/views.tests plays random steps on several notices, and compares what everyone is shown with a plain record. src/main.tests sets the clock ahead and behind at random, and starts the server on the data in test/old_data/no_posting_time. test/largest_rounds.py runs the built server at its limits, and checks that a change costs time in proportion to its households. test/largest_sheet.py has 500 households race for the places of 12 choices. test/largest_list.py has a household list 2,000 notices. test/crowding.py has one household sign in thousands of times, and be refused hundreds, on a server that may open 1,024 files. test/old_blank_text.py and test/old_notice_without_choices.py start it on data that earlier builds saved.
