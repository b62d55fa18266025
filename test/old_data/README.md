# Data that earlier builds saved

Each folder here is a server's data folder, and is named for what today's build wouldn't write. Its `state.room` is left out, since that's 1.3 MB of zeros which the store sets aside for later writes.

| Folder | Saved by commit | What it holds | Opened by |
|-|-|-|-|
| blank_text | 1985ad5 | A notice for room-000 and room-001, which the first has confirmed with a comment. Its title, body and comment would now count as blank | test/old_blank_text.py |
| no_choices | 29ec77c | A notice from before there were choices, which room-000 holds. Its deadline is in 2099 | test/old_notice_without_choices.py |
| no_posting_time | 09cca75 | A notice for 101 alone, from before posting times were saved | src/scenes/wrong_clock.tests |
