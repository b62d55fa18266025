// Notices that ask a question.
import tasks
import server/scenarios { power_loss, start, wait }
import ./helpers {
  any_choices, ask, assign, choices_labeled, choose, column, confirm, confirmed_in, directory,
  events, excuse, first_four, go_away, holders, inbox_line, is_error, is_offer, is_refusal,
  listed_notices, namesake, ok, post, post_attendance, post_line, read_line, report, send, sign_in,
  status, watch, with_server,
}

with scenarios

const cleaning =
  `[{'label':'土曜午前','places':1},{'label':'土曜午後','places':1},{'label':'日曜','places':2}]`

fn post_cleaning(time_allowed: Duration = 168h) {
  post(first_four, time_allowed, choices: cleaning)
}

fn has_answer(household: Str, choice: Int) -> Bool {
  ask(household, read_line).ends_with("'my_choice':{choice}}")
}

fn places_left(household: Str) -> List<Text> {
  column(ask(household, read_line), "choices", "left")
}

// The report's households for each choice, as in "[101] [] [102,104]".
fn tally() -> Text { column(report(), "choices", "households").join(" ") }

// ## Posting

test "a notice's choices are in what's read, offered and reported, also after a restart" {
  with_server(() => {
    post(first_four, 168h, choices: `[{'label':' 出席 ','places':3},{'label':'欠席'}]`)
    power_loss()
    start([])

    shown = `'comments':[],'choices':[{'label':' 出席 ','places':3,'left':3},{'label':'欠席'}]}`
    expect ask("101", read_line).ends_with(shown)
    expect watch("101") is [offer] and offer.ends_with(shown)
    expect report().ends_with(
      `'choices':[{'label':' 出席 ','places':3,'households':[]},{'label':'欠席','households':[]}]}`
    )
  })
}

test "a post with bad choices is refused, and adds nothing" {
  with_server(() => {
    for choices in [
      "[]",
      any_choices(1),
      any_choices(13),
      choices_labeled(["出席", "出席"]),
      choices_labeled(["a", `\u200b`]),
      choices_labeled(["a", "x".repeat(101)]),
      `[{'label':'a','places':0},{'label':'b'}]`,
      `[{'label':'a','places':501},{'label':'b'}]`,
      `[{'label':'a','places':1.5},{'label':'b'}]`,
      `[{'label':'a','places':null},{'label':'b'}]`,
      `[{'label':'a','left':1},{'label':'b'}]`,
      `[{'places':4},{'label':'b'}]`,
      `[{'label':'a','places':1},{'label':'b','places':1},{'label':'c','places':1}]`,
      `['a','b']`,
      "null",
    ] {
      expect is_refusal(ask("sato", post_line(first_four, 168h, choices: choices)), `'choices`, "")
    }

    expect listed_notices().is_empty()
    for choices in [
      `[{'label':'a','places':1},{'label':'b','places':1},{'label':'c'}]`,
      `[{'label':'a','places':500},{'label':'b','places':500}]`,
      cleaning,
      any_choices(12),
      choices_labeled(["a", "x".repeat(100)]),
    ] {
      post(first_four, 168h, choices: choices)
    }
  })
}

test "a label is refused for its first fault, as a title is" {
  with_server(() => {
    for (label, reason) in [
      ("", "blank"),
      (`\u3000\u200b`, "blank"),
      (`\t`, "U+0009"),
      (`a\nb`, "U+000A"),
      (`a\u202eb`, "U+202E"),
      (`\u001b` + "断".repeat(33) + "x", "100 bytes"),
    ] {
      line = post_line(first_four, 168h, choices: choices_labeled(["a", label]))
      expect is_refusal(ask("sato", line), "choices[1].label", reason)
    }
  })
}

// ## Confirming

test "a confirmation takes a place, and one that's refused leaves the household its turn" {
  with_server(() => {
    post_cleaning()
    expect watch("102").is_empty()
    expect places_left("101") == ["1", "1", "2"] and not ask("101", read_line).contains("my_choice")
    expect confirm("101", "", choice: 1) == ok
    expect events("102") is [offer] and column(offer, "choices", "left") == ["0", "1", "2"]

    before = (report(), directory())
    expect is_error(confirm("102", "朝で", choice: 1), "choice_full")
    expect is_error(confirm("102"), "bad_choice")
      and is_error(confirm("102", choice: 4), "bad_choice")
    expect is_error(confirm("102", choice: 0), "bad_request")
    expect (report(), directory()) == before and events("102").is_empty()
    expect column(report(), "unread", "is_holding") == ["true", "false", "false"]
    expect holders() == ["102"] and report().contains(`'comments':[]`)

    expect is_error(confirm("103", choice: 9), "not_offered")
    expect confirm("102", choice: 3) == ok and confirm("103", choice: 2) == ok
    expect confirm("104", choice: 3) == ok
    expect status() == "complete" and tally() == "[101] [103] [102,104]"
  })
}

test "a choice has to be a whole number of at least 1, though a comment may be null" {
  with_server(() => {
    post_cleaning()
    for choice in ["0", "-1", "1.5", "'1'", "true", "null", "[1]"] {
      line = "\{'op':'confirm','notice':1,'choice':{choice}}"
      expect is_refusal(ask("101", line), "choice", "")
    }

    expect is_error(confirm("101", choice: Int.max_value()), "bad_choice")
    expect ask("101", `{'op':'confirm','notice':1,'choice':1,'comment':null}`) == ok
    expect is_error(confirm("101", choice: 9), "already_confirmed")
  })
}

test "labels may differ by a space, and a choice has no point or exponent, and fits in 64 bits" {
  with_server(() => {
    post(first_four, choices: choices_labeled(["出席", "出席 "]))
    for choice in ["1.0", "1e0", "9223372036854775808"] {
      expect is_error(ask("101", "\{'op':'confirm','notice':1,'choice':{choice}}"), "bad_request")
    }

    expect confirm("101", choice: 2) == ok
    expect column(report(), "choices", "label") == ["出席", "出席 "] and tally() == "[] [101]"
  })
}

test "when four copies want two places at once, two get them, and keep them after a crash" {
  with_server(() => {
    post_cleaning(1h)
    expect holders() == first_four
    replies = simulate(only: [], () => tasks.map(first_four, name => confirm(name, choice: 3)))
    winners = first_four.filter(name => first_four.find(name) is some(i) and replies[i] == ok)
    expect winners.size == 2 and replies.count(reply => is_error(reply, "choice_full")) == 2

    power_loss()
    start([])
    expect tally() == "[] [] [{winners.join(",")}]"
    confirmed = confirmed_in(report())
    expect confirmed.sorted() == winners and column(report(), "unread", "household") == holders()
    expect holders() == first_four.filter(name => not winners.has(name))
  })
}

test "a tablet isn't offered the notice again when a neighbor takes a place" {
  with_server(() => {
    post_cleaning(1h)
    expect is_offer(watch("102"))
    expect confirm("101", choice: 1) == ok and events("102").is_empty()
  })
}

test "a report lists a choice's households in the notice's order" {
  with_server(() => {
    post(["103", "101", "102"], 1h, choices: any_choices(2))
    for name in ["102", "101", "103"] { expect confirm(name, choice: 2) == ok }
    expect tally() == "[] [103,101,102]"
  })
}

test "whatever fails, a confirmation and its answer are saved together or not at all" {
  with_server(() => {
    post_cleaning()
    _ = sign_in("tablet", "101")
    reply = simulate(() => send("tablet", `{'op':'confirm','notice':1,'choice':2}`))

    _ = ask("101", inbox_line)  // This waits for a change that's still on its way.
    power_loss()
    start([])
    was_saved = tally() == "[] [101] []" and holders() == ["102"]
    was_dropped = tally() == "[] [] []" and holders() == ["101"]
    expect was_saved or (was_dropped and reply != ok)
  })
}

// ## Changing and assigning answers

test "a household changes its answer, which frees its place and leaves the rest as it was" {
  with_server(() => {
    post_cleaning()
    expect confirm("101", "朝で", choice: 1) == ok and confirm("102", choice: 2) == ok
    (notice, delays) = (ask("101", read_line), directory())
    wait(1h, jumps: 2)

    expect is_error(choose("101", 2), "choice_full") and has_answer("101", 1)
    expect choose("101", 1) == ok and choose("101", 3) == ok
    expect places_left("101") == ["1", "0", "1"] and has_answer("101", 3)
    expect column(ask("101", read_line), "comments", "text") == ["朝で"]
    expect column(ask("101", read_line), "comments", "at") == column(notice, "comments", "at")
    expect directory() == delays and holders() == ["103"]

    expect is_error(choose("103", 1), "not_confirmed") and is_error(choose("104", 1), "not_offered")
    expect confirm("103", choice: 1) == ok
  })
}

test "a change of answer gets the first refusal that applies" {
  with_server(() => {
    expect is_error(choose("101", 9), "missing") and go_away("104", 48h) == ok
    post_cleaning(1h)
    expect confirm("101", choice: 1) == ok and excuse("102") == ok
    wait(2h, jumps: 2)

    for (name, code) in [
      (namesake, "forbidden"),
      ("105", "missing"),
      ("104", "not_offered"),
      ("102", "already_excused"),
      ("103", "not_confirmed"),
      ("101", "bad_choice"),
    ] {
      expect is_error(choose(name, 9), code)
    }

    expect confirm("103", choice: 2) == ok and is_error(choose("101", 2), "past")
    expect is_error(choose("101", 0), "bad_request")
    expect is_error(ask("101", `{'op':'choose','notice':1}`), "bad_request")
  })
}

test "a complete notice takes changes until its deadline, and no longer" {
  with_server(() => {
    post(["101"], 1h, choices: any_choices(2))
    expect confirm("101", choice: 1) == ok and choose("101", 2) == ok
    wait(1h, jumps: 2)
    expect is_error(choose("101", 1), "past") and has_answer("101", 2)
  })
}

test "an organizer answers for an excused household, which stays excused" {
  with_server(() => {
    expect is_error(assign("101", 9), "missing") and go_away("101", 720h) == ok
    post_cleaning()
    expect confirm("102", choice: 1) == ok
    expect is_error(assign("101", 2), "not_excused") and is_error(assign("102", 2), "not_excused")
    expect is_error(assign("103", 9), "not_excused") and is_error(assign("105", 9), "not_listed")
    expect excuse("101") == ok and tally() == "[102] [] []"
    expect not ask("101", read_line).contains("my_choice")

    expect is_error(assign("101", 4), "bad_choice") and is_error(assign("101", 0), "bad_request")
    expect is_error(assign("101", 1), "choice_full")
    expect assign("101", 2) == ok and assign("101", 2) == ok and assign("101", 3) == ok
    expect report().contains(`'confirmed':['102'],'excused':['101']`) and holders() == ["103"]
    expect tally() == "[102] [] [101]" and has_answer("101", 3)
    expect is_error(choose("101", 2), "already_excused")
    expect is_error(assign("101", 2, caller: "101"), "forbidden")
  })
}

test "after the deadline, answers are still given and assigned, but not changed by a household" {
  with_server(() => {
    post_cleaning(3s)
    expect confirm("104", choice: 3) == ok
    wait(4s)
    expect is_error(choose("104", 1), "past") and is_error(choose("104", 3), "past")
    expect is_error(choose("104", 4), "bad_choice")
    expect confirm("102", choice: 3) == ok and excuse("101") == ok and assign("101", 1) == ok
    expect status() == "overdue" and tally() == "[101] [] [102,104]"
  })
}

test "when a confirmation, a change and an organizer want the last place at once, one gets it" {
  with_server(() => {
    post_cleaning(1h)
    expect confirm("101", choice: 3) == ok and excuse("103") == ok
    replies = simulate(only: [], () => tasks.map_index(3, i => match i {
      0 => choose("101", 1)
      1 => confirm("102", choice: 1)
      else => assign("103", 1)
    }))

    expect replies.count(reply => is_error(reply, "choice_full")) == 2
    winner = replies.find(ok) else panic("none of them was accepted")
    expect tally() == ["[101] [] []", "[102] [] [101]", "[103] [] [101]"][winner]
  })
}

test "whatever fails, a changed answer is in one place, and an acknowledged one is kept" {
  set_time_limit(120s)
  with_server(() => {
    post_cleaning()
    (name, line) = each(
      ("101", `{'op':'choose','notice':1,'choice':2}`),
      ("sato", `{'op':'assign','notice':1,'household':'101','choice':2}`),
    )
    if name == "101" {
      expect confirm("101", choice: 1) == ok
    } else {
      expect excuse("101") == ok and assign("101", 1) == ok
    }

    _ = sign_in("caller", name)
    reply = simulate(() => send("caller", line))
    wait(10s)
    power_loss()
    start([])
    expect tally() == "[] [101] []" or (tally() == "[101] [] []" and reply != ok)
  })
}

// ## What others are told

// The tally in each report that the watching organizer has been sent since the last look.
fn reported_tallies() -> List<Text> {
  events("sato").map(event => column(event, "choices", "households").join(" "))
}

test "an organizer is sent a fresh report when a complete notice's answers change" {
  with_server(() => {
    expect watch("sato").is_empty()
    post_attendance()
    expect confirm("101", choice: 1) == ok and confirm("102", choice: 1) == ok
    expect events("sato") is [event]
      and event.contains(`'status':'complete'`)
      and column(event, "choices", "households") == ["[101,102]", "[]"]

    expect choose("101", 2) == ok and reported_tallies() == ["[102] [101]"]
    expect choose("101", 2) == ok and is_error(choose("101", 3), "bad_choice")
    expect events("sato").is_empty()
    expect choose("101", 1) == ok and reported_tallies() == ["[101,102] []"]
  })
}

test "an organizer who began to watch after a notice was complete is sent its changed answers" {
  with_server(() => {
    post(["101", "102"], 168h, choices: any_choices(2))
    expect confirm("101", choice: 1) == ok and excuse("102") == ok
    expect watch("sato").is_empty() and watch("101").is_empty()
    expect assign("102", 2) == ok and reported_tallies() == ["[101] [102]"]
    expect events("101").is_empty()
  })
}

test "an answer on an overdue notice sends no report" {
  with_server(() => {
    post_cleaning(1h)
    wait(2h, jumps: 2)
    expect watch("sato").size == 1
    expect confirm("101", choice: 1) == ok and excuse("102") == ok and assign("102", 2) == ok
    expect events("sato").is_empty()
  })
}

test "however close together the changes are, the organizer ends up with the true answers" {
  set_time_limit(120s)
  with_server(() => {
    route: List<Text> = ["101", "102"]
    post(route, 168h, choices: any_choices(3))
    for name in route { expect confirm(name, choice: 1) == ok }
    expect watch("sato").is_empty()

    simulate(only: [], () => {
      _ = tasks.map(route, name => for choice in [2, 1, 3] { expect choose(name, choice) == ok })
    })

    expect reported_tallies().last() == "[] [] [101,102]"
  })
}

test "a neighbor's answer leaves no trace in what a household reads, unless it takes a place" {
  with_server(() => {
    post_attendance()
    expect watch("102").is_empty() and confirm("101", "", choice: each(1, 2)) == ok
    ending = `'comments':[],'choices':[{'label':'出席'},{'label':'欠席'}]}`
    expect ask("102", read_line).ends_with(ending)
    expect events("102") is [offer] and offer.ends_with(ending)
  })
}

test "a notice without choices shows none and takes none" {
  with_server(() => {
    post(["101", "102"])
    expect is_error(confirm("101", choice: 1), "bad_choice") and confirm("101") == ok
    expect is_error(choose("101", 1), "bad_choice")
    expect excuse("102") == ok and is_error(assign("102", 1), "bad_choice")
    expect not ask("101", read_line).contains("choice") and not report().contains("choice")
  })
}
