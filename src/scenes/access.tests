// What each caller may do, and what a household may see.
import server/scenarios { send_sigterm, start, wait }
import ./helpers {
  ask, column, come_back, confirm, empty_inbox, empty_list, events, excuse, go_away, holders,
  households_setting, inbox_line, is_error, is_offer, is_posted, list_line, moved_on, namesake, ok,
  post, post_line, read_line, remove, report, sign_in, status, token_of, watch, with_server,
}

with scenarios

// ## Roles

// Sends each line as the wrong caller, which has to change nothing, and then as the right one.
fn check_only_for(right: Str, wrong: Str, lines: [Text]) {
  post(["101", "102", "103"])
  for line in lines {
    before = (report(), ask("sato", list_line))
    expect is_error(ask(wrong, line), "forbidden")
    expect (report(), ask("sato", list_line)) == before
    reply = ask(right, line)
    expect reply.starts_with(`{'reply':`) and not reply.starts_with(`{'reply':'error'`)
  }
}

test "a household can't do an organizer's work, and any organizer can" {
  with_server(() => {
    lines: List<Text> = [
      post_line(["101"], 24h),
      `{'op':'households'}`,
      `{'op':'report','notice':1}`,
      `{'op':'excuse','notice':1,'household':'101'}`,
      `{'op':'remove','notice':1}`,
    ]
    check_only_for(namesake, "101", lines)
  })
}

test "an organizer can't act as the household of the same name" {
  with_server(() => {
    expect sign_in("a", namesake) == `{'reply':'welcome','name':'101','role':'organizer'}`
    lines: List<Text> = [
      inbox_line,
      read_line,
      `{'op':'away','until':'2099-01-01T00:00:00Z'}`,
      `{'op':'back'}`,
      `{'op':'confirm','notice':1}`,
    ]
    check_only_for("101", namesake, lines)
  })
}

test "an organizer and a household of the same name each get their own role's events" {
  with_server(() => {
    expect watch("101").is_empty() and watch(namesake).is_empty()
    post(["101"])
    expect is_offer(events("101")) and events(namesake).is_empty()
    expect confirm("101") == ok and events("101") == [moved_on]
    expect events(namesake) is [event] and event.starts_with(`{'event':'report'`)
  })
}

test "a household that loses its token stays on its notices until it's excused" {
  with_server(() => {
    post(["101", "102"])
    send_sigterm()
    start([households_setting(["102"])])
    expect is_error(sign_in("a", "101"), "not_signed_in")
    expect column(report(), "unread", "household") == ["101", "102"]
    expect excuse("101") == ok and confirm("102") == ok
    expect status() == "complete"
  })
}

test "a household's new token inherits its notices, and a new name has none" {
  with_server(() => {
    post(["101", "102"])
    expect confirm("101", "Noted.") == ok
    send_sigterm()
    start(["{households_setting(["101b", "102", "103", "104"])},101:{token_of("newcomer")}"])

    expect is_error(sign_in("a", "101"), "not_signed_in")
    expect column(ask("newcomer", list_line), "notices", "my_mark") == ["confirmed"]
    expect column(ask("newcomer", read_line), "comments", "text") == ["Noted."]
    expect ask("101b", list_line) == empty_list and is_error(ask("101b", read_line), "missing")
  })
}

// ## Secrets

test "a household can't read or confirm a notice that isn't for it, or hasn't reached it" {
  with_server(() => {
    post(["101", "102"])
    expect is_error(ask("102", read_line), "not_offered")
      and is_error(confirm("102"), "not_offered")
    expect is_error(ask("103", read_line), "missing") and is_error(confirm("103"), "missing")
    expect is_error(confirm("101", notice: 2), "missing")
    expect is_error(confirm("sato"), "forbidden")
    expect holders() == ["101"]
  })
}

test "an overdue notice stays closed to a household that it has never reached" {
  with_server(() => {
    expect go_away("102", 48h) == ok and watch("102").is_empty()
    post(["101", "102"], 1h)
    expect confirm("101", "Private.") == ok
    wait(2h, jumps: 2)
    expect status() == "overdue" and events("102").is_empty()
    expect is_error(ask("102", read_line), "not_offered")
    expect is_error(confirm("102"), "not_offered")
    expect is_error(ask("103", read_line), "missing")
  })
}

// What's become of a notice that hasn't reached 102.
type Fate = circulating | commented | overdue | excused | removed

fn post_secret(route: [Text], fate: Fate) {
  line = post_line(route, if fate is :overdue { 1h } else { 1_000h }, title: "Secret {fate}")
  expect is_posted(ask("sato", line))
  match fate {
    :circulating => {}
    :commented | :overdue => expect confirm("101", "Secret {fate}.") == ok
    :excused => expect excuse("101") == ok
    :removed => expect remove() == ok
  }
}

// privacy.stet leaves out whether the notice exists, how far it has got, and the connection's code.
test "a household is sent the same bytes, whatever becomes of a notice that hasn't reached it" {
  with_server(() => {
    (is_listed, fate) = (each(true, false), each(Fate.all))
    expect watch("102").is_empty() and go_away("102", 48h) == ok
    post_secret(if is_listed { ["101", "103", "102"] } else { ["101"] }, fate)
    wait(2h, jumps: 2)

    refusal = if is_listed and fate is not :removed {
      `{'reply':'error','code':'not_offered','message':'the notice hasn't reached that household yet'}`
    } else {
      `{'reply':'error','code':'missing','message':'there's no such notice'}`
    }

    expect ask("102", read_line) == refusal and confirm("102", "Hello?") == refusal
    expect ask("102", inbox_line) == empty_inbox
    expect ask("102", list_line) == empty_list and events("102").is_empty()

    // Nothing of it shows in a notice that 102 may see, either.
    terms = `'title':'t','body':'b','deadline':'2099-01-01T00:00:00Z'`
    _ = ask("sato", "\{'op':'post',{terms},'households':['101','102']}")
    expect confirm("101", notice: 2) == ok
    if is_listed and fate is not :removed { _ = remove() }
    expect come_back("102") == ok
    shown = `'notice':2,'title':'t','body':'b','organizer':'sato','deadline':'2099-01-01T00:00:00.000Z','comments':[]`
    expect events("102") == ["\{'event':'offer',{shown}}"]
    expect ask("102", `{'op':'read','notice':2}`) == "\{'reply':'notice',{shown}}"
  })
}
