// A household's list of the notices that have reached it.
import tasks
import server/scenarios { power_loss, send_sigterm, start, wait }
import ./helpers {
  ask, assign, choose, column, come_back, confirm, directory, empty_inbox, empty_list, excuse,
  go_away, holders, inbox_line, is_error, is_posted, list_line, namesake, ok, parsed, plain, post,
  post_attendance, post_line, remove, report, send, server_settings, sign_in, with_server,
}

with scenarios

// Each entry's number, status, mark, whether it's held, and any answer.
fn entries(household: Str) -> List<Text> {
  reply = ask(household, list_line)
  expect reply.starts_with(`{'reply':'list',`)
  fields = ["notice", "status", "my_mark", "is_holding", "my_choice"]
  parsed(reply).at("notices").items().map(entry => {
    shown = fields.filter(field => entry.at(field).value() is not :missing)
    shown.map(field => plain(entry.at(field))).join(" ")
  })
}

test "a household's list leaves out notices for others, and takes no fields" {
  with_server(() => {
    expect ask("101", list_line) == empty_list
    post(["102", "103"], 168h)
    expect ask("101", list_line) == empty_list
    expect is_error(ask("101", `{'op':'list','notice':1}`), "bad_request")
  })
}

test "a household that was skipped finds the notice in its list, and confirms it" {
  with_server(() => {
    send_sigterm()
    start(server_settings() + ["--first-guess", "500ms", "--shortest-turn", "2s"])
    line = post_line(["101", "102"], 168h, title: "断水のお知らせ")
    expect is_posted(ask("sato", line))
    expect column(ask("101", list_line), "notices", "title") == ["断水のお知らせ"]
    expect entries("101") == ["1 circulating unread true"]

    wait(3s)
    expect ask("101", inbox_line) == empty_inbox
    expect entries("101") == ["1 circulating unread false"]
    expect confirm("101") == ok and entries("101") == ["1 circulating confirmed false"]
  })
}

test "each household's list has its own answer, also after a crash" {
  with_server(() => {
    post_attendance()
    expect confirm("101", choice: 1) == ok
    expect entries("101") == ["1 circulating confirmed false 1"]
    expect entries("102") == ["1 circulating unread true"]

    expect confirm("102", choice: 1) == ok and choose("101", 2) == ok
    power_loss()
    start([])
    expect entries("101") == ["1 complete confirmed false 2"]
    expect entries("102") == ["1 complete confirmed false 1"]
  })
}

test "an excused household's list has the notice, and any answer that it's assigned" {
  with_server(() => {
    post_attendance()
    expect excuse("101") == ok and entries("101") == ["1 circulating excused false"]
    expect assign("101", 2) == ok and entries("101") == ["1 circulating excused false 2"]
  })
}

test "a household's list is in order of number, whatever the status, until a notice is removed" {
  with_server(() => {
    for time_allowed in [168h, 2s, 168h] { post(["101"], time_allowed) }
    expect confirm("101", notice: 3) == ok
    wait(3s)
    later: List<Text> = ["2 overdue unread true", "3 complete confirmed false"]
    expect entries("101") == ["1 circulating unread true"] + later
    expect remove() == ok and entries("101") == later
  })
}

test "only a household's list has its mark, and an organizer of the same name lists everything" {
  with_server(() => {
    terms = `'title':'t','deadline':'2099-01-01T00:00:00.000Z'`
    for name in ["101", "102"] {
      expect is_posted(ask("sato", "\{'op':'post',{terms},'body':'b','households':['{name}']}"))
    }

    shown = "{terms},'status':'circulating'"
    expect ask(each("sato", namesake), list_line)
      == "\{'reply':'list','notices':[\{'notice':1,{shown}},\{'notice':2,{shown}}]}"
    expect ask("101", inbox_line) == "\{'reply':'inbox','notices':[\{'notice':1,{shown}}]}"
    expect ask("101", list_line)
      == "\{'reply':'list','notices':[\{'notice':1,{shown},'my_mark':'unread','is_holding':true}]}"
  })
}

test "a household can list while it's away, and that changes nothing" {
  with_server(() => {
    post(["101", "102"], 168h)
    expect holders() == ["101"] and go_away("101", 720h) == ok
    before = (report(), directory())
    for _ in 0..10 { expect entries("101") == ["1 circulating unread false"] }
    expect (report(), directory()) == before
  })
}

test "a notice joins a household's list only once it's offered or excused, though it's addressed" {
  with_server(() => {
    expect go_away("101", 720h) == ok
    post(["101", "102", "103", "104"])
    expect entries("102") == ["1 circulating unread true"]
    for name in ["101", "103", "104"] { expect ask(name, list_line) == empty_list }

    expect excuse("104") == ok and entries("104") == ["1 circulating excused false"]
    expect confirm("102") == ok and entries("103") == ["1 circulating unread true"]
    expect confirm("103") == ok and ask("101", list_line) == empty_list
    expect come_back("101") == ok and entries("101") == ["1 circulating unread true"]
  })
}

test "a list that's made as the household confirms shows all of that change, or none of it" {
  with_server(() => {
    post_attendance()
    _ = sign_in("tablet", "101")
    (reply, own, neighbors) = simulate(
      only: [],
      () => tasks.all(
        () => send("tablet", `{'op':'confirm','notice':1,'choice':2}`),
        () => entries("101"),
        () => entries("102"),
      ),
    )

    expect reply == ok
    expect own == ["1 circulating unread true"] or own == ["1 circulating confirmed false 2"]
    expect neighbors.is_empty() or neighbors == ["1 circulating unread true"]
  })
}
