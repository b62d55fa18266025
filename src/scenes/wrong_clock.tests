// What happens when the clock is ahead or behind, and once it has been put right.
import server/scenarios { day, move_clock, send_sigterm, set_disk_fault, start, wait }
import ../main
import ./helpers {
  absences, any_choices, ask, column, come_back, confirm, confirmed_in, directory, events,
  first_four, go_away, holders, is_error, is_offer, list_line, moved_on, ok, parsed, post,
  read_line, report, server_settings, status, typical_seconds, watch, with_server,
}

with scenarios

const one_year = day * 365

fn has_learned_nothing() -> Bool {
  column(directory(), "households", "typical_seconds") == List<Text>.filled(6, "28800")
}

// ## Recovery

// Posts a notice while 101 is away, and has the clock run a year ahead. Returns the absence's end.
fn spoil_notice() -> Moment {
  until = Clock.now() + day * 30
  expect ask("101", "\{'op':'away','until':'{until}'}") == ok
  post(["101", "102", "103", "104"], day * 7)
  move_clock(one_year)
  wait(5s)
  expect report().contains(`'status':'overdue','copies':4`) and holders() == first_four
  until
}

fn check_recovered(shown: Str, until: Moment) {
  expect shown.contains(`'status':'circulating','copies':4`)
  expect column(shown, "unread", "household") == ["103", "104", "101", "102"]
  expect column(shown, "unread", "is_holding") == ["true", "true", "false", "true"]
  expect column(shown, "unread", "away_until")[2] == "{until}"
}

test "once a fast clock is put right, a notice circulates again, and an absence applies again" {
  with_server(() => {
    expect watch("sato").is_empty() and watch("101").is_empty()
    until = spoil_notice()
    expect events("sato").size == 1 and is_offer(events("101"))
    move_clock(-one_year)
    wait(1m)
    expect events("101") == [moved_on]
    check_recovered(report(), until)
    expect column(ask("sato", list_line), "notices", "status") == ["circulating"]
    expect holders() == ["102", "103", "104"]
    expect ask("101", read_line).starts_with(`{'reply':'notice'`)

    wait(day * 7 - 5m, jumps: 2)
    expect events("sato").is_empty()
    wait(5m)
    expect events("sato") is [overdue] and overdue.contains(`'status':'overdue'`)

    wait(day * 23 - 5m, jumps: 2)
    expect events("101").is_empty()
    wait(5m)
    expect is_offer(events("101"))
  })
}

test "a notice recovers if the clock is put right while the server is stopped" {
  with_server(() => {
    until = spoil_notice()
    send_sigterm()
    move_clock(-one_year)
    start([])
    wait(1m)
    check_recovered(report(), until)
  })
}

test "a notice that a fast clock gave to an absent household goes back to its neighbor" {
  with_server(() => {
    expect go_away("101", day * 2) == ok
    post(["101", "102"], day * 30)
    move_clock(day * 3)
    wait(5s)
    expect holders() == ["101"]
    move_clock(-day * 3)
    wait(1m)
    expect holders() == ["102"] and report().contains("away_until")
    expect confirm("102") == ok and has_learned_nothing()
  })
}

test "a notice that recovers isn't offered to a second absent household" {
  with_server(() => {
    expect go_away("101", day) == ok and go_away("102", day) == ok
    post(["101", "102"], day * 30)
    move_clock(day * 2)
    wait(5s)
    expect holders() == ["101"]
    move_clock(-day * 2)
    wait(1m)
    expect holders().is_empty() and is_error(ask("102", read_line), "not_offered")
  })
}

test "a notice that can't be saved as it recovers is tried again" {
  with_server(() => {
    until = spoil_notice()
    set_disk_fault(:full)
    move_clock(-one_year)
    wait(10s)
    set_disk_fault(:ok)
    wait(50s)
    check_recovered(report(), until)
  })
}

test "a turn that began while the clock was ahead doesn't start again once it's put right" {
  with_server(() => {
    post(["101", "102", "103"], day * 30)
    move_clock(day * 3)
    wait(5s)
    expect holders() == ["102"]
    move_clock(-day * 3)

    wait(day * 3 + 15h)
    expect holders() == ["102"]
    wait(2h)
    expect holders() == ["103"] and report().contains(`'copies':1,`)
  })
}

test "an overdue notice circulates while the clock is behind, and is then reported once more" {
  with_server(() => {
    post(["101", "102"], day)
    expect confirm("101", "Noted.") == ok
    wait(day * 2, jumps: 2)
    expect watch("sato") is [first] and first.contains(`'status':'overdue'`)

    move_clock(-one_year)
    wait(1m)
    expect status() == "circulating" and events("sato").is_empty()

    move_clock(one_year)
    wait(1m - 1s)  // `events` takes up to a second.
    [again] = events("sato") else panic("there should be one event")
    expect again.starts_with(`{'event':'report'`) and again.contains(`'status':'overdue'`)
    expect confirmed_in(again) == ["101"] and column(again, "comments", "text") == ["Noted."]
  })
}

// ## What's learned

test "a turn that began while the clock was a year behind isn't learned as a reading delay" {
  with_server(() => {
    post(["101", "102", "103", "104"], day * 7)
    move_clock(-one_year)
    expect confirm("101") == ok
    move_clock(one_year)
    wait(5s)
    expect confirm("102", "Noted.") == ok
    expect report().contains(`'confirmed':['101','102']`)
    expect column(report(), "comments", "text") == ["Noted."]
    expect has_learned_nothing()

    post(["101", "102", "103", "104"], day * 7)
    expect report(2).contains(`'copies':1,`)
  })
}

// A notice for 101 alone, and the time that it was posted, which the earlier build didn't save.
const no_posting_time = embed "../../test/old_data/no_posting_time/"
const unsaved_posting_time = Moment.from_seconds(1_799_341_394)

test "a month's delay is still learned, on a notice that an earlier build saved and on a new one" {
  paths = no_posting_time.map(file => Text("data/{file.0}"))
  files = List.filled_by(paths.size, i => (paths[i][..], no_posting_time[i].1))
  scenarios.run(main.main, autostart: false, settings: server_settings(), files: files, () => {
    move_clock(unsaved_posting_time - Clock.now())
    start([])
    post(["102"], day * 7)
    wait(day * 30, jumps: 2)
    expect confirm("101") == ok and confirm("102", notice: 2) == ok

    hours = typical_seconds().map(seconds => (seconds / 3_600.0).round())
    expect hours == [720.0, 720.0, 8.0, 8.0, 8.0, 8.0]
  })
}

// ## Random runs, against a diary

// The absences and deadlines are whole days, so none ends just as the notices are checked.
table Skew    | error: Duration {
  year_behind | -one_year - 12h
  days_behind | -60h
  right       | 0s
  days_ahead  | 84h
  year_ahead  | one_year + 12h
}

type Door = Int where 101 <= it <= 103
type Days = Int where 1 <= it <= 6

type Happening =
  | set_clock(Skew, is_stopped: Bool)
  | post(Days)
  | leave(Door, Days)
  | come_back(Door)
  | confirm(Door, is_on_latest: Bool)

type Happenings = List<Happening> where it.size <= 6

// What the server has acknowledged. A household's comment is its name.
type Diary {
  skew: Skew = :right,
  deadlines: List<Moment> = [],
  confirmed: Map<Int, List<Text>> = Map(),
  away_until: Map<Text, Moment> = Map(),
}

fn Diary.play(edit self, happening: Happening) {
  match happening {
    :set_clock(skew, is_stopped) => {
      if is_stopped { send_sigterm() }
      move_clock(skew.error - @skew.error)
      @skew = skew
      if is_stopped { start([]) }
      if skew is not :right { wait(3s) }  // That's long enough for the timers to notice.
    }
    :post(days) => {
      @deadlines.push(Clock.now() + day * days)
      post(["101", "102", "103"], day * days, choices: any_choices(2))
    }
    :leave(door, days) => {
      until = Clock.now() + day * days
      expect ask("{door}", "\{'op':'away','until':'{until}'}") == ok
      @away_until["{door}"] = until
    }
    :come_back(door) => {
      expect come_back("{door}") == ok
      @away_until.swap_remove("{door}")
    }
    :confirm(door, is_on_latest) => {
      notice = if is_on_latest { @deadlines.size } else { 1 }
      reply = confirm("{door}", "{door}", choice: 2, notice: notice)
      if reply == ok { @confirmed.get_or_insert(notice, []).push("{door}") }
    }
  }
}

fn Diary.check(self, notice: Int) {
  reply = report(notice)
  shown = parsed(reply)
  confirmed = @confirmed.get(notice) else []
  expect confirmed_in(reply) == confirmed
  expect column(reply, "comments", "text") == confirmed
  expect shown.at("choices").item(1).at("households").decode<List<Text>>() == confirmed.sorted()

  now = Clock.now()
  open_status = if now < @deadlines[notice - 1] { "circulating" } else { "overdue" }
  expect shown.at("status").text() == if confirmed.size == 3 { "complete" } else { open_status }
  for entry in shown.at("unread").items() {
    if @away_until.get(entry.at("household").text()) is some(until) and until > now {
      expect entry.at("away_until").opt_text() == "{until}" and not entry.at("is_holding").bool()
    } else {
      expect not entry.at("away_until").has_value()
    }
  }
}

test "a minute after any wrong clock is put right, the notices agree with what people did" (
  skew: Skew,
  meanwhile: Happenings,
  is_stopped: Bool,
  just_after: Happening,
) {
  set_time_limit(120s)
  with_server(() => {
    var diary = Diary {}
    start_with: List<Happening> = [:leave(101, 2), :post(3), :post(6), :set_clock(skew, false)]
    for happening in start_with + meanwhile + [Happening.set_clock(:right, is_stopped)] {
      diary.play(happening)
    }

    // A request that gets in before the server has noticed mustn't hide the damage.
    if just_after is not :set_clock(_, _) { diary.play(just_after) }
    wait(1m)
    for notice in 1..=diary.deadlines.size { diary.check(notice) }

    now = Clock.now()
    away = diary.away_until.filter((_, until) => until > now)
    expect absences() == away.map((name, until) => (name, Text("{until}"))).sorted()
  })
}
