// Reports that an agent sends again, as after a lost reply.
import tasks
import time
import server/scenarios { wait }
import ../main { with_server }
import ./quick_agent { QuickAgent, in_a_row, outcomes }
import ./steps {
  Answer, Minutes, add_supply, boards_and_history, check_in, confirm, crash_beyond_reset,
  crash_server, done, move_supply, obey, protect, put_board, quick, release, remedy_in, report_on,
  resume, shown, story, with_bench,
}

with scenarios

test "stray text that's sent again doesn't answer the keystroke that its agent never got" {
  with_server(() => {
    var agent = QuickAgent("")
    agent.crash()
    for text in [none, some("")] { agent.report(text) }
    wait(1100ms)
    report = report_on("pi", "x", id: "r1")
    (first, second) = (check_in([report]), check_in([report]))
    expect first.status() == 200 and remedy_in(first) == "prod" and second.body == first.body
    expect not story("pi").contains("came_up")

    confirm(second)
    expect obey("pi") == "reset"
  })
}

test "a boot that's sent again counts once, even after a restart" {
  with_server(() => {
    var agent = QuickAgent("")
    agent.crash()
    booted =
      report_on("pi", "U-Boot 2024\nlogin: ", agent.unanswered.map(id => Answer { id }), id: "a")
    expect check_in([booted]).status() == 200
    crash_server()
    expect check_in([booted]).status() == 200

    wait(2100ms)
    _ = check_in([report_on("pi", "ok 1", id: "b")])
    heard_at = shown("pi").text_at("heard_at")
    wait(1s)
    expect check_in([report_on("pi", "ok 1", id: "b")]).status() == 200
    expect story("pi") == "stalled instructed carried_out came_up ended"
    expect outcomes() == `"recovered"` and in_a_row() == 1
    expect shown("pi").text_at("console").count("ok 1") == 1
    expect shown("pi").text_at("heard_at") == heard_at
  })
}

test "a report's id is spelled like a name" {
  with_bench(() => {
    for id in ["", "A", "a b", "a".repeat(65)] {
      expect check_in([report_on("pi", "", id: id)]).status() == 400
    }

    expect check_in([`{"board":"pi","report_id":7}`]).status() == 400
    expect check_in([report_on("pi", "", id: "a_-9".repeat(16))]).status() == 200
  })
}

test "only the id of a board's own last report makes a repeat" {
  with_bench(() => {
    _ = put_board("cam", none)
    refused = check_in([report_on("pi", "0", id: "a")], "right")
    expect refused.json_at("unknown_boards") == `["pi"]`
    for (id, text) in [("a", "1"), ("b", "2"), ("a", "3"), ("a", "4")] {
      _ = check_in([report_on("pi", text, id: id)])
    }

    _ = check_in([report_on("pi", "5", id: "a"), report_on("cam", "5", id: "a")])
    expect shown("cam").text_at("console") == "5"

    for _ in 0..2 { _ = check_in([`{"board":"pi","report_id":null,"text":"6"}`]) }

    _ = check_in([report_on("pi", "7", id: "a")])
    expect shown("pi").text_at("console") == "123667"
  })
}

// The agent reports that "pi" has printed "one", and is told to do nothing.
fn send_one(id: Str, agent: Str) {
  reply = check_in([report_on("pi", "one", id: id)], agent)
  expect reply.status() == 200 and reply.body == `{"instructions":[],"unknown_boards":[]}`
}

test "a board keeps its last report's id through a move, a resume and a change of agent" {
  with_server(() => {
    add_supply("east")
    add_supply("hub", "east")
    var agent = QuickAgent("", supply: "hub")
    agent.crash()
    agent.report("")
    send_one(id: "a", agent: "left")

    expect move_supply("hub", none).status() == 200
    send_one(id: "a", agent: "left")
    expect resume("pi").status() == 200
    send_one(id: "a", agent: "left")
    expect put_board("pi", "hub", "right", times: quick).status() == 200
    send_one(id: "a", agent: "right")
    expect shown("pi").text_at("console") == "Kernel panicone"
    expect shown("pi").text_at("status") == "unwatched"

    send_one(id: "b", agent: "right")
    expect shown("pi").text_at("console") == "Kernel paniconeone"
    expect shown("pi").text_at("status") == "running"
  })
}

table Printed | text: Str {
  nothing     | ""
  output      | "ok"
  prompt      | "login: "
  boot        | "U-Boot 2024 login: "
  crash       | "Kernel panic"
}

// What may come between a report and its repeat.
type Interlude = moment | minutes_pass(Minutes) | restart | release
type RepeatedReports = List<(Printed?, Bool, Interlude)> where it.size <= 8

test "a repeat changes no board or history, and gets the instruction that's still being sent" (
  reports: RepeatedReports,
) {
  set_time_limit(5m)
  with_bench(() => {
    // This leaves the board overdue, so that it would be cut as soon as its neighbor allowed.
    protection = protect("bone")
    crash_beyond_reset("pi")

    var unanswered: Answer? = none
    for at, (printed, confirms, interlude) in reports {
      report = report_on("pi", printed?.text, if confirms { unanswered } else { none }, "{at}")
      first = check_in([report])
      expect first.status() == 200
      is_instructed = remedy_in(first) != ""
      if is_instructed { unanswered = done(first) }
      match interlude {
        :moment => wait(1s)
        :minutes_pass(minutes) => wait(1m * minutes + 5s)
        :restart => crash_server()
        :release => _ = release("bone", protection)
      }

      before = boards_and_history()
      again = check_in([report])
      expect boards_and_history() == before

      is_sent = is_instructed
        and time.parse(first.text_at("instructions.0.expires_at")) is some(expires_at)
        and Clock.now() < expires_at
      expect again.json_at("instructions")
        == if is_sent { first.json_at("instructions") } else { "[]" }
    }
  })
}

test "whatever fails, a report that races its own repeat counts once" {
  with_bench(() => {
    report = report_on("pi", "sample", id: "a")
    _ = simulate(() => tasks.map_index(2, _ => check_in([report])))
    expect check_in([report]).status() == 200
    expect shown("pi").text_at("console") == "sample"
  })
}
