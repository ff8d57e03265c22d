// What a check-in may say, and what comes of an agent's silence.
import json
import server/scenarios { wait }
import ./steps {
  Answer, ann, check_in, crash_beyond_reset, done, events_of, obey, pass_night, prints, put_board,
  remedy_in, report_on, shown, with_bench,
}

with scenarios

test "an agent speaks only for its own boards, and an engineer for none" {
  with_bench(() => {
    reports = [report_on("bone", "login:"), report_on("gone", none), report_on("pi", "login:")]
    expect check_in(reports, "ann").status() == 403
    expect check_in(reports).json_at("unknown_boards") == `["bone","gone"]`
    expect shown("bone").text_at("stage") == "unknown" and shown("pi").text_at("stage") == "ready"
    expect check_in([report_on("pi", none), report_on("pi", none)]).status() == 400
    expect prints("x".repeat(10_000), "").int_at("unknown_boards.size") == 1
  })
}

// The agent of "pi" answers a reset with this note, in a check-in that also reports on "spare".
// Returns the note that the history then has.
fn answer_with_note(is_done: Bool, note: Str) -> Text? {
  _ = put_board("spare", none)
  _ = prints("pi", "Kernel panic")
  wait(61s)
  answer = Answer { ..done(prints("pi", "")), done: is_done, note }
  expect check_in([report_on("pi", "", answer), report_on("spare", "login:")]).status() == 200
  expect shown("spare").text_at("status") == "running"

  events = events_of("pi")
  expect events.text_at("items.2.event") == if is_done { "carried_out" } else { "unable" }
  json.parse(events.body).at("items").item(2).at("note").opt_text()
}

test "an agent's long note is cut, and an empty one is no note" {
  with_bench(() => {
    x = "x".repeat(999)
    (sent, kept) = each((x + "xx", some(x + "x")), (x + "é", some(x)), ("", none))
    expect answer_with_note(false, sent) == kept
  })
}

test "any note is taken, and keeps as many whole characters as fit" (is_done: Bool, end: Text) {
  set_time_limit(5m)
  with_bench(() => {
    sent = each("", "x".repeat(997), "€".repeat(333), "🔥".repeat(2_000)) + end
    var kept = ""
    for char in sent.chars {
      if kept.size + char.utf8_size() > 1_000 { break }
      kept.push_char(char)
    }

    expect answer_with_note(is_done, sent) == if sent.is_empty() { none } else { some(kept) }
  })
}

test "an engineer's words keep their limits, and a malformed report spoils its check-in" {
  with_bench(() => {
    crash_beyond_reset("pi")
    words = each("", "x".repeat(1_001))
    (note, reason) = (json.object().put("note", words), json.object().put("reason", words))
    expect ann().post("/boards/pi/resume", note.finish()).status() == 400
    expect ann().post("/boards/pi/protections", reason.finish()).status() == 400
    expect check_in([`{"board":"pi","result":{"id":"a","done":true,"note":7}}`]).status() == 400
  })
}

// A read takes the time before it takes the rows, so a check-in can be saved in between. Setting
// the clock back puts the two in the same order.
test "a board that's reported just as an engineer looks isn't shown as unwatched" {
  with_bench(() => {
    _ = prints("pi", "login:")
    scenarios.move_clock(-1s)
    expect shown("pi").text_at("status") == "running"
  })
}

// The store's time may be a minute ahead of the clock, and a read may wait half a minute more.
type ReportAge = Int where -90 <= it <= 240

test "every view has a board as watched for two minutes after a report" (seconds: ReportAge) {
  with_bench(() => {
    _ = prints("pi", "login:")
    scenarios.move_clock(1s * seconds + 500ms)
    status = if seconds < 120 { "running" } else { "unwatched" }
    expect shown("pi").text_at("status") == status
    expect shown("pi").json_at("is_watched") == "{seconds < 120}"
    expect ann().get("/boards?status={status}").contains(`"name":"pi"`)
  })
}

test "a night without the agent, or without the server, leads to nothing but a keystroke" {
  with_bench(() => {
    _ = prints("pi", "Booting Linux")
    pass_night(is_server_down: each(false, true))
    expect remedy_in(prints("pi", "")) == ""
    expect obey("pi", "login:") == "prod"
  })
}

test "a report that leaves out its text, or sends null, isn't taken for a quiet board" {
  with_bench(() => {
    _ = prints("pi", "Booting Linux")
    report = each(`{"board":"pi"}`, `{"board":"pi","text":null}`)
    for _ in 0..10 {
      wait(1m)
      expect remedy_in(check_in([report])) == ""
    }

    expect shown("pi").text_at("status") == "unwatched"
  })
}
