// What engineers and agents do and see, for the scenes in this folder.
import json { Json }
import server/scenarios { Reply, TestClient, as_user, kill, start, wait }
import ../boot { Message, MessageText, Stage }
import ../kind { Forbidden, Kind }
import ../main { token, with_server }

// The server and its callers

// Kills the server, and starts it again.
pub fn crash_server() {
  kill()
  start([])
}

pub fn client(name: Str) -> TestClient {
  as_user(name).with_header("authorization", "Bearer {token(name)}")
}

pub fn ann() -> TestClient { client("ann") }

pub fn refusal(reply: Reply) -> Text { "{reply.status()} {reply.text_at("error")}" }

// One field of each item in a page.
pub fn listed(page: Reply, field: Str) -> List<Text> {
  List.filled_by(page.int_at("items.size"), i => page.text_at("items.{i}.{field}"))
}

pub type Minutes = Int where 1 <= it <= 4

// Setting up the bench

pub fn add_supply(name: Str, fed_by: Str? = none) {
  body = json.object().put("name", name).put("fed_by", fed_by).finish()
  expect ann().post("/supplies", body).status() == 201
}

// How long a board may take to boot, and be idle.
pub data Times { boot_seconds: Int, idle_seconds: Int }

pub const slow = Times { boot_seconds: 60, idle_seconds: 300 }
pub const quick = Times { boot_seconds: 1, idle_seconds: 2 }

// `kind` is left out unless it's given, and `some(none)` sends null.
pub fn put_board(
  name: Str,
  supply: Str?,
  agent: Str = "left",
  kind: Str?? = none,
  max_attempts: Int = 6,
  times: Times = slow,
) -> Reply {
  var body = json.object().put("agent", agent).put("supply", supply)
  if kind is some(sent) { body = body.put("kind", sent) }
  body = body.put("max_attempts", max_attempts).put("boot_seconds", times.boot_seconds)
  ann().put("/boards/{name}", body.put("idle_seconds", times.idle_seconds).finish())
}

// The agent "left" has the board "pi" on a strip, and "right" has "bone" on a hub that it feeds.
pub fn with_bench(scene: fn()) {
  with_server(() => {
    add_supply("strip")
    add_supply("hub", "strip")
    expect put_board("pi", "strip").status() == 201
    expect put_board("bone", "hub", "right").status() == 201
    scene()
  })
}

pub fn add_message(name: Str, text: MessageText, stage: Stage) {
  expect ann().put("/boot-messages/{name}", json.encode(Message { text, stage })).status() == 201
}

pub fn put_kind(name: Str, body: Str = `{}`) -> Reply { ann().put("/kinds/{name}", body) }

pub fn forbid(kind: Str, forbids: Forbidden) -> Reply {
  put_kind(kind, json.encode(Kind { forbids }))
}

pub fn move_supply(name: Str, fed_by: Str?) -> Reply {
  ann().put("/supplies/{name}", json.object().put("fed_by", fed_by).finish())
}

// What engineers do to a board

pub fn protect(board: Str, by: Str = "ann") -> Reply {
  client(by).post("/boards/{board}/protections", `{"reason":"soak test"}`)
}

pub fn release(board: Str, protection: Reply) -> Reply {
  ann().delete("/boards/{board}/protections/{protection.text_at("id")}")
}

pub fn resume(board: Str) -> Reply { ann().post("/boards/{board}/resume", `{}`) }

// What engineers are shown

pub fn shown(board: Str) -> Reply { ann().get("/boards/{board}") }

pub fn latest_recovery(board: Str) -> Text {
  "/recoveries/" + ann().get("/recoveries?board={board}").text_at("items.0.id")
}

pub fn events_of(board: Str) -> Reply { ann().get("{latest_recovery(board)}/events") }

// The kinds of event in the board's latest recovery.
pub fn story(board: Str) -> Text { listed(events_of(board), "event").join(" ") }

// The board that's named by the event which left "pi" waiting, after its one reset.
pub fn cut_forbidden_by() -> Text {
  expect shown("pi").text_at("status") == "needs_person" and shown("pi").int_at("attempts") == 1
  events = events_of("pi")
  last = "items.{events.int_at("items.size") - 1}"
  expect events.text_at("{last}.event") == "cut_forbidden"
  events.text_at("{last}.board")
}

// All that engineers are shown of the boards and their history.
pub fn boards_and_history() -> Text {
  recoveries = ann().get("/recoveries")
  events = listed(recoveries, "id").map(id => ann().get("/recoveries/{id}/events").body)
  ann().get("/boards").body + recoveries.body + events.join("")
}

// What agents do

// An agent's word on an instruction.
pub data Answer is Json { id: Text, done: Bool = true, note: Text? = none }

// Says that the reply's first instruction has been carried out.
pub fn done(instructed: Reply) -> Answer { Answer { id: instructed.text_at("instructions.0.id") } }

// One board's part of a check-in, as JSON. Whatever is none is left out.
pub fn report_on(board: Str, text: Str?, result: Answer? = none, id: Str? = none) -> Text {
  var report = json.object().put("board", board)
  if id is some(sent) { report = report.put("report_id", sent) }
  if text is some(sent) { report = report.put("text", sent) }
  if result is some(sent) { report = report.put("result", sent) }
  report.finish()
}

pub fn check_in(reports: [Text], agent: Str = "left") -> Reply {
  client(agent).post("/check-ins", `{"boards":[` + reports.join(",") + "]}")
}

// The board's agent reports on it alone. `text` is none if it can't read the port.
pub fn prints(board: Str, text: Str?, result: Answer? = none) -> Reply {
  check_in([report_on(board, text, result)], if board == "bone" { "right" } else { "left" })
}

pub fn remedy_in(reply: Reply) -> Text {
  if reply.int_at("instructions.size") == 0 { "" } else { reply.text_at("instructions.0.remedy") }
}

// Reports no output every 30 seconds until there's an instruction, for ten minutes at most.
pub fn next_instruction(board: Str) -> Reply {
  for _ in 0..20 {
    reply = prints(board, "")
    if remedy_in(reply) != "" { return reply }
    wait(30s)
  }

  prints(board, "")
}

pub fn confirm(instructed: Reply, text: Str = "") {
  board = instructed.text_at("instructions.0.board")
  expect prints(board, text, done(instructed)).status() == 200
}

// Carries out the board's next instruction, after which it prints `text`. Returns the remedy, or
// "".
pub fn obey(board: Str, text: Str = "") -> Text {
  reply = next_instruction(board)
  if remedy_in(reply) != "" { confirm(reply, text) }
  remedy_in(reply)
}

// Leaves the board due a power cut at its next check-in.
pub fn crash_beyond_reset(board: Str) {
  _ = prints(board, "Kernel panic")
  expect obey(board) == "reset"
  wait(61s)
}

// The board runs for five minutes, with its agent watching.
pub fn stay_up(board: Str) {
  for _ in 0..5 {
    wait(1m)
    _ = prints(board, "sample")
  }
}

pub fn pass_night(is_server_down: Bool) {
  if is_server_down { kill() }
  wait(8h)
  if is_server_down { start([]) }
}
