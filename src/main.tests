// These tests run the real server on a simulated network, disk and clock.
import json
import tasks
import time
import server/access_test { Customer }
import server/request_search
import server/scenarios { Reply, wait }
import ./boot { Message, Stage }
import ./kind { Kind }
import ./ladder { Remedy }
import ./scenes/steps {
  Answer, Minutes, add_message, add_supply, ann, boards_and_history, client, confirm,
  crash_beyond_reset, crash_server, cut_forbidden_by, events_of, forbid, move_supply,
  next_instruction, obey, prints, protect, put_board, put_kind, quick, refusal, release, remedy_in,
  resume, shown, story, with_bench,
}

with scenarios

pub fn token(name: Str) -> Text { "{name}-token-for-the-tests" }

pub fn with_server(scene: fn()) {
  engineers = "ENGINEER_TOKENS=ann:{token("ann")},bo:{token("bo")}"
  agents = "AGENT_TOKENS=left:{token("left")},right:{token("right")}"
  scenarios.run(main, settings: [engineers, agents], scene)
}

// "east" and "west" are at the wall, "hub" is fed by "east", and the board "cam" is on "hub".
fn with_two_strips(scene: fn()) {
  with_server(() => {
    for strip in ["east", "west"] { add_supply(strip) }
    add_supply("hub", "east")
    expect put_board("cam", "hub", times: quick).status() == 201
    scene()
  })
}

test "a supply is moved to another or to the wall, and that's saved" {
  with_two_strips(() => {
    (moved, hub) = (move_supply("hub", "west"), `{"name":"hub","fed_by":"west"}`)
    expect moved.status() == 200 and moved.body == hub
    expect ann().get("/supplies").json_at("items.1") == hub
    crash_server()
    expect ann().get("/supplies").json_at("items.1") == hub
    expect shown("cam").text_at("supply") == "hub"
    expect ann().delete("/supplies/east").status() == 204
    expect refusal(ann().delete("/supplies/west")) == "409 in_use"

    unplugged = move_supply("hub", none)
    expect unplugged.status() == 200 and unplugged.body == `{"name":"hub","fed_by":null}`
    expect ann().delete("/supplies/west").status() == 204
  })
}

test "a move needs an engineer, two known supplies and no loop" {
  with_two_strips(() => {
    before = ann().get("/supplies").body
    missing = ann().put("/supplies/hub", `{}`)
    expect missing.status() == 400 and missing.text_at("field") == "fed_by"
    expect ann().put("/supplies/hub", `{"name":"hub","fed_by":"west"}`).status() == 400
    for unknown in ["nosuch", "", "X".repeat(10_000)] {
      expect refusal(move_supply("hub", unknown)) == "400 unknown_supply"
    }

    for name in ["hub", "east"] { expect refusal(move_supply(name, "hub")) == "400 loop" }
    for body in [`{"fed_by":"west"}`, `{"fed_by":"nosuch"}`, `{"fed_by":null}`, `{}`] {
      expect ann().put("/supplies/nosuch", body).status() == 404
    }

    expect client("left").put("/supplies/hub", `{"fed_by":"west"}`).status() == 403
    expect ann().get("/supplies").body == before
  })
}

// "s1" is at the wall, and feeds each of the others up to "s15" in turn. "mini" is fed by "hub".
fn add_long_chain() {
  add_supply("s1")
  for i in 2..=15 { add_supply("s{i}", "s{i - 1}") }
  add_supply("mini", "hub")
}

test "a move counts the supplies below it toward the 16 in a chain" {
  with_two_strips(() => {
    add_long_chain()
    expect refusal(move_supply("hub", "s15")) == "400 chain_too_long"
    expect move_supply("hub", "s14").status() == 200
    expect refusal(ann().post("/supplies", `{"name":"a","fed_by":"mini"}`)) == "400 chain_too_long"
    expect refusal(move_supply("west", "mini")) == "400 chain_too_long"
    expect refusal(move_supply("s1", "mini")) == "400 loop"

    expect move_supply("s2", none).status() == 200
    expect move_supply("west", "mini").status() == 200
  })
}

// Adds a board to the supply, and leaves it due a power cut at its next check-in.
fn add_hung_board(name: Str, supply: Str) {
  expect put_board(name, supply, times: quick).status() == 201
  crash_beyond_reset(name)
}

test "a held cut goes ahead at the next report, once the protected board's hub has moved away" {
  with_two_strips(() => {
    protection = protect("cam")
    add_hung_board("pi", "east")
    expect remedy_in(prints("pi", "")) == "" and shown("pi").text_at("held_by") == "cam"

    before = boards_and_history()
    expect move_supply("hub", "west").status() == 200 and boards_and_history() == before
    expect shown("cam").text_at("protections.0.id") == protection.text_at("id")
    expect prints("pi", "").text_at("instructions.0.supply") == "east"
    expect shown("pi").int_at("attempts") == 2
  })
}

test "a board that forbids cuts takes that along, from two supplies below the one that's moved" {
  with_two_strips(() => {
    add_supply("mini", "hub")
    _ = forbid("disk", [:cut_power])
    _ = put_board("nas", "mini", kind: "disk")
    expect move_supply("hub", "west").status() == 200
    add_hung_board("rock", "east")
    expect prints("rock", "").text_at("instructions.0.supply") == "east"
    add_hung_board("pi", "west")
    expect remedy_in(prints("pi", "")) == "" and cut_forbidden_by() == "nas"

    expect move_supply("hub", none).status() == 200
    expect obey("pi") == "" and cut_forbidden_by() == "nas"
  })
}

// "cam" has crashed. Returns the reply that tells its agent to reset it.
fn leave_cam_instructed() -> Reply {
  _ = prints("cam", "Kernel panic")
  reset = next_instruction("cam")
  expect remedy_in(reset) == "reset"
  reset
}

test "a supply isn't moved while a board that it feeds has an instruction out" {
  with_two_strips(() => {
    reset = leave_cam_instructed()
    before = ann().get("/supplies").body + boards_and_history()
    for name in ["hub", "east"] {
      expect refusal(move_supply(name, "west")) == "409 remedy_under_way"
    }

    expect move_supply("hub", "east").status() == 200 and move_supply("east", none).status() == 200
    expect ann().get("/supplies").body + boards_and_history() == before

    confirm(reset)
    recovery = shown("cam").text_at("recovery")
    expect move_supply("hub", "west").status() == 200
    cam = shown("cam")
    expect cam.text_at("stage") == "crashed" and cam.text_at("recovery") == recovery
    expect cam.int_at("attempts") == 1
    expect next_instruction("cam").text_at("instructions.0.supply") == "hub"
  })
}

test "a move's other errors come before an instruction, which holds it up until it lapses" {
  with_two_strips(() => {
    add_long_chain()
    _ = leave_cam_instructed()
    _ = prints("cam", each("", "login:"))
    expect refusal(move_supply("hub", "nosuch")) == "400 unknown_supply"
    expect refusal(move_supply("hub", "mini")) == "400 loop"
    expect refusal(move_supply("hub", "s15")) == "400 chain_too_long"
    expect move_supply("mini", "west").status() == 200  // It feeds no board.

    wait(235s)
    expect refusal(move_supply("hub", "west")) == "409 remedy_under_way"
    wait(10s)
    expect move_supply("hub", "west").status() == 200
  })
}

// "cam" gets a protection, or a kind that forbids cuts.
fn spare_cam(by_kind: Bool) {
  _ = forbid("disk", [:cut_power])
  if by_kind {
    expect put_board("cam", "hub", kind: "disk", times: quick).status() == 200
  } else {
    expect protect("cam").status() == 201
  }
}

test "a board that's protected or forbids cuts isn't moved into a cut that's out" {
  with_two_strips(() => {
    spare_cam(by_kind: each(false, true))
    add_supply("mini", "west")
    add_hung_board("pi", "west")
    cut = prints("pi", "")
    (name, fed_by) = (each("hub", "east"), each("west", "mini"))
    before = ann().get("/supplies").body + boards_and_history()
    expect refusal(move_supply(name, fed_by)) == "409 remedy_under_way"
    expect ann().get("/supplies").body + boards_and_history() == before

    confirm(cut)
    expect move_supply(name, fed_by).status() == 200
  })
}

test "a cut that's out restarts a board that's moved into its reach, and not one that's moved away" {
  with_two_strips(() => {
    (cut_supply, is_reached) = each(("west", true), ("east", false))
    _ = put_board("cam", "hub")
    confirm(leave_cam_instructed(), "login:")
    add_hung_board("pi", cut_supply)
    cut = prints("pi", "")
    expect cut.text_at("instructions.0.supply") == cut_supply

    expect move_supply("hub", "west").status() == 200
    expect protect("cam").status() == if is_reached { 409 } else { 201 }
    confirm(cut)
    expect story("cam").ends_with(if is_reached { "came_up neighbor_cut" } else { "came_up" })
  })
}

test "when two moves race that would make a loop or too long a chain, exactly one wins" {
  with_two_strips(() => {
    add_long_chain()
    other = each("mini", "s14")
    won = simulate(only: [], () => tasks.map_index(2, i => {
      reply = if i == 0 { move_supply("hub", "west") } else { move_supply("west", other) }
      reply.status() == 200
    }))

    expect won[0] != won[1]
  })
}

test "whatever fails, a move takes all that the supply feeds, or changes nothing" {
  with_two_strips(() => {
    add_supply("mini", "hub")
    _ = put_board("nas", "mini")
    reply = simulate(() => move_supply("hub", "west"))
    is_moved = ann().get("/supplies").text_at("items.1.fed_by") == "west"
    if reply.end is :status(200) { expect is_moved }
    if reply.end is :status(400..=499 | 507) { expect not is_moved }

    // A strip is in use if any supply or board still has its power from there.
    (unused, used) = if is_moved { ("east", "west") } else { ("west", "east") }
    expect ann().delete("/supplies/{unused}").status() == 204
    expect refusal(ann().delete("/supplies/{used}")) == "409 in_use"
  })
}

test "when a spared board's move races a cut, they aren't both granted, and neither is lost" {
  with_two_strips(() => {
    spare_cam(by_kind: each(false, true))
    add_hung_board("pi", "west")

    // The store stops a check-in that can't read the history from disk, and a simulation takes that
    // for a panic. The test above has a move meet disk errors.
    replies = simulate(except: [:error], () => tasks.map_index(2, i => {
      if i == 0 { move_supply("hub", "west") } else { prints("pi", "") }
    }))

    is_moved = ann().get("/supplies").text_at("items.1.fed_by") == "west"
    is_cut = events_of("pi").contains("cut_power")
    expect not (is_moved and is_cut)
    if replies[0].end is :status(200) { expect is_moved }
    if replies[0].end is :status(409) { expect is_cut and not is_moved }
    if replies[1].end is :status(200) and remedy_in(replies[1]) != "" { expect is_cut }
  })
}

// A plain model of the wiring, which has only what each supply is plugged into.
type Plugs { fed_by: List<Int?> }

// The supply, and each one from there to the wall.
fn Plugs.chain(self, supply: Int?) -> List<Int> {
  var chain = List<Int>(), next = supply
  while next is some(at) {
    chain.push(at)
    next = @fed_by[at]
  }

  chain
}

// Returns the error, or "" if the move is made.
fn Plugs.move(edit self, supply: Int, fed_by: Int?) -> Text {
  if @chain(fed_by).has(supply) { return "400 loop" }
  var moved = copy self
  moved.fed_by[supply] = fed_by
  for other in 0..@fed_by.size {
    if moved.chain(other).size > 16 { return "400 chain_too_long" }
  }

  self = moved
  ""
}

type SupplyNumber = Int where 0 <= it < 24
type Moves = List<(SupplyNumber, SupplyNumber?)> where it.size <= 8

fn numbered(supply: Int) -> Text { supply.zero_pad(2) }

test "after any moves, a cut is held just if the new wiring takes it to a protected board" (
  moves: Moves,
  protected_on: SupplyNumber,
  hung_on: SupplyNumber,
) {
  set_time_limit(5m)
  with_server(() => {
    // There are two chains of 12, so that one move can make too long a chain.
    var plugs = Plugs {
      fed_by: List.filled_by(24, i => if i % 12 == 0 { none } else { some(i - 1) }),
    }

    for supply, fed_by in plugs.fed_by { add_supply(numbered(supply), fed_by.map(numbered)) }
    _ = put_board("cam", numbered(protected_on))
    _ = protect("cam")
    add_hung_board("pi", numbered(hung_on))

    for (supply, fed_by) in moves {
      reply = move_supply(numbered(supply), fed_by.map(n => numbered(n)))
      expect plugs.move(supply, fed_by) == if reply.status() == 200 { "" } else { refusal(reply) }
    }

    listed = json.parse(ann().get("/supplies").body)
    for supply, fed_by in plugs.fed_by {
      expect listed.at("items").item(supply).at("fed_by").opt_text() == fed_by.map(numbered)
    }

    is_held = plugs.chain(protected_on).has(hung_on)
    expect remedy_in(prints("pi", "")) == if is_held { "" } else { "cut_power" }
  })
}

type BoardName = pi | bone
type KindName = first | second

data Ban { reset: Bool, cut_power: Bool, reinstall: Bool }

fn Ban.remedies(self) -> List<Remedy> {
  Remedy.all.filter(remedy => [false, @reset, @cut_power, @reinstall][Int(remedy)])
}

type Action =
  | hangs(BoardName)  // It crashes, and its agent watches for as long as it may take to boot.
  | answers(BoardName, Bool)
  | loses_port(BoardName)
  | protects(BoardName)
  | releases(BoardName)
  | resumes(BoardName)
  | gives_kind(BoardName, KindName?)
  | edits_kind(KindName, Ban)
  | minutes_pass(Minutes)
  | server_crashes

type Actions = List<Action> where it.size <= 24

// An instruction as its agent read it.
data Told { id: Text, remedy: Remedy, supply: Text?, expires_at: Moment }

// What the people and agents at the bench know of a board, from the replies alone.
data Known {
  protections: List<Text> = [],
  unanswered: Told? = none,
  attempts: Set<Text> = Set(),
  kind: KindName? = none,
}

type Lab { boards: List<Known> = [Known {}, Known {}], forbids: List<List<Remedy>> = [[], []] }

// Whether an agent whose clock is up to two minutes slow may yet act on the board, or cut its
// power.
fn Lab.is_at_risk(self, board: BoardName) -> Bool {
  BoardName.all.any(other => {
    told = @boards[Int(other)].unanswered else return false
    reaches = other == board or told.supply == "strip"
    reaches and Clock.now() < told.expires_at + 2m
  })
}

// Whether an agent may yet do something to any board that its kind forbids.
fn Lab.may_defy_a_kind(self) -> Bool {
  for board in BoardName.all {
    forbids = @forbids[Int(@boards[Int(board)].kind else continue)]
    for other in BoardName.all {
      told = @boards[Int(other)].unanswered else continue
      reaches = other == board or told.supply == "strip"
      if reaches and Clock.now() < told.expires_at + 2m and forbids.has(told.remedy) { return true }
    }
  }

  false
}

// A change to the kinds has to be made, unless it comes too late.
fn Lab.expect_change(edit self, reply: Reply, change: fn(edit Lab)) {
  var changed = copy self
  change(edit changed)
  expect reply.status() == if changed.may_defy_a_kind() { 409 } else { 200 }
  if reply.status() == 200 { self = changed }
}

fn Lab.read(edit self, board: BoardName, reply: Reply) {
  if remedy_in(reply) == "" { return }
  id = reply.text_at("instructions.0.id")
  is_cut = remedy_in(reply) == "cut_power"
  edit known = @boards[Int(board)]
  known.attempts.add(id)
  known.unanswered = Told {
    id,
    remedy: Remedy.from_name(remedy_in(reply)) else panic("it's a remedy"),
    supply: if is_cut { reply.text_at("instructions.0.supply") } else { none },
    expires_at: time.parse(reply.text_at("instructions.0.expires_at")) else panic("it's a time"),
  }

  expect events_of(board.name).contains(id)
}

fn Lab.act(edit self, action: Action) {
  match action {
    :hangs(board) => {
      @read(board, prints(board.name, "Kernel panic"))
      wait(61s)
      @read(board, prints(board.name, ""))
    }
    :answers(board, is_done) => if @boards[Int(board)].unanswered.take() is some(told) {
      @read(board, prints(board.name, "", Answer { id: told.id, done: is_done }))
    }
    :loses_port(board) => @read(board, prints(board.name, none))
    :protects(board) => {
      is_refused = @is_at_risk(board)
      reply = protect(board.name)
      expect reply.status() == if is_refused { 409 } else { 201 }
      if not is_refused { @boards[Int(board)].protections.push(reply.text_at("id")) }
    }
    :releases(board) => if @boards[Int(board)].protections.pop() is some(id) {
      expect ann().delete("/boards/{board.name}/protections/{id}").status() == 204
    }
    :resumes(board) => if resume(board.name).status() == 200 {
      @boards[Int(board)].attempts.clear()
    }
    :gives_kind(board, kind) => {
      (agent, supply) = if board is :pi { ("left", "strip") } else { ("right", "hub") }
      reply = put_board(board.name, supply, agent, some(kind?.name), max_attempts: 3)
      @expect_change(reply, lab => lab.boards[Int(board)].kind = kind)
    }
    :edits_kind(kind, ban) => {
      reply = forbid(kind.name, ban.remedies())
      @expect_change(reply, lab => lab.forbids[Int(kind)] = ban.remedies())
    }
    // The extra seconds give the job that lapses an instruction its turn.
    :minutes_pass(minutes) => wait(1m * minutes + 5s)
    :server_crashes => crash_server()
  }
}

test "by what they're told, no agent may defy a protection, a kind or a limit on attempts" (
  actions: Actions,
) {
  set_time_limit(5m)
  with_bench(() => {
    _ = put_board("pi", "strip", max_attempts: 3)
    _ = put_board("bone", "hub", "right", max_attempts: 3)
    for kind in KindName.all { _ = put_kind(kind.name) }

    // This leaves the strip due to be cut, which random actions would seldom do.
    var lab = Lab {}
    for action in [Action.gives_kind(:bone, :first), :hangs(:pi), :answers(:pi, true)] {
      lab.act(action)
    }

    wait(61s)

    for action in actions {
      lab.act(action)
      expect not lab.may_defy_a_kind()
      for board in BoardName.all {
        known = lab.boards[Int(board)]
        expect known.protections.is_empty() or not lab.is_at_risk(board)
        expect known.attempts.size <= 3
      }
    }
  })
}

// Everyone shares one bench. This leaves a power cut out, which a search would seldom reach.
fn set_up_customer(name: Str) -> Customer {
  (supply, hung, neighbor) = ("{name}-strip", "{name}-hung", "{name}-neighbor")
  add_supply(supply)
  add_supply("{name}-hub", supply)
  for board in [hung, neighbor, "{name}-spare"] { _ = put_board(board, supply) }
  add_supply("{name}-spare")
  for list in ["boards", "supplies"] { _ = ann().delete("/{list}/{name}-spare") }
  add_message(name, "uart:~$", :ready)
  messages = Stage.all.map(stage => Message { text: "=> ", stage })
  kind = Kind {
    messages,
    shared_messages: false,
    heartbeats: ["a", "b"],
    forbids: [:reset, :cut_power, :reinstall],
  }

  _ = put_kind(name, json.encode(kind))
  _ = put_kind("{name}-plain")
  _ = put_board(neighbor, supply, kind: "{name}-plain", times: quick)
  protection = protect(neighbor)
  crash_beyond_reset(hung)
  _ = resume(hung)
  crash_beyond_reset(hung)
  _ = release(neighbor, protection)
  _ = prints(hung, "")
  agent = client("left")
  Customer {
    people: [ann(), agent],
    refused: [(agent, "/* except /check-ins /healthz"), (ann(), "/check-ins")],
  }
}

test "agents and engineers keep to their own routes" {
  set_time_limit(5m)
  access_test.run(with_server, set_up_customer, [:shared("/*")])
}

test "no sequence of requests breaks a rule" (seed: request_search.Seed) {
  set_time_limit(5m)
  request_search.run(with_server, seed, set_up_customer)
}
