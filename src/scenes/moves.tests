// Plugging a supply in somewhere else.
import json
import tasks
import server/scenarios { Reply, wait }
import ../main { with_server }
import ./steps {
  add_supply, ann, boards_and_history, client, confirm, crash_beyond_reset, crash_server,
  cut_forbidden_by, events_of, forbid, move_supply, next_instruction, obey, prints, protect,
  put_board, quick, refusal, remedy_in, shown, story,
}

with scenarios

// "east" and "west" are at the wall, "hub" is fed by "east", and the board "cam" is on "hub".
fn with_two_strips(scene: fn()) {
  with_server(() => {
    for strip in ["east", "west"] { add_supply(strip) }
    add_supply("hub", "east")
    expect put_board("cam", "hub", times: quick).status() == 201
    scene()
  })
}

test "a supply is moved to another or to the wall, and that's saved" {
  with_two_strips(() => {
    (moved, hub) = (move_supply("hub", "west"), `{"name":"hub","fed_by":"west"}`)
    expect moved.status() == 200 and moved.body == hub
    expect ann().get("/supplies").json_at("items.1") == hub
    crash_server()
    expect ann().get("/supplies").json_at("items.1") == hub
    expect shown("cam").text_at("supply") == "hub"
    expect ann().delete("/supplies/east").status() == 204
    expect refusal(ann().delete("/supplies/west")) == "409 in_use"

    unplugged = move_supply("hub", none)
    expect unplugged.status() == 200 and unplugged.body == `{"name":"hub","fed_by":null}`
    expect ann().delete("/supplies/west").status() == 204
  })
}

test "a move needs an engineer, two known supplies and no loop" {
  with_two_strips(() => {
    before = ann().get("/supplies").body
    missing = ann().put("/supplies/hub", `{}`)
    expect missing.status() == 400 and missing.text_at("field") == "fed_by"
    expect ann().put("/supplies/hub", `{"name":"hub","fed_by":"west"}`).status() == 400
    for unknown in ["nosuch", "", "X".repeat(10_000)] {
      expect refusal(move_supply("hub", unknown)) == "400 unknown_supply"
    }

    for name in ["hub", "east"] { expect refusal(move_supply(name, "hub")) == "400 loop" }
    for body in [`{"fed_by":"west"}`, `{"fed_by":"nosuch"}`, `{"fed_by":null}`, `{}`] {
      expect ann().put("/supplies/nosuch", body).status() == 404
    }

    expect client("left").put("/supplies/hub", `{"fed_by":"west"}`).status() == 403
    expect ann().get("/supplies").body == before
  })
}

// "s1" is at the wall, and feeds each of the others up to "s15" in turn. "mini" is fed by "hub".
fn add_long_chain() {
  add_supply("s1")
  for i in 2..=15 { add_supply("s{i}", "s{i - 1}") }
  add_supply("mini", "hub")
}

test "a move counts the supplies below it toward the 16 in a chain" {
  with_two_strips(() => {
    add_long_chain()
    expect refusal(move_supply("hub", "s15")) == "400 chain_too_long"
    expect move_supply("hub", "s14").status() == 200
    expect refusal(ann().post("/supplies", `{"name":"a","fed_by":"mini"}`)) == "400 chain_too_long"
    expect refusal(move_supply("west", "mini")) == "400 chain_too_long"
    expect refusal(move_supply("s1", "mini")) == "400 loop"

    expect move_supply("s2", none).status() == 200
    expect move_supply("west", "mini").status() == 200
  })
}

// Adds a board to the supply, and leaves it due a power cut at its next check-in.
fn add_hung_board(name: Str, supply: Str) {
  expect put_board(name, supply, times: quick).status() == 201
  crash_beyond_reset(name)
}

test "a held cut goes ahead at the next report, once the protected board's hub has moved away" {
  with_two_strips(() => {
    protection = protect("cam")
    add_hung_board("pi", "east")
    expect remedy_in(prints("pi", "")) == "" and shown("pi").text_at("held_by") == "cam"

    before = boards_and_history()
    expect move_supply("hub", "west").status() == 200 and boards_and_history() == before
    expect shown("cam").text_at("protections.0.id") == protection.text_at("id")
    expect prints("pi", "").text_at("instructions.0.supply") == "east"
    expect shown("pi").int_at("attempts") == 2
  })
}

test "a board that forbids cuts takes that along, from two supplies below the one that's moved" {
  with_two_strips(() => {
    add_supply("mini", "hub")
    _ = forbid("disk", [:cut_power])
    _ = put_board("nas", "mini", kind: "disk")
    expect move_supply("hub", "west").status() == 200
    add_hung_board("rock", "east")
    expect prints("rock", "").text_at("instructions.0.supply") == "east"
    add_hung_board("pi", "west")
    expect remedy_in(prints("pi", "")) == "" and cut_forbidden_by() == "nas"

    expect move_supply("hub", none).status() == 200
    expect obey("pi") == "" and cut_forbidden_by() == "nas"
  })
}

// "cam" has crashed. Returns the reply that tells its agent to reset it.
fn leave_cam_instructed() -> Reply {
  _ = prints("cam", "Kernel panic")
  reset = next_instruction("cam")
  expect remedy_in(reset) == "reset"
  reset
}

test "a supply isn't moved while a board that it feeds has an instruction out" {
  with_two_strips(() => {
    reset = leave_cam_instructed()
    before = ann().get("/supplies").body + boards_and_history()
    for name in ["hub", "east"] {
      expect refusal(move_supply(name, "west")) == "409 remedy_under_way"
    }

    expect move_supply("hub", "east").status() == 200 and move_supply("east", none).status() == 200
    expect ann().get("/supplies").body + boards_and_history() == before

    confirm(reset)
    recovery = shown("cam").text_at("recovery")
    expect move_supply("hub", "west").status() == 200
    cam = shown("cam")
    expect cam.text_at("stage") == "crashed" and cam.text_at("recovery") == recovery
    expect cam.int_at("attempts") == 1
    expect next_instruction("cam").text_at("instructions.0.supply") == "hub"
  })
}

test "a move's other errors come before an instruction, which holds it up until it lapses" {
  with_two_strips(() => {
    add_long_chain()
    _ = leave_cam_instructed()
    _ = prints("cam", each("", "login:"))
    expect refusal(move_supply("hub", "nosuch")) == "400 unknown_supply"
    expect refusal(move_supply("hub", "mini")) == "400 loop"
    expect refusal(move_supply("hub", "s15")) == "400 chain_too_long"
    expect move_supply("mini", "west").status() == 200  // It feeds no board.

    wait(235s)
    expect refusal(move_supply("hub", "west")) == "409 remedy_under_way"
    wait(10s)
    expect move_supply("hub", "west").status() == 200
  })
}

// "cam" gets a protection, or a kind that forbids cuts.
fn spare_cam(by_kind: Bool) {
  _ = forbid("disk", [:cut_power])
  if by_kind {
    expect put_board("cam", "hub", kind: "disk", times: quick).status() == 200
  } else {
    expect protect("cam").status() == 201
  }
}

test "a board that's protected or forbids cuts isn't moved into a cut that's out" {
  with_two_strips(() => {
    spare_cam(by_kind: each(false, true))
    add_supply("mini", "west")
    add_hung_board("pi", "west")
    cut = prints("pi", "")
    (name, fed_by) = (each("hub", "east"), each("west", "mini"))
    before = ann().get("/supplies").body + boards_and_history()
    expect refusal(move_supply(name, fed_by)) == "409 remedy_under_way"
    expect ann().get("/supplies").body + boards_and_history() == before

    confirm(cut)
    expect move_supply(name, fed_by).status() == 200
  })
}

test "a cut that's out restarts a board that's moved into its reach, and not one that's moved away" {
  with_two_strips(() => {
    (cut_supply, is_reached) = each(("west", true), ("east", false))
    _ = put_board("cam", "hub")
    confirm(leave_cam_instructed(), "login:")
    add_hung_board("pi", cut_supply)
    cut = prints("pi", "")
    expect cut.text_at("instructions.0.supply") == cut_supply

    expect move_supply("hub", "west").status() == 200
    expect protect("cam").status() == if is_reached { 409 } else { 201 }
    confirm(cut)
    expect story("cam").ends_with(if is_reached { "came_up neighbor_cut" } else { "came_up" })
  })
}

test "when two moves race that would make a loop or too long a chain, exactly one wins" {
  with_two_strips(() => {
    add_long_chain()
    other = each("mini", "s14")
    won = simulate(only: [], () => tasks.map_index(2, i => {
      reply = if i == 0 { move_supply("hub", "west") } else { move_supply("west", other) }
      reply.status() == 200
    }))

    expect won[0] != won[1]
  })
}

test "whatever fails, a move takes all that the supply feeds, or changes nothing" {
  with_two_strips(() => {
    add_supply("mini", "hub")
    _ = put_board("nas", "mini")
    reply = simulate(() => move_supply("hub", "west"))
    is_moved = ann().get("/supplies").text_at("items.1.fed_by") == "west"
    if reply.end is :status(200) { expect is_moved }
    if reply.end is :status(400..=499 | 507) { expect not is_moved }

    // A strip is in use if any supply or board still has its power from there.
    (unused, used) = if is_moved { ("east", "west") } else { ("west", "east") }
    expect ann().delete("/supplies/{unused}").status() == 204
    expect refusal(ann().delete("/supplies/{used}")) == "409 in_use"
  })
}

test "when a spared board's move races a cut, they aren't both granted, and neither is lost" {
  with_two_strips(() => {
    spare_cam(by_kind: each(false, true))
    add_hung_board("pi", "west")

    // The store stops a check-in that can't read the history from disk, and a simulation takes that
    // for a panic. The test above has a move meet disk errors.
    replies = simulate(except: [:error], () => tasks.map_index(2, i => {
      if i == 0 { move_supply("hub", "west") } else { prints("pi", "") }
    }))

    is_moved = ann().get("/supplies").text_at("items.1.fed_by") == "west"
    is_cut = events_of("pi").contains("cut_power")
    expect not (is_moved and is_cut)
    if replies[0].end is :status(200) { expect is_moved }
    if replies[0].end is :status(409) { expect is_cut and not is_moved }
    if replies[1].end is :status(200) and remedy_in(replies[1]) != "" { expect is_cut }
  })
}

// A plain model of the wiring, which has only what each supply is plugged into.
type Plugs { fed_by: List<Int?> }

// The supply, and each one from there to the wall.
fn Plugs.chain(self, supply: Int?) -> List<Int> {
  var chain = List<Int>(), next = supply
  while next is some(at) {
    chain.push(at)
    next = @fed_by[at]
  }

  chain
}

// Returns the error, or "" if the move is made.
fn Plugs.move(edit self, supply: Int, fed_by: Int?) -> Text {
  if @chain(fed_by).has(supply) { return "400 loop" }
  var moved = copy self
  moved.fed_by[supply] = fed_by
  for other in 0..@fed_by.size {
    if moved.chain(other).size > 16 { return "400 chain_too_long" }
  }

  self = moved
  ""
}

type SupplyNumber = Int where 0 <= it < 24
type Moves = List<(SupplyNumber, SupplyNumber?)> where it.size <= 8

fn numbered(supply: Int) -> Text { supply.zero_pad(2) }

test "after any moves, a cut is held just if the new wiring takes it to a protected board" (
  moves: Moves,
  protected_on: SupplyNumber,
  hung_on: SupplyNumber,
) {
  set_time_limit(5m)
  with_server(() => {
    // There are two chains of 12, so that one move can make too long a chain.
    var plugs = Plugs {
      fed_by: List.filled_by(24, i => if i % 12 == 0 { none } else { some(i - 1) }),
    }

    for supply, fed_by in plugs.fed_by { add_supply(numbered(supply), fed_by.map(numbered)) }
    _ = put_board("cam", numbered(protected_on))
    _ = protect("cam")
    add_hung_board("pi", numbered(hung_on))

    for (supply, fed_by) in moves {
      reply = move_supply(numbered(supply), fed_by.map(n => numbered(n)))
      expect plugs.move(supply, fed_by) == if reply.status() == 200 { "" } else { refusal(reply) }
    }

    listed = json.parse(ann().get("/supplies").body)
    for supply, fed_by in plugs.fed_by {
      expect listed.at("items").item(supply).at("fed_by").opt_text() == fed_by.map(numbered)
    }

    is_held = plugs.chain(protected_on).has(hung_on)
    expect remedy_in(prints("pi", "")) == if is_held { "" } else { "cut_power" }
  })
}
