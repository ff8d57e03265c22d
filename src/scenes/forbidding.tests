// Remedies that a board's kind forbids, or its neighbor's.
import tasks
import server/scenarios { Reply, wait }
import ../kind { Forbidden }
import ../main { with_server }
import ./quick_agent { QuickAgent }
import ./steps {
  add_supply, ann, confirm, crash_beyond_reset, cut_forbidden_by, forbid, obey, prints, protect,
  put_board, put_kind, quick, refusal, remedy_in, shown, story, with_bench,
}

with scenarios

// "pi" is alone on its supply, has the kind "fussy", and has just crashed.
fn crash_forbidding(forbids: Forbidden) -> QuickAgent {
  add_supply("strip")
  _ = forbid("fussy", forbids)
  QuickAgent("Kernel panic", kind: "fussy", supply: "strip")
}

test "a board whose kind forbids a reinstall waits for a person after its cut" {
  with_server(() => {
    var agent = crash_forbidding([:reinstall])
    agent.watch(3, _ => "")
    expect agent.remedies.join(" ") == "reset cut_power" and shown("pi").int_at("attempts") == 2
    expect story("pi").ends_with("failed out_of_remedies")
  })
}

test "skipping what's forbidden uses no attempt, and counts no failure" {
  with_server(() => {
    var agent = crash_forbidding([:reset, :cut_power])
    agent.await_instruction()
    expect agent.remedies == ["reinstall"]
    expect shown("pi").int_at("attempts") == 1 and shown("pi").int_at("failures.size") == 0
  })
}

test "a crashed board whose kind forbids everything is out of remedies at once" {
  with_server(() => {
    var agent = crash_forbidding([:reset, :cut_power, :reinstall])
    agent.await_instruction()
    expect story("pi") == "stalled out_of_remedies"
  })
}

test "a board's instruction can't be forbidden until it lapses, even if it's no longer sent" {
  with_server(() => {
    var agent = crash_forbidding([])
    agent.await_instruction()
    _ = forbid("other", [:reset])
    _ = put_board("earlier", none, kind: "fussy", times: quick)
    _ = prints("pi", each("", "login:"))
    wait(235s)
    expect refusal(forbid("fussy", [:reset])) == "409 remedy_under_way"
    expect refusal(put_board("pi", "strip", kind: "other", times: quick)) == "409 remedy_under_way"

    // Neither has changed anything, even for a board that has no instruction.
    expect ann().get("/kinds/fussy").json_at("forbids") == "[]"
    expect shown("pi").text_at("kind") == "fussy"
    _ = prints("earlier", "Kernel panic")
    wait(1s)
    expect obey("earlier") == "reset"

    expect forbid("fussy", [:cut_power, :reinstall]).status() == 200
    wait(10s)
    expect forbid("fussy", [:reset]).status() == 200
    expect put_board("pi", "strip", kind: "other", times: quick).status() == 200
  })
}

// "pi" has the kind "plain". Its reset has failed, and the protected "cam" holds its cut.
fn leave_pi_held() {
  _ = put_kind("plain")
  _ = forbid("disk", [:cut_power])
  _ = put_board("pi", "strip", kind: "plain", times: quick)
  _ = put_board("cam", "hub")
  _ = protect("cam")
  crash_beyond_reset("pi")
  expect remedy_in(prints("pi", "")) == "" and shown("pi").text_at("status") == "held"
}

test "a held board is reinstalled at its next report, once its own kind forbids the cut" {
  with_bench(() => {
    leave_pi_held()
    _ = if each(true, false) {
      put_board("pi", "strip", kind: "disk", times: quick)
    } else {
      forbid("plain", [:cut_power])
    }

    expect remedy_in(prints("pi", "")) == "reinstall" and shown("pi").int_at("attempts") == 2
  })
}

test "a held board waits for a person at its next report, once a neighbor's kind forbids the cut" {
  with_bench(() => {
    leave_pi_held()
    _ = put_board("cam", "hub", kind: "disk", times: quick)
    expect remedy_in(prints("pi", "")) == "" and cut_forbidden_by() == "cam"
  })
}

test "a strip isn't cut if it feeds an unwatched board whose kind forbids that" {
  with_bench(() => {
    _ = forbid("disk", [:cut_power])
    _ = put_board("tape", "strip", kind: "disk")
    _ = put_board("nas", "hub", kind: "disk")
    _ = put_board("elsewhere", none, kind: "disk")
    if each(none, some("nas"), some("bone")) is some(board) { _ = protect(board) }
    crash_beyond_reset("pi")
    expect obey("pi") == "" and cut_forbidden_by() == "nas"

    for board in ["nas", "tape"] {
      expect put_board(board, "hub", kind: some(none)).status() == 200
    }

    expect obey("pi") == "" and cut_forbidden_by() == "nas"
    expect story("pi") == "stalled instructed carried_out failed cut_forbidden"
  })
}

test "a hub is cut though the strip above it feeds a board whose kind forbids cuts" {
  with_bench(() => {
    _ = forbid("disk", [:cut_power])
    _ = put_board("nas", "strip", kind: "disk")
    _ = put_board("pi", "hub")
    crash_beyond_reset("pi")
    expect prints("pi", "").text_at("instructions.0.supply") == "hub"
    expect put_board("tape", "strip", kind: "disk").status() == 201
  })
}

// "pi" is due to have the strip cut, which would reach "cam".
fn leave_cam_in_reach() {
  _ = put_kind("plain")
  _ = forbid("disk", [:cut_power])
  _ = put_board("cam", "hub", kind: "plain", times: quick)
  _ = put_board("nas", none, kind: "disk")
  crash_beyond_reset("pi")
}

type Forbidding = neighbors_kind | own_kind | new_board | moved_board | edited_kind

fn forbid_cut_by(way: Forbidding) -> Reply {
  match way {
    :neighbors_kind => put_board("cam", "hub", kind: "disk", times: quick)
    :own_kind => put_board("pi", "strip", kind: "disk", times: quick)
    :new_board => put_board("tape", "hub", kind: "disk")
    :moved_board => put_board("nas", "hub")
    :edited_kind => forbid("plain", [:cut_power])
  }
}

test "a cut that's out can't be forbidden in any way, until it's answered" {
  with_bench(() => {
    leave_cam_in_reach()
    cut = prints("pi", "")
    before = ann().get("/boards").body + ann().get("/kinds").body
    for way in Forbidding.all { expect refusal(forbid_cut_by(way)) == "409 remedy_under_way" }
    expect ann().get("/boards").body + ann().get("/kinds").body == before
    expect forbid("plain", [:reinstall]).status() == 200

    confirm(cut)
    expect Forbidding.all.map(way => forbid_cut_by(way).status()) == [200, 200, 201, 200, 200]
  })
}

test "when forbidding a cut races it, exactly one wins" {
  with_bench(() => {
    leave_cam_in_reach()
    way = each(Forbidding.all)
    won = simulate(only: [], () => tasks.map_index(2, i => {
      if i == 0 {
        forbid_cut_by(way).status() is 200 | 201
      } else {
        remedy_in(prints("pi", "")) == "cut_power"
      }
    }))

    expect won[0] != won[1]
  })
}
