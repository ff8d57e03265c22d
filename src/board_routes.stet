// The routes by which engineers set up boards and look at them.
import error
import json { Json }
import server/http { Request, Response, Staff }
import server/verbs { Verbs }
import ./access
import ./bench
import ./board { AttemptLimit, Board, Seconds, Setup }
import ./board_view { BoardView, Status, status, view }
import ./events { Ending, Entry }
import ./names { Name, Remark }
import ./paging { Page, PageSize }
import ./refusals { remedy_under_way, unknown_supply }
import ./state { database }

pub fn add_routes(edit router: http.Router<Text>) {
  router.read("GET /boards", list)
  router.read("GET /boards/:name", show)
  router.write("PUT /boards/:name", set_up)
  router.write("DELETE /boards/:name", remove)
  router.write("POST /boards/:name/resume", resume)
  router.write("DELETE /boards/:name/failures", forget_failures)
}

data Search is http.Query {
  status: Status? = none,
  kind: Name? = none,
  from: Text = "",
  limit: PageSize = 100,
}

fn list(_: Staff<Text>, request: Request, search: Search) -> Page<BoardView> {
  now = Clock.now()
  database.read(request, state => {
    page = state.boards.all().page<BoardView>(search.from, search.limit, (name, board) => {
      if search.status is some(wanted) and status(board, now) != wanted { return none }
      if search.kind is some(wanted) and board.setup.kind != wanted { return none }
      view(name, board, now)
    })

    Page { items: page.items, next: page.next }
  })
}

fn show(_: Staff<Text>, request: Request, name: Name) -> BoardView {
  now = Clock.now()
  database.read(request, state => view(name, error.found(state.boards.get(name)), now))
}

type AgentName = Text where 1 <= it.size <= 200

data NewSetup is Json {
  agent: AgentName,
  // This has to be sent, even as null, or leaving it out would unplug a protected board on paper.
  supply: Text??,
  max_attempts: AttemptLimit = 6,
  boot_seconds: Seconds = 300,
  idle_seconds: Seconds = 1_800,
  kind: Text??,  // Leaving this out keeps the board's kind, and null clears it.
}

fn set_up(engineer: Staff<Text>, request: Request, name: Name, new: NewSetup) -> Response {
  supply = error.check_field("supply", new.supply, "is needed, and may be null")
  database.write(request, engineer, (state, tx) => {
    access.require_engineer(tx)
    feeds = state.feeds_through(supply) else fail unknown_supply()
    kind = new.kind else state.boards.get(name)?.setup.kind
    forbids = state.find_kind(kind)?.forbids
      else fail error.bad_request("There's no such kind.", code: "unknown_kind")
    setup = Setup {
      agent: new.agent,
      feeds,
      max_attempts: new.max_attempts,
      boot_seconds: new.boot_seconds,
      idle_seconds: new.idle_seconds,
      kind,
      forbids,
    }

    is_new = not state.boards.has(name)
    var board = state.boards.get(name) else Board(setup)
    if refusals.is_too_late_to_set_up(state, board, setup) { fail remedy_under_way() }

    board.set_up(setup)
    state.boards.put(name, board)
    http.json_of(if is_new { 201 } else { 200 }, view(name, board, tx.now))
  })
}

fn remove(engineer: Staff<Text>, request: Request, name: Name) -> Response {
  database.write(request, engineer, (state, tx) => {
    access.require_engineer(tx)
    var log = List<Entry>(), board = error.found(state.boards.get(name))
    if board.is_protected() {
      fail error.conflict("This board is protected.", code: "protected")
    }

    if refusals.is_too_late_to_step_in(board) { fail remedy_under_way() }

    board.step_in(Ending { outcome: :removed, by: tx.user_id }, edit log)
    bench.save(edit state, edit tx, name, board, log)
    state.boards.remove(name)
    http.empty(204)
  })
}

data Resumption is Json { note: Remark? = none }

// Ends the board's recovery, which gives it its attempts back.
fn resume(engineer: Staff<Text>, request: Request, name: Name, sent: Resumption) -> Response {
  database.write(request, engineer, (state, tx) => {
    access.require_engineer(tx)
    var log = List<Entry>(), board = error.found(state.boards.get(name))
    if board.recovery is none {
      fail error.conflict("This board isn't in a recovery.", code: "no_recovery")
    }

    if refusals.is_too_late_to_step_in(board) { fail remedy_under_way() }

    board.step_in(Ending { outcome: :resumed, by: tx.user_id, note: sent.note }, edit log)
    bench.save(edit state, edit tx, name, board, log)
    http.json_of(200, view(name, board, tx.now))
  })
}

fn forget_failures(engineer: Staff<Text>, request: Request, name: Name) -> Response {
  database.write(request, engineer, (state, _) => {
    var board = error.found(state.boards.get(name))
    board.forget_failures()
    state.boards.put(name, board)
    http.empty(204)
  })
}
