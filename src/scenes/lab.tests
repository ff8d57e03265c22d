// Drawn histories, against a model of what the people and agents at the bench have been told.
import time
import server/scenarios { Reply, wait }
import ../ladder { Remedy }
import ./steps {
  Answer, Minutes, ann, crash_server, events_of, forbid, prints, protect, put_board, put_kind,
  remedy_in, resume, with_bench,
}

with scenarios

type BoardName = pi | bone
type KindName = first | second

data Ban { reset: Bool, cut_power: Bool, reinstall: Bool }

fn Ban.remedies(self) -> List<Remedy> {
  Remedy.all.filter(remedy => [false, @reset, @cut_power, @reinstall][Int(remedy)])
}

type Action =
  | hangs(BoardName)  // It crashes, and its agent watches for as long as it may take to boot.
  | answers(BoardName, Bool)
  | loses_port(BoardName)
  | protects(BoardName)
  | releases(BoardName)
  | resumes(BoardName)
  | gives_kind(BoardName, KindName?)
  | edits_kind(KindName, Ban)
  | minutes_pass(Minutes)
  | server_crashes

type Actions = List<Action> where it.size <= 24

// An instruction as its agent read it.
data Told { id: Text, remedy: Remedy, supply: Text?, expires_at: Moment }

// What the people and agents at the bench know of a board, from the replies alone.
data Known {
  protections: List<Text> = [],
  unanswered: Told? = none,
  attempts: Set<Text> = Set(),
  kind: KindName? = none,
}

type Lab { boards: List<Known> = [Known {}, Known {}], forbids: List<List<Remedy>> = [[], []] }

// Whether an agent whose clock is up to two minutes slow may yet act on the board, or cut its
// power.
fn Lab.is_at_risk(self, board: BoardName) -> Bool {
  BoardName.all.any(other => {
    told = @boards[Int(other)].unanswered else return false
    reaches = other == board or told.supply == "strip"
    reaches and Clock.now() < told.expires_at + 2m
  })
}

// Whether an agent may yet do something to any board that its kind forbids.
fn Lab.may_defy_a_kind(self) -> Bool {
  for board in BoardName.all {
    forbids = @forbids[Int(@boards[Int(board)].kind else continue)]
    for other in BoardName.all {
      told = @boards[Int(other)].unanswered else continue
      reaches = other == board or told.supply == "strip"
      if reaches and Clock.now() < told.expires_at + 2m and forbids.has(told.remedy) { return true }
    }
  }

  false
}

// A change to the kinds has to be made, unless it comes too late.
fn Lab.expect_change(edit self, reply: Reply, change: fn(edit Lab)) {
  var changed = copy self
  change(edit changed)
  expect reply.status() == if changed.may_defy_a_kind() { 409 } else { 200 }
  if reply.status() == 200 { self = changed }
}

fn Lab.read(edit self, board: BoardName, reply: Reply) {
  if remedy_in(reply) == "" { return }
  id = reply.text_at("instructions.0.id")
  is_cut = remedy_in(reply) == "cut_power"
  edit known = @boards[Int(board)]
  known.attempts.add(id)
  known.unanswered = Told {
    id,
    remedy: Remedy.from_name(remedy_in(reply)) else panic("it's a remedy"),
    supply: if is_cut { reply.text_at("instructions.0.supply") } else { none },
    expires_at: time.parse(reply.text_at("instructions.0.expires_at")) else panic("it's a time"),
  }

  expect events_of(board.name).contains(id)
}

fn Lab.act(edit self, action: Action) {
  match action {
    :hangs(board) => {
      @read(board, prints(board.name, "Kernel panic"))
      wait(61s)
      @read(board, prints(board.name, ""))
    }
    :answers(board, is_done) => if @boards[Int(board)].unanswered.take() is some(told) {
      @read(board, prints(board.name, "", Answer { id: told.id, done: is_done }))
    }
    :loses_port(board) => @read(board, prints(board.name, none))
    :protects(board) => {
      is_refused = @is_at_risk(board)
      reply = protect(board.name)
      expect reply.status() == if is_refused { 409 } else { 201 }
      if not is_refused { @boards[Int(board)].protections.push(reply.text_at("id")) }
    }
    :releases(board) => if @boards[Int(board)].protections.pop() is some(id) {
      expect ann().delete("/boards/{board.name}/protections/{id}").status() == 204
    }
    :resumes(board) => if resume(board.name).status() == 200 {
      @boards[Int(board)].attempts.clear()
    }
    :gives_kind(board, kind) => {
      (agent, supply) = if board is :pi { ("left", "strip") } else { ("right", "hub") }
      reply = put_board(board.name, supply, agent, some(kind?.name), max_attempts: 3)
      @expect_change(reply, lab => lab.boards[Int(board)].kind = kind)
    }
    :edits_kind(kind, ban) => {
      reply = forbid(kind.name, ban.remedies())
      @expect_change(reply, lab => lab.forbids[Int(kind)] = ban.remedies())
    }
    // The extra seconds give the job that lapses an instruction its turn.
    :minutes_pass(minutes) => wait(1m * minutes + 5s)
    :server_crashes => crash_server()
  }
}

test "by what they're told, no agent may defy a protection, a kind or a limit on attempts" (
  actions: Actions,
) {
  set_time_limit(5m)
  with_bench(() => {
    _ = put_board("pi", "strip", max_attempts: 3)
    _ = put_board("bone", "hub", "right", max_attempts: 3)
    for kind in KindName.all { _ = put_kind(kind.name) }

    // This leaves the strip due to be cut, which random actions would seldom do.
    var lab = Lab {}
    for action in [Action.gives_kind(:bone, :first), :hangs(:pi), :answers(:pi, true)] {
      lab.act(action)
    }

    wait(61s)

    for action in actions {
      lab.act(action)
      expect not lab.may_defy_a_kind()
      for board in BoardName.all {
        known = lab.boards[Int(board)]
        expect known.protections.is_empty() or not lab.is_at_risk(board)
        expect known.attempts.size <= 3
      }
    }
  })
}
