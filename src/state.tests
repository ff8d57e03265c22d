// These tests break each rule in `State.rules` on purpose. The routes never do, so nothing else
// would notice if a rule were weakened or removed.
import ./board { AttemptLimit, Power, Protection, Setup }
import ./events { Ending, Entry, Neighbor }
import ./kind { Forbidden }
import ./reports { Result }
import ./vocabulary { Vocabulary }

fn board_on(feeds: [Text]) -> Board {
  Board(Setup { agent: "left", feeds, max_attempts: 3, boot_seconds: 60, idle_seconds: 60 })
}

fn protected_on(feeds: [Text]) -> Board {
  var board = board_on(feeds)
  board.protect(Protection { id: "p", by: "ann", since: Moment.epoch(), reason: "soak test" })
  board
}

// A crashed board whose agent has been told to cut its power.
fn cutting_on(feeds: [Text]) -> Board {
  var board = board_on(feeds), now = Moment.epoch(), log = List<Entry>()
  while board.cutting() is none {
    now += 30s
    done = board.instruction().map(instruction => Result { id: instruction.id, done: true })
    board.hear(Vocabulary { shared: boot.built_in }, "Kernel panic", done, now, edit log)
    board.escalate(:free, "r", now, edit log)
  }

  board
}

// A hub that's plugged into a strip.
fn bench() -> State {
  var state = State {}
  state.supplies.insert("strip", Supply { upstream: [] })
  state.supplies.insert("hub", Supply { upstream: ["strip"] })
  state
}

fn bench_with(take board: Board) -> State {
  var state = bench()
  state.boards.put("a", board)
  state
}

// Saves the kind "k", and gives it to the board.
fn give_kind(edit state: State, name: Str, forbids: Forbidden) {
  state.kinds.put("k", Kind { forbids })
  expect state.boards.update(name, board => board.set_up(Setup {
    ..board.setup,
    kind: "k",
    forbids,
  }))
}

// The name of the rule that the edit breaks, or "" if it's allowed.
fn broken_by(before: State, make_edit: fn(edit State)) -> Text {
  broken_as("left", Moment.epoch(), before, make_edit)
}

// "ann" is an engineer, "left" and "right" are agents, and a job is "".
fn broken_as(who: Str, now: Moment, before: State, make_edit: fn(edit State)) -> Text {
  role = if who == "ann" { access.engineer_role } else { 0 }
  var after = copy before, tx = saved_state.fake_tx(who, now, role)
  make_edit(edit after)
  saved_state.run_rules(before, after, edit tx)
  if tx.broken_rule is some(rule) { "{rule.text()}" } else { "" }
}

// The board "a", with its history, and the time of its last report.
type Run { state: State, now: Moment = Moment.epoch() }

fn Run.new(first_text: Str, max_attempts: AttemptLimit = 3) -> Run {
  var run = Run { state: bench_with(Board(Setup { ..board_on(["strip"]).setup, max_attempts })) }
  run.hear(first_text)
  run
}

fn Run.board(self) -> Board { @state.boards.get("a") else panic("a run has its board") }

fn Run.change(edit self, change: fn(edit Board, edit List<Entry>)) {
  var board = @board(), log = List<Entry>()
  change(edit board, edit log)
  @state.boards.put("a", board)
  for entry in log {
    @state.history.add(@state.history.events.size().zero_pad(4), "a", entry, @now)
  }
}

// A minute later, its agent reports, and confirms any instruction.
fn Run.hear(edit self, text: Str = "") {
  now = @now + 1m
  @now = now
  done = @board().instruction().map(instruction => Result { id: instruction.id, done: true })
  @change(
    (board, log) => board.hear(Vocabulary { shared: boot.built_in }, text, done, now, edit log)
  )
}

fn Run.escalate(edit self, power: Power = :free) {
  now = @now
  @change((board, log) => board.escalate(power, "r{now.seconds()}", now, edit log))
}

// The instruction is given up on, this long after it has expired.
fn Run.lapse(edit self, late: Duration) {
  @now = (@board().instruction()?.expires_at else panic("an instruction is out")) + late
  @change((board, log) => board.lapse(edit log))
}

// The name of the rule that's broken if `who` takes these steps in one change, or "".
fn Run.broken_by(self, who: Str, steps: fn(edit Run)) -> Text {
  var after = copy self
  steps(edit after)
  broken_as(who, after.now, @state, state => { state = copy after.state })
}

// The board has crashed and been reset, and has just come up.
fn run_after_reset() -> Run {
  var run = Run("Kernel panic")
  run.hear()
  run.escalate()
  run.hear("login:")
  run
}

// The board has crashed, and a reset has had its time and failed.
fn run_beyond_reset() -> Run {
  var run = Run("Kernel panic")
  run.hear()
  run.escalate()
  for _ in 0..2 { run.hear() }
  run
}

fn run_with_cut_out() -> Run {
  var run = run_beyond_reset()
  run.escalate()
  run
}

// Rule 1: the wiring

test "a supply lists all that feeds it" {
  rule = "a supply lists all that feeds it"
  expect broken_by(bench(), s => s.supplies.put("a", Supply { upstream: ["hub", "strip"] })) == ""
  expect broken_by(bench(), s => s.supplies.put("a", Supply { upstream: ["hub"] })) == rule
  expect broken_by(bench(), s => s.supplies.remove("strip")) == rule
}

test "a supply that's moved leaves no supply or board on the old wiring" {
  var before = bench()
  before.supplies.insert("mini", Supply { upstream: ["hub", "strip"] })
  before.boards.put("a", board_on(["hub", "strip"]))
  before.boards.put("b", board_on(["mini", "hub", "strip"]))
  left_behind = each("", "mini", "a", "b")
  broken = broken_as("ann", Moment.epoch(), before, s => {
    s.supplies.put("hub", Supply { upstream: [] })
    if left_behind != "mini" { s.supplies.put("mini", Supply { upstream: ["hub"] }) }
    if left_behind != "a" { s.boards.put("a", board_on(["hub"])) }
    if left_behind != "b" { s.boards.put("b", board_on(["mini", "hub"])) }
  })

  expect broken == if left_behind == "" { "" } else { "a supply lists all that feeds it" }
}

test "no supply feeds itself" {
  rule = "a supply lists all that feeds it"
  expect broken_by(bench(), s => s.supplies.put("a", Supply { upstream: ["a"] })) == rule
  expect broken_by(bench(), s => s.supplies.put("hub", Supply { upstream: ["hub", "strip"] }))
    == rule

  looped = Supply { upstream: ["hub", "strip"] }
  expect broken_by(bench(), s => s.supplies.put("strip", looped)) == rule
}

test "no chain has more than 16 supplies" {
  length = each(16, 17)
  broken = broken_by(
    State {},
    s => for i in 0..length {
      s.supplies.put("{i}", Supply { upstream: List.filled_by(i, j => "{i - 1 - j}") })
    },
  )

  expect broken == if length == 16 { "" } else { "no chain has more than 16 supplies" }
}

test "a board lists all that feeds it" {
  rule = "a board lists all that feeds it"
  expect broken_by(bench(), s => s.boards.put("a", board_on(["hub", "strip"]))) == ""
  expect broken_by(bench(), s => s.boards.put("a", board_on(["hub"]))) == rule
  expect broken_by(bench(), s => s.boards.put("a", board_on(["other"]))) == rule
}

// Rule 2: protections

test "a protected board isn't removed" {
  expect broken_as("ann", Moment.epoch(), bench_with(board_on([])), s => s.boards.remove("a")) == ""
  expect broken_by(bench_with(protected_on([])), s => s.boards.remove("a"))
    == "a protected board isn't removed"
}

test "power isn't cut to a protected board" {
  rule = "power isn't cut to a protected board"
  (protected, cutting) = (protected_on(["hub", "strip"]), cutting_on(["strip"]))
  expect broken_by(bench_with(protected), s => s.boards.put("b", cutting)) == rule
  expect broken_by(bench_with(cutting), s => s.boards.put("b", protected)) == rule

  cutting_hub = bench_with(cutting_on(["hub", "strip"]))
  expect broken_as("ann", Moment.epoch(), cutting_hub, s => s.boards.put("b", protected_on([
    "strip",
  ]))) == ""
}

test "an instruction stays until its agent answers or it lapses" {
  rule = "an instruction stays until its agent answers or it lapses"
  run = run_with_cut_out()
  who = each("ann", "right", "")
  expect run.broken_by(who, r => r.lapse(119s)) == rule
  expect run.broken_by(who, r => r.lapse(120s)) == ""
  expect run.broken_by("left", r => r.hear()) == ""
  expect run.broken_by(who, r => r.state.boards.remove("a")) == rule

  setup = run.board().setup
  moved = each(Setup { ..setup, agent: "right" }, Setup { ..setup, feeds: [] })
  expect run.broken_by(who, r => r.change((board, _) => board.set_up(moved))) == rule
}

// Rule 3: what a kind forbids

test "a board lists what its kind forbids" {
  rule = "a board lists what its kind forbids"
  var run = Run("login:")
  expect run.broken_by("ann", r => give_kind(edit r.state, "a", [:reset])) == ""

  give_kind(edit run.state, "a", [:reset])
  expect run.broken_by("ann", r => r.state.kinds.put("k", Kind {})) == rule
  expect run.broken_by("ann", r => r.state.kinds.remove("k")) == rule

  setup = run.board().setup
  mistaken = each(
    Setup { ..setup, forbids: [] },
    Setup { ..setup, kind: none },
    Setup { ..setup, kind: "x" },
  )
  expect run.broken_by("ann", r => r.change((board, _) => board.set_up(mistaken))) == rule
}

test "a board has no instruction that its kind forbids" {
  run = run_with_cut_out()
  expect run.broken_by("ann", r => give_kind(edit r.state, "a", [:reset, :reinstall])) == ""
  expect run.broken_by("ann", r => give_kind(edit r.state, "a", [:cut_power]))
    == "a board has no instruction that its kind forbids"
}

test "power isn't cut to a board whose kind forbids it" {
  rule = "power isn't cut to a board whose kind forbids it"
  var run = run_beyond_reset()
  run.state.boards.put("b", board_on(["hub", "strip"]))
  var cutting = copy run
  cutting.escalate()
  expect cutting.broken_by("ann", r => give_kind(edit r.state, "b", [:reset])) == ""
  expect cutting.broken_by("ann", r => give_kind(edit r.state, "b", [:cut_power])) == rule

  give_kind(edit run.state, "b", [:cut_power])
  expect run.broken_by("left", r => r.escalate()) == rule
}

// Rule 4: the watch

test "a board's clock runs only while it's watched" {
  rule = "a board's clock runs only while it's watched"
  run = Run("Booting Linux")
  expect run.broken_by("left", r => r.hear()) == ""
  expect run.broken_by(each("right", "ann", ""), r => r.hear()) == rule

  // The clock runs through three minutes in which no report was saved.
  expect run.broken_by("left", r => for _ in 0..3 { r.hear() }) == rule
  expect run.broken_by("left", r => {
    r.now += 2m
    r.hear()
  }) == ""

  expect run.broken_by("right", r => {
    r.now += 2m
    r.hear()
  }) == rule
}

test "a silent agent isn't taken for a hung board" {
  rule = "a silent agent isn't taken for a hung board"
  power = each(Power.free, :needed_by(Neighbor { board: "b" }))
  var run = Run("Kernel panic", max_attempts: each(1, 2))

  // It's reset, and then held or cut or left to a person, but never without its agent's report.
  for _ in 0..2 {
    expect run.broken_by("left", r => {
      r.hear()
      r.escalate(power)
    }) == ""

    run.hear()
    expect run.broken_by(each("right", "ann", ""), r => r.escalate(power)) == rule
    run.escalate(power)
    run.hear()
  }
}

test "a board isn't held to have hung before it's had its time" {
  var run = Run("Kernel panic")
  setup = run.board().setup
  run.change((board, _) => board.set_up(Setup { ..setup, boot_seconds: 61, idle_seconds: 61 }))
  broken = run.broken_by("left", r => {
    r.change((board, _) => board.set_up(setup))
    r.hear()
    r.escalate()
  })

  expect broken == "a silent agent isn't taken for a hung board"
}

// Rule 5: attempts

test "only an engineer ends a board's wait for a person" {
  var board = cutting_on(["strip"]), now = Moment.epoch(), log = List<Entry>()
  while not board.needs_person() {
    now += 30s
    if board.instruction() is not none { board.lapse(edit log) }
    board.hear(Vocabulary { shared: [] }, "", none, now, edit log)
    board.escalate(:free, "r", now, edit log)
  }

  expect broken_by(bench_with(board), s => s.boards.put("a", board_on([])))
    == "only an engineer ends a board's wait for a person"
}

test "a board stays up only while it's watched" {
  rule = "a board stays up only while it's watched"
  var run = run_after_reset()
  setup = run.board().setup
  run.change((board, _) => board.set_up(Setup { ..setup, idle_seconds: 600 }))
  expect run.broken_by("left", r => for _ in 0..2 { r.hear("sample") }) == ""
  expect run.broken_by("left", r => for _ in 0..3 { r.hear("sample") }) == rule
}

test "a board's attempts come back only from an engineer, or once it has stayed up" {
  rule = "a board's attempts are limited"
  run = run_after_reset()
  expect run.broken_by("left", r => r.hear()) == ""
  expect run.broken_by("left", r => for _ in 0..3 { r.hear("sample") }) == rule

  ending = Ending { outcome: :resumed }
  who = each("ann", "left", "")
  expect run.broken_by(who, r => r.change((board, log) => board.step_in(ending, edit log)))
    == if who == "ann" { "" } else { rule }
}

test "time with an instruction out doesn't count as staying up" {
  (idle_seconds, rule) =
    each((60, "a board's attempts are limited"), (600, "a board stays up only while it's watched"))
  var run = Run("Kernel panic")
  run.hear()
  run.escalate()
  (setup, now) = (run.board().setup, run.now)
  run.change((board, log) => {
    board.set_up(Setup { ..setup, idle_seconds })
    board.hear(Vocabulary { shared: boot.built_in }, "login:", none, now, edit log)
  })

  broken = run.broken_by("left", r => {
    r.change((board, log) => board.lapse(edit log))
    r.hear()
  })

  expect broken == rule
}

test "a board isn't given an instruction past its limit" {
  rule = "a board's attempts are limited"
  var run = Run("Kernel panic", max_attempts: 1)
  setup = run.board().setup
  run.hear()
  run.escalate()
  run.hear()
  broken = run.broken_by("left", r => {
    r.change((board, _) => board.set_up(Setup { ..setup, max_attempts: 2 }))
    r.hear()
    r.escalate()
  })

  expect broken == rule
}

// Rule 6: recoveries in a row

// The board has crashed, been reset and stayed up, this many times in a row.
fn run_after_recoveries(count: Int) -> Run {
  var run = Run("login:")
  for _ in 0..count {
    run.hear("Kernel panic")
    run.hear()
    run.escalate()
    run.hear("login:")
    run.hear()
  }

  expect run.board().recoveries_in_a_row == count
  run
}

test "a board's count of recoveries isn't lowered by time, a silence or a new setup" {
  rule = "a board's recoveries in a row are counted"
  run = run_after_recoveries(2)
  expect run.broken_by("left", r => r.hear("sample")) == ""

  // The board is replaced by one that's the same, but has never recovered.
  who = each("ann", "left", "")
  expect run.broken_by(who, r => r.state.boards.put("a", Board(r.board().setup))) == rule

  var fresh = Run("login:")
  fresh.now = run.now - 1m
  fresh.hear("login:")
  fresh.hear()
  quiet = run.broken_by("left", r => {
    r.now = fresh.now
    r.state.boards.put("a", fresh.board())
  })

  expect quiet == rule
}

test "a recovery that ends is counted" {
  run = run_after_reset()
  ending = Ending { outcome: :false_alarm }
  broken = run.broken_by("left", r => {
    r.change((board, log) => board.step_in(ending, edit log))
    r.hear()
  })

  expect broken == "a board's recoveries in a row are counted"
}

test "a false alarm isn't counted, even if the board has stayed up" {
  var run = Run("login:")
  run.hear()
  run.escalate()
  now = run.now
  run.change((board, log) => {
    board.hear(Vocabulary { shared: boot.built_in }, "login:", none, now, edit log)
    board.lapse(edit log)
  })

  expect run.broken_by("left", r => r.hear()) == ""

  ending = Ending { outcome: :recovered }
  broken = run.broken_by("left", r => {
    r.change((board, log) => board.step_in(ending, edit log))
    r.hear()
  })

  expect broken == "a board's recoveries in a row are counted"
}

// Rule 7: the ladder

test "the gentlest remedy comes first" {
  run = run_beyond_reset()
  setup = run.board().setup
  expect run.broken_by("left", r => r.escalate()) == ""

  // A cut is passed over, or is of another supply, or a person is called while there's one to try.
  mistaken = each(
    Setup { ..setup, feeds: [] },
    Setup { ..setup, feeds: ["hub", "strip"] },
    Setup { ..setup, max_attempts: 1 },
  )
  broken = run.broken_by("left", r => {
    r.change((board, _) => board.set_up(mistaken))
    r.escalate()
    r.change((board, _) => board.set_up(setup))
  })

  expect broken == "the gentlest remedy comes first"
}

test "a person is called for a forbidden cut only if a board that it would reach forbids it" {
  var run = run_beyond_reset()
  is_reached = each(true, false)
  run.state.boards.put("b", if is_reached { board_on(["hub", "strip"]) } else { board_on([]) })
  give_kind(edit run.state, "b", [:cut_power])
  expect run.broken_by("left", r => r.escalate(:forbidden_by(Neighbor { board: "b" })))
    == if is_reached { "" } else { "the gentlest remedy comes first" }
}

// Rule 8: history

test "history isn't rewritten" {
  var before = bench()
  before.history.add("1", "a", Entry { recovery: "r", event: :out_of_attempts }, Moment.epoch())
  expect broken_by(before, s => { s.history = History() }) == "history isn't rewritten"
}

test "history isn't backdated, and an ending is final" {
  rule = "history isn't backdated, and an ending is final"
  var run = run_after_reset()
  id = run.board().recovery?.id else panic("it's in a recovery")
  entry = Entry {
    recovery: id,
    event: each(:out_of_attempts, :ended(Ending { outcome: :resumed })),
  }

  expect run.broken_by("ann", r => r.state.history.add("x", "a", entry, r.now - 1s)) == rule

  run.hear()
  expect run.board().recovery is none
  expect run.broken_by("ann", r => r.state.history.add("x", "a", entry, r.now)) == rule
}

test "every instruction is in the history" {
  rule = "every instruction is in the history"
  unrecorded = run_beyond_reset().broken_by("left", r => {
    history = copy r.state.history
    r.escalate()
    r.state.history = history
  })

  expect unrecorded == rule

  // A board that's added with an instruction breaks earlier rules too, so this runs just the one.
  var tx = saved_state.fake_tx("left", Moment.epoch(), 0)
  check_history(bench(), bench_with(cutting_on(["strip"])), edit tx)
  expect tx.broken_rule is some(broken) and "{broken.text()}" == rule
}

test "the history says how each instruction and recovery ended" {
  rule = "the history says how each instruction and recovery ended"
  expect run_with_cut_out().broken_by("left", r => r.lapse(119s)) == rule
  expect run_after_reset().broken_by("ann", r => r.state.boards.remove("a")) == rule

  unrecorded = run_with_cut_out().broken_by("left", r => r.change((board, log) => {
    board.lapse(edit log)
    log.clear()
  }))

  expect unrecorded == rule
}

// Who makes the change

test "only an engineer changes a board's protections or setup" {
  rule = "only an engineer changes a board's protections or setup"
  expect broken_by(bench_with(board_on([])), s => s.boards.remove("a")) == rule

  before = bench_with(protected_on(["strip"]))
  changed = each(board_on(["strip"]), protected_on([]))
  who = each("ann", "left", "")
  expect broken_as(who, Moment.epoch(), before, s => s.boards.put("a", changed))
    == if who == "ann" { "" } else { rule }
}
