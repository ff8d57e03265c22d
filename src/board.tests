import ./board_rules
import ./boot
import ./events { Event, Outcome }
import ./kind { Kind }
import ./ladder { Remedy }

// A board, and an agent that reports every 30 seconds.
type Rig {
  board: Board,
  now: Moment = Moment.epoch(),
  power: Power = :free,
  log: List<Entry> = [],
  kind: Kind = Kind {},
}

fn Rig.new(first_text: Str, max_attempts: AttemptLimit = 6) -> Rig {
  setup = Setup {
    agent: "left",
    feeds: ["hub", "strip"],
    max_attempts,
    boot_seconds: 60,
    idle_seconds: 300,
  }

  var rig = Rig { board: Board(setup) }
  rig.report(first_text)
  rig
}

fn Rig.report(edit self, text: Text?, sent: Result? = none) {
  @now += 30s
  @board.hear(Vocabulary { shared: boot.built_in, kind: @kind }, text, sent, @now, edit @log)
  @board.escalate(@power, "r{@log.size}", @now, edit @log)
}

// Reports `text`, with a result for the instruction that's out, if there is one.
fn Rig.answer(edit self, text: Text?, done: Bool = true) {
  @report(text, @board.instruction().map(out => Result { id: out.id, done }))
}

// Reports no output until there's an instruction, for an hour at most.
fn Rig.next_remedy(edit self) -> Remedy? {
  for _ in 0..120 {
    if @board.instruction() is none { @report("") }
  }

  @board.instruction()?.remedy
}

// Waits for an instruction and carries it out, and then the board prints `text`.
fn Rig.obey(edit self, text: Str = "") -> Remedy? {
  remedy = try @next_remedy()
  @answer(text)
  remedy
}

fn Rig.obey_all(edit self) -> List<Remedy> {
  var remedies = List<Remedy>()
  while @obey() is some(remedy) { remedies.push(remedy) }
  remedies
}

// The board prints a line that's no known message in each report, for ten minutes.
fn Rig.chatter(edit self) {
  for _ in 0..20 { @report("sample") }
}

// Its agent carries out instructions up to one that restarts it. It then prints its prompt, and
// `text` in each report until that recovery ends. If it's quiet, the next begins at once.
fn Rig.revive(edit self, text: Str = "sample") {
  while @next_remedy() == :prod { _ = @obey() }
  _ = @obey("login:")
  for _ in 0..10 { @report(text) }
}

// The outcomes of the recoveries that have ended.
fn Rig.outcomes(self) -> List<Outcome> {
  @log.filter_map(entry => if entry.event is :ended(ending) { ending.outcome } else { none })
}

// The board has come up after a reset, and will have stayed up at the second report from now.
fn nearly_recovered() -> Rig {
  var rig = Rig("Kernel panic")
  expect rig.obey("login:") == :reset
  for _ in 0..8 { rig.report("") }
  rig
}

// The board is at its prompt, and has recovered three times in a row.
fn thrice_revived() -> Rig {
  var rig = Rig("login:")
  for _ in 0..3 {
    rig.report("Kernel panic")
    rig.revive()
  }

  expect rig.board.recoveries_in_a_row == 3
  rig
}

// Steps that tests draw

table Line | text: Str {
  prompt   | "pi login: "
  output   | "sample 1\r\n"
  blank    | "\r\n"
  booting  | "U-Boot 2024.01\r\n"
  crash    | "Kernel panic\r\n"
}

// The ways in which an agent can stop watching.
type Break = falls_silent | loses_port | is_replaced | clock_is_set_back

fn Rig.break_watch(edit self, how: Break) {
  match how {
    :falls_silent => @now += 1h
    :loses_port => for _ in 0..120 { @report(none) }
    :is_replaced => @board.set_up(Setup { ..@board.setup, agent: "{@board.setup.agent}2" })
    :clock_is_set_back => @now -= 1m
  }
}

type Disturbance = protection | neighbor_cut | watch(Break)

fn Rig.disturb(edit self, disturbance: Disturbance) {
  @now += 1s
  match disturbance {
    :protection => if @board.instruction() is none {
      @board.protect(Protection { id: "p", by: "ann", since: @now, reason: "soak test" })
      @board.release("p")
    } else {
      @report(none)  // It can't be protected now.
    }
    :neighbor_cut => @board.share_cut(Neighbor { board: "bone" }, @now, edit @log)
    :watch(how) => @break_watch(how)
  }
}

// Anything that may come next while a recovery is open.
type RecoveryStep =
  | prints(Line)
  | confirms(Line)
  | is_unable(Line)
  | lets_it_lapse
  | waits
  | meets(Disturbance)

// These end any recovery, unless it's left to a person.
const happy_ending = List.filled(12, RecoveryStep.confirms(:prompt))

// Takes the step, and returns the events that it adds to the history.
fn Rig.play(edit self, step: RecoveryStep) -> List<Event> {
  seen = @log.size
  match step {
    :prints(line) => @report(line.text)
    :confirms(line) => @answer(line.text)
    :is_unable(line) => @answer(line.text, done: false)
    :lets_it_lapse => @board.lapse(edit @log)
    :waits => _ = @next_remedy()
    :meets(disturbance) => @disturb(disturbance)
  }

  @log[seen..].map(entry => entry.event)
}

type BenchStep =
  | is_revived
  | freezes_when_revived
  | prints(Line)
  | obeys(Line)
  | waits
  | lets_it_lapse
  | breaks_watch(Break)
  | has_neighbor(Bool)
  | shares_a_cut
  | is_set_up(AttemptLimit)
  | is_resumed

fn Rig.act(edit self, step: BenchStep) {
  neighbor = Neighbor { board: "bone" }
  match step {
    :is_revived => @revive()
    :freezes_when_revived => @revive("")
    :prints(line) => @report(line.text)
    :obeys(line) => _ = @obey(line.text)
    :waits => _ = @next_remedy()
    :lets_it_lapse => @board.lapse(edit @log)
    :breaks_watch(how) => @break_watch(how)
    :has_neighbor(is_needed) => @power = if is_needed { :needed_by(neighbor) } else { :free }
    :shares_a_cut => @board.share_cut(neighbor, @now, edit @log)
    :is_set_up(max_attempts) => @board.set_up(Setup { ..@board.setup, max_attempts })
    :is_resumed => if @board.recovery is not none {
      @board.step_in(Ending { outcome: :resumed }, edit @log)
    }
  }
}

// The ladder, and the limit on attempts

test "a dead board gets the whole ladder, and then waits for a person even if it comes up" {
  var rig = Rig("login:")
  expect rig.obey_all() == [:prod, :reset, :cut_power, :reinstall]
  rig.report("login:")
  expect rig.next_remedy() is none and rig.board.needs_person()

  rig.board.step_in(Ending { outcome: :resumed }, edit rig.log)
  expect rig.next_remedy() == :prod
}

test "the limit on attempts cuts the ladder short" {
  var rig = Rig("login:", max_attempts: 2)
  expect rig.obey_all() == [:prod, :reset]
  expect rig.log.last()?.event == :out_of_attempts
}

test "a power cut waits for a neighbor, and uses no attempt meanwhile" {
  var rig = Rig("Kernel panic")
  rig.power = :needed_by(Neighbor { board: "bone" })
  expect rig.obey_all() == [:reset]
  expect rig.log.count(entry => entry.event is :held(_)) == 1 and rig.board.attempts() == 1

  rig.power = :free
  expect rig.next_remedy() == :cut_power and rig.board.cutting() == "hub"
}

test "a result for another instruction is ignored" {
  var rig = Rig("Kernel panic")
  expect rig.next_remedy() == :reset
  rig.report("", Result { id: "other", done: true })
  expect rig.board.instruction()?.remedy == :reset
}

test "an instruction isn't sent once the board has come up, even after a silence" {
  var rig = Rig("Wrong Image Format")
  expect rig.obey() == :reset and rig.next_remedy() == :reinstall
  expect rig.board.instruction_to_send(rig.now) is not none
  rig.report("login:")
  expect rig.board.instruction_to_send(rig.now) is none

  rig.now += 3m
  rig.report("")
  expect rig.board.instruction() is not none and rig.board.instruction_to_send(rig.now) is none
}

test "the other three reasons for calling a person come before a forbidden cut" {
  reason = each(Event.out_of_remedies, :out_of_attempts, :keeps_hanging)
  var rig = if reason is :keeps_hanging { thrice_revived() } else { Rig("login:", max_attempts: 1) }
  forbids: List<Remedy> = match reason {
    :out_of_remedies => [:reset, :cut_power, :reinstall]
    :keeps_hanging => [:reset]
    else => []
  }

  rig.board.set_up(Setup { ..rig.board.setup, forbids })
  rig.power = :forbidden_by(Neighbor { board: "nas" })
  rig.report("Kernel panic")
  _ = rig.obey_all()
  expect rig.log.last()?.event == reason
}

type PatchyStep = confirms | is_unable | lets_it_lapse | misses_a_crash(Break)

test "whatever its agent does, a board that never stays up gets no more than its attempts" (
  steps: List<PatchyStep>,
) {
  var rig = Rig("Kernel panic", max_attempts: 3)
  for step in steps.first_items(40) {
    _ = rig.next_remedy()
    match step {
      :confirms => rig.answer("")
      :is_unable => rig.answer("", done: false)
      :lets_it_lapse => rig.board.lapse(edit rig.log)
      :misses_a_crash(how) => {
        rig.answer("login:")
        rig.break_watch(how)
      }
    }

    expect rig.log.count(entry => entry.event is :instructed(_)) <= 3
  }
}

// Breaks in the watch

test "an unreadable port isn't a hung board" {
  var rig = Rig("Booting Linux")
  for _ in 0..100 { rig.report(none) }
  expect rig.log.is_empty()
}

test "a board that booted while its agent was away is prodded, and its reset isn't blamed" {
  var rig = Rig("Kernel panic")
  expect rig.obey("Booting Linux") == :reset
  if each(true, false) { rig.now += 8h } else { rig.report(none) }
  expect rig.obey("login:") == :prod
  expect rig.board.failures.count(:crashed, :reset) == 0
}

test "a board that dies whenever its agent looks away runs out of attempts" {
  var rig = Rig("Kernel panic"), remedies = List<Remedy>()
  how = each(Break.all)
  while remedies.size < 20 and rig.next_remedy() is some(remedy) {
    remedies.push(remedy)
    _ = rig.obey(if remedy is :prod { "" } else { "login:" })
    if remedy is not :prod { rig.break_watch(how) }
  }

  expect remedies == [:reset, :prod, :reset, :prod, :reset, :prod] and rig.board.needs_person()
}

test "after a break in the watch, a board has to show life again, and stay up for the whole time" {
  var rig = Rig("Kernel panic")
  expect rig.obey("login:") == :reset
  for _ in 0..9 { rig.report("") }
  rig.break_watch(each(Break.all))
  if each(true, false) { rig.report("login:") } else { expect rig.obey("some prompt>") == :prod }

  for _ in 0..9 { rig.report("") }
  expect rig.board.attempts() > 0
  rig.report("sample 1")
  expect rig.board.recovery is none
}

test "a board that was held at a power cut, and came up in a silence, is prodded and not cut" {
  var rig = Rig("Kernel panic")
  rig.power = :needed_by(Neighbor { board: "bone" })
  expect rig.obey_all() == [:reset]
  rig.break_watch(each(Break.all))
  rig.power = :free
  expect rig.next_remedy() == :prod
}

test "a board that keeps printing after a break is prodded, and so gets out of its recovery" {
  var rig = Rig("Kernel panic")
  if each(true, false) {
    expect rig.obey("login:") == :reset
  } else {
    rig.power = :needed_by(Neighbor { board: "bone" })
    expect rig.obey_all() == [:reset]
  }

  rig.break_watch(each(Break.all))
  rig.chatter()
  expect rig.board.instruction()?.remedy == :prod
  _ = rig.obey("sample")
  rig.chatter()
  expect rig.board.recovery is none
}

// Staying up, and rebooting

test "a board that crashes after each boot doesn't get its attempts back" {
  var rig = Rig("Kernel panic")
  for remedy in [Remedy.reset, :cut_power, :reinstall] {
    expect rig.obey("login:") == remedy
    rig.report("Kernel panic")
  }

  expect rig.next_remedy() is none and rig.board.needs_person()
}

test "an installer's prompt doesn't earn a board its attempts back" {
  var rig = Rig("Wrong Image Format", max_attempts: 3), remedies = List<Remedy>()
  while remedies.size < 10 and rig.next_remedy() is some(remedy) {
    remedies.push(remedy)
    if remedy is :reinstall {
      rig.report("/ # ")
      for _ in 0..30 { rig.report("writing the image") }
    }

    _ = rig.obey()
    rig.report("Wrong Image Format")
  }

  expect remedies == [:reset, :reinstall] and rig.board.needs_person()
}

test "a board that crashes and reboots between two reports hasn't stayed up" {
  var rig = nearly_recovered()
  rig.report("Kernel panic\r\nU-Boot 2024.01\r\nlogin:")
  for _ in 0..9 { rig.report("") }
  expect rig.board.attempts() == 1
  expect rig.log.count(entry => entry.event is :went_down(_)) == 1

  rig.report("sample 1")
  expect rig.board.recovery is none
}

test "whether a board has stayed up doesn't hang on how its text is split" (lines: List<Line>) {
  var whole = nearly_recovered(), split = nearly_recovered()
  whole.report(lines.map(line => line.text).join(""))
  split.report("")
  for line in lines {
    split.board.hear(
      Vocabulary { shared: boot.built_in },
      line.text,
      none,
      split.now,
      edit split.log,
    )
  }

  expect whole.board.up_since() == split.board.up_since()
}

const one_boot = "U-Boot 2024.01\nLinux version 6\npi login: reboot\n"

// Any two reports of this many bytes finish a prompt, so each boot is in time.
type ReportSize = Int where 24 <= it <= 150

type BeforeReboots = runs | boots | is_prodded | is_reset | is_reset_unwatched | is_settling

test "a board whose boots are all in time gets no instruction, wherever its reports are split" (
  first: BeforeReboots,
  sizes: List<ReportSize>,
) {
  var rig = Rig(match first {
    :runs | :is_prodded => "login:"
    :boots => "U-Boot SPL"
    else => "Kernel panic"
  })

  if first is not :runs | :boots {
    _ = rig.obey(if first is :is_settling { "login:" } else { "" })
  }

  if first is :is_reset_unwatched { rig.report(none) }

  var at = 0
  printed = one_boot.repeat(4 * sizes.size)
  for size in sizes {
    rig.report(printed[at..at + size])
    at += size
    expect rig.board.instruction() is none and not rig.board.needs_person()
  }
}

// False alarms

test "an idle board that answers is only ever prodded" {
  var rig = Rig("login:", max_attempts: 1)
  answer = each("login:", "some prompt>")
  for _ in 0..10 { expect rig.obey(answer) == :prod }
}

type AgentStep = obeys | ignores | is_unable | loses_port | falls_silent | misses_the_answer

test "however its agent fails, a healthy board gets only keystrokes, and never counts as hung" (
  steps: List<AgentStep>,
) {
  var rig = Rig("login:", max_attempts: 100)
  for step in steps.first_items(40) {
    expect rig.next_remedy() == :prod and rig.board.recoveries_in_a_row == 0
    match step {
      :obeys => rig.answer("some prompt>")
      :ignores => rig.board.lapse(edit rig.log)
      :is_unable => rig.answer("", done: false)
      :loses_port => rig.answer(none)
      :falls_silent => {
        rig.answer("")
        rig.now += 2m
      }
      :misses_the_answer => {
        rig.now += 2m
        rig.answer("")
      }
    }
  }
}

test "a board that crashed at its keystroke needs its prompt, or to answer a new keystroke" {
  var rig = Rig("login:")
  expect rig.obey("Kernel panic") == :prod
  rig.break_watch(each(Break.all))
  rig.chatter()
  expect rig.outcomes() == []

  expect rig.obey("sample") == :prod
  rig.chatter()
  expect rig.outcomes() == [:recovered]
}

test "a recovery that began at a crash is no false alarm, though it took only a keystroke" {
  var rig = Rig("Kernel panic")
  for _ in 0..3 { rig.board.failures.add(:crashed, :reset) }
  rig.power = :needed_by(Neighbor { board: "bone" })
  while rig.board.recovery is none { rig.report("") }
  rig.break_watch(each(Break.all))
  expect rig.obey("sample") == :prod
  rig.chatter()
  expect rig.outcomes() == [:recovered]
}

test "a false alarm is just a recovery in which the board wasn't down and ignored no keystroke" (
  steps: List<RecoveryStep>,
) {
  var rig = Rig("login:"), is_hung = false
  expect rig.next_remedy() == :prod
  for step in steps + happy_ending {
    if step is :prints(line) | :confirms(line) | :is_unable(line) and line is :booting | :crash {
      is_hung = true
    }

    for event in rig.play(step) {
      if event is :failed(_) { is_hung = true }
      if event is :ended(ending) {
        expect ending.outcome == if is_hung { :recovered } else { :false_alarm }
        return
      }
    }

    // A false alarm doesn't have to stay up.
    if step is :confirms(:prompt) | :is_unable(:prompt) {
      expect is_hung or rig.board.needs_person()
    }
  }

  expect rig.board.needs_person()
}

// Failures

test "a reset that keeps failing is skipped, but an idle board's keystroke never is" {
  var rig = Rig("login:")
  for _ in 0..3 {
    expect rig.obey() == :prod
    expect rig.obey() == :reset
    expect rig.obey("login:") == :cut_power
    rig.chatter()
  }

  expect rig.obey_all() == [:prod, :cut_power, :reinstall]
}

// An instruction, as its agent saw it turn out.
data Attempt {
  stage: Stage,
  remedy: Remedy,
  is_confirmed: Bool = false,
  is_awaited: Bool = true,  // It hasn't been judged, and nothing else has happened to the board.
  brought_up: Bool = false,
}

// The attempts whose failures are cleared when their recovery ends as `recovered`.
fn cures_among(attempts: [Attempt]) -> List<Attempt> {
  from = attempts.find_last_where(attempt => attempt.stage is not :ready | :unknown) else 0
  attempts[from..].filter(attempt => attempt.is_confirmed and attempt.brought_up)
}

test "a recovery clears the failures of just the remedies that brought its board up" (
  first: Line,
  is_cut_held: Bool,
  steps: List<RecoveryStep>,
) {
  var rig = Rig(first.text, max_attempts: 100), attempts = List<Attempt>()
  if is_cut_held { rig.power = :needed_by(Neighbor { board: "bone" }) }
  for stage in Stage.all {
    for remedy in Remedy.all { rig.board.failures.add(stage, remedy) }
  }

  var expected = copy rig.board.failures
  for step in [RecoveryStep.waits] + steps.first_items(40) + happy_ending {
    for event in rig.play(step) {
      if event is :instructed(given) {
        attempts.push(Attempt { stage: rig.board.console.stage, remedy: given.remedy })
      }

      edit last = attempts.get(attempts.size - 1) else continue
      match event {
        :carried_out(_) => last.is_confirmed = true
        :came_up(_) => if last.is_awaited { last.brought_up = true }
        :inconclusive(_) => last.is_awaited = false
        :failed(_) => {
          last.is_awaited = false
          expected.add(last.stage, last.remedy)
        }
        :ended(Ending { outcome: :recovered, .. }) => {
          for cure in cures_among(attempts) { expected.clear(cure.stage, cure.remedy) }
          expect rig.board.failures == expected
          return
        }
        :ended(_) => return
        else => {}
      }
    }

    if step is :meets(_) and edit attempts.get(attempts.size - 1) is some(last) {
      last.is_awaited = false
    }

    expect rig.board.failures == expected
  }

  expect rig.board.needs_person()
}

// Recoveries in a row

test "after three recoveries with no sign of life, a board gets nothing but keystrokes" (
  steps: List<BenchStep>,
) {
  var rig = Rig("login:"), in_a_row = 0
  first_steps = List.filled(each(2, 3), each(BenchStep.is_revived, :freezes_when_revived))
  for step in first_steps + steps.first_items(40) {
    (console, seen) = (rig.board.console, rig.log.size)
    may_be_idle = console.stage is :ready | :unknown or not console.is_watched(rig.now + 30s)
    if step is :prints(:prompt | :output) and rig.board.recovery is none and may_be_idle {
      in_a_row = 0
    }

    rig.act(step)
    for entry in rig.log[seen..] {
      match entry.event {
        :ended(ending) => in_a_row = if ending.outcome is :recovered { in_a_row + 1 } else { 0 }
        :instructed(instruction) => expect in_a_row < 3 or instruction.remedy is :prod
        :held(_) => expect in_a_row < 3
        :keeps_hanging => expect in_a_row >= 3
        else => {}
      }
    }

    expect rig.board.recoveries_in_a_row == in_a_row
  }
}

test "a board that keeps hanging isn't prodded where it can't be idle, or held for a cut" {
  var rig = Rig("Kernel panic")
  for _ in 0..3 {
    expect rig.obey() == :reset
    rig.revive()
    rig.report("Kernel panic")
  }

  rig.report(each("", "Booting Linux"))
  rig.power = :needed_by(Neighbor { board: "bone" })
  expect rig.next_remedy() is none and rig.log.last()?.event == :keeps_hanging
}

test "a board that's out of attempts or remedies is said to be, even if it keeps hanging" {
  var spent = thrice_revived()
  spent.board.set_up(Setup { ..spent.board.setup, max_attempts: 1 })
  expect spent.obey_all() == [:prod] and spent.log.last()?.event == :out_of_attempts

  var broken = thrice_revived()
  for _ in 0..3 {
    for remedy in [Remedy.reset, :reinstall] { broken.board.failures.add(:bad_image, remedy) }
  }

  broken.report("Bad Data CRC")
  expect broken.obey_all() == [] and broken.log.last()?.event == :out_of_remedies
}

test "a reboot is no sign of life, but what the board prints afterward is" {
  var rig = thrice_revived()
  for text in ["Kernel panic\r\nlogin:", "Booting Linux", "sample", "login:"] { rig.report(text) }
  expect rig.board.recoveries_in_a_row == 3
  rig.report(each("sample", "login:"))
  expect rig.board.recoveries_in_a_row == 0
}

test "a space is no sign of life, even if it finishes a prompt" {
  var rig = nearly_recovered()
  for text in ["", "/ #", " "] { rig.report(text) }
  expect rig.board.recoveries_in_a_row == 1
}

// Only this module can give a board both that count and an instruction, so the test that breaks
// this rule is here.
test "the rule on a board that keeps hanging refuses all but an idle board's keystroke" {
  text = each("login:", "Booting Linux", "Kernel panic")
  var rig = Rig(text)
  if each(false, true) and text == "Kernel panic" {
    rig.power = :needed_by(Neighbor { board: "bone" })
    for _ in 0..3 { rig.board.failures.add(:crashed, :reset) }
  }

  before = rig.board
  _ = rig.next_remedy()
  rig.board.recoveries_in_a_row = 2
  expect board_rules.limits_recoveries(before, rig.board)
  rig.board.recoveries_in_a_row = 3
  expect board_rules.limits_recoveries(before, rig.board) == (text == "login:")
}

// Heartbeats

const ticking = Kind { heartbeats: ["ok ", "tick"] }

test "a board with heartbeats answers a keystroke only with one, or with its prompt" {
  var rig = Rig("login:")
  rig.kind = ticking
  answer = each("ok 1", "tick", "login:", "rcu: stall")
  expect rig.obey(answer) == :prod
  expect rig.next_remedy() == if answer == "rcu: stall" { :reset } else { :prod }
}

test "a heartbeat sets no stage, and doesn't bring up a board that's down" {
  var rig = Rig("Kernel panic")
  rig.kind = ticking
  expect rig.obey("ok 1") == :reset
  for _ in 0..2 { rig.report("ok 2") }
  expect rig.board.console.stage == :crashed and rig.board.cutting() == "hub"
}

test "a heartbeat counts once, in the report that finishes it, even if that's only a space" {
  var rig = thrice_revived()
  rig.kind = ticking
  rig.report("ok")
  expect rig.board.recoveries_in_a_row == 3 and rig.board.console.waited == 30s
  rig.report(" ")
  expect rig.board.recoveries_in_a_row == 0 and rig.board.console.waited == 0s
  rig.report("1")
  expect rig.board.console.waited == 30s
}

// The other board has no heartbeats, and prints a blank line in place of any unknown text.
test "a board with heartbeats fares as if its unknown text were whitespace" (
  steps: List<BenchStep>,
) {
  var noisy = Rig("login:"), quiet = Rig("login:")
  noisy.kind = ticking
  for step in steps.first_items(40) {
    noisy.act(step)
    quiet.act(match step {
      :is_revived => :freezes_when_revived
      :prints(:output) => :prints(:blank)
      :obeys(:output) => :obeys(:blank)
      else => step
    })

    expect noisy.board.recovery == quiet.board.recovery and noisy.outcomes() == quiet.outcomes()
    expect noisy.board.console.waited == quiet.board.console.waited
    expect noisy.board.recoveries_in_a_row == quiet.board.recoveries_in_a_row
  }
}
