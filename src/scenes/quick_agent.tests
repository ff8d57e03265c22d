// An agent for scenes that follow one board through several recoveries, report by report.
import server/scenarios { wait }
import ./steps { Answer, Times, ann, prints, put_board, quick, remedy_in, shown }

// An agent that reports on "pi" four times a second, and confirms each instruction at once.
pub data QuickAgent {
  remedies: List<Text> = [],
  unanswered: Text? = none,
  now: Duration = 0s,
  confirmed_at: Map<Text, Duration> = Map(),
}

// The board may be idle for two seconds.
pub fn QuickAgent.new(
  first_text: Str,
  max_attempts: Int = 6,
  kind: Str? = none,
  supply: Str? = none,
  boot_seconds: Int = 1,
) -> QuickAgent {
  times = Times { ..quick, boot_seconds }
  expect put_board("pi", supply, "left", some(kind), max_attempts, times).status() == 201
  var agent = QuickAgent {}
  agent.report(first_text)
  agent
}

pub fn QuickAgent.report(edit self, text: Str?, is_done: Bool = true) {
  wait(250ms)
  reply = prints("pi", text, @unanswered.take().map(id => Answer { id, done: is_done }))
  @now += 250ms
  if remedy_in(reply) == "" { return }
  @remedies.push(remedy_in(reply))
  @unanswered = reply.text_at("instructions.0.id")
  @confirmed_at[remedy_in(reply)] = @now
}

// How long after the last such remedy the next report is. That's zero if it will confirm it.
pub fn QuickAgent.since(self, remedy: Str) -> Duration? { @now - (try @confirmed_at.get(remedy)) }

// Reports whatever the board prints, until it has had `count` instructions or waits for a person.
pub fn QuickAgent.watch(edit self, count: Int, output: fn(QuickAgent) -> Text) {
  while @remedies.size < count and shown("pi").text_at("status") != "needs_person" {
    expect @now < 2m
    @report(output(self))
  }
}

// The board prints nothing until its next instruction.
pub fn QuickAgent.await_instruction(edit self) { @watch(@remedies.size + 1, _ => "") }

// The board crashes, and the next report will confirm its reset.
pub fn QuickAgent.crash(edit self) {
  @report("Kernel panic")
  @await_instruction()
  expect @remedies.last() == "reset"
}

pub fn QuickAgent.stay_up(edit self) {
  for _ in 0..9 { @report("ok") }
  expect outcomes().starts_with(`"recovered"`)
}

pub fn outcomes() -> Text {
  items = ann().get("/recoveries?board=pi")
  List.filled_by(items.int_at("items.size"), i => items.json_at("items.{i}.outcome")).join(" ")
}

pub fn in_a_row() -> Int { shown("pi").int_at("recoveries_in_a_row") }
