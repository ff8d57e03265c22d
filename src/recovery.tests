import ./boot
import ./vocabulary { Vocabulary }

const start = Moment.epoch()

fn console_showing(text: Str) -> SerialConsole {
  var console = SerialConsole()
  _ = console.hear(Vocabulary { shared: boot.built_in }, text, start)
  console
}

fn instructed(remedy: Remedy, console: SerialConsole, edit log: List<Entry>) -> Recovery {
  var recovery = Recovery("r", console, edit log)
  recovery.instruct(remedy, console.stage, none, start, edit log)
  recovery
}

type Reply = done | unable | silence

test "a remedy is blamed only if it was carried out, and ruled out unless the agent was silent" {
  var log = List<Entry>(), console = console_showing("Kernel panic"), failures = Failures {}
  var recovery = instructed(:reset, console, edit log)
  reply = each(Reply.all)
  if reply is :silence {
    recovery.lapse(edit log)
  } else {
    recovery.take_result(reply is :done, none, edit log)
  }

  recovery.end_trial(edit console, edit failures, edit log)

  expect failures.count(:crashed, :reset) == if reply is :done { 1 } else { 0 }
  expect recovery.ruled_out.has(:reset) == (reply is not :silence)
  expect recovery.attempts == 1
}

test "a quiet board that answers its first keystroke was a false alarm" {
  var log = List<Entry>()
  console = console_showing(each("login:", "unknown prompt>"))
  var recovery = instructed(:prod, console, edit log)
  recovery.follow(console, Heard { activity: :output }, start, edit log)
  expect recovery.outcome(start, 10m) is none  // The instruction is still out.
  recovery.take_result(true, none, edit log)
  expect recovery.outcome(start, 10m) == :false_alarm
}

test "a restarted board has to reach its prompt and stay up" {
  var log = List<Entry>()
  var recovery = instructed(:reset, console_showing("Kernel panic"), edit log)
  recovery.take_result(true, none, edit log)
  recovery.follow(console_showing("~x~"), Heard { activity: :output }, start, edit log)
  expect recovery.outcome(start + 10m, 10m) is none

  recovery.follow(console_showing("login:"), Heard { activity: :prompt }, start, edit log)
  expect recovery.outcome(start + 9m, 10m) is none
  expect recovery.outcome(start + 10m, 10m) == :recovered

  recovery.follow(console_showing("Kernel panic"), Heard { down: :crashed }, start + 1m, edit log)
  expect recovery.outcome(start + 10m, 10m) is none
}
