// Telling a board that was only quiet from one that was down.
import server/scenarios { wait }
import ../main { with_server }
import ./quick_agent { QuickAgent, in_a_row, outcomes }
import ./steps { shown }

with scenarios

test "a board that crashes at its keystroke and reboots by itself is no false alarm" {
  with_server(() => {
    var agent = QuickAgent("login:")
    agent.await_instruction()
    texts: List<Text> =
      each(["Kernel panic", "U-Boot 2024 login:"], ["Kernel panic\r\nU-Boot 2024 login:"])
    for text in texts { agent.report(text) }
    for _ in 0..7 { agent.report("") }
    expect outcomes() == "null"

    agent.report("")
    expect outcomes().ends_with(`"recovered"`) and in_a_row() == 1
  })
}

type Mishap = is_unable | confirms_unwatched | is_away

// The quiet board's first keystroke gets no fair try, and it answers the second.
fn QuickAgent.answer_second_keystroke(edit self, mishap: Mishap) {
  @await_instruction()
  match mishap {
    :is_unable => @report("", is_done: false)
    :confirms_unwatched => @report(none)
    :is_away => {
      @unanswered = none
      wait(5m)
    }
  }

  @await_instruction()
  expect shown("pi").int_at("attempts") == 2
  @report("\nlogin: ")
}

test "a keystroke that had no fair try isn't held against a board, whose real crash gets a reset" {
  with_server(() => {
    var agent = QuickAgent("login: ")
    mishap = each(Mishap.all)
    for _ in 0..3 {
      agent.answer_second_keystroke(mishap)
      expect outcomes().starts_with(`"false_alarm"`) and in_a_row() == 0
    }

    agent.report("Kernel panic")
    agent.watch(7, _ => "")
    expect agent.remedies.join(" ") == "prod prod prod prod prod prod reset"
  })
}

test "a keystroke that was confirmed, watched and ignored makes it no false alarm" {
  with_server(() => {
    var agent = QuickAgent("login: ")
    agent.watch(2, _ => "")
    agent.report("login: ")
    for _ in 0..8 { agent.report("ok") }
    expect agent.remedies.join(" ") == "prod reset"
    expect outcomes() == `"recovered"` and in_a_row() == 1
  })
}
