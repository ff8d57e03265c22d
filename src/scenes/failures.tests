// Skipping a remedy that keeps failing, and clearing the failures of one that works.
import server/scenarios { wait }
import ../main { with_server }
import ./quick_agent { QuickAgent }
import ./steps {
  add_supply, ann, check_in, confirm, done, obey, prints, protect, put_board, quick, release,
  report_on, shown, stay_up, with_bench,
}

with scenarios

test "a skipped remedy is tried again once an engineer clears its failures" {
  with_bench(() => {
    for round in 0..4 {
      _ = prints("pi", "Kernel panic")
      if round < 3 { expect obey("pi") == "reset" }
      expect obey("pi", "login:") == "cut_power"
      stay_up("pi")
      _ = prints("pi", "sample")
    }

    expect shown("pi").json_at("failures")
      == `[{"stage":"crashed","remedy":"reset","in_a_row":3,"is_skipped":true}]`
    expect ann().delete("/boards/pi/failures").status() == 204
    _ = prints("pi", "Kernel panic")
    expect obey("pi") == "reset"
  })
}

const one_failed_reset = `[{"stage":"crashed","remedy":"reset","in_a_row":1,"is_skipped":false}]`

// The board crashes, its reset fails, and a reinstall revives it.
fn QuickAgent.fail_reset(edit self) {
  @crash()
  @await_instruction()
  @report("login: ")
  @stay_up()
  expect shown("pi").json_at("failures") == one_failed_reset
}

type AfterPrompt = is_protected | prompts_after_break | is_prodded_after_break

test "a reset that works clears its failures, whatever comes after the prompt" {
  with_server(() => {
    var agent = QuickAgent("")
    after = each(AfterPrompt.all)
    for _ in 0..3 {
      agent.fail_reset()
      agent.crash()
      agent.report("login: ")
      protection = if after is :is_protected { some(protect("pi")) } else { none }
      if after is not :is_protected {
        agent.report(none)
        if after is :is_prodded_after_break { agent.await_instruction() }
        agent.report("login: ")
      }

      agent.stay_up()
      expect shown("pi").json_at("failures") == "[]"
      if protection is some(granted) { expect release("pi", granted).status() == 204 }
    }
  })
}

test "a reset keeps its failures if the watch broke before the prompt" {
  with_server(() => {
    var agent = QuickAgent("")
    agent.fail_reset()
    agent.crash()
    for text in [some(""), none, some("login: ")] { agent.report(text) }
    agent.stay_up()
    expect shown("pi").json_at("failures") == one_failed_reset
  })
}

test "a reset gets no credit for a prompt in the check-in that reports a neighbor's cut" {
  with_server(() => {
    var agent = QuickAgent("")
    agent.fail_reset()
    add_supply("strip")
    _ = put_board("cam", "strip", times: quick)
    _ = prints("cam", "Kernel panic")
    wait(1s)
    confirm(prints("cam", ""))
    agent.crash()
    agent.report("")

    // It's plugged in after the cut is ordered, or its reset would hold that up.
    cut = report_on("cam", "", done(prints("cam", "")))
    expect put_board("pi", "strip", times: quick).status() == 200
    prompt = report_on("pi", "login: ")
    _ = check_in(each([cut, prompt], [prompt, cut]))
    agent.stay_up()
    expect shown("pi").json_at("failures") == one_failed_reset
  })
}

test "a reset that worked and was then blamed is cleared, if the board comes back by itself" {
  with_server(() => {
    add_supply("strip")
    _ = put_board("cam", "strip")
    expect protect("cam").status() == 201
    var agent = QuickAgent("", supply: "strip")
    agent.crash()
    for text in ["login: ", "Kernel panic", "", "", "", ""] { agent.report(text) }
    expect shown("pi").text_at("status") == "held"
    expect shown("pi").json_at("failures") == one_failed_reset

    agent.report("login: ")
    agent.stay_up()
    expect shown("pi").json_at("failures") == "[]"
  })
}
