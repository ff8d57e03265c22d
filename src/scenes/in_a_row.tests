// The count of recoveries in a row, which stops a board that keeps hanging from being revived.
import server/scenarios
import ../main { with_server }
import ./quick_agent { QuickAgent, in_a_row, outcomes }
import ./steps { crash_server, resume, shown, story }

with scenarios

fn freezes_at_login(agent: QuickAgent) -> Text {
  if agent.since("reset") == 0s { "login:" } else { "" }
}

fn expect_waits_after_three_resets(agent: QuickAgent) {
  expect agent.remedies.join(" ") == "prod reset prod reset prod reset prod"
  expect shown("pi").text_at("status") == "needs_person" and in_a_row() == 3
  expect outcomes() == `null "recovered" "recovered" "recovered"`
  expect story("pi") == "stalled instructed carried_out failed keeps_hanging"
}

test "a board that freezes after every boot waits for a person, until it's resumed" {
  with_server(() => {
    var agent = QuickAgent("login:", max_attempts: 2)
    agent.watch(14, freezes_at_login)
    expect_waits_after_three_resets(agent)

    crash_server()
    for _ in 0..20 { agent.report("") }
    expect_waits_after_three_resets(agent)

    expect resume("pi").int_at("recoveries_in_a_row") == 0
    agent.watch(9, freezes_at_login)
    expect agent.remedies[7..].join(" ") == "prod reset"
  })
}

test "a board that freezes at an installer's prompt is reinstalled only three times" {
  with_server(() => {
    var agent = QuickAgent("Bad Data CRC")
    agent.watch(20, a => if a.since("reinstall") == 0s { "/ # " } else { "" })
    expect agent.remedies.join(" ")
      == "reset reinstall prod reset reinstall prod reset reinstall prod"
    expect shown("pi").text_at("status") == "needs_person"
    expect story("pi").ends_with("keeps_hanging")
  })
}

test "a board that answers a keystroke after three recoveries in a row starts afresh" {
  with_server(() => {
    var agent = QuickAgent("login:", max_attempts: 2)
    agent.watch(7, freezes_at_login)
    expect in_a_row() == 3
    agent.report("login:")
    expect outcomes() == `"false_alarm" "recovered" "recovered" "recovered"`
    expect shown("pi").text_at("status") == "running" and in_a_row() == 0
  })
}

// After each reset, the board prints its prompt, and then `line` in every report for a time.
fn prints_after_login(agent: QuickAgent, line: Str, how_long: Duration) -> Text {
  since = agent.since("reset") else return ""
  if since == 0s { "login:" } else if since <= how_long { line } else { "" }
}

test "a board that prints between its hangs is revived each time" {
  with_server(() => {
    var agent = QuickAgent("login:", max_attempts: 2), counts = List<Int>()
    agent.watch(10, a => {
      counts.push(in_a_row())
      prints_after_login(a, "ok 1", 3s)
    })

    counts.dedup()
    expect agent.remedies.count(remedy => remedy == "reset") == 5
    expect counts == [0, 1, 0, 1, 0, 1, 0, 1, 0]
  })
}

test "text within a recovery is no sign of life, and nor is whitespace" {
  with_server(() => {
    (line, how_long) = each(("ok 1", 1s), ("\r\n", 3s))
    var agent = QuickAgent("login:", max_attempts: 2)
    agent.watch(14, a => prints_after_login(a, line, how_long))
    expect_waits_after_three_resets(agent)
  })
}

test "a board that crashes after each recovery is reset only three times" {
  with_server(() => {
    crash = "Oops\r\nKernel panic"
    var agent = QuickAgent(crash)
    agent.watch(7, a => {
      if shown("pi").text_at("status") == "running" { return crash }
      if a.since("reset") == 1s { "ok 1" } else { freezes_at_login(a) }
    })

    expect agent.remedies.join(" ") == "reset reset reset"
    expect story("pi") == "stalled keeps_hanging"
  })
}
