// Boards whose kind says what they print while they're healthy.
import server/scenarios
import ../main { with_server }
import ./quick_agent { QuickAgent, in_a_row, outcomes }
import ./steps { put_kind, shown }

with scenarios

const ticking_kind = `{"heartbeats":["ok "]}`

test "a board that keeps printing stalls is revived, if its kind has heartbeats" {
  with_server(() => {
    _ = put_kind("ticking", ticking_kind)
    var agent = QuickAgent("login:", kind: "ticking")
    logged_in_at = agent.now
    agent.watch(2, _ => "rcu: stall\r\n")
    expect agent.confirmed_at.get("prod") == logged_in_at + 2s
    expect agent.confirmed_at.get("reset") == logged_in_at + 3s + 250ms  // A report confirms it.
    expect shown("pi").text_at("console").ends_with("rcu: stall\r\n")
  })
}

test "a board is left alone if it has no heartbeats, or prints them across reports" {
  with_server(() => {
    _ = put_kind("ticking", ticking_kind)
    has_kind = each(false, true)
    var agent = QuickAgent("login:", kind: if has_kind { "ticking" } else { none })
    texts: List<Text> = if has_kind { ["o", "k 1\r\n"] } else { ["rcu: stall\r\n"] }
    for i in 0..24 { agent.report(texts[i % texts.size]) }
    expect agent.remedies.is_empty() and shown("pi").text_at("status") == "running"
  })
}

test "unknown text is no sign of life from a board with heartbeats" {
  with_server(() => {
    _ = put_kind("ticking", ticking_kind)
    var agent = QuickAgent("Kernel panic", kind: "ticking")
    agent.await_instruction()
    for text in ["login:", "", "", "", "ok 1", "", "", "", ""] { agent.report(text) }
    expect outcomes() == `"recovered"` and in_a_row() == 1
    agent.report("Oops")
    expect in_a_row() == 1
    agent.report("ok 2")
    expect in_a_row() == 0
  })
}
