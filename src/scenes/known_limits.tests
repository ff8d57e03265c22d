// The limits in README.md that a kind can get round, each without its advice and with it.
import json
import server/scenarios
import ../boot { Message }
import ../kind { Kind }
import ../main { with_server }
import ./quick_agent { QuickAgent }
import ./steps { put_kind, shown, story }

with scenarios

// "pi" has this kind, and prints `first_text`.
fn board_of(kind: Kind, first_text: Str) -> QuickAgent {
  expect put_kind("odd", json.encode(kind)).status() == 201
  QuickAgent(first_text, kind: "odd")
}

test "after a break, a board that's stuck in U-Boot is running, unless that prompt is known" {
  with_server(() => {
    is_known = each(false, true)
    messages: List<Message> = if is_known {
      [Message { text: "=> ", stage: :bootloader }]
    } else {
      []
    }

    var agent = board_of(Kind { messages }, "Bad Data CRC\n=> ")
    agent.report(none)
    agent.await_instruction()
    agent.report("\n=> ")
    expect shown("pi").text_at("status") == if is_known { "recovering" } else { "running" }
  })
}

test "a heartbeat doesn't end `unresponsive`, unless it's a `ready` message too" {
  with_server(() => {
    is_ready = each(false, true)
    messages: List<Message> = if is_ready { [Message { text: "alive", stage: :ready }] } else { [] }
    var agent = board_of(Kind { messages, heartbeats: ["alive"] }, "login: ")
    agent.watch(2, _ => "")
    for _ in 0..8 { agent.report("alive\n") }
    expect agent.remedies.join(" ") == if is_ready { "prod reset" } else { "prod reset reinstall" }
  })
}

test "an installer's prompt brings a board up, unless it's known as `init`" {
  with_server(() => {
    is_known = each(false, true)
    messages: List<Message> = if is_known { [Message { text: "/ # ", stage: :init }] } else { [] }
    var agent = board_of(Kind { messages }, "Bad Data CRC")
    agent.watch(2, _ => "")
    agent.report("/ # ")
    expect story("pi").ends_with(if is_known { "carried_out" } else { "came_up" })
  })
}

test "`login:` matches inside an error, unless the board knows only its exact prompt" {
  with_server(() => {
    is_exact = each(false, true)
    messages = [Message { text: "pi login: ", stage: :ready }]
    _ = board_of(Kind { messages, shared_messages: not is_exact }, "iscsi_login: failed")
    expect shown("pi").text_at("stage") == if is_exact { "unknown" } else { "ready" }
  })
}
