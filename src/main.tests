// Runs the real server on a simulated network, disk and clock. The tests here try all of its routes
// at once, and scenes/ has a file of tests for each subject.
import json
import server/access_test { Customer }
import server/request_search
import server/scenarios
import ./boot { Message, Stage }
import ./kind { Kind }
import ./scenes/steps {
  add_message, add_supply, ann, client, crash_beyond_reset, prints, protect, put_board, put_kind,
  quick, release, resume,
}

with scenarios

pub fn token(name: Str) -> Text { "{name}-token-for-the-tests" }

pub fn with_server(scene: fn()) {
  engineers = "ENGINEER_TOKENS=ann:{token("ann")},bo:{token("bo")}"
  agents = "AGENT_TOKENS=left:{token("left")},right:{token("right")}"
  scenarios.run(main, settings: [engineers, agents], scene)
}

// Everyone shares one bench. This leaves a power cut out, which a search would seldom reach.
fn set_up_customer(name: Str) -> Customer {
  (supply, hung, neighbor) = ("{name}-strip", "{name}-hung", "{name}-neighbor")
  add_supply(supply)
  add_supply("{name}-hub", supply)
  for board in [hung, neighbor, "{name}-spare"] { _ = put_board(board, supply) }
  add_supply("{name}-spare")
  for list in ["boards", "supplies"] { _ = ann().delete("/{list}/{name}-spare") }
  add_message(name, "uart:~$", :ready)
  messages = Stage.all.map(stage => Message { text: "=> ", stage })
  kind = Kind {
    messages,
    shared_messages: false,
    heartbeats: ["a", "b"],
    forbids: [:reset, :cut_power, :reinstall],
  }

  _ = put_kind(name, json.encode(kind))
  _ = put_kind("{name}-plain")
  _ = put_board(neighbor, supply, kind: "{name}-plain", times: quick)
  protection = protect(neighbor)
  crash_beyond_reset(hung)
  _ = resume(hung)
  crash_beyond_reset(hung)
  _ = release(neighbor, protection)
  _ = prints(hung, "")
  agent = client("left")
  Customer {
    people: [ann(), agent],
    refused: [(agent, "/* except /check-ins /healthz"), (ann(), "/check-ins")],
  }
}

test "agents and engineers keep to their own routes" {
  set_time_limit(5m)
  access_test.run(with_server, set_up_customer, [:shared("/*")])
}

test "no sequence of requests breaks a rule" (seed: request_search.Seed) {
  set_time_limit(5m)
  request_search.run(with_server, seed, set_up_customer)
}
