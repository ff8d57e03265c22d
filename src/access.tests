import system { FakeEnv }

// The rules know a board's agent by name, so an engineer mustn't be able to pass for one.
test "an agent can't share a name or a token with an engineer" with Env = FakeEnv {} {
  Env.vars["ENGINEER_TOKENS"] = "ann:a-token-for-the-engineer"
  Env.vars["AGENT_TOKENS"] = "left:a-token-for-the-left-agent"
  expect read_tokens() succeeds

  Env.vars["AGENT_TOKENS"] = each("ann:a-token-for-the-left-agent", "left:a-token-for-the-engineer")
  expect read_tokens() fails _
}
