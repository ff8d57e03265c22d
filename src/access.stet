// Who may do what. Engineers share the whole bench, and use the routes that take a `Staff`.
import error
import settings
import server/auth
import server/config
import server/http
import server/saved_state { Tx }
import server/verbs

const agent_role = 1
pub const engineer_role = 2

pub type Tokens { engineers: config.Tokens, agents: config.Tokens }

pub fn read_tokens() -> Tokens {
  engineers = config.tokens_from_env("ENGINEER_TOKENS")
  agents = config.tokens_from_env("AGENT_TOKENS")
  if agents.overlaps(engineers) or agents.names().any(name => engineers.has(name)) {
    fail settings.invalid("AGENT_TOKENS", "it shares a name or a token with ENGINEER_TOKENS")
  }

  Tokens { engineers, agents }
}

pub fn sign_in(tokens: Tokens, request: http.SignInRequest) -> auth.SignIn<Text> {
  if auth.verify_token(request.bearer(), tokens.engineers) is some(engineer) {
    return auth.by_proof(engineer, engineer_role)
  }

  auth.by_proof(auth.verify_token(request.bearer(), tokens.agents), agent_role)
}

pub fn is_by_engineer(tx: Tx) -> Bool { tx.role == engineer_role }

// For a change that a rule allows only to an engineer. Its proof can't see the route's `Staff`.
pub fn require_engineer(tx: Tx) {
  if not is_by_engineer(tx) { fail error.forbidden() }
}

// A console agent. An engineer isn't one, though their role is higher.
pub check Agent { pub readonly caller: http.SignedIn<Text> }

pub Agent is verbs.Caller<Text> {
  checks = ["agent"]
  fn admit(take by: http.SignedIn<Text>, _given: (), edit _tx: verbs.NoDatabase) -> Agent {
    if by.role != agent_role { fail error.forbidden() }
    Agent { caller: by }
  }
}
