// Who may do what. Engineers share the whole bench, and use the routes that take a `Staff`.
import settings
import server/auth
import server/config
import server/http

const agent_role = 1
pub const engineer_role = 2

pub type Tokens { engineers: config.Tokens, agents: config.Tokens }

pub fn read_tokens() -> Tokens {
  engineers = config.tokens_from_env("ENGINEER_TOKENS")
  agents = config.tokens_from_env("AGENT_TOKENS")
  if agents.overlaps(engineers) or agents.names().any(name => engineers.has(name)) {
    fail settings.invalid("AGENT_TOKENS", "it shares a name or a token with ENGINEER_TOKENS")
  }

  Tokens { engineers, agents }
}

pub fn sign_in(tokens: Tokens, request: http.SignInRequest) -> auth.SignIn<Text> {
  if auth.verify_token(request.bearer(), tokens.engineers) is some(engineer) {
    return auth.by_proof(engineer, engineer_role)
  }

  auth.by_proof(auth.verify_token(request.bearer(), tokens.agents), agent_role)
}
