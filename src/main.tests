// These tests run the real server on a simulated network, disk and clock.
import json
import server/scenarios { Reply, TestClient, anonymous, as_user, kill, start }

with scenarios

fn token(name: Str) -> Text { "{name}-token-for-the-tests" }

fn with_server(scene: fn()) {
  engineers = "ENGINEER_TOKENS=ann:{token("ann")},bo:{token("bo")}"
  agents = "AGENT_TOKENS=left:{token("left")},right:{token("right")}"
  scenarios.run(main, settings: [engineers, agents], scene)
}

fn client(name: Str) -> TestClient {
  as_user(name).with_header("authorization", "Bearer {token(name)}")
}

fn ann() -> TestClient { client("ann") }

fn refusal(reply: Reply) -> Text { "{reply.status()} {reply.text_at("error")}" }

fn add_supply(name: Str, fed_by: Str? = none) {
  body = json.object().put("name", name).put("fed_by", fed_by).finish()
  expect ann().post("/supplies", body).status() == 201
}

test "supplies are chained, and survive a crash" {
  with_server(() => {
    add_supply("strip")
    add_supply("hub", "strip")
    kill()
    start([])
    expect ann().get("/supplies").json_at("items")
      == `[{"name":"hub","fed_by":"strip"},{"name":"strip","fed_by":null}]`

    expect refusal(ann().delete("/supplies/strip")) == "409 in_use"
    expect ann().delete("/supplies/hub").status() == 204
    expect ann().delete("/supplies/strip").status() == 204
    expect ann().delete("/supplies/strip").status() == 404
  })
}

test "a supply can't feed itself, take another's name or be chained without end" {
  with_server(() => {
    expect refusal(ann().post("/supplies", `{"name":"a","fed_by":"a"}`)) == "400 unknown_supply"
    add_supply("0")
    expect refusal(ann().post("/supplies", `{"name":"0"}`)) == "409 exists"
    for i in 1..16 { add_supply("{i}", "{i - 1}") }
    expect refusal(ann().post("/supplies", `{"name":"16","fed_by":"15"}`)) == "400 chain_too_long"
  })
}

test "only engineers describe the bench" {
  with_server(() => {
    expect anonymous().get("/supplies").status() == 401
    expect client("stranger").get("/supplies").status() == 401
    expect client("left").post("/supplies", `{"name":"strip"}`).status() == 403
  })
}
