// Adding, listing and removing supplies and boards.
import server/scenarios { anonymous }
import ../main { with_server }
import ./steps { add_supply, ann, client, crash_server, put_board, refusal, with_bench }

with scenarios

test "supplies are chained, and survive a crash" {
  with_server(() => {
    add_supply("strip")
    add_supply("hub", "strip")
    crash_server()
    expect ann().get("/supplies").json_at("items")
      == `[{"name":"hub","fed_by":"strip"},{"name":"strip","fed_by":null}]`

    expect refusal(ann().delete("/supplies/strip")) == "409 in_use"
    expect ann().delete("/supplies/hub").status() == 204
    expect ann().delete("/supplies/strip").status() == 204
    expect ann().delete("/supplies/strip").status() == 404
  })
}

test "a supply can't feed itself, take another's name or be chained without end" {
  with_server(() => {
    expect refusal(ann().post("/supplies", `{"name":"a","fed_by":"a"}`)) == "400 unknown_supply"
    add_supply("0")
    expect refusal(ann().post("/supplies", `{"name":"0"}`)) == "409 exists"
    for i in 1..16 { add_supply("{i}", "{i - 1}") }
    expect refusal(ann().post("/supplies", `{"name":"16","fed_by":"15"}`)) == "400 chain_too_long"
  })
}

test "only engineers describe the bench" {
  with_server(() => {
    expect anonymous().get("/supplies").status() == 401
    expect client("stranger").get("/supplies").status() == 401
    expect client("left").post("/supplies", `{"name":"strip"}`).status() == 403
  })
}

test "boards are listed, moved and removed" {
  with_bench(() => {
    first = ann().get("/boards?limit=1")
    expect first.text_at("items.0.name") == "bone"
    expect ann().get("/boards?from={first.text_at("next")}").text_at("items.0.name") == "pi"

    expect refusal(ann().delete("/supplies/hub")) == "409 in_use"
    expect put_board("bone", none).status() == 200
    expect ann().get("/boards/bone").json_at("supply") == "null"
    expect ann().delete("/supplies/hub").status() == 204

    expect ann().delete("/boards/bone").status() == 204
    expect ann().get("/boards/bone").status() == 404
  })
}

test "a board needs a known supply or an explicit null, and sane limits" {
  with_bench(() => {
    expect refusal(put_board("pi", "other")) == "400 unknown_supply"
    expect ann().put("/boards/pi", `{"agent":"left"}`).text_at("field") == "supply"
    expect put_board("pi", "strip", max_attempts: 0).text_at("field") == "max_attempts"
  })
}
