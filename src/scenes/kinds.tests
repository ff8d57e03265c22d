// Saving kinds, and giving them to boards.
import server/scenarios
import ../main { with_server }
import ./steps {
  ann, client, crash_server, listed, prints, put_board, put_kind, quick, refusal, shown, with_bench,
}

with scenarios

test "a kind is saved, listed by name, replaced whole and removed" {
  with_server(() => {
    defaults = `"messages":[],"shared_messages":true,"heartbeats":[],"forbids":[]}`
    plain = put_kind("plain")
    expect plain.status() == 201 and plain.body == `{"name":"plain",` + defaults

    fields = `"messages":[{"text":"=> ","stage":"ready"}],"shared_messages":false,`
      + `"heartbeats":["ok "],"forbids":["reinstall","reset"]}`
    expect put_kind("mcu", `{` + fields).status() == 201
    crash_server()
    expect ann().get("/kinds/mcu").body == `{"name":"mcu",` + fields
    first = ann().get("/kinds?limit=1")
    expect first.text_at("items.0.name") == "mcu"
    expect ann().get("/kinds?from={first.text_at("next")}").json_at("items") == "[{plain.body}]"

    expect put_kind("mcu").status() == 200
    expect ann().get("/kinds/mcu").body == `{"name":"mcu",` + defaults
    expect ann().delete("/kinds/mcu").status() == 204
    expect ann().get("/kinds/mcu").status() == 404
    expect client("left").put("/kinds/plain", `{}`).status() == 403
  })
}

// A JSON list of `count` copies of `item`.
fn list_of(count: Int, item: Text) -> Text { "[" + List.filled(count, item).join(",") + "]" }

test "a kind with anything else is refused" {
  with_server(() => {
    fields: List<Text> = [
      `"forbids":["prod"]`,
      `"forbids":["reset","reinstall","reset"]`,
      `"forbids":["reboot"]`,
      `"forbids":null`,
      `"heartbeats":[" "]`,
      `"heartbeats":["` + "x".repeat(201) + `"]`,
      `"heartbeats":` + list_of(11, `"ok"`),
      `"heartbeats":null`,
      `"messages":[{"text":"","stage":"ready"}]`,
      `"messages":[{"text":"a"}]`,
      `"messages":[{"text":"a","stage":"ready","name":"a"}]`,
      `"messages":` + list_of(51, `{"text":"a","stage":"ready"}`),
      `"messages":null`,
      `"shared_messages":null`,
      `"forbid":["reset"]`,
      `"name":"plain"`,
    ]
    for field in fields { expect put_kind("plain", `{` + field + `}`).status() == 400 }
    expect ann().get("/kinds").int_at("items.size") == 0
  })
}

test "there may be 100 kinds, and the largest fits in a request" {
  with_server(() => {
    for i in 0..100 { expect put_kind("{i}").status() == 201 }
    expect refusal(put_kind("more")) == "409 too_many_kinds"

    text = `"` + `\u001b`.repeat(200) + `"`
    messages = list_of(50, `{"stage":"unresponsive","text":` + text + `}`)
    largest = `{"messages":` + messages + `,"heartbeats":` + list_of(10, text) + `}`
    expect put_kind("7", largest).status() == 200
    expect ann().delete("/kinds/7").status() == 204
    expect put_kind("more").status() == 201
  })
}

fn boards_with(query: Str) -> Text { listed(ann().get("/boards?{query}"), "name").join(" ") }

test "a board keeps its kind until it's cleared, and only then can the kind be removed" {
  with_bench(() => {
    expect shown("pi").json_at("kind") == "null"
    for unknown in ["plain", "", "X".repeat(10_000)] {
      expect refusal(put_board("pi", none, kind: unknown)) == "400 unknown_kind"
    }

    _ = put_kind("plain")
    expect put_board("pi", none, kind: "plain", times: quick).text_at("kind") == "plain"
    expect put_board("pi", "strip").text_at("kind") == "plain"
    crash_server()
    expect shown("pi").text_at("kind") == "plain"

    expect refusal(ann().delete("/kinds/plain")) == "409 in_use"
    expect put_board("pi", none, kind: some(none)).json_at("kind") == "null"
    expect ann().delete("/kinds/plain").status() == 204
    expect ann().delete("/kinds/plain").status() == 404
  })
}

test "boards are listed by kind, and by kind and status" {
  with_bench(() => {
    _ = put_kind("plain")
    _ = put_board("pi", none, kind: "plain", times: quick)
    expect boards_with("kind=plain") == "pi" and boards_with("kind=nosuch") == ""

    _ = put_board("cam", none, kind: "plain", times: quick)
    for board in ["pi", "bone"] { _ = prints(board, "login:") }
    expect boards_with("kind=plain") == "cam pi"
    expect boards_with("kind=plain&status=running") == "pi"
  })
}
