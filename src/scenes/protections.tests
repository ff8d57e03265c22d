// Protecting a board from its own remedies, and from its neighbors' power cuts.
import tasks
import time
import server/scenarios { wait }
import ../main { with_server }
import ./steps {
  Answer, ann, client, confirm, crash_beyond_reset, crash_server, events_of, obey, prints, protect,
  put_board, quick, refusal, release, remedy_in, resume, shown, with_bench,
}

with scenarios

test "a board is protected until each experiment has released it" {
  with_bench(() => {
    (anns, bos) = (protect("pi"), protect("pi", "bo"))
    expect release("pi", anns).status() == 204
    expect release("pi", anns).status() == 404
    expect put_board("pi", "hub").text_at("protections.0.by") == "bo"
    expect refusal(ann().delete("/boards/pi")) == "409 protected"

    expect release("pi", bos).status() == 204
    expect ann().delete("/boards/pi").status() == 204

    for _ in 0..50 { expect protect("bone").status() == 201 }
    expect refusal(protect("bone")) == "409 too_many_protections"
  })
}

test "a protected board is left alone, and gets its full time once it's released" {
  with_bench(() => {
    protection = protect("pi")
    _ = prints("pi", "Kernel panic")
    expect obey("pi") == ""
    expect release("pi", protection).status() == 204
    expect remedy_in(prints("pi", "")) == ""
    expect obey("pi") == "reset"
  })
}

test "a strip isn't cut while it feeds a protected board through a hub" {
  with_bench(() => {
    protection = protect("bone")
    crash_beyond_reset("pi")
    expect obey("pi") == ""
    expect shown("pi").text_at("status") == "held" and shown("pi").text_at("held_by") == "bone"
    expect release("bone", protection).status() == 204
    expect prints("pi", "").text_at("instructions.0.supply") == "strip"
  })
}

test "a hub is cut though the strip above it feeds a protected board" {
  with_bench(() => {
    expect protect("pi").status() == 201
    crash_beyond_reset("bone")
    expect prints("bone", "").text_at("instructions.0.supply") == "hub"
  })
}

test "while a cut is out, nothing that it reaches is protected, and its board stays put" {
  with_bench(() => {
    expect put_board("spare", none).status() == 201 and protect("spare").status() == 201
    crash_beyond_reset("pi")
    cut = prints("pi", "")
    refused = [
      protect("pi"),
      protect("bone"),
      put_board("spare", "hub"),
      put_board("pi", none),
      ann().delete("/boards/pi"),
    ]
    for reply in refused { expect refusal(reply) == "409 remedy_under_way" }

    confirm(cut)
    expect protect("bone").status() == 201
  })
}

test "an instruction is repeated until it expires, and a repeated key doesn't bring it back" {
  with_bench(() => {
    crash_beyond_reset("pi")
    agent = client("left").with_header("idempotency-key", "k")
    body = `{"boards":[{"board":"pi","text":""}]}`
    cut = agent.post("/check-ins", body)
    expect remedy_in(cut) == "cut_power" and prints("pi", "").body == cut.body

    wait(3m)
    expect remedy_in(prints("pi", "")) == "" and protect("bone").status() == 409
    wait(2m)
    expect protect("bone").status() == 201
    expect remedy_in(agent.post("/check-ins", body)) == ""
  })
}

test "a cut that's never answered holds off a protection until two minutes after it expires" {
  with_bench(() => {
    crash_beyond_reset("pi")
    expect remedy_in(prints("pi", "")) == "cut_power"

    // None of these shows that the agent won't still cut the power.
    _ = prints("pi", "login:")
    _ = prints("pi", none)
    _ = prints("pi", none, Answer { id: "other" })
    expect put_board("pi", "strip", max_attempts: 1).status() == 200
    expect refusal(put_board("pi", "strip", "right")) == "409 remedy_under_way"
    expect refusal(resume("pi")) == "409 remedy_under_way"
    crash_server()

    wait(235s)
    expect protect("bone").status() == 409
    wait(10s)
    expect protect("bone").status() == 201
  })
}

test "a reinstall is sent until the prompt shows, and holds off a protection until it's answered" {
  with_server(() => {
    _ = put_board("pi", none, times: quick)
    _ = prints("pi", "Bad Data CRC")
    wait(1s)
    expect obey("pi") == "reset"
    wait(1s)
    reinstall = prints("pi", "")
    expect remedy_in(reinstall) == "reinstall"
    heard_at = time.parse(shown("pi").text_at("heard_at")) else panic("it's a time")
    expect time.parse(reinstall.text_at("instructions.0.expires_at")) == heard_at + 30m

    expect prints("pi", none).body == reinstall.body and prints("pi", "").body == reinstall.body
    expect shown("pi").text_at("stage") == "unknown"
    expect remedy_in(prints("pi", "login: ")) == ""
    expect refusal(protect("pi")) == "409 remedy_under_way"
    confirm(reinstall)
    expect protect("pi").status() == 201
  })
}

test "when a protection races a power cut, exactly one wins" {
  with_bench(() => {
    crash_beyond_reset("pi")
    won = simulate(only: [], () => tasks.map_index(2, i => {
      if i == 0 {
        protect("bone").status() == 201
      } else {
        remedy_in(prints("pi", "")) == "cut_power"
      }
    }))

    expect won[0] != won[1]
  })
}

test "whatever fails, a protection and a power cut aren't both granted, and neither is lost" {
  with_bench(() => {
    crash_beyond_reset("pi")
    replies = simulate(() => tasks.map_index(2, i => if i == 0 {
      protect("bone")
    } else {
      prints("pi", "")
    }))

    is_protected = shown("bone").int_at("protections.size") > 0
    is_cut = events_of("pi").contains("cut_power")

    expect not (is_protected and is_cut)
    if replies[0].end is :status(201) { expect is_protected }
    if replies[1].end is :status(200) and remedy_in(replies[1]) != "" { expect is_cut }
  })
}
