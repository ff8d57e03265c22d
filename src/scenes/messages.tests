// Finding a board's stage by the built-in messages, the added ones and its kind's.
import json
import server/scenarios { wait }
import ../boot { Message, MessageText }
import ../kind { Kind }
import ../main { with_server }
import ./quick_agent { QuickAgent, outcomes }
import ./steps {
  add_message, ann, check_in, prints, put_board, put_kind, quick, refusal, remedy_in, report_on,
  shown, with_bench,
}

with scenarios

test "engineers add up to 200 boot messages" {
  with_server(() => {
    prompt = `{"text":"uart:~$","stage":"ready"}`
    expect ann().put("/boot-messages/0", `{"text":" ","stage":"ready"}`).status() == 400
    for i in 0..200 {
      expect ann().put("/boot-messages/{i}", prompt).status() == 201
    }

    expect ann().get("/boot-messages").json_at("added.7") == prompt
    expect refusal(ann().put("/boot-messages/more", prompt)) == "409 too_many_messages"
    expect ann().put("/boot-messages/7", prompt).status() == 200
    expect ann().delete("/boot-messages/7").status() == 204
    expect ann().put("/boot-messages/more", prompt).status() == 201
  })
}

test "a check-in shows where a board has got to" {
  with_bench(() => {
    expect prints("pi", "U-Boot 2024.01\r\nStarting ker").status() == 200
    expect shown("pi").text_at("stage") == "bootloader"
    _ = prints("pi", "nel ...")
    expect shown("pi").text_at("stage") == "kernel"

    add_message("zephyr", "uart:~$", :ready)
    _ = prints("pi", "uart:~$")
    expect shown("pi").text_at("stage") == "ready" and shown("pi").json_at("is_watched") == "true"

    wait(3m)
    expect shown("pi").json_at("is_watched") == "false"
    expect shown("pi").text_at("status") == "unwatched"
  })
}

fn stage_after(board: Str, text: Str) -> Text {
  expect prints(board, text).status() == 200
  shown(board).text_at("stage")
}

test "of two added messages that end together, the later name wins, and either beats a built-in" {
  with_bench(() => {
    add_message("b", "in:", :init)
    add_message("a", "login:", :kernel)
    expect stage_after("pi", "login:") == "init" and shown("pi").text_at("status") == "not_up"
    expect ann().delete("/boot-messages/b").status() == 204
    expect stage_after("pi", "login:") == "kernel" and shown("pi").text_at("status") == "not_up"
    expect ann().delete("/boot-messages/a").status() == 204
    expect stage_after("pi", "login:") == "ready" and shown("pi").text_at("status") == "running"
  })
}

const mcu_kind = `{"messages":[{"text":"=> ","stage":"ready"}],"shared_messages":false}`

test "a kind's messages apply only to its boards, which may know no others" {
  with_bench(() => {
    _ = put_kind("mcu", mcu_kind)
    _ = put_board("nano", none, kind: "mcu", times: quick)
    text = "Bad Data CRC\r\n=> "
    _ = check_in(each(["nano", "pi"], ["pi", "nano"]).map(board => report_on(board, text)))
    expect shown("nano").text_at("stage") == "ready" and shown("pi").text_at("stage") == "bad_image"

    add_message("fault", "HardFault", :crashed)
    expect stage_after("nano", each("Kernel panic", "HardFault")) == "ready"
  })
}

test "of two messages that end together, a kind's wins, and then the later in its list" {
  with_bench(() => {
    add_message("z", "in:", :firmware)
    messages = `[{"text":"login:","stage":"kernel"},{"text":"gin:","stage":"init"}]`
    _ = put_kind("odd", `{"messages":` + messages + `}`)
    _ = put_board("pi", none, kind: "odd", times: quick)
    expect stage_after("pi", "login:") == "init"
    expect stage_after("pi", "pin:") == "firmware"
      and stage_after("pi", "Kernel panic") == "crashed"
  })
}

// The board's kind has `prompt` as `ready`, and its keystroke is confirmed with `answer`.
fn answer_keystroke(prompt: MessageText, answer: Str) -> QuickAgent {
  _ = put_kind("odd", json.encode(Kind { messages: [Message { text: prompt, stage: :ready }] }))
  var agent = QuickAgent("login: ", kind: "odd")
  agent.await_instruction()
  agent.report(answer)
  agent
}

test "a crash counts, though the same words lose a tie later in the report" {
  with_server(() => {
    var agent = answer_keystroke("no Kernel panic", "Kernel panic, no Kernel panic")
    for _ in 0..7 { agent.report("") }
    expect outcomes() == "null"
    agent.report("")
    expect outcomes().ends_with(`"recovered"`)
  })
}

test "a message that loses its tie doesn't count, though the winner comes again by itself" {
  with_server(() => {
    _ = answer_keystroke("lockup", "BUG: soft lockup, lockup")
    expect outcomes() == `"false_alarm"`
  })
}

test "a changed kind applies from the next report, and old text isn't matched again" {
  with_bench(() => {
    _ = put_kind("plain")
    _ = put_kind("mcu", mcu_kind)
    _ = put_board("pi", none, kind: "plain", times: quick)
    _ = prints("pi", "Bad Data CRC\r\n=> ")
    wait(600ms)
    _ = prints("pi", "")
    _ = if each(true, false) {
      put_kind("plain", mcu_kind)
    } else {
      put_board("pi", none, kind: "mcu", times: quick)
    }

    expect stage_after("pi", "") == "bad_image"

    wait(600ms)  // Its clock has been kept too.
    expect remedy_in(prints("pi", "")) == "reset"
    expect stage_after("pi", "=> ") == "ready"
  })
}
