// Boards that reboot again and again on purpose.
import server/scenarios { wait }
import ../main { with_server }
import ./quick_agent { QuickAgent, outcomes }
import ./steps { add_supply, obey, prints, put_board, quick, remedy_in, shown, story }

with scenarios

const reboot_cycle = "Linux version 6\npi login: reboot\nU-Boot 2024.01\n"

// The board prints `text` every half second, for 12 seconds.
fn QuickAgent.keep_printing(edit self, text: Str) {
  for _ in 0..24 {
    @report("")
    @report(text)
  }
}

test "a board in a reboot test is left alone, until a boot doesn't reach its prompt" {
  with_server(() => {
    var agent = QuickAgent("U-Boot 2024.01\n", boot_seconds: 2)
    agent.keep_printing(reboot_cycle)
    expect shown("pi").text_at("stage") == "bootloader" and outcomes() == ""

    stopped_at = agent.now
    agent.await_instruction()
    expect agent.confirmed_at.get("prod") == stopped_at + 2s
  })
}

test "a board that reboots in time after its reset stays in that recovery, and gets no more" {
  with_server(() => {
    var agent = QuickAgent("Kernel panic", boot_seconds: 2)
    agent.await_instruction()
    agent.keep_printing(reboot_cycle)
    expect story("pi") == "stalled instructed carried_out" and shown("pi").int_at("attempts") == 1
  })
}

test "a board that crashes after each prompt in a reboot test gains no time" {
  with_server(() => {
    crash = "U-Boot 2024.01\npi login: \nKernel panic\n"
    var agent = QuickAgent(crash, boot_seconds: 2)
    began_at = agent.now
    agent.watch(1, a => if (a.now - began_at).ms() % 500 == 0 { "" } else { crash })
    expect agent.confirmed_at.get("reset") == began_at + 2s
  })
}

test "a board that keeps rebooting after its reset holds up a neighbor's cut, until it's up" {
  with_server(() => {
    add_supply("strip")
    for board in ["pi", "cam"] {
      _ = put_board(board, "strip", times: quick)
      _ = prints(board, "Kernel panic")
    }

    wait(1s)
    expect obey("pi") == "reset" and obey("cam") == "reset"
    for _ in 0..20 {
      wait(250ms)
      expect remedy_in(prints("pi", "")) == "" and remedy_in(prints("cam", reboot_cycle)) == ""
    }

    expect shown("cam").text_at("status") == "recovering"
    expect shown("pi").text_at("status") == "held" and shown("pi").text_at("held_by") == "cam"

    _ = prints("cam", "Linux version 6\npi login: ")
    cut = prints("pi", "")
    expect remedy_in(cut) == "cut_power" and cut.text_at("instructions.0.supply") == "strip"
  })
}
