// Boards on one supply that need remedies at the same time.
import server/scenarios { wait }
import ./steps {
  ann, check_in, confirm, crash_beyond_reset, done, latest_recovery, next_instruction, obey, prints,
  protect, put_board, release, remedy_in, report_on, stay_up, story, with_bench,
}

with scenarios

test "one cut serves two hung boards on a strip" {
  with_bench(() => {
    for board in ["pi", "bone"] { _ = prints(board, "Kernel panic") }
    wait(61s)
    for board in ["pi", "bone"] { confirm(prints(board, "")) }
    wait(61s)
    expect remedy_in(prints("bone", "")) == "cut_power"
    expect remedy_in(prints("pi", "")) == ""  // Its cut would spoil the other's.
    confirm(prints("bone", ""))
    wait(3m)  // That agent falls silent, which mustn't hold this board up for ever.

    _ = prints("pi", "Kernel panic")
    wait(61s)
    cut = prints("pi", "")
    expect remedy_in(cut) == "cut_power"
    _ = prints("bone", "Kernel panic")
    wait(61s)
    expect remedy_in(prints("bone", "")) == ""  // It has no power.
    confirm(cut, "login:")
    expect remedy_in(prints("bone", "")) == ""  // It's booting.
    _ = prints("bone", "login:")
    wait(61s)
    expect remedy_in(prints("bone", "")) == ""
  })
}

test "power isn't cut during a neighbor's reinstall" {
  with_bench(() => {
    _ = prints("bone", "Wrong Image Format")
    expect obey("bone") == "reset"
    reinstall = next_instruction("bone")
    expect remedy_in(reinstall) == "reinstall"

    crash_beyond_reset("pi")
    expect obey("pi") == ""
    confirm(reinstall, "login:")
    expect obey("pi") == "cut_power"
  })
}

test "a board that comes up while its cut is held isn't cut once it could be" {
  with_bench(() => {
    protection = protect("bone")
    crash_beyond_reset("pi")
    expect obey("pi") == ""
    _ = prints("pi", "login:")
    expect release("bone", protection).status() == 204
    stay_up("pi")
    expect story("pi") == "stalled instructed carried_out failed held came_up ended"
  })
}

// Both boards crash and are reset. "bone" comes up, and "pi" is due to have their strip cut.
fn leave_bone_settling() {
  _ = prints("bone", "Kernel panic")
  _ = prints("pi", "Kernel panic")
  wait(61s)
  expect obey("bone", "login:") == "reset" and obey("pi") == "reset"
  wait(61s)
}

test "a board that doesn't come back from a neighbor's power cut hasn't recovered" {
  with_bench(() => {
    leave_bone_settling()
    expect obey("pi", "login:") == "cut_power"
    _ = prints("bone", each("", "~x~"))  // Switching it on may put noise on the line.
    expect obey("bone") == "prod"
    expect story("bone")
      == "stalled instructed carried_out came_up neighbor_cut inconclusive instructed carried_out"
  })
}

test "a board that's back from a neighbor's cut in the same check-in needs no keystroke" {
  with_bench(() => {
    leave_bone_settling()
    _ = put_board("bone", "hub")
    _ = check_in([report_on("bone", "login:")])
    cut = report_on("pi", "", done(prints("pi", "")))
    reboot = report_on("bone", "U-Boot 2024.01 pi login:")
    wait(30s)
    _ = check_in(each([cut, reboot], [reboot, cut]))
    for _ in 0..5 {
      wait(1m)
      _ = check_in([report_on("bone", "sample")])
    }

    expect ann().get(latest_recovery("bone")).text_at("outcome") == "recovered"
  })
}
