// The order of remedies, and the limit on attempts.
import server/scenarios { wait }
import ./steps {
  ann, crash_server, events_of, obey, pass_night, prints, put_board, refusal, remedy_in, resume,
  shown, story, with_bench,
}

with scenarios

test "a board with no supply that's stuck in its boot is prodded, reset and reinstalled" {
  with_bench(() => {
    _ = put_board("pi", none)
    _ = prints("pi", "Booting Linux")
    expect List.filled_by(4, _ => obey("pi")) == ["prod", "reset", "reinstall", ""]
    expect story("pi").ends_with("failed out_of_remedies")
  })
}

test "a board that's out of attempts waits until an engineer resumes it" {
  with_bench(() => {
    _ = put_board("pi", "strip", max_attempts: 2)
    expect refusal(resume("pi")) == "409 no_recovery"
    expect [obey("pi"), obey("pi"), obey("pi")] == ["prod", "reset", ""]

    // Neither a higher limit nor a restart stands in for the person.
    _ = put_board("pi", "strip", max_attempts: 6)
    crash_server()
    expect obey("pi") == ""
    waiting = ann().get("/boards?status=needs_person")
    expect waiting.int_at("items.size") == 1 and waiting.text_at("items.0.name") == "pi"

    expect ann().post("/boards/pi/resume", `{"note":"new SD card"}`).int_at("attempts") == 0
    expect events_of("pi").contains("new SD card")
    expect obey("pi") == "prod"
  })
}

test "a night without the agent, or without the server, gives no attempts back" {
  with_bench(() => {
    _ = put_board("pi", "strip", max_attempts: 2)
    _ = prints("pi", "Kernel panic")
    expect obey("pi", "login:") == "reset"
    pass_night(is_server_down: each(false, true))

    expect [obey("pi"), obey("pi")] == ["prod", ""]
    expect shown("pi").text_at("status") == "needs_person"
  })
}

test "an agent that never reports a result uses up attempts, but climbs no higher" {
  with_bench(() => {
    _ = put_board("pi", "strip", max_attempts: 2)
    _ = prints("pi", "Kernel panic")
    for _ in 0..20 {
      wait(1m)
      expect remedy_in(prints("pi", "")) is "reset" | ""
    }

    expect story("pi")
      == "stalled instructed lapsed inconclusive instructed lapsed inconclusive out_of_attempts"
    expect shown("pi").int_at("failures.size") == 0
  })
}
