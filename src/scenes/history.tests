// What engineers can read of each recovery.
import server/scenarios
import ./steps {
  ann, crash_beyond_reset, crash_server, events_of, latest_recovery, obey, protect, release,
  stay_up, story, with_bench,
}

with scenarios

test "a recovery's history tells its story, and outlives a crash and the board" {
  with_bench(() => {
    protection = protect("bone")
    crash_beyond_reset("pi")
    expect obey("pi") == ""
    _ = release("bone", protection)
    expect obey("pi", "pi login:") == "cut_power"
    stay_up("pi")
    expect ann().delete("/boards/pi").status() == 204
    crash_server()

    expect story("pi")
      == "stalled instructed carried_out failed held instructed carried_out came_up ended"
    summary = ann().get(latest_recovery("pi"))
    expect summary.text_at("stage") == "crashed" and summary.text_at("outcome") == "recovered"
    events = events_of("pi")
    expect events.text_at("items.0.console") == "Kernel panic"
    expect events.text_at("items.4.board") == "bone" and events.text_at("items.5.supply") == "strip"
  })
}

test "recoveries are listed newest first, by board and by outcome" {
  with_bench(() => {
    expect obey("pi", "login:") == "prod"
    expect obey("bone") == "prod" and obey("pi") == "prod"
    expect ann().delete("/boards/bone").status() == 204

    expect ann().get("/recoveries").text_at("items.1.outcome") == "removed"
    expect ann().get("/recoveries?board=pi").text_at("items.1.outcome") == "false_alarm"
    expect ann().get("/recoveries?outcome=open").int_at("items.size") == 1
    expect ann().get("/recoveries?board=bone&outcome=open").int_at("items.size") == 0
    expect ann().get("/recoveries?outcome=other").status() == 400
    expect ann().get("/recoveries/other/events").status() == 404
  })
}
