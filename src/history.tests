// Only this module can edit the tables, so the tests that break their rules in that way are here.
import ./events { Ending, Sighting }

const start = Moment.epoch()
const summary = Summary { board: "pi", stage: :crashed, began_at: start }
const ended = Summary { ..summary, ended_at: start + 1m, outcome: :recovered }
const ending = Entry { recovery: "r", event: :ended(Ending { outcome: :recovered }) }

fn with_open_recovery() -> History {
  var history = History()
  stalled = Event.stalled(Sighting { stage: :crashed, console: "Kernel panic" })
  history.add("1", "pi", Entry { recovery: "r", event: stalled }, start)
  history
}

// Whether an edit a minute after the start passes each of the two rules.
fn verdicts(earlier: History, make_edit: fn(edit History)) -> (Bool, Bool) {
  var history = copy earlier
  make_edit(edit history)
  (history.keeps_all_of(earlier), history.only_adds_present(earlier, start + 1m))
}

test "a recovery's summary isn't removed, and keeps its board, stage and start" {
  earlier = with_open_recovery()
  expect verdicts(earlier, h => h.recoveries.remove("r")).0 == false

  changed = each(
    Summary { ..summary, board: "bone" },
    Summary { ..summary, stage: :kernel },
    Summary { ..summary, began_at: start + 1m },
  )
  expect verdicts(earlier, h => h.recoveries.put("r", changed)).0 == false
}

test "an event isn't edited or removed" {
  earlier = with_open_recovery()
  expect verdicts(earlier, h => h.events.remove(("r", "1"))).0 == false
  expect verdicts(earlier, h => h.events.put(("r", "1"), Dated {
    at: start,
    event: :out_of_attempts,
  })).0 == false
}

test "a summary ends when its last event says, and with that outcome" {
  earlier = with_open_recovery()
  expect verdicts(earlier, h => h.add("2", "pi", ending, start + 1m)) == (true, true)
  expect verdicts(earlier, h => h.recoveries.put("r", ended)) == (true, false)

  wrong = each(
    Summary { ..ended, outcome: :resumed },
    Summary { ..ended, outcome: none },
    Summary { ..ended, ended_at: start },
  )
  both = verdicts(earlier, h => {
    h.add("2", "pi", ending, start + 1m)
    h.recoveries.put("r", wrong)
  })

  expect both == (true, false)
}

test "an outcome isn't changed or taken back" {
  var earlier = with_open_recovery()
  earlier.add("2", "pi", ending, start + 1m)
  changed =
    each(summary, Summary { ..ended, outcome: :resumed }, Summary { ..ended, ended_at: start })
  expect verdicts(earlier, h => h.recoveries.put("r", changed)) == (true, false)
}

test "a summary isn't backdated, and an event needs one" {
  expect verdicts(History(), h => h.recoveries.put("r", summary)) == (true, false)
  stray = Entry { recovery: "r", event: :out_of_attempts }
  expect verdicts(History(), h => h.add("1", "pi", stray, start + 1m)) == (true, false)
}
