const start = Moment.epoch()

// Whether a keystroke's failures are cleared after these turns, if its recovery ends that way.
fn is_credited(turns: [Turn], outcome: Outcome = :recovered) -> Bool {
  var trial = Trial(:prod, :ready)
  for turn in turns { trial.note(turn) }
  trial.earns_credit(outcome)
}

test "a remedy has worked if the board came up before anything else could explain that" {
  other = each(Turn.is_disturbed, :shares_cut(start + 1s))
  expect is_credited([:is_up(start), other])
  expect not is_credited([other, :is_up(start + 2s)])
}

test "a lapse, or a neighbor's cut in the same check-in, takes the credit away" {
  expect not is_credited([:is_up(start), each(Turn.lapses, :shares_cut(start))])
}

test "a false alarm gives credit only for a trial that's still fair" {
  expect is_credited([:is_up(start)], :false_alarm)
  expect not is_credited([:is_up(start), :is_disturbed], :false_alarm)
}
