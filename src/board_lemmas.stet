// What follows for one board when it takes a report and then its next step, as in a check-in.
part of board

// Whatever an agent says after a silence, or if it can't read the port, the board isn't held to
// have hung: no recovery begins, no attempt is used, no remedy is blamed and no person is called.
pub proof fn silence_is_no_hang(
  before: Board,
  vocabulary: Vocabulary,
  text: Text?,
  sent: Result?,
  power: Power,
  id: Str,
  now: Moment,
) {
  require not is_listened_to(before, now) or text is none

  spec after = checked_in(before, vocabulary, text, sent, power, id, now)
  claim if before.recovery is none { after.recovery is none }
  claim after.recovery is none or after.attempts() == before.attempts()
  claim identical(after.failures, before.failures)
  claim after.needs_person() == before.needs_person()
  claim after.console.waited == 0s and not after.awaits_verdict()

  // Where the board was before is forgotten, and so is the remedy that was on trial.
  claim after.console.stage == (found_in(before, vocabulary, text) else :unknown)
  claim not has_fair_trial(after)
}

// A board that may only be idle, as after a silence, gets nothing worse than a keystroke until it
// prints a message that shows otherwise, or ignores one that was sent and watched.
pub proof fn idle_board_is_only_prodded(
  before: Board,
  vocabulary: Vocabulary,
  text: Text?,
  sent: Result?,
  power: Power,
  id: Str,
  now: Moment,
) {
  require before.console.stage is :unknown | :ready
  require found_in(before, vocabulary, text) is none | some(:unknown | :ready)
  require fairly_tried(before) != :prod

  spec after = checked_in(before, vocabulary, text, sent, power, id, now)
  claim after.console.stage is :unknown | :ready
  claim if after.instruction() is some(instruction) {
    instruction.remedy is :prod or before.instruction() == instruction
  }

  // However often it has recovered, it's left to a person only for want of attempts.
  claim if after.needs_person() and not before.needs_person() {
    after.attempts() >= before.setup.max_attempts
  }
}

// If a board has heartbeats, text with no heartbeat or known message leaves it just as if it had
// printed nothing, apart from the text that's kept. So it can't put off a recovery.
pub proof fn unknown_text_is_as_none(
  before: Board,
  vocabulary: Vocabulary,
  text: Text,
  sent: Result?,
  now: Moment,
) {
  require not vocabulary.kind.heartbeats.is_empty()
  require not has_heartbeat_in(before, vocabulary, text)
  require found_in(before, vocabulary, text) is none and down_in(before, vocabulary, text) is none

  spec noisy = reported(before, vocabulary, text, sent, now)
  spec quiet = reported(before, vocabulary, "", sent, now)
  claim noisy.console.stage == quiet.console.stage and noisy.console.waited == quiet.console.waited
  claim noisy.console.heard_at == now
  claim identical(noisy.recovery, quiet.recovery)
  claim noisy.recoveries_in_a_row == quiet.recoveries_in_a_row
  claim noisy.is_overdue(now) == quiet.is_overdue(now)
}

fn reported(
  before: Board,
  vocabulary: Vocabulary,
  text: Text,
  sent: Result?,
  now: Moment,
) -> Board {
  var board = copy before, log = List<Entry>()
  board.hear(vocabulary, text, sent, now, edit log)
  board
}

fn checked_in(
  before: Board,
  vocabulary: Vocabulary,
  text: Text?,
  sent: Result?,
  power: Power,
  id: Str,
  now: Moment,
) -> Board {
  var board = copy before, log = List<Entry>()
  board.hear(vocabulary, text, sent, now, edit log)
  board.escalate(power, id, now, edit log)
  board
}
