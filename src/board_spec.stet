// What a report does to one board, as `Board.hear` claims it, and the terms that claims about a
// board use. None of this is run.
part of board

// An instruction stays until a report answers it.
spec fn ends_only_answered_instruction(before: Board, after: Board, sent: Result?) -> Bool {
  after.instruction() == if is_answered(before, sent) { none } else { before.instruction() }
}

// A known message sets the stage, and otherwise a break in the watch makes it unknown. The clock
// runs only if the watch is unbroken.
spec fn keeps_watch(
  before: Board,
  after: Board,
  vocabulary: Vocabulary,
  text: Text?,
  now: Moment,
) -> Bool {
  is_watched = is_unbroken(before, text, now)
  kept_stage = if is_watched { before.console.stage } else { :unknown }
  after.console.stage == (found_in(before, vocabulary, text) else kept_stage)
    and after.console.heard_at == (if text is none { none } else { some(now) })
    and (after.console.waited == 0s or (is_watched and has_clock_run(before, after, now)))
}

// Reaching its prompt gives a board its time again, unless it goes on to crash. Nothing else that
// it prints puts off the next step for a board that has yet to come up, unless it begins to boot or
// crashes where it might have been idle.
spec fn times_boot(
  before: Board,
  after: Board,
  vocabulary: Vocabulary,
  text: Text?,
  sent: Result?,
  now: Moment,
) -> Bool {
  if has_booted_in(before, vocabulary, text) { return after.console.waited == 0s }

  gains_no_time = has_yet_to_come_up(before)
    and has_yet_to_come_up(after)
    and is_unbroken(before, text, now)
    and not is_answered(before, sent)
    and (after.console.stage.may_be_idle or not before.console.stage.may_be_idle)
  not gains_no_time or has_clock_run(before, after, now)
}

spec fn judges_remedy_fairly(
  before: Board,
  after: Board,
  text: Text?,
  sent: Result?,
  now: Moment,
) -> Bool {
  // A remedy is only judged if its agent says that it was carried out, and goes on watching.
  is_watched = is_unbroken(before, text, now) or not has_fair_trial(after)
  is_confirmed = fairly_tried(after) is none
    or fairly_tried(after) == fairly_tried(before)
    or (is_answered(before, sent) and sent?.done == true)

  // A report adds no failure, and one that breaks the watch clears none.
  adds_none = every key, count in after.failures.counts { before.failures.counts.get(key) == count }
  clears_fairly = is_unbroken(before, text, now) or identical(after.failures, before.failures)

  // A report rules a remedy out only by saying that it couldn't be done.
  rules_out_fairly = every remedy: Remedy {
    if is_ruled_out(after, remedy) and not is_ruled_out(before, remedy) {
      sent?.done == false and before.instruction()?.remedy == remedy
    }
  }

  is_watched and is_confirmed and adds_none and clears_fairly and rules_out_fairly
}

// The board is up if it's still up, though time with an instruction out doesn't count. Or else it's
// up from a report in which it prints its prompt or answers a keystroke.
spec fn tracks_uptime(
  before: Board,
  after: Board,
  vocabulary: Vocabulary,
  text: Text?,
  now: Moment,
) -> Bool {
  since = after.up_since() else return true
  stays_up = is_still_up(before, vocabulary, text, now)
  comes_up = has_text(text) and (after.console.stage is :ready or before.on_trial() == :prod)

  // Once it has come up, nothing but its prompt brings it up again before its next instruction.
  needs_prompt = before.recovery?.has_come_up == true and not stays_up
  ((stays_up and since == kept_up_since(before, now)) or (comes_up and since == now))
    and (not needs_prompt or found_in(before, vocabulary, text) == :ready)
    and (after.console.stage.may_be_idle or after.needs_person())
}

spec fn ends_recovery_when_due(
  before: Board,
  after: Board,
  vocabulary: Vocabulary,
  text: Text?,
  now: Moment,
) -> Bool {
  stays_up = is_still_up(before, vocabulary, text, now)
  has_stayed_up = stays_up and has_had_time_to_settle(before, now)
  was_down = not may_be_healthy(before) or down_in(before, vocabulary, text) is not none
  may_be_idle = after.console.stage.may_be_idle

  // A report ends a recovery only if the board has stayed up, or is up and has never been down.
  is_false_alarm = (stays_up or has_text(text)) and not was_down
  recovery = after.recovery
    else return before.recovery is none or (may_be_idle and (has_stayed_up or is_false_alarm))

  // One that goes on remembers whether the board was down. Staying up would have ended it, and so
  // would being up at all if it wasn't down, unless it waits for a person.
  is_due = (has_stayed_up and may_be_idle)
    or (not was_down and after.up_since() is not none and after.instruction() is none)
  recovery.may_be_false_alarm == not was_down and (not is_due or after.needs_person())
}

// What a report does to the count of recoveries in a row.
pub spec fn keeps_count(
  before: Board,
  after: Board,
  vocabulary: Vocabulary,
  text: Text?,
  now: Moment,
) -> Bool {
  (earlier, count) = (before.recoveries_in_a_row, after.recoveries_in_a_row)
  was_idle = before.console.stage is :ready | :unknown
  is_down = down_in(before, vocabulary, text) is not none
  if before.recovery is none {
    prints = has_output_in(before, vocabulary, text)
    shows_life = (was_idle or not is_listened_to(before, now)) and prints and not is_down
    return if shows_life { count == 0 and after.console.waited == 0s } else { count == earlier }
  }

  if after.recovery is not none { return count == earlier }
  not is_down and count == if may_be_healthy(before) { 0 } else { earlier + 1 }
}

spec fn is_answered(board: Board, sent: Result?) -> Bool {
  sent is some(answer) and answer.id == board.instruction()?.id
}

spec fn has_text(text: Text?) -> Bool { text is some(printed) and not printed.is_empty() }

// Whether this report carries on the watch.
spec fn is_unbroken(board: Board, text: Text?, now: Moment) -> Bool {
  text is not none and is_listened_to(board, now)
}

// Whether the clock has gained all the time since the last report.
spec fn has_clock_run(before: Board, after: Board, now: Moment) -> Bool {
  before.console.heard_at is some(last)
    and after.console.waited == before.console.waited + (now - last)
}

spec fn has_yet_to_come_up(board: Board) -> Bool {
  board.recovery is not none and board.up_since() is none
}

// Whether it was up, the watch is unbroken and nothing in the text shows it down.
spec fn is_still_up(board: Board, vocabulary: Vocabulary, text: Text?, now: Moment) -> Bool {
  is_unbroken(board, text, now)
    and board.up_since() is not none
    and down_in(board, vocabulary, text) is none
}

// Since when a board that's still up at this report has been left to run by itself.
pub spec fn kept_up_since(board: Board, now: Moment) -> Moment? {
  if board.instruction() is none { board.up_since() } else { now }
}

pub spec fn has_had_time_to_settle(board: Board, now: Moment) -> Bool {
  kept_up_since(board, now) is some(since)
    and (now - since >= 10m or now - since >= Duration.from_seconds(board.setup.idle_seconds))
}

// Whether its agent's last report was in the last two minutes.
pub spec fn is_listened_to(board: Board, now: Moment) -> Bool {
  board.console.heard_at is some(last) and 0s <= now - last <= 2m
}

pub spec fn found_in(board: Board, vocabulary: Vocabulary, text: Text?) -> Stage? {
  vocabulary.locate(board.console.tail, try text).last
}

spec fn down_in(board: Board, vocabulary: Vocabulary, text: Text?) -> Stage? {
  vocabulary.locate(board.console.tail, try text).down
}

pub spec fn has_booted_in(board: Board, vocabulary: Vocabulary, text: Text?) -> Bool {
  text is some(printed) and vocabulary.locate(board.console.tail, printed).has_booted
}

spec fn has_heartbeat_in(board: Board, vocabulary: Vocabulary, text: Text) -> Bool {
  vocabulary.kind.heartbeats.any(heartbeat => boot.ends_in(heartbeat, board.console.tail, text))
}

spec fn has_output_in(board: Board, vocabulary: Vocabulary, text: Text?) -> Bool {
  printed = text else return false
  if has_heartbeat_in(board, vocabulary, printed) { return true }
  if printed.is_blank() { return false }
  vocabulary.kind.heartbeats.is_empty() or found_in(board, vocabulary, text) is not none
}

// Whether it's in a recovery in which nothing has yet shown that it's more than idle.
pub spec fn may_be_healthy(board: Board) -> Bool {
  recovery = board.recovery else return false
  recovery.may_be_false_alarm
    and board.console.stage is :ready | :unknown
    and recovery.trial?.remedy is none | some(:prod)
    and recovery.trial?.stage is none | some(:ready | :unknown)
}

pub spec fn is_ruled_out(board: Board, remedy: Remedy) -> Bool {
  board.recovery is some(recovery) and recovery.ruled_out.has(remedy)
}

pub spec fn has_fair_trial(board: Board) -> Bool { board.recovery?.trial?.is_fair == true }

// The remedy that's been carried out, if nothing else could explain what the board does next.
pub spec fn fairly_tried(board: Board) -> Remedy? {
  if has_fair_trial(board) and board.instruction() is none { board.on_trial() } else { none }
}

// The same board in all else, including any field that's added later.
pub spec fn with_setup(board: Board, setup: Setup) -> Board { Board { ..board, setup } }

// Whether `after` is `before`, or differs only in having lost power to a neighbor's cut.
pub spec fn is_only_disturbed(before: Board?, after: Board?, now: Moment) -> Bool {
  identical(after, before)
    or (before is some(board) and identical(after, some(disturbed(board, now))))
}

fn disturbed(before: Board, now: Moment) -> Board {
  var board = copy before
  board.lose_power(now)
  board
}
