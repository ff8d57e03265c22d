// What a check-in does to each board, as the proofs describe it. It has two halves: every board
// takes its report, and then every board takes its next step.
part check_in_lemmas

import ./board {
  Board, fairly_tried, found_in, has_booted_in, has_fair_trial, has_had_time_to_settle,
  is_listened_to, is_only_disturbed, is_ruled_out, keeps_count, kept_up_since, may_be_healthy,
}
import ./board_rules
import ./boot { Message, Stage }
import ./events { Instruction }
import ./kind { Kind }
import ./ladder { Remedy }
import ./reports { BoardInstruction, Report, Reports }
import ./state { State }
import ./vocabulary { Vocabulary }

// Each of the agent's boards takes its own report, read by its own kind, and then its next step,
// unless that report is a repeat. None of them is left overdue.
pub spec fn takes_new_reports(
  before: State,
  after: State,
  messages: [Message],
  reports: [Report],
  agent: Str,
  now: Moment,
) -> Bool {
  every report in reports {
    if is_taken(before, report, agent) {
      spec name = report.board
      spec vocabulary = vocabulary_of(before, name, messages)
      is_attended_to(after, name, now) and any between: Board? {
        took_report(before.boards.row(name), between, vocabulary, report, now)
          and took_step(between, after.boards.row(name), is_cut_forbidden(before, name), now)
      }
    }
  }
}

// Any other board is left as it was, apart from sharing a power cut.
pub spec fn leaves_other_boards(
  before: State,
  after: State,
  reports: [Report],
  agent: Str,
  now: Moment,
) -> Bool {
  every name: Text {
    has_new_report(before, reports, name, agent)
      or is_only_disturbed(before.boards.row(name), after.boards.row(name), now)
  }
}

// The agent is sent the instructions that are saved for its boards and still of use, even at a
// repeat, and no others.
pub spec fn tells_agent(
  state: State,
  reports: [Report],
  instructions: [BoardInstruction],
  agent: Str,
  now: Moment,
) -> Bool {
  sends_no_others = every sent in instructions {
    has_agent(state, sent.board, agent) and is_current(state, sent, now)
  }

  sends_no_others and every report in reports {
    if has_agent(state, report.board, agent) { is_told(state, report.board, instructions, now) }
  }
}

// Every board keeps the rules that `State.rules` has on a board's clock, attempts and remedies.
pub spec fn keeps_board_rules(before: State, after: State, agent: Str, now: Moment) -> Bool {
  every name: Text {
    if before.boards.row(name) is some(was) and after.boards.row(name) is some(board) {
      keeps_rules(was, board, agent, is_cut_forbidden(before, name), now)
    }
  }
}

spec fn keeps_rules(was: Board, board: Board, agent: Str, is_forbidden: Bool, now: Moment) -> Bool {
  board_rules.counts_only_watched_time(was, board, agent, now)
    and board_rules.blames_only_watched(was, board, agent, now)
    and board_rules.counts_only_watched_uptime(was, board, agent, now)
    and (board.needs_person() or not was.needs_person())
    and board_rules.limits_attempts(was, board, agent, false, now)
    and board_rules.counts_recoveries(was, board, agent, false, now)
    and board_rules.limits_recoveries(was, board)
    and board_rules.takes_gentlest_step(was, board, is_forbidden)
}

spec fn has_agent(state: State, name: Str, agent: Str) -> Bool {
  state.boards.row(name)?.setup.agent == agent
}

// Whether the report is for one of the agent's boards, and isn't a repeat of that board's last.
pub spec fn is_taken(state: State, report: Report, agent: Str) -> Bool {
  has_agent(state, report.board, agent)
    and (report.report_id is none
      or state.boards.row(report.board)?.last_report_id != report.report_id)
}

spec fn has_new_report(state: State, reports: [Report], name: Str, agent: Str) -> Bool {
  any report in reports { report.board == name and is_taken(state, report, agent) }
}

// The board's saved instruction, unless that has expired or the board has come up since.
spec fn current_instruction(state: State, name: Str, now: Moment) -> Instruction? {
  recovery = try state.boards.row(name)?.recovery
  instruction = try recovery.instruction()
  if now < instruction.expires_at and not recovery.has_come_up { instruction } else { none }
}

spec fn is_current(state: State, sent: BoardInstruction, now: Moment) -> Bool {
  current_instruction(state, sent.board, now) == sent.instruction.value
}

spec fn is_told(state: State, name: Str, instructions: [BoardInstruction], now: Moment) -> Bool {
  current_instruction(state, name, now) is none or any sent in instructions { sent.board == name }
}

// The first half, for all of the reports. `names` are the boards that took theirs.
pub spec fn took_reports(
  before: State,
  after: State,
  messages: [Message],
  reports: [Report],
  names: [Text],
  agent: Str,
  now: Moment,
) -> Bool {
  (every name: Text {
    names.has(name) == has_new_report(before, reports, name, agent)
  })
    and leaves_other_boards(before, after, reports, agent, now)
    and every report in reports {
      if is_taken(before, report, agent) {
        spec name = report.board
        spec vocabulary = vocabulary_of(before, name, messages)
        took_report(before.boards.row(name), after.boards.row(name), vocabulary, report, now)
      }
    }
}

// A board's text is read by the shared messages and its own kind, and nothing else.
pub spec fn vocabulary_of(state: State, name: Str, messages: [Message]) -> Vocabulary {
  kind = if state.boards.row(name)?.setup.kind is some(own) { state.kinds.row(own) } else { none }
  Vocabulary { shared: messages, kind: kind else Kind {} }
}

// The first half, for one board. It allows for a neighbor's cut, just before the report or after
// it.
pub spec fn took_report(
  before: Board?,
  after: Board?,
  vocabulary: Vocabulary,
  report: Report,
  now: Moment,
) -> Bool {
  opaque
  (some(was), some(board)) = (before, after) else return false
  is_answered = report.result is some(answer) and answer.id == was.instruction()?.id
  identical(board.setup, was.setup)
    and identical(board.protections, was.protections)
    and board.last_report_id == report.report_id
    and board.instruction() == (if is_answered { none } else { was.instruction() })
    and (not is_answered or board.console.waited == 0s)
    and (not has_booted_in(was, vocabulary, report.text) or board.console.waited == 0s)
    and follows_console(was, board, vocabulary, report, now)
    and blames_nothing(was, board)
    and trusts_only_answer(was, board, if is_answered { report.result?.done } else { none })
    and keeps_attempts_until_up(was, board, report, now)
    and keeps_count(was, board, vocabulary, report.text, now)
}

// A break in the watch forgets the stage, the time waited and the remedy that was on trial.
spec fn follows_console(
  was: Board,
  board: Board,
  vocabulary: Vocabulary,
  report: Report,
  now: Moment,
) -> Bool {
  found = found_in(was, vocabulary, report.text)
  console = board.console
  if console.heard_at != (if report.text is none { none } else { some(now) }) { return false }
  if report.text is not none and is_listened_to(was, now) and was.console.heard_at is some(last) {
    console.stage == (found else was.console.stage)
      and (console.waited == 0s
        or console.waited == was.console.waited + (now - last)
        or console.waited == now - last)
  } else {
    console.stage == (found else :unknown) and console.waited == 0s and not has_fair_trial(board)
  }
}

spec fn blames_nothing(was: Board, board: Board) -> Bool {
  (board.recovery is none or board.recovery?.id == was.recovery?.id)
    and board.needs_person() == was.needs_person()
    and (board.recovery?.phase is not some(:held(_)) or was.recovery?.phase is some(:held(_)))
    and every key, count in board.failures.counts { was.failures.counts.get(key) == count }
}

// A remedy counts as tried only if the agent did it, and a report rules one out only if it
// couldn't.
spec fn trusts_only_answer(was: Board, board: Board, is_done: Bool?) -> Bool {
  tried = fairly_tried(board)
  (tried is none
      or (has_fair_trial(was)
        and tried == was.on_trial()
        and (was.instruction() is none or is_done == true)))
    and every remedy: Remedy {
      if is_ruled_out(board, remedy) and not is_ruled_out(was, remedy) {
        is_done == false and was.instruction()?.remedy == remedy
      }
    }
}

// The board has to print something to come up, and then to stay up under watch, unless it's a false
// alarm.
spec fn keeps_attempts_until_up(was: Board, board: Board, report: Report, now: Moment) -> Bool {
  is_still_up = was.up_since() is not none and report.text is not none and is_listened_to(was, now)
  prints = report.text is some(text) and not text.is_empty()
  if was.recovery is not none and board.recovery is none {
    return (is_still_up and has_had_time_to_settle(was, now))
      or ((is_still_up or prints) and may_be_healthy(was))
  }

  board.attempts() == was.attempts()
    and (board.up_since() is none
      or (is_still_up and board.up_since() == kept_up_since(was, now))
      or (prints and board.up_since() == now))
}

// The second half. `is_forbidden` is whether any kind forbids cutting the board's supply.
pub spec fn took_step(before: Board?, after: Board?, is_forbidden: Bool, now: Moment) -> Bool {
  if identical(after, before) { return true }
  (some(was), some(board)) = (before, after) else return false
  was.is_overdue(now)
    and identical(board.setup, was.setup)
    and identical(board.protections, was.protections)
    and board.last_report_id == was.last_report_id
    and board.console.heard_at == was.console.heard_at
    and board.console.waited == was.console.waited
    and board.up_since() is none
    and (was.recovery is none or board.recovery?.id == was.recovery?.id)
    and uses_one_attempt_at_most(was, board)
    and blames_only_what_was_tried(was, board)
    and board_rules.takes_gentlest_step(was, board, is_forbidden)
    and board.recoveries_in_a_row == was.recoveries_in_a_row
    and board_rules.limits_recoveries(was, board)
}

// The board is held to be unresponsive only if that was a keystroke.
spec fn blames_only_what_was_tried(was: Board, board: Board) -> Bool {
  tried = fairly_tried(was)
  (fairly_tried(board) is none or fairly_tried(board) == tried)
    and (board.console.stage == was.console.stage
      or (board.console.stage is :unresponsive and tried == :prod))
    and every stage: Stage, remedy: Remedy {
      tried == remedy
        or (is_ruled_out(board, remedy) == is_ruled_out(was, remedy)
          and board.failures.count(stage, remedy) == was.failures.count(stage, remedy))
    }
}

spec fn uses_one_attempt_at_most(was: Board, board: Board) -> Bool {
  if board.instruction() is none { return board.attempts() == was.attempts() }
  board.attempts() == was.attempts() + 1 and board.attempts() <= was.setup.max_attempts
}

// The board isn't overdue, unless its own cut is being held or another is about to reach it.
pub spec fn is_attended_to(state: State, name: Str, now: Moment) -> Bool {
  board = state.boards.row(name) else return false
  not board.is_overdue(now)
    or board.recovery?.phase is some(:held(_))
    or is_losing_power(state, board)
}

pub spec fn is_losing_power(state: State, board: Board) -> Bool {
  any other: Text {
    state.boards.row(other)?.cutting() is some(supply) and board.setup.feeds.has(supply)
  }
}

// Whether cutting the board's own supply would ruin the other's experiment or remedy.
pub spec fn needs_supply_of(state: State, other: Str, board: Board, now: Moment) -> Bool {
  (some(neighbor), some(own)) =
    (state.boards.row(other), board.setup.feeds.first()) else return false
  is_on_trial =
    has_fair_trial(neighbor) and neighbor.up_since() is none and is_listened_to(neighbor, now)
  neighbor.setup.feeds.has(own)
    and (not neighbor.protections.is_empty() or neighbor.instruction() is not none or is_on_trial)
}

// Whether cutting the board's own supply would reach the other, whose kind forbids that.
pub spec fn forbids_cut_of(state: State, other: Str, board: Board) -> Bool {
  (some(neighbor), some(own)) =
    (state.boards.row(other), board.setup.feeds.first()) else return false
  neighbor.setup.feeds.has(own) and neighbor.setup.forbids.has(:cut_power)
}

pub spec fn is_cut_forbidden(state: State, name: Str) -> Bool {
  state.boards.row(name) is some(board) and any other: Text { forbids_cut_of(state, other, board) }
}

// What a lapse does to its own board, or to any other.
pub spec fn only_let_lapse(before: Board?, after: Board?, now: Moment) -> Bool {
  (some(was), some(board)) = (before, after) else return before is none and after is none
  is_due = was.instruction() is some(instruction) and now - instruction.expires_at >= 2m
  identical(board.setup, was.setup)
    and identical(board.protections, was.protections)
    and identical(board.failures, was.failures)
    and board.recovery?.id == was.recovery?.id
    and board.attempts() == was.attempts()
    and board.recoveries_in_a_row == was.recoveries_in_a_row
    and board.needs_person() == was.needs_person()
    and (board.recovery?.phase is not some(:held(_)) or was.recovery?.phase is some(:held(_)))
    and (board.instruction() == was.instruction() or (is_due and board.instruction() is none))
}

// No board on the supply, apart from the one that it was cut for, counts as up from before now.
pub spec fn has_restarted_neighbors(state: State, supply: Str, cut_for: Str, now: Moment) -> Bool {
  every other: Text {
    if other != cut_for
        and state.boards.row(other) is some(board)
        and board.setup.feeds.has(supply) {
      board.up_since() is none or board.up_since() == now
    }
  }
}
