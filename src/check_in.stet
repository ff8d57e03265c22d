// What a check-in saves, and what its agent is told.
import format
import json { Json }
import server/saved_state { Tx }
import ./bench
import ./board { Board, is_only_disturbed }
import ./board_rules
import ./boot { Message }
import ./check_in_spec { is_attended_to, is_cut_forbidden, took_report, took_step, vocabulary_of }
import ./events { Instruction }
import ./reports { Report, Reports }
import ./state { State }

pub data BoardInstruction { board: Text, instruction: format.Flat<Instruction> }

// `unknown_boards` are those that aren't this agent's. They don't spoil the rest of the check-in.
pub data CheckedIn is Json {
  instructions: List<BoardInstruction> = [],
  unknown_boards: List<Text> = [],
}

pub fn take_reports(
  edit state: State,
  edit tx: Tx,
  messages: [Message],
  reports: Reports,
) -> CheckedIn {
  claim if (old state).is_safe() { state.is_safe() }
  claim state.history.extends((old state).history)

  // Each of the agent's boards takes its own report, read by its own kind, and then its next step,
  // unless that report is a repeat.
  claim every report in reports {
    if is_taken(old state, report, tx.user_id) {
      spec vocabulary = vocabulary_of(old state, report.board, messages)
      any between: Board? {
        took_report((old state).boards.row(report.board), between, vocabulary, report, tx.now)
          and took_step(
            between,
            state.boards.row(report.board),
            is_cut_forbidden(old state, report.board),
            tx.now,
          )
      }
    }
  }

  // None of them is left overdue.
  claim every report in reports {
    if is_taken(old state, report, tx.user_id) { is_attended_to(state, report.board, tx.now) }
  }

  // Any other board is left as it was, apart from sharing a power cut.
  claim every name: Text {
    (any report in reports {
      report.board == name and is_taken(old state, report, tx.user_id)
    }) or is_only_disturbed((old state).boards.row(name), state.boards.row(name), tx.now)
  }

  // A check-in that has only repeats changes nothing at all.
  claim (any report in reports { is_taken(old state, report, tx.user_id) })
    or identical(state, old state)

  // No board gets more than its attempts, or is revived when it keeps hanging.
  claim every name: Text {
    if (old state).boards.row(name) is some(was) and state.boards.row(name) is some(board) {
      board_rules.limits_attempts(was, board, tx.user_id, false, tx.now)
        and board_rules.counts_recoveries(was, board, tx.user_id, false, tx.now)
        and board_rules.limits_recoveries(was, board)
    }
  } by {
    // These follow from the two halves, as the first claim has them.
    check_in_spec.check_in_keeps_limits(tx.now)
    check_in_spec.disturbance_keeps_rules(
      (old state).boards.row(name),
      state.boards.row(name),
      tx.user_id,
      tx.now,
    )
  }

  // No board skips a step, or is left to a person without a reason.
  claim every report in reports {
    spec name = report.board
    if has_agent(old state, name, tx.user_id)
        and (old state).boards.row(name) is some(was)
        and state.boards.row(name) is some(board) {
      board_rules.takes_gentlest_step(was, board, is_cut_forbidden(old state, name))
    }
  } by {
    // The first is for a report that's taken, and the second for a repeat.
    check_in_spec.check_in_keeps_limits(tx.now)
    check_in_spec.disturbance_keeps_rules(
      (old state).boards.row(report.board),
      state.boards.row(report.board),
      tx.user_id,
      tx.now,
    )
  }

  // No reported board is blamed unless it has been watched.
  claim every report in reports {
    spec name = report.board
    if has_agent(old state, name, tx.user_id)
        and (old state).boards.row(name) is some(was)
        and state.boards.row(name) is some(board) {
      board_rules.blames_only_watched(was, board, was.setup.agent, tx.now)
    }
  } by {
    check_in_spec.disturbance_keeps_rules(
      (old state).boards.row(report.board),
      state.boards.row(report.board),
      tx.user_id,
      tx.now,
    )
    if is_taken(old state, report, tx.user_id) {
      check_in_spec.check_in_blames_only_watched(
        (old state).boards.row(report.board),
        state.boards.row(report.board),
        vocabulary_of(old state, report.board, messages),
        report,
        is_cut_forbidden(old state, report.board),
        tx.now,
      )
    }
  }

  // The agent is sent the instructions that are saved for its boards and still of use, even at a
  // repeat, and no others.
  claim every sent in result.instructions {
    has_agent(state, sent.board, tx.user_id) and is_current(state, sent, tx.now)
  }

  claim every report in reports {
    if has_agent(old state, report.board, tx.user_id) {
      is_told(state, report.board, result.instructions, tx.now)
    }
  }

  var own = List<Text>(), heard = List<Text>(), unknown_boards = List<Text>()
  for at, report in reports {
    invariant every name: Text {
      own.has(name)
        == (has_agent(old state, name, tx.user_id) and any i in 0..at { reports[i].board == name })
    }

    invariant every name: Text {
      heard.has(name) == any i in 0..at {
        reports[i].board == name and is_taken(old state, reports[i], tx.user_id)
      }
    }

    invariant every name: Text {
      heard.has(name)
        or is_only_disturbed((old state).boards.row(name), state.boards.row(name), tx.now)
    }

    invariant every i in 0..at {
      spec name = reports[i].board
      if heard.has(name) {
        took_report(
          (old state).boards.row(name),
          state.boards.row(name),
          vocabulary_of(old state, name, messages),
          reports[i],
          tx.now,
        )
      }
    }

    // A cut that's reported here may reach a board that has taken its report, or has yet to.
    proof check_in_spec.took_report_allows_cuts(
      vocabulary_of(old state, report.board, messages),
      report,
      tx.now,
    )
    proof check_in_spec.cuts_disturb_once(tx.now)
    prove every i in 0..at {
      spec vocabulary = vocabulary_of(old state, reports[i].board, messages)
      every first: Board?, second: Board?, third: Board? {
        if took_report(first, second, vocabulary, reports[i], tx.now)
            and is_only_disturbed(second, third, tx.now) {
          took_report(first, third, vocabulary, reports[i], tx.now)
        }
      }
    }

    if state.boards.get(report.board) is some(board) and board.setup.agent == tx.user_id {
      own.push(report.board)
      if board.is_repeat(report.report_id) { continue }
      bench.hear(edit state, edit tx, messages, report)
      heard.push(report.board)
    } else {
      unknown_boards.push(report.board)
    }
  }

  // No report changes which cuts are forbidden.
  prove every name: Text {
    is_cut_forbidden(state, name) == is_cut_forbidden(old state, name)
  }

  take_steps(edit state, edit tx, heard)
  CheckedIn { instructions: instructions_for(state, own, tx.now), unknown_boards }
}

fn take_steps(edit state: State, edit tx: Tx, names: [Text]) {
  claim if (old state).is_safe() { state.is_safe() }
  claim state.history.extends((old state).history)
  claim every name: Text {
    took_step(
      (old state).boards.row(name),
      state.boards.row(name),
      is_cut_forbidden(old state, name),
      tx.now,
    )
  }

  claim every name: Text {
    names.has(name) or identical(state.boards.row(name), (old state).boards.row(name))
  }

  claim if names.is_empty() { identical(state, old state) }
  claim every name in names { is_attended_to(state, name, tx.now) }

  for at, name in names {
    invariant every other: Text {
      took_step(
        (old state).boards.row(other),
        state.boards.row(other),
        is_cut_forbidden(old state, other),
        tx.now,
      )
    }

    invariant every i in 0..at { is_attended_to(state, names[i], tx.now) }

    bench.escalate(edit state, edit tx, name)
  }
}

fn instructions_for(state: State, names: [Text], now: Moment) -> List<BoardInstruction> {
  claim every sent in result { names.has(sent.board) and is_current(state, sent, now) }
  claim every name in names { is_told(state, name, result, now) }

  var instructions = List<BoardInstruction>()
  for name in names {
    if state.boards.get(name)?.instruction_to_send(now) is some(instruction) {
      instructions.push(BoardInstruction { board: name, instruction: format.Flat(instruction) })
    }
  }

  instructions
}

spec fn has_agent(state: State, name: Str, agent: Str) -> Bool {
  state.boards.row(name)?.setup.agent == agent
}

// Whether the report is for one of the agent's boards, and isn't a repeat of that board's last.
spec fn is_taken(state: State, report: Report, agent: Str) -> Bool {
  has_agent(state, report.board, agent)
    and (report.report_id is none
      or state.boards.row(report.board)?.last_report_id != report.report_id)
}

// The board's saved instruction, unless that has expired or the board has come up since.
spec fn current_instruction(state: State, name: Str, now: Moment) -> Instruction? {
  recovery = try state.boards.row(name)?.recovery
  instruction = try recovery.instruction()
  if now < instruction.expires_at and not recovery.has_come_up { instruction } else { none }
}

spec fn is_current(state: State, sent: BoardInstruction, now: Moment) -> Bool {
  current_instruction(state, sent.board, now) == sent.instruction.value
}

spec fn is_told(state: State, name: Str, instructions: [BoardInstruction], now: Moment) -> Bool {
  current_instruction(state, name, now) is none or any sent in instructions { sent.board == name }
}
