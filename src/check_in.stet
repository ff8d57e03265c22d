// What a check-in saves, and what its agent is told. The claims are spelled out in
// check_in_spec.stet.
import format
import server/saved_state { Tx }
import ./bench
import ./boot { Message }
import ./check_in_spec {
  is_attended_to, is_cut_forbidden, is_taken, keeps_board_rules, leaves_other_boards,
  takes_new_reports, tells_agent, took_reports, took_step,
}
import ./reports { BoardInstruction, CheckedIn, Reports }
import ./state { State }

pub fn take_reports(
  edit state: State,
  edit tx: Tx,
  messages: [Message],
  reports: Reports,
) -> CheckedIn {
  claim if (old state).is_safe() { state.is_safe() }
  claim state.history.extends((old state).history)
  claim takes_new_reports(old state, state, messages, reports, tx.user_id, tx.now)
  claim leaves_other_boards(old state, state, reports, tx.user_id, tx.now)
  claim tells_agent(state, reports, result.instructions, tx.user_id, tx.now)

  // A check-in that has only repeats changes nothing at all.
  claim (any report in reports { is_taken(old state, report, tx.user_id) })
    or identical(state, old state)

  claim keeps_board_rules(old state, state, tx.user_id, tx.now)

  not_repeated = hear_all_but_repeats(edit state, edit tx, messages, reports)
  take_steps(edit state, edit tx, not_repeated)
  proof check_in_spec.check_in_keeps_rules(old state, state, messages, reports, tx.user_id, tx.now)
  reply_to(state, reports, tx.user_id, tx.now)
}

// Returns the boards that took their reports, which are the agent's own that sent no repeat.
fn hear_all_but_repeats(
  edit state: State,
  edit tx: Tx,
  messages: [Message],
  reports: Reports,
) -> List<Text> {
  claim if (old state).is_safe() { state.is_safe() }
  claim state.history.extends((old state).history)
  claim took_reports(old state, state, messages, reports, result, tx.user_id, tx.now)
  claim if result.is_empty() { identical(state, old state) }
  claim every name: Text {
    is_cut_forbidden(state, name) == is_cut_forbidden(old state, name)
  }

  var not_repeated = List<Text>()
  for at, report in reports {
    invariant took_reports(
      old state,
      state,
      messages,
      reports[..at],
      not_repeated,
      tx.user_id,
      tx.now,
    )

    // A cut that's reported here may reach a board that has taken its report, or has yet to.
    proof check_in_spec.took_report_allows_cuts(tx.now)
    proof check_in_spec.cuts_disturb_once(tx.now)

    board = state.boards.get(report.board) else continue
    if board.setup.agent != tx.user_id or board.is_repeat(report.report_id) { continue }
    bench.hear(edit state, edit tx, messages, report)
    not_repeated.push(report.board)
  }

  not_repeated
}

fn take_steps(edit state: State, edit tx: Tx, names: [Text]) {
  claim if (old state).is_safe() { state.is_safe() }
  claim state.history.extends((old state).history)
  claim every name: Text {
    took_step(
      (old state).boards.row(name),
      state.boards.row(name),
      is_cut_forbidden(old state, name),
      tx.now,
    )
  }

  claim every name: Text {
    names.has(name) or identical(state.boards.row(name), (old state).boards.row(name))
  }

  claim if names.is_empty() { identical(state, old state) }
  claim every name in names { is_attended_to(state, name, tx.now) }

  for at, name in names {
    invariant every other: Text {
      took_step(
        (old state).boards.row(other),
        state.boards.row(other),
        is_cut_forbidden(old state, other),
        tx.now,
      )
    }

    invariant every i in 0..at { is_attended_to(state, names[i], tx.now) }

    bench.escalate(edit state, edit tx, name)
  }
}

// A repeat gets its board's instruction too, since the first reply may have been lost.
fn reply_to(state: State, reports: Reports, agent: Str, now: Moment) -> CheckedIn {
  claim tells_agent(state, reports, result.instructions, agent, now)

  var reply = CheckedIn {}
  for report in reports {
    name = report.board
    if state.boards.get(name) is some(board) and board.setup.agent == agent {
      instruction = board.instruction_to_send(now) else continue
      reply.instructions.push(BoardInstruction {
        board: name,
        instruction: format.Flat(instruction),
      })
    } else {
      reply.unknown_boards.push(name)
    }
  }

  reply
}
