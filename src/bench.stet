// Moves a board's recovery along, minding the other boards that share its power.
import server/saved_state { Tx }
import ./board { Board, Power, is_only_disturbed }
import ./boot { Message }
import ./check_in_spec {
  forbids_cut_of, has_restarted_neighbors, is_attended_to, is_cut_forbidden, is_losing_power,
  needs_supply_of, only_let_lapse, took_report, took_step, vocabulary_of,
}
import ./events { Entry, Neighbor }
import ./reports { Report }
import ./state { State }
import ./vocabulary { Vocabulary }

// Saves a board along with what has just happened to it.
pub fn save(edit state: State, edit tx: Tx, name: Str, take board: Board, log: [Entry]) {
  state.boards.put(name, board)
  for entry in log { state.history.add(tx.new_id(), name, entry, tx.now) }
}

fn load(state: State, name: Str) -> Board {
  state.boards.get(name) else panic("the caller has found the board")
}

pub fn hear(edit state: State, edit tx: Tx, messages: [Message], report: Report) {
  claim if (old state).is_safe() { state.is_safe() }
  claim state.history.extends((old state).history)
  claim identical(state.kinds, (old state).kinds)
  claim took_report(
    (old state).boards.row(report.board),
    state.boards.row(report.board),
    vocabulary_of(old state, report.board, messages),
    report,
    tx.now,
  )
  claim every other: Text {
    other == report.board
      or is_only_disturbed((old state).boards.row(other), state.boards.row(other), tx.now)
  }

  // A cut that's been made restarts every board on its supply.
  spec was = (old state).boards.row(report.board)
  claim if was?.cutting() is some(supply)
      and report.result is some(answer)
      and answer.id == was?.instruction()?.id
      and answer.done {
    has_restarted_neighbors(state, supply, report.board, tx.now)
  }

  var board = load(state, report.board), log = List<Entry>()
  was_cutting = board.cutting()
  kind = state.find_kind(board.setup.kind) else panic("a kind isn't removed while a board has it")
  vocabulary = Vocabulary { shared: messages, kind }
  board.hear(vocabulary, report.text, report.result, tx.now, edit log)
  board.remember_report(report.report_id)
  prove took_report(was, board, vocabulary, report, tx.now)
  is_done = board.cutting() is none and report.result?.done == true
  save(edit state, edit tx, report.board, board, log)
  if was_cutting is some(supply) and is_done {
    share_cut(edit state, edit tx, supply, report.board)
  }
}

pub fn escalate(edit state: State, edit tx: Tx, name: Str) {
  claim if (old state).is_safe() { state.is_safe() }
  claim state.history.extends((old state).history)
  claim took_step(
    (old state).boards.row(name),
    state.boards.row(name),
    is_cut_forbidden(old state, name),
    tx.now,
  )
  claim every other: Text {
    other == name or identical(state.boards.row(other), (old state).boards.row(other))
  }

  // A board that's overdue is never just left. Its cut waits for a neighbor that needs the power,
  // and for nothing else. One that's forbidden is neither made nor held.
  claim is_attended_to(state, name, tx.now)
  claim if (old state).boards.row(name) is some(was)
      and was.is_overdue(tx.now)
      and not is_losing_power(old state, was) {
    spec after = state.boards.row(name)
    spec is_needed = any other: Text {
      other != name and needs_supply_of(old state, other, was, tx.now)
    }

    spec has_moved_on = after?.instruction() is not none or after?.needs_person() == true
    if is_cut_forbidden(old state, name) {
      after?.cutting() is none and has_moved_on
    } else if is_needed {
      after?.cutting() is none
    } else {
      has_moved_on
    }
  }

  var board = load(state, name), log = List<Entry>()
  if not board.is_overdue(tx.now) { return }
  board.escalate(power_of(state, name, board, tx.now), tx.new_id(), tx.now, edit log)
  save(edit state, edit tx, name, board, log)
}

pub fn lapse(edit state: State, edit tx: Tx, name: Str) {
  claim if (old state).is_safe() { state.is_safe() }

  // It ends an instruction only when that's due, and holds nothing against any board.
  claim every other: Text {
    only_let_lapse((old state).boards.row(other), state.boards.row(other), tx.now)
  }

  // A cut that lapses may have been made.
  claim if (old state).boards.row(name)?.cutting() is some(supply)
      and state.boards.row(name)?.cutting() is none {
    has_restarted_neighbors(state, supply, name, tx.now)
  }

  var board = load(state, name), log = List<Entry>()
  if not (board.recovery?.lapses_at() is some(due) and due <= tx.now) { return }
  was_cutting = board.cutting()
  board.lapse(edit log)
  save(edit state, edit tx, name, board, log)
  if was_cutting is some(supply) { share_cut(edit state, edit tx, supply, name) }
}

fn power_of(state: State, name: Str, board: Board, now: Moment) -> Power {
  claim if result is :free and board.setup.feeds.first() is some(own) {
    every other: Text {
      if other != name and state.boards.row(other) is some(neighbor) {
        not (neighbor.is_protected() and neighbor.setup.feeds.has(own))
      }
    }
  }

  claim (result is :being_cut) == is_losing_power(state, board)
  claim if result is :needed_by(neighbor) {
    neighbor.board != name and needs_supply_of(state, neighbor.board, board, now)
  }

  claim if result is :free {
    every other: Text {
      other == name or not needs_supply_of(state, other, board, now)
    }
  }

  claim if result is :forbidden_by(neighbor) { forbids_cut_of(state, neighbor.board, board) }
  claim if result is :free | :needed_by(_) {
    every other: Text { not forbids_cut_of(state, other, board) }
  }

  if state.is_being_cut(board.setup.feeds) { return :being_cut }
  supply = board.setup.feeds.first() else return :free
  forbidding = state.boards.all_with_key(it => it.forbids_cutting, supply).limit(1).keys()
  if forbidding.first() is some(first) { return :forbidden_by(Neighbor { board: first }) }
  for row in state.boards.all_with_key(it => it.relies_on, supply) {
    if row.key() != name and row.value().needs_power(now) {
      return :needed_by(Neighbor { board: row.key() })
    }
  }

  :free
}

// The other boards on the supply are booting too, and get the time to do so.
fn share_cut(edit state: State, edit tx: Tx, supply: Str, cut_for: Str) {
  claim if (old state).is_safe() { state.is_safe() }
  claim state.history.extends((old state).history)
  claim every name: Text {
    is_only_disturbed((old state).boards.row(name), state.boards.row(name), tx.now)
  }

  claim has_restarted_neighbors(state, supply, cut_for, tx.now)

  names = state.boards.all_with_key(it => it.fed_by, supply).keys()
  for at, name in names {
    invariant every i in 0..at {
      spec since = state.boards.row(names[i])?.up_since()
      names[i] == cut_for or since is none or since == tx.now
    }

    invariant every other: Text {
      is_only_disturbed((old state).boards.row(other), state.boards.row(other), tx.now)
    }

    proof check_in_spec.cuts_disturb_once(tx.now)
    if name == cut_for { continue }
    var board = load(state, name), log = List<Entry>()
    board.share_cut(Neighbor { board: cut_for }, tx.now, edit log)
    save(edit state, edit tx, name, board, log)
  }
}
