// The refusals that several routes share, and when an instruction makes a change too late.
import error
import ./board { Board, Setup }
import ./ladder { Remedy }
import ./state { State }

pub fn unknown_supply() -> error.Error {
  error.bad_request("There's no such supply.", code: "unknown_supply")
}

// For a change that's too late.
pub fn remedy_under_way(board: Literal = "this board") -> error.Error {
  error.conflict(
    "An agent has an instruction that affects {board}. Try again soon.",
    code: "remedy_under_way",
  )
}

// What an engineer's change would make of one board.
data Change {
  is_taken_away: Bool = false,  // From its agent, its wiring or its recovery.
  is_protected: Bool = false,
  forbids: [Remedy] = [],
}

// An instruction can't be called back, so nothing is promised that its agent may be about to undo.
// `is_in_cut` says whether a cut that's out would reach the board after the change.
fn is_too_late(board: Board, change: Change, is_in_cut: fn() -> Bool) -> Bool {
  if board.instruction() is some(out)
      and (change.is_taken_away or change.is_protected or change.forbids.has(out.remedy)) {
    return true
  }

  (change.is_protected or change.forbids.has(:cut_power)) and is_in_cut()
}

pub fn is_too_late_to_set_up(state: State, board: Board, setup: Setup) -> Bool {
  change = Change {
    is_taken_away: setup.agent != board.setup.agent or setup.feeds != board.setup.feeds,
    is_protected: board.is_protected(),
    forbids: setup.forbids,
  }

  is_too_late(board, change, () => state.is_being_cut(setup.feeds))
}

pub fn is_too_late_to_protect(state: State, board: Board) -> Bool {
  is_too_late(board, Change { is_protected: true }, () => state.is_being_cut(board.setup.feeds))
}

// To resume a board, or to remove it.
pub fn is_too_late_to_step_in(board: Board) -> Bool {
  is_too_late(board, Change { is_taken_away: true }, () => false)
}

// To give the supply `name` its power through `upstream`.
pub fn is_too_late_to_move(state: State, name: Str, upstream: [Text]) -> Bool {
  claim result == any key: Text { holds_up_move(state, key, name, upstream) }

  is_cut = state.is_being_cut(upstream)
  prove is_cut == has_cut(state, upstream)
  for row in state.boards.all_with_key(it => it.fed_by, name) {
    board = row.value()
    change = Change {
      is_taken_away: true,
      is_protected: board.is_protected(),
      forbids: board.setup.forbids,
    }

    prove holds_up_move(state, row.key(), name, upstream)
      == (board.instruction() is not none or (is_cut and is_spared(board)))
    if is_too_late(board, change, () => is_cut) { return true }
  }

  false
}

// Whether the board would move, and either has an instruction out or has to be spared a cut that
// would then reach it.
spec fn holds_up_move(state: State, key: Str, name: Str, upstream: [Text]) -> Bool {
  board = state.boards.row(key) else return false
  board.setup.feeds.has(name)
    and (board.instruction() is not none or (is_spared(board) and has_cut(state, upstream)))
}

spec fn is_spared(board: Board) -> Bool {
  not board.protections.is_empty() or board.setup.forbids.has(:cut_power)
}

spec fn has_cut(state: State, chain: [Text]) -> Bool {
  any key: Text {
    state.boards.row(key)?.cutting() is some(supply) and chain.has(supply)
  }
}
