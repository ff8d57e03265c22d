// Moves a supply, with all that it feeds. In each function, the supply `name` is to get its power
// through `upstream`, nearest first.
import ./board { Board, Setup }
import ./state { State, Supply }

// The most supplies that would then be above it, or above any supply that it feeds.
pub fn longest_upstream(state: State, name: Str, upstream: [Text]) -> Int {
  var longest = upstream.size
  for row in state.supplies.all_with_key(it => it.fed_by, name) {
    longest = max(longest, rewired(row.value().upstream, name, upstream).size)
  }

  longest
}

// Whether an agent may be working on a board that would move, or cutting a supply that would then
// feed one which has to be spared.
pub fn is_too_late_to_move(state: State, name: Str, upstream: [Text]) -> Bool {
  is_cut = state.is_being_cut(upstream)
  for row in state.boards.all_with_key(it => it.fed_by, name) {
    board = row.value()
    if board.instruction() is not none { return true }
    if is_cut and (board.is_protected() or board.setup.forbids.has(:cut_power)) { return true }
  }

  false
}

pub fn plug_in(edit state: State, name: Str, upstream: [Text]) {
  for key in state.supplies.all_with_key(it => it.fed_by, name).keys() {
    supply = state.supplies.get(key) else panic("the index has the supply")
    state.supplies.put(key, Supply { upstream: rewired(supply.upstream, name, upstream) })
  }

  state.supplies.put(name, Supply { upstream })
  for key in state.boards.all_with_key(it => it.fed_by, name).keys() {
    var board = state.boards.get(key) else panic("the index has the board")
    board.set_up(Setup { ..board.setup, feeds: rewired(board.setup.feeds, name, upstream) })
    state.boards.put(key, board)
  }
}

// What becomes of a chain of supplies.
fn rewired(chain: [Text], name: Str, upstream: [Text]) -> List<Text> {
  at = chain.find(name) else return chain
  chain[..at + 1] + upstream
}

expect rewired(["mini", "hub", "east"], "hub", ["ups", "west"]) == ["mini", "hub", "ups", "west"]
expect rewired(["hub", "east"], "hub", []) == ["hub"]
expect rewired(["east"], "hub", ["west"]) == ["east"]
