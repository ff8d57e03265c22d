// Moves a supply, with all that it feeds. In each function, the supply `name` is to get its power
// through `upstream`, nearest first.
import ./board { Board, Setup, with_setup }
import ./state { State, Supply }

// The most supplies that would then be above it, or above any supply that it feeds.
pub fn longest_upstream(state: State, name: Str, upstream: [Text]) -> Int {
  claim result >= upstream.size
  claim every key: Text {
    if state.supplies.row(key) is some(supply) and supply.upstream.has(name) {
      moved(supply.upstream, name, upstream).size <= result
    }
  }

  var longest = upstream.size
  for row in state.supplies.all_with_key(it => it.fed_by, name) {
    longest = max(longest, rewired(row.value().upstream, name, upstream).size)
  }

  longest
}

pub fn plug_in(edit state: State, name: Str, upstream: [Text]) {
  claim is_moved(old state, state, name, upstream)

  supplies = state.supplies.all_with_key(it => it.fed_by, name).keys()
  for at, key in supplies {
    invariant every other: Text {
      spec was = (old state).supplies.row(other)
      if supplies[..at].has(other) {
        follows(was, state.supplies.row(other), name, upstream)
      } else {
        identical(state.supplies.row(other), was)
      }
    }

    supply = state.supplies.get(key) else panic("the index has the supply")
    state.supplies.put(key, Supply { upstream: rewired(supply.upstream, name, upstream) })
  }

  state.supplies.put(name, Supply { upstream })
  boards = state.boards.all_with_key(it => it.fed_by, name).keys()
  for at, key in boards {
    invariant every other: Text {
      spec was = (old state).boards.row(other)
      if boards[..at].has(other) {
        goes_along(was, state.boards.row(other), name, upstream)
      } else {
        identical(state.boards.row(other), was)
      }
    }

    var board = state.boards.get(key) else panic("the index has the board")
    board.set_up(Setup { ..board.setup, feeds: rewired(board.setup.feeds, name, upstream) })
    state.boards.put(key, board)
  }
}

// What becomes of a chain of supplies.
fn rewired(chain: [Text], name: Str, upstream: [Text]) -> List<Text> {
  claim result == moved(chain, name, upstream)

  at = chain.find(name) else return chain
  chain[..at + 1] + upstream
}

expect rewired(["mini", "hub", "east"], "hub", ["ups", "west"]) == ["mini", "hub", "ups", "west"]
expect rewired(["hub", "east"], "hub", []) == ["hub"]
expect rewired(["east"], "hub", ["west"]) == ["east"]

spec fn moved(chain: [Text], name: Str, upstream: [Text]) -> [Text] {
  if chain.find(name) is some(at) { chain[..at + 1] + upstream } else { chain }
}

spec fn follows(before: Supply?, after: Supply?, name: Str, upstream: [Text]) -> Bool {
  (some(was), some(supply)) = (before, after) else return before is none and after is none
  supply.upstream == moved(was.upstream, name, upstream)
}

spec fn goes_along(before: Board?, after: Board?, name: Str, upstream: [Text]) -> Bool {
  (some(was), some(board)) = (before, after) else return before is none and after is none
  board.setup.feeds == moved(was.setup.feeds, name, upstream) and is_same_but_for_feeds(was, board)
}

pub spec fn is_same_but_for_feeds(was: Board, board: Board) -> Bool {
  identical(board, with_setup(was, Setup { ..was.setup, feeds: board.setup.feeds }))
}

pub spec fn is_moved(before: State, after: State, name: Str, upstream: [Text]) -> Bool {
  (after.supplies.row(name) is some(supply) and supply.upstream == upstream)
    and (every key: Text {
      key == name or follows(before.supplies.row(key), after.supplies.row(key), name, upstream)
    })
    and every key: Text {
      goes_along(before.boards.row(key), after.boards.row(key), name, upstream)
    }
}

// The supply that's reached by following this many plugs, or none once they've led to the wall.
spec fn plugs_from(state: State, name: Str, count: Int) -> Text? {
  above = try (try state.supplies.row(name)).upstream.first()
  if count <= 1 { above } else { plugs_from(state, above, count - 1) }
}

// Going by the plugs alone, no supply feeds itself, and no chain has more than 16.
pub proof fn plugs_lead_to_wall(state: State, name: Str, count: Int) {
  require state.is_wired(), count >= 1
  claim plugs_from(state, name, count) != name
  claim if count >= 16 { plugs_from(state, name, count) is none }

  lists_its_plugs(state, name, count)
}

// What a supply lists is just what feeds it, and each of those lists the rest.
proof fn lists_its_plugs(state: State, name: Str, count: Int) {
  require state.is_wired(), count >= 1
  claim if state.supplies.row(name) is some(supply) {
    plugs_from(state, name, count) == supply.upstream.get(count - 1)
  }

  claim if state.supplies.row(name) is some(supply) and count <= supply.upstream.size {
    state.supplies.row(supply.upstream[count - 1]) is some(above)
      and above.upstream == supply.upstream[count..]
  }

  if count > 1 and state.supplies.row(name)?.upstream.first() is some(above) {
    lists_its_plugs(state, above, count - 1)
  }
}
