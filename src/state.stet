// The stored data, and what's always true of it.
part state_rules

import server/saved_state { Tx }
import server/store
import ./access
import ./board { Board }
import ./board_rules
import ./boot { Message }
import ./check_in_spec { forbids_cut_of }
import ./history { History }
import ./kind { Kind }

// A power strip or a hub, which is switched as a whole. `upstream` is the supplies that its own
// power comes through, nearest first.
pub data Supply { upstream: List<Text> }

pub data SupplyIndexes { fed_by: store.Index<Text> }  // Directly or through others.

pub SupplyIndexes is store.Indexes<Text, Supply> {
  fn add_keys(edit self, _name: Text, supply: Supply) {
    claim every key: Text {
      @fed_by.has(key) == ((old @fed_by).has(key) or supply.upstream.has(key))
    }

    for above in supply.upstream { @fed_by.add(above) }
  }
}

pub data BoardIndexes {
  fed_by: store.Index<Text>,
  relies_on: store.Index<Text>,  // The same, for just the boards that may hold up a power cut.
  forbids_cutting: store.Index<Text>,  // The same, for just those whose kind forbids one.
  cutting: store.Index<Text>,
  kind: store.Index<Text>,
  lapses: store.Due,
}

pub BoardIndexes is store.Indexes<Text, Board> {
  fn add_keys(edit self, _name: Text, board: Board) {
    claim every key: Text {
      @fed_by.has(key) == ((old @fed_by).has(key) or board.setup.feeds.has(key))
    }

    claim every key: Text {
      @relies_on.has(key)
        == ((old @relies_on).has(key) or (board.may_need_power() and board.setup.feeds.has(key)))
    }

    claim every key: Text {
      @forbids_cutting.has(key)
        == ((old @forbids_cutting).has(key)
          or (board.setup.forbids.has(:cut_power) and board.setup.feeds.has(key)))
    }

    claim every key: Text {
      @cutting.has(key) == ((old @cutting).has(key) or board.cutting() == key)
    }

    claim every key: Text {
      @kind.has(key) == ((old @kind).has(key) or board.setup.kind == key)
    }

    for supply in board.setup.feeds {
      @fed_by.add(supply)
      if board.may_need_power() { @relies_on.add(supply) }
      if board.setup.forbids.has(:cut_power) { @forbids_cutting.add(supply) }
    }

    if board.cutting() is some(supply) { @cutting.add(supply) }
    if board.setup.kind is some(kind) { @kind.add(kind) }
    @lapses.add(board.recovery?.lapses_at())
  }
}

pub type State {
  pub supplies: store.Table<Text, Supply, store.InMemory, SupplyIndexes> = store.Table(),
  pub boards: store.Table<Text, Board, store.InMemory, BoardIndexes> = store.Table(),
  pub messages: store.Table<Text, Message> = store.Table(),
  pub kinds: store.Table<Text, Kind> = store.Table(),
  pub history: History = History(),
}

pub State is store.Tables

pub const database = saved_state.Database<State>.new()

// The supplies that feed whatever is plugged into `supply`, nearest first. Returns none if there's
// no such supply.
pub fn State.feeds_through(self, supply: Text?) -> List<Text>? {
  name = supply else return List<Text>()
  var feeds: List<Text> = [name]
  feeds += (try @supplies.get(name)).upstream
  feeds
}

// A board with no kind has the defaults. Returns none if there's no such kind.
pub fn State.find_kind(self, name: Text?) -> Kind? { @kinds.get(name else return Kind {}) }

pub fn State.is_supply_in_use(self, name: Str) -> Bool {
  @supplies.count_by(it => it.fed_by, name) > 0 or @boards.count_by(it => it.fed_by, name) > 0
}

pub fn State.is_being_cut(self, feeds: [Text]) -> Bool {
  feeds.any(supply => @boards.count_by(it => it.cutting, supply) > 0)
}

// What every change keeps true.
pub spec fn State.is_safe(self) -> Bool {
  @has_only_safe_instructions() and every name: Text {
    if @boards.row(name) is some(board) { @matches_kind(board) }
  }
}

// No agent has been told to do what a board forbids, or to cut a supply that feeds a board which is
// protected or forbids cuts.
pub spec fn State.has_only_safe_instructions(self) -> Bool {
  obeys_boards = every name: Text {
    if @boards.row(name) is some(board) { not board_rules.has_forbidden_instruction(board) }
  }

  spares_neighbors = every hung: Text, other: Text {
    if @boards.row(hung)?.cutting() is some(supply)
        and @boards.row(other) is some(board)
        and board.setup.feeds.has(supply) {
      board.protections.is_empty() and not board.setup.forbids.has(:cut_power)
    }
  }

  obeys_boards and spares_neighbors
}

// Each supply and board lists just the supplies that it would get to by following the plugs to the
// wall. Every change keeps this true too.
pub spec fn State.is_wired(self) -> Bool {
  @has_wired_supplies() and every name: Text {
    if @boards.row(name) is some(board) { @leads_to_wall(board.setup.feeds) }
  }
}

pub spec fn State.has_wired_supplies(self) -> Bool {
  every name: Text {
    if @supplies.row(name) is some(supply) {
      @leads_to_wall(supply.upstream) and supply.upstream.size < 16
    }
  }
}

// What `is_whole_chain` tests, for proofs.
pub spec fn State.leads_to_wall(self, chain: [Text]) -> Bool {
  chain.is_empty() or (@supplies.row(chain[0]) is some(supply) and supply.upstream == chain[1..])
}

pub proof fn new_state_is_safe() { claim State {}.is_safe() and State {}.is_wired() }
