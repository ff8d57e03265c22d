// The stored data, and the rules that every change to it follows.
import server/saved_state { Tx }
import server/store
import ./access
import ./board { Board }
import ./board_rules
import ./boot { Message }
import ./check_in_spec { forbids_cut_of }
import ./history { History }
import ./kind { Kind }

// A power strip or a hub, which is switched as a whole. `upstream` is the supplies that its own
// power comes through, nearest first.
pub data Supply { upstream: List<Text> }

pub data SupplyIndexes { fed_by: store.Index<Text> }  // Directly or through others.

pub SupplyIndexes is store.Indexes<Text, Supply> {
  fn add_keys(edit self, _name: Text, supply: Supply) {
    claim every key: Text {
      @fed_by.has(key) == ((old @fed_by).has(key) or supply.upstream.has(key))
    }

    for above in supply.upstream { @fed_by.add(above) }
  }
}

pub data BoardIndexes {
  fed_by: store.Index<Text>,
  relies_on: store.Index<Text>,  // The same, for just the boards that may hold up a power cut.
  forbids_cutting: store.Index<Text>,  // The same, for just those whose kind forbids one.
  cutting: store.Index<Text>,
  kind: store.Index<Text>,
  lapses: store.Due,
}

pub BoardIndexes is store.Indexes<Text, Board> {
  fn add_keys(edit self, _name: Text, board: Board) {
    claim every key: Text {
      @fed_by.has(key) == ((old @fed_by).has(key) or board.setup.feeds.has(key))
    }

    claim every key: Text {
      @relies_on.has(key)
        == ((old @relies_on).has(key) or (board.may_need_power() and board.setup.feeds.has(key)))
    }

    claim every key: Text {
      @forbids_cutting.has(key)
        == ((old @forbids_cutting).has(key)
          or (board.setup.forbids.has(:cut_power) and board.setup.feeds.has(key)))
    }

    claim every key: Text {
      @cutting.has(key) == ((old @cutting).has(key) or board.cutting() == key)
    }

    claim every key: Text {
      @kind.has(key) == ((old @kind).has(key) or board.setup.kind == key)
    }

    for supply in board.setup.feeds {
      @fed_by.add(supply)
      if board.may_need_power() { @relies_on.add(supply) }
      if board.setup.forbids.has(:cut_power) { @forbids_cutting.add(supply) }
    }

    if board.cutting() is some(supply) { @cutting.add(supply) }
    if board.setup.kind is some(kind) { @kind.add(kind) }
    @lapses.add(board.recovery?.lapses_at())
  }
}

pub type State {
  pub supplies: store.Table<Text, Supply, store.InMemory, SupplyIndexes> = store.Table(),
  pub boards: store.Table<Text, Board, store.InMemory, BoardIndexes> = store.Table(),
  pub messages: store.Table<Text, Message> = store.Table(),
  pub kinds: store.Table<Text, Kind> = store.Table(),
  pub history: History = History(),
}

pub State is store.Tables

pub const database = saved_state.Database<State>.new()

// The supplies that feed whatever is plugged into `supply`, nearest first. Returns none if there's
// no such supply.
pub fn State.feeds_through(self, supply: Text?) -> List<Text>? {
  name = supply else return List<Text>()
  var feeds: List<Text> = [name]
  feeds += (try @supplies.get(name)).upstream
  feeds
}

// A board with no kind has the defaults. Returns none if there's no such kind.
pub fn State.find_kind(self, name: Text?) -> Kind? { @kinds.get(name else return Kind {}) }

pub fn State.is_supply_in_use(self, name: Str) -> Bool {
  @supplies.count_by(it => it.fed_by, name) > 0 or @boards.count_by(it => it.fed_by, name) > 0
}

pub fn State.is_being_cut(self, feeds: [Text]) -> Bool {
  feeds.any(supply => @boards.count_by(it => it.cutting, supply) > 0)
}

// Whether an agent may already be doing something to the board that its new setup forbids.
pub fn State.is_too_late_to_forbid(self, board: Board) -> Bool {
  if board.setup.forbids.has(:cut_power) and @is_being_cut(board.setup.feeds) { return true }
  board.instruction() is some(instruction) and board.setup.forbids.has(instruction.remedy)
}

// Whether the board is either end of a power cut that reaches one which has to be spared.
fn State.is_in_forbidden_cut(self, board: Board, is_spared: fn(Board) -> Bool) -> Bool {
  if is_spared(board) and @is_being_cut(board.setup.feeds) { return true }
  supply = board.cutting() else return false
  @boards.all_with_key(it => it.fed_by, supply).values().any(is_spared)
}

// Whether the board's own supply feeds any board whose kind forbids cuts.
fn State.forbids_own_cut(self, board: Board) -> Bool {
  claim result == any other: Text { forbids_cut_of(self, other, board) }

  board.setup.feeds.first() is some(own) and @boards.count_by(it => it.forbids_cutting, own) > 0
}

// Whether `feeds` is the whole way from its first supply to the wall.
fn State.is_whole_chain(self, feeds: [Text]) -> Bool {
  nearest = feeds.first() else return true
  @supplies.get(nearest) is some(supply) and supply.upstream == feeds[1..]
}

// Whether each supply and board that lists this supply has its whole way to the wall.
fn State.is_wired_below(self, name: Str) -> Bool {
  @supplies.all_with_key(it => it.fed_by, name).all(row => @is_whole_chain(row.value().upstream))
    and @boards
      .all_with_key(it => it.fed_by, name)
      .all(row => { @is_whole_chain(row.value().setup.feeds) })
}

// Whether the board's kind exists, and forbids just what the board says that it does.
fn State.matches_kind(self, board: Board) -> Bool {
  name = board.setup.kind else return board.setup.forbids.is_empty()
  @kinds.get(name)?.forbids == board.setup.forbids
}

// What every change keeps true.
pub spec fn State.is_safe(self) -> Bool {
  @has_only_safe_instructions() and every name: Text {
    if @boards.row(name) is some(board) { @matches_kind(board) }
  }
}

// No agent has been told to do what a board forbids, or to cut a supply that feeds a board which is
// protected or forbids cuts.
pub spec fn State.has_only_safe_instructions(self) -> Bool {
  obeys_boards = every name: Text {
    if @boards.row(name) is some(board) { not board_rules.has_forbidden_instruction(board) }
  }

  spares_neighbors = every hung: Text, other: Text {
    if @boards.row(hung)?.cutting() is some(supply)
        and @boards.row(other) is some(board)
        and board.setup.feeds.has(supply) {
      board.protections.is_empty() and not board.setup.forbids.has(:cut_power)
    }
  }

  obeys_boards and spares_neighbors
}

// Each supply and board lists just the supplies that it would get to by following the plugs to the
// wall. Every change keeps this true too.
pub spec fn State.is_wired(self) -> Bool {
  @has_wired_supplies() and every name: Text {
    if @boards.row(name) is some(board) { @leads_to_wall(board.setup.feeds) }
  }
}

pub spec fn State.has_wired_supplies(self) -> Bool {
  every name: Text {
    if @supplies.row(name) is some(supply) {
      @leads_to_wall(supply.upstream) and supply.upstream.size < 16
    }
  }
}

// What `is_whole_chain` tests, for proofs.
pub spec fn State.leads_to_wall(self, chain: [Text]) -> Bool {
  chain.is_empty() or (@supplies.row(chain[0]) is some(supply) and supply.upstream == chain[1..])
}

pub proof fn new_state_is_safe() { claim State {}.is_safe() and State {}.is_wired() }

// Whether `rule` is true of each board that was edited or added, as it was and as it is. One that
// was added is compared with a board that has only been set up.
inline fn all_edits(before: State, after: State, rule: fn(Board, Board) -> Bool) -> Bool {
  after.boards.all_changes(before.boards, (_, old_board, new_board) => {
    board = new_board else return true
    if old_board is some(was) { rule(was, board) } else { rule(Board(board.setup), board) }
  })
}

pub State is saved_state.Stored {
  fn rules(before: State, after: State, edit tx: Tx) {
    // A new table won't compile until it's listed here. Give it a rule, or write `name: _`.
    State { supplies, boards, messages: _, kinds, history } = after

    // Rows copy the chain above them, so they have to follow a supply that's moved, and it can't be
    // removed from under them. A supply that fed itself would have no whole chain.
    supplies_are_wired = supplies.all_changes(before.supplies, (name, old_supply, new_supply) => {
      supply = new_supply else return not after.is_supply_in_use(name)
      is_moved = old_supply is some(was) and was.upstream.first() != supply.upstream.first()
      after.is_whole_chain(supply.upstream) and (not is_moved or after.is_wired_below(name))
    })

    tx.guard_rule("a supply lists all that feeds it", supplies_are_wired)

    chains_are_short =
      supplies.all_new_values(before.supplies, supply => supply.upstream.size, size => size < 16)
    kept_chains_are_short = tx.keeps_rule("no chain has more than 16 supplies", chains_are_short)
    proved require kept_chains_are_short

    boards_are_wired = boards.all_new_values(
      before.boards,
      board => board.setup.feeds,
      feeds => after.is_whole_chain(feeds),
    )
    tx.guard_rule("a board lists all that feeds it", boards_are_wired)
    if not tx.skips_proof {
      proved require if before.is_wired() { after.is_wired() }
      proved require if before.is_wired() { supplies_are_wired and boards_are_wired }
    }

    boards_match_kinds = all_edits(before, after, (_, board) => after.matches_kind(board))
      and kinds.all_changes(before.kinds, (name, _, _) => {
        boards.all_with_key(it => it.kind, name).values().all(board => after.matches_kind(board))
      })

    tx.guard_rule("a board lists what its kind forbids", boards_match_kinds)

    obeys_kinds =
      all_edits(before, after, (_, board) => not board_rules.has_forbidden_instruction(board))
    tx.guard_rule("a board has no instruction that its kind forbids", obeys_kinds)

    protected_boards_stay = boards.all_changes(before.boards, (_, old_board, new_board) => {
      new_board is not none or not (old_board is some(board) and board.is_protected())
    })

    kept_protected_boards_stay =
      tx.keeps_rule("a protected board isn't removed", protected_boards_stay)
    proved require kept_protected_boards_stay

    spares_protected = boards.all_changes(before.boards, (_, _, new_board) => {
      not (new_board is some(board)
        and after.is_in_forbidden_cut(board, other => other.is_protected()))
    })

    tx.guard_rule("power isn't cut to a protected board", spares_protected)

    spares_kinds = all_edits(before, after, (_, board) => {
      not after.is_in_forbidden_cut(board, other => other.setup.forbids.has(:cut_power))
    })

    tx.guard_rule("power isn't cut to a board whose kind forbids it", spares_kinds)
    if not tx.skips_proof {
      proved require if before.is_safe() { after.is_safe() }
    }

    // `is_safe` only knows of the cuts that are stored.
    instructions_stay = boards.all_changes(before.boards, (_, old_board, new_board) => {
      board_rules.keeps_instruction(old_board else return true, new_board, tx.user_id, tx.now)
    })

    kept_instructions_stay =
      tx.keeps_rule("an instruction stays until its agent answers or it lapses", instructions_stay)
    proved require kept_instructions_stay

    waits_for_person = access.is_by_engineer(tx)
      or boards.all_changes(before.boards, (_, old_board, new_board) => {
        old_board?.needs_person() != true or new_board?.needs_person() == true
      })

    kept_waits_for_person =
      tx.keeps_rule("only an engineer ends a board's wait for a person", waits_for_person)
    proved require kept_waits_for_person

    instructions_are_recorded = boards.all_changes(before.boards, (_, old_board, new_board) => {
      recovery = new_board?.recovery else return true
      instruction = recovery.instruction() else return true
      old_board?.instruction() == instruction
        or history.has_lately(
          recovery.id,
          before.history,
          event => event == :instructed(instruction),
        )
    })

    tx.guard_rule("every instruction is in the history", instructions_are_recorded)

    clocks_are_fair = all_edits(before, after, (was, board) => {
      board_rules.counts_only_watched_time(was, board, tx.user_id, tx.now)
    })

    kept_clocks_are_fair =
      tx.keeps_rule("a board's clock runs only while it's watched", clocks_are_fair)
    proved require kept_clocks_are_fair

    blame_is_fair = all_edits(before, after, (was, board) => {
      board_rules.blames_only_watched(was, board, tx.user_id, tx.now)
    })

    kept_blame_is_fair = tx.keeps_rule("a silent agent isn't taken for a hung board", blame_is_fair)
    proved require kept_blame_is_fair

    uptime_is_fair = all_edits(before, after, (was, board) => {
      board_rules.counts_only_watched_uptime(was, board, tx.user_id, tx.now)
    })

    kept_uptime_is_fair = tx.keeps_rule("a board stays up only while it's watched", uptime_is_fair)
    proved require kept_uptime_is_fair

    attempts_are_limited = all_edits(before, after, (was, board) => {
      board_rules.limits_attempts(was, board, tx.user_id, access.is_by_engineer(tx), tx.now)
    })

    kept_attempts_are_limited =
      tx.keeps_rule("a board's attempts are limited", attempts_are_limited)
    proved require kept_attempts_are_limited

    recoveries_are_counted = all_edits(before, after, (was, board) => {
      board_rules.counts_recoveries(was, board, tx.user_id, access.is_by_engineer(tx), tx.now)
    })

    kept_recoveries_are_counted =
      tx.keeps_rule("a board's recoveries in a row are counted", recoveries_are_counted)
    proved require kept_recoveries_are_counted

    recoveries_are_limited =
      all_edits(before, after, (was, board) => board_rules.limits_recoveries(was, board))
    kept_recoveries_are_limited =
      tx.keeps_rule("a board that keeps hanging isn't revived", recoveries_are_limited)
    proved require kept_recoveries_are_limited

    steps_are_gentle = all_edits(before, after, (was, board) => {
      board_rules.takes_gentlest_step(was, board, before.forbids_own_cut(was))
    })

    kept_steps_are_gentle = tx.keeps_rule("the gentlest remedy comes first", steps_are_gentle)
    proved require kept_steps_are_gentle

    kept_history = tx.keeps_rule("history isn't rewritten", history.keeps_all_of(before.history))
    proved require kept_history

    tx.guard_rule(
      "history isn't backdated, and an ending is final",
      history.only_adds_present(before.history, tx.now),
    )

    endings_are_recorded = boards.all_changes(before.boards, (_, old_board, new_board) => {
      recovery = old_board?.recovery else return true
      is_instruction_over =
        recovery.instruction() is not none and recovery.instruction() != new_board?.instruction()
      if is_instruction_over
          and not history.has_lately(
            recovery.id,
            before.history,
            event => board_rules.ends_instruction(event, tx.now),
          ) {
        return false
      }

      new_board?.recovery?.id == recovery.id
        or history.recoveries.get(recovery.id)?.outcome is not none
    })

    tx.guard_rule("the history says how each instruction and recovery ended", endings_are_recorded)

    // `is_safe` only knows of the protections and the wiring that are stored, and a board that was
    // removed and added again would have its attempts back.
    protections_stay = access.is_by_engineer(tx)
      or boards.all_changes(before.boards, (_, old_board, new_board) => {
        was = old_board else return true
        new_board is some(board)
          and was.protections == board.protections
          and was.setup == board.setup
      })

    kept_protections_stay =
      tx.keeps_rule("only an engineer changes a board's protections or setup", protections_stay)
    proved require kept_protections_stay
  }
}
