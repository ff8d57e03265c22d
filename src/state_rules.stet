// The rules that every change to the tables has to pass. The numbers are those in NOTES.md. Its
// rules 9 to 11 are about what a report says, which these can't see, so check_in_spec.stet and
// board_spec.stet have the claims on those.
part of state

pub State is saved_state.Stored {
  fn rules(before: State, after: State, edit tx: Tx) {
    // A new table won't compile until it's listed here. Give it a rule, or write `name: _`.
    State { supplies: _, boards: _, messages: _, kinds: _, history: _ } = after

    check_wiring(before, after, edit tx)
    check_protections(before, after, edit tx)
    check_kinds(before, after, edit tx)
    check_watch(before, after, edit tx)
    check_attempts(before, after, edit tx)
    check_recoveries_in_a_row(before, after, edit tx)
    check_ladder(before, after, edit tx)
    check_history(before, after, edit tx)
    check_author(before, after, edit tx)

    // Rules 2 and 3, for all of the rows and not just those that have changed.
    if not tx.skips_proof {
      proved require if before.is_safe() { after.is_safe() }
    }
  }
}

// Rule 1: the wiring is whole, and has no loop and no long chain.
inline fn check_wiring(before: State, after: State, edit tx: Tx) {
  // Rows copy the chain above them, so they have to follow a supply that's moved, and it can't be
  // removed from under them. A supply that fed itself would have no whole chain.
  supplies_are_wired = after.supplies.all_changes(
    before.supplies,
    (name, old_supply, new_supply) => {
      supply = new_supply else return not after.is_supply_in_use(name)
      is_moved = old_supply is some(was) and was.upstream.first() != supply.upstream.first()
      after.is_whole_chain(supply.upstream) and (not is_moved or after.is_wired_below(name))
    },
  )

  tx.guard_rule("a supply lists all that feeds it", supplies_are_wired)

  chains_are_short = after.supplies.all_new_values(
    before.supplies,
    supply => supply.upstream.size,
    size => size < 16,
  )
  kept_chains_are_short = tx.keeps_rule("no chain has more than 16 supplies", chains_are_short)
  proved require kept_chains_are_short

  boards_are_wired = after.boards.all_new_values(
    before.boards,
    board => board.setup.feeds,
    feeds => after.is_whole_chain(feeds),
  )
  tx.guard_rule("a board lists all that feeds it", boards_are_wired)
  if not tx.skips_proof {
    proved require if before.is_wired() { after.is_wired() }
    proved require if before.is_wired() { supplies_are_wired and boards_are_wired }
  }
}

// Whether `feeds` is the whole way from its first supply to the wall.
fn State.is_whole_chain(self, feeds: [Text]) -> Bool {
  nearest = feeds.first() else return true
  @supplies.get(nearest) is some(supply) and supply.upstream == feeds[1..]
}

// Whether each supply and board that lists this supply has its whole way to the wall.
fn State.is_wired_below(self, name: Str) -> Bool {
  @supplies.all_with_key(it => it.fed_by, name).all(row => @is_whole_chain(row.value().upstream))
    and @boards
      .all_with_key(it => it.fed_by, name)
      .all(row => { @is_whole_chain(row.value().setup.feeds) })
}

// Rule 2: a protected board is left alone, and keeps its power. That it has no instruction of its
// own is a claim on `Board`.
inline fn check_protections(before: State, after: State, edit tx: Tx) {
  protected_boards_stay = after.boards.all_changes(before.boards, (_, old_board, new_board) => {
    new_board is not none or not (old_board is some(board) and board.is_protected())
  })

  kept_protected_boards_stay =
    tx.keeps_rule("a protected board isn't removed", protected_boards_stay)
  proved require kept_protected_boards_stay

  spares_protected = after.boards.all_changes(before.boards, (_, _, new_board) => {
    not (new_board is some(board)
      and after.is_in_forbidden_cut(board, other => other.is_protected()))
  })

  tx.guard_rule("power isn't cut to a protected board", spares_protected)

  // `is_safe` only knows of the cuts that are stored.
  instructions_stay = after.boards.all_changes(before.boards, (_, old_board, new_board) => {
    board_rules.keeps_instruction(old_board else return true, new_board, tx.user_id, tx.now)
  })

  kept_instructions_stay =
    tx.keeps_rule("an instruction stays until its agent answers or it lapses", instructions_stay)
  proved require kept_instructions_stay
}

// Whether the board is either end of a power cut that reaches one which has to be spared.
fn State.is_in_forbidden_cut(self, board: Board, is_spared: fn(Board) -> Bool) -> Bool {
  if is_spared(board) and @is_being_cut(board.setup.feeds) { return true }
  supply = board.cutting() else return false
  @boards.all_with_key(it => it.fed_by, supply).values().any(is_spared)
}

// Rule 3: nothing is done that a board's kind forbids.
inline fn check_kinds(before: State, after: State, edit tx: Tx) {
  boards_match_kinds = all_edits(before, after, (_, board) => after.matches_kind(board))
    and after.kinds.all_changes(before.kinds, (name, _, _) => {
      after.boards
        .all_with_key(it => it.kind, name)
        .values()
        .all(board => after.matches_kind(board))
    })

  tx.guard_rule("a board lists what its kind forbids", boards_match_kinds)

  obeys_kinds =
    all_edits(before, after, (_, board) => not board_rules.has_forbidden_instruction(board))
  tx.guard_rule("a board has no instruction that its kind forbids", obeys_kinds)

  spares_kinds = all_edits(before, after, (_, board) => {
    not after.is_in_forbidden_cut(board, other => other.setup.forbids.has(:cut_power))
  })

  tx.guard_rule("power isn't cut to a board whose kind forbids it", spares_kinds)
}

// Whether the board's kind exists, and forbids just what the board says that it does.
fn State.matches_kind(self, board: Board) -> Bool {
  name = board.setup.kind else return board.setup.forbids.is_empty()
  @kinds.get(name)?.forbids == board.setup.forbids
}

// Rule 4: a silent agent is never mistaken for a hung board.
inline fn check_watch(before: State, after: State, edit tx: Tx) {
  clocks_are_fair = all_edits(before, after, (was, board) => {
    board_rules.counts_only_watched_time(was, board, tx.user_id, tx.now)
  })

  kept_clocks_are_fair =
    tx.keeps_rule("a board's clock runs only while it's watched", clocks_are_fair)
  proved require kept_clocks_are_fair

  blame_is_fair = all_edits(before, after, (was, board) => {
    board_rules.blames_only_watched(was, board, tx.user_id, tx.now)
  })

  kept_blame_is_fair = tx.keeps_rule("a silent agent isn't taken for a hung board", blame_is_fair)
  proved require kept_blame_is_fair
}

// Rule 5: a board's attempts are limited, and unwatched time doesn't earn them back.
inline fn check_attempts(before: State, after: State, edit tx: Tx) {
  waits_for_person = access.is_by_engineer(tx)
    or after.boards.all_changes(before.boards, (_, old_board, new_board) => {
      old_board?.needs_person() != true or new_board?.needs_person() == true
    })

  kept_waits_for_person =
    tx.keeps_rule("only an engineer ends a board's wait for a person", waits_for_person)
  proved require kept_waits_for_person

  uptime_is_fair = all_edits(before, after, (was, board) => {
    board_rules.counts_only_watched_uptime(was, board, tx.user_id, tx.now)
  })

  kept_uptime_is_fair = tx.keeps_rule("a board stays up only while it's watched", uptime_is_fair)
  proved require kept_uptime_is_fair

  attempts_are_limited = all_edits(before, after, (was, board) => {
    board_rules.limits_attempts(was, board, tx.user_id, access.is_by_engineer(tx), tx.now)
  })

  kept_attempts_are_limited = tx.keeps_rule("a board's attempts are limited", attempts_are_limited)
  proved require kept_attempts_are_limited
}

// Rule 6: a board that keeps hanging isn't revived.
inline fn check_recoveries_in_a_row(before: State, after: State, edit tx: Tx) {
  recoveries_are_counted = all_edits(before, after, (was, board) => {
    board_rules.counts_recoveries(was, board, tx.user_id, access.is_by_engineer(tx), tx.now)
  })

  kept_recoveries_are_counted =
    tx.keeps_rule("a board's recoveries in a row are counted", recoveries_are_counted)
  proved require kept_recoveries_are_counted

  recoveries_are_limited =
    all_edits(before, after, (was, board) => board_rules.limits_recoveries(was, board))
  kept_recoveries_are_limited =
    tx.keeps_rule("a board that keeps hanging isn't revived", recoveries_are_limited)
  proved require kept_recoveries_are_limited
}

// Rule 7: the gentlest remedy that may help comes first.
inline fn check_ladder(before: State, after: State, edit tx: Tx) {
  steps_are_gentle = all_edits(before, after, (was, board) => {
    board_rules.takes_gentlest_step(was, board, before.forbids_own_cut(was))
  })

  kept_steps_are_gentle = tx.keeps_rule("the gentlest remedy comes first", steps_are_gentle)
  proved require kept_steps_are_gentle
}

// Whether the board's own supply feeds any board whose kind forbids cuts.
fn State.forbids_own_cut(self, board: Board) -> Bool {
  claim result == any other: Text { forbids_cut_of(self, other, board) }

  board.setup.feeds.first() is some(own) and @boards.count_by(it => it.forbids_cutting, own) > 0
}

// Rule 8: history is complete, and is never rewritten.
inline fn check_history(before: State, after: State, edit tx: Tx) {
  kept_history =
    tx.keeps_rule("history isn't rewritten", after.history.keeps_all_of(before.history))
  proved require kept_history

  tx.guard_rule(
    "history isn't backdated, and an ending is final",
    after.history.only_adds_present(before.history, tx.now),
  )

  instructions_are_recorded = after.boards.all_changes(before.boards, (_, old_board, new_board) => {
    recovery = new_board?.recovery else return true
    instruction = recovery.instruction() else return true
    old_board?.instruction() == instruction
      or after.history.has_lately(
        recovery.id,
        before.history,
        event => event == :instructed(instruction),
      )
  })

  tx.guard_rule("every instruction is in the history", instructions_are_recorded)

  endings_are_recorded = after.boards.all_changes(before.boards, (_, old_board, new_board) => {
    recovery = old_board?.recovery else return true
    is_instruction_over =
      recovery.instruction() is not none and recovery.instruction() != new_board?.instruction()
    if is_instruction_over
        and not after.history.has_lately(
          recovery.id,
          before.history,
          event => board_rules.ends_instruction(event, tx.now),
        ) {
      return false
    }

    new_board?.recovery?.id == recovery.id
      or after.history.recoveries.get(recovery.id)?.outcome is not none
  })

  tx.guard_rule("the history says how each instruction and recovery ended", endings_are_recorded)
}

// Rules 2, 3 and 5 rest on this. `is_safe` only knows of the protections and the setups that are
// stored, and a board that was removed and added again would have its attempts back.
inline fn check_author(before: State, after: State, edit tx: Tx) {
  protections_stay = access.is_by_engineer(tx)
    or after.boards.all_changes(before.boards, (_, old_board, new_board) => {
      was = old_board else return true
      new_board is some(board) and was.protections == board.protections and was.setup == board.setup
    })

  kept_protections_stay =
    tx.keeps_rule("only an engineer changes a board's protections or setup", protections_stay)
  proved require kept_protections_stay
}

// Whether `rule` is true of each board that was edited or added, as it was and as it is. One that
// was added is compared with a board that has only been set up.
inline fn all_edits(before: State, after: State, rule: fn(Board, Board) -> Bool) -> Bool {
  after.boards.all_changes(before.boards, (_, old_board, new_board) => {
    board = new_board else return true
    if old_board is some(was) { rule(was, board) } else { rule(Board(board.setup), board) }
  })
}
