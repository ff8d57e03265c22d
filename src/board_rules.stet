// What one change to the store may do to one board, for `State.rules`. These use none of the
// decisions or constants that they judge, so that a slip in one of those can't excuse itself.
import ./board { Board }

// An agent may be acting on an instruction until it answers, or until the instruction has expired
// by a clock that's two minutes slow. `after` is none if the board was removed.
pub fn keeps_instruction(before: Board, after: Board?, by: Str, now: Moment) -> Bool {
  instruction = before.instruction() else return true
  is_kept = after is some(board)
    and board.instruction() == instruction
    and board.setup.agent == before.setup.agent
    and board.setup.feeds == before.setup.feeds
  is_kept or by == before.setup.agent or now - instruction.expires_at >= 2m
}
