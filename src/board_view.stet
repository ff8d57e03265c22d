// How a board is shown to engineers.
import json { Json }
import ./board { Board, Protection }
import ./boot { Stage }
import ./events { Instruction }
import ./ladder { Remedy }

pub type Status = needs_person | protected | unwatched | held | recovering | not_up | running
pub Status is Json

// The first that applies.
pub fn status(board: Board, now: Moment) -> Status {
  if board.needs_person() { return :needs_person }
  if board.is_protected() { return :protected }
  if not board.console.looks_watched(now) { return :unwatched }
  if held_by(board) is not none { return :held }
  if board.recovery is not none { return :recovering }
  if board.console.stage.may_be_idle { :running } else { :not_up }
}

fn held_by(board: Board) -> Text? {
  if board.recovery?.phase is some(:held(neighbor)) { neighbor.board } else { none }
}

pub data FailureView { stage: Stage, remedy: Remedy, in_a_row: Int, is_skipped: Bool }

pub data BoardView {
  name: Text,
  status: Status,
  agent: Text,
  supply: Text?,
  kind: Text?,
  max_attempts: Int,
  boot_seconds: Int,
  idle_seconds: Int,
  is_watched: Bool,
  heard_at: Moment?,
  stage: Stage,
  console: Text,
  protections: List<Protection>,
  recovery: Text?,
  attempts: Int,
  recoveries_in_a_row: Int,
  instruction: Instruction?,
  held_by: Text?,
  failures: List<FailureView>,
}

pub BoardView is Json { writes_null = true }

pub fn view(name: Str, board: Board, now: Moment) -> BoardView {
  BoardView {
    name,
    status: status(board, now),
    agent: board.setup.agent,
    supply: board.setup.feeds.first(),
    kind: board.setup.kind,
    max_attempts: board.setup.max_attempts,
    boot_seconds: board.setup.boot_seconds,
    idle_seconds: board.setup.idle_seconds,
    is_watched: board.console.looks_watched(now),
    heard_at: board.console.heard_at,
    stage: board.console.stage,
    console: board.console.tail,
    protections: board.protections,
    recovery: board.recovery?.id,
    attempts: board.attempts(),
    recoveries_in_a_row: board.recoveries_in_a_row,
    instruction: board.instruction(),
    held_by: held_by(board),
    failures: board.failures.counts.map(((stage, remedy), in_a_row) => {
      FailureView { stage, remedy, in_a_row, is_skipped: board.failures.skips(stage, remedy) }
    }),
  }
}
