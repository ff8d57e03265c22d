// How a board is shown to engineers.
import json { Json }
import ./board { Board, Protection }
import ./boot { Stage }

pub data BoardView {
  name: Text,
  agent: Text,
  supply: Text?,
  max_attempts: Int,
  boot_seconds: Int,
  idle_seconds: Int,
  is_watched: Bool,
  heard_at: Moment?,
  stage: Stage,
  console: Text,
  protections: List<Protection>,
}

pub BoardView is Json { writes_null = true }

pub fn view(name: Str, board: Board, now: Moment) -> BoardView {
  BoardView {
    name,
    agent: board.setup.agent,
    supply: board.setup.feeds.first(),
    max_attempts: board.setup.max_attempts,
    boot_seconds: board.setup.boot_seconds,
    idle_seconds: board.setup.idle_seconds,
    is_watched: board.console.is_watched(now),
    heard_at: board.console.heard_at,
    stage: board.console.stage,
    console: board.console.tail,
    protections: board.protections,
  }
}
