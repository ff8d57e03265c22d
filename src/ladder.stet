// Which remedy to try next.
import json { Json }
import ./boot { Stage }

// From the gentlest to the harshest. An agent has `time_allowed` to finish carrying one out.
pub table Remedy | time_allowed: Duration {
  prod           | 2m
  reset          | 2m
  cut_power      | 2m
  reinstall      | 30m
}

pub Remedy is Json

const failures_to_skip = 3

// How many times in a row each remedy has failed on one board, by where the board had stopped.
pub data Failures { counts: Map<(Stage, Remedy), Int> = Map() }

pub fn Failures.count(self, stage: Stage, remedy: Remedy) -> Int {
  @counts.get((stage, remedy)) else 0
}

pub fn Failures.add(edit self, stage: Stage, remedy: Remedy) { @counts.increment((stage, remedy)) }

pub fn Failures.clear(edit self, stage: Stage, remedy: Remedy) {
  _ = @counts.swap_remove((stage, remedy))
}

// A keystroke is the only way to tell an idle board from a hung one, so there it's never skipped.
pub fn Failures.skips(self, stage: Stage, remedy: Remedy) -> Bool {
  not stage.may_be_idle and @count(stage, remedy) >= failures_to_skip
}

table may_help(stage: Stage, remedy: Remedy) -> Bool {
  :crashed   | :prod               => false
  :bad_image | :prod or :cut_power => false
  _          | _                   => true
}

// `ruled_out` is what has failed in this recovery, or couldn't be done.
pub fn next_remedy(
  stage: Stage,
  has_supply: Bool,
  ruled_out: [Remedy],
  failures: Failures,
  forbidden: [Remedy],
) -> Remedy? {
  // A board that may only be idle gets nothing worse than a keystroke.
  claim if stage.may_be_idle { result == :prod }

  // Any other gets the gentlest remedy that's left, and none only if none is.
  claim if not stage.may_be_idle {
    every remedy: Remedy {
      if is_left(remedy, stage, has_supply, ruled_out, failures, forbidden) {
        result is some(chosen) and Int(chosen) <= Int(remedy)
      } else {
        result != remedy
      }
    }
  }

  if stage.may_be_idle { return :prod }
  for remedy in Remedy.all {
    if forbidden.has(remedy) or (remedy is :cut_power and not has_supply) { continue }
    if ruled_out.has(remedy) or failures.skips(stage, remedy) { continue }
    if may_help(stage, remedy) { return remedy }
  }

  none
}

spec fn is_left(
  remedy: Remedy,
  stage: Stage,
  has_supply: Bool,
  ruled_out: [Remedy],
  failures: Failures,
  forbidden: [Remedy],
) -> Bool {
  may_help(stage, remedy)
    and (has_supply or remedy != :cut_power)
    and not forbidden.has(remedy)
    and not ruled_out.has(remedy)
    and (failures.counts.get((stage, remedy)) else 0) < 3
}
