// What can happen in a recovery. These make up its history.
import json { Json }
import ./boot { Stage }
import ./ladder { Remedy }

pub type Event =
  | stalled(Sighting)
  | instructed(Instruction)
  | carried_out(Answer)
  | unable(Answer)
  | lapsed(Instruction)  // The agent never said whether it had acted.
  | failed(Verdict)
  | inconclusive(Verdict)   // The board isn't up, but the remedy may not be to blame.
  | held(Neighbor)          // A power cut has to wait for this neighbor.
  | neighbor_cut(Neighbor)  // This neighbor's power cut also reached the board.
  | came_up(Sighting)
  | went_down(Sighting)
  | out_of_attempts
  | out_of_remedies
  | keeps_hanging            // It has recovered too often in a row to be revived again.
  | cut_forbidden(Neighbor)  // Its power cut would reach this neighbor, whose kind forbids that.
  | ended(Ending)

pub Event is Json { tag = :member("event") }

pub data Sighting { stage: Stage, console: Text }

// `supply` is the one to switch off and on again, if the remedy is a power cut.
pub data Instruction is Json { id: Text, remedy: Remedy, supply: Text?, expires_at: Moment }
  where (remedy is :cut_power) == (supply is not none)

pub data Answer { remedy: Remedy, note: Text? }
pub data Verdict { remedy: Remedy, stage: Stage, console: Text }
pub data Neighbor { board: Text }

// A false alarm is a quiet board that was never seen down, and ignored no keystroke.
pub type Outcome = recovered | false_alarm | resumed | removed
pub Outcome is Json

pub data Ending { outcome: Outcome, by: Text? = none, note: Text? = none }

// An event that has yet to be saved, with the id of its recovery.
pub data Entry { recovery: Text, event: Event }
