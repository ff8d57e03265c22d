// What an agent sends in a check-in, and what it gets back.
import format
import json { Json }
import ./events { Instruction }
import ./names { Name }

pub type Reports = List<Report>
  where it.size <= 500 and Set.of(it.map(report => report.board)).size == it.size,
    "must be at most 500, and name each board once"

// `text` is what the board has printed since the last check-in, or none if its port can't be read.
pub data Report { board: Text, report_id: Name? = none, text: Text? = none, result: Result? = none }

// An agent's word on an instruction.
pub data Result is Json { id: Text, done: Bool, note: Text? = none }

const longest_note = 1_000

// A note may be a tool's whole output. It's cut, since refusing it would spoil the check-in.
pub fn Result.kept_note(self) -> Text? {
  note = try @note
  if note.is_empty() { none } else { note.first_bytes(longest_note) }
}

pub data BoardInstruction { board: Text, instruction: format.Flat<Instruction> }

// `unknown_boards` are those that aren't this agent's. They don't spoil the rest of the check-in.
pub data CheckedIn is Json {
  instructions: List<BoardInstruction> = [],
  unknown_boards: List<Text> = [],
}
