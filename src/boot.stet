// Finds where a board has got to, from the messages that it prints.
import json { Json }

// `may_be_idle` says whether a healthy board can stay quiet at that stage.
pub table Stage | may_be_idle: Bool {
  unknown       | true  // No known message has come since the console was last unwatched.
  firmware      | false
  bootloader    | false
  kernel        | false
  init          | false
  ready         | true
  crashed       | false
  bad_image     | false
  unresponsive  | false  // It ignored a keystroke where it might only have been idle.
}

pub Stage is Json

pub const longest_message = 200

pub type MessageText = Text
  where it.size <= longest_message and not it.is_blank(), "must be 1 to 200 bytes, and not blank"

pub data Message is Json { text: MessageText, stage: Stage }

pub const built_in: List<Message> = [
  Message { text: "U-Boot SPL", stage: :firmware },
  Message { text: "BL31:", stage: :firmware },
  Message { text: "OpenSBI v", stage: :firmware },
  Message { text: "U-Boot 20", stage: :bootloader },
  Message { text: "Hit any key to stop autoboot", stage: :bootloader },
  Message { text: "GNU GRUB", stage: :bootloader },
  Message { text: "Starting kernel ...", stage: :kernel },
  Message { text: "Booting Linux", stage: :kernel },
  Message { text: "Linux version", stage: :kernel },
  Message { text: "BUG: soft lockup", stage: :kernel },
  Message { text: "Freeing unused kernel", stage: :init },
  Message { text: "as init process", stage: :init },
  Message { text: "login:", stage: :ready },
  Message { text: ":~# ", stage: :ready },
  Message { text: ":~$ ", stage: :ready },
  Message { text: "/ # ", stage: :ready },
  Message { text: "Kernel panic", stage: :crashed },
  Message { text: "Unable to mount root fs", stage: :bad_image },
  Message { text: "No working init found", stage: :bad_image },
  Message { text: "Wrong Image Format", stage: :bad_image },
  Message { text: "Bad Data CRC", stage: :bad_image },
]

// `down` is the last stage at which the board can't have been idle, even if it's come up since.
pub data Found { last: Stage?, down: Stage? }

// The stages of the messages that end in `new_text`. A message may have begun in `earlier`. Of two
// that end together, the later in `messages` wins.
pub fn locate(messages: [Message], earlier: Str, new_text: Str) -> Found {
  // Old text is never found again.
  claim if new_text.is_empty() { result.last is none and result.down is none }

  var stages = stages_by_end(messages, earlier, new_text)
  last = last_of(stages)
  stages.retain((_, stage) => not stage.may_be_idle)
  Found { last, down: last_of(stages) }
}

// Whether `wanted` ends in `new_text`, as a message would.
pub fn ends_in(wanted: MessageText, earlier: Str, new_text: Str) -> Bool {
  claim if new_text.is_empty() { not result }

  not stages_by_end([Message { text: wanted, stage: :unknown }], earlier, new_text).is_empty()
}

// The stage of each message that ends in `new_text`, by the last place where it does.
fn stages_by_end(messages: [Message], earlier: Str, new_text: Str) -> Map<Int, Stage> {
  claim if new_text.is_empty() { result.is_empty() }

  overlap = earlier.last_bytes(longest_message)
  text = overlap + new_text
  var found = Map<Int, Stage>()
  for message in messages {
    start = text.bytes.find_last_bytes(message.text) else continue
    end = start + message.text.size
    if end > overlap.size { found[end] = message.stage }
  }

  found
}

fn last_of(stages: Map<Int, Stage>) -> Stage? { stages.get(try stages.keys().max()) }
