// Finds where a board has got to, from the messages that it prints.
import bitset { BitSet }
import json { Json }

// `may_be_idle` says whether a healthy board can stay quiet at that stage.
pub table Stage | may_be_idle: Bool {
  unknown       | true  // No known message has come since the console was last unwatched.
  firmware      | false
  bootloader    | false
  kernel        | false
  init          | false
  ready         | true
  crashed       | false
  bad_image     | false
  unresponsive  | false  // It ignored a keystroke where it might only have been idle.
}

pub Stage is Json

pub const longest_message = 200

pub type MessageText = Text
  where it.size <= longest_message and not it.is_blank(), "must be 1 to 200 bytes, and not blank"

pub data Message is Json { text: MessageText, stage: Stage }

pub const built_in: List<Message> = [
  Message { text: "U-Boot SPL", stage: :firmware },
  Message { text: "BL31:", stage: :firmware },
  Message { text: "OpenSBI v", stage: :firmware },
  Message { text: "U-Boot 20", stage: :bootloader },
  Message { text: "Hit any key to stop autoboot", stage: :bootloader },
  Message { text: "GNU GRUB", stage: :bootloader },
  Message { text: "Starting kernel ...", stage: :kernel },
  Message { text: "Booting Linux", stage: :kernel },
  Message { text: "Linux version", stage: :kernel },
  Message { text: "BUG: soft lockup", stage: :kernel },
  Message { text: "Freeing unused kernel", stage: :init },
  Message { text: "as init process", stage: :init },
  Message { text: "login:", stage: :ready },
  Message { text: ":~# ", stage: :ready },
  Message { text: ":~$ ", stage: :ready },
  Message { text: "/ # ", stage: :ready },
  Message { text: "Kernel panic", stage: :crashed },
  Message { text: "Unable to mount root fs", stage: :bad_image },
  Message { text: "No working init found", stage: :bad_image },
  Message { text: "Wrong Image Format", stage: :bad_image },
  Message { text: "Bad Data CRC", stage: :bad_image },
]

pub data Found {
  last: Stage?,
  down: Stage?,  // The last stage at which the board can't have been idle, even if it's up by now.
  has_booted: Bool,  // Whether it reached `ready`, and showed no crash or bad image after that.
}

// The stages of the messages that end in `new_text`. A message may have begun in `earlier`. Of two
// that end together, the later in `messages` wins.
pub fn locate(messages: [Message], earlier: Str, new_text: Str) -> Found {
  // Old text is never found again.
  claim if new_text.is_empty() { result.last is none and result.down is none }
  claim if result.has_booted { result.last is not none }

  stages = stages_in(messages, earlier, new_text)
  Found {
    last: stages.last(),
    down: stages.last_where(stage => not stage.may_be_idle),
    has_booted: stages.last_where(stage => stage is :ready | :crashed | :bad_image) == :ready,
  }
}

// Whether `wanted` ends in `new_text`, as a message would.
pub fn ends_in(wanted: MessageText, earlier: Str, new_text: Str) -> Bool {
  claim if new_text.is_empty() { not result }

  overlap = earlier.last_bytes(longest_message)
  start = (overlap + new_text).bytes.find_last_bytes(wanted) else return false
  start + wanted.size > overlap.size
}

// The stage of the message that wins at each place in `new_text` where any ends, in order.
fn stages_in(messages: [Message], earlier: Str, new_text: Str) -> List<Stage> {
  claim if new_text.is_empty() { result.is_empty() }

  if new_text.is_empty() { return [] }
  text = earlier.last_bytes(longest_message) + new_text
  candidates = may_be_in(messages, text)
  if candidates.is_empty() { return [] }

  (endings, backward) = (Endings(candidates), text.bytes.reversed())
  var stages = List<Stage>()
  for from_end in reverse 0..new_text.size {
    if endings.winner(backward[from_end..]) is some(stage) { stages.push(stage) }
  }

  stages
}

// Leaves out each message that has a pair of bytes which the text doesn't. That's usually all.
fn may_be_in(messages: [Message], text: Str) -> List<Message> {
  var pairs = BitSet()
  for at in 1..text.size { pairs.add(text.bytes.load_be16(at - 1)) }
  messages.filter(message => {
    every at in 1..message.text.size { pairs.has(message.text.bytes.load_be16(at - 1)) }
  })
}

// Says which message a text ends with by one binary search, since hundreds may end together at each
// of a million places. Written backward and sorted, the texts that end with one message are all in
// one range. `bounds` has the ends of those ranges, and `winners` has a stage for each gap.
type Endings { bounds: List<List<u8>>, winners: List<Stage?> }

fn Endings.new(messages: [Message]) -> Endings {
  ranges = messages.map(message => {
    backward = message.text.bytes.reversed()
    (backward, backward + [0xff])  // No text has that byte.
  })

  bounds = ranges.flat_map(((from, to)) => [from, to]).sorted()
  var winners = List<Stage?>.filled(bounds.size + 1, none)
  for at, (from, to) in ranges {
    winners[gap_of(bounds, from)..gap_of(bounds, to)].fill(messages[at].stage)
  }

  Endings { bounds, winners }
}

fn Endings.winner(self, backward: [u8]) -> Stage? { @winners[gap_of(@bounds, backward)] }

fn gap_of(bounds: [List<u8>], backward: [u8]) -> Int {
  bounds.partition_point(bound => not backward.less(bound))
}
