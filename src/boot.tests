fn stage_of(text: Str) -> Stage? { locate(built_in, "", text).last }

test "the last known message says where the board stopped" {
  expect stage_of("U-Boot SPL 2024.01\r\nDRAM: ") == :firmware
  expect stage_of("U-Boot SPL 2024.01\r\nU-Boot 2024.01\r\n") == :bootloader
  expect stage_of("U-Boot 2024.01\r\nStarting kernel ...\r\n[ 0.3] usb 1-1") == :kernel
  expect stage_of("Starting kernel ...\r\npi login: ") == :ready
  expect stage_of("pi login: [ 9.1] Kernel panic - not syncing: Fatal exception") == :crashed
  expect stage_of("Kernel panic - not syncing: VFS: Unable to mount root fs on") == :bad_image
  expect stage_of("Kernel panic\r\nU-Boot 2024.01\r\nKernel panic") == :crashed
  expect stage_of(each("", "sample 14: 21.5 °C")) is none
}

test "a message may be split between check-ins, but an old one doesn't count again" {
  expect locate(built_in, "pi log", "in: ").last == :ready
  expect locate(built_in, "pi login:", " ").last is none
}

test "a crash is found behind a later prompt, unless it's old or an added message overrides it" {
  expect locate(built_in, "Kernel pa", "nic\r\npi login: ").down == :crashed
  expect locate(built_in, "", "Kernel panic\r\nU-Boot 2024.01\r\npi login: ").down == :bootloader
  expect locate(built_in, "Kernel panic", "\r\npi login: ").down is none

  messages = built_in + [Message { text: "BUG: soft lockup", stage: :ready }]
  expect locate(messages, "", "BUG: soft lockup - CPU#0 stuck").down is none
}

// Tries every message at every place where one could end.
fn slow_locate(messages: [Message], earlier: Str, new_text: Str) -> Found {
  var found = Found { last: none, down: none, has_booted: false }
  for size in 1..=new_text.size {
    so_far = concat([earlier.bytes, new_text.bytes[..size]])
    stage = messages.last_where(message => so_far.ends_with(message.text))?.stage else continue
    found.last = stage
    if stage is not :ready | :unknown { found.down = stage }
    if stage is :ready { found.has_booted = true }
    if stage is :crashed | :bad_image { found.has_booted = false }
  }

  found
}

fn spelled(letters: [Bool]) -> Text {
  letters.map(is_a => if is_a { "a" } else { "é" }).join("")
}

test "matches a slow search" (
  known: List<(Bool, List<Bool>, Stage)>,
  earlier: List<Bool>,
  new: List<Bool>,
) {
  messages = known.map(((first, rest, stage)) => Message {
    text: spelled([first]) + spelled(rest.first_items(3)),
    stage,
  })

  (before, text) = (spelled(earlier), spelled(new))
  expect locate(messages, before, text) == slow_locate(messages, before, text)
}

// The tails of this are tails of each other too, and it overlaps itself.
const word = "aabaa"

type TailSize = Int where 1 <= it <= 5
type Meaning = ready | kernel | crashed

test "matches a slow search when every message ties with every other" (
  known: List<(TailSize, Meaning)>,
  printed: List<TailSize>,
  old_size: u8,
) {
  messages = known.map(((size, meaning)) => Message {
    text: word.last_bytes(size),
    stage: Stage.from_name(meaning.name) else panic("it's a stage"),
  })

  whole = printed.map(size => word.last_bytes(size)).join(each("", " "))
  at = Int(old_size) % (whole.size + 1)
  (before, text) = (whole[..at], whole[at..])
  expect locate(messages, before, text) == slow_locate(messages, before, text)
}

test "the longest message is found when only its last byte is new" {
  start = "a".repeat(longest_message - 1)
  expect locate([Message { text: start + "b", stage: :init }], "x" + start, "b").last == :init
}

test "a message wins or loses its tie at each place where it comes" {
  reassuring = built_in + [Message { text: "no Kernel panic", stage: :ready }]
  expect locate(reassuring, "", "Kernel panic, no Kernel panic").down == :crashed

  harmless = built_in + [Message { text: "lockup", stage: :ready }]
  expect locate(harmless, "", "BUG: soft lockup, lockup").down is none
}
