// The name of a board, a kind, a supply, a boot message or a report. It can stand in a URL as is.
pub type Name = Text
  where is_name(it), "must be 1 to 64 lower-case letters, digits, hyphens or underscores"

fn is_name(text: Str) -> Bool {
  1 <= text.size <= 64 and text.bytes.all(c => c is 'a'..='z' | '0'..='9' | '-' | '_')
}

expect is_name("rpi4_b-01")
expect not is_name(each("", "Strip", "a/b", "..", "é"))
expect is_name("a".repeat(64)) and not is_name("a".repeat(65))

// A few words for people to read.
pub type Remark = Text where 1 <= it.size <= 1_000
