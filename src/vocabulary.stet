// All that one board's text is read by. It has no other board's kind, so none can affect it.
import ./boot { Found, Message }
import ./kind { Kind }

// `shared` is the built-in messages and then the added ones.
pub data Vocabulary { shared: [Message], kind: Kind = Kind {} }

// The stages of the known messages that end in `new_text`.
pub fn Vocabulary.locate(self, earlier: Str, new_text: Str) -> Found {
  own = @kind.messages
  if not @kind.shared_messages { return boot.locate(own, earlier, new_text) }

  // This saves copying the shared messages for each report.
  if own.is_empty() { return boot.locate(@shared, earlier, new_text) }
  boot.locate(@shared + own, earlier, new_text)
}

// Whether `new_text` counts for more than whitespace. A hung board can still echo the Enter key,
// and one with heartbeats may go on printing warnings.
pub fn Vocabulary.is_output(self, earlier: Str, new_text: Str, has_message: Bool) -> Bool {
  if (has_message or @kind.heartbeats.is_empty()) and not new_text.is_blank() { return true }
  @kind.heartbeats.any(heartbeat => boot.ends_in(heartbeat, earlier, new_text))
}
