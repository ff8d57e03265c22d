// What sets some boards apart from the rest of the bench.
import json { Json }
import ./boot { Message, MessageText }
import ./ladder { Remedy }

pub type Messages = List<Message> where it.size <= 50
pub type Heartbeats = List<MessageText> where it.size <= 10

// A keystroke can't be forbidden, since it's the only way to tell an idle board from a hung one.
pub type Forbidden = List<Remedy>
  where not it.has(:prod) and it.all(remedy => it.count(other => other == remedy) == 1),
    "may have reset, cut_power and reinstall, each at most once"

// A board with no kind has these defaults.
pub data Kind is Json {
  messages: Messages = [],
  shared_messages: Bool = true,  // Whether its boards also know the built-in and added messages.
  heartbeats: Heartbeats = [],
  forbids: Forbidden = [],
}
