// What is known of a board from its serial port. Time counts against a board only while an agent
// is listening, which is how a silent agent is told from a hung board.
import server/store
import ./boot { Stage }
import ./vocabulary { Vocabulary }

// After a longer gap between reports, the board may have printed things that nobody saw.
const longest_gap = 2m
const tail_size = 1_000

// How a report leaves a board that may be idle. `output` is any that doesn't end at its prompt.
pub type Activity = nothing | output | prompt

// What one report shows.
pub data Heard {
  stage_before: Stage = :unknown,
  is_break: Bool = false,  // Whether the watch was broken before this report, or is broken by it.
  // The last stage in the text at which it can't be idle, even if it's now up.
  down: Stage? = none,
  activity: Activity = :nothing,
  // Whether it printed where it might be idle, and wasn't down. Outside a recovery, that's what
  // NOTES.md calls a sign of life.
  shows_life: Bool = false,
}

pub type SerialConsole {
  pub readonly stage: Stage = :unknown,
  pub readonly tail: Text = "",
  // The last report, unless the watch has since been broken.
  pub readonly heard_at: Moment? = none,
  // How long the board has been seen to be quiet, or else to be booting. Only a prompt restarts a
  // boot's clock, or a boot loop would never be noticed.
  pub readonly waited: Duration = 0s,
}

pub SerialConsole is store.Row

pub fn SerialConsole.new() -> SerialConsole { SerialConsole {} }

pub fn SerialConsole.is_watched(self, now: Moment) -> Bool {
  @heard_at is some(last) and last <= now and now - last <= longest_gap
}

// Like `is_watched`, for a reader, who may have taken the time just before a report was saved.
pub fn SerialConsole.looks_watched(self, now: Moment) -> Bool {
  @heard_at is some(last) and last - longest_gap <= now <= last + longest_gap
}

// Takes what the board has printed since the last report, or none if its port can't be read.
// `is_awaited` is for a board that has yet to come up, and can gain time only by its prompt.
pub fn SerialConsole.hear(
  edit self,
  vocabulary: Vocabulary,
  text: Text?,
  now: Moment,
  is_awaited: Bool = false,
) -> Heard {
  // The clock runs only between two reports that are at most two minutes apart.
  claim @waited == 0s
    or (old @heard_at is some(last)
      and 0s <= now - last <= 2m
      and @waited == old @waited + (now - last))

  stage_before = @stage
  is_break = text is none or not @is_watched(now)
  if not is_break and @heard_at is some(last) { @waited += now - last } else { @lose_track() }

  printed = text else return Heard { stage_before, is_break }
  @heard_at = now
  Heard { ..@read(vocabulary, printed, is_awaited), stage_before, is_break }
}

// Follows the board's stage through its new text, and restarts the clock if that gains it time.
fn SerialConsole.read(edit self, vocabulary: Vocabulary, text: Str, is_awaited: Bool) -> Heard {
  found = vocabulary.locate(@tail, text)
  has_output = vocabulary.is_output(@tail, text, has_message: found.last is not none)
  @tail = (@tail + text.last_bytes(tail_size)).last_bytes(tail_size)

  was_idle = @stage.may_be_idle
  heard = Heard { down: found.down, shows_life: was_idle and has_output and found.down is none }
  if found.last is none and not has_output { return heard }

  if found.has_booted { @restart_clock() }
  @stage = found.last else @stage
  if not @stage.may_be_idle {
    if was_idle { @restart_clock() }
    return heard
  }

  if not is_awaited { @restart_clock() }
  Heard { ..heard, activity: if found.last == :ready { :prompt } else { :output } }
}

// Nobody was listening, so the board could be anywhere by now.
pub fn SerialConsole.lose_track(edit self) {
  @stage = :unknown
  @heard_at = none
  @restart_clock()
}

pub fn SerialConsole.restart_clock(edit self) { @waited = 0s }

// The board has ignored a keystroke.
pub fn SerialConsole.rule_out_idling(edit self) {
  if @stage.may_be_idle { @stage = :unresponsive }
}
