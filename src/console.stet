// What is known of a board from its serial port. Time counts against a board only while an agent
// is listening, which is how a silent agent is told from a hung board.
import server/store
import ./boot { Stage }
import ./vocabulary { Vocabulary }

// After a longer gap between reports, the board may have printed things that nobody saw.
const longest_gap = 2m
const tail_size = 1_000

// A sign of life. `output` is any output but a prompt, from a board that may be idle.
pub type Sign = nothing | output | prompt

// What one report shows. The board may have been `down` earlier in the text than its sign of life.
pub data Heard { sign: Sign = :nothing, down: Stage? = none, has_output: Bool = false }

pub type SerialConsole {
  pub readonly stage: Stage = :unknown,
  pub readonly tail: Text = "",
  // The last report, unless the watch has since been broken.
  pub readonly heard_at: Moment? = none,
  // How long the board has been seen to be quiet, or else to be booting. Only a prompt restarts a
  // boot's clock, or a boot loop would never be noticed.
  pub readonly waited: Duration = 0s,
}

pub SerialConsole is store.Row

pub fn SerialConsole.new() -> SerialConsole { SerialConsole {} }

pub fn SerialConsole.is_watched(self, now: Moment) -> Bool {
  @heard_at is some(last) and last <= now and now - last <= longest_gap
}

// Like `is_watched`, for a reader, who may have taken the time just before a report was saved.
pub fn SerialConsole.looks_watched(self, now: Moment) -> Bool {
  @heard_at is some(last) and last - longest_gap <= now <= last + longest_gap
}

// Takes what the board has printed since the last report. `is_awaited` is for a board that has yet
// to come up, and can gain time only by printing its prompt.
pub fn SerialConsole.hear(
  edit self,
  vocabulary: Vocabulary,
  text: Str,
  now: Moment,
  is_awaited: Bool = false,
) -> Heard {
  // The clock runs only between two reports that are at most two minutes apart.
  claim @waited == 0s
    or (old @heard_at is some(last)
      and 0s <= now - last <= 2m
      and @waited == old @waited + (now - last))

  if @heard_at is some(last) and @is_watched(now) { @waited += now - last } else { @lose_track() }
  @heard_at = now

  found = vocabulary.locate(@tail, text)
  has_output = vocabulary.is_output(@tail, text, has_message: found.last is not none)
  @tail = (@tail + text.last_bytes(tail_size)).last_bytes(tail_size)

  heard = Heard { down: found.down, has_output }
  if found.last is none and not has_output { return heard }

  if found.has_booted { @restart_clock() }
  was_running = @stage.may_be_idle
  @stage = found.last else @stage
  if not @stage.may_be_idle {
    if was_running { @restart_clock() }
    return heard
  }

  if not is_awaited { @restart_clock() }
  Heard { ..heard, sign: if found.last == :ready { :prompt } else { :output } }
}

// Nobody was listening, so the board could be anywhere by now.
pub fn SerialConsole.lose_track(edit self) {
  @stage = :unknown
  @heard_at = none
  @restart_clock()
}

pub fn SerialConsole.restart_clock(edit self) { @waited = 0s }

// The board has ignored a keystroke.
pub fn SerialConsole.rule_out_idling(edit self) {
  if @stage.may_be_idle { @stage = :unresponsive }
}
