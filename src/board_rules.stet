// What one change to the store may do to one board, for `State.rules`. These use none of the
// decisions or constants that they judge, so that a slip in one of those can't excuse itself.
import ./board { Board }
import ./events { Event, Instruction }
import ./ladder { Remedy }

// An agent may be acting on an instruction until it answers, or until the instruction has expired
// by a clock that's two minutes slow. `after` is none if the board was removed.
pub fn keeps_instruction(before: Board, after: Board?, by: Str, now: Moment) -> Bool {
  instruction = before.instruction() else return true
  is_kept = after is some(board)
    and board.instruction() == instruction
    and board.setup.agent == before.setup.agent
    and board.setup.feeds == before.setup.feeds
  is_kept or by == before.setup.agent or now - instruction.expires_at >= 2m
}

pub fn has_forbidden_instruction(board: Board) -> Bool {
  board.instruction() is some(instruction) and board.setup.forbids.has(instruction.remedy)
}

// Whether the event is an agent's answer to an instruction, or a lapse that was due.
pub fn ends_instruction(event: Event, now: Moment) -> Bool {
  if event is :lapsed(instruction) { return now - instruction.expires_at >= 2m }
  event is :carried_out(_) | :unable(_)
}

// Only its agent's reports keep a board watched, and its clock runs only from one to the next.
pub fn counts_only_watched_time(before: Board, after: Board, by: Str, now: Moment) -> Bool {
  (earlier, console) = (max(before.console.waited, 0s), after.console)
  if watched_since_last(before, after, by, now) is some(gap) {
    return console.waited <= earlier + gap
  }

  if console.heard_at == before.console.heard_at { return console.waited <= earlier }
  console.waited == 0s and (console.heard_at is none or is_reported(before, after, by, now))
}

// Nothing is held against a board until it's been watched for all of its time, up to this report.
pub fn blames_only_watched(before: Board, after: Board, by: Str, now: Moment) -> Bool {
  is_blamed = (after.recovery is some(recovery) and before.recovery?.id != recovery.id)
    or new_instruction(before, after) is not none
    or (after.needs_person() and not before.needs_person())
    or after.failures.counts.any((key, count) => before.failures.counts.get(key) != count)

  least = Duration.from_seconds(min(before.setup.boot_seconds, before.setup.idle_seconds))
  not is_blamed
    or (watched_since_last(before, after, by, now) is not none and after.console.waited >= least)
}

// A break in the watch ends the time for which a board has been up, and no report adds to that time
// while an agent may be working on the board.
pub fn counts_only_watched_uptime(before: Board, after: Board, by: Str, now: Moment) -> Bool {
  since = after.up_since() else return true
  is_unbroken = after.console.heard_at == before.console.heard_at
    or (watched_since_last(before, after, by, now) is not none and before.instruction() is none)
  (is_unbroken and before.up_since() == since)
    or (since == now and is_reported(before, after, by, now))
}

// Each new instruction uses an attempt, within the limit. They come back only from an engineer, or
// when the board has recovered, and then the same check-in may begin another recovery.
pub fn limits_attempts(
  before: Board,
  after: Board,
  by: Str,
  is_engineer: Bool,
  now: Moment,
) -> Bool {
  used = if new_instruction(before, after) is none { 0 } else { 1 }
  if used > 0 and (before.needs_person() or after.attempts() > before.setup.max_attempts) {
    return false
  }

  is_over = may_be_false_alarm(before, after, by, now) or has_stayed_up(before, after, by, now)
  after.attempts() == before.attempts() + used
    or (after.attempts() == used and (is_engineer or is_over))
}

// A rule can't see a report, so it takes any as the end of a recovery that may be a false alarm.
fn may_be_false_alarm(before: Board, after: Board, by: Str, now: Moment) -> Bool {
  recovery = before.recovery else return false
  recovery.may_be_false_alarm
    and before.console.stage is :ready | :unknown
    and recovery.trial?.remedy is none | some(:prod)
    and recovery.trial?.stage is none | some(:ready | :unknown)
    and is_reported(before, after, by, now)
}

fn has_stayed_up(before: Board, after: Board, by: Str, now: Moment) -> Bool {
  since = before.up_since() else return false
  watched_since_last(before, after, by, now) is not none
    and before.instruction() is none
    and now - since >= min(10m, Duration.from_seconds(before.setup.idle_seconds))
}

// Each recovery that ends adds one to the count, unless it was a false alarm or a resume. Nothing
// else changes it but a sign of life.
pub fn counts_recoveries(
  before: Board,
  after: Board,
  by: Str,
  is_engineer: Bool,
  now: Moment,
) -> Bool {
  (earlier, count) = (before.recoveries_in_a_row, after.recoveries_in_a_row)
  has_report = is_reported(before, after, by, now)

  // A rule can't see a report's text, but a sign of life also restarts the board's clock.
  recovery = before.recovery
    else return count == earlier or (count == 0 and has_report and after.console.waited == 0s)

  is_false_alarm = may_be_false_alarm(before, after, by, now)
  (count == earlier and after.recovery?.id == recovery.id)
    or (count == earlier + 1 and has_stayed_up(before, after, by, now) and not is_false_alarm)
    or (count == 0 and (is_false_alarm or (is_engineer and after.recovery is none)))
}

// After three recoveries in a row, a board gets only the keystroke that tells idle from hung, and
// isn't held for anything else.
pub fn limits_recoveries(before: Board, after: Board) -> Bool {
  if after.recoveries_in_a_row < 3 { return true }
  if is_held(after) and not is_held(before) { return false }
  instruction = new_instruction(before, after) else return true
  instruction.remedy is :prod and after.console.stage is :unknown | :ready
}

fn is_held(board: Board) -> Bool { board.recovery?.phase is some(:held(_)) }

// A new instruction is for the gentlest remedy that's left, and a cut is of the board's own supply.
// A person is called only when there's no remedy or no attempt left, the board keeps hanging, or
// its next remedy is a cut that a neighbor's kind forbids.
pub fn takes_gentlest_step(before: Board, after: Board, is_cut_forbidden: Bool) -> Bool {
  if new_instruction(before, after) is some(instruction) {
    return gentlest_left(after) == instruction.remedy
      and (instruction.supply is none or instruction.supply == after.setup.feeds.first())
  }

  is_person_called = after.needs_person() and not before.needs_person()
  not is_person_called
    or gentlest_left(after) is none
    or after.attempts() >= before.setup.max_attempts
    or keeps_hanging(after)
    or (is_cut_forbidden and gentlest_left(after) == :cut_power)
}

// It has recovered three times in a row, and is now more than idle.
fn keeps_hanging(board: Board) -> Bool {
  board.recoveries_in_a_row >= 3 and board.console.stage is not :unknown | :ready
}

fn gentlest_left(board: Board) -> Remedy? {
  stage = board.console.stage
  if stage is :unknown | :ready { return :prod }
  if stage is not :crashed | :bad_image and is_left(board, :prod) { return :prod }
  if is_left(board, :reset) { return :reset }
  if stage is not :bad_image and not board.setup.feeds.is_empty() and is_left(board, :cut_power) {
    return :cut_power
  }

  if is_left(board, :reinstall) { :reinstall } else { none }
}

fn is_left(board: Board, remedy: Remedy) -> Bool {
  not (board.recovery is some(recovery) and recovery.ruled_out.has(remedy))
    and not board.setup.forbids.has(remedy)
    and (board.failures.counts.get((board.console.stage, remedy)) else 0) < 3
}

// Whether this change has a report from the board's own agent, who could read its port.
fn is_reported(before: Board, after: Board, by: Str, now: Moment) -> Bool {
  by == before.setup.agent and after.console.heard_at == now
}

// The time since the last such report, or none unless this change has the next within two minutes.
fn watched_since_last(before: Board, after: Board, by: Str, now: Moment) -> Duration? {
  gap = now - (try before.console.heard_at)
  if is_reported(before, after, by, now) and 0s <= gap <= 2m { gap } else { none }
}

fn new_instruction(before: Board, after: Board) -> Instruction? {
  if after.instruction() == before.instruction() { none } else { after.instruction() }
}
