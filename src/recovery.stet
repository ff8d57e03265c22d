// One climb up the ladder, from when a board stalls until it stays up or a person steps in.
import server/store
import ./boot { Stage }
import ./console { Heard, SerialConsole }
import ./events { Answer, Entry, Event, Instruction, Neighbor, Outcome, Sighting, Verdict }
import ./ladder { Failures, Remedy }
import ./reports { Result }
import ./trial { Trial, Turn }

// An expired instruction is kept this long, for an agent whose clock is slow or report is on its
// way.
const lapse_margin = 2m

pub type Phase = watching | instructed(Instruction) | held(Neighbor) | needs_person

pub type Recovery {
  pub readonly id: Text,
  pub readonly phase: Phase = :watching,
  pub readonly attempts: Int = 0,
  pub readonly ruled_out: List<Remedy> = [],
  // Since when the board has been seen to be up, with no break in the watch and no instruction out.
  pub readonly up_since: Moment? = none,
  pub readonly trial: Trial? = none,
  // Whether the board has come up since its last instruction. A break in the watch doesn't undo
  // that.
  pub readonly has_come_up: Bool = false,
  // Until the board shows that it's down, or ignores a keystroke, it may only have been idle.
  pub readonly may_be_false_alarm: Bool = true,
  // The earlier trials that worked, and have been followed only by an idle board's keystrokes.
  pub readonly cures: List<(Stage, Remedy)> = [],
}

pub Recovery is store.Row

pub fn Recovery.new(id: Str, console: SerialConsole, edit log: List<Entry>) -> Recovery {
  recovery = Recovery { id, may_be_false_alarm: console.stage.may_be_idle }
  recovery.record(edit log, :stalled(sighting(console)))
  recovery
}

fn sighting(console: SerialConsole) -> Sighting {
  Sighting { stage: console.stage, console: console.tail }
}

pub fn Recovery.record(self, edit log: List<Entry>, take event: Event) {
  log.push(Entry { recovery: @id, event })
}

pub fn Recovery.instruction(self) -> Instruction? {
  if @phase is :instructed(instruction) { instruction } else { none }
}

pub fn Recovery.lapses_at(self) -> Moment? { (try @instruction()).expires_at + lapse_margin }

// Whether the next move is the service's, and not an agent's or a person's.
pub fn Recovery.is_our_move(self) -> Bool { @phase is :watching | :held(_) }

pub fn Recovery.instruct(
  edit self,
  remedy: Remedy,
  stage: Stage,
  supply: Text?,
  now: Moment,
  edit log: List<Entry>,
) {
  @attempts += 1
  instruction = Instruction {
    id: "{@id}-{@attempts}",
    remedy,
    supply,
    expires_at: now + remedy.time_allowed,
  }

  @phase = :instructed(instruction)
  trial = Trial(remedy, stage)
  if not trial.is_idle_prod() { @cures.clear() }
  @trial = trial
  @has_come_up = false
  @record(edit log, :instructed(instruction))
}

pub fn Recovery.hold(edit self, neighbor: Neighbor, edit log: List<Entry>) {
  if @phase != :held(neighbor) { @record(edit log, :held(neighbor)) }
  @phase = :held(neighbor)
}

pub fn Recovery.give_up(edit self, take why: Event, edit log: List<Entry>) {
  @phase = :needs_person
  @record(edit log, why)
}

// The attempt stays counted, since the agent may have made it, but gets no credit.
pub fn Recovery.lapse(edit self, edit log: List<Entry>) {
  instruction = @instruction() else return
  @phase = :watching
  @tell_trial(:lapses)
  @record(edit log, :lapsed(instruction))
}

// Whether a remedy has been ordered, and is still having a fair try at bringing the board up.
pub fn Recovery.awaits_verdict(self) -> Bool { @up_since is none and @trial?.is_fair == true }

fn Recovery.tell_trial(edit self, turn: Turn) {
  if edit @trial is some(trial) { trial.note(turn) }
}

pub fn Recovery.spoil_trial(edit self) { @tell_trial(:is_disturbed) }

// The board may have gone down unseen, so it has to show again that it's up.
pub fn Recovery.lose_track(edit self) {
  @up_since = none
  @spoil_trial()
}

// The board has to show again that it's up, unless it came up in the check-in that reports the cut.
pub fn Recovery.lose_power(edit self, now: Moment) {
  if @up_since != now { @up_since = none }
  @tell_trial(:shares_cut(now))
}

fn Recovery.rule_out_false_alarm(edit self) { @may_be_false_alarm = false }

// Takes the rest of a report, just after `console` has taken its text.
pub fn Recovery.take_report(
  edit self,
  edit console: SerialConsole,
  heard: Heard,
  sent: Result?,
  now: Moment,
  edit log: List<Entry>,
) {
  (was_up, was_instructed) = (@up_since is not none, @instruction() is not none)
  @mend_old_data(heard.stage_before)
  if heard.is_break { @lose_track() }
  if sent is some(answer) and @instruction()?.id == answer.id {
    @take_result(answer.done, answer.kept_note(), edit log)
    console.restart_clock()
  }

  @follow(console, heard, now, edit log)
  if @up_since is none { return }
  if not was_up { console.restart_clock() }

  // Until its agent has finished, the board may be running an installer, or have a reset to come.
  if was_instructed { @up_since = now }
}

// A recovery that was saved before `may_be_false_alarm` existed has it true, even if its board had
// been down. An upgrade of this type couldn't mend that, since it wouldn't have the board's stage.
fn Recovery.mend_old_data(edit self, stage: Stage) {
  if not stage.may_be_idle or @trial?.is_idle_prod() == false { @rule_out_false_alarm() }
}

// Takes the agent's word on the instruction that's out.
fn Recovery.take_result(edit self, is_done: Bool, note: Text?, edit log: List<Entry>) {
  remedy = (@instruction() else return).remedy
  @phase = :watching
  if is_done {
    return @record(edit log, :carried_out(Answer { remedy, note }))
  }

  @trial = none
  @ruled_out.push_unique(remedy)
  @record(edit log, :unable(Answer { remedy, note }))
}

// Notes whether the board is up.
fn Recovery.follow(
  edit self,
  console: SerialConsole,
  heard: Heard,
  now: Moment,
  edit log: List<Entry>,
) {
  if heard.down is not none {
    @rule_out_false_alarm()
    @tell_trial(:goes_down)
  }

  // If it has crashed and rebooted since the last report, it goes down here and comes up below.
  if @up_since is not none and (heard.down is not none or not console.stage.may_be_idle) {
    @up_since = none
    stage = heard.down else console.stage
    @record(edit log, :went_down(Sighting { stage, console: console.tail }))
  }

  if @phase is :needs_person { return }

  // Switching a dead board on can put noise on the line, so unknown text only answers a keystroke,
  // only once, and not after the board has gone down.
  is_prodded = @trial is some(trial) and trial.remedy is :prod and not trial.has_gone_down
  is_answer = not @has_come_up and (console.stage is :ready or is_prodded)
  is_up = heard.activity is :prompt or (heard.activity is :output and is_answer)
  if @up_since is none and is_up {
    @up_since = now
    @has_come_up = true
    if @phase is :held(_) { @phase = :watching }
    @record(edit log, :came_up(sighting(console)))
  }

  if @has_come_up { @tell_trial(:is_up(now)) }
}

// How the recovery has turned out, or none if it isn't over.
pub fn Recovery.outcome(self, now: Moment, settling_time: Duration) -> Outcome? {
  since = try @up_since
  if not @is_our_move() { return none }
  if @may_be_false_alarm { return :false_alarm }
  if now - since >= settling_time { :recovered } else { none }
}

// Clears the failures of what has worked, now that the recovery is over.
pub fn Recovery.give_credit(self, outcome: Outcome, edit failures: Failures) {
  claim every key, count in failures.counts { (old failures).counts.get(key) == count }
  claim outcome is :recovered or @trial?.is_fair == true or identical(failures, old failures)

  for (stage, remedy) in @credited(outcome) { failures.clear(stage, remedy) }
}

fn Recovery.credited(self, outcome: Outcome) -> List<(Stage, Remedy)> {
  var remedies = List<(Stage, Remedy)>()
  if @trial is some(last) and last.earns_credit(outcome) {
    remedies.push((last.stage, last.remedy))
  }

  if outcome is :recovered { remedies += @cures }
  remedies
}

// Ends the trial, if there is one, of a board that has had its time and isn't up. A remedy that
// brought it up for a while is kept among the cures, even if it's also blamed.
pub fn Recovery.end_trial(
  edit self,
  edit console: SerialConsole,
  edit failures: Failures,
  edit log: List<Entry>,
) {
  trial = @trial.take() else return
  if trial.has_worked() { @cures.push_unique((trial.stage, trial.remedy)) }

  verdict = Verdict { remedy: trial.remedy, stage: console.stage, console: console.tail }
  @record(edit log, if trial.is_fair { :failed(verdict) } else { :inconclusive(verdict) })
  if trial.is_fair { @blame(trial, edit console, edit failures) }
}

fn Recovery.blame(edit self, trial: Trial, edit console: SerialConsole, edit failures: Failures) {
  failures.add(trial.stage, trial.remedy)
  @ruled_out.push_unique(trial.remedy)
  @rule_out_false_alarm()
  if trial.remedy is :prod { console.rule_out_idling() }
}
