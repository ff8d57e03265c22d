// One test board, and the decisions about it. Its fields can only be changed here.
part board_spec, board_lemmas

import json { Json }
import server/store
import ./boot { Stage }
import ./console { SerialConsole }
import ./events { Ending, Entry, Instruction, Neighbor }
import ./kind { Forbidden }
import ./ladder { Failures, Remedy }
import ./recovery { Recovery }
import ./reports { Result }
import ./vocabulary { Vocabulary }

// A board that goes down again sooner than this is still in the same recovery, so that one which
// keeps crashing runs out of attempts.
const settling_time = 10m

// A board that freezes at its prompt looks as if it has stayed up, and gets its attempts back. So
// its recoveries are limited too.
const max_recoveries_in_a_row = 3

pub type Seconds = Int where 1 <= it <= 604_800
pub type AttemptLimit = Int where 1 <= it <= 100

// What an engineer says about a board.
pub data Setup {
  agent: Text,
  feeds: List<Text>,  // Its own supply first, and then each one that its power comes through.
  max_attempts: AttemptLimit,
  boot_seconds: Seconds,  // How long it may take to boot, or to respond to a remedy.
  idle_seconds: Seconds,  // How long it may be quiet once it's up.
  kind: Text? = none,
  forbids: Forbidden = [],  // A copy of what its kind forbids, so that an index can use it.
}

// Each experiment has its own, so that ending one doesn't expose another.
pub data Protection is Json { id: Text, by: Text, since: Moment, reason: Text }

// What the rest of the bench means for a board's power.
pub type Power = free | needed_by(Neighbor) | forbidden_by(Neighbor) | being_cut

pub type Board {
  pub readonly setup: Setup,
  pub readonly console: SerialConsole = SerialConsole(),
  pub readonly protections: List<Protection> = [],
  pub readonly failures: Failures = Failures {},
  pub readonly recovery: Recovery? = none,
  // How often it has recovered since it last showed life, had a false alarm or was resumed.
  pub readonly recoveries_in_a_row: Int = 0,
  pub readonly last_report_id: Text? = none,  // Of the last report that was taken, if it had one.
}
  // A protected board is left alone.
  claim @protections.is_empty() or @recovery?.phase is not some(:instructed(_))

  // A protection stays until it's released.
  claim every method except [release] { (old @protections).is_prefix_of(@protections) }

  // Each new instruction uses up an attempt, and none is given past the limit.
  claim every method {
    if @instruction() is not none and @instruction() != (old self).instruction() {
      @attempts() == (old self).attempts() + 1
        and @attempts() <= @setup.max_attempts
        and not (old self).needs_person()
    }
  }

  // Attempts come back only when the recovery ends.
  claim every method { @attempts() >= (old self).attempts() or @recovery is none }

  // Only a report or a person changes its count of recoveries.
  claim every method except [hear, step_in, end_recovery] {
    @recoveries_in_a_row == old @recoveries_in_a_row
  }

  // Nothing but the next report makes it forget the last.
  claim every method except [remember_report] { @last_report_id == old @last_report_id }

  // A recovery that can't be a false alarm never becomes one.
  claim every method {
    (old @recovery)?.may_be_false_alarm != false or @recovery?.may_be_false_alarm != true
  }

  // Only a report or an ignored keystroke rules a false alarm out.
  claim every method except [hear, escalate] {
    @recovery is none or @recovery?.may_be_false_alarm == (old @recovery)?.may_be_false_alarm
  }

  // Only a report can show that the board is up, that a remedy was carried out, or that time has
  // passed.
  claim every method except [hear] {
    (@up_since() is none or @up_since() == (old self).up_since())
      and (fairly_tried(self) is none or fairly_tried(self) == fairly_tried(old self))
      and (@console.waited == 0s or @console.waited == old @console.waited)
  }

  // A trial that's been spoiled stays spoiled.
  claim every method except [escalate] { has_fair_trial(old self) or not has_fair_trial(self) }

  // Nothing but a report or an ignored keystroke gives it a stage.
  claim every method except [hear, escalate] {
    @console.stage is :unknown or @console.stage == old @console.stage
  }

pub Board is store.Row

pub fn Board.new(take setup: Setup) -> Board { Board { setup } }

pub fn Board.is_protected(self) -> Bool { not @protections.is_empty() }

pub fn Board.needs_person(self) -> Bool { @recovery?.phase is some(:needs_person) }

pub fn Board.attempts(self) -> Int { @recovery?.attempts else 0 }

pub fn Board.up_since(self) -> Moment? { @recovery?.up_since }

// The remedy that it was last given, until that's been judged.
pub fn Board.on_trial(self) -> Remedy? { @recovery?.trial?.remedy }

// The instruction that its agent may be carrying out.
pub fn Board.instruction(self) -> Instruction? { (try @recovery).instruction() }

// The supply that its agent may be switching off.
pub fn Board.cutting(self) -> Text? { (try @instruction()).supply }

// An instruction is sent until it's answered, in case a reply was lost, unless it's of no more use.
pub fn Board.instruction_to_send(self, now: Moment) -> Instruction? {
  claim if result is some(sent) { @instruction() == sent and now < sent.expires_at }

  instruction = try @instruction()
  if now < instruction.expires_at and @recovery?.has_come_up == false { instruction } else { none }
}

// Whether losing power now would ruin an experiment or a remedy, such as a reinstall.
pub fn Board.needs_power(self, now: Moment) -> Bool {
  @is_protected() or @instruction() is not none or (@awaits_verdict() and @console.is_watched(now))
}

// Like `needs_power`, for an index, which can't depend on the time.
pub fn Board.may_need_power(self) -> Bool {
  @is_protected() or @instruction() is not none or @awaits_verdict()
}

fn Board.awaits_verdict(self) -> Bool { @recovery?.awaits_verdict() == true }

// Whether its agent is sending its last report again, as after a lost reply.
pub fn Board.is_repeat(self, report_id: Text?) -> Bool {
  report_id is not none and report_id == @last_report_id
}

pub fn Board.remember_report(edit self, take report_id: Text?) { @last_report_id = report_id }

// Takes an agent's report. `text` is none if the agent can't read the port. Its claims are spelled
// out in board_spec.stet.
pub fn Board.hear(
  edit self,
  vocabulary: Vocabulary,
  text: Text?,
  sent: Result?,
  now: Moment,
  edit log: List<Entry>,
) {
  claim ends_only_answered_instruction(old self, self, sent)
  claim keeps_watch(old self, self, vocabulary, text, now)
  claim times_boot(old self, self, vocabulary, text, sent, now)
  claim judges_remedy_fairly(old self, self, text, sent, now)
  claim tracks_uptime(old self, self, vocabulary, text, now)
  claim ends_recovery_when_due(old self, self, vocabulary, text, now)
  claim keeps_count(old self, self, vocabulary, text, now)

  // No report ends its wait for a person.
  claim if (old self).needs_person() { @needs_person() }

  is_awaited = @recovery is not none and @up_since() is none
  heard = @console.hear(vocabulary, text, now, is_awaited)
  edit recovery = @recovery else {
    if heard.shows_life { @recoveries_in_a_row = 0 }
    return
  }

  recovery.take_report(edit @console, heard, sent, now, edit log)
  time_to_settle = min(settling_time, Duration.from_seconds(@setup.idle_seconds))
  outcome = recovery.outcome(now, time_to_settle) else return
  recovery.give_credit(outcome, edit @failures)
  @end_recovery(Ending { outcome }, edit log)
}

// Whether the board has had its time, and it's for the service to do something.
pub fn Board.is_overdue(self, now: Moment) -> Bool {
  spec is_left_alone =
    @is_protected() or @needs_person() or @instruction() is not none or @up_since() is not none
  spec seconds = if @recovery is none and @console.stage is :ready | :unknown {
    @setup.idle_seconds
  } else {
    @setup.boot_seconds
  }

  claim result
    == (is_listened_to(self, now)
      and not is_left_alone
      and @console.waited >= Duration.from_seconds(seconds))

  if @is_protected() or not @console.is_watched(now) { return false }
  if @recovery is some(recovery) and (recovery.up_since is not none or not recovery.is_our_move()) {
    return false
  }

  may_be_idle = @recovery is none and @console.stage.may_be_idle
  @console.waited
    >= Duration.from_seconds(if may_be_idle { @setup.idle_seconds } else { @setup.boot_seconds })
}

// Takes the next step up the ladder, if one is due. `new_id` is for a recovery that this begins.
pub fn Board.escalate(edit self, power: Power, new_id: Str, now: Moment, edit log: List<Entry>) {
  // A board that's overdue is never just left, unless its power is being cut already.
  claim if (old self).is_overdue(now) and power is :free | :forbidden_by(_) {
    @instruction() is not none or @needs_person()
  }

  // It's given nothing that its kind forbids, and no cut unless the power is free.
  claim if @instruction() is some(given) and (old self).instruction() is none {
    not @setup.forbids.has(given.remedy) and (given.remedy is not :cut_power or power is :free)
  }

  // A board that may only be idle is held to be hung only when it has ignored a keystroke.
  claim @console.stage == old @console.stage
    or (@console.stage is :unresponsive and fairly_tried(old self) == :prod)

  // A remedy that had a fair trial is ruled out, and blamed at the stage that it was given for. No
  // other is.
  spec is_due = (old self).is_overdue(now) and power is not :being_cut
  spec failed = if is_due { fairly_tried(old self) } else { none }
  claim every remedy: Remedy {
    is_ruled_out(self, remedy) == (is_ruled_out(old self, remedy) or failed == remedy)
  }

  claim every stage: Stage, remedy: Remedy {
    spec count = (old @failures).count(stage, remedy)
    spec is_blamed = failed == remedy and (old @recovery)?.trial?.stage == stage
    @failures.count(stage, remedy)
      == if is_blamed { min(count + 1, Int.max_value()) } else { count }
  }

  // A recovery that begins where the board may be idle can be a false alarm until a remedy fails.
  spec was_idle = (old @recovery)?.may_be_false_alarm else (old @console).stage.may_be_idle
  claim @recovery is none or @recovery?.may_be_false_alarm == (was_idle and failed is none)

  if not @is_overdue(now) or power is :being_cut { return }

  var recovery = @recovery else Recovery(new_id, @console, edit log)
  recovery.end_trial(edit @console, edit @failures, edit log)

  stage = @console.stage
  supply: Text? = @setup.feeds.first()
  next =
    ladder.next_remedy(stage, supply is not none, recovery.ruled_out, @failures, @setup.forbids)
  match next {
    none => recovery.give_up(:out_of_remedies, edit log)
    some(_) if recovery.attempts >= @setup.max_attempts =>
      recovery.give_up(:out_of_attempts, edit log)
    some(_) if @recoveries_in_a_row >= max_recoveries_in_a_row and not stage.may_be_idle =>
      recovery.give_up(:keeps_hanging, edit log)
    some(:cut_power) if power is :forbidden_by(neighbor) =>
      recovery.give_up(:cut_forbidden(neighbor), edit log)
    some(:cut_power) if power is :needed_by(neighbor) => recovery.hold(neighbor, edit log)
    some(:cut_power) => recovery.instruct(:cut_power, stage, supply, now, edit log)
    some(remedy) => recovery.instruct(remedy, stage, none, now, edit log)
  }

  @recovery = recovery
}

// Gives up waiting for the agent's word on the instruction that's out.
pub fn Board.lapse(edit self, edit log: List<Entry>) {
  if edit @recovery is some(recovery) { recovery.lapse(edit log) }
  @console.restart_clock()
}

pub fn Board.share_cut(edit self, neighbor: Neighbor, now: Moment, edit log: List<Entry>) {
  @lose_power(now)
  if @recovery is some(recovery) { recovery.record(edit log, :neighbor_cut(neighbor)) }
}

pub fn Board.set_up(edit self, take setup: Setup) {
  // Unless it has a new agent, nothing else about the board changes.
  claim if setup.agent == old @setup.agent { identical(self, with_setup(old self, setup)) }

  if setup.agent != @setup.agent { @lose_track() }
  @setup = setup
}

pub fn Board.protect(edit self, take protection: Protection) {
  proved require @instruction() is none
  claim @protections == old @protections + [protection]

  @protections.push(protection)
  @disturb()
}

pub fn Board.release(edit self, id: Str) {
  claim @protections == (old @protections).filter(protection => protection.id != id)

  @protections.retain(protection => protection.id != id)
  @disturb()
}

// A person ends the recovery, and may have done anything to the board.
pub fn Board.step_in(edit self, take ending: Ending, edit log: List<Entry>) {
  @end_recovery(ending, edit log)
  @lose_track()
}

pub fn Board.forget_failures(edit self) { @failures = Failures {} }

fn Board.end_recovery(edit self, take ending: Ending, edit log: List<Entry>) {
  recovery = @recovery else return
  @recoveries_in_a_row = if ending.outcome is :recovered { @recoveries_in_a_row + 1 } else { 0 }
  recovery.record(edit log, :ended(ending))
  @recovery = none
}

fn Board.lose_track(edit self) {
  @console.lose_track()
  if edit @recovery is some(recovery) { recovery.lose_track() }
}

fn Board.lose_power(edit self, now: Moment) {
  @console.restart_clock()
  if edit @recovery is some(recovery) { recovery.lose_power(now) }
}

// Something other than its own remedy may explain what the board does next, so it gets its time
// again.
fn Board.disturb(edit self) {
  @console.restart_clock()
  if edit @recovery is some(recovery) { recovery.spoil_trial() }
}
