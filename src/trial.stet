// Whether a remedy worked. Only this module decides that, from what the recovery tells it.
import server/store
import ./boot { Stage }
import ./events { Outcome }
import ./ladder { Remedy }

// One remedy, from when it's ordered until the board has had its time or the recovery ends.
pub type Trial {
  pub readonly remedy: Remedy,
  pub readonly stage: Stage,  // Where the board had stopped.
  // Whether only the remedy can explain what the board does next. Once that's lost, it can't be
  // blamed or begin to work, but it keeps the credit if it has worked already.
  pub readonly is_fair: Bool = true,
  // Whether the board has since printed a message of a stage at which it can't be idle.
  pub readonly has_gone_down: Bool = false,
  // Set if the board came up while the trial was fair. It's a time only to tell whether that was in
  // the present check-in, all of whose reports have the same `now`.
  pub readonly worked_at: Moment? = none,
}

pub Trial is store.Row

// What can happen during a trial, that bears on it.
pub type Turn =
  | goes_down
  | is_up(Moment)
  | is_disturbed  // By a break in the watch, a protection or a release.
  | shares_cut(Moment)
  | lapses

pub fn Trial.new(remedy: Remedy, stage: Stage) -> Trial { Trial { remedy, stage } }

pub fn Trial.note(edit self, turn: Turn) {
  match turn {
    :goes_down => @has_gone_down = true
    :is_up(now) => if @is_fair and @worked_at is none { @worked_at = now }
    :is_disturbed => @is_fair = false
    :shares_cut(now) => {
      @is_fair = false

      // If the board came up in the check-in that reports the cut, it may be the cut that worked.
      if @worked_at == now { @worked_at = none }
    }
    :lapses => {
      @is_fair = false
      @worked_at = none  // Its agent may never have carried it out.
    }
  }
}

pub fn Trial.has_worked(self) -> Bool { @worked_at is not none }

// Whether its remedy's failures are cleared, if the board is up and the recovery ends this way.
pub fn Trial.earns_credit(self, outcome: Outcome) -> Bool {
  @is_fair or (outcome is :recovered and @has_worked())
}

// Whether it's the keystroke that tells an idle board from a hung one.
pub fn Trial.is_idle_prod(self) -> Bool { @remedy is :prod and @stage.may_be_idle }
