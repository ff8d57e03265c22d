// One test board. Its fields can only be changed here.
import json { Json }
import server/store
import ./boot { Message }
import ./console { SerialConsole }

pub type Seconds = Int where 1 <= it <= 604_800
pub type AttemptLimit = Int where 1 <= it <= 100

// What an engineer says about a board.
pub data Setup {
  agent: Text,
  feeds: List<Text>,  // Its own supply first, and then each one that its power comes through.
  max_attempts: AttemptLimit,
  boot_seconds: Seconds,  // How long it may take to boot, or to respond to a remedy.
  idle_seconds: Seconds,  // How long it may be quiet once it's up.
}

// Each experiment has its own, so that ending one doesn't expose another.
pub data Protection is Json { id: Text, by: Text, since: Moment, reason: Text }

pub type Board {
  pub readonly setup: Setup,
  pub readonly console: SerialConsole = SerialConsole(),
  pub readonly protections: List<Protection> = [],
}

pub Board is store.Row

pub fn Board.new(take setup: Setup) -> Board { Board { setup } }

pub fn Board.set_up(edit self, take setup: Setup) {
  if setup.agent != @setup.agent { @console.lose_track() }
  @setup = setup
}

// Takes an agent's report. `text` is none if the agent can't read the port.
pub fn Board.hear(edit self, messages: [Message], text: Text?, now: Moment) {
  printed = text else return @console.lose_track()
  _ = @console.hear(messages, printed, now)
}

pub fn Board.is_protected(self) -> Bool { not @protections.is_empty() }

pub fn Board.protect(edit self, take protection: Protection) { @protections.push(protection) }

pub fn Board.release(edit self, id: Str) {
  @protections.retain(protection => protection.id != id)
  @console.restart_clock()  // The experiment may have kept it quiet.
}
