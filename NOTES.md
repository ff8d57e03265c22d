# Notes

## Rules that must always hold
src/state_rules.stet refers to these by their numbers.

1. **Wiring.** No supply feeds itself, and no chain has more than 16. After a move, the service goes
   by the new wiring alone, for all that's below the supply. A move that's refused changes nothing.
2. **Protections.** A protected board gets no keystroke, reset or reinstall, and power is never cut
   to a supply that feeds it, directly or through others. A cut counts from when it's ordered until
   its agent answers or it lapses.
3. **What a kind forbids.** No board has an instruction that its kind forbids. Power is never cut to
   a supply that feeds a board whose kind forbids cuts, directly or through others, watched or not.
4. **The watch.** A silent console agent is never mistaken for a hung board.
5. **Attempts.** A board gets a limited number, and then waits for a person. Time in which nobody
   was watching never earns them back.
6. **Recoveries in a row.** After three, a board is never reset, cut or reinstalled on its own
   account until it has shown life or an engineer has resumed it. Time passing, a silent agent, a
   restart or a change of setup never lowers that count. A keystroke that had no fair try never adds
   to a healthy board's, and a healthy, quiet board that answers its first keystroke never waits for
   a person because of it.
7. **The ladder.** The gentlest remedy that may help comes first, and one that keeps failing, or
   that the board's kind forbids, is skipped.
8. **History.** Every instruction is in its recovery's history, and history is never rewritten:
   neither an event, nor a recovery's board, start or outcome.
9. **A kind's text.** A kind's messages and heartbeats never change how text is read for a board
   that isn't of that kind. A board with heartbeats can't put off its recovery by printing text with
   no heartbeat or known message.
10. **Reboots.** Rebooting never gets a board reset if each boot reaches its prompt in time without
    crashing, wherever its reports are split.
11. **Repeats.** A repeated report changes nothing that's saved.

## Other rules

### Reading reports
- Only its `report_id` makes a report a repeat, whatever its text and result. A report with no id,
  or a null one, makes the board forget its last. A restart, a resume or a new agent doesn't.
- A check-in ignores `idempotency-key`, so that a stored reply can't hand out an old power cut.
- Matching is exact. Of two messages that end at the same place, a kind's beats an added one, which
  beats a built-in one. Then the later in the kind's list wins, or the later name. Old text isn't
  matched again after a change of kind, though a message or a heartbeat may begin in it.
- A heartbeat is matched like a message, even across reports. It sets no stage, and counts as output
  even if the report that finishes it has only whitespace. Text that counts as whitespace for want
  of one still shows in `console`, and keeps the board watched.

### A board's time
- A board at `ready` or `unknown` is quiet if it prints nothing but whitespace. If it ignores a
  keystroke that was confirmed and watched, its stage becomes `unresponsive`.
- At any other stage it has `boot_seconds` to reach `ready`, whatever it prints, and it has that
  long again after each remedy.
- A `ready` message gives a board its time again, in a recovery or not, unless a `crashed` or
  `bad_image` message follows it in that report. If its next boot begins in that report, that's all
  that it does: the board hasn't come up, and any remedy is still being watched.
- A change of agent or a resume counts as a break in the watch.

### How a recovery ends
- It's a `false_alarm` if it began at `ready` or `unknown`, and the board has since printed no
  message of another stage, even in the same report as its prompt, and ignored no keystroke that was
  confirmed and watched. It ends at the first report after which the board is up with no instruction
  out, however many keystrokes that took. In any other recovery the board has to stay up, even if
  all that it got was a keystroke.
- After a reset, a cut or a reinstall, only a `ready` message shows that the board is up. It stays
  up while it's watched and doesn't go down, even for part of a report. It may be quiet, but time
  with an instruction out doesn't count. After a break or a neighbor's cut, it needs that message
  again, or to answer a new keystroke. That comes after `boot_seconds`, whatever else it's printing,
  and uses an attempt, so a healthy board with none left waits for a person.
- A board gets its attempts back when its recovery ends. Once it waits for a person it goes on
  waiting, even if it comes up by itself. A resume gets a 409 when no recovery is open, and then
  leaves `recoveries_in_a_row` alone.
- Each recovery that ends as `recovered` adds one to that count, and only a false alarm, a resume or
  a sign of life sets it to 0. A *sign of life* is a report that arrives while the board has no open
  recovery and is at `ready` or `unknown`. It has output other than whitespace, so a space that
  finishes a prompt won't do, and no message of any other stage. At 3 or more, a board at `ready` or
  `unknown` still gets its keystroke. Where it would get any other instruction, even a keystroke at
  another stage, or be held for one, it waits for a person.
- The reason given for calling a person is the first that applies of `out_of_remedies`,
  `out_of_attempts`, `keeps_hanging` and `cut_forbidden`.

### Remedies
- A `crashed` board isn't prodded, one with a `bad_image` is neither prodded nor cut, and one with
  no supply isn't cut. Skipping what a kind forbids uses no attempt, and counts no failure.
- A remedy that fails, or that the agent can't do, isn't tried again in that recovery. After three
  failures in a row on one board at one stage, it's skipped there until an engineer clears the
  failures. Neither applies to a keystroke at `ready` or `unknown`.
- If a confirmed remedy brings a board up, and the recovery ends as `recovered` with no later
  instruction but keystrokes at `ready` or `unknown`, its failures are cleared at the stage that it
  was given for. That holds even if it was blamed in between, and the board came back by itself
  while its cut was held. It earns nothing if a protection, a release, a break or a neighbor's cut
  came before the board was up, or if that cut was reported in the same check-in.
- An instruction expires after 2 minutes, or 30 for a reinstall. It's sent until then, unless the
  board has come up. A silence doesn't stop it, so an agent that missed the first reply may
  reinstall a board that came up unseen. A result for any other id is ignored.
- An instruction uses its attempt even if its agent can't do it or never reports on it. One that
  lapses isn't blamed, and the ladder climbs no higher for it. So a failing agent can leave a
  healthy board waiting for a person, and the history then shows `lapsed` or `unable`.

### Power cuts
- Only a board's own supply is cut, never one above it. The other boards that it reaches get their
  time again when it's confirmed or lapses, going by the wiring at that time.
- A cut is held while a board that it would reach is protected, has an instruction out, or is being
  watched for a remedy's effect. So a neighbor that keeps rebooting after a remedy holds it until a
  report ends at that neighbor's prompt, or a boot is late. The board isn't reinstalled instead.
- If it would reach a board whose kind forbids cuts, there's no hold and no reinstall. The event
  `cut_forbidden` names the first such board by name.

### Engineers' changes
- An instruction can't be called back. Until it's answered or lapses, even if it's no longer sent,
  these get 409 `remedy_under_way` and change nothing: protecting, resuming or removing its board,
  changing that board's agent or wiring, and forbidding its remedy. If it's a cut, so does any
  change that would leave a board in its reach protected or forbidding cuts.
- A move is refused for the first of these that applies: an unknown supply in the path (404), no
  `fed_by` (400), `unknown_supply`, `loop`, `chain_too_long` and `remedy_under_way`. Sending the
  `fed_by` that it already has gets a 200 even then. Any other field, such as `name`, gets a 400.
- New wiring or a new kind applies from a board's next report, also to a held cut, and changes
  nothing else about the board.
- A protection lasts until it's released, which any engineer may do.
- History is kept for ever, even for a board that's been removed.

### Sizes
- A name is 1 to 64 of `a-z`, `0-9`, `-` and `_`. A kind's comes from the path, and gets a 400 in
  the body. An engineer's reason or note has 1 to 1,000 bytes.
- There may be 100 kinds, 200 added messages, and 50 protections on a board. A message or a
  heartbeat has up to 200 bytes, and isn't blank.
- A board may have up to 100 attempts, and times of up to a week. The last 1,000 bytes of its text
  are kept.
