# Notes

## Rules that must always hold
1. Power is never cut to a strip or hub that feeds a protected board, directly or through others.
   A cut counts from when it's ordered until its agent answers or it lapses.
2. A protected board is left alone: no keystroke, reset or reinstall either.
3. A silent console agent is never mistaken for a hung board.
4. A board gets a limited number of attempts, and then waits for a person. Time in which nobody was
   watching never earns them back.
5. The gentlest remedy that may help comes first, and one that keeps failing, or that the board's
   kind forbids, is skipped.
6. Every instruction is in its recovery's history, and history is never rewritten: neither an
   event, nor a recovery's board, start or outcome.
7. After three recoveries in a row, a board is never reset, cut or reinstalled on its own account
   until it has shown life or an engineer has resumed it.
8. Time passing, a silent agent, a restart or a change of setup never lowers that count.
9. A healthy, quiet board that answers its first keystroke never waits for a person because of that
   count.
10. No board ever has an instruction that its kind forbids, and power is never cut to a supply that
    feeds a board whose kind forbids cuts, directly or through others, watched or not.
11. One kind's messages and heartbeats never change how text is read for a board that isn't of that
    kind.
12. A board with heartbeats can't put off its recovery by printing text with no heartbeat or known
    message.
13. No supply ever feeds itself, and no chain has more than 16 supplies.
14. After a move, the service goes by the new wiring alone, for every supply and board below the one
    that moved.
15. A move that's refused, for whatever reason, changes nothing.
16. Rebooting never gets a board reset if each boot reaches its prompt in time without crashing,
    wherever its reports are split.
17. A keystroke that had no fair try never adds to a healthy board's `recoveries_in_a_row`.
18. A repeat changes nothing that's saved.

## Other rules
- Only its `report_id` makes a report a repeat, whatever its text and result. A null id is no id.
  A board remembers only its last report's, so a report with none makes it forget. It keeps the id
  through a restart, a resume and a change of agent.
- A board's stage is that of the last known message in its text. Matching is exact. Of two that end
  together, its kind's beats an added one, which beats a built-in one. Then the later in the kind's
  list wins, or the later name. That goes for every place in a report. With `shared_messages` false,
  a board knows only its kind's.
- If a board's kind has heartbeats, text in which neither a heartbeat nor a known message ends
  counts as whitespace in these rules. It still shows in `console`, and keeps the board watched. A
  heartbeat is matched like a message, even across reports. It sets no stage, and counts as ordinary
  output, and so as a sign of life, even if the report that finishes it has only whitespace. A space
  that finishes a prompt is no sign of life.
- A board at `ready` or `unknown` is prodded after `idle_seconds` with no output but whitespace.
  That recovery ends as a `false_alarm` at the first report after which the board is up with no
  instruction out, however many keystrokes that took. If it ignores one that was confirmed and
  watched, its stage becomes `unresponsive`.
- A recovery is no false alarm if it began at a stage other than those two, if the board has ignored
  such a keystroke, or if a known message of another stage comes while it's open, even in the same
  report as the prompt. The board then has to come up and stay up as after a reset, and the outcome
  is `recovered`.
- A recovery that begins at a crash is no false alarm even if the board answers its only keystroke,
  as when its cut is held and it comes up during a break in the watch. It has to stay up, and is
  then `recovered`.
- At those other stages a board has `boot_seconds` to reach `ready`, whatever it prints. It has
  that long again after each remedy. So a running board that prints a boot message, such as
  `Linux version`, is taken to be booting, and is reset in the end unless it's protected or shows a
  prompt.
- A `ready` message gives a board its time again, in a recovery or not, unless a `crashed` or
  `bad_image` message follows it in that report. If its next boot begins in that report, that's all
  that it does: the board hasn't come up, and any remedy is still being watched.
- After a gap of over two minutes between reports, a report with no text, a change of agent or a
  resume, the stage is `unknown` until a known message comes, and the board gets its time again.
- After a reset, a cut or a reinstall, only a `ready` message shows that the board is up. It has
  recovered once it's been watched for ten minutes without a break, or `idle_seconds` if that's
  less, and hasn't gone down, even for part of a report. Time with an instruction out doesn't count.
  After a break or a neighbor's cut, it needs that message again, or to answer a new keystroke.
  That keystroke comes after `boot_seconds`, whatever else it's printing. It uses an attempt, so a
  healthy board with none left waits for a person.
- A board gets its attempts back when it has come up and stayed up, at a false alarm, or when an
  engineer resumes it. Once it waits for a person it goes on waiting, even if it comes up by itself.
- An instruction counts as an attempt even if its agent can't do it or never reports on it. One that
  lapses isn't blamed, and the ladder climbs no higher for it. So a failing agent can leave a
  healthy board waiting for a person, and the history then shows `lapsed` or `unable`.
- A board that's quiet at its prompt counts as up. Each recovery that ends as `recovered` adds one
  to `recoveries_in_a_row`. Only a false alarm, a resume or a sign of life sets that back to 0.
- A resume gets a 409 when no recovery is open, and doesn't clear `recoveries_in_a_row`. So a board
  that's repaired between two recoveries keeps its count until it prints or answers a keystroke.
- A sign of life is a report that arrives while the board has no open recovery and is at `ready` or
  `unknown`, as it is after any break. It has text other than whitespace, and no known message of
  any other stage.
- At 3 or more in a row, a board at `ready` or `unknown` still gets its keystroke. Where it would be
  given any other instruction, even a keystroke at another stage, or be held for one, it waits for a
  person, with the event `keeps_hanging`. `out_of_remedies` and `out_of_attempts` come before that.
- A remedy that fails, or that the agent can't do, isn't tried again in that recovery. After three
  failures in a row on one board at one stage, it's skipped there until an engineer clears the
  failures. Neither applies to the keystroke for a board that may be idle.
- If a confirmed remedy brings a board up, and the recovery ends as `recovered` with no later
  instruction but keystrokes at `ready` or `unknown`, that remedy's failures are cleared at the
  stage that it was given for. A protection, a release, a break or a neighbor's cut before it came
  up leaves them alone, and a cut that's reported in the same check-in counts as before. They're
  cleared even if it was then blamed, and the board came back by itself while its cut was held.
- A `crashed` board isn't prodded, and one with a `bad_image` is neither prodded nor cut. A board
  with no supply isn't cut. A board with no remedy left waits for a person.
- A board has at most one supply, which may be plugged into another.
- A supply that's moved takes along all that it feeds. Each board keeps its own supply, kind, stage,
  clock, attempts, failures, count, protections and any wait for a person. The new wiring applies
  from its next report, also to a held cut. A move adds nothing to history.
- A move is refused for the first of these that applies: an unknown supply in the path (404), no
  `fed_by` (400), `unknown_supply`, `loop`, `chain_too_long` and `remedy_under_way`. The last is for
  an instruction of any board that the supply feeds, even one that's no longer sent. Sending the
  `fed_by` that it already has gets a 200 even then. Any other field, such as `name`, gets a 400.
- A supply that feeds a board that's protected, or whose kind forbids cuts, can't be moved into the
  reach of a cut that's out. It gets 409 `remedy_under_way` until that cut is answered or lapses, as
  such a board would if it were moved alone.
- A cut that's out goes by the wiring at the time of its answer or lapse. So boards that are moved
  away from it before then keep their time and can be protected at once, and those that are moved
  into its reach get their time again afterward.
- Only a board's own supply is cut, never one above it. The cut waits while a board that it would
  reach is protected, has an instruction out, or is being watched for a remedy's effect. The board
  isn't reinstalled instead. Afterward those boards get their time again. So a board that keeps
  rebooting after a remedy holds up the cut until a report ends at its prompt, or a boot is late.
- Skipping a remedy that the board's own kind forbids uses no attempt, and counts no failure.
- If a board's next remedy is a cut that would reach a board whose kind forbids cuts, it's neither
  held nor reinstalled. It waits for a person, with the event `cut_forbidden`, whose `board` is the
  first such board by name. The other three reasons for calling a person come before that.
- A `PUT` of a kind or a board gets 409 `remedy_under_way`, and changes nothing, if it would leave
  an instruction forbidden that's neither answered nor lapsed, even one that's no longer sent.
- Any other change to a kind, or of a board's kind, applies from the next report, also to a held
  cut. Old text isn't matched again, though a message or a heartbeat may begin in it. The board
  keeps its stage, clock, attempts, failures, count and any wait for a person.
- An instruction expires after 2 minutes, or 30 for a reinstall, and lapses 2 minutes later. Until
  it's answered or lapses, its board can't be protected, moved, resumed or removed. It's no longer
  sent once the board has come up. A result for any other id is ignored.
- An instruction can't be called back, so a board that a cut would reach can't be protected until
  the agent reports or the cut lapses. Agents are trusted not to act after `expires_at`.
- A reinstall is still sent after a silence, until it expires, unless the board has shown its
  prompt. So an agent that missed the first reply may wipe a board that came up unseen.
- A check-in ignores `idempotency-key`, so that a stored reply can't hand out an old power cut.
- A protection lasts until it's released, which any engineer may do. Engineers share everything.
- History is kept for ever, even for a board that's been removed.
- A name is 1 to 64 of `a-z`, `0-9`, `-` and `_`. There may be 16 supplies in a chain, 50
  protections on a board, 100 attempts, and 200 added messages of 200 bytes. An engineer's reason or
  note has 1 to 1,000 bytes, and a board's times are at most a week. The last 1,000 bytes of its
  text are kept.
- There may be 100 kinds, each with 50 messages and 10 heartbeats, of 200 bytes and not blank. A
  kind that a board has can't be deleted. Its `name` comes from the path, and gets a 400 in the
  body.
