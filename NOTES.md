# Notes

## Open questions
SPEC.md leaves these open. Each has the answer that the program gives today.

- **What if the agent falls silent after a board has come up, but before it has stayed up?** The
  board may have died unseen, so it has to show life again and then stay up for the whole time. One
  that doesn't print its prompt gets a keystroke, which uses an attempt. So a healthy board that had
  none left waits for a person. The same goes for a board that a neighbor's cut reaches. The other
  answer would let a patchy agent have a dead board reset for ever.
- **Is a reinstall still sent after a silence?** Yes, until it expires, unless the board has shown
  its prompt. So an agent that missed the first reply may wipe a board that came up unseen. Holding
  it back would cost an attempt, and up to 32 minutes, whenever the board is still down.
- **What if a running board prints a boot message, such as `Linux version`?** It's taken to be
  booting. Unless it's protected or shows a prompt, it's reset in the end, even while it prints.
  Letting output count would hide a hung board that keeps printing errors.
- **What if an engineer protects a board just after a power cut was ordered?** An instruction can't
  be called back, so the protection is refused until the agent reports or the instruction lapses.
  The service has to trust agents not to act on an instruction after its `expires_at`.
- **What if the next remedy is a power cut, and a neighbor is protected?** The board waits. It isn't
  reinstalled instead, since that would wipe a board which a power cut might have saved.
- **Is "recent text" new text, or a window that overlaps the last one?** It's only what is new. An
  agent that kept sending an old login prompt would make a hung board look alive.
- **Is a quiet board at its login prompt hung?** Only if it ignores a keystroke.
- **When does a board get its attempts back?** When it has come up and stayed up, or when an
  engineer resumes it. Once it waits for a person it goes on waiting, even if it comes up by itself.
- **Does an instruction count as an attempt if the agent never reports on it?** Yes, since it may have
  been carried out. It isn't blamed, and the ladder climbs no higher for it. So a failing agent can
  leave a board waiting for a person, and the history then shows `lapsed` or `unable`.
- **Can a board have two supplies?** No. It has at most one, which may be plugged into another.

## Rules that must always hold
1. Power is never cut to a strip or hub that feeds a protected board, directly or through others.
   A cut counts from when it's ordered until its agent answers or it lapses.
2. A protected board is left alone: no keystroke, reset or reinstall either.
3. A silent console agent is never mistaken for a hung board.
4. A board gets a limited number of attempts, and then waits for a person. Time in which nobody was
   watching never earns them back.
5. The gentlest remedy that may help comes first, and one that keeps failing is skipped.
6. Every instruction is in its recovery's history, and history is never rewritten: neither an
   event, nor a recovery's board, start or outcome.
7. After three recoveries in a row, a board is never reset, cut or reinstalled on its own account
   until it has shown life or an engineer has resumed it.
8. Time passing, a silent agent, a restart or a change of setup never lowers that count.
9. A healthy, quiet board that answers its first keystroke never waits for a person because of that
   count.

## Other rules
- A board's stage is that of the last known message in its text. Matching is exact. Of two that end
  together, an added one beats a built-in one, and then the later name wins.
- A board at `ready` or `unknown` is prodded after `idle_seconds` with no output but whitespace. If
  it answers, the recovery ends as a `false_alarm`. Otherwise its stage becomes `unresponsive`.
- A recovery is no false alarm if it began at any other stage, or if a known message of one comes
  while it's open, even in the same report as the prompt. After such a message, the board has to
  come up and stay up as after a reset, and the outcome is then `recovered`.
- At any other stage a board has `boot_seconds` to reach `ready`, whatever it prints. It has that
  long again after each remedy.
- After a gap of over two minutes between reports, a report with no text, a change of agent or a
  resume, the stage is `unknown` until a known message comes, and the board gets its time again.
- After a reset, a cut or a reinstall, only a `ready` message shows that the board is up. It has
  recovered once it's been watched for ten minutes without a break, or `idle_seconds` if that's
  less, and hasn't gone down, even for part of a report. Time with an instruction out doesn't count.
  After a break or a neighbor's cut, it needs that message again, or to answer a new keystroke.
  That keystroke comes after `boot_seconds`, whatever else it's printing.
- A board that's quiet at its prompt counts as up. Each recovery that ends as `recovered` adds one
  to `recoveries_in_a_row`. Only a false alarm, a resume or a sign of life sets that back to 0.
- A sign of life is a report that arrives while the board has no open recovery and is at `ready` or
  `unknown`, as it is after any break. It has text other than whitespace, and no known message of
  any other stage.
- At 3 or more in a row, a board at `ready` or `unknown` still gets its keystroke. Where it would be
  given any other instruction, even a keystroke at another stage, or be held for one, it waits for a
  person, with the event `keeps_hanging`. `out_of_remedies` and `out_of_attempts` come before that.
- A remedy that fails, or that the agent can't do, isn't tried again in that recovery. After three
  failures in a row on one board at one stage, it's skipped there until an engineer clears the
  failures. Neither applies to the keystroke for a board that may be idle.
- A `crashed` board isn't prodded, and one with a `bad_image` is neither prodded nor cut. A board
  with no supply isn't cut. A board with no remedy left waits for a person.
- Only a board's own supply is cut, never one above it. The cut also waits while a board that it
  would reach has an instruction out, or is being watched for a remedy's effect. Afterward those
  boards get their time again.
- An instruction expires after 2 minutes, or 30 for a reinstall, and lapses 2 minutes later. Until
  it's answered or lapses, its board can't be protected, moved, resumed or removed. It's no longer
  sent once the board has come up. A result for any other id is ignored.
- A check-in ignores `idempotency-key`, so that a stored reply can't hand out an old power cut.
- A protection lasts until it's released, which any engineer may do. Engineers share everything.
- History is kept for ever, even for a board that's been removed.
- A name is 1 to 64 of `a-z`, `0-9`, `-` and `_`. There may be 16 supplies in a chain, 50 protections
  on a board, 100 attempts, and 200 added messages of 200 bytes. An engineer's reason or note has 1
  to 1,000 bytes, and a board's times are at most a week. The last 1,000 bytes of its text are kept.
