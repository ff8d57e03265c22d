# Notes

## Open questions
SPEC.md leaves these open. Each has the answer that the program gives today.

- **What if an engineer protects a board just after a power cut was ordered?** An instruction can't
  be called back, so the protection is refused until the agent reports or the instruction lapses.
  The service has to trust agents not to act on an instruction after its `expires_at`.
- **What if the next remedy is a power cut, and a neighbor is protected?** The board waits. It isn't
  reinstalled instead, since that would wipe a board which a power cut might have saved.
- **Is "recent text" new text, or a window that overlaps the last one?** It's only what is new. An
  agent that kept sending an old login prompt would make a hung board look alive.
- **Is a quiet board at its login prompt hung?** Only if it ignores a keystroke.
- **When does a board get its attempts back?** When it has come up and stayed up, or when an
  engineer resumes it. Once it waits for a person it goes on waiting, even if it comes up by itself.
- **Can a board have two supplies?** No. It has at most one, which may be plugged into another.

## Rules that must always hold
1. Power is never cut to a strip or hub that feeds a protected board, directly or through others.
2. A protected board is left alone: no keystroke, reset or reinstall either.
3. A silent console agent is never mistaken for a hung board.
4. A board gets a limited number of attempts, and then waits for a person.
5. The gentlest remedy that may help comes first, and one that keeps failing is skipped.
6. Every instruction is in its recovery's history, and history is never rewritten.

## Other rules
