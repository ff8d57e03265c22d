# Reviews

## 2027-01-08, after moving supplies (b4f344a)

Tried on the built server:
- About 8,000 random moves against a plain model, among cuts, protections, kinds and 178 kills.
- 200 races of a move with a cut, and 200 of two moves that would make a loop.
- Strangers, wrong roles, another agent's board, repeated keys, odd JSON, and split or tied messages.
- A cut that lapses in real time across a restart, data from the release before moves, data files
  cut short, and a second server on the same folder.
- 1 MiB check-ins against 200 near misses (under 0.2 s), and a move and a cut of 5,000 boards.

No bug was found in moves, and no cut reached a protected board by the wiring that was saved.

### Bugs, worst first

**1. A board that reaches its prompt in time is reset and reinstalled, if its next boot begins in
the same report.**
- Input: a board with `boot_seconds` 2 and no supply reports `"U-Boot 2024.01\n"`. Every half second
  it then reports `"Linux version 6\npi login: reboot\nU-Boot 2024.01\n"`, as a board in a reboot
  test would. Its agent confirms each instruction.
- Right answer: no recovery. NOTES.md gives a board `boot_seconds` to reach `ready`, and it does so
  on every boot. That's also what happens if each report is sent as two, split after `login: `.
- What happened: within 12 seconds it got `prod`, `reset` and `reinstall`, each was counted as a
  failure, and it was left as `needs_person` with `out_of_remedies`. So whether a working board is
  wiped depends on where its agent's check-ins fall.

**2. `console` can begin with text that the board didn't print there** (slight).
- Input: a report of `FAIL`, and then one of `😀` and 997 `x`, which is 1,001 bytes.
- Right answer: the 997 `x`, since NOTES.md keeps the last 1,000 bytes of the text.
- What happened: `AILxxx…`. Likewise `Z`, and then 400 `€`, gives `Z€€€…`.

### For the owner to decide
Each of these was seen, and follows from a rule or a gap that README.md or NOTES.md gives.

- **A protected board can lose power while its hub's move is being refused.** `hub` feeds the
  protected `cam`, and a board with an unanswered reset. Moving it to `west` gets 409, and `pi` is
  then given a cut of `west`. If the hub has already been replugged, as in the ticket, that reaches
  `cam`. A reinstall can keep up the 409 for 32 minutes. A cut of `west` that's already out also goes
  on being sent after the 409. Should engineers be told to get the 200 before they replug, or should
  the service spare both strips meanwhile?
- **A reused `idempotency-key` gives a false success for a move or a kind too.** Move `hub` to `west`
  with a key, move it back, and repeat the first request: 200 with `west`, but it stays on `east`.
  A kind's `forbids` is likewise shown and not saved. README.md says to rely on those replies, and
  warns of this only for protections, where it was seen too.
- **An installer's prompt can make a dead board `recovered`.** It prints `/ # ` while its reinstall is
  out, and nothing after the agent confirms it. The recovery ends as `recovered`, with no failure
  counted. It was reinstalled three times before `keeps_hanging`. Should a board have to show its
  prompt, or answer a keystroke, after the confirmation?
- **The known fault is as README.md gives it.** Sent in answer to a keystroke,
  `Kernel panic, no Kernel panic` ends as a `false_alarm`, which hides the crash and clears the
  count. `BUG: soft lockup, lockup` ends as `recovered`, which adds to it.
