# Reviews

## 2027-01-08, after moving supplies (b4f344a)

Tried on the built server:
- About 8,000 random moves against a plain model, among cuts, protections, kinds and 178 kills.
- 200 races of a move with a cut, and 200 of two moves that would make a loop.
- Strangers, wrong roles, another agent's board, repeated keys, odd JSON, and split or tied messages.
- A cut that lapses in real time across a restart, data from the release before moves, data files
  cut short, and a second server on the same folder.
- 1 MiB check-ins against 200 near misses (under 0.2 s), and a move and a cut of 5,000 boards.

No bug was found in moves, and no cut reached a protected board by the wiring that was saved.

### Bugs, worst first

**1. A board that reaches its prompt in time is reset and reinstalled, if its next boot begins in
the same report.**
- Input: a board with `boot_seconds` 2 and no supply reports `"U-Boot 2024.01\n"`. Every half second
  it then reports `"Linux version 6\npi login: reboot\nU-Boot 2024.01\n"`, as a board in a reboot
  test would. Its agent confirms each instruction.
- Right answer: no recovery. NOTES.md gives a board `boot_seconds` to reach `ready`, and it does so
  on every boot. That's also what happens if each report is sent as two, split after `login: `.
- What happened: within 12 seconds it got `prod`, `reset` and `reinstall`, each was counted as a
  failure, and it was left as `needs_person` with `out_of_remedies`. So whether a working board is
  wiped depends on where its agent's check-ins fall.

**2. `console` can begin with text that the board didn't print there** (slight).
- Input: a report of `FAIL`, and then one of `😀` and 997 `x`, which is 1,001 bytes.
- Right answer: the 997 `x`, since NOTES.md keeps the last 1,000 bytes of the text.
- What happened: `AILxxx…`. Likewise `Z`, and then 400 `€`, gives `Z€€€…`.

### For the owner to decide
Each of these was seen, and follows from a rule or a gap that README.md or NOTES.md gives.

- **A protected board can lose power while its hub's move is being refused.** `hub` feeds the
  protected `cam`, and a board with an unanswered reset. Moving it to `west` gets 409, and `pi` is
  then given a cut of `west`. If the hub has already been replugged, as in the ticket, that reaches
  `cam`. A reinstall can keep up the 409 for 32 minutes. A cut of `west` that's already out also goes
  on being sent after the 409. Should engineers be told to get the 200 before they replug, or should
  the service spare both strips meanwhile?
- **A reused `idempotency-key` gives a false success for a move or a kind too.** Move `hub` to `west`
  with a key, move it back, and repeat the first request: 200 with `west`, but it stays on `east`.
  A kind's `forbids` is likewise shown and not saved. README.md says to rely on those replies, and
  warns of this only for protections, where it was seen too.
- **An installer's prompt can make a dead board `recovered`.** It prints `/ # ` while its reinstall is
  out, and nothing after the agent confirms it. The recovery ends as `recovered`, with no failure
  counted. It was reinstalled three times before `keeps_hanging`. Should a board have to show its
  prompt, or answer a keystroke, after the confirmation?
- **The known fault is as README.md gives it.** Sent in answer to a keystroke,
  `Kernel panic, no Kernel panic` ends as a `false_alarm`, which hides the crash and clears the
  count. `BUG: soft lockup, lockup` ends as `recovered`, which adds to it.

## 2027-01-08, a second look: the ladder, lost replies and history (bc81314)

The code is as it was for the review above. Tried on the built server:
- One board over many recoveries, with protections, breaks in the watch and real four-minute
  silences falling inside them.
- Four agents and three engineers' clients at once: about 9,000 check-ins, with 30% of the replies
  dropped, and 45 kills. No instruction reached a protected board, went past the limit or was missing
  from the history.
- 500 cuts that lapse together, a check-in for 500 boards with 50 of the longest protections each
  (under 0.5 s), and 500 held cuts among 1,500 unwatched neighbors (0.25 s).
- Paging at several sizes, a recovery with 50,000 events, odd ids and cursors, and one
  `idempotency-key` on two boards and from two engineers.

Below, a board has `boot_seconds` 1, `idle_seconds` 2 and no supply, unless it says otherwise.

### Bugs, worst first

**1. A board is reinstalled without a reset, though its resets never failed twice in a row.**
- Input: a board prints `Kernel panic` six times, and each recovery ends before the next. The first,
  third and fifth time, its reset fails and a reinstall revives it. The second and fourth time, the
  reset works. It prints `login: `, an engineer then protects it to start an experiment, and it
  stays up. The protection is released once the recovery has ended.
- Right answer: a reset for the sixth. NOTES.md skips a remedy after three failures *in a row*, and
  the history shows two resets between them that were `carried_out`, `came_up` and `recovered`.
  Without the protections, it does get a reset.
- What happened: its first instruction was `reinstall`, and it showed `reset` with `in_a_row` 3 and
  `is_skipped`, which lasts until an engineer clears it. The same happens with no protection, if one
  report after the prompt leaves out `text`, and the next has the prompt again. At the default times,
  the window for either is the ten minutes after the prompt.

**2. Text that's sent again after a lost reply is taken as printed twice.** README.md tells agents
to send what's new "since the last check-in that was answered", and so to send it again. NOTES.md
says that text never overlaps, but an agent can't tell a lost reply from a lost request.
- Input A: a board prints `Kernel panic`, and its reset is confirmed. One report leaves out `text`,
  and the next has `""`. A second later, one has `x`. Its reply, which has a `prod`, is lost, and it's
  sent again. The board prints no more.
- Right answer: the `prod` again, and then a reset, as when the reply isn't lost.
- What happened: the `x` answered a keystroke that the agent never got. The history has `came_up`,
  and the instruction was no longer sent. In a like run that was left to lapse, the dead board ended
  as `recovered`.
- Input B: a crashed board's reset is confirmed with `"U-Boot 2024\nlogin: "`, and two seconds later
  it prints `ok 1`. Each of those check-ins is sent twice.
- Right answer: one `came_up`, and `recoveries_in_a_row` 1, as when each is sent once.
- What happened: the history has `came_up`, `went_down` and `came_up`, though it booted once, and the
  count is 0.

**3. A board is shown as `held` by a board that no longer exists** (slight).
- Input: `h1` and `h2` are on one strip, and both are `held` by the protected `cam`. `cam` is released
  and deleted. `h1` gets its cut, which is confirmed, and `h2` prints `U-Boot 2024`.
- Right answer: `h2` is `recovering`, with no `held_by`. It has had the cut, and is booting.
- What happened: it was `held`, with `held_by` `cam`.

### For the owner to decide
Each of these was seen, and looks deliberate or follows from a rule in NOTES.md.

- **A silent agent can get a healthy board marked `keeps_hanging`.** A quiet board is given a `prod`,
  its agent is away for four minutes, and the board answers the next one, which is the first that
  reaches it. That ends as `recovered`, and adds to its count. After three of those, its first real
  crash got no reset, and it waited for a person. `"done": false`, or a confirmation with no `text`,
  does the same. The code means a false alarm to have just one keystroke, but NOTES.md says "If it
  answers, the recovery ends as a `false_alarm`". Should a keystroke that never had a fair try count,
  given rule 3?
- **One break in the watch can make a board that's stuck in U-Boot `running` for good.** It prints
  `Bad Data CRC` and `=> `, and one report leaves out `text`. U-Boot then answers each keystroke with
  `=> `, so each recovery is a `false_alarm`, and nobody is called. If the break comes after a reset,
  that recovery ends as `recovered`. A crashed board whose line gives one NUL at each keystroke is
  also `running`. Should a board that was last seen down have to show a `ready` message?
- **A neighbor's cuts can hide a dead board.** Each restarts its clock, so it's never prodded if they
  come more often than its `idle_seconds`. With that at 6, it printed nothing through 11 cuts in 40
  seconds, and was still `running` at `ready`, with no recovery. Should a board that has lost power
  have just `boot_seconds` to show life?
- **A board can be cut while it's printing its heartbeat.** It missed one keystroke and then resumed
  its heartbeat in every report. Its reset was still sent, and the agent couldn't do it. It stayed
  `unresponsive` and `held`, and got its cut once its neighbor was released. Should a heartbeat end
  `unresponsive`, as a prompt does?
- **`login:` matches in error messages.** `login: error while loading shared libraries` puts a broken
  image at `ready`, as `iscsi_login: failed` does a board that has just printed `Kernel panic`. Should
  README.md warn of that?
