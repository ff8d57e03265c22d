# Test Bench Recovery Ladder

An HTTP service that guides console agents through reviving hung test boards. Agents check in with
each board's serial text, and the service finds where a board stopped and tells them to `prod`,
`reset`, `cut_power` or `reinstall`, in that order. Engineers protect experiments and read each
recovery's history. NOTES.md has the open questions and the finer rules.

## Running it

    stet build
    export ANN=$(openssl rand -hex 16) RACK=$(openssl rand -hex 16)
    ENGINEER_TOKENS=ann:$ANN AGENT_TOKENS=rack:$RACK tmp/main &

Each setting is a comma-separated list of `name:token`. It listens on `HOST` and `PORT`
(127.0.0.1:8080), and saves in the folder `DATA` (data). Once it's listening:

    engineer() { curl -s -H "Authorization: Bearer $ANN" 127.0.0.1:8080"$@"; }
    agent() { curl -s -H "Authorization: Bearer $RACK" 127.0.0.1:8080/check-ins --json "$1"; }

    engineer /supplies --json '{"name": "strip"}'
    engineer /boards/pi -X PUT --json '{"agent": "rack", "supply": "strip", "boot_seconds": 2}'
    agent '{"boards": [{"board": "pi", "text": "Kernel panic - not syncing"}]}'
    sleep 2
    agent '{"boards": [{"board": "pi", "text": ""}]}'    # The reply says to reset it.
    engineer '/recoveries?board=pi'

## For agents

Send `POST /check-ins` every 10 to 30 seconds, with up to 500 boards and 1 MiB:

    {"boards": [{"board": "pi", "report_id": "7f3a-41", "text": "U-Boot 2024.01",
                 "result": {"id": "…", "done": true}}]}

    {"instructions": [{"board": "pi", "id": "…", "remedy": "cut_power", "supply": "strip",
                       "expires_at": "2027-01-07T03:14:15Z"}],
     "unknown_boards": []}

- `text` is only what's **new** since the board's last report. Send `""` if the board printed
  nothing, and leave it out if you can't read the port.
- Give each report a new `report_id`, of 1 to 64 of `a-z`, `0-9`, `-` and `_`, even after you
  restart.
- **If a check-in isn't answered, send its reports again unchanged,** and keep any newer text or
  result for the next. One with the same `report_id` as the last that was taken for its board is a
  repeat. It changes nothing and doesn't keep the board watched, but its reply has the board's
  instruction. **With no `report_id`, text counts each time that it's sent.**
- An instruction is repeated until you send its `result`, so carry out each `id` once. Send
  `"done": false` if you couldn't, with a `note` if you like. An empty note is no note, and a longer
  one than 1,000 bytes is cut to the whole characters that fit. It all counts toward the 1 MiB.
- One malformed report gets the whole check-in a 400, so replace any noise that isn't UTF-8.
- **Finish by `expires_at`, or don't start.** Protection depends on that, so keep your clock set.
- `cut_power` means switching the whole `supply` off and on again.

## For engineers

| Route | What it does |
|-|-|
| `GET`, `POST /supplies` | Lists or adds strips and hubs: `name`, and `fed_by` if it's plugged into another |
| `PUT /supplies/:name` | Moves one, with all that it feeds: `fed_by` is what it's now plugged into, or null for the wall |
| `DELETE /supplies/:name` | Removes one that nothing is plugged into |
| `GET /kinds` | Lists kinds of board, by name |
| `PUT`, `GET`, `DELETE /kinds/:name` | Adds or replaces a kind (below), shows it, or removes one that no board has |
| `PUT /boards/:name` | Adds a board or replaces its setup: `agent`, `supply` (or null), `max_attempts` (6), `boot_seconds` (300), `idle_seconds` (1800) and `kind`, which null clears and leaving out keeps |
| `GET`, `DELETE /boards/:name` | Shows or removes a board |
| `GET /boards?status=&kind=` | Lists boards. A status is the first that applies of `needs_person`, `protected`, `unwatched`, `held`, `recovering`, `not_up` and `running` |
| `POST /boards/:name/protections` | Protects a board, for a `reason`. Start the experiment only after a 201 |
| `DELETE /boards/:name/protections/:id` | Releases that protection |
| `POST /boards/:name/resume` | Ends its recovery, restores its attempts and clears `recoveries_in_a_row`. Send `{}` or a `note` |
| `DELETE /boards/:name/failures` | Has it try the remedies that it had learned to skip |
| `GET /recoveries?board=&outcome=` | Newest first: `open`, `recovered`, `false_alarm`, `resumed` or `removed` |
| `GET /recoveries/:id`, `…/events` | One recovery, and all that happened in it |
| `GET /boot-messages` | The built-in messages and the added ones |
| `PUT`, `DELETE /boot-messages/:name` | Adds or removes one: its `text`, and a `stage` such as `firmware`, `bootloader`, `kernel`, `init`, `ready`, `crashed` or `bad_image` |

**If a board's prompt isn't among the built-in messages, add it to its kind as `ready`,** or the
board will never count as having booted. One in `/boot-messages` applies to other boards too.

Lists of `items` take `limit`, and `from`, which is the last page's `next`. A page of large items may
be short, so go on until `next` is null. An error has an `error` code and a `message`.
`GET /healthz` needs no token.

**Protect any run that prints boot messages,** such as one that shows `dmesg`, or the board is taken
to be booting, and may be reset. **Use a new `idempotency-key` for each protection.** An old one
replays its 201, even after that protection was released, and protects nothing.

**Cuts go by the old wiring until a move gets a 200.** It gets 400 `unknown_supply`, `loop` or
`chain_too_long` (over 16 supplies) if the new wiring can't be right. It gets 409 `remedy_under_way`
while a board that would move has an instruction out, or if it would put one that's protected or
forbids cuts in reach of a cut that's out. Try again once that's answered or has lapsed.

A move rewrites each board below it, which takes about 15 ms for 500. At some tens of thousands it's
too much for one change, and gets a 422 and changes nothing.

A board shows its `recoveries_in_a_row`. After three, its next hang leaves it waiting for a person,
with the event `keeps_hanging`. **A board that prints between its hangs is revived each time,**
without limit, since that sets the count back to 0. One line will do, even the start of a crash, if
it's reported before the known message. With heartbeats, unknown text won't do.

## Kinds of board

A kind says how its boards' text is read, and what mustn't be done to them. With the server above:

    engineer /kinds/mcu -X PUT --json \
      '{"messages": [{"text": "=> ", "stage": "ready"}], "shared_messages": false}'
    engineer /kinds/disk -X PUT --json '{"heartbeats": ["alive "], "forbids": ["cut_power"]}'
    engineer /boards/nano -X PUT --json '{"agent": "rack", "supply": null, "kind": "mcu"}'
    engineer /boards/nas -X PUT --json '{"agent": "rack", "supply": "strip", "kind": "disk"}'
    engineer '/boards?kind=disk'

| Field | Default | What it does |
|-|-|-|
| `messages` | `[]` | Up to 50, each with a `text` and a `stage`, which only this kind's boards know |
| `shared_messages` | `true` | Whether they also know the built-in and added messages |
| `heartbeats` | `[]` | Up to 10 texts that a healthy board prints. If there are any, text with no heartbeat or known message counts as whitespace |
| `forbids` | `[]` | Any of `reset`, `cut_power` and `reinstall`, which its boards skip |

A board with no kind has those defaults. A `PUT` replaces the whole kind, and applies from each
board's next report. **Rely on `forbids` only after a 200 or a 201.** A `PUT` of a kind or a board
gets 409 `remedy_under_way` if an agent already has an instruction that it would forbid.

**Forbidding `cut_power` covers every supply that feeds the board.** So now that `nas` is on the
strip, `pi` waits for a person where it would have been cut, with the event `cut_forbidden`.

Choose a heartbeat that a hung board's warnings can't contain. Only a heartbeat or a known message
then answers a keystroke, so make sure that the board's prompt is known.

## What's proved, and what's tested

The proofs assume that the store works as documented, and are about calls that return. A *break in
the watch* is a gap of over two minutes between reports, or a report that leaves out `text`. A
board's *clock* is how long it's been seen to be quiet or booting, and it's *overdue* once that has
reached its limit and the next move is the service's. Its *count* is `recoveries_in_a_row`. It *may
be idle* at `ready` or `unknown`, and is *down* at any other stage.

**Proved for every route and job** (src/state.stet):
- No stored instruction is to cut a supply that feeds a protected board. A protected board has no
  instruction of its own, and can't be removed. Only an engineer removes a board, or changes its
  protections or setup.
- No board has a stored instruction that its kind forbids, and none is to cut a supply that feeds a
  board whose kind forbids cuts. A kind exists for as long as a board has it.
- No supply feeds itself, and no chain has more than 16. What feeds a supply or a board always
  follows the plugs as they're now saved, so a move leaves nothing on the old wiring (with
  src/wiring.stet).
- An instruction stays stored until two minutes after `expires_at`, unless a request from its own
  agent ends it.
- A board's clock runs only between its own agent's reports, and a break sets it to zero. No
  recovery begins, instruction is given, remedy is blamed or person is called except at such a
  report, once that clock has reached the shorter of `boot_seconds` and `idle_seconds`.
- Each instruction uses one attempt, and none is given past the limit or to a board that waits for a
  person. Only an engineer ends that wait. Attempts come back only from an engineer, at a report
  in a recovery that may still be a false alarm (below), or when the board has been up and watched
  without a break for ten minutes (or `idle_seconds`, if that's less) since the last report with an
  instruction out.
- A board with three or more recoveries in a row is given no instruction but a keystroke at `ready`
  or `unknown`, and no cut of its own is put on hold. The count drops only to 0, and only when an
  engineer ends the board's recovery, or at a report in which its own agent could read its port.
- Each instruction is for the gentlest remedy that suits the stage, isn't forbidden by the board's
  own kind, hasn't been ruled out and hasn't failed three times in a row. For a board that may be
  idle, it's a keystroke. A cut is of the board's own supply. A person is called only when no remedy
  or no attempt is left, when the next remedy is a cut that a neighbor's kind forbids, or when a
  board has three recoveries in a row and is at a stage where it can't be idle.
- No event in the history is edited or removed. Nor is a recovery removed, or its board, stage or
  start changed.

**Proved for what a check-in saves and replies** (src/reports.stet and src/bench.stet):
- A board takes each report from its agent, unless it has the `report_id` of the last one that it
  took. Such a repeat leaves it as it was, unless another report's cut reaches it, and a check-in
  with only repeats changes no table. Only the last line below counts a repeat as a report.
- Each board's text is read by the shared messages and its own kind, and by no other kind.
- It ends an instruction only if that board's report has a result with its `id`.
- A break forgets the board's stage. It's then `unknown`, and so gets no new instruction but a
  keystroke, until it prints a known message, or ignores a keystroke that its agent confirmed and
  went on watching.
- A remedy is blamed only if the agent confirmed it, and watched with no break from when it was
  given. It's ruled out only for that, or because the agent couldn't do it.
- A board comes up, or answers a keystroke, only by printing something.
- A `ready` message sets a board's clock to zero, unless a crash or a bad image follows it in that
  report.
- Ending a recovery adds one to the board's count, unless it's a false alarm, which sets it to 0.
  Otherwise the count changes only at a sign of life (NOTES.md), which always sets it to 0.
- No reported board is left overdue, unless it's `held` or another board's cut is about to reach it.
- The reply has the saved instructions of the agent's reported boards, and no others, leaving out
  those that have expired or been called off.

**Proved for one board's report, next step or lapse** (src/board.stet, src/board_lemmas.stet and
src/bench.stet), and only tested for a whole check-in:
- A cut isn't ordered while another board that it would reach is protected, has an instruction out
  or is being watched for a remedy's effect. A board is put on hold only for such a neighbor, and
  never if a neighbor's kind forbids the cut. It isn't proved that only a cut is held, and never a
  keystroke, a reset, a reinstall or a call for a person.
- A board's time up starts again if a message anywhere in a report shows it down, or if a neighbor's
  cut reaches it.
- A recovery that begins where the board may be idle may be a false alarm, until a message shows it
  down or it ignores a keystroke that was confirmed and watched. Nothing else rules that out. Until
  then, a report that leaves the board up with no instruction out ends it uncounted, unless it waits
  for a person. Any other recovery ends at a report only if the board has stayed up, and is counted.
- Until a board that may be idle prints a message that shows it down, or has a keystroke confirmed
  and watched, it's left to a person only for running out of attempts, whatever its count.
- While a recovery waits for a board to come up, printing gains it no time, unless it's such a
  `ready` message, or it goes from `ready` or `unknown` to a stage at which it can't be idle.
- If a board has heartbeats, text with no heartbeat or known message leaves its stage, clock,
  recovery and count just as an empty text would, and keeps it watched.

**Proved for saving a kind** (src/kind_routes.stet): it changes nothing about any board but what's
forbidden for it.

**Proved for moving a supply** (src/supply_routes.stet): a move that's made plugs it in as asked.
Every other supply and board stays plugged into what it was, and nothing else about any board
changes, nor the history. A move that's refused for its wiring or for a remedy under way changes
nothing. That a 200 means the move was made is only tested.

**Where the proofs stop:**
- They go by the wiring, protections and kinds that are saved. That the routes save the ones that an
  engineer sent, such as a board's supply or kind, is only tested. A reused `idempotency-key`
  replays the old reply, and saves nothing.
- They go by the server's clock. They can't show that an agent keeps to `expires_at`, or that its
  clock is within two minutes of the server's.
- A check-in's proofs start once its JSON has been read, and end before the reply's is written.
- They rely on the matching of messages and heartbeats, which is only tested. That includes which
  of two messages wins, whether a crash follows a prompt, and what `shared_messages` does. Where
  they speak of a message in a report, they mean one that the search finds.
- They let an engineer's request drop a protection. That only the route for releasing one does so,
  and drops just that one, is tested.

**Checked at every change,** but not proved: each instruction is in the history, and so is how it
and its recovery ended. Nothing is backdated. Once a recovery has ended, its outcome is final and it
gains no events.

**Only tested:**
- Watching: that a watched board's clock does run outside a recovery or once the board is up,
  noticing that it has come up, that blank text doesn't answer a keystroke, and that a board whose
  boots are all in time is left alone over many reports.
- Instructions: that one is called off once the board is up, that an unanswered one does lapse, and
  that a healthy board with a failing agent gets only keystrokes, and keeps a count of 0.
- Failures: which are cleared when a recovery ends.
- History: which outcome and which reason for calling a person go in it, which board `cut_forbidden`
  names, and shortening long notes.
- Engineers' changes: clearing failures, that a resume clears the count, that a move or a change of
  kind is refused only when it has to be, which error a move gets, and that sending the same
  `fed_by` changes nothing.
- Who may call each route, what engineers are shown, and surviving crashes and disk faults.
