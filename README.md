# Test Bench Recovery Ladder

This HTTP service revives test boards that hang while nobody is at the bench. A console *agent*
reads each board's serial port, and checks in with a *report* of what the board has printed. The
service works out which boards have hung, and tells their agents what to do. Engineers protect their
experiments from it, and read what happened overnight.

## How a board is revived

The service looks for known boot messages in a board's text, and the last one gives the board's
*stage*. A healthy board may be quiet at `ready`, which is its prompt, or at `unknown`. At any other
stage, such as `kernel` or `crashed`, it's *down*.

A *recovery* begins when a board has been down for its `boot_seconds`, or quiet for its
`idle_seconds`. The service then tries *remedies*, gentlest first: `prod` (a keystroke), `reset`,
`cut_power` and `reinstall`. It skips any that can't help or keeps failing. Each *instruction* to an
agent uses one *attempt*, and a board with no attempt or remedy left waits for a person. A cut
switches a whole *supply*, which is a power strip or a hub, so it's *held* while a neighbor needs
the power.

The board has `recovered` once it has come up and stayed up for ten minutes, or for its
`idle_seconds` if that's less. If it was only quiet, and answers its keystroke, the recovery was a
*false alarm*. A board that recovers three times *in a row*, with no sign of life in between, is
left to a person at its next hang.

Time counts against a board only while its agent is watching. A gap of over two minutes between
reports, or a report that leaves out its text, is a *break* in the watch. After one, the board's
stage is `unknown` and it gets its time again.

An engineer can *protect* a board while it runs an experiment. They can also give it a *kind*, which
may have its own boot messages, forbid some remedies, or list *heartbeats* that a healthy board
prints. NOTES.md has the finer rules.

## Running it

Build the service, and start it with a token for an engineer and one for an agent:

    stet build
    export ANN=$(openssl rand -hex 16) RACK=$(openssl rand -hex 16)
    ENGINEER_TOKENS=ann:$ANN AGENT_TOKENS=rack:$RACK tmp/main &
    until curl -sf -o /dev/null 127.0.0.1:8080/healthz; do sleep 1; done

Each of those two settings is a comma-separated list of `name:token`. The service listens on `HOST`
and `PORT` (127.0.0.1:8080), and saves in the folder `DATA` (data).

In the same shell, you can now play both parts. A board crashes, is reset and recovers:

    engineer() { curl -s -w '\n' -H "Authorization: Bearer $ANN" 127.0.0.1:8080"$@"; }
    agent() {
      curl -s -w '\n' -H "Authorization: Bearer $RACK" 127.0.0.1:8080/check-ins --json "$1"
    }
    first_id() { grep -o '"id":"[^"]*' | head -1 | cut -d '"' -f 4; }

    # The engineer adds a board, with short times for this example.
    engineer /supplies --json '{"name": "strip"}'
    engineer /boards/pi -X PUT --json \
      '{"agent": "rack", "supply": "strip", "boot_seconds": 2, "idle_seconds": 2}'

    # It crashes. Once it has had its time, the reply tells its agent to reset it.
    agent '{"boards": [{"board": "pi", "text": "Kernel panic - not syncing"}]}'
    sleep 3
    REPLY=$(agent '{"boards": [{"board": "pi", "text": ""}]}')
    echo "$REPLY"

    # The agent confirms the reset, and the board shows its prompt and stays up.
    RESULT='{"id": "'$(echo "$REPLY" | first_id)'", "done": true}'
    agent '{"boards": [{"board": "pi", "text": "pi login: ", "result": '"$RESULT"'}]}'
    sleep 3
    agent '{"boards": [{"board": "pi", "text": "test 1 passed"}]}'

    # The engineer reads its history.
    engineer "/recoveries/$(engineer '/recoveries?board=pi' | first_id)/events"

That history has the events `stalled`, `instructed`, `carried_out`, `came_up` and `ended`, and the
outcome is `recovered`. Stop the service with `kill $!` when you've finished.

## What's proved, and what's only tested

`stet prove` checks the proofs, and `stet test --scripts` runs the tests. SPEC.md makes three
promises.

**Power is never cut to a strip or hub that feeds a protected board.** It's proved that no route or
job leaves such a cut saved, and that a check-in replies only with saved instructions. An
instruction stays saved until its own agent ends it, or for two minutes after it expires. Only an
engineer can change a protection. That only a release drops one, and just that one, is only tested.

**A silent agent is never mistaken for a hung board.** It's proved that no recovery begins, no
instruction is given, no remedy is blamed and no person is called except at a report from the
board's own agent. By then the board has been watched, with no break, for at least the shorter of
its two times. After a break it gets no new instruction but a keystroke, until it prints a known
message or ignores a keystroke that was confirmed and watched.

**Each board gets a limited number of attempts, and then waits for a person.** It's proved that each
instruction uses an attempt, and that none is given past the limit or to a board that's waiting.
Only an engineer ends that wait. Attempts come back only from an engineer, at a report in a recovery
that may still be a false alarm, or once the board has stayed up under watch. That a person is
always called in the end is only tested.

These are proved too, for every route and job:
- A protected board has no instruction of its own, and can't be removed.
- No saved instruction is one that its board's kind forbids, or cuts a supply that feeds a board
  whose kind forbids cuts.
- Each instruction is for the gentlest remedy that's left, and a cut is of the board's own supply.
- After three recoveries in a row, a board is given nothing but a keystroke at `ready` or `unknown`.
- No supply feeds itself, and no chain has more than 16 supplies.
- No event in the history is edited or removed, and each recovery keeps its board, stage and start.

These are proved of one route each:
- A check-in reads each board's text by the shared messages and its own kind, and by no other kind.
  One that has only repeated reports changes no table.
- A move that's made plugs the supply in as asked, with all that it feeds, and changes nothing else
  about any board or the history. One that's refused for its wiring or a remedy changes nothing.
- Saving a kind changes nothing about any board but what's forbidden for it.

These are proved for one step of one board, and only tested for a whole check-in:
- A cut isn't ordered while it would reach a neighbor that has an instruction out, or is being
  watched for a remedy's effect.
- If a board has heartbeats, text with no heartbeat or known message does no more for its stage, its
  time or its recovery than an empty text would.

The rest of the history's rules are checked at every change, but not proved. Each instruction is in
it, and so is how that instruction and its recovery ended. Nothing is backdated, and an ending is
final.

These are only tested:
- The service finds the right messages and heartbeats in a text. The proofs rely on that search.
- It notices that a board has hung or come up, and leaves alone one whose boots are all in time.
- It calls off an instruction once the board is up, and gives up on one that's never answered.
- It clears the right failures, and records the right outcome and reason for calling a person.
- The routes read and write their JSON correctly, save what an engineer sent, refuse only what they
  should, and admit only the right callers.
- What's saved survives crashes and disk faults.

The proofs assume that the store works as documented, and are about calls that return. They go by
the saved wiring and the server's clock. They can't show that the bench is really wired that way, or
that an agent keeps to `expires_at` by a clock that's within two minutes of the server's.

## Known limits

- **A replugged hub is cut by the old wiring while its move gets a 409,** so a protected board on it
  can lose power. Get the 200 before you replug. To be safe in between, protect a board on each of
  the two strips until you've done both.
- **A reused `idempotency-key` replays success for a protection, a move or a kind, and saves
  nothing.** Send a new key with each change, or none.
- **After a break in the watch, a board that's stuck in U-Boot answers each keystroke, and stays
  `running`.** Add U-Boot's prompt, `=> `, to its kind as a `bootloader` message.
- **A heartbeat doesn't end `unresponsive`,** the stage of a board that has ignored a keystroke. So
  one that missed a single keystroke can be cut and reinstalled while it prints heartbeats. Add the
  heartbeat to its kind as a `ready` message too, or have the kind forbid those remedies.
- **An installer's prompt can make a dead board `recovered`,** three times before a person is
  called. If the board's own prompt is different, add the installer's to its kind as `init`.
- **A neighbor's frequent cuts can hide a dead board,** since each gives it its time again. Make its
  `idle_seconds` shorter than the time between cuts, or give it a supply of its own.
- **`login:` also matches inside error messages,** which puts a broken board at `ready`. Give its
  kind its own messages, with an exact prompt such as `pi login: `, and `"shared_messages": false`.
- **`console` can begin with up to three stray bytes of older text, and `held_by` can name a board
  that's been removed.** You can't prevent either, so ignore those bytes and that name.

## For agents

Send `POST /check-ins` every 10 to 30 seconds, with up to 500 boards and 1 MiB:

    {"boards": [{"board": "pi", "report_id": "7f3a-41", "text": "U-Boot 2024.01",
                 "result": {"id": "…", "done": true}}]}

    {"instructions": [{"board": "pi", "id": "…", "remedy": "cut_power", "supply": "strip",
                       "expires_at": "2027-01-07T03:14:15Z"}],
     "unknown_boards": []}

- `text` is only what's **new** since the board's last report. Send `""` if the board printed
  nothing, and leave it out if you can't read the port.
- Give each report a new `report_id`, of 1 to 64 of `a-z`, `0-9`, `-` and `_`, even after you
  restart.
- **If a check-in isn't answered, send its reports again unchanged,** and keep any newer text or
  result for the next. One with the same `report_id` as the last that was taken for its board is a
  repeat. It changes nothing and doesn't keep the board watched, but its reply has the board's
  instruction. **With no `report_id`, text counts each time that it's sent.**
- An instruction is repeated until you send its `result`, so carry out each `id` once. Send
  `"done": false` if you couldn't, with a `note` if you like. An empty note is no note, and a longer
  one than 1,000 bytes is cut to the whole characters that fit. It all counts toward the 1 MiB.
- One malformed report gets the whole check-in a 400, so replace any noise that isn't UTF-8.
- **Finish by `expires_at`, or don't start.** Protection depends on that, so keep your clock set.
- `cut_power` means switching the whole `supply` off and on again.

## For engineers

| Route | What it does |
|-|-|
| `GET`, `POST /supplies` | Lists or adds strips and hubs: `name`, and `fed_by` if it's plugged into another |
| `PUT /supplies/:name` | Moves one, with all that it feeds: `fed_by` is what it's now plugged into, or null for the wall |
| `DELETE /supplies/:name` | Removes one that nothing is plugged into |
| `GET /kinds` | Lists kinds of board, by name |
| `PUT`, `GET`, `DELETE /kinds/:name` | Adds or replaces a kind (below), shows it, or removes one that no board has |
| `PUT /boards/:name` | Adds a board or replaces its setup: `agent`, `supply` (or null), `max_attempts` (6), `boot_seconds` (300), `idle_seconds` (1800) and `kind`, which null clears and leaving out keeps |
| `GET`, `DELETE /boards/:name` | Shows or removes a board |
| `GET /boards?status=&kind=` | Lists boards. A status is the first that applies of `needs_person`, `protected`, `unwatched`, `held`, `recovering`, `not_up` and `running` |
| `POST /boards/:name/protections` | Protects a board, for a `reason`. Start the experiment only after a 201 |
| `DELETE /boards/:name/protections/:id` | Releases that protection |
| `POST /boards/:name/resume` | Ends its recovery, restores its attempts and clears `recoveries_in_a_row`. Send `{}` or a `note` |
| `DELETE /boards/:name/failures` | Has it try the remedies that it had learned to skip |
| `GET /recoveries?board=&outcome=` | Newest first: `open`, `recovered`, `false_alarm`, `resumed` or `removed` |
| `GET /recoveries/:id`, `…/events` | One recovery, and all that happened in it |
| `GET /boot-messages` | The built-in messages and the added ones |
| `PUT`, `DELETE /boot-messages/:name` | Adds or removes one: its `text`, and a `stage` such as `firmware`, `bootloader`, `kernel`, `init`, `ready`, `crashed` or `bad_image` |

**If a board's prompt isn't among the built-in messages, add it to its kind as `ready`,** or the
board will never count as having booted. One in `/boot-messages` applies to other boards too.

Lists of `items` take `limit`, and `from`, which is the last page's `next`. A page of large items
may be short, so go on until `next` is null. An error has an `error` code and a `message`.
`GET /healthz` needs no token.

**Protect any run that prints boot messages,** such as one that shows `dmesg`, or the board is taken
to be booting, and may be reset.

A move gets 400 `unknown_supply`, `loop` or `chain_too_long` (over 16 supplies) if the new wiring
can't be right. It gets 409 `remedy_under_way` while a board that would move has an instruction out,
or if it would put one that's protected or forbids cuts in reach of a cut that's out. Try again once
that's answered or has *lapsed*, which is two minutes after it expires.

A move rewrites each board below it, which takes about 15 ms for 500. At some tens of thousands it's
too much for one change, and gets a 422 and changes nothing.

A board shows its count of `recoveries_in_a_row`. After three, its next hang leaves it waiting for a
person, with the event `keeps_hanging`. **A board that prints between its hangs is revived each
time,** without limit, since that sets the count back to 0. One line will do, even the start of a
crash, if it's reported before the known message. With heartbeats, unknown text won't do.

## Kinds of board

A kind says how its boards' text is read, and what mustn't be done to them. These commands carry on
from the example above:

    engineer /kinds/mcu -X PUT --json \
      '{"messages": [{"text": "=> ", "stage": "ready"}], "shared_messages": false}'
    engineer /kinds/disk -X PUT --json '{"heartbeats": ["alive "], "forbids": ["cut_power"]}'
    engineer /boards/nano -X PUT --json '{"agent": "rack", "supply": null, "kind": "mcu"}'
    engineer /boards/nas -X PUT --json '{"agent": "rack", "supply": "strip", "kind": "disk"}'
    engineer '/boards?kind=disk'

| Field | Default | What it does |
|-|-|-|
| `messages` | `[]` | Up to 50, each with a `text` and a `stage`, which only this kind's boards know |
| `shared_messages` | `true` | Whether they also know the built-in and added messages |
| `heartbeats` | `[]` | Up to 10 texts that a healthy board prints. If there are any, text with no heartbeat or known message counts as whitespace |
| `forbids` | `[]` | Any of `reset`, `cut_power` and `reinstall`, which its boards skip |

A board with no kind has those defaults. A `PUT` replaces the whole kind, and applies from each
board's next report. **Rely on `forbids` only after a 200 or a 201.** A `PUT` of a kind or a board
gets 409 `remedy_under_way` if an agent already has an instruction that it would forbid.

**Forbidding `cut_power` covers every supply that feeds the board.** So now that `nas` is on the
strip, `pi` waits for a person where it would have been cut, with the event `cut_forbidden`.

Choose a heartbeat that a hung board's warnings can't contain. Only a heartbeat or a known message
then answers a keystroke, so make sure that the board's prompt is known.
