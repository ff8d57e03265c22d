# Test Bench Recovery Ladder

An HTTP service that guides console agents through reviving hung test boards. Agents check in with
each board's serial text, and the service finds where a board stopped and tells them to `prod`,
`reset`, `cut_power` or `reinstall`, in that order. Engineers protect experiments and read each
recovery's history. NOTES.md has the open questions and the finer rules.

## Running it

    stet build
    export ANN=$(openssl rand -hex 16) RACK=$(openssl rand -hex 16)
    ENGINEER_TOKENS=ann:$ANN AGENT_TOKENS=rack:$RACK tmp/main &

Each setting is a comma-separated list of `name:token`. It listens on `HOST` and `PORT`
(127.0.0.1:8080), and saves in the folder `DATA` (data). Once it's listening:

    engineer() { curl -s -H "Authorization: Bearer $ANN" 127.0.0.1:8080"$@"; }
    agent() { curl -s -H "Authorization: Bearer $RACK" 127.0.0.1:8080/check-ins --json "$1"; }

    engineer /supplies --json '{"name": "strip"}'
    engineer /boards/pi -X PUT --json '{"agent": "rack", "supply": "strip", "boot_seconds": 2}'
    agent '{"boards": [{"board": "pi", "text": "Kernel panic - not syncing"}]}'
    sleep 2
    agent '{"boards": [{"board": "pi", "text": ""}]}'    # The reply says to reset it.
    engineer '/recoveries?board=pi'

## For agents

Send `POST /check-ins` every 10 to 30 seconds, with up to 500 boards and 1 MiB:

    {"boards": [{"board": "pi", "text": "U-Boot 2024.01", "result": {"id": "…", "done": true}}]}

    {"instructions": [{"board": "pi", "id": "…", "remedy": "cut_power", "supply": "strip",
                       "expires_at": "2027-01-07T03:14:15Z"}],
     "unknown_boards": []}

- `text` is only what's **new** since the last check-in that was answered. Send `""` if the board
  printed nothing, and leave it out if you can't read the port.
- An instruction is repeated until you send its `result`, so carry out each `id` once. Send
  `"done": false` if you couldn't, with a `note` if you like.
- **Finish by `expires_at`, or don't start.** Protection depends on that, so keep your clock set.
- `cut_power` means switching the whole `supply` off and on again.

## For engineers

| Route | What it does |
|-|-|
| `GET`, `POST /supplies` | Lists or adds strips and hubs: `name`, and `fed_by` if it's plugged into another |
| `DELETE /supplies/:name` | Removes one that nothing is plugged into |
| `PUT /boards/:name` | Adds a board or replaces its setup: `agent`, `supply` (or null), `max_attempts` (6), `boot_seconds` (300) and `idle_seconds` (1800) |
| `GET`, `DELETE /boards/:name` | Shows or removes a board |
| `GET /boards?status=` | Lists boards. A status is the first that applies of `needs_person`, `protected`, `unwatched`, `held`, `recovering`, `not_up` and `running` |
| `POST /boards/:name/protections` | Protects a board, for a `reason`. Start the experiment only after a 201 |
| `DELETE /boards/:name/protections/:id` | Releases that protection |
| `POST /boards/:name/resume` | Ends its recovery and restores its attempts. Send `{}` or a `note` |
| `DELETE /boards/:name/failures` | Has it try the remedies that it had learned to skip |
| `GET /recoveries?board=&outcome=` | Newest first: `open`, `recovered`, `false_alarm`, `resumed` or `removed` |
| `GET /recoveries/:id`, `…/events` | One recovery, and all that happened in it |
| `GET /boot-messages` | The built-in messages and the added ones |
| `PUT`, `DELETE /boot-messages/:name` | Adds or removes one: its `text`, and a `stage` such as `firmware`, `bootloader`, `kernel`, `init`, `ready`, `crashed` or `bad_image` |

**If a board's prompt isn't among the built-in messages, add it as `ready`,** or the board will never
count as having booted. Lists of `items` take `limit`, and `from`, which is the last page's `next`.
An error has an `error` code and a `message`. `GET /healthz` needs no token.

## What's proved, and what's tested

Proved, assuming that the store works as documented:
- No route or job can leave an instruction out to cut a supply that feeds a protected board, going
  by the wiring that engineers have entered. A protected board has no instruction of its own, and
  can't be removed.
- A report that follows over two minutes of silence, or has no text, begins no recovery, uses no
  attempt, blames no remedy and calls no person. It sets the board's clock to zero.
- Each new instruction uses one attempt, and none is given past the limit or to a board that waits
  for a person. Attempts come back only when the recovery ends, and no report ends that wait.
- Given a stage and the failure counts, the remedy chosen is the gentlest that suits the stage, hasn't
  been ruled out and hasn't failed three times in a row. For a board that may be idle, it's a keystroke.

The last three are about the decisions for one board. That the routes pass them the right values is
only tested.

Checked at every change: each instruction is in the history, no event is rewritten, and only an
engineer ends a board's wait for a person.

Only tested: matching boot messages, noticing in time that a board has hung or come up, counting
failures, that a healthy board with a failing agent gets only keystrokes, that a cut waits for a
neighbor's remedy, who may call each route, what the replies hold, and surviving crashes and disk faults.
