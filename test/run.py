#!/usr/bin/env python3
"""Tries the built server on real sockets, files and time, and with the largest requests allowed."""
import json
import os
import subprocess
import time
import urllib.request

ENGINEER, AGENT = "an-engineer-token-for-tests", "an-agent-token-for-the-tests"
BOARDS = [f"board-{i:03}" for i in range(500)]
slowest = {}


def start():
    tokens = {"ENGINEER_TOKENS": f"ann:{ENGINEER}", "AGENT_TOKENS": f"rack:{AGENT}"}
    server = subprocess.Popen([os.environ["PROGRAM"]], env=os.environ | tokens, stdout=subprocess.PIPE)
    assert server.stdout.readline(), "the server didn't start"
    return server


def call(method, path, body=None, token=ENGINEER):
    headers = {"authorization": f"Bearer {token}", "content-type": "application/json"}
    data = None if body is None else json.dumps(body).encode()
    request = urllib.request.Request(os.environ["URL"] + path, data, headers, method=method)
    began = time.monotonic()
    with urllib.request.urlopen(request, timeout=30) as response:
        reply = response.read()
    route = f"{method} /{path.split('?')[0].split('/')[1]}"
    slowest[route] = max(slowest.get(route, 0), time.monotonic() - began)
    return json.loads(reply) if reply else None


def check_in(text, done=(), note=None, report_id=None):
    results = {sent["board"]: {"id": sent["id"], "done": True, "note": note} for sent in done}
    reports = [{"board": board, "text": text, "result": results.get(board)} for board in BOARDS]
    if report_id:
        reports = [report | {"report_id": report_id} for report in reports]
    return call("POST", "/check-ins", {"boards": reports}, AGENT)["instructions"]


def instructions_once_overdue():
    time.sleep(1.1)
    return check_in("")


def set_up_largest_bench():
    supply = None
    for depth in range(16):
        supply = call("POST", "/supplies", {"name": f"{depth:064}", "fed_by": supply})["name"]
    for board in BOARDS:
        call("PUT", f"/boards/{board}", {"agent": "rack", "supply": supply, "boot_seconds": 1})

    # Each of these nearly matches at every place in the text that the boards will print.
    for i in range(200):
        call("PUT", f"/boot-messages/{i}", {"text": "=" * i + "!" + "=" * (199 - i), "stage": "init"})


def try_largest_move():
    """Takes 15 supplies and every board to another strip, and back."""
    call("POST", "/supplies", {"name": "other"})
    before = call("GET", "/boards?limit=500")
    call("PUT", f"/supplies/{1:064}", {"fed_by": "other"})
    call("DELETE", f"/supplies/{0:064}")
    call("POST", "/supplies", {"name": f"{0:064}"})
    call("PUT", f"/supplies/{1:064}", {"fed_by": f"{0:064}"})
    call("DELETE", "/supplies/other")
    assert call("GET", "/boards?limit=500") == before


def put_largest_kind(name, forbids=()):
    texts = ["=" * i + "?" + "=" * (199 - i) for i in range(0, 180, 3)]
    messages = [{"text": text, "stage": "init"} for text in texts[:50]]
    call("PUT", f"/kinds/{name}", {"messages": messages, "heartbeats": texts[50:], "forbids": forbids})


def try_largest_kinds():
    for i in range(100):
        put_largest_kind(i)

    # These are too large for one page, which the store ends early.
    first = call("GET", "/kinds")
    kinds = first["items"] + call("GET", f"/kinds?from={first['next']}")["items"]
    assert [kind["name"] for kind in kinds] == sorted(str(i) for i in range(100))

    for board in BOARDS:
        call("DELETE", f"/boards/{board}")
        setup = {"agent": "rack", "supply": f"{15:064}", "boot_seconds": 1}
        call("PUT", f"/boards/{board}", setup | {"kind": "1" if board == BOARDS[-1] else "0"})
    put_largest_kind(0, ["reset"])
    put_largest_kind(1, ["reset", "cut_power"])

    assert check_in("=" * 2000 + "Kernel panic") == []
    assert [sent["remedy"] for sent in instructions_once_overdue()] == ["reinstall"]
    assert len(call("GET", "/boards?kind=0&status=needs_person&limit=500")["items"]) == 499
    put_largest_kind(0, ["cut_power"])
    call("DELETE", "/kinds/2")


def try_most_ties():
    """Has 250 messages end together at nearly every place, where only the longest is `ready`."""
    for i in range(200):
        call("PUT", f"/boot-messages/{i}", {"text": "=" * (i + 1), "stage": "crashed"})
    messages = [{"text": "=" * size, "stage": "crashed"} for size in range(151, 200)]
    call("PUT", "/kinds/0", {"messages": messages + [{"text": "=" * 200, "stage": "ready"}]})
    boards = BOARDS[:-1]
    setup = {"agent": "rack", "supply": None, "kind": "0", "idle_seconds": 1}
    for board in boards:
        call("DELETE", f"/boards/{board}")
        call("PUT", f"/boards/{board}", setup)

    check_in("=" * 2000)
    time.sleep(1.1)
    prods = [sent for sent in check_in("") if sent["board"] in boards]
    assert [sent["remedy"] for sent in prods] == ["prod"] * 499, prods

    # One board has the whole check-in, and a crash wins only at its start, after the space.
    result = {"id": prods[0]["id"], "done": True}
    answer = {"board": boards[0], "text": " " + "=" * 1_048_000, "result": result}
    call("POST", "/check-ins", {"boards": [answer]}, AGENT)
    assert call("GET", f"/recoveries?board={boards[0]}")["items"][0]["outcome"] is None

    check_in("=" * 1950, done=prods[1:])
    assert len(call("GET", "/recoveries?outcome=false_alarm&limit=500")["items"]) == 498


server = start()
try:
    set_up_largest_bench()
    protections = f"/boards/{BOARDS[-1]}/protections"
    experiments = [call("POST", protections, {"reason": "x" * 1000})["id"] for _ in range(50)]

    assert check_in("=" * 2000 + "Kernel panic") == []
    resets = instructions_once_overdue()
    assert [(sent["board"], sent["remedy"]) for sent in resets] == [(b, "reset") for b in BOARDS[:-1]]
    assert check_in("", done=resets, note="x" * 1900) == []
    assert check_in("=" * 1900, report_id="r" * 64) == []

    server.kill()
    server.wait()
    server = start()
    before = call("GET", "/boards?limit=500")
    assert check_in("=" * 1900, report_id="r" * 64) == []
    assert call("GET", "/boards?limit=500") == before
    assert instructions_once_overdue() == []
    assert len(call("GET", "/boards?status=held&limit=500")["items"]) == 499
    try_largest_move()

    for experiment in experiments:
        call("DELETE", f"{protections}/{experiment}")
    cuts = check_in("")
    assert [sent["remedy"] for sent in cuts] == ["cut_power"], cuts
    assert check_in("=" * 2000 + "login:", done=cuts) == []

    recoveries = call("GET", "/recoveries?limit=500")["items"]
    assert len(recoveries) == 499
    events = call("GET", f"/recoveries/{recoveries[0]['id']}/events")["items"]
    assert events[2]["note"] == "x" * 1000, events
    assert [event["event"] for event in events[-2:]] == ["neighbor_cut", "came_up"], events

    try_largest_kinds()
    try_most_ties()
    server.terminate()
    assert server.wait(30) == 0, "the server didn't stop cleanly"
finally:
    server.kill()

for route, seconds in slowest.items():
    print(f"{route}: at most {seconds * 1000:.0f} ms")
