#!/usr/bin/env python3
"""Runs the built server on a map at its limits, and traps nearly all of it with two turn bans."""
import json
import os
import subprocess
import time
import urllib.error
import urllib.request

ADMIN = "the-admin-token-for-this-script"
SEGMENTS, TURN_RULES, ADDRESSES = 100_000, 100_000, 200_000
WIDTH = 250


def call(token, path, body=None, status=200):
    data = None if body is None else json.dumps(body, separators=(",", ":")).encode()
    headers = {"authorization": f"Bearer {token}", "content-type": "application/json"}
    began = time.monotonic()
    try:
        reply = urllib.request.urlopen(urllib.request.Request(os.environ["URL"] + path, data, headers))
    except urllib.error.HTTPError as refusal:
        reply = refusal
    text = reply.read()
    print(f"{path}: {time.monotonic() - began:.2f} s, {len(data or '')} bytes in, {len(text)} out")
    assert reply.status == status, (reply.status, text[:300])
    return json.loads(text)


def wait_until_ready():
    for _ in range(600):
        try:
            return urllib.request.urlopen(os.environ["URL"] + "/healthz")
        except OSError:
            time.sleep(0.1)
    raise TimeoutError("the server didn't start")


def add_account(role):
    account = call(ADMIN, "/accounts", {"name": role, "role": role}, 201)
    return call(ADMIN, f"/accounts/{account['id']}/token", {}, 201)["token"]


def submit(editor, changes, status=201):
    return call(editor, "/batches", {"title": "An edit", "changes": changes}, status)


def decide(reviewer, action, batch, status=200, **fields):
    body = {"report_id": batch["report"]["id"], **fields}
    return call(reviewer, f"/batches/{batch['id']}/{action}", body, status)


def segment(name, start, end, **fields):
    return {"op": "put_segment", "id": name, "from": start, "to": end, **fields}


def rule(name, kind, start, via, onto):
    turn = {"from_segment": start, "via": via, "to_segment": onto}
    return {"op": "put_turn_rule", "id": name, "kind": kind, **turn}


def address(name, segments):
    return {"op": "put_address", "id": name, "segments": segments}


def city():
    """The batches that build a grid of streets behind one gate, leaving room for two turn rules."""
    grid = [
        segment(f"s{i}", f"j{i // 2}", f"j{i // 2 + (WIDTH if i % 2 else 1)}")
        for i in range(SEGMENTS - 3)
    ]
    main = [segment("west", "W", "M", is_main=True), segment("east", "M", "E", is_main=True)]
    yield main + [segment("gate", "M", "j0")] + grid

    def street(i):
        return grid[i % len(grid)]

    yield [
        rule(f"r{i}", "turnaround", street(i)["id"], street(i)["to"], street(i)["id"])
        for i in range(TURN_RULES - 2)
    ]
    yield [address(f"a{i}", [street(i)["id"], street(i + 1)["id"]]) for i in range(ADDRESSES)]


def check():
    editor, reviewer = add_account("editor"), add_account("reviewer")
    for changes in city():
        batch = submit(editor, changes)
        assert len(call(editor, f"/batches/{batch['id']}/changes")) == len(changes)
        decide(reviewer, "release", batch)

    assert submit(editor, [segment("extra", "E", "F")], 422)["code"] == "map_too_large"
    for table in ["segments", "turn-rules", "addresses"]:
        assert len(call(editor, f"/map/{table}")["items"]) == 1000

    trap = submit(editor, [rule(f"no-{way}", "ban", "gate", "M", way) for way in ["west", "east"]])
    assert trap["report"]["address_count"] == ADDRESSES
    assert call(editor, f"/batches/{trap['id']}/recheck", {}) == trap
    areas = call(reviewer, f"/reports/{trap['report']['id']}/areas")["items"]
    assert [area["vehicle"] for area in areas] == ["car", "van", "bus", "truck"]
    for area in areas:
        assert (len(area["segments"]), area["address_count"]) == (SEGMENTS - 2, ADDRESSES)
        assert sorted(found["id"] for found in area["boundary"]) == ["no-east", "no-west"]

    assert decide(reviewer, "release", trap, 409)["code"] == "exception_needed"
    decide(reviewer, "exception", trap, 201, reason="A drill")

    decide(reviewer, "release", submit(editor, [address("a0", ["gate"])]))
    again = call(editor, f"/batches/{trap['id']}/recheck", {})
    first, second = trap["report"]["id"], again["report"]["id"]
    assert again["report"]["exception"]["carried_from"] == first
    assert call(reviewer, f"/reports/{second}/areas?since={first}")["items"] == []
    assert decide(reviewer, "release", again)["released_version"] == 5


def with_server(scene):
    server = subprocess.Popen([os.environ["PROGRAM"]], env={**os.environ, "ADMIN_TOKEN": ADMIN})
    try:
        wait_until_ready()
        scene()
    finally:
        server.terminate()
        server.wait()


if __name__ == "__main__":
    with_server(check)
