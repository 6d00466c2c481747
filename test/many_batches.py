#!/usr/bin/env python3
"""Keeps batches open on the built server, through thousands of releases and through the largest."""
from largest_map import ADDRESSES, add_account, address, call, decide, segment, submit, with_server

RELEASES = 2000


def limit(height):
    return [{"op": "set_height_limit", "segment": "west", "max_height_cm": height}]


def check():
    editor, reviewer = add_account("editor"), add_account("reviewer")

    def release(changes):
        return decide(reviewer, "release", submit(editor, changes))["id"]

    def recheck(batch, status=200):
        return call(editor, f"/batches/{batch['id']}/recheck", {}, status)

    release([segment("west", "W", "M", is_main=True), segment("east", "M", "E", is_main=True)])
    late = submit(editor, limit(450))
    trap = submit(editor, [segment("pit", "M", "P", is_one_way=True)])
    decide(reviewer, "exception", trap, 201, reason="A drill")
    for i in range(RELEASES):
        rival = release(limit(500 + i))
        assert recheck(trap)["report"]["exception"]["carried_from"] == trap["report"]["id"]

    assert recheck(late, 409)["batch_id"] == rival
    decide(reviewer, "release", recheck(trap))

    # The two halves don't conflict with each other, and the whole conflicts on every address.
    houses = [address(f"a{i:06}", ["east"]) for i in range(ADDRESSES)]
    whole, odd = submit(editor, houses), submit(editor, houses[1::2])
    halves = [release(houses[::2]), decide(reviewer, "release", recheck(odd))["id"]]
    assert recheck(whole, 409)["id"] == "a000000"
    first = call(editor, f"/batches/{whole['id']}/conflicts")
    second = call(editor, f"/batches/{whole['id']}/conflicts?after={first['next']}")
    assert first["items"] + second["items"] == [
        {"kind": "address", "id": houses[i]["id"], "batch_id": halves[i % 2]} for i in range(2000)
    ]

    # Every one of these has been touched before.
    release(houses)


if __name__ == "__main__":
    with_server(check)
