#!/usr/bin/env python3
"""Runs the built server on the costliest maps that the limits allow, in about a minute.

It needs PROGRAM, PORT, URL and an empty database in DATABASE_URL.
"""
import os
import sys

sys.path.insert(0, os.path.join(os.path.dirname(os.path.abspath(__file__)), "..", "test"))
from largest_clearing import clear
from largest_map import ADDRESSES, SEGMENTS, TURN_RULES
from largest_map import add_account, address, call, decide, rule, segment, submit, with_server


def long(prefix, number):
    return f"{prefix}{number}".rjust(64, "x")


def ends(i):
    """Sixteen of these meet at every junction."""
    return long("j", i // 8), long("j", (i // 8 + 1 + i % 8) % (SEGMENTS // 8))


def check():
    editor, reviewer = add_account("editor"), add_account("reviewer")

    def release_all(changes, batch_size):
        for start in range(0, len(changes), batch_size):
            batch = submit(editor, changes[start : start + batch_size])
            if batch["report"]["needs_exception"]:
                decide(reviewer, "exception", batch, 201, reason="Half built")
            decide(reviewer, "release", batch)

    # Every segment is an area of its own, for every class.
    scattered = submit(editor, [segment(long("s", i), f"a{i}", f"b{i}") for i in range(SEGMENTS)])
    assert [found["area_count"] for found in scattered["report"]["vehicles"]] == [SEGMENTS] * 4
    call(reviewer, f"/reports/{scattered['report']['id']}/areas?vehicle=truck")
    report = scattered["report"]["id"]
    assert call(reviewer, f"/reports/{report}/areas?since={report}")["items"] == []

    # The longest ids, the most turns and the most entrances.
    release_all([segment(long("s", i), *ends(i), is_main=i == 0) for i in range(SEGMENTS)], 50_000)
    bans = [rule(long("r", i), "ban", long("s", i), ends(i)[0], long("s", i ^ 1)) for i in range(TURN_RULES)]
    release_all(bans, 40_000)
    entrances = [[long("s", (i + k) % SEGMENTS) for k in range(8)] for i in range(ADDRESSES)]
    release_all([address(long("a", i), roads) for i, roads in enumerate(entrances)], 25_000)

    # Without its one main road, all of that is cut off.
    lost = submit(editor, [segment(long("s", 0), *ends(0))])
    assert lost["report"]["address_count"] == ADDRESSES
    assert len(call(reviewer, f"/reports/{lost['report']['id']}/areas")["items"]) == 4

    decide(reviewer, "exception", lost, 201, reason="A drill")
    release_all([address(long("a", 0), entrances[1])], 1)
    again = call(editor, f"/batches/{lost['id']}/recheck", {})["report"]
    assert again["exception"]["carried_from"] == lost["report"]["id"]
    assert call(reviewer, f"/reports/{again['id']}/areas?since={lost['report']['id']}")["items"] == []

    # Clearing these roads and putting them back fills a batch, and removes as many bans.
    back = [segment(long("s", i), *ends(i), is_main=i == 0) for i in range(44_000)]
    release_all([clear(road["id"]) for road in back] + back, 2 * len(back))
    kept = sorted(ban["id"] for ban in bans[len(back) :])
    assert [ban["id"] for ban in call(editor, "/map/turn-rules")["items"]] == kept[:1000]


if __name__ == "__main__":
    with_server(check)
