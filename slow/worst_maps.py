#!/usr/bin/env python3
"""Runs the built server on the costliest maps that the limits allow, in about a minute.

It needs PROGRAM, PORT, URL and an empty database in DATABASE_URL.
"""
import os
import sys

sys.path.insert(0, os.path.join(os.path.dirname(os.path.abspath(__file__)), "..", "test"))
from client import Team, area_counts, with_server
from maps import ADDRESSES, SEGMENTS, TURN_RULES, address, clear, rule, segment


def long(prefix, number):
    return f"{prefix}{number}".rjust(64, "x")


def ends(i):
    """Sixteen of these meet at every junction."""
    return long("j", i // 8), long("j", (i // 8 + 1 + i % 8) % (SEGMENTS // 8))


def check():
    team = Team()

    def publish_in_batches(changes, batch_size):
        for start in range(0, len(changes), batch_size):
            team.publish(changes[start : start + batch_size], may_trap=True)

    # Every segment is an area of its own, for every class.
    scattered = team.submit([segment(long("s", i), f"a{i}", f"b{i}") for i in range(SEGMENTS)])
    assert area_counts(scattered) == [SEGMENTS] * 4
    team.areas(scattered, vehicle="truck")
    assert team.areas(scattered, since=scattered["report"]["id"]) == []

    # The longest ids, the most turns and the most entrances.
    publish_in_batches([segment(long("s", i), *ends(i), is_main=i == 0) for i in range(SEGMENTS)], 50_000)
    bans = [rule(long("r", i), "ban", long("s", i), ends(i)[0], long("s", i ^ 1)) for i in range(TURN_RULES)]
    publish_in_batches(bans, 40_000)
    entrances = [[long("s", (i + k) % SEGMENTS) for k in range(8)] for i in range(ADDRESSES)]
    publish_in_batches([address(long("a", i), roads) for i, roads in enumerate(entrances)], 25_000)

    # Without its one main road, all of that is cut off.
    lost = team.submit([segment(long("s", 0), *ends(0))])
    assert lost["report"]["address_count"] == ADDRESSES
    assert len(team.areas(lost)) == 4

    team.excuse(lost)
    team.publish([address(long("a", 0), entrances[1])], may_trap=True)
    again = team.recheck(lost)
    assert again["report"]["exception"]["carried_from"] == lost["report"]["id"]
    assert team.areas(again, since=lost["report"]["id"]) == []

    # Clearing these roads and putting them back fills a batch, and removes as many bans.
    back = [segment(long("s", i), *ends(i), is_main=i == 0) for i in range(44_000)]
    team.publish([clear(road["id"]) for road in back] + back, may_trap=True)
    kept = sorted(ban["id"] for ban in bans[len(back) :])
    assert [ban["id"] for ban in team.get("/map/turn-rules")["items"]] == kept[:1000]


if __name__ == "__main__":
    with_server(check)
