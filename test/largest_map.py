#!/usr/bin/env python3
"""Runs the built server on a map at its limits, and traps nearly all of it with two turn bans."""
from client import Team, with_server
from maps import ADDRESSES, SEGMENTS, address, city, rule, segment


def check():
    team = Team()
    for changes in city():
        batch = team.submit(changes)
        assert len(team.get(f"/batches/{batch['id']}/changes")) == len(changes)
        team.release(batch)

    assert team.submit([segment("extra", "E", "F")], 422)["code"] == "map_too_large"
    for table in ["segments", "turn-rules", "addresses"]:
        assert len(team.get(f"/map/{table}")["items"]) == 1000

    trap = team.submit([rule(f"no-{way}", "ban", "gate", "M", way) for way in ["west", "east"]])
    assert trap["report"]["address_count"] == ADDRESSES
    assert team.recheck(trap) == trap
    areas = team.areas(trap)
    assert [area["vehicle"] for area in areas] == ["car", "van", "bus", "truck"]
    for area in areas:
        assert (len(area["segments"]), area["address_count"]) == (SEGMENTS - 2, ADDRESSES)
        assert sorted(found["id"] for found in area["boundary"]) == ["no-east", "no-west"]

    assert team.release(trap, 409)["code"] == "exception_needed"
    team.excuse(trap)

    team.publish([address("a0", ["gate"])])
    again = team.recheck(trap)
    first = trap["report"]["id"]
    assert again["report"]["exception"]["carried_from"] == first
    assert team.areas(again, since=first) == []
    assert team.release(again)["released_version"] == 5


if __name__ == "__main__":
    with_server(check)
