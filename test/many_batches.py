#!/usr/bin/env python3
"""Keeps batches open on the built server, through thousands of releases and through the largest."""
from client import Team, with_server
from maps import ADDRESSES, address, main_road, segment

RELEASES = 2000


def limit(height):
    return [{"op": "set_height_limit", "segment": "west", "max_height_cm": height}]


def check():
    team = Team()
    team.publish(main_road())
    late = team.submit(limit(450))
    trap = team.submit([segment("pit", "M", "P", is_one_way=True)])
    team.excuse(trap)
    for i in range(RELEASES):
        rival = team.publish(limit(500 + i))["id"]
        assert team.recheck(trap)["report"]["exception"]["carried_from"] == trap["report"]["id"]

    assert team.recheck(late, 409)["batch_id"] == rival
    team.release(team.recheck(trap))

    # The two halves don't conflict with each other, and the whole conflicts on every address.
    houses = [address(f"a{i:06}", ["east"]) for i in range(ADDRESSES)]
    whole, odd = team.submit(houses), team.submit(houses[1::2])
    halves = [team.publish(houses[::2])["id"], team.release(team.recheck(odd))["id"]]
    assert team.recheck(whole, 409)["id"] == "a000000"
    first = team.get(f"/batches/{whole['id']}/conflicts")
    second = team.get(f"/batches/{whole['id']}/conflicts?after={first['next']}")
    assert first["items"] + second["items"] == [
        {"kind": "address", "id": houses[i]["id"], "batch_id": halves[i % 2]} for i in range(2000)
    ]

    # Every one of these has been touched before.
    team.publish(houses)


if __name__ == "__main__":
    with_server(check)
