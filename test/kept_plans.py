#!/usr/bin/env python3
"""Looks for a large batch's conflicts, after Postgres has settled on plans for small ones."""
from client import Team, psql, timed, with_server
from maps import address, rule, scattered, segment


def streets(prefix):
    for name in [f"{prefix}{i}" for i in range(15)]:
        yield segment(name, name, f"{name}.end")
        yield rule(name, "turnaround", name, name, name)
        yield address(name, [name])


def houses(prefix):
    return [address(f"{prefix}{i}", ["p0"]) for i in range(60_000)]


def check():
    team = Team()

    def release_both(changes, others):
        first, second = team.submit(list(changes)), team.submit(list(others))
        team.release(first)
        assert team.get(f"/batches/{second['id']}/conflicts")["items"] == []
        team.release(team.recheck(second))

    # Postgres takes its statistics while the map has no addresses, as it would in time by itself.
    team.publish(scattered(300))
    psql("analyze last_touch")
    for _ in range(100):
        release_both(streets("p"), streets("q"))

    # This takes about 2 s, and took over a minute when every id was compared with every row.
    assert timed(lambda: release_both(houses("a"), houses("b"))) < 40


if __name__ == "__main__":
    with_server(check)
