#!/usr/bin/env python3
"""Looks for a large batch's conflicts, after Postgres has settled on plans for small ones."""
import os
import subprocess
import time

from largest_map import add_account, address, call, decide, rule, segment, submit, with_server


def streets(prefix):
    for name in [f"{prefix}{i}" for i in range(15)]:
        yield segment(name, name, f"{name}.end")
        yield rule(name, "turnaround", name, name, name)
        yield address(name, [name])


def houses(prefix):
    return [address(f"{prefix}{i}", ["p0"]) for i in range(60_000)]


def check():
    editor, reviewer = add_account("editor"), add_account("reviewer")

    def release_both(changes, others):
        first, second = submit(editor, list(changes)), submit(editor, list(others))
        decide(reviewer, "release", first)
        assert call(editor, f"/batches/{second['id']}/conflicts")["items"] == []
        decide(reviewer, "release", call(editor, f"/batches/{second['id']}/recheck", {}))

    # Postgres takes its statistics while the map has no addresses, as it would in time by itself.
    roads = [segment(f"s{i}", f"a{i}", f"b{i}") for i in range(300)]
    decide(reviewer, "release", submit(editor, roads))
    subprocess.run(["psql", os.environ["DATABASE_URL"], "-c", "analyze last_touch"], check=True)
    for _ in range(100):
        release_both(streets("p"), streets("q"))

    # This takes about 2 s, and took over a minute when every id was compared with every row.
    began = time.monotonic()
    release_both(houses("a"), houses("b"))
    assert time.monotonic() - began < 40


if __name__ == "__main__":
    with_server(check)
