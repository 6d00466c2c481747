#!/usr/bin/env python3
"""Sends large batches to the built server in turn and then together, and compares the times.

It needs PROGRAM, PORT, URL and an empty database in DATABASE_URL, and takes a few minutes.
"""
import os
import sys
import time
from concurrent.futures import ThreadPoolExecutor

sys.path.insert(0, os.path.join(os.path.dirname(os.path.abspath(__file__)), "..", "test"))
from client import Team, timed, with_server
from maps import address, scattered, segment


def check():
    team, other = Team(), Team()
    line = [segment(f"m{i + 1}", "ABCD"[i], "ABCD"[i + 1], is_main=True) for i in range(3)]
    team.publish(line)

    def small():
        return other.submit([address("1", ["m1"])])

    def compare(name, send, items, prepare=lambda: None):
        prepare()
        in_turn = timed(lambda: [send(item) for item in items])

        prepare()
        began, longest_wait = time.monotonic(), 0
        with ThreadPoolExecutor(len(items)) as pool:
            running = [pool.submit(send, item) for item in items]
            while not all(request.done() for request in running):
                longest_wait = max(longest_wait, timed(small))
                time.sleep(0.3)
            together = time.monotonic() - began
            for request in running:
                request.result()

        print(f"{name}: {in_turn:.1f} s in turn, {together:.1f} s together, a wait of {longest_wait:.1f} s")
        assert together < 1.5 * in_turn
        assert longest_wait < 5 * in_turn / len(items)

    compare("submissions", team.submit, [scattered(60_000)] * 20)
    compare(
        "rechecks",
        team.recheck,
        [team.submit(scattered(10_000)) for _ in range(30)],
        prepare=lambda: team.release(small()),
    )


if __name__ == "__main__":
    with_server(check)
