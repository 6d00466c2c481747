#!/usr/bin/env python3
"""Makes the longest writes on the built server, while another editor keeps submitting.

It needs PROGRAM, PORT, URL and an empty database in DATABASE_URL.
"""
import os
import sys
import time
from concurrent.futures import ThreadPoolExecutor

sys.path.insert(0, os.path.join(os.path.dirname(os.path.abspath(__file__)), "..", "test"))
from client import Team, area_counts, with_server
from maps import SEGMENTS, rule, segment


def check():
    team, other = Team(), Team()
    small = [segment("high", "A", "B", is_main=True)]

    def while_busy(write):
        with ThreadPoolExecutor() as pool:
            running = pool.submit(write)
            while not running.done():
                other.submit(small)
                time.sleep(0.3)
            return running.result()

    # Every segment is an area of its own, for every class.
    scattered = [segment(f"s{i}".rjust(64, "x"), f"a{i}", f"b{i}") for i in range(SEGMENTS - 1)]
    batch = while_busy(lambda: team.submit(scattered))
    assert area_counts(batch) == [SEGMENTS - 1] * 4

    other.publish(small)
    batch = while_busy(lambda: team.recheck(batch))
    assert while_busy(lambda: team.release(batch))["released_version"] == 2

    # Turn rules are the slowest to release, because of their foreign keys. These fill a batch.
    turns = [rule(road["to"], "turnaround", road["id"], road["to"], road["id"]) for road in scattered]
    batch = team.submit(turns[:70_000])
    assert while_busy(lambda: team.release(batch))["released_version"] == 3


if __name__ == "__main__":
    with_server(check)
