#!/usr/bin/env python3
"""Makes the longest writes on the built server, while another editor keeps submitting.

It needs PROGRAM, PORT, URL and an empty database in DATABASE_URL.
"""
import os
import sys
import time
from concurrent.futures import ThreadPoolExecutor

sys.path.insert(0, os.path.join(os.path.dirname(os.path.abspath(__file__)), "..", "test"))
from largest_map import SEGMENTS, add_account, call, decide, rule, segment, submit, with_server


def check():
    editor, other, reviewer = add_account("editor"), add_account("editor"), add_account("reviewer")
    small = [segment("high", "A", "B", is_main=True)]

    def while_busy(write):
        with ThreadPoolExecutor() as pool:
            running = pool.submit(write)
            while not running.done():
                submit(other, small)
                time.sleep(0.3)
            return running.result()

    # Every segment is an area of its own, for every class.
    scattered = [segment(f"s{i}".rjust(64, "x"), f"a{i}", f"b{i}") for i in range(SEGMENTS - 1)]
    batch = while_busy(lambda: submit(editor, scattered))
    assert [found["area_count"] for found in batch["report"]["vehicles"]] == [SEGMENTS - 1] * 4

    decide(reviewer, "release", submit(other, small))
    batch = while_busy(lambda: call(editor, f"/batches/{batch['id']}/recheck", {}))
    assert while_busy(lambda: decide(reviewer, "release", batch))["released_version"] == 2

    # Turn rules are the slowest to release, because of their foreign keys. These fill a batch.
    turns = [rule(road["to"], "turnaround", road["id"], road["to"], road["id"]) for road in scattered]
    batch = submit(editor, turns[:70_000])
    assert while_busy(lambda: decide(reviewer, "release", batch))["released_version"] == 3


if __name__ == "__main__":
    with_server(check)
