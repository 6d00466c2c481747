#!/usr/bin/env python3
"""Runs the built server on the longest ring road, and on the largest estate behind an old stub."""
from largest_map import ADDRESSES, SEGMENTS
from largest_map import add_account, address, call, decide, rule, segment, submit, with_server


def check():
    editor, reviewer = add_account("editor"), add_account("reviewer")

    def areas(changes):
        """The problem, size and address count of each area, for every class."""
        report = submit(editor, changes)["report"]
        found = call(reviewer, f"/reports/{report['id']}/areas")["items"]
        return [(area["problem"], len(area["segments"]), area["address_count"]) for area in found]

    decide(reviewer, "release", submit(editor, [segment("stub", "Y", "j0")]))
    streets = [segment(f"e{i}", f"j{i}", f"j{i + 1}") for i in range(SEGMENTS - 1)]
    houses = [address(f"a{i}", [f"e{i // 2}"]) for i in range(ADDRESSES - 50_000)]
    assert areas(streets + houses) == [("unreachable", len(streets), len(houses))] * 4

    size = SEGMENTS - 1
    ring = [segment(f"m{i}", f"r{i}", f"r{(i + 1) % size}", is_main=True) for i in range(size)]
    decide(reviewer, "release", submit(editor, ring))
    assert areas([rule("r", "ban", "m0", "r1", "m1")]) == [("trapped", size, 0)] * 4


if __name__ == "__main__":
    with_server(check)
