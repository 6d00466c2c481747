#!/usr/bin/env python3
"""Runs the built server on batches that redraw a whole map, up to its limit of segments."""
from largest_map import SEGMENTS, add_account, call, decide, segment, submit, with_server

ROADS = (SEGMENTS - 3) // 3


def remove(name):
    return {"op": "remove_segment", "id": name}


def check():
    editor, reviewer = add_account("editor"), add_account("reviewer")

    def areas(changes):
        report = submit(editor, changes)["report"]
        found = call(reviewer, f"/reports/{report['id']}/areas?vehicle=car")["items"]
        return [(area["problem"], len(area["segments"])) for area in found]

    # Eight roads run side by side from each junction to the next, so each chain fits all eight.
    roads = [(f"s{i}", f"j{i // 8}", f"j{i // 8 + 1}") for i in range(ROADS)]
    main = [segment("west", "W", "M", is_main=True), segment("east", "M", "E", is_main=True)]
    city = main + [segment("gate", "M", "j0")] + [segment(*road) for road in roads]
    decide(reviewer, "release", submit(editor, city))
    cut_off = [remove("gate")] + [remove(name) for name, _, _ in roads]

    def split(count):
        for name, start, end in roads:
            stops = [start] + [f"{name}.{k}" for k in range(1, count)] + [end]
            yield from (segment(f"{name}-{k}", stops[k], stops[k + 1]) for k in range(count))

    assert areas(cut_off + list(split(3))) == [("isolated", 3 * ROADS)]

    # One new road crosses them all, so their chains make a single tangle.
    crossing = [segment(f"x{i}", f"s{i - 1}.1", f"s{i}.1") for i in range(1, ROADS)]
    assert areas(cut_off + list(split(2)) + crossing) == [("isolated", 3 * ROADS - 1)]


if __name__ == "__main__":
    with_server(check)
