#!/usr/bin/env python3
"""Runs the built server on batches that redraw a whole map, up to its limit of segments."""
from client import Team, outline, with_server
from maps import SEGMENTS, main_road, remove_segment, segment

ROADS = (SEGMENTS - 3) // 3


def check():
    team = Team()

    # Eight roads run side by side from each junction to the next, so each chain fits all eight.
    roads = [(f"s{i}", f"j{i // 8}", f"j{i // 8 + 1}") for i in range(ROADS)]
    team.publish(main_road() + [segment("gate", "M", "j0")] + [segment(*road) for road in roads])
    cut_off = [remove_segment("gate")] + [remove_segment(name) for name, _, _ in roads]

    def split(count):
        for name, start, end in roads:
            stops = [start] + [f"{name}.{k}" for k in range(1, count)] + [end]
            yield from (segment(f"{name}-{k}", stops[k], stops[k + 1]) for k in range(count))

    batch = team.submit(cut_off + list(split(3)))
    assert outline(team.areas(batch, vehicle="car")) == [("isolated", 3 * ROADS, 0)]

    # One new road crosses them all, so their chains make a single tangle.
    crossing = [segment(f"x{i}", f"s{i - 1}.1", f"s{i}.1") for i in range(1, ROADS)]
    batch = team.submit(cut_off + list(split(2)) + crossing)
    assert outline(team.areas(batch, vehicle="car")) == [("isolated", 3 * ROADS - 1, 0)]


if __name__ == "__main__":
    with_server(check)
