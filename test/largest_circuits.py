#!/usr/bin/env python3
"""Runs the built server on the longest ring road, and on the largest estate behind an old stub."""
from client import Team, outline, with_server
from maps import ADDRESSES, SEGMENTS, address, rule, segment


def check():
    team = Team()
    team.publish([segment("stub", "Y", "j0")])
    streets = [segment(f"e{i}", f"j{i}", f"j{i + 1}") for i in range(SEGMENTS - 1)]
    houses = [address(f"a{i}", [f"e{i // 2}"]) for i in range(ADDRESSES - 50_000)]
    batch = team.submit(streets + houses)
    assert outline(team.areas(batch)) == [("unreachable", len(streets), len(houses))] * 4

    size = SEGMENTS - 1
    ring = [segment(f"m{i}", f"r{i}", f"r{(i + 1) % size}", is_main=True) for i in range(size)]
    team.publish(ring)
    batch = team.submit([rule("r", "ban", "m0", "r1", "m1")])
    assert outline(team.areas(batch)) == [("trapped", size, 0)] * 4


if __name__ == "__main__":
    with_server(check)
