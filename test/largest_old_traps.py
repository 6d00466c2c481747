#!/usr/bin/env python3
"""Runs the built server on a full map of old traps, opening a turn into each, and severing it all."""
from client import Team, area_counts, outline, with_server
from maps import SEGMENTS, remove_rule, remove_segment, rule, segment

YARDS = (SEGMENTS - 3) // 17


def side_roads(prefix):
    """Eight roads lead to each yard and eight traps lead on, so a renamed one fits all eight."""
    for i in range(YARDS):
        for k in range(8):
            yield segment(f"{prefix}{i}.{k}", f"j{i}", f"y{i}")
            yield segment(f"{prefix}{i}.t{k}", f"y{i}", f"p{i}", is_one_way=True)


def check():
    team = Team()

    def expect_areas(changes, count, first):
        """Each class has that many areas, which need an exception if there are any."""
        batch = team.submit(changes)
        assert area_counts(batch) == [count] * 4
        assert outline(team.areas(batch, limit=1)) == first
        assert batch["report"]["needs_exception"] == (count > 0)

    spine = [segment(f"m{i}", f"j{i}", f"j{i + 1}", is_main=True) for i in range(YARDS)]
    team.publish(spine + list(side_roads("a")), may_trap=True)
    renamed = [remove_segment(road["id"]) for road in side_roads("a")] + list(side_roads("b"))
    expect_areas(renamed, 0, [])

    bans = [rule(f"r{i}", "ban", f"a{i}.7", f"y{i}", f"a{i}.t7") for i in range(YARDS)]
    team.publish(bans, may_trap=True)
    lifted = [remove_rule(f"r{i}") for i in range(YARDS)]
    expect_areas(lifted, YARDS, [("trapped", 1, 0)])
    expect_areas(lifted + renamed, YARDS, [("trapped", 8, 0)])

    # A short road becomes the main network, and nothing leads from there to the rest.
    unmarked = [{**road, "is_main": False} for road in spine]
    moved = [segment("high", "A", "B", is_main=True), segment("on", "B", "C")]
    moved += [segment("exit", "j0", "B", is_one_way=True)]
    expect_areas(unmarked + moved, 1, [("severed", 9 * YARDS + 1, 0)])


if __name__ == "__main__":
    with_server(check)
