#!/usr/bin/env python3
"""Runs the built server on a full map of old traps, opening a turn into each, and severing it all."""
from largest_map import SEGMENTS, add_account, call, decide, rule, segment, submit, with_server
from largest_redrawing import remove

YARDS = (SEGMENTS - 3) // 17


def side_roads(prefix):
    """Eight roads lead to each yard and eight traps lead on, so a renamed one fits all eight."""
    for i in range(YARDS):
        for k in range(8):
            yield segment(f"{prefix}{i}.{k}", f"j{i}", f"y{i}")
            yield segment(f"{prefix}{i}.t{k}", f"y{i}", f"p{i}", is_one_way=True)


def check():
    editor, reviewer = add_account("editor"), add_account("reviewer")

    def release(changes):
        batch = submit(editor, changes)
        if batch["report"]["needs_exception"]:
            decide(reviewer, "exception", batch, 201, reason="Half built")
        decide(reviewer, "release", batch)

    def areas(changes):
        """How many areas each class has, and the problem and size of the first."""
        report = submit(editor, changes)["report"]
        first = call(reviewer, f"/reports/{report['id']}/areas?limit=1")["items"]
        counts = {found["area_count"] for found in report["vehicles"]}
        assert report["needs_exception"] == bool(first)
        return counts, [(area["problem"], len(area["segments"])) for area in first]

    spine = [segment(f"m{i}", f"j{i}", f"j{i + 1}", is_main=True) for i in range(YARDS)]
    release(spine + list(side_roads("a")))
    renamed = [remove(road["id"]) for road in side_roads("a")] + list(side_roads("b"))
    assert areas(renamed) == ({0}, [])

    release([rule(f"r{i}", "ban", f"a{i}.7", f"y{i}", f"a{i}.t7") for i in range(YARDS)])
    lifted = [{"op": "remove_turn_rule", "id": f"r{i}"} for i in range(YARDS)]
    assert areas(lifted) == ({YARDS}, [("trapped", 1)])
    assert areas(lifted + renamed) == ({YARDS}, [("trapped", 8)])

    # A short road becomes the main network, and nothing leads from there to the rest.
    unmarked = [{**road, "is_main": False} for road in spine]
    moved = [segment("high", "A", "B", is_main=True), segment("on", "B", "C")]
    moved += [segment("exit", "j0", "B", is_one_way=True)]
    assert areas(unmarked + moved) == ({1}, [("severed", 9 * YARDS + 1)])


if __name__ == "__main__":
    with_server(check)
