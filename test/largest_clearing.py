#!/usr/bin/env python3
"""Removes every street of a map at its limits with its turn rules, and then by listing the rules."""
import time

from largest_map import add_account, call, city, decide, submit, with_server


def clear(name):
    return {"op": "remove_segment", "id": name, "with_turn_rules": True}


def check():
    editor, reviewer = add_account("editor"), add_account("reviewer")

    def release(changes):
        began = time.monotonic()
        decide(reviewer, "release", submit(editor, changes))
        return time.monotonic() - began

    roads, rules, _ = city()
    streets = roads[3:]
    release(roads)
    release(rules)
    late = submit(editor, rules[-1:])
    clearing = [clear(street["id"]) for street in streets]
    cleared_in = release(clearing)
    assert call(editor, "/map/turn-rules")["items"] == []
    assert call(editor, f"/batches/{late['id']}/recheck", {}, 409)["id"] == rules[-1]["id"]

    release(roads)
    late = submit(editor, clearing)
    release(rules)
    found = call(editor, f"/batches/{late['id']}/conflicts")["items"]
    assert [item["id"] for item in found] == sorted(rule["id"] for rule in rules)[:1000]
    assert call(editor, f"/batches/{late['id']}/recheck", {}, 409)["id"] == "r0"

    listing = [{"op": "remove_turn_rule", "id": rule["id"]} for rule in rules]
    listed_in = release(listing + [{"op": "remove_segment", "id": street["id"]} for street in streets])

    # One road gets half of the rules, and is then cleared and put back as many times.
    gate = {"from_segment": "gate", "via": "M", "to_segment": "gate"}
    piled = [{**rule, **gate} for rule in rules[::2]]
    repeated_in = release(piled + [clear("gate"), roads[2]] * len(piled))
    assert call(editor, "/map/turn-rules")["items"] == []

    # Neither is slower than listing. The margin is for the scripts that run beside this one.
    print(f"cleared in {cleared_in:.1f} s, listed in {listed_in:.1f} s, repeated in {repeated_in:.1f} s")
    assert max(cleared_in, repeated_in) < 5 * listed_in


if __name__ == "__main__":
    with_server(check)
