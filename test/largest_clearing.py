#!/usr/bin/env python3
"""Removes every street of a map at its limits with its turn rules, and then by listing the rules."""
from client import Team, timed, with_server
from maps import city, clear, remove_rule, remove_segment


def check():
    team = Team()
    roads, rules, _ = city()
    streets = roads[3:]
    team.publish(roads)
    team.publish(rules)
    late = team.submit(rules[-1:])
    clearing = [clear(street["id"]) for street in streets]
    cleared_in = timed(lambda: team.publish(clearing))
    assert team.get("/map/turn-rules")["items"] == []
    assert team.recheck(late, 409)["id"] == rules[-1]["id"]

    team.publish(roads)
    late = team.submit(clearing)
    team.publish(rules)
    found = team.get(f"/batches/{late['id']}/conflicts")["items"]
    assert [item["id"] for item in found] == sorted(rule["id"] for rule in rules)[:1000]
    assert team.recheck(late, 409)["id"] == "r0"

    listing = [remove_rule(rule["id"]) for rule in rules]
    listing += [remove_segment(street["id"]) for street in streets]
    listed_in = timed(lambda: team.publish(listing))

    # One road gets half of the rules, and is then cleared and put back as many times.
    gate = {"from_segment": "gate", "via": "M", "to_segment": "gate"}
    piled = [{**rule, **gate} for rule in rules[::2]]
    repeating = piled + [clear("gate"), roads[2]] * len(piled)
    repeated_in = timed(lambda: team.publish(repeating))
    assert team.get("/map/turn-rules")["items"] == []

    # Neither is slower than listing. The margin is for the scripts that run beside this one.
    print(f"cleared in {cleared_in:.1f} s, listed in {listed_in:.1f} s, repeated in {repeated_in:.1f} s")
    assert max(cleared_in, repeated_in) < 5 * listed_in


if __name__ == "__main__":
    with_server(check)
