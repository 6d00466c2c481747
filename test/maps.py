"""Changes and large maps, for the scripts in test/ and slow/."""

# The most that a map may have.
SEGMENTS, TURN_RULES, ADDRESSES = 100_000, 100_000, 200_000


def segment(name, start, end, **fields):
    return {"op": "put_segment", "id": name, "from": start, "to": end, **fields}


def rule(name, kind, start, via, onto):
    turn = {"from_segment": start, "via": via, "to_segment": onto}
    return {"op": "put_turn_rule", "id": name, "kind": kind, **turn}


def address(name, segments):
    return {"op": "put_address", "id": name, "segments": segments}


def remove_segment(name):
    return {"op": "remove_segment", "id": name}


def clear(name):
    return {"op": "remove_segment", "id": name, "with_turn_rules": True}


def remove_rule(name):
    return {"op": "remove_turn_rule", "id": name}


def main_road():
    return [segment("west", "W", "M", is_main=True), segment("east", "M", "E", is_main=True)]


def scattered(count):
    """Every segment is an area of its own, for every class."""
    return [segment(f"s{i}", f"a{i}", f"b{i}") for i in range(count)]


def city():
    """The batches that build a grid of streets behind one gate, leaving room for two turn rules."""
    width = 250
    grid = [
        segment(f"s{i}", f"j{i // 2}", f"j{i // 2 + (width if i % 2 else 1)}")
        for i in range(SEGMENTS - 3)
    ]
    yield main_road() + [segment("gate", "M", "j0")] + grid

    def street(i):
        return grid[i % len(grid)]

    yield [
        rule(f"r{i}", "turnaround", street(i)["id"], street(i)["to"], street(i)["id"])
        for i in range(TURN_RULES - 2)
    ]
    yield [address(f"a{i}", [street(i)["id"], street(i + 1)["id"]]) for i in range(ADDRESSES)]
