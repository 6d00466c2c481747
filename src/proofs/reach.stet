// Why a search along a list of turns finds just where permitted turns lead.
part of reach

proof fn search_finds_ways_in(
  roads: Network,
  vehicle: Vehicle,
  turns: [(Int, Int)],
  hub: Size?,
  is_avoided: [Bool],
  found: [Bool],
) {
  require found.size == roads.lanes.size,
    found.size <= 1 << 48,
    search.are_reached(found, turns, starts(hub))
  require every turn in turns {
    roads.is_permitted(vehicle, turn.0, turn.1) and is_avoided.get(turn.0) != true
  }

  require every from in 0..roads.lanes.size {
    every onto in 0..roads.lanes.size {
      if roads.is_permitted(vehicle, from, onto) and is_avoided.get(from) != true {
        turns.has((from, onto))
      }
    }
  }

  claim every lane in 0..found.size {
    found[lane] == (hub is some(start) and leads(roads, vehicle, start, lane, is_avoided))
  }
}

// The lanes outside a set that can't be left are a set that the backward search can't leave.
proof fn search_finds_ways_out(
  roads: Network,
  vehicle: Vehicle,
  turns: [(Int, Int)],
  turns_back: [(Int, Int)],
  hub: Size?,
  found: [Bool],
) {
  require found.size == roads.lanes.size, search.are_reached(found, turns_back, starts(hub))
  require are_turns_of(roads, vehicle, turns), are_reversed(turns, turns_back)
  claim every lane in 0..found.size {
    found[lane] == (hub is some(end) and leads(roads, vehicle, lane, end, []))
  }

  if hub is some(end) {
    stuck = outside(found, found.size)
    prove has_no_exit(roads, vehicle, stuck, []) and stuck.get(end) == false
    prove every inside: [Bool] {
      if inside.get(end) != true and has_no_exit(roads, vehicle, inside, []) {
        every lane in 0..found.size {
          if found[lane] { inside.get(lane) != true }
        }
      }
    } by {
      prove search.covers(outside(inside, found.size), turns_back, starts(hub))
    }
  }
}

spec fn outside(flags: [Bool], count: Size) -> [Bool] {
  claim result.size == count
  claim every at in 0..count { result[at] == (flags.get(at) != true) }

  range_list(0, count).map(at => flags.get(at) != true)
}
