// Why a search along a list of turns finds just where permitted turns lead.
part of reach

proof fn search_finds_ways_in(
  roads: Network,
  vehicle: Vehicle,
  turns: [(Int, Int)],
  firsts: [Int],
  is_avoided: [Bool],
  found: [Bool],
) {
  require found.size == roads.lanes.size,
    found.size <= 1 << 48,
    search.are_reached(found, turns, firsts)
  require every turn in turns {
    roads.is_permitted(vehicle, turn.0, turn.1) and is_avoided.get(turn.0) != true
  }

  require every from in 0..roads.lanes.size {
    every onto in 0..roads.lanes.size {
      if roads.is_permitted(vehicle, from, onto) and is_avoided.get(from) != true {
        turns.has((from, onto))
      }
    }
  }

  claim every lane in 0..found.size {
    found[lane] == any start in firsts { leads(roads, vehicle, start, lane, is_avoided) }
  }

  prove has_no_exit(roads, vehicle, found, is_avoided)

  led = range_list(0, found.size)
    .map(lane => firsts.any(start => leads(roads, vehicle, start, lane, is_avoided)))
  prove every start in firsts { leads(roads, vehicle, start, start, is_avoided) }
  prove every start in firsts {
    every turn in turns {
      if leads(roads, vehicle, start, turn.0, is_avoided) {
        leads(roads, vehicle, start, turn.1, is_avoided)
      }
    }
  }

  prove search.covers(led, turns, firsts)
}

// The lanes that the backward search misses are a set that can't be left.
proof fn search_finds_ways_out(
  roads: Network,
  vehicle: Vehicle,
  turns: [(Int, Int)],
  turns_back: [(Int, Int)],
  ends: [Int],
  found: [Bool],
) {
  require found.size == roads.lanes.size, search.are_reached(found, turns_back, ends)
  require are_turns_of(roads, vehicle, turns)
  require turns_back.size == turns.size,
    every i, turn in turns { turns_back[i] == (turn.1, turn.0) }
  claim every lane in 0..found.size {
    found[lane] == any end in ends { leads(roads, vehicle, lane, end, []) }
  }

  stuck = outside(found, found.size)
  prove has_no_exit(roads, vehicle, stuck, [])
  prove every end in ends { stuck.get(end) == false }
  leading =
    range_list(0, found.size).map(lane => ends.any(end => leads(roads, vehicle, lane, end, [])))
  prove every end in ends { leads(roads, vehicle, end, end, []) }
  prove every end in ends {
    every turn in turns {
      if leads(roads, vehicle, turn.1, end, []) { leads(roads, vehicle, turn.0, end, []) }
    }
  }

  prove search.covers(leading, turns_back, ends)
}

spec fn outside(flags: [Bool], count: Size) -> [Bool] {
  claim result.size == count
  claim every at in 0..count { result[at] == (flags.get(at) != true) }

  range_list(0, count).map(at => flags.get(at) != true)
}
