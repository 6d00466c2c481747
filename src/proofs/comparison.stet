// What follows from a search that avoids old traps.
part of comparison

// Avoiding the lanes that count as old traps reaches what it has to, and no more than it may.
proof fn avoiding_is_fair(before: Survey, after: Survey, lineage: Lineage, is_old_trap: [Bool]) {
  spec possible = fairness.possible_old_traps(before, after, lineage)
  spec certain = fairness.certain_old_traps(before, after, lineage)

  require lineage.origins.size == after.roads.lanes.size, is_old_trap.size == lineage.origins.size
  require every lane, is_old in is_old_trap {
    if is_old { possible.get(lane) == true } else { certain.get(lane) != true }
  }

  claim every lane in 0..is_old_trap.size {
    if fairness.is_reached(after, lane, possible) { fairness.is_reached(after, lane, is_old_trap) }
  } by {
    fewer_avoided(after, is_old_trap, possible, lane)
  }

  claim every lane in 0..is_old_trap.size {
    if fairness.is_reached(after, lane, is_old_trap) { fairness.is_reached(after, lane, certain) }
  } by {
    // The certain old traps are among those that count.
    fewer_avoided(after, certain, is_old_trap, lane)
  }

  claim every lane in 0..is_old_trap.size {
    if fairness.is_next_to_network(after, lane) { fairness.is_reached(after, lane, is_old_trap) }
  } by {
    network_is_reached(after, is_old_trap, lane)
  }
}

// Avoiding fewer lanes reaches no less.
proof fn fewer_avoided(survey: Survey, fewer: [Bool], more: [Bool], lane: Int) {
  require every at in 0..survey.roads.lanes.size {
    if fewer.get(at) == true { more.get(at) == true }
  }

  claim if fairness.is_reached(survey, lane, more) { fairness.is_reached(survey, lane, fewer) }
}

// No way to a connected lane goes through a trap, so avoiding traps misses none of them, or any
// lane that's one turn away.
proof fn network_is_reached(survey: Survey, is_avoided: [Bool], lane: Int) {
  require every at, standing in survey.reach.standings {
    if is_avoided.get(at) == true { standing is :trap }
  }

  require fairness.is_next_to_network(survey, lane)
  claim fairness.is_reached(survey, lane, is_avoided)

  (roads, vehicle, standings) = (survey.roads, survey.vehicle, survey.reach.standings)
  if survey.reach.hub is some(hub) {
    prove every inside: [Bool] {
      if inside.get(hub) == true and reach.has_no_exit(roads, vehicle, inside, is_avoided) {
        inside.get(lane) == true
      }
    } by {
      // A trap only leads to lanes that have no way out. So with those, the set has no exit at all.
      wider = range_list(0, standings.size)
        .map(at => inside.get(at) == true or not standings[at].can_leave)

      prove wider.get(hub) == true and reach.has_no_exit(roads, vehicle, wider, [])
    }
  }
}
