// What follows from a search that avoids old traps.
part of comparison

// Avoiding fewer lanes reaches no less.
proof fn fewer_avoided(survey: Survey, fewer: [Bool], more: [Bool], lane: Int) {
  require every at in 0..survey.roads.lanes.size {
    if fewer.get(at) == true { more.get(at) == true }
  }

  claim if fairness.is_reached(survey, lane, more) { fairness.is_reached(survey, lane, fewer) }

  if survey.reach.hub is some(hub) {
    prove every inside: [Bool] {
      if reach.has_no_exit(survey.roads, survey.vehicle, inside, fewer) {
        reach.has_no_exit(survey.roads, survey.vehicle, inside, more)
      }
    }

    prove if reach.leads(survey.roads, survey.vehicle, hub, lane, more) {
      reach.leads(survey.roads, survey.vehicle, hub, lane, fewer)
    } by {
      unfold reach.leads(survey.roads, survey.vehicle, hub, lane, more)
      unfold reach.leads(survey.roads, survey.vehicle, hub, lane, fewer)
    }
  }
}

// No way to a connected lane goes through a trap, so avoiding traps misses none of them, or any
// lane that's one turn away.
proof fn network_is_reached(survey: Survey, is_avoided: [Bool], lane: Int) {
  require every at, standing in survey.reach.standings {
    if is_avoided.get(at) == true { standing is :trap }
  }

  require fairness.is_next_to_network(survey, lane)
  claim fairness.is_reached(survey, lane, is_avoided)

  (roads, vehicle, standings) = (survey.roads, survey.vehicle, survey.reach.standings)
  if survey.reach.hub is some(hub) {
    prove every from in 0..standings.size {
      every onto in 0..standings.size {
        if roads.is_permitted(vehicle, from, onto) and standings[onto].can_leave {
          standings[from].can_leave
        }
      }
    } by {
      unfold reach.leads(roads, vehicle, from, hub, [])
      unfold reach.leads(roads, vehicle, onto, hub, [])
    }

    prove every inside: [Bool] {
      if inside.get(hub) == true and reach.has_no_exit(roads, vehicle, inside, is_avoided) {
        inside.get(lane) == true
      }
    } by {
      wider = range_list(0, standings.size)
        .map(at => inside.get(at) == true or not standings[at].can_leave)
      prove wider.size == standings.size and every at in 0..standings.size {
        wider[at] == (inside.get(at) == true or not standings[at].can_leave)
      }

      prove wider.get(hub) == true and reach.has_no_exit(roads, vehicle, wider, [])
      prove every at, standing in standings {
        if standing is :connected { inside.get(at) == true }
      } by {
        unfold reach.leads(roads, vehicle, hub, at, [])
      }
    }

    prove reach.leads(roads, vehicle, hub, lane, is_avoided) by {
      unfold reach.leads(roads, vehicle, hub, lane, is_avoided)
    }
  }
}

// Whether `was` is the strictest of these origins. A tangle may count as connected, or not count.
spec fn sums_up(was: Earlier, origins: [Origin], before: Survey) -> Bool {
  (if was.standing == :trap {
    (any origin in origins { fairness.stood(before, origin, :trap) }) and every origin in origins {
      origin is :tangle(_) or fairness.stood(before, origin, :trap)
    }
  } else {
    any origin in origins { not fairness.stood(before, origin, :trap) }
  })
    and (if was.standing == :connected {
      any origin in origins {
        origin is :tangle(_) or fairness.stood(before, origin, :connected)
      }
    } else {
      every origin in origins { not fairness.stood(before, origin, :connected) }
    })
    and (if any origin in origins { fairness.had_connection(before, origin) } {
      was.was_connected == true
    })
    and (if every origin in origins { fairness.had_problem(before, origin) } {
      was.was_connected == false
    })
}
