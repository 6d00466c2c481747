// Works out what each lane was before a batch, from the old roads that it matches.
import ./blame { LaneEvidence }
import ./comparison { Survey }
import ./fairness
import ./network { lanes_of, segment_of }
import ./redrawing { Lineage, Origin }
import ./stranding

// A new lane has none of these.
pub data Past {
  // What it had to lose. Each is true if it's true of any match.
  was_connected: Bool = false,
  was_in_circuit: Bool = false,
  road_was_connected: Bool = false,
  road_was_connected_main: Bool = false,

  // What excuses a problem. Each is only true if it's true of every match.
  was_trap: Bool = false,
  was_stuck: Bool = false,  // A trap, or stranded.
  road_was_disconnected: Bool = false,
} where not (was_connected and was_trap) and not (road_was_connected and road_was_disconnected)

// The past of each lane of `after`.
pub fn pasts(before: Survey, after: Survey, lineage: Lineage) -> List<Past> {
  claim are_pasts(result, before, lineage)

  was_stuck = stranding.stuck_lanes(before)
  tangles = tangle_pasts(before, lineage)
  List.filled_by(
    lineage.origins.size,
    lane => lane_past(lane, before, after, lineage, was_stuck, tangles),
  )
}

fn lane_past(
  lane: Size,
  before: Survey,
  after: Survey,
  lineage: Lineage,
  was_stuck: [Bool],
  tangles: Map<Size, Past>,
) -> Past {
  require lineage.origins[lane].any(origin => origin is not :tangle(_))
  proved require are_tangle_pasts(tangles, before, lineage)
  proved require every was, flag in was_stuck { flag == fairness.is_stuck(before, was) }
  claim result.sums_up_standings(lineage.origins[lane], before)
  claim result.sums_up_circuits(lineage.origins[lane], before)
  claim result.sums_up_roads(lineage.origins[lane], before, lineage)

  strictest(lineage.origins[lane].map(origin => match origin {
    :lane(was) => Past {
      ..road_past(before, segment_of(was)),
      was_connected: before.reach.standings[was] is :connected,
      was_in_circuit: before.reach.is_in_circuit[was],
      was_trap: before.reach.standings[was] is :trap,
      was_stuck: was_stuck[was],
    }

    // Drivers enter a moved road somewhere else, so it keeps its road's past and not a lane's.
    // Circuits differ on purpose, or renaming a ring road's junctions would hide a ban on it. If
    // it keeps its end, its other origin says which lane it was. Otherwise it may be either.
    :moved(road) => Past {
      ..road_past(before, road),
      was_in_circuit: before.roads.same_lane(after.roads, lane) is none
        and has_circuit(before, road),
    }
    :tangle(label) => tangles[label]
    :new => Past {}
  }))
}

// Just the part of a lane's past that's about its road.
fn road_past(before: Survey, road: Size) -> Past {
  was_connected = before.reach.is_connected(road)
  Past {
    road_was_connected: was_connected,
    road_was_connected_main: was_connected and before.roads.segments.value_at(road).is_main,
    road_was_disconnected: not was_connected,
  }
}

// A tangle gives a lane all that any of its roads had to lose, in either direction. Where they had
// nothing, it allows every excuse, so that the lane's other origins decide.
fn tangle_pasts(before: Survey, lineage: Lineage) -> Map<Size, Past> {
  claim are_tangle_pasts(result, before, lineage)

  var found = Map<Size, Past>()
  for road, tangle in lineage.tangles.of_road {
    invariant every label: Size {
      (found.get(label) is some(past) and past.road_was_connected_main) == any member in 0..road {
        lineage.tangles.of_road[member] == label and fairness.is_connected_main(before, member)
      }
    }

    label = tangle else continue
    (was_connected, was_in_circuit) = (before.reach.is_connected(road), has_circuit(before, road))
    past = Past {
      ..road_past(before, road),
      was_connected,
      was_in_circuit,
      was_trap: not was_connected,
      was_stuck: not was_in_circuit,
    }

    found[label] = strictest([past, found.get(label) else past])
  }

  found
}

fn has_circuit(survey: Survey, segment: Size) -> Bool {
  lanes_of(segment).any(lane => survey.reach.is_in_circuit[lane])
}

// What a lane is judged by, given each thing that it may have been.
fn strictest(matches: [Past]) -> Past {
  require not matches.is_empty()

  // A trap is new just if some match would make it so.
  claim every lane: LaneEvidence {
    LaneEvidence { ..lane, past: result }.is_new_trap()
      == matches.any(past => LaneEvidence { ..lane, past }.is_new_trap())
  }

  claim result.was_connected == matches.any(past => past.was_connected)
  claim result.was_trap == matches.all(past => past.was_trap)

  // A road had a connection to lose if any match had, and an old problem only if they all had.
  claim result.road_was_connected == matches.any(past => past.road_was_connected)
  claim result.road_was_disconnected == matches.all(past => past.road_was_disconnected)

  Past {
    was_connected: matches.any(past => past.was_connected),
    was_in_circuit: matches.any(past => past.was_in_circuit),
    road_was_connected: matches.any(past => past.road_was_connected),
    road_was_connected_main: matches.any(past => past.road_was_connected_main),
    was_trap: matches.all(past => past.was_trap),
    was_stuck: matches.all(past => past.was_stuck),
    road_was_disconnected: matches.all(past => past.road_was_disconnected),
  }
}

// ## Terms for the claims

spec fn are_tangle_pasts(tangles: Map<Size, Past>, before: Survey, lineage: Lineage) -> Bool {
  every label: Size {
    (tangles.get(label) is some(past) and past.road_was_connected_main)
      == fairness.was_connected_main(before, :tangle(label), lineage)
  }
}

// Whether each lane's past sums up its origins.
pub spec fn are_pasts(all: [Past], before: Survey, lineage: Lineage) -> Bool {
  all.size == lineage.origins.size and every lane, past in all {
    origins = lineage.origins[lane]
    past.sums_up_standings(origins, before)
      and past.sums_up_circuits(origins, before)
      and past.sums_up_roads(origins, before, lineage)
  }
}

// A tangle may count as connected, or not count.
spec fn Past.sums_up_standings(self, origins: [Origin], before: Survey) -> Bool {
  (if @was_trap {
    (any origin in origins { fairness.stood(before, origin, :trap) }) and every origin in origins {
      origin is :tangle(_) or fairness.stood(before, origin, :trap)
    }
  } else {
    any origin in origins { not fairness.stood(before, origin, :trap) }
  })
    and if @was_connected {
      any origin in origins {
        origin is :tangle(_) or fairness.stood(before, origin, :connected)
      }
    } else {
      every origin in origins { not fairness.stood(before, origin, :connected) }
    }
}

// A tangle or a moved road may count as in a circuit, or not.
spec fn Past.sums_up_circuits(self, origins: [Origin], before: Survey) -> Bool {
  (if @was_stuck {
    any origin in origins {
      origin is :lane(was) and was < before.roads.lanes.size and fairness.is_stuck(before, was)
    }
  } else {
    any origin in origins {
      not (origin is :lane(was) and fairness.is_stuck(before, was))
    }
  })
    and every origin in origins {
      if origin is :lane(was) and before.reach.is_in_circuit.get(was) == true { @was_in_circuit }
    }
}

spec fn Past.sums_up_roads(self, origins: [Origin], before: Survey, lineage: Lineage) -> Bool {
  (if any origin in origins { fairness.had_connection(before, origin) } { @road_was_connected })
    and (if every origin in origins { fairness.had_problem(before, origin) } {
      @road_was_disconnected
    })
    and @road_was_connected_main
      == any origin in origins { fairness.was_connected_main(before, origin, lineage) }
}
