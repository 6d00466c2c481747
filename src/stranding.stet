// Finds where a batch strands drivers, whichever circuit is the main network. They start on main
// roads, and are stranded where there's no way to any circuit.
import ./comparison { Survey }
import ./network { lanes_of, segment_of }
import ./redrawing { Lineage }

// Flags the lanes of `after` that the batch is to blame for.
pub fn newly_stranded(before: Survey, after: Survey, lineage: Lineage) -> List<Bool> {
  (roads, vehicle, reach) = (after.roads, after.vehicle, after.reach)
  pasts = lane_pasts(before, after, lineage)
  starts = starts_in(after, lane => reach.is_in_circuit[lane] or pasts[lane].was_in_circuit)
  is_stranded = reach.stranded(roads, vehicle, starts)

  // A problem that the batch has mended excuses nothing that lies beyond it.
  is_old = List.filled_by(
    pasts.size,
    lane => pasts[lane].was_stuck and (is_stranded[lane] or reach.standings[lane] is :trap),
  )
  is_reached_freely = reach.reached_from(roads, vehicle, starts, is_old)
  List.filled_by(pasts.size, lane => {
    is_stranded[lane]
      and not is_old[lane]
      and (pasts[lane].was_in_circuit or is_reached_freely[lane])
  })
}

// The open lanes of main roads that pass the test.
fn starts_in(survey: Survey, is_start: fn(Size) -> Bool) -> List<Int> {
  roads = survey.roads
  var starts = List<Int>()
  for lane in 0..roads.lanes.size {
    if roads.road_of(lane).is_main and roads.is_open(survey.vehicle, lane) and is_start(lane) {
      starts.push(lane)
    }
  }

  starts
}

// Whether any of a lane's matches was in a circuit, and whether each was a trap or stranded.
data LanePast { was_in_circuit: Bool, was_stuck: Bool }

fn lane_pasts(before: Survey, after: Survey, lineage: Lineage) -> List<LanePast> {
  reach = before.reach
  starts = starts_in(before, lane => reach.is_in_circuit[lane])
  was_stranded = reach.stranded(before.roads, before.vehicle, starts)
  var circuit_tangles = Set<Size>()
  for road, tangle in lineage.tangles.of_road {
    if tangle is some(label) and has_circuit(before, road) { circuit_tangles.add(label) }
  }

  List.filled_by(lineage.origins.size, lane => LanePast {
    was_in_circuit: lineage.origins[lane].any(origin => match origin {
      :lane(was) => reach.is_in_circuit[was]

      // If it keeps neither junction, it may be either direction.
      :moved(road) =>
        before.roads.same_lane(after.roads, lane) is none and has_circuit(before, road)
      :tangle(label) => circuit_tangles.has(label)
      :new => false
    }),
    was_stuck: lineage.origins[lane].all(origin => match origin {
      :lane(was) => was_stranded[was] or reach.standings[was] is :trap
      :tangle(label) => not circuit_tangles.has(label)
      :moved(_) | :new => false
    }),
  })
}

fn has_circuit(survey: Survey, segment: Size) -> Bool {
  lanes_of(segment).any(lane => survey.reach.is_in_circuit[lane])
}
