// Finds where a batch strands drivers, whichever circuit is the main network. They start on main
// roads, and are stranded where there's no way to any circuit.
part proofs/stranding

import ./comparison { Survey }
import ./fairness
import ./network { lanes_of, segment_of }
import ./reach { leads }
import ./redrawing { Lineage, Origin }

// Flags the lanes of `after` that the batch is to blame for.
pub fn newly_stranded(before: Survey, after: Survey, lineage: Lineage) -> List<Bool> {
  proved require lineage.respects(before.roads, after.roads)
  claim result.size == after.roads.lanes.size
  claim every lane, is_blamed in result {
    if fairness.strands_driver(lane, before, after) { is_blamed }
  }

  claim every lane, is_blamed in result {
    if is_blamed { fairness.may_be_newly_stranded(lane, before, after, lineage) }
  }

  (roads, vehicle, found) = (after.roads, after.vehicle, after.reach)
  pasts = lane_pasts(before, after, lineage)
  starts = starts_in(
    after,
    List.filled_by(pasts.size, lane => found.is_in_circuit[lane] or pasts[lane].was_in_circuit),
  )
  is_stranded = found.stranded(roads, vehicle, starts)

  // A problem that the batch has mended excuses nothing that lies beyond it.
  is_old = List.filled_by(
    pasts.size,
    lane => pasts[lane].was_stuck and (is_stranded[lane] or found.standings[lane] is :trap),
  )
  is_reached_freely = found.reached_from(roads, vehicle, starts, is_old)
  proof drivers_are_followed(before, after, lineage, pasts, starts, is_old)
  List.filled_by(pasts.size, lane => {
    is_stranded[lane]
      and not is_old[lane]
      and (pasts[lane].was_in_circuit or is_reached_freely[lane])
  })
}

// The open lanes of main roads, among those that are flagged.
fn starts_in(survey: Survey, flags: [Bool]) -> List<Int> {
  require flags.size == survey.roads.lanes.size
  claim every lane: Int {
    result.has(lane) == (flags.get(lane) == true and fairness.is_open_main(survey, lane))
  }

  roads = survey.roads
  var starts = List<Int>()
  for lane, is_flagged in flags {
    if is_flagged and roads.road_of(lane).is_main and roads.is_open(survey.vehicle, lane) {
      starts.push(lane)
    }
  }

  starts
}

// Flags the lanes that are traps, or stranded, before any batch.
fn stuck_lanes(survey: Survey) -> List<Bool> {
  claim result.size == survey.roads.lanes.size
  claim every lane, is_stuck in result { is_stuck == fairness.is_stuck(survey, lane) }

  starts = starts_in(survey, survey.reach.is_in_circuit)
  is_stranded = survey.reach.stranded(survey.roads, survey.vehicle, starts)
  List.filled_by(
    is_stranded.size,
    lane => is_stranded[lane] or survey.reach.standings[lane] is :trap,
  )
}

// Whether any of a lane's matches was in a circuit, and whether each was a trap or stranded.
data LanePast { was_in_circuit: Bool = false, was_stuck: Bool = false }

fn lane_pasts(before: Survey, after: Survey, lineage: Lineage) -> List<LanePast> {
  claim result.size == lineage.origins.size
  claim every lane, past in result { sums_up(past, lineage.origins[lane], before) }

  was_stuck = stuck_lanes(before)
  var circuit_tangles = Set<Size>()
  for road, tangle in lineage.tangles.of_road {
    if tangle is some(label) and has_circuit(before, road) { circuit_tangles.add(label) }
  }

  List.filled_by(lineage.origins.size, lane => {
    strictest(lineage.origins[lane].filter_map(origin => match origin {
      :lane(was) => some(LanePast {
        was_in_circuit: before.reach.is_in_circuit[was],
        was_stuck: was_stuck[was],
      })

      // If it keeps neither junction, it may be either direction.
      :moved(road) => some(LanePast {
        was_in_circuit: before.roads.same_lane(after.roads, lane) is none
          and has_circuit(before, road),
      })
      :tangle(label) if circuit_tangles.has(label) => some(LanePast { was_in_circuit: true })
      :tangle(_) => none  // Its other origins decide.
      :new => some(LanePast {})
    }))
  })
}

fn strictest(matches: [LanePast]) -> LanePast {
  require not matches.is_empty()

  LanePast {
    was_in_circuit: matches.any(past => past.was_in_circuit),
    was_stuck: matches.all(past => past.was_stuck),
  }
}

fn has_circuit(survey: Survey, segment: Size) -> Bool {
  lanes_of(segment).any(lane => survey.reach.is_in_circuit[lane])
}
