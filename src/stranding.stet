// Finds where a batch strands drivers, whichever circuit is the main network. They start on main
// roads, and are stranded where there's no way to any circuit.
part proofs/stranding

import ./blame { Problem }
import ./comparison { Survey }
import ./fairness
import ./history { Past }
import ./network { lanes_of }
import ./reach { leads }
import ./redrawing { Lineage, Origin }

// Makes each road where the batch strands drivers `trapped`, unless it's `isolated` anyway.
// `problems` are by segment.
pub fn with_stranding(
  problems: [Problem?],
  before: Survey,
  after: Survey,
  lineage: Lineage,
  pasts: [Past],
) -> List<Problem?> {
  require problems.size == after.roads.segments.size
  proved require lineage.respects(before.roads, after.roads)
  proved require history.are_pasts(pasts, before, lineage)
  claim result.size == problems.size
  claim every segment, problem in result {
    (problem == problems[segment] or problem == :trapped)
      and if fairness.is_fair_by_main_network(problems[segment], segment, before, after, lineage) {
        fairness.is_fair(problem, segment, before, after, lineage)
      }
  }

  is_stranded = newly_stranded(before, after, lineage, pasts)
  List.filled_by(problems.size, segment => {
    [there, back] = lanes_of(segment)
    if (is_stranded[there] or is_stranded[back]) and problems[segment] != :isolated {
      some(Problem.trapped)
    } else {
      problems[segment]
    }
  })
}

// Flags the lanes of `after` that the batch is to blame for.
fn newly_stranded(before: Survey, after: Survey, lineage: Lineage, pasts: [Past]) -> List<Bool> {
  proved require lineage.respects(before.roads, after.roads)
  proved require history.are_pasts(pasts, before, lineage)
  claim result.size == after.roads.lanes.size
  claim every lane, is_blamed in result {
    if fairness.strands_driver(lane, before, after) { is_blamed }
  }

  claim every lane, is_blamed in result {
    if is_blamed { fairness.may_be_newly_stranded(lane, before, after, lineage) }
  }

  (roads, vehicle, found) = (after.roads, after.vehicle, after.reach)
  starts = starts_in(
    after,
    List.filled_by(pasts.size, lane => found.is_in_circuit[lane] or pasts[lane].was_in_circuit),
  )
  is_stranded = found.stranded(roads, vehicle, starts)

  // A problem that the batch has mended excuses nothing that lies beyond it.
  is_old = List.filled_by(
    pasts.size,
    lane => pasts[lane].was_stuck and (is_stranded[lane] or found.standings[lane] is :trap),
  )
  is_reached_freely = found.reached_from(roads, vehicle, starts, is_old)
  proof drivers_are_followed(before, after, lineage, pasts, starts, is_old)
  List.filled_by(pasts.size, lane => {
    is_stranded[lane]
      and not is_old[lane]
      and (pasts[lane].was_in_circuit or is_reached_freely[lane])
  })
}

// The open lanes of main roads, among those that are flagged.
fn starts_in(survey: Survey, flags: [Bool]) -> List<Int> {
  require flags.size == survey.roads.lanes.size
  claim every lane: Int {
    result.has(lane) == (flags.get(lane) == true and fairness.is_open_main(survey, lane))
  }

  roads = survey.roads
  var starts = List<Int>()
  for lane, is_flagged in flags {
    if is_flagged and roads.road_of(lane).is_main and roads.is_open(survey.vehicle, lane) {
      starts.push(lane)
    }
  }

  starts
}

// Flags the lanes that are traps, or stranded, before any batch.
pub fn stuck_lanes(survey: Survey) -> List<Bool> {
  claim result.size == survey.roads.lanes.size
  claim every lane, is_stuck in result { is_stuck == fairness.is_stuck(survey, lane) }

  starts = starts_in(survey, survey.reach.is_in_circuit)
  is_stranded = survey.reach.stranded(survey.roads, survey.vehicle, starts)
  List.filled_by(
    is_stranded.size,
    lane => is_stranded[lane] or survey.reach.standings[lane] is :trap,
  )
}
