// Compares how each road stands with the main network, before and after a batch.
part proofs/comparison

import ./blame { Baseline, LaneEvidence, Problem, RoadEvidence }
import ./fairness
import ./history { Past }
import ./network { Network, lanes_of, segment_of }
import ./ways_in
import ./reach { Reach }
import ./redrawing { Lineage, Origin }
import ./vehicles { Vehicle }

// A map, as one class of vehicle finds it.
pub type Survey {
  pub readonly roads: read Network,
  pub readonly vehicle: Vehicle,
  pub readonly reach: Reach,
}
  claim @reach.describes(@roads, @vehicle)

pub fn Survey.new(roads: Network, vehicle: Vehicle) -> Survey {
  claim identical(result.roads, roads) and result.vehicle == vehicle

  Survey { roads, vehicle, reach: reach.explore(roads, vehicle) }
}

// Returns none if the map has no such segment.
pub fn Survey.is_connected(self, segment_id: Str) -> Bool? {
  claim (result == true)
    == (@roads.segments.position(segment_id) is some(segment) and fairness.connects(self, segment))

  @reach.is_connected(try @roads.segments.position(segment_id))
}

// For each segment of `after`, the problem that the batch is to blame for, going by the main
// network alone. findings.new_areas has the steps that follow.
pub fn connection_problems(
  before: Survey,
  after: Survey,
  lineage: Lineage,
  pasts: [Past],
) -> List<Problem?> {
  proved require lineage.respects(before.roads, after.roads)
  proved require history.are_pasts(pasts, before, lineage)
  claim result.size == after.roads.segments.size
  claim every segment, problem in result {
    problem != :severed
      and fairness.is_fair_by_main_network(problem, segment, before, after, lineage)
  }

  evidence = lane_evidence(before, after, lineage, pasts)
  baselines = road_baselines(pasts, after)
  List.filled_by(baselines.size, segment => {
    [there, back] = lanes_of(segment)
    lanes = [evidence[there], evidence[back]]
    blame.connection_problem(RoadEvidence { baseline: baselines[segment], lanes })
  })
}

fn lane_evidence(
  before: Survey,
  after: Survey,
  lineage: Lineage,
  pasts: [Past],
) -> List<LaneEvidence> {
  proved require lineage.respects(before.roads, after.roads)
  proved require history.are_pasts(pasts, before, lineage)
  claim result.size == pasts.size
  claim every lane, evidence in result { evidence.after == after.reach.standings[lane] }
  claim every lane, evidence in result {
    if fairness.is_new_trap(lane, before, after, lineage) { evidence.is_new_trap() }
  }

  claim every lane, evidence in result {
    if evidence.is_new_trap() { fairness.may_be_new_trap(lane, before, after, lineage) }
  }

  standings = after.reach.standings

  // A trap that the batch has mended excuses nothing that lies beyond it.
  is_old_trap =
    List.filled_by(standings.size, lane => pasts[lane].was_trap and standings[lane] is :trap)
  is_reached_freely = after.reach.reached_avoiding(after.roads, after.vehicle, is_old_trap)
  proof avoiding_is_fair(before, after, lineage, is_old_trap)
  List.filled_by(standings.size, lane => LaneEvidence {
    past: pasts[lane],
    after: standings[lane],
    is_behind_old_trap: not is_reached_freely[lane],
    has_new_way_in: standings[lane] is :trap
      and ways_in.has_new_way_in(lane, before, after, lineage),
  })
}

fn road_baselines(pasts: [Past], after: Survey) -> List<Baseline> {
  claim result.size == after.roads.segments.size
  claim every segment, baseline in result {
    pasts.get(segment * 2) is some(past)
      and (baseline is :connected) == past.road_was_connected
      and (baseline is :disconnected) == past.road_was_disconnected
  }

  road_pasts = List.filled_by(after.roads.segments.size, segment => pasts[lanes_of(segment)[0]])

  // Disconnected roads are in one area if they meet away from any connected road. A new road shares
  // an area's old problem, unless the batch has also disconnected some of that area.
  areas = after.roads.group_segments(segments => {
    if segments.any(segment => after.reach.is_connected(segment)) { [] } else { copy segments }
  })

  var has_old_problem = Set<Size>(), has_new_problem = Set<Size>()
  for segment, past in road_pasts {
    if past.road_was_disconnected { has_old_problem.add(areas[segment]) }
    if past.road_was_connected { has_new_problem.add(areas[segment]) }
  }

  old_areas = has_old_problem.difference(has_new_problem)
  List.filled_by(areas.size, segment => {
    if road_pasts[segment].road_was_connected { return Baseline.connected }
    if road_pasts[segment].road_was_disconnected { return Baseline.disconnected }
    if old_areas.has(areas[segment]) { Baseline.new_in_disconnected_area } else { Baseline.new }
  })
}
