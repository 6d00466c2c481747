// Compares the roads after a batch with those before it, to find the problems that are new.
part proofs/comparison

import ./blame { Earlier, LaneEvidence, Baseline, Problem, RoadEvidence }
import ./fairness
import ./network { Network, lanes_of, segment_of }
import ./ways_in
import ./reach { Reach }
import ./redrawing { Lineage, Origin }
import ./stranding
import ./vehicles { Vehicle }

// A map, as one class of vehicle finds it.
pub type Survey {
  pub readonly roads: read Network,
  pub readonly vehicle: Vehicle,
  pub readonly reach: Reach,
}
  claim @reach.describes(@roads, @vehicle)

pub fn Survey.new(roads: Network, vehicle: Vehicle) -> Survey {
  claim identical(result.roads, roads) and result.vehicle == vehicle

  Survey { roads, vehicle, reach: reach.explore(roads, vehicle) }
}

// Returns none if the map has no such segment.
pub fn Survey.is_connected(self, segment_id: Str) -> Bool? {
  claim (result == true)
    == (@roads.segments.position(segment_id) is some(segment) and fairness.connects(self, segment))

  @reach.is_connected(try @roads.segments.position(segment_id))
}

// For each segment of `after`, the problem that the batch is to blame for.
pub fn new_problems(before: Survey, after: Survey, lineage: Lineage) -> List<Problem?> {
  proved require lineage.respects(before.roads, after.roads)
  claim result.size == after.roads.segments.size
  claim every segment, problem in result {
    problem != :severed and fairness.is_fair(problem, segment, before, after, lineage)
  }

  earlier = earlier_states(before, lineage)
  evidence = lane_evidence(before, after, lineage, earlier)
  baselines = road_baselines(earlier, after)
  is_stranded = stranding.newly_stranded(before, after, lineage)
  List.filled_by(baselines.size, segment => {
    [there, back] = lanes_of(segment)
    lanes = [evidence[there], evidence[back]]
    problem = blame.new_problem(RoadEvidence { baseline: baselines[segment], lanes })
    blame.with_stranding(problem, is_stranded[there] or is_stranded[back])
  })
}

// Flags each segment of `after` that isn't too low, and that some match makes a connected main
// road.
pub fn old_main_roads(before: Survey, after: Survey, lineage: Lineage) -> List<Bool> {
  require lineage.origins.size == after.roads.lanes.size
  claim result.size == after.roads.segments.size
  claim every segment, flag in result {
    flag == fairness.is_old_main_road(segment, before, after, lineage)
  }

  var main_tangles = Set<Size>()
  for road, tangle in lineage.tangles.of_road {
    invariant every label: Size {
      main_tangles.has(label) == any member in 0..road {
        lineage.tangles.of_road[member] == label and fairness.is_connected_main(before, member)
      }
    }

    if tangle is some(label) and before.is_connected_main(road) { main_tangles.add(label) }
  }

  List.filled_by(after.roads.segments.size, segment => {
    network.fits(after.vehicle, after.roads.segments.value_at(segment))
      and lineage.origins[lanes_of(segment)[0]].any(origin => match origin {
        :lane(lane) => before.is_connected_main(segment_of(lane))
        :moved(road) => before.is_connected_main(road)
        :tangle(label) => main_tangles.has(label)
        :new => false
      })
  })
}

fn Survey.is_connected_main(self, segment: Size) -> Bool {
  claim result == fairness.is_connected_main(self, segment)

  @roads.segments.value_at(segment).is_main and @reach.is_connected(segment)
}

fn lane_evidence(
  before: Survey,
  after: Survey,
  lineage: Lineage,
  earlier: [Earlier],
) -> List<LaneEvidence> {
  proved require lineage.respects(before.roads, after.roads)
    and earlier.size == lineage.origins.size
  proved require every lane, was in earlier { sums_up(was, lineage.origins[lane], before) }
  claim result.size == earlier.size
  claim every lane, evidence in result { evidence.after == after.reach.standings[lane] }
  claim every lane, evidence in result {
    if fairness.is_new_trap(lane, before, after, lineage) { evidence.is_new_trap() }
  }

  claim every lane, evidence in result {
    if evidence.is_new_trap() { fairness.may_be_new_trap(lane, before, after, lineage) }
  }

  standings = after.reach.standings

  // A trap that the batch has mended excuses nothing that lies beyond it.
  is_old_trap = List.filled_by(
    standings.size,
    lane => earlier[lane].standing == :trap and standings[lane] is :trap,
  )
  is_reached_freely = after.reach.reached_avoiding(after.roads, after.vehicle, is_old_trap)
  proof avoiding_is_fair(before, after, lineage, is_old_trap)
  List.filled_by(standings.size, lane => LaneEvidence {
    before: earlier[lane].standing,
    after: standings[lane],
    is_behind_old_trap: not is_reached_freely[lane],
    has_new_way_in: standings[lane] is :trap
      and ways_in.has_new_way_in(lane, before, after, lineage),
  })
}

// For each lane after the batch, how it stood before.
fn earlier_states(before: Survey, lineage: Lineage) -> List<Earlier> {
  claim result.size == lineage.origins.size
  claim every lane, was in result { sums_up(was, lineage.origins[lane], before) }

  var connected_tangles = Set<Size>()
  for road, tangle in lineage.tangles.of_road {
    if tangle is some(label) and before.reach.is_connected(road) { connected_tangles.add(label) }
  }

  lineage.origins.map(origins => earlier_state(before, origins, connected_tangles))
}

fn earlier_state(before: Survey, origins: [Origin], connected_tangles: Set<Size>) -> Earlier {
  claim sums_up(result, origins, before)

  blame.strictest(origins.filter_map(origin => match origin {
    :lane(lane) => some(Earlier {
      standing: before.reach.standings[lane],
      was_connected: before.reach.is_connected(segment_of(lane)),
    })
    :moved(road) => some(Earlier { standing: none, was_connected: before.reach.is_connected(road) })
    :tangle(label) if connected_tangles.has(label) =>
      some(Earlier { standing: :connected, was_connected: true })
    :tangle(_) => none  // Its other origins decide.
    :new => some(Earlier { standing: none, was_connected: none })
  }))
}

fn road_baselines(earlier: [Earlier], after: Survey) -> List<Baseline> {
  claim result.size == after.roads.segments.size
  claim every segment, baseline in result {
    segment * 2 < earlier.size
      and (baseline is :connected) == (earlier[segment * 2].was_connected == true)
      and (baseline is :disconnected) == (earlier[segment * 2].was_connected == false)
  }

  was_connected = List.filled_by(
    after.roads.segments.size,
    segment => earlier[lanes_of(segment)[0]].was_connected,
  )

  // Disconnected roads are in one area if they meet away from any connected road. A new road shares
  // an area's old problem, unless the batch has also disconnected some of that area.
  areas = after.roads.group_segments(segments => {
    if segments.any(segment => after.reach.is_connected(segment)) { [] } else { copy segments }
  })

  var has_old_problem = Set<Size>(), has_new_problem = Set<Size>()
  for segment, was in was_connected {
    if was == false { has_old_problem.add(areas[segment]) }
    if was == true { has_new_problem.add(areas[segment]) }
  }

  old_areas = has_old_problem.difference(has_new_problem)
  List.filled_by(areas.size, segment => match was_connected[segment] {
    some(true) => Baseline.connected
    some(false) => Baseline.disconnected
    none => if old_areas.has(areas[segment]) {
      Baseline.new_in_disconnected_area
    } else {
      Baseline.new
    }
  })
}
