// Matches the roads after a batch with those before it, to find the problems that are new.
import graph { UnionFind }
import ./blame { LaneHistory, Past, Problem, RoadHistory }
import ./network { Network, lanes_of }
import ./reach { Reach, Standing }
import ./vehicles { Vehicle }

// A map, as one class of vehicle finds it.
pub type Survey {
  pub readonly roads: read Network,
  pub readonly vehicle: Vehicle,
  pub readonly reach: Reach,
}

pub fn Survey.new(roads: Network, vehicle: Vehicle) -> Survey {
  Survey { roads, vehicle, reach: reach.explore(roads, vehicle) }
}

// Returns none if the map has no such segment.
pub fn Survey.is_connected(self, segment_id: Str) -> Bool? {
  @reach.is_connected(try @roads.segments.position(segment_id))
}

// For each segment of `after`, the problem that the batch is to blame for.
pub fn new_problems(before: Survey, after: Survey) -> List<Problem?> {
  earlier = earlier_standings(before, after.roads)
  standings = after.reach.standings

  // A trap that the batch has opened up excuses nothing that lies beyond it.
  is_old_trap =
    List.filled_by(standings.size, lane => earlier[lane] == :trap and standings[lane] is :trap)
  is_reached_freely = after.reach.reached_avoiding(is_old_trap)
  histories = List.filled_by(standings.size, lane => LaneHistory {
    before: earlier[lane],
    after: standings[lane],
    is_behind_old_trap: not is_reached_freely[lane],
  })

  road_pasts = pasts(before, after)
  List.filled_by(road_pasts.size, segment => {
    [there, back] = lanes_of(segment)
    lanes = [histories[there], histories[back]]
    blame.new_problem(RoadHistory { past: road_pasts[segment], lanes })
  })
}

// For each lane of `roads`, how it stood before the batch, or none if it's new.
fn earlier_standings(before: Survey, roads: Network) -> List<Standing?> {
  var earlier: List<Standing?> = List.filled_by(roads.lanes.size, lane => {
    before.roads.same_lane(roads, lane).map(same => before.reach.standings[same])
  })

  for lane in redrawn_traps(before, roads) {
    if earlier[lane] is none { earlier[lane] = :trap }
  }

  earlier
}

// Splitting a trap or renaming it doesn't make it new. These are the lanes that start where a trap
// used to, and lead to where it ended, either directly or through junctions that the batch added.
fn redrawn_traps(before: Survey, roads: Network) -> List<Size> {
  is_new = roads.junctions.map((name, _) => not before.roads.junctions.has(name))
  var joined = UnionFind()
  for lane in roads.lanes {
    if is_new[lane.start] and is_new[lane.end] { _ = joined.union(lane.start, lane.end) }
  }

  groups = joined.labels(is_new.size)
  var redrawn = List<Size>()
  for trap, standing in before.reach.standings {
    if standing is not :trap or roads.has_in_place(before.roads.road_of(trap)) { continue }
    from_start = roads.junctions.get(before.roads.start_name(trap)) else continue
    end = roads.junctions.position(before.roads.end_name(trap)) else continue
    groups_at_end = roads.junctions.value_at(end).map(lane => groups[roads.lanes[lane].end])
    redrawn.extend(from_start.filter(lane => {
      next = roads.lanes[lane].end
      next == end or (is_new[next] and groups_at_end.has(groups[next]))
    }))
  }

  redrawn
}

fn pasts(before: Survey, after: Survey) -> List<Past> {
  was_connected = after.roads.segments.map((id, _) => before.is_connected(id))

  // Disconnected roads are in one area if they meet away from any connected road. A new road shares
  // an area's old problem, unless the batch has also disconnected some of that area.
  areas = after.roads.group_segments(segments => {
    if segments.any(segment => after.reach.is_connected(segment)) { [] } else { copy segments }
  })

  var has_old_problem = Set<Size>(), has_new_problem = Set<Size>()
  for segment, was in was_connected {
    if was == false { has_old_problem.add(areas[segment]) }
    if was == true { has_new_problem.add(areas[segment]) }
  }

  old_areas = has_old_problem.difference(has_new_problem)
  List.filled_by(areas.size, segment => match was_connected[segment] {
    some(true) => Past.connected
    some(false) => Past.disconnected
    none => if old_areas.has(areas[segment]) { Past.new_in_disconnected_area } else { Past.new }
  })
}
