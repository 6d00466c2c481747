// What a batch would do to the map: the areas that it traps or cuts off, and their addresses.
import ./blame { Entrance, Problem }
import ./boundary { Restriction }
import ./comparison { Survey }
import ./network { Network }
import ./redrawing { Lineage }
import ./road_map { Address, RoadMap }
import ./vehicles { Vehicle }

// Adjoining roads that have the same new problem, and the addresses that are cut off with them.
pub data Area {
  problem: Problem,
  segments: List<Text>,
  addresses: List<Text> = [],
  boundary: List<Restriction>,
}

pub data ForVehicle {
  vehicle: Vehicle,
  connected_segment_count: Int,
  areas: List<Area>,
  addresses: List<Text>,  // All that are cut off.
  // Those that aren't in any area, because the batch moved them onto a road with an old problem.
  moved_addresses: List<Text>,
}

pub data Findings { vehicles: List<ForVehicle> }

pub fn assess(before: RoadMap, after: RoadMap) -> Findings {
  (old_roads, new_roads) = (Network(before), Network(after))
  lineage = Lineage(old_roads, new_roads)
  Findings {
    vehicles: Vehicle.all.map(vehicle => {
      assess_for(before, Survey(old_roads, vehicle), after, Survey(new_roads, vehicle), lineage)
    }),
  }
}

pub fn Findings.needs_exception(self) -> Bool {
  claim result == any found in @vehicles {
    any area in found.areas { area.problem is not :unreachable }
  }

  @vehicles.any(found => found.areas.any(area => area.problem.needs_exception))
}

// The addresses that are cut off for any class. One that's cut off for several is here once.
pub fn Findings.addresses(self) -> Set<Text> {
  claim every id: Text {
    result.has(id) == @vehicles.any(found => found.addresses.has(id))
  }

  var all = Set<Text>()
  for found in @vehicles { all.extend(found.addresses) }
  all
}

fn assess_for(
  old_map: RoadMap,
  before: Survey,
  new_map: RoadMap,
  after: Survey,
  lineage: Lineage,
) -> ForVehicle {
  problems = comparison.new_problems(before, after, lineage)
  var areas = List<Area>(), area_of = Map<Text, Size>()
  for problem in Problem.all {
    for members in adjoining(after.roads, problems.map(found => found == problem)) {
      segments = members.map(segment => Text(after.roads.segments.key_at(segment)))
      for id in segments { area_of[id] = areas.size }
      restrictions = boundary.restrictions(before.roads, after, lineage, members)
      areas.push(Area { problem, segments, boundary: restrictions })
    }
  }

  var addresses = List<Text>(), moved_addresses = List<Text>()
  for id, address in new_map.addresses {
    was_served = old_map.addresses.get(id).map(earlier => is_served(before, earlier))
    entrances = address.segments.map(segment => Entrance {
      is_connected: after.is_connected(segment) == true,
      has_new_problem: area_of.has(segment),
    })

    if not blame.is_newly_cut_off(was_served, entrances) { continue }
    addresses.push(id)

    // With entrances in several areas, it counts in the first. Traps come before the others.
    numbers = address.segments.filter_map(segment => area_of.get(segment).map(area => Int(area)))
    if numbers.min() is some(first) {
      areas[first].addresses.push(id)
    } else {
      moved_addresses.push(id)
    }
  }

  connected_segment_count = after.roads.segments.count((id, _) => after.is_connected(id) == true)
  ForVehicle { vehicle: after.vehicle, connected_segment_count, areas, addresses, moved_addresses }
}

fn is_served(survey: Survey, address: Address) -> Bool {
  address.segments.any(segment => survey.is_connected(segment) == true)
}

// Splits the flagged segments into sets that meet at junctions.
fn adjoining(roads: Network, is_flagged: [Bool]) -> List<Set<Size>> {
  labels = roads.group_segments(segments => segments.filter(segment => is_flagged[segment]))
  var groups = Map<Size, Set<Size>>()
  for segment, label in labels {
    if is_flagged[segment] { groups.get_or_insert(label, Set()).add(segment) }
  }

  groups.values()
}
