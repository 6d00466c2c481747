// What a batch would do to the map: the areas that it traps or cuts off, and their addresses.
import ./blame { Entrance, Problem }
import ./boundary { Restriction }
import ./comparison { Survey }
import ./estates
import ./fairness
import ./history { Past }
import ./network { Network, lanes_of }
import ./redrawing { Lineage }
import ./road_map { Address, RoadMap }
import ./vehicles { Vehicle }
import ./stranding

// Adjoining roads that have the same new problem, and the addresses that are cut off with them.
pub data Area {
  problem: Problem,
  segments: List<Text>,
  addresses: List<Text> = [],
  boundary: List<Restriction>,
}

pub data ForVehicle {
  vehicle: Vehicle,
  connected_segment_count: Int,
  areas: List<Area>,
  addresses: List<Text>,  // All that are cut off.
  // Those that aren't in any area, because the batch moved them onto a road with an old problem.
  moved_addresses: List<Text>,
}

pub data Findings { vehicles: List<ForVehicle> }

pub fn assess(before: RoadMap, after: RoadMap) -> Findings {
  spec old_network = Network(before)
  spec new_network = Network(after)
  claim old_network.stands_for(before) and new_network.stands_for(after)
  claim result.vehicles.size == Vehicle.all.size
  claim every number, found in result.vehicles {
    (was, now) =
      (Survey(old_network, Vehicle.all[number]), Survey(new_network, Vehicle.all[number]))
    matches = Lineage(old_network, new_network)
    fairness.is_fair_report(found, before, was, after, now, matches)
      and fairness.counts_new_addresses(found, before, after, now, matches)
      and fairness.hides_no_trap(found.areas, was, now)
      and fairness.hides_no_opened_turn(found.areas, was, now)
      and fairness.hides_no_stranding(found.areas, was, now)
      and fairness.judges_roads_in_place(found.areas, was, now)
      and fairness.guards_main_roads(found.areas, was, now)
  }

  (old_roads, new_roads) = (Network(before), Network(after))
  lineage = Lineage(old_roads, new_roads)
  Findings {
    vehicles: List.filled_by(Vehicle.all.size, number => {
      vehicle = Vehicle.all[number]
      assess_for(before, Survey(old_roads, vehicle), after, Survey(new_roads, vehicle), lineage)
    }),
  }
}

pub fn Findings.needs_exception(self) -> Bool {
  claim result == any found in @vehicles {
    any area in found.areas { area.problem is not :unreachable }
  }

  @vehicles.any(found => found.areas.any(area => area.problem.needs_exception))
}

// The addresses that are cut off for any class. One that's cut off for several is here once.
pub fn Findings.addresses(self) -> Set<Text> {
  claim every id: Text {
    result.has(id) == @vehicles.any(found => found.addresses.has(id))
  }

  var all = Set<Text>()
  for found in @vehicles { all.extend(found.addresses) }
  all
}

// How many roads, addresses and restrictions it lists, for all classes.
pub fn Findings.item_count(self) -> Int {
  @vehicles.sum(found => {
    found.addresses.size + found.areas.sum(area => area.segments.size + area.boundary.size)
  })
}

fn assess_for(
  old_map: RoadMap,
  before: Survey,
  new_map: RoadMap,
  after: Survey,
  lineage: Lineage,
) -> ForVehicle {
  proved require lineage.respects(before.roads, after.roads)
  claim fairness.is_fair_report(result, old_map, before, new_map, after, lineage)
  claim fairness.hides_no_trap(result.areas, before, after)
  claim fairness.hides_no_opened_turn(result.areas, before, after)
  claim fairness.counts_new_addresses(result, old_map, new_map, after, lineage)
  claim fairness.hides_no_stranding(result.areas, before, after)
  claim fairness.judges_roads_in_place(result.areas, before, after)
  claim fairness.guards_main_roads(result.areas, before, after)

  var areas = new_areas(before, after, lineage, unserved_entrances(old_map, new_map, after))
  spec bare = areas
  area_of = index_of(areas)
  var addresses = List<Text>(), moved_addresses = List<Text>()
  for id, address in new_map.addresses {
    invariant areas.size == bare.size and every at, area in areas {
      area.problem == bare[at].problem and area.segments == bare[at].segments
    }

    invariant every other: Text {
      is_lost = fairness.is_lost(other, old_map, before, new_map, after, bare)
      addresses.count_of(other) == if is_lost and not _rest.has(other) { 1 } else { 0 }
    }

    invariant every other: Text {
      areas.sum(area => area.addresses.count_of(other)) + moved_addresses.count_of(other)
        == addresses.count_of(other)
    }

    was_served = old_map.addresses.get(id).map(earlier => is_served(before, earlier))
    if not is_cut_off(address, was_served, after, area_of) { continue }
    addresses.push(id)

    // With entrances in several areas, it counts in the first. Traps come before the others.
    numbers = address.segments.filter_map(segment => area_of.get(segment).map(area => Int(area)))
    if numbers.min() is some(first) {
      areas[first].addresses.push(id)
    } else {
      moved_addresses.push(id)
    }
  }

  prove every id: Text {
    fairness.is_in_area(areas, id) == fairness.is_in_area(bare, id)
  }

  proof fairness.fairness_does_no_harm(areas, before, after, lineage)
  connected_segment_count = after.roads.segments.count((id, _) => after.is_connected(id) == true)
  ForVehicle { vehicle: after.vehicle, connected_segment_count, areas, addresses, moved_addresses }
}

// The entrances of the new addresses that have no connected one.
fn unserved_entrances(old_map: RoadMap, new_map: RoadMap, after: Survey) -> Set<Text> {
  claim every id, address in new_map.addresses {
    if not old_map.addresses.has(id) and not fairness.serves(after, address) {
      every segment in address.segments { result.has(segment) }
    }
  }

  var entrances = Set<Text>()
  for id, address in new_map.addresses {
    if not old_map.addresses.has(id) and not is_served(after, address) {
      entrances.extend(address.segments)
    }
  }

  entrances
}

// The areas with a new problem, as yet without their addresses. These four steps decide each road's
// problem, and nothing changes it afterward.
fn new_areas(before: Survey, after: Survey, lineage: Lineage, unserved: Set<Text>) -> List<Area> {
  proved require lineage.respects(before.roads, after.roads)
  claim fairness.are_fair(result, before, after, lineage)
  claim every area in result { fairness.is_named_fairly(area, before, after, lineage) }
  claim every area in result { area.addresses.is_empty() }
  claim every segment in 0..after.roads.segments.size {
    id = after.roads.segments.key_at(segment)
    if unserved.has(id)
        and not fairness.connects(after, segment)
        and lineage.origins[segment * 2].has(:new) {
      fairness.is_in_area(result, id)
    }
  }

  pasts = history.pasts(before, after, lineage)

  // 1. Each road is judged by how it stands with the main network.
  by_connection = comparison.connection_problems(before, after, lineage, pasts)

  // 2. A road that strands drivers becomes `trapped`, unless it's `isolated`.
  with_stranding = stranding.with_stranding(by_connection, before, after, lineage, pasts)

  // 3. New roads that still have no problem become `unreachable`, if they cut off a new address.
  problems = estates.with_estates(with_stranding, unserved, after, lineage)

  // 4. Once roads are in areas, an `unreachable` one with an old main road becomes `severed`.
  with_severed(areas_of(problems, before, after, lineage), before, after, lineage, pasts)
}

// Puts the roads that have a problem into areas, in the order that a report lists them.
fn areas_of(problems: [Problem?], before: Survey, after: Survey, lineage: Lineage) -> List<Area> {
  require problems.size == after.roads.segments.size
  claim every area in result { area.problem is not :severed and area.addresses.is_empty() }
  claim every segment, problem in problems {
    id = after.roads.segments.key_at(segment)
    (if problem is not none and problem != :severed { fairness.is_in_area(result, id) })
      and every area in result {
        if area.segments.has(id) { area.problem == problem }
      }
  }

  in_order = [Problem.trapped, :isolated, :unreachable]
  var areas = List<Area>()
  for at, problem in in_order {
    invariant every segment, found in problems {
      if found is some(kind) and in_order[..at].has(kind) {
        fairness.is_in_area(areas, after.roads.segments.key_at(segment))
      }
    }

    areas.append(
      areas_with(problem, problems.map(found => found == problem), before, after, lineage)
    )
  }

  areas
}

fn areas_with(
  problem: Problem,
  is_flagged: [Bool],
  before: Survey,
  after: Survey,
  lineage: Lineage,
) -> List<Area> {
  require is_flagged.size == after.roads.segments.size
  claim every area in result { area.problem == problem and area.addresses.is_empty() }
  claim every segment, flag in is_flagged {
    flag == fairness.is_in_area(result, after.roads.segments.key_at(segment))
  }

  adjoining(after.roads, is_flagged).map(members => Area {
    problem,
    segments: ids_of(after.roads, members),
    boundary: boundary.restrictions(before.roads, after, lineage, members, problem),
  })
}

fn with_severed(
  take areas: List<Area>,
  before: Survey,
  after: Survey,
  lineage: Lineage,
  pasts: [Past],
) -> List<Area> {
  require pasts.size == after.roads.lanes.size
  proved require history.are_pasts(pasts, before, lineage)
  proved require every area in areas { area.problem is not :severed }
  claim result.size == (old areas).size
  claim every at, area in result {
    given = (old areas)[at]
    (area.problem == given.problem or (given.problem is :unreachable and area.problem is :severed))
      and fairness.is_named_fairly(area, before, after, lineage)
      and area.segments == given.segments
      and area.addresses == given.addresses
  }

  for edit area in areas {
    if area.problem is :unreachable and has_old_main_road(area, before, after, lineage, pasts) {
      area.problem = :severed
    }
  }

  areas
}

// Whether it holds a road that isn't too low, and that some match makes a connected main road.
fn has_old_main_road(
  area: Area,
  before: Survey,
  after: Survey,
  lineage: Lineage,
  pasts: [Past],
) -> Bool {
  require pasts.size == after.roads.lanes.size
  proved require history.are_pasts(pasts, before, lineage)
  claim result == any segment in 0..after.roads.segments.size {
    area.segments.has(after.roads.segments.key_at(segment))
      and fairness.is_old_main_road(segment, before, after, lineage)
  }

  area.segments.any(id => {
    segment = after.roads.segments.position(id) else panic("an area's roads are on the map")
    pasts[lanes_of(segment)[0]].road_was_connected_main
      and network.fits(after.vehicle, after.roads.segments.value_at(segment))
  })
}

fn ids_of(roads: Network, segments: Set<Size>) -> List<Text> {
  claim every segment in 0..roads.segments.size {
    result.has(roads.segments.key_at(segment)) == segments.has(segment)
  }

  segments.map(segment => Text(roads.segments.key_at(segment)))
}

// The number of each segment's area.
fn index_of(areas: [Area]) -> Map<Text, Size> {
  claim every id: Text { result.has(id) == fairness.is_in_area(areas, id) }

  var area_of = Map<Text, Size>()
  for number, area in areas {
    for at, segment in area.segments {
      invariant every id: Text {
        area_of.has(id) == (fairness.is_in_area(areas[..number], id) or area.segments[..at].has(id))
      }

      area_of[segment] = number
    }
  }

  area_of
}

fn is_cut_off(
  address: Address,
  was_served: Bool?,
  after: Survey,
  area_of: Map<Text, Size>,
) -> Bool {
  claim result
    == (not fairness.serves(after, address)
      and (was_served else address.segments.any(id => area_of.has(id))))

  blame.is_newly_cut_off(was_served, address.segments.map(segment => Entrance {
    is_connected: after.is_connected(segment) == true,
    has_new_problem: area_of.has(segment),
  }))
}

fn is_served(survey: Survey, address: Address) -> Bool {
  claim result == fairness.serves(survey, address)

  address.segments.any(segment => survey.is_connected(segment) == true)
}

// Splits the flagged segments into sets that meet at junctions.
fn adjoining(roads: Network, is_flagged: [Bool]) -> List<Set<Size>> {
  require is_flagged.size == roads.segments.size
  claim every segment, flag in is_flagged { flag == result.any(group => group.has(segment)) }

  labels = roads.group_segments(segments => segments.filter(segment => is_flagged[segment]))
  var groups = Map<Size, Set<Size>>()
  for segment, label in labels {
    invariant every other in 0..segment {
      if is_flagged[other] {
        groups.get(labels[other]) is some(group) and group.has(other)
      }
    }

    invariant every _, group in groups {
      every other in group { is_flagged.get(other) == true }
    }

    if is_flagged[segment] { groups.get_or_insert(label, Set()).add(segment) }
  }

  groups.values()
}
