// A slow model of a whole report, but for its boundaries, written from README.md and NOTES.md.
import ./blame { Problem }
import ./model {
  Drive, Fate, chains, connected, connected_drives, fates, far_end, main_in_circuits, may_follow,
  reached, stranded, traps,
}
import ./model_matches { Match, Way, match_roads }
import ./road_map { RoadMap, Segment }
import ./vehicles { Vehicle }

pub data ExpectedArea { problem: Problem, segments: List<Text>, addresses: List<Text> = [] }
pub data Expected { areas: List<ExpectedArea> = [], moved_addresses: List<Text> = [] }

// A batch, as one class of vehicle finds it.
data Case {
  before: RoadMap,
  after: RoadMap,
  vehicle: Vehicle,
  was: List<Fate>,
  now: List<Fate>,
  matches: Map<Way, Set<Match>>,
}

pub fn report(before: RoadMap, after: RoadMap, vehicle: Vehicle) -> Expected {
  (was, now) = (fates(before, vehicle), fates(after, vehicle))
  case = Case { before, after, vehicle, was, now, matches: match_roads(before, after).matches }
  stranding = case.newly_stranded()
  var problems = Map.of(after.segments.keys(), id => {
    problem = case.problem_of(id)
    (id, if problem != :isolated and stranding.has(id) { some(Problem.trapped) } else { problem })
  })

  unlisted = after.segments.keys().filter(id => {
    problems[id] is none and not connected(now).has(id) and case.road_matches(id).has(:new)
  })

  for id, address in after.addresses {
    if before.addresses.has(id) or address.segments.any(road => connected(now).has(road)) {
      continue
    }

    for entrance in address.segments.filter(road => unlisted.has(road)) {
      for road in spread(after, entrance, unlisted, _ => true) { problems[road] = :unreachable }
    }
  }

  var expected = Expected {}
  for problem in [Problem.trapped, :isolated, :unreachable] {
    var left = after.segments.keys().sorted().filter(id => problems[id] == problem)
    while left.first() is some(first) {
      segments = spread(after, first, left, _ => true).keys().sorted()
      left.retain(id => not segments.has(id))
      is_severed = problem is :unreachable and segments.any(id => case.was_main_and_is_open(id))
      expected.areas.push(ExpectedArea {
        problem: if is_severed { :severed } else { problem },
        segments,
      })
    }
  }

  for id, address in after.addresses {
    if address.segments.any(road => connected(now).has(road)) { continue }
    earlier = before.addresses.get(id)
    if earlier is some(house) and not house.segments.any(road => connected(was).has(road)) {
      continue
    }

    if expected.areas.find_where(area => address.segments.any(road => area.segments.has(road)))
        is some(first) {
      expected.areas[first].addresses.push(id)
    } else if earlier is not none {
      expected.moved_addresses.push(id)
    }
  }

  expected
}

// The roads among `ids` that one of them leads to, through junctions that pass the test.
fn spread(roads: RoadMap, first: Str, ids: [Text], may_cross: fn(Str) -> Bool) -> Set<Text> {
  var found: Set<Text> = Set.of([Text(first)])
  for _ in ids {
    for id in ids {
      road = roads.segments[id]
      if [road.from[..], road.to[..]].any(
        end => found.any(other => touches(roads, other, end)) and may_cross(end)
      ) {
        found.add(id)
      }
    }
  }

  found
}

fn touches(roads: RoadMap, id: Str, junction: Str) -> Bool {
  far_end(roads.segments[id], junction) is not none
}

fn Case.problem_of(self, id: Str) -> Problem? {
  if traps(@now).any(drive => drive.id == id and @is_new_trap(drive)) { return :trapped }
  if connected(@now).has(id) or @was_disconnected(id) { return none }
  if not @was_connected(id) {
    return if @adds_to_old_area(id) { none } else { :unreachable }
  }

  open = @now.filter(fate => fate.drive.id == id)
  if open.is_empty() or open.any(fate => fate.gets_out) { return :unreachable }
  if open.any(fate => fate.gets_in) { :trapped } else { :isolated }
}

// The matches that count. Overlapping roads only do if one of them was connected.
fn Case.matches_of(self, way: Way) -> List<Match> {
  @matches[way].keys().filter(found => found is not :overlap(_) or @had_connection(found))
}

fn Case.road_matches(self, id: Str) -> List<Match> {
  road = @after.segments[id]
  @matches_of(Way { id, from: road.from, to: road.to })
    + @matches_of(Way { id, from: road.to, to: road.from })
}

fn roads_of(found: Match) -> List<Text> {
  match found {
    :way(way) => [way.id]
    :moved(id) => [id]
    :overlap(ids) => ids
    :new => []
  }
}

fn Case.had_connection(self, found: Match) -> Bool {
  roads_of(found).any(id => connected(@was).has(id))
}

fn Case.was_main_and_is_open(self, id: Str) -> Bool {
  @now.any(fate => fate.drive.id == id)
    and @road_matches(id)
      .flat_map(roads_of)
      .any(road => @before.segments[road].is_main and connected(@was).has(road))
}

fn Case.was_connected(self, id: Str) -> Bool {
  @road_matches(id).any(found => @had_connection(found))
}

fn Case.was_disconnected(self, id: Str) -> Bool {
  @road_matches(id).all(found => found is not :new and not @had_connection(found))
}

// Whether the disconnected roads that a new one joins include an old problem, and no road that the
// batch disconnected. They aren't joined by a junction that a connected road has.
fn Case.adds_to_old_area(self, id: Str) -> Bool {
  area = spread(@after, id, @after.segments.keys(), junction => {
    not connected(@now).any(road => touches(@after, road, junction))
  })

  area.any(road => @was_disconnected(road)) and not area.any(road => @was_connected(road))
}

fn way_of(drive: Drive) -> Way { Way { id: drive.id, from: drive.from, to: drive.to } }

fn Case.is_old_trap(self, drive: Drive) -> Bool {
  traps(@now).has(drive) and @matches_of(way_of(drive))
    .all(found => { traps(@was).any(trap => found == :way(way_of(trap))) })
}

fn Case.is_new_trap(self, trap: Drive) -> Bool {
  was_safe = @matches_of(way_of(trap)).any(found => {
    found is :overlap(_)
      or @was.any(fate => fate.is_connected() and found == :way(way_of(fate.drive)))
  })

  was_safe or @reached_without_old_traps().has(trap) or @has_new_way_in(trap)
}

fn Case.has_new_way_in(self, onto: Drive) -> Bool {
  safe = connected_drives(@now)
  safe.any(from => {
    may_follow(@after, @vehicle, from, onto)
      and (@was_not_permitted(from, onto) or @is_first_way_in(from, onto))
  })
}

// Whether a segment is a piece of a chain that goes through that junction.
fn Case.is_inside_chain(self, id: Str, junction: Str) -> Bool {
  @before.segments.any((_, road) => {
    chains(@before, @after, road).any(
      chain => chain[1..].any(piece => piece.from == junction)
        and chain.any(piece => piece.id == id)
    )
  })
}

// Whether the class couldn't make a turn, and no connected direction could turn in at that
// junction.
fn Case.is_first_way_in(self, from: Drive, onto: Drive) -> Bool {
  earlier = @matches[way_of(from)].keys().filter(found => found is not :overlap(_))
  if @is_inside_chain(onto.id, onto.from) {
    return from.id == onto.id
      or not earlier.all(found => found is :way(_) and @matches[way_of(onto)].has(found))
  }

  @old_drives(onto, with_overlaps: false).any(second => {
    ways_in = @was.filter(fate => may_follow(@before, @vehicle, fate.drive, second))
    ways_in.all(fate => not fate.is_connected()) and earlier.any(found => match found {
      :way(way) => (way == way_of(second).reversed()) == (from.id == onto.id)
        and not ways_in.any(fate => way.is_along(fate.drive))
      :moved(id) => not ways_in.any(fate => fate.drive.id == id)
      else => true
    })
  })
}

fn Case.was_not_permitted(self, from: Drive, onto: Drive) -> Bool {
  is_inside_chain = @is_inside_chain(from.id, from.to)
  for first in @old_drives(from, with_overlaps: is_inside_chain) {
    for second in @old_drives(onto, with_overlaps: false) {
      if first.to != second.from or (first.id == second.id) != (from.id == onto.id) { continue }
      if from.id == onto.id and is_inside_chain { return true }
      if not may_follow(@before, @vehicle, first, second) { return true }
    }
  }

  false
}

// The open directions that one may have been.
fn Case.old_drives(self, drive: Drive, with_overlaps: Bool) -> List<Drive> {
  @was.map(fate => fate.drive).filter(earlier => @matches[way_of(drive)].any(found => match found {
    :way(way) => way.is_along(earlier)
    :moved(id) => id == earlier.id
    :overlap(ids) => with_overlaps and ids.has(earlier.id)
    :new => false
  }))
}

fn Case.reached_without_old_traps(self) -> List<Drive> {
  safe = connected_drives(@now)
  reached(@after, @vehicle, safe, traps(@now).filter(drive => not @is_old_trap(drive)))
}

// The roads that the batch strands drivers on.
fn Case.newly_stranded(self) -> List<Text> {
  was_stuck = traps(@was) + stranded(@before, @vehicle, @was, main_in_circuits(@was))
  all = @now.map(fate => fate.drive)
  starts = main_in_circuits(@now) + all.filter(drive => drive.is_main and @was_in_circuit(drive))
  now_stranded = stranded(@after, @vehicle, @now, starts)
  still_stuck = (traps(@now) + now_stranded).filter(drive => {
    @matches[way_of(drive)].all(found => match found {
      :way(way) => was_stuck.any(earlier => way.is_along(earlier))
      :overlap(ids) => not ids.any(id => @had_circuit(id))
      :moved(_) | :new => false
    })
  })

  driven = reached(
    @after,
    @vehicle,
    starts.filter(drive => not still_stuck.has(drive)),
    all.filter(drive => not still_stuck.has(drive)),
  )
  now_stranded
    .filter(drive => not still_stuck.has(drive) and (@was_in_circuit(drive) or driven.has(drive)))
    .map(drive => drive.id)
}

fn Case.was_in_circuit(self, drive: Drive) -> Bool {
  @matches[way_of(drive)].any(found => match found {
    :way(way) => @was.any(fate => way.is_along(fate.drive) and fate.is_in_circuit)
    :moved(id) => not touches(@before, id, drive.to) and @had_circuit(id)
    :overlap(ids) => ids.any(id => @had_circuit(id))
    :new => false
  })
}

fn Case.had_circuit(self, id: Str) -> Bool {
  @was.any(fate => fate.drive.id == id and fate.is_in_circuit)
}
