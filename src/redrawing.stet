// Works out which road each segment was before a batch. A road is redrawn if the batch replaces it,
// between its same two junctions, by one segment or by a chain through junctions that it adds.
import graph { UnionFind }
import ./loops
import ./network { Network, lanes_of, opposite, segment_of }
import ./road_map { Centimeters }

// What a lane may have been before the batch.
pub type Origin =
  | lane(Size)    // That old lane.
  | moved(Size)   // That old segment, which had its id, but didn't start here.
  | tangle(Size)  // Any road of that tangle, in either direction.
  | new

pub data Lineage {
  origins: List<List<Origin>>,  // By lane. There's one, or several if several matches fit.
  is_gone: List<Bool>,  // By old lane: its road isn't in place, and may have no chain of its own.
  tangles: Tangles,
}

// A tangle is a redrawn road, along with the segments of every chain that fits it. Roads whose
// chains share a segment are in one tangle. Most have just one road and one chain.
pub data Tangles {
  of_road: List<Size?>,   // By segment, before the batch.
  of_piece: List<Size?>,  // By segment, after it.
}

// What holds however roads are matched: a lane that stays in place is itself and nothing else, and
// no other lane is taken for it.
pub spec fn Lineage.respects(self, before: Network, after: Network) -> Bool {
  @origins.size == after.lanes.size and every lane, origins in @origins {
    every was in 0..before.lanes.size {
      if before.is_same_lane(was, after, lane) {
        origins == [Origin.lane(was)]
      } else {
        not (origins.has(:lane(was)) and before.stays_in(was, after))
      }
    }
  }
}

// Whether each old lane among these origins has left its place.
spec fn have_left(origins: [Origin], before: Network, after: Network) -> Bool {
  every origin in origins {
    if origin is :lane(was) { has_left(was / 2, before, after) }
  }
}

spec fn has_left(road: Int, before: Network, after: Network) -> Bool {
  not before.stays_in(road * 2, after) and not before.stays_in(road * 2 + 1, after)
}

pub fn Lineage.new(before: Network, after: Network) -> Lineage {
  claim result.respects(before, after)

  maps = Maps {
    before,
    after,
    is_added: after.junctions.map((name, _) => not before.junctions.has(name)),
  }

  tangles = maps.tangles()
  var by_chain = List.filled(after.lanes.size, List<Origin>())
  var is_gone =
    List.filled_by(before.lanes.size, lane => not after.has_in_place(before.road_of(lane)))
  for name, lanes in after.junctions {
    invariant every origins in by_chain { have_left(origins, before, after) }

    old_lanes = before.junctions.get(name) else continue
    for tangle in Set.of(lanes.filter_map(lane => tangles.of_piece[segment_of(lane)])) {
      roads = old_lanes.filter(lane => tangles.of_road[segment_of(lane)] == tangle)
      stretches = lanes
        .filter(lane => tangles.of_piece[segment_of(lane)] == tangle)
        .map(lane => maps.stretch_from(lane, tangles))
      for road in roads { is_gone[road] = stretches.size < roads.size }
      for i, matched in maps.match_stretches(tangle, roads, stretches) {
        for lane in stretches[i] {
          for origin in matched {
            by_chain[lane].push_unique(origin)
            by_chain[opposite(lane)].push_unique(origin.reversed())
          }
        }
      }
    }
  }

  Lineage {
    origins: List.filled_by(
      after.lanes.size,
      lane => maps.origins_of(lane, by_chain[lane], tangles),
    ),
    is_gone,
    tangles,
  }
}

// All that a lane may have been, given what the chains that it's in make it.
fn Maps.origins_of(self, lane: Size, by_chain: [Origin], tangles: Tangles) -> List<Origin> {
  proved require have_left(by_chain, @before, @after)
  claim every was in 0..@before.lanes.size {
    if @before.is_same_lane(was, @after, lane) {
      result == [Origin.lane(was)]
    } else {
      not (result.has(:lane(was)) and @before.stays_in(was, @after))
    }
  }

  if @before.same_lane(@after, lane) is some(was)
      and @before.start_name(was) == @after.start_name(lane)
      and @before.end_name(was) == @after.end_name(lane) {
    return [:lane(was)]
  }

  var found = copy by_chain

  // A piece that no stretch reached lies between two forks.
  if found.is_empty() and tangles.of_piece[segment_of(lane)] is some(tangle) {
    found = [:tangle(tangle), :new]
  }

  found.append(@match_id(lane, tangles))
  if found.is_empty() { found.push(:new) }
  found
}

fn Origin.reversed(self) -> Origin {
  if self is :lane(lane) { :lane(opposite(lane)) } else { self }
}

// `is_added` flags the junctions of `after` that the batch added.
type Maps { before: read Network, after: read Network, is_added: List<Bool> }

// A segment is in a road's chain just if the two would make a loop. To keep a chain from going
// through an old junction, each web of new segments gets its own nodes for the ends of the roads
// that it replaces, and none for other old junctions.
fn Maps.tangles(self) -> Tangles {
  claim every road, tangle in result.of_road {
    if tangle is not none { has_left(road, @before, @after) }
  }

  webs = @webs()
  first_road = @after.segments.size  // An owner is a new segment, or an old one numbered from here.
  var nodes = Map<(Size, Size), ()>(), links = List<(Size, Size)>(), owners = List<Size>()
  for road in 0..@before.segments.size {
    invariant every owner in owners { has_left(owner - first_road, @before, @after) }

    segment = @before.segments.value_at(road)
    if @after.has_in_place(segment) { continue }
    from = @after.junctions.position(segment.from) else continue
    to = @after.junctions.position(segment.to) else continue
    prove has_left(road, @before, @after)
    for web in @webs_at(from, webs).intersection(@webs_at(to, webs)) {
      invariant every owner in owners { has_left(owner - first_road, @before, @after) }

      links.push(
        (nodes.position_or_insert((web, from), ()), nodes.position_or_insert((web, to), ()))
      )
      owners.push(first_road + road)
    }
  }

  redrawn = copy owners
  for piece, in_web in webs {
    web = in_web else continue
    lane = @after.lanes[lanes_of(piece)[0]]
    (from, to) = (lane.start, lane.end)
    if [from, to].all(junction => @is_added[junction] or nodes.has((web, junction))) {
      links.push(
        (nodes.position_or_insert((web, from), ()), nodes.position_or_insert((web, to), ()))
      )
      owners.push(piece)
    }
  }

  var joined = UnionFind(), first_owners = Map<Size, Size>()
  for link, label in loops.labels(nodes.size, links) {
    _ = joined.union(owners[link], first_owners.get_or_insert(label, owners[link]))
  }

  labels = joined.labels(first_road + @before.segments.size)
  with_road = Set.of(redrawn.map(owner => labels[owner]))
  of_piece: List<Size?> =
    labels[..first_road].map(label => if with_road.has(label) { some(label) } else { none })
  var of_road = List<Size?>.filled(@before.segments.size, none)
  for owner in redrawn {
    invariant every road, tangle in of_road {
      if tangle is not none { has_left(road, @before, @after) }
    }

    of_road[owner - first_road] = labels[owner]
  }

  Tangles { of_piece, of_road }
}

// Labels the segments that the batch drew. Those that meet at a junction that it added are one web.
fn Maps.webs(self) -> List<Size?> {
  var joined = UnionFind()
  for junction, is_added in @is_added {
    if not is_added { continue }
    lanes = @after.junctions.value_at(junction)
    for lane in lanes { _ = joined.union(segment_of(lanes[0]), segment_of(lane)) }
  }

  List.filled_by(@after.segments.size, segment => {
    if @before.has_in_place(@after.segments.value_at(segment)) {
      none
    } else {
      some(joined.find(segment))
    }
  })
}

fn Maps.webs_at(self, junction: Size, webs: [Size?]) -> Set<Size> {
  Set.of(@after.junctions.value_at(junction).filter_map(lane => webs[segment_of(lane)]))
}

// Lanes that lead from an old junction through a tangle, as far as a fork or another old junction.
type Stretch = List<Size>

fn Maps.stretch_from(self, first: Size, tangles: Tangles) -> Stretch {
  tangle = tangles.of_piece[segment_of(first)]
  var stretch: Stretch = [first], last = first
  while @is_added[@after.lanes[last].end] {
    [only] = @after.lanes_after(last)
        .filter(next => next != opposite(last) and tangles.of_piece[segment_of(next)] == tangle)
      else break
    stretch.push(only)
    last = only
  }

  stretch
}

// The origins of each of a tangle's stretches from one junction, given its old lanes from there.
fn Maps.match_stretches(
  self,
  tangle: Size,
  roads: [Size],
  stretches: [Stretch],
) -> List<List<Origin>> {
  claim every matched in result {
    every origin in matched {
      if origin is :lane(was) { roads.has(was) }
    }
  }

  roads_left = roads.filter(road => not stretches.any(stretch => @keeps_id(stretch, road)))
  stretches_left = stretches.filter(stretch => not roads.any(road => @keeps_id(stretch, road)))
  old_shapes = roads_left.map(road => shape_of(@before, [road]))
  shapes = stretches_left.map(stretch => shape_of(@after, stretch))
  do_pair_off = (old_shapes + shapes).all(shape => {
    old_shapes.count(other => other == shape) == shapes.count(other => other == shape)
  })

  var unnamed = roads_left.map(road => Origin.lane(road))
  if stretches_left.size > roads_left.size { unnamed.push(:new) }

  stretches.map(stretch => {
    named = roads.filter(road => @keeps_id(stretch, road))
    if not named.is_empty() { return named.map(road => Origin.lane(road)) }
    if do_pair_off {
      shape = shape_of(@after, stretch)
      return roads_left
        .filter(road => shape_of(@before, [road]) == shape)
        .map(road => Origin.lane(road))
    }

    ends_at_fork = @is_added[@after.lanes[stretch[stretch.size - 1]].end]
    if ends_at_fork { unnamed + [Origin.tangle(tangle)] } else { unnamed }
  })
}

// What tells roads that run side by side apart: where each ends, and how it's restricted at first.
data Shape { end: Str, is_one_way: Bool, is_wrong_way: Bool, max_height_cm: Centimeters? }

fn shape_of(roads: Network, lanes: [Size]) -> Shape {
  first = roads.road_of(lanes[0])
  Shape {
    end: roads.end_name(lanes[lanes.size - 1]),
    is_one_way: first.is_one_way,
    is_wrong_way: roads.lanes[lanes[0]].is_wrong_way,
    max_height_cm: first.max_height_cm,
  }
}

fn Maps.keeps_id(self, stretch: Stretch, old_lane: Size) -> Bool {
  segment = @after.segments.position(@before.road_of(old_lane).id) else return false
  stretch.any(lane => segment_of(lane) == segment)
}

// What a lane's id adds to its origins.
fn Maps.match_id(self, lane: Size, tangles: Tangles) -> List<Origin> {
  road = @before.segments.position(@after.road_of(lane).id) else return []
  same: List<Origin> = match @before.same_lane(@after, lane) {
    some(was) if @keeps_start(was, lane, tangles) => [:lane(was)]

    // It has that lane's connection to lose, but drivers now enter it somewhere else. So it may be
    // a new way into a trap, even if it was a trap before.
    some(was) => [:lane(was), :moved(road)]
    none => [:moved(road)]
  }

  if tangles.of_road[road] is none { return same }

  // A redrawn road is its pieces now, so it can't also excuse another road that has its id.
  if tangles.of_piece[segment_of(lane)] is none { same + [Origin.new] } else { [] }
}

// Whether a lane starts where an old one did, though the batch may have renamed that junction.
fn Maps.keeps_start(self, old_lane: Size, lane: Size, tangles: Tangles) -> Bool {
  (old_start, start) = (@before.start_name(old_lane), @after.lanes[lane].start)
  if @after.junctions.position(old_start) is some(kept) { return kept == start }
  @is_added[start] and @after.junctions.value_at(start).all(other => {
    id = @after.road_of(other).id
    is_new = not @before.segments.has(id) and tangles.of_piece[segment_of(other)] is none
    is_new or @before.find_lane(id, old_start) is not none
  })
}
