// A map as a driver meets it. Each segment has two lanes, one for each direction, and a turn leads
// from the end of one lane to the start of another. Exploring goes by lanes and not by junctions,
// because where a driver may go next depends on how they arrived.
part proofs/network

import graph { UnionFind }
import ./road_map { RoadMap, RuleKind, Segment, TurnRule }
import ./vehicles { Vehicle }

// A turn rule, as it's kept on the lane that leads up to it. `onto` is a lane's number.
pub data Sign { rule_id: Text, kind: RuleKind, onto: Size, vehicles: List<Vehicle> }

pub fn Sign.forbids(self, vehicle: Vehicle, onto: Size) -> Bool {
  if not @vehicles.has(vehicle) { return false }
  match @kind {
    :ban => onto == @onto
    :only => onto != @onto
    :turnaround => false
  }
}

fn Sign.permits(self, vehicle: Vehicle, onto: Size) -> Bool {
  @kind is not :ban and @onto == onto and @vehicles.has(vehicle)
}

// `start` and `end` are junctions' numbers.
pub data Lane { start: Size, end: Size, is_wrong_way: Bool, signs: List<Sign> = [] }

pub fn lanes_of(segment: Size) -> [Size; 2] { [segment * 2, segment * 2 + 1] }
pub fn segment_of(lane: Size) -> Size { lane / 2 }

pub fn opposite(lane: Size) -> Size {
  if lane % 2 == 0 { lane + 1 } else { lane - 1 }
}

// A segment's or a junction's number is its position in its Map.
pub type Network {
  pub readonly segments: Map<Text, Segment> = Map(),
  pub readonly junctions: Map<Text, List<Size>> = Map(),  // The lanes that start at each.
  pub readonly lanes: List<Lane> = [],
}
  claim @lanes.size == @segments.size * 2
  claim is_indexed(@junctions, @lanes)
  claim every lane in @lanes { lane.start != lane.end }
  claim every id, segment in @segments { segment.id == id }

  // Each segment has a lane from either end to the other.
  claim every number in 0..@segments.size {
    @lanes[number * 2].start == @lanes[number * 2 + 1].end
      and @lanes[number * 2].end == @lanes[number * 2 + 1].start
  }

  claim every number, lane in @lanes {
    runs_along(lane, @segments.value_at(number / 2), @junctions)
  }

// Whether a lane joins a segment's two ends, and is the wrong way just if it goes against a one-way
// one.
pub spec fn runs_along(lane: Lane, segment: Segment, junctions: Map<Text, List<Size>>) -> Bool {
  (start, end) = (junctions.key_at(lane.start), junctions.key_at(lane.end))
  (start == segment.from and end == segment.to and not lane.is_wrong_way)
    or (start == segment.to and end == segment.from and lane.is_wrong_way == segment.is_one_way)
}

// Whether each junction lists just the lanes that start there.
pub spec fn is_indexed(junctions: Map<Text, List<Size>>, lanes: [Lane]) -> Bool {
  (every number, lane in lanes {
    lane.start < junctions.size
      and lane.end < junctions.size
      and junctions.value_at(lane.start).has(number)
  })
    and every junction in 0..junctions.size {
      every lane in junctions.value_at(junction) {
        lane < lanes.size and lanes[lane].start == junction
      }
    }
}

// Lanes are numbered in order of their segment's id and then of their start's, so nothing depends
// on the order in which the map was edited, or on which way a two-way road was drawn.
pub fn Network.new(roads: RoadMap) -> Network {
  claim result.stands_for(roads)

  var network = Network {}
  segments = roads.segments.values().sorted_by(segment => segment.id[..])
  for at, segment in segments {
    invariant network.segments.values() == segments[..at]
    invariant every lane in network.lanes { lane.signs.is_empty() }

    network.add_segment(segment)
  }

  for at in 0..roads.turn_rules.size {
    invariant network.has_signs_for(roads.turn_rules.values()[..at])

    network.add_sign(roads.turn_rules.key_at(at), roads.turn_rules.value_at(at))
  }

  proof stands_for_its_map(network, roads)
  network
}

// Whether it has just the segments of that map, and permits just the turns that the map does.
pub spec fn Network.stands_for(self, roads: RoadMap) -> Bool {
  is_permutation(@segments.values(), roads.segments.values()) and every vehicle: Vehicle {
    every from in 0..@lanes.size {
      every onto in 0..@lanes.size {
        if @lanes[onto].start == @lanes[from].end {
          @is_permitted(vehicle, from, onto) == roads.permits(
            vehicle,
            @segments.value_at(from / 2),
            @junctions.key_at(@lanes[from].end),
            @segments.value_at(onto / 2),
          )
        }
      }
    }
  }
}

fn Network.add_segment(edit self, segment: Segment) {
  require not @segments.has(segment.id), segment.from != segment.to
  claim @segments.values() == (old @segments).values() + [segment]
  claim if (old @lanes).all(lane => lane.signs.is_empty()) {
    @lanes.all(lane => lane.signs.is_empty())
  }

  (low, high) = if segment.from < segment.to {
    (segment.from[..], segment.to[..])
  } else {
    (segment.to[..], segment.from[..])
  }

  start = @junctions.position_or_insert(low, [])
  end = @junctions.position_or_insert(high, [])
  @junctions.value_at(start).push(@lanes.size)
  @lanes.push(Lane { start, end, is_wrong_way: segment.is_one_way and low != segment.from })
  @junctions.value_at(end).push(@lanes.size)
  @lanes.push(Lane {
    start: end,
    end: start,
    is_wrong_way: segment.is_one_way and high != segment.from,
  })

  @segments[segment.id] = segment
}

fn Network.add_sign(edit self, rule_id: Str, rule: TurnRule) {
  claim identical(@segments, old @segments)
  claim every rules: [TurnRule] {
    if (old self).has_signs_for(rules) { @has_signs_for(rules + [rule]) }
  }

  back = @find_lane(rule.from_segment, rule.via) else panic("a rule is at its segments' junction")
  onto = @find_lane(rule.to_segment, rule.via) else panic("a rule is at its segments' junction")
  vehicles: List<Vehicle> = if rule.vehicles is some(listed) { listed } else { copy Vehicle.all }
  @lanes[opposite(back)].signs.push(Sign { rule_id, kind: rule.kind, onto, vehicles })
}

// The lane of this segment that starts at this junction.
pub fn Network.find_lane(self, segment_id: Str, start: Str) -> Size? {
  claim if result is some(lane) { lane < @lanes.size }
  claim every number, lane in @lanes {
    (result == number)
      == (@segments.key_at(number / 2) == segment_id and @junctions.key_at(lane.start) == start)
  }

  segment = try @segments.position(segment_id)
  [there, back] = lanes_of(segment)
  prove @start_name(there) != @start_name(back)
  if @start_name(there) == start { there } else if @start_name(back) == start { back } else { none }
}

pub fn Network.start_name(self, lane: Size) -> Str { @junctions.key_at(@lanes[lane].start) }
pub fn Network.end_name(self, lane: Size) -> Str { @junctions.key_at(@lanes[lane].end) }
pub fn Network.road_of(self, lane: Size) -> read Segment { @segments.value_at(segment_of(lane)) }

// The lanes that start where this one ends, whether or not they may be driven.
pub fn Network.lanes_after(self, lane: Size) -> [Size] { @junctions.value_at(@lanes[lane].end) }

// The lanes that end where this one starts, likewise.
pub fn Network.lanes_before(self, lane: Size) -> List<Size> {
  claim every other in result {
    other < @lanes.size and @lanes[other].end == @lanes[lane].start
  }

  claim every number, other in @lanes {
    if other.end == @lanes[lane].start { result.has(number) }
  }

  @junctions.value_at(@lanes[lane].start).map(opposite)
}

pub fn fits(vehicle: Vehicle, segment: Segment) -> Bool {
  limit = segment.max_height_cm else return true
  vehicle.height_cm <= limit
}

pub fn Network.is_open(self, vehicle: Vehicle, lane: Size) -> Bool {
  claim result == @may_drive(vehicle, lane)

  not @lanes[lane].is_wrong_way and fits(vehicle, @road_of(lane))
}

// Whether there's room to turn around at the end of a lane. A sign may still forbid it.
pub fn Network.has_turning_place(self, vehicle: Vehicle, lane: Size) -> Bool {
  is_dead_end = @lanes_after(lane).all(next => next == opposite(lane))
  is_dead_end or @lanes[lane].signs.any(sign => sign.permits(vehicle, opposite(lane)))
}

// Whether a vehicle may drive along a lane.
pub spec fn Network.may_drive(self, vehicle: Vehicle, lane: Int) -> Bool {
  0 <= lane < @lanes.size
    and not @lanes[lane].is_wrong_way
    and (if @segments.value_at(lane / 2).max_height_cm is some(limit) {
      vehicle.height_cm <= limit
    })
}

// What a permitted turn is, for claims. It shares nothing with `may_turn`.
pub spec fn Network.is_permitted(self, vehicle: Vehicle, from: Int, onto: Int) -> Bool {
  if not @may_drive(vehicle, from) or not @may_drive(vehicle, onto) { return false }
  lane = @lanes[from]
  is_obeyed = every sign in lane.signs {
    if sign.vehicles.has(vehicle) {
      sign.kind != if sign.onto == onto { :ban } else { :only }
    }
  }

  is_u_turn = from / 2 == onto / 2
  is_dead_end = every other, next in @lanes {
    if next.start == lane.end { other == onto }
  }

  is_named = any sign in lane.signs { sign.vehicles.has(vehicle) and sign.onto == onto }
  @lanes[onto].start == lane.end and is_obeyed and (not is_u_turn or is_dead_end or is_named)
}

// `onto` is one of the lanes after `from`.
pub fn Network.may_turn(self, vehicle: Vehicle, from: Size, onto: Size) -> Bool {
  proved require from < @lanes.size
    and onto < @lanes.size
    and @lanes[onto].start == @lanes[from].end
  claim result == @is_permitted(vehicle, from, onto)

  if not @is_open(vehicle, from) or not @is_open(vehicle, onto) { return false }
  if @lanes[from].signs.any(sign => sign.forbids(vehicle, onto)) { return false }
  onto != opposite(from) or @has_turning_place(vehicle, from)
}

// Whether `turns` has each permitted turn from the first `count` lanes.
pub spec fn Network.lists_turns(self, vehicle: Vehicle, turns: [(Int, Int)], count: Int) -> Bool {
  every from in 0..count {
    every onto in 0..@lanes.size {
      if @is_permitted(vehicle, from, onto) { turns.has((from, onto)) }
    }
  }
}

// Every permitted turn, as the lane that it's from and the lane that it's onto.
pub fn Network.turns(self, vehicle: Vehicle) -> List<(Int, Int)> {
  claim every turn in result { @is_permitted(vehicle, turn.0, turn.1) }
  claim @lists_turns(vehicle, result, @lanes.size)

  var turns = List<(Int, Int)>()
  for from in 0..@lanes.size {
    for at, onto in @lanes_after(from) {
      invariant every next in @lanes_after(from)[..at] {
        if @is_permitted(vehicle, from, next) { turns.has((from, next)) }
      }

      if @may_turn(vehicle, from, onto) { turns.push((from, onto)) }
    }
  }

  turns
}

// Labels each segment with its group. `pick` is given the segments at each junction in turn, and
// those that it returns are put in one group.
pub fn Network.group_segments(self, pick: fn([Size]) -> List<Size>) -> List<Size> {
  var joined = UnionFind()
  for _, lanes in @junctions {
    picked = pick(lanes.map(segment_of))
    for segment in picked { _ = joined.union(picked[0], segment) }
  }

  joined.labels(@segments.size)
}

// Whether a lane of another version of the map is this one, with the same id, start and end.
pub spec fn Network.is_same_lane(self, lane: Int, other: Network, other_lane: Int) -> Bool {
  0 <= lane < @lanes.size
    and 0 <= other_lane < other.lanes.size
    and @segments.key_at(lane / 2) == other.segments.key_at(other_lane / 2)
    and @junctions.key_at(@lanes[lane].start)
      == other.junctions.key_at(other.lanes[other_lane].start)
    and @junctions.key_at(@lanes[lane].end) == other.junctions.key_at(other.lanes[other_lane].end)
}

// Whether another version of the map still has this lane.
pub spec fn Network.stays_in(self, lane: Int, other: Network) -> Bool {
  any other_lane in 0..other.lanes.size { @is_same_lane(lane, other, other_lane) }
}

// Finds a lane of another version of the map. It's the same lane if it keeps its segment's id, and
// either its start or its end.
pub fn Network.same_lane(self, other: Network, lane: Size) -> Size? {
  claim every own in 0..@lanes.size {
    if @is_same_lane(own, other, lane) { result == own }
  }

  claim if result is some(own) {
    own < @lanes.size and @road_of(own).id == other.road_of(lane).id
  }

  id = other.road_of(lane).id
  @find_lane(id, other.start_name(lane)) else @find_lane(id, other.end_name(lane)).map(opposite)
}

// Whether a segment of another version of the map joins the same two junctions in this one.
pub fn Network.has_in_place(self, segment: Segment) -> Bool {
  @find_lane(segment.id, segment.from) is some(lane) and @end_name(lane) == segment.to
}
