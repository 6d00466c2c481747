// A map as a driver meets it. Each segment has two lanes, one for each direction, and a turn leads
// from the end of one lane to the start of another. Exploring goes by lanes and not by junctions,
// because where a driver may go next depends on how they arrived.
import graph { UnionFind }
import ./road_map { RoadMap, RuleKind, Segment }
import ./vehicles { Vehicle }

// A turn rule, as it's kept on the lane that leads up to it. `onto` is a lane's number.
pub data Sign { rule_id: Text, kind: RuleKind, onto: Size, vehicles: List<Vehicle> }

pub fn Sign.forbids(self, vehicle: Vehicle, onto: Size) -> Bool {
  if not @vehicles.has(vehicle) { return false }
  match @kind {
    :ban => onto == @onto
    :only => onto != @onto
    :turnaround => false
  }
}

fn Sign.permits(self, vehicle: Vehicle, onto: Size) -> Bool {
  @kind is not :ban and @onto == onto and @vehicles.has(vehicle)
}

// `start` and `end` are junctions' numbers.
pub data Lane { start: Size, end: Size, is_wrong_way: Bool, signs: List<Sign> = [] }

pub fn lanes_of(segment: Size) -> [Size; 2] { [segment * 2, segment * 2 + 1] }
pub fn segment_of(lane: Size) -> Size { lane / 2 }

pub fn opposite(lane: Size) -> Size {
  if lane % 2 == 0 { lane + 1 } else { lane - 1 }
}

// A segment's or a junction's number is its position in its Map.
pub type Network {
  pub readonly segments: Map<Text, Segment> = Map(),
  pub readonly junctions: Map<Text, List<Size>> = Map(),  // The lanes that start at each.
  pub readonly lanes: List<Lane> = [],
}

// Lanes are numbered in order of their segment's id and then of their start's, so nothing depends
// on the order in which the map was edited, or on which way a two-way road was drawn.
pub fn Network.new(roads: RoadMap) -> Network {
  var network = Network {}
  for segment in roads.segments.values().sorted_by(segment => segment.id[..]) {
    (low, high) = if segment.from < segment.to {
      (segment.from[..], segment.to[..])
    } else {
      (segment.to[..], segment.from[..])
    }

    network.add_lane(segment, low, high)
    network.add_lane(segment, high, low)
    network.segments[segment.id] = segment
  }

  for rule_id, rule in roads.turn_rules {
    back = network.find_lane(rule.from_segment, rule.via)
      else panic("a rule is at its segments' junction")
    onto =
      network.find_lane(rule.to_segment, rule.via) else panic("a rule is at its segments' junction")
    vehicles: List<Vehicle> = if rule.vehicles is some(listed) { listed } else { copy Vehicle.all }
    network.lanes[opposite(back)].signs.push(Sign { rule_id, kind: rule.kind, onto, vehicles })
  }

  network
}

fn Network.add_lane(edit self, segment: Segment, from: Str, to: Str) {
  start = @junctions.position_or_insert(from, [])
  end = @junctions.position_or_insert(to, [])
  @junctions.value_at(start).push(@lanes.size)
  @lanes.push(Lane { start, end, is_wrong_way: segment.is_one_way and from != segment.from })
}

// The lane of this segment that starts at this junction.
pub fn Network.find_lane(self, segment_id: Str, start: Str) -> Size? {
  for lane in lanes_of(try @segments.position(segment_id)) {
    if @start_name(lane) == start { return lane }
  }

  none
}

pub fn Network.start_name(self, lane: Size) -> Str { @junctions.key_at(@lanes[lane].start) }
pub fn Network.end_name(self, lane: Size) -> Str { @junctions.key_at(@lanes[lane].end) }
pub fn Network.road_of(self, lane: Size) -> read Segment { @segments.value_at(segment_of(lane)) }

// The lanes that start where this one ends, whether or not they may be driven.
pub fn Network.lanes_after(self, lane: Size) -> [Size] { @junctions.value_at(@lanes[lane].end) }

pub fn fits(vehicle: Vehicle, segment: Segment) -> Bool {
  limit = segment.max_height_cm else return true
  vehicle.height_cm <= limit
}

pub fn Network.is_open(self, vehicle: Vehicle, lane: Size) -> Bool {
  not @lanes[lane].is_wrong_way and fits(vehicle, @road_of(lane))
}

// Whether there's room to turn around at the end of a lane. A sign may still forbid it.
pub fn Network.has_turning_place(self, vehicle: Vehicle, lane: Size) -> Bool {
  is_dead_end = @lanes_after(lane).size == 1
  is_dead_end or @lanes[lane].signs.any(sign => sign.permits(vehicle, opposite(lane)))
}

// `onto` is one of the lanes after `from`.
pub fn Network.may_turn(self, vehicle: Vehicle, from: Size, onto: Size) -> Bool {
  if not @is_open(vehicle, from) or not @is_open(vehicle, onto) { return false }
  if @lanes[from].signs.any(sign => sign.forbids(vehicle, onto)) { return false }
  onto != opposite(from) or @has_turning_place(vehicle, from)
}

// Every permitted turn, as the lane that it's from and the lane that it's onto.
pub fn Network.turns(self, vehicle: Vehicle) -> List<(Int, Int)> {
  var turns = List<(Int, Int)>()
  for from in 0..@lanes.size {
    for onto in @lanes_after(from) {
      if @may_turn(vehicle, from, onto) { turns.push((from, onto)) }
    }
  }

  turns
}

// Labels each segment with its group. `pick` is given the segments at each junction in turn, and
// those that it returns are put in one group.
pub fn Network.group_segments(self, pick: fn([Size]) -> List<Size>) -> List<Size> {
  var joined = UnionFind()
  for _, lanes in @junctions {
    picked = pick(lanes.map(segment_of))
    for segment in picked { _ = joined.union(picked[0], segment) }
  }

  joined.labels(@segments.size)
}

// Finds a lane of another version of the map. It's the same lane if it keeps its segment's id, and
// either its start or its end.
pub fn Network.same_lane(self, other: Network, lane: Size) -> Size? {
  id = other.road_of(lane).id
  @find_lane(id, other.start_name(lane)) else @find_lane(id, other.end_name(lane)).map(opposite)
}

// Whether a segment of another version of the map joins the same two junctions in this one.
pub fn Network.has_in_place(self, segment: Segment) -> Bool {
  @find_lane(segment.id, segment.from) is some(lane) and @end_name(lane) == segment.to
}
