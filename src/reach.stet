// Explores to and from the main road network, for one class of vehicle.
part proofs/reach

import graph { Graph }
import ./network { Network, lanes_of }
import ./search
import ./vehicles { Vehicle }

// How a lane stands with the main road network. A `closed` one is the wrong way, or too low.
pub table Standing | can_reach: Bool | can_leave: Bool {
  connected        | true            | true
  trap             | true            | false
  no_way_in        | false           | true
  isolated         | false           | false
  closed           | false           | false
}

table standing(is_open: Bool, can_reach: Bool, can_leave: Bool) -> Standing {
  false | _     | _     => :closed
  true  | true  | true  => :connected
  true  | true  | false => :trap
  true  | false | true  => :no_way_in
  true  | false | false => :isolated
}

claim every is_open: Bool, can_reach: Bool, can_leave: Bool {
  (standing(is_open, can_reach, can_leave) is :connected) == (is_open and can_reach and can_leave)
}

// Whether permitted turns lead from one lane to another, without first driving along one of those
// in `is_avoided`. They do just if every set of lanes that has the first, and can't be left, has
// the other.
pub spec fn leads(
  roads: Network,
  vehicle: Vehicle,
  from: Int,
  to: Int,
  is_avoided: [Bool],
) -> Bool {
  opaque
  every inside: [Bool] {
    if inside.get(from) == true and has_no_exit(roads, vehicle, inside, is_avoided) {
      inside.get(to) == true
    }
  }
}

pub spec fn has_no_exit(
  roads: Network,
  vehicle: Vehicle,
  inside: [Bool],
  is_avoided: [Bool],
) -> Bool {
  every from in 0..roads.lanes.size {
    every onto in 0..roads.lanes.size {
      if inside.get(from) == true
          and is_avoided.get(from) != true
          and roads.is_permitted(vehicle, from, onto) {
        inside.get(onto) == true
      }
    }
  }
}

pub type Reach {
  pub readonly standings: List<Standing>,  // By lane.
  pub readonly hub: Size?,                 // A lane of the main network, if there is one.
  turns: List<(Int, Int)>,
}

// Whether each lane's standing is what the permitted turns make it.
pub spec fn Reach.describes(self, roads: Network, vehicle: Vehicle) -> Bool {
  @standings.size == roads.lanes.size
    and (if @hub is some(hub) { hub < roads.lanes.size })
    and are_turns_of(roads, vehicle, @turns)
    and every lane, found in @standings {
      is_open = roads.may_drive(vehicle, lane)
      (found is :closed) == not is_open
        and found.can_reach
          == (is_open and @hub is some(hub) and leads(roads, vehicle, hub, lane, []))
        and found.can_leave
          == (is_open and @hub is some(hub) and leads(roads, vehicle, lane, hub, []))
    }
}

pub spec fn are_turns_of(roads: Network, vehicle: Vehicle, turns: [(Int, Int)]) -> Bool {
  roads.lists_turns(vehicle, turns, roads.lanes.size)
    and every turn in turns { roads.is_permitted(vehicle, turn.0, turn.1) }
}

pub fn explore(roads: Network, vehicle: Vehicle) -> Reach {
  claim result.describes(roads, vehicle)

  count = roads.lanes.size
  turns = roads.turns(vehicle)
  hub = main_lane(roads, turns)
  can_reach = search.reached(count, turns, starts(hub))
  turns_back = turns.map(((from, onto)) => (onto, from))
  can_leave = search.reached(count, turns_back, starts(hub))
  proof search_finds_ways_in(roads, vehicle, turns, hub, [], can_reach)
  proof search_finds_ways_out(roads, vehicle, turns, turns_back, hub, can_leave)
  standings = List.filled_by(
    count,
    lane => standing(roads.is_open(vehicle, lane), can_reach[lane], can_leave[lane]),
  )
  Reach { standings, hub, turns }
}

// It has to be the same lane that's reached and left, since a driver can't turn around halfway.
pub fn Reach.is_connected(self, segment: Size) -> Bool {
  lanes_of(segment).any(lane => @standings[lane] is :connected)
}

// Flags the lanes that can be reached without first driving along one of those in `is_avoided`.
pub fn Reach.reached_avoiding(
  self,
  roads: Network,
  vehicle: Vehicle,
  is_avoided: [Bool],
) -> List<Bool> {
  proved require @describes(roads, vehicle)
  claim result.size == roads.lanes.size
  claim every lane, is_reached in result {
    is_reached == (@hub is some(hub) and leads(roads, vehicle, hub, lane, is_avoided))
  }

  turns = @turns.filter(((from, _)) => not is_avoided[from])
  is_reached = search.reached(@standings.size, turns, starts(@hub))
  proof search_finds_ways_in(roads, vehicle, turns, @hub, is_avoided, is_reached)
  is_reached
}

fn starts(hub: Size?) -> List<Int> {
  if hub is some(lane) { [lane] } else { [] }
}

// A main road can be a trap too, so being marked as one isn't enough. Of the sets of lanes that all
// lead to each other, the main network is the one with the most main segments. A tie goes to the
// one with more lanes, and then to the one with the first main lane. This returns one of its main
// lanes, or none if no main road leads back to itself.
fn main_lane(roads: Network, turns: [(Int, Int)]) -> Size? {
  claim if result is some(lane) { lane < roads.lanes.size and roads.road_of(lane).is_main }

  links = Graph.from_edges(roads.lanes.size, turns) else panic("each turn is between two lanes")
  parts = links.strongly_connected_components()
  var main_counts = Map<Int, Int>()
  for segment in 0..roads.segments.size {
    if not roads.segments.value_at(segment).is_main { continue }
    [there, back] = lanes_of(segment)
    main_counts.increment(parts.labels[there])
    if parts.labels[back] != parts.labels[there] { main_counts.increment(parts.labels[back]) }
  }

  circuits = main_counts.entry_list().filter(part => parts.members(part.key).size > 1)
  best = try circuits.min_by(part => (-part.value, -parts.members(part.key).size))
  lane = parts.members(best.key).first_where(lane => roads.road_of(lane).is_main)
    else panic("only sets with a main lane were counted")
  Size(lane)
}
