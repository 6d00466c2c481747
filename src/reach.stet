// Explores to and from the main road network, for one class of vehicle.
import graph { Graph }
import ./network { Network, lanes_of }
import ./search
import ./vehicles { Vehicle }

// How a lane stands with the main road network. A `closed` one is the wrong way, or too low.
pub table Standing | can_reach: Bool | can_leave: Bool {
  connected        | true            | true
  trap             | true            | false
  no_way_in        | false           | true
  isolated         | false           | false
  closed           | false           | false
}

table standing(is_open: Bool, can_reach: Bool, can_leave: Bool) -> Standing {
  false | _     | _     => :closed
  true  | true  | true  => :connected
  true  | true  | false => :trap
  true  | false | true  => :no_way_in
  true  | false | false => :isolated
}

claim every is_open: Bool, can_reach: Bool, can_leave: Bool {
  (standing(is_open, can_reach, can_leave) is :connected) == (is_open and can_reach and can_leave)
}

pub type Reach {
  pub readonly standings: List<Standing>,  // By lane.
  turns: List<(Int, Int)>,
  main_lanes: List<Int>,
}

pub fn explore(roads: Network, vehicle: Vehicle) -> Reach {
  count = roads.lanes.size
  turns = roads.turns(vehicle)
  main_lanes = main_network(roads, turns)
  can_reach = search.reached(count, turns, main_lanes)
  can_leave = search.reached(count, turns.map(((from, onto)) => (onto, from)), main_lanes)
  standings = List.filled_by(
    count,
    lane => standing(roads.is_open(vehicle, lane), can_reach[lane], can_leave[lane]),
  )
  Reach { standings, turns, main_lanes }
}

// It has to be the same lane that's reached and left, since a driver can't turn around halfway.
pub fn Reach.is_connected(self, segment: Size) -> Bool {
  lanes_of(segment).any(lane => @standings[lane] is :connected)
}

// Flags the lanes that can be reached without first driving along one of those in `is_avoided`.
pub fn Reach.reached_avoiding(self, is_avoided: [Bool]) -> List<Bool> {
  search.reached(@standings.size, @turns.filter(((from, _)) => not is_avoided[from]), @main_lanes)
}

// A main road can be a trap too, so being marked as one isn't enough. Of the sets of lanes that all
// lead to each other, this is the one with the most main segments. A tie goes to the one with more
// lanes, and then to the one with the first main lane. It's empty if no main road leads back to
// itself.
fn main_network(roads: Network, turns: [(Int, Int)]) -> List<Int> {
  links = Graph.from_edges(roads.lanes.size, turns) else panic("each turn is between two lanes")
  parts = links.strongly_connected_components()
  var main_counts = Map<Int, Int>()
  for segment in 0..roads.segments.size {
    if not roads.segments.value_at(segment).is_main { continue }
    [there, back] = lanes_of(segment)
    main_counts.increment(parts.labels[there])
    if parts.labels[back] != parts.labels[there] { main_counts.increment(parts.labels[back]) }
  }

  circuits = main_counts.entry_list().filter(part => parts.members(part.key).size > 1)
  best = circuits.min_by(part => (-part.value, -parts.members(part.key).size)) else return []
  parts.members(best.key).map(lane => Int(lane))
}
