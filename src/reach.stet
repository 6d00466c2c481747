// Explores to and from the main road network, for one class of vehicle.
part proofs/reach

import graph { Graph }
import ./network { Network, lanes_of }
import ./search { Links }
import ./vehicles { Vehicle }

// How a lane stands with the main road network. A `closed` one is the wrong way, or too low.
pub table Standing | can_reach: Bool | can_leave: Bool {
  connected        | true            | true
  trap             | true            | false
  no_way_in        | false           | true
  isolated         | false           | false
  closed           | false           | false
}

table standing(is_open: Bool, can_reach: Bool, can_leave: Bool) -> Standing {
  false | _     | _     => :closed
  true  | true  | true  => :connected
  true  | true  | false => :trap
  true  | false | true  => :no_way_in
  true  | false | false => :isolated
}

claim every is_open: Bool, can_reach: Bool, can_leave: Bool {
  (standing(is_open, can_reach, can_leave) is :connected) == (is_open and can_reach and can_leave)
}

// Whether permitted turns lead from one lane to another, without first driving along one of those
// in `is_avoided`. They do just if every set of lanes that has the first, and can't be left, has
// the other.
pub spec fn leads(
  roads: Network,
  vehicle: Vehicle,
  from: Int,
  to: Int,
  is_avoided: [Bool],
) -> Bool {
  opaque
  every inside: [Bool] {
    if inside.get(from) == true and has_no_exit(roads, vehicle, inside, is_avoided) {
      inside.get(to) == true
    }
  }
}

pub spec fn has_no_exit(
  roads: Network,
  vehicle: Vehicle,
  inside: [Bool],
  is_avoided: [Bool],
) -> Bool {
  every from in 0..roads.lanes.size {
    every onto in 0..roads.lanes.size {
      if inside.get(from) == true
          and is_avoided.get(from) != true
          and roads.is_permitted(vehicle, from, onto) {
        inside.get(onto) == true
      }
    }
  }
}

pub type Reach {
  pub readonly standings: List<Standing>,  // By lane.
  pub readonly hub: Size?,                 // A lane of the main network, if there is one.
  pub readonly is_in_circuit: List<Bool>,  // By lane.
  gets_to_circuit: List<Bool>,
  turns: Links,
}

// Whether each lane's standing is what the permitted turns make it.
pub spec fn Reach.describes(self, roads: Network, vehicle: Vehicle) -> Bool {
  @standings.size == roads.lanes.size
    and @is_in_circuit.size == roads.lanes.size
    and (if @hub is some(hub) { hub < roads.lanes.size })
    and @turns.graph.node_count == roads.lanes.size
    and are_turns_of(roads, vehicle, @turns.steps)
    and flags_ways_to_circuits(roads, vehicle, @is_in_circuit, @gets_to_circuit)
    and every lane, found in @standings {
      is_open = roads.may_drive(vehicle, lane)
      (found is :closed) == not is_open
        and found.can_reach
          == (is_open and @hub is some(hub) and leads(roads, vehicle, hub, lane, []))
        and found.can_leave
          == (is_open and @hub is some(hub) and leads(roads, vehicle, lane, hub, []))
    }
}

pub spec fn are_turns_of(roads: Network, vehicle: Vehicle, turns: [(Int, Int)]) -> Bool {
  roads.lists_turns(vehicle, turns, roads.lanes.size)
    and every turn in turns { roads.is_permitted(vehicle, turn.0, turn.1) }
}

// Whether permitted turns lead from a lane to any that's in a circuit.
pub spec fn leads_to_circuit(
  roads: Network,
  vehicle: Vehicle,
  is_in_circuit: [Bool],
  lane: Int,
) -> Bool {
  any end, is_in in is_in_circuit { is_in and leads(roads, vehicle, lane, end, []) }
}

pub spec fn flags_ways_to_circuits(
  roads: Network,
  vehicle: Vehicle,
  is_in_circuit: [Bool],
  flags: [Bool],
) -> Bool {
  opaque
  flags.size == roads.lanes.size and every lane, flag in flags {
    flag == leads_to_circuit(roads, vehicle, is_in_circuit, lane)
  }
}

pub fn explore(roads: Network, vehicle: Vehicle) -> Reach {
  claim result.describes(roads, vehicle)

  count = roads.lanes.size
  turns = Links(count, roads.turns(vehicle))
  turns_back = Links(count, turns.steps.map(((from, onto)) => (onto, from)))
  (is_in_circuit, hub) = circuits(roads, turns.graph)
  can_reach = turns.reached(starts(hub))
  can_leave = turns_back.reached(starts(hub))
  proof search_finds_ways_in(roads, vehicle, turns.steps, starts(hub), [], can_reach)
  proof search_finds_ways_out(roads, vehicle, turns.steps, turns_back.steps, starts(hub), can_leave)
  ends = List.filled_by(count, lane => Int(lane)).filter(lane => is_in_circuit[lane])
  gets_to_circuit = turns_back.reached(ends)
  proof search_finds_ways_out(roads, vehicle, turns.steps, turns_back.steps, ends, gets_to_circuit)
  prove flags_ways_to_circuits(roads, vehicle, is_in_circuit, gets_to_circuit)
  standings = List.filled_by(
    count,
    lane => standing(roads.is_open(vehicle, lane), can_reach[lane], can_leave[lane]),
  )
  Reach { standings, hub, is_in_circuit, gets_to_circuit, turns }
}

// It has to be the same lane that's reached and left, since a driver can't turn around halfway.
pub fn Reach.is_connected(self, segment: Size) -> Bool {
  lanes_of(segment).any(lane => @standings[lane] is :connected)
}

// Flags the lanes that can be reached without first driving along one of those in `is_avoided`.
pub fn Reach.reached_avoiding(
  self,
  roads: Network,
  vehicle: Vehicle,
  is_avoided: [Bool],
) -> List<Bool> {
  proved require @describes(roads, vehicle)
  claim result.size == roads.lanes.size
  claim every lane, is_reached in result {
    is_reached == (@hub is some(hub) and leads(roads, vehicle, hub, lane, is_avoided))
  }

  @reached_from(roads, vehicle, starts(@hub), is_avoided)
}

// The same, for drivers who start on any of these lanes.
pub fn Reach.reached_from(
  self,
  roads: Network,
  vehicle: Vehicle,
  lanes: [Int],
  is_avoided: [Bool],
) -> List<Bool> {
  proved require @describes(roads, vehicle)
  claim result.size == roads.lanes.size
  claim every lane, is_reached in result {
    is_reached == any start in lanes { leads(roads, vehicle, start, lane, is_avoided) }
  }

  turns = Links(@standings.size, @turns.steps.filter(((from, _)) => not is_avoided[from]))
  is_reached = turns.reached(lanes)
  proof search_finds_ways_in(roads, vehicle, turns.steps, lanes, is_avoided, is_reached)
  is_reached
}

// Flags the lanes that drivers get to from these, and that have no way to any circuit.
pub fn Reach.stranded(self, roads: Network, vehicle: Vehicle, lanes: [Int]) -> List<Bool> {
  proved require @describes(roads, vehicle)
  claim result.size == roads.lanes.size
  claim every lane, is_stranded in result {
    is_stranded
      == ((any start in lanes { leads(roads, vehicle, start, lane, []) })
        and not leads_to_circuit(roads, vehicle, @is_in_circuit, lane))
  }

  is_reached = @turns.reached(lanes)
  proof search_finds_ways_in(roads, vehicle, @turns.steps, lanes, [], is_reached)
  List.filled_by(is_reached.size, lane => is_reached[lane] and not @gets_to_circuit[lane])
}

fn starts(hub: Size?) -> List<Int> {
  if hub is some(lane) { [lane] } else { [] }
}

// A circuit is a set of lanes that all lead to each other, and that has a main one. This flags
// their lanes, and returns a main lane of the main network, or none if there's no circuit.
//
// A main road can be a trap too, so being marked as one isn't enough. The main network is the
// circuit with the most main segments. A tie goes to the one with more lanes, and then to the one
// with the first main lane.
fn circuits(roads: Network, turns: Graph) -> (List<Bool>, Size?) {
  require turns.node_count == roads.lanes.size
  claim result.0.size == roads.lanes.size
  claim if result.1 is some(lane) { lane < roads.lanes.size and roads.road_of(lane).is_main }

  parts = turns.strongly_connected_components()
  var main_counts = Map<Int, Int>()
  for segment in 0..roads.segments.size {
    if not roads.segments.value_at(segment).is_main { continue }
    [there, back] = lanes_of(segment)
    main_counts.increment(parts.labels[there])
    if parts.labels[back] != parts.labels[there] { main_counts.increment(parts.labels[back]) }
  }

  main_counts.retain((part, _) => parts.members(part).size > 1)
  is_in_circuit = parts.labels.map(part => main_counts.has(part))
  ranked = main_counts.entry_list()
  best = ranked.min_by(part => (-part.value, -parts.members(part.key).size))
    else return (is_in_circuit, none)
  lane = parts.members(best.key).first_where(lane => roads.road_of(lane).is_main)
    else panic("only sets with a main lane were counted")
  (is_in_circuit, Size(lane))
}
