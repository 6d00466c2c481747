// Why a network permits just the turns that its map does.
part of network

// Whether each lane has a sign for each rule that it leads up to, and no others.
spec fn Network.has_signs_for(self, rules: [TurnRule]) -> Bool {
  every lane in 0..@lanes.size {
    (every rule in rules {
      if @leads_up_to(lane, rule) {
        any sign in @lanes[lane].signs { @shows(sign, rule) }
      }
    })
      and every sign in @lanes[lane].signs {
        any rule in rules { @leads_up_to(lane, rule) and @shows(sign, rule) }
      }
  }
}

spec fn Network.leads_up_to(self, lane: Int, rule: TurnRule) -> Bool {
  0 <= lane < @lanes.size
    and @segments.key_at(lane / 2) == rule.from_segment
    and @junctions.key_at(@lanes[lane].end) == rule.via
}

spec fn Network.shows(self, sign: Sign, rule: TurnRule) -> Bool {
  sign.kind == rule.kind
    and sign.onto < @lanes.size
    and @segments.key_at(sign.onto / 2) == rule.to_segment
    and @junctions.key_at(@lanes[sign.onto].start) == rule.via
    and every vehicle: Vehicle { sign.vehicles.has(vehicle) == rule.binds(vehicle) }
}

proof fn stands_for_its_map(network: Network, roads: RoadMap) {
  require is_permutation(network.segments.values(), roads.segments.values())
  require network.has_signs_for(roads.turn_rules.values())
  claim network.stands_for(roads)

  prove every vehicle: Vehicle {
    every from in 0..network.lanes.size {
      every onto in 0..network.lanes.size {
        if network.lanes[onto].start == network.lanes[from].end {
          network.is_permitted(vehicle, from, onto) == roads.permits(
            vehicle,
            network.segments.value_at(from / 2),
            network.junctions.key_at(network.lanes[from].end),
            network.segments.value_at(onto / 2),
          )
        }
      }
    }
  } by {
    permits_as_map_does(network, roads, vehicle, from, onto)
  }
}

proof fn permits_as_map_does(
  network: Network,
  roads: RoadMap,
  vehicle: Vehicle,
  from: Int,
  onto: Int,
) {
  require 0 <= from < network.lanes.size, 0 <= onto < network.lanes.size
  require network.lanes[onto].start == network.lanes[from].end
  require is_permutation(network.segments.values(), roads.segments.values())
  require network.has_signs_for(roads.turn_rules.values())
  claim network.is_permitted(vehicle, from, onto) == roads.permits(
    vehicle,
    network.segments.value_at(from / 2),
    network.junctions.key_at(network.lanes[from].end),
    network.segments.value_at(onto / 2),
  )

  lane = network.lanes[from]
  via = network.junctions.key_at(lane.end)
  (first, second) = (network.segments.value_at(from / 2), network.segments.value_at(onto / 2))
  prove network.may_drive(vehicle, from) == (first.admits(vehicle) and first.leads_to(via))
  prove network.may_drive(vehicle, onto) == (second.admits(vehicle) and second.leads_from(via))
  prove (from / 2 == onto / 2) == (first.id == second.id)
  prove every other in 0..network.lanes.size {
    if network.segments.key_at(other / 2) == second.id
        and network.junctions.key_at(network.lanes[other].start) == via {
      other == onto
    }
  } by {
    lanes_differ(network, other, onto)
  }

  prove every rule in roads.turn_rules.values() {
    network.leads_up_to(from, rule) == (rule.from_segment == first.id and rule.via == via)
  }

  prove every rule in roads.turn_rules.values() {
    every sign in lane.signs {
      if rule.via == via and network.shows(sign, rule) {
        (sign.onto == onto) == (rule.to_segment == second.id)
      }
    }
  }

  if from / 2 == onto / 2 { dead_ends_agree(network, roads, onto) }
}

proof fn dead_ends_agree(network: Network, roads: RoadMap, back: Int) {
  require 0 <= back < network.lanes.size
  require is_permutation(network.segments.values(), roads.segments.values())
  claim (every other, next in network.lanes {
    if next.start == network.lanes[back].start { other == back }
  })
    == roads.is_dead_end(
      network.segments.value_at(back / 2),
      network.junctions.key_at(network.lanes[back].start),
    )

  start = network.lanes[back].start
  via = network.junctions.key_at(start)
  prove every number in 0..network.segments.size {
    (network.segments.value_at(number).from == via or network.segments.value_at(number).to == via)
      == (network.lanes[number * 2].start == start or network.lanes[number * 2 + 1].start == start)
  }

  prove every number in 0..network.segments.size {
    roads.segments.values().has(network.segments.value_at(number))
  }

  prove every segment in roads.segments.values() { network.segments.values().has(segment) }
}

// A lane is known by its segment's id and its start's name.
proof fn lanes_differ(network: Network, a: Int, b: Int) {
  require 0 <= a < network.lanes.size, 0 <= b < network.lanes.size
  require network.segments.key_at(a / 2) == network.segments.key_at(b / 2)
  require network.junctions.key_at(network.lanes[a].start)
    == network.junctions.key_at(network.lanes[b].start)
  claim a == b

  prove a / 2 == b / 2
}
