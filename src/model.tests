// A slow model of the rules, which shares no logic with the code.
import ./road_map { RoadMap, Segment }
import ./vehicles { Vehicle }

pub data Drive { id: Text, from: Text, to: Text, is_main: Bool }

// `gets_in` and `gets_out` go by the main network.
pub data Fate {
  drive: Drive,
  gets_in: Bool,
  gets_out: Bool,
  is_in_circuit: Bool,
  gets_to_circuit: Bool,
}

pub fn Fate.is_connected(self) -> Bool { @gets_in and @gets_out }

pub fn drives(roads: RoadMap, vehicle: Vehicle) -> List<Drive> {
  var all = List<Drive>()
  for id, road in roads.segments {
    if road.max_height_cm is some(limit) and limit < vehicle.height_cm { continue }
    all.push(Drive { id, from: road.from, to: road.to, is_main: road.is_main })
    if not road.is_one_way {
      all.push(Drive { id, from: road.to, to: road.from, is_main: road.is_main })
    }
  }

  all.sorted_by(drive => (drive.id[..], drive.from[..]))
}

pub fn may_follow(roads: RoadMap, vehicle: Vehicle, first: Drive, second: Drive) -> Bool {
  if first.to != second.from { return false }
  var may_turn_around =
    roads.segments.count((_, road) => road.from == first.to or road.to == first.to) == 1
  for _, rule in roads.turn_rules {
    if rule.from_segment != first.id or rule.via != first.to { continue }
    if rule.vehicles is some(listed) and not listed.has(vehicle) { continue }
    is_named = rule.to_segment == second.id
    if (rule.kind is :ban and is_named) or (rule.kind is :only and not is_named) { return false }
    if is_named { may_turn_around = true }
  }

  first.id != second.id or may_turn_around
}

pub fn fates(roads: RoadMap, vehicle: Vehicle) -> List<Fate> {
  all = drives(roads, vehicle)
  numbers = List.filled_by(all.size, i => i)
  var leads = all.map(first => all.map(second => may_follow(roads, vehicle, first, second)))
  for via in numbers {
    for a in numbers {
      for b in numbers {
        if leads[a][via] and leads[via][b] { leads[a][b] = true }
      }
    }
  }

  var hub: Int? = none, best = (0, 0)
  for a in numbers {
    circuit = numbers.filter(b => leads[a][b] and leads[b][a])
    main_ids = Set.of(circuit.filter(b => all[b].is_main).map(b => all[b].id))
    score = (Int(main_ids.size), Int(circuit.size))
    if all[a].is_main and score > best { (hub, best) = (a, score) }
  }

  is_in_circuit = numbers.map(a => numbers.any(b => all[b].is_main and leads[a][b] and leads[b][a]))
  numbers.map(a => Fate {
    drive: all[a],
    gets_in: hub is some(main) and leads[main][a],
    gets_out: hub is some(main) and leads[a][main],
    is_in_circuit: is_in_circuit[a],
    gets_to_circuit: numbers.any(b => is_in_circuit[b] and leads[a][b]),
  })
}

pub fn connected_drives(all: [Fate]) -> List<Drive> {
  all.filter(fate => fate.is_connected()).map(fate => fate.drive)
}

pub fn connected(all: [Fate]) -> Set<Text> { Set.of(connected_drives(all).map(drive => drive.id)) }

pub fn traps(all: [Fate]) -> List<Drive> {
  all.filter(fate => fate.gets_in and not fate.gets_out).map(fate => fate.drive)
}

// The starts, and those of the others that a driver gets to from them, by way of no other
// direction.
pub fn reached(roads: RoadMap, vehicle: Vehicle, starts: [Drive], others: [Drive]) -> List<Drive> {
  var found = copy starts, at = 0
  while at < found.size {
    for next in others {
      if may_follow(roads, vehicle, found[at], next) { found.push_unique(next) }
    }

    at += 1
  }

  found
}

pub fn main_in_circuits(all: [Fate]) -> List<Drive> {
  all.filter(fate => fate.drive.is_main and fate.is_in_circuit).map(fate => fate.drive)
}

pub fn stranded(roads: RoadMap, vehicle: Vehicle, all: [Fate], starts: [Drive]) -> List<Drive> {
  driven = reached(roads, vehicle, starts, all.map(fate => fate.drive))
  all.filter(fate => driven.has(fate.drive) and not fate.gets_to_circuit).map(fate => fate.drive)
}

pub fn far_end(road: Segment, junction: Str) -> Text? {
  if road.from == junction { road.to } else if road.to == junction { road.from } else { none }
}

pub fn is_in(roads: RoadMap, road: Segment) -> Bool {
  roads.segments.get(road.id) is some(same) and far_end(same, road.from) == road.to
}

// Every chain that replaces an old road, from its `from` to its `to`.
pub fn chains(before: RoadMap, after: RoadMap, road: Segment) -> List<List<Drive>> {
  if is_in(after, road) { return [] }
  var whole = List<List<Drive>>(), begun: List<List<Drive>> = [[]]
  while begun.pop() is some(chain) {
    from: Text = if chain.last() is some(last) { last.to } else { road.from }
    for id, piece in after.segments {
      to = far_end(piece, from) else continue
      if is_in(before, piece) or chain.any(drive => drive.to == to) { continue }
      longer = chain + [Drive { id, from, to, is_main: piece.is_main }]
      if to == road.to {
        whole.push(longer)
      } else if before.segments.all((_, other) => far_end(other, to) is none) {
        begun.push(longer)
      }
    }
  }

  whole
}

// Whether no road has two chains, and no segment is in two.
pub fn has_one_match(before: RoadMap, after: RoadMap) -> Bool {
  all = before.segments.map((_, road) => chains(before, after, road))
  ids = all.flat_map(of_road => of_road.flat_map(chain => chain.map(drive => drive.id)))
  all.all(of_road => of_road.size <= 1) and Set.of(ids).size == ids.size
}

// `fates` are the old ones, with each redrawn road's handed to its pieces. `old_ids` are the
// segments that aren't new, and `doubtful_ids` are those that more than one match fits.
pub data Inheritance { fates: List<Fate>, old_ids: Set<Text>, doubtful_ids: Set<Text> }

pub fn inherit(before: RoadMap, after: RoadMap, was: [Fate]) -> Inheritance {
  redrawn = before.segments.filter((_, road) => not chains(before, after, road).is_empty())
  pieces = redrawn.values()
    .flat_map(road => chains(before, after, road))
    .flat_map(chain => chain.map(piece => piece.id))
  var found = Inheritance {
    fates: was.filter(fate => not (redrawn.has(fate.drive.id) and pieces.has(fate.drive.id))),
    old_ids: Set.of(before.segments.keys() + pieces),
    doubtful_ids: Set.of(redrawn.keys().filter(id => not pieces.has(id))),
  }

  for id, road in redrawn {
    all = chains(before, after, road)
    ids = all.flat_map(chain => chain.map(piece => piece.id))
    is_shared = ids.any(piece => pieces.count(other => other == piece) > 1)
    has_moved_road = ids.any(piece => before.segments.has(piece) and not redrawn.has(piece))
    if all.size > 1 or is_shared or has_moved_road {
      found.doubtful_ids.extend(ids)
      continue
    }

    for fate in was.filter(fate => fate.drive.id == id) {
      for piece in all[0] {
        drive = if fate.drive.from == road.from {
          piece
        } else {
          Drive { ..piece, from: piece.to, to: piece.from }
        }

        found.fates.push(Fate { ..fate, drive })
      }
    }
  }

  found
}
