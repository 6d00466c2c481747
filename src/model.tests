// Compares the findings for random batches with a slow model, which shares no logic with the code.
import random
import ./findings { ForVehicle }
import ./road_map { Address, RoadMap, RuleKind, Segment, TurnRule }
import ./vehicles { Vehicle }

// ## The model

data Drive { id: Text, from: Text, to: Text, is_main: Bool }
data Fate { drive: Drive, gets_in: Bool, gets_out: Bool }

fn drives(roads: RoadMap, vehicle: Vehicle) -> List<Drive> {
  var all = List<Drive>()
  for id, road in roads.segments {
    if road.max_height_cm is some(limit) and limit < vehicle.height_cm { continue }
    all.push(Drive { id, from: road.from, to: road.to, is_main: road.is_main })
    if not road.is_one_way {
      all.push(Drive { id, from: road.to, to: road.from, is_main: road.is_main })
    }
  }

  all.sorted_by(drive => (drive.id[..], drive.from[..]))
}

fn may_follow(roads: RoadMap, vehicle: Vehicle, first: Drive, second: Drive) -> Bool {
  if first.to != second.from { return false }
  var may_turn_around =
    roads.segments.count((_, road) => road.from == first.to or road.to == first.to) == 1
  for _, rule in roads.turn_rules {
    if rule.from_segment != first.id or rule.via != first.to { continue }
    if rule.vehicles is some(listed) and not listed.has(vehicle) { continue }
    is_named = rule.to_segment == second.id
    if (rule.kind is :ban and is_named) or (rule.kind is :only and not is_named) { return false }
    if is_named { may_turn_around = true }
  }

  first.id != second.id or may_turn_around
}

fn fates(roads: RoadMap, vehicle: Vehicle) -> List<Fate> {
  all = drives(roads, vehicle)
  numbers = List.filled_by(all.size, i => i)
  var leads = all.map(first => all.map(second => may_follow(roads, vehicle, first, second)))
  for via in numbers {
    for a in numbers {
      for b in numbers {
        if leads[a][via] and leads[via][b] { leads[a][b] = true }
      }
    }
  }

  var hub: Int? = none, best = (0, 0)
  for a in numbers {
    circuit = numbers.filter(b => leads[a][b] and leads[b][a])
    main_ids = Set.of(circuit.filter(b => all[b].is_main).map(b => all[b].id))
    score = (Int(main_ids.size), Int(circuit.size))
    if all[a].is_main and score > best { (hub, best) = (a, score) }
  }

  numbers.map(a => Fate {
    drive: all[a],
    gets_in: hub is some(main) and leads[main][a],
    gets_out: hub is some(main) and leads[a][main],
  })
}

fn connected(all: [Fate]) -> Set<Text> {
  Set.of(all.filter(fate => fate.gets_in and fate.gets_out).map(fate => fate.drive.id))
}

fn traps(all: [Fate]) -> List<Drive> {
  all.filter(fate => fate.gets_in and not fate.gets_out).map(fate => fate.drive)
}

fn far_end(road: Segment, junction: Str) -> Text? {
  if road.from == junction { road.to } else if road.to == junction { road.from } else { none }
}

fn is_in(roads: RoadMap, road: Segment) -> Bool {
  roads.segments.get(road.id) is some(same) and far_end(same, road.from) == road.to
}

// Every chain that replaces an old road, from its `from` to its `to`.
fn chains(before: RoadMap, after: RoadMap, road: Segment) -> List<List<Drive>> {
  if is_in(after, road) { return [] }
  var whole = List<List<Drive>>(), begun: List<List<Drive>> = [[]]
  while begun.pop() is some(chain) {
    from: Text = if chain.last() is some(last) { last.to } else { road.from }
    for id, piece in after.segments {
      to = far_end(piece, from) else continue
      if is_in(before, piece) or chain.any(drive => drive.to == to) { continue }
      longer = chain + [Drive { id, from, to, is_main: piece.is_main }]
      if to == road.to {
        whole.push(longer)
      } else if before.segments.all((_, other) => far_end(other, to) is none) {
        begun.push(longer)
      }
    }
  }

  whole
}

// Whether no road has two chains, and no segment is in two.
fn has_one_match(before: RoadMap, after: RoadMap) -> Bool {
  all = before.segments.map((_, road) => chains(before, after, road))
  ids = all.flat_map(of_road => of_road.flat_map(chain => chain.map(drive => drive.id)))
  all.all(of_road => of_road.size <= 1) and Set.of(ids).size == ids.size
}

// `fates` are the old ones, with each redrawn road's handed to its pieces. `old_ids` are the
// segments that aren't new, and `doubtful_ids` are those that more than one match fits.
data Inheritance { fates: List<Fate>, old_ids: Set<Text>, doubtful_ids: Set<Text> }

fn inherit(before: RoadMap, after: RoadMap, was: [Fate]) -> Inheritance {
  redrawn = before.segments.filter((_, road) => not chains(before, after, road).is_empty())
  pieces = redrawn.values()
    .flat_map(road => chains(before, after, road))
    .flat_map(chain => chain.map(piece => piece.id))
  var found = Inheritance {
    fates: was.filter(fate => not (redrawn.has(fate.drive.id) and pieces.has(fate.drive.id))),
    old_ids: Set.of(before.segments.keys() + pieces),
    doubtful_ids: Set.of(redrawn.keys().filter(id => not pieces.has(id))),
  }

  for id, road in redrawn {
    all = chains(before, after, road)
    ids = all.flat_map(chain => chain.map(piece => piece.id))
    is_shared = ids.any(piece => pieces.count(other => other == piece) > 1)
    has_moved_road = ids.any(piece => before.segments.has(piece) and not redrawn.has(piece))
    if all.size > 1 or is_shared or has_moved_road {
      found.doubtful_ids.extend(ids)
      continue
    }

    for fate in was.filter(fate => fate.drive.id == id) {
      for piece in all[0] {
        drive = if fate.drive.from == road.from {
          piece
        } else {
          Drive { ..piece, from: piece.to, to: piece.from }
        }

        found.fates.push(Fate { ..fate, drive })
      }
    }
  }

  found
}

// ## Random maps

fn random_edit(edit rng: random.Rng, edit roads: RoadMap) {
  (id, other) = ("s{rng.below(9)}", "s{rng.below(9)}")
  (from, to) = ("J{rng.below(7)}", "J{rng.below(7)}")
  match rng.below(10) {
    0 => _ = roads.segments.swap_remove(id)
    1..=3 => {
      max_height_cm: road_map.Centimeters? = if rng.below(6) == 0 { 340 } else { none }
      (is_one_way, is_main) = (rng.below(3) == 0, rng.below(3) == 0)
      roads.segments[id] = Segment { id, from, to, is_one_way, is_main, max_height_cm }
    }
    4 => roads.addresses[from] = Address { id: from, segments: [id, other] }
    else => {
      kind = RuleKind.all[rng.below(3)]
      vehicles: road_map.Vehicles? = if rng.below(4) == 0 { some([:van]) } else { none }
      roads.turn_rules[to] = TurnRule {
        id: to,
        kind,
        from_segment: id,
        via: from,
        to_segment: other,
        vehicles,
      }
    }
  }
}

// Leaves out the edits that the service would refuse.
fn edited(edit rng: random.Rng, roads: RoadMap, tries: Int) -> RoadMap {
  var kept = copy roads
  for _ in 0..tries {
    var next = copy kept
    random_edit(edit rng, edit next)
    kept = next.after([]) catch _ { continue }
  }

  kept
}

// Splits a road into one, two or three pieces, of which one or none keeps its id. Its turn rules
// and addresses move to the pieces, so a driver would notice nothing.
fn redraw(edit rng: random.Rng, edit roads: RoadMap, road: Segment) {
  count = 1 + rng.below(3)
  keeper = rng.below(count * 2)
  ids = List.filled_by(count, i => if i == keeper { "{road.id}" } else { "{road.id}.{i}" })
  _ = roads.segments.swap_remove(road.id)
  for i, id in ids {
    var from = if i == 0 { "{road.from}" } else { "X{road.id}.{i}" }
    var to = if i == count - 1 { "{road.to}" } else { "X{road.id}.{i + 1}" }
    if not road.is_one_way and rng.below(2) == 0 { swap(edit from, edit to) }
    roads.segments[id] = Segment { ..road, id, from, to }
  }

  for _, edit rule in roads.turn_rules {
    piece = ids[if rule.via == road.from { 0 } else { count - 1 }]
    if rule.from_segment == road.id { rule.from_segment = piece }
    if rule.to_segment == road.id { rule.to_segment = piece }
  }

  for _, edit address in roads.addresses {
    address.segments = address.segments.map(id => {
      if id == road.id { road_map.Name(ids[rng.below(count)]) } else { id }
    })
  }
}

fn partly_redrawn(edit rng: random.Rng, roads: RoadMap) -> RoadMap {
  var redrawn = copy roads
  for _, road in roads.segments {
    if rng.below(3) == 0 { redraw(edit rng, edit redrawn, road) }
  }

  redrawn
}

// Adds roads, which may join the pieces of others, changes restrictions, and removes roads that
// weren't redrawn.
fn worked_on(edit rng: random.Rng, before: RoadMap, redrawn: RoadMap) -> RoadMap {
  var kept = copy redrawn
  for step in 0..=rng.below(4) {
    all = kept.segments.values()
    if all.is_empty() { break }
    (road, other) = (all[rng.below(all.size)], all[rng.below(all.size)])
    (id, is_one_way) = ("new{step}", rng.below(2) == 0)
    var next = copy kept
    match rng.below(8) {
      0 | 1 => next.segments[id] = Segment { id, from: road.from, to: other.to, is_one_way }
      2 => next.segments[id] = Segment { id, from: road.to, to: "N", is_one_way }
      3 => next.segments[road.id] = Segment { ..road, from: road.to, to: road.from, is_one_way }
      4 => next.segments[road.id].max_height_cm = if road.max_height_cm is none {
        300
      } else {
        none
      }
      5 => next.turn_rules[id] = TurnRule {
        id,
        kind: :only,
        from_segment: road.id,
        via: road.to,
        to_segment: road.id,
      }
      6 => next.addresses[id] = Address { id, segments: [road.id] }
      else => if is_in(before, road) { _ = next.segments.swap_remove(road.id) }
    }

    // Replacing a road that's removed would be one more redrawing.
    if redrawn.segments.any(
      (_, gone) => not next.segments.has(gone.id) and not chains(before, next, gone).is_empty()
    ) {
      continue
    }

    kept = next.after([]) catch _ { continue }
  }

  kept
}

// ## The comparison

fn check_roads(found: ForVehicle, past: Inheritance, was: [Fate], now: [Fate]) {
  (was_connected, is_connected) = (connected(past.fates), connected(now))
  (old_traps, new_traps) =
    (traps(was), traps(now).filter(drive => not traps(past.fates).has(drive)))
  blamed = found.areas.flat_map(area => area.segments)
  excepted =
    found.areas.filter(area => area.problem is not :unreachable).flat_map(area => area.segments)
  expect found.connected_segment_count == is_connected.size
  expect Set.of(blamed).size == blamed.size

  for fate in now {
    id = fate.drive.id
    if was_connected.has(id) and not is_connected.has(id) { expect blamed.has(id) }
  }

  for drive in new_traps {
    was_safe = past.fates.any(fate => fate.drive == drive and fate.gets_in and fate.gets_out)
    if was_safe or old_traps.is_empty() { expect excepted.has(drive.id) }
  }

  for id in blamed {
    if past.doubtful_ids.has(id) {
      expect not is_connected.has(id) or traps(now).any(drive => drive.id == id)
      continue
    }

    is_newly_disconnected =
      not is_connected.has(id) and (was_connected.has(id) or not past.old_ids.has(id))
    expect is_newly_disconnected or new_traps.any(drive => drive.id == id)
  }
}

fn check_addresses(
  found: ForVehicle,
  before: RoadMap,
  after: RoadMap,
  was: Set<Text>,
  now: Set<Text>,
) {
  for id, address in after.addresses {
    is_in_area = address.segments.any(road => found.areas.any(area => area.segments.has(road)))
    was_fine = if before.addresses.get(id) is some(earlier) {
      earlier.segments.any(road => was.has(road))
    } else {
      is_in_area
    }

    is_lost = was_fine and not address.segments.any(road => now.has(road))
    expect found.addresses.count(listed => listed == id) == if is_lost { 1 } else { 0 }
    listings = found.areas.sum(area => area.addresses.count(listed => listed == id))
    expect listings == if is_lost and is_in_area { 1 } else { 0 }
  }
}

test "random batches agree with the model" {
  set_time_limit(120s)
  var rng = random.new(1), trapping = 0, cutting_off = 0
  for _ in 0..1500 {
    before = edited(edit rng, RoadMap {}, 50)
    after = edited(edit rng, before, 6)
    all = findings.assess(before, after)
    for found in all.vehicles {
      (was, now) = (fates(before, found.vehicle), fates(after, found.vehicle))
      check_roads(found, inherit(before, after, was), was, now)
      check_addresses(found, before, after, connected(was), connected(now))
    }

    if all.needs_exception() { trapping += 1 }
    if not all.addresses().is_empty() { cutting_off += 1 }
  }

  // The batches are varied enough to mean something.
  expect 200 < trapping < 1300 and cutting_off > 100
}

test "a batch that changes nothing is blamed for nothing, however broken the map is" (seed: u32) {
  var rng = random.new(seed)
  roads = edited(edit rng, RoadMap {}, 50)
  expect findings.assess(roads, roads).vehicles
    .all(found => found.areas.is_empty() and found.addresses.is_empty())
}

// ## Redrawn roads

// The main network is chosen by a count of segments and then by id, so redrawing can move it, if
// only to the other way around a ring. Then the redrawing itself changes what's connected.
fn keeps_main_network(before: RoadMap, redrawn: RoadMap) -> Bool {
  Vehicle.all.all(vehicle => {
    now = fates(redrawn, vehicle).filter(fate => fate.gets_in and fate.gets_out)
    fates(before, vehicle).filter(fate => fate.gets_in and fate.gets_out).all(was => {
      now.any(fate => fate.drive.id.starts_with(was.drive.id) and fate.drive.from == was.drive.from)
    })
  })
}

fn blame_of(found: ForVehicle) -> List<Text> {
  found.areas.map(area => "{area.problem} {area.segments} {area.addresses} {area.boundary}")
    + ["moved {found.moved_addresses}"]
}

test "redrawing roads within a batch is judged as if that had been released first" {
  set_time_limit(120s)
  var rng = random.new(2), exact = 0, in_doubt = 0, trapping = 0
  for _ in 0..2000 {
    before = edited(edit rng, RoadMap {}, 50)
    redrawn = partly_redrawn(edit rng, before)
    after = worked_on(edit rng, before, redrawn)
    if not keeps_main_network(before, redrawn) { continue }

    (together, apart) = (findings.assess(before, after), findings.assess(redrawn, after))
    if has_one_match(before, after) {
      exact += 1
      expect together.vehicles.map(blame_of) == apart.vehicles.map(blame_of)
    } else {
      in_doubt += 1
    }

    // However many matches fit, nothing is hidden and no exception is spared.
    if apart.needs_exception() {
      trapping += 1
      expect together.needs_exception()
    }

    for i, found in together.vehicles {
      blamed = Set.of(found.areas.flat_map(area => area.segments))
      expect apart.vehicles[i].areas.all(area => area.segments.all(id => blamed.has(id)))
      expect apart.vehicles[i].addresses.all(id => found.addresses.has(id))
    }
  }

  expect exact > 500 and in_doubt > 200 and trapping > 200
}

// Whether another road has the same ends, direction and limit, so that either fits the other's
// pieces.
fn has_twin(roads: RoadMap, road: Segment) -> Bool {
  reversed = Segment { ..road, from: road.to, to: road.from }
  roads.segments.any((id, other) => {
    alike = Segment { ..other, id: road.id, is_main: road.is_main }
    id != road.id and (alike == road or (alike == reversed and not road.is_one_way))
  })
}

test "a batch that only redraws roads is blamed for nothing, however broken the map is" {
  set_time_limit(120s)
  var rng = random.new(3), tried = 0
  for _ in 0..2000 {
    before = edited(edit rng, RoadMap {}, 50)
    after = partly_redrawn(edit rng, before)
    if not keeps_main_network(before, after) { continue }
    tried += 1
    replaced = RoadMap { segments: before.segments.filter((id, _) => not after.segments.has(id)) }
    has_twins = replaced.segments.any((_, road) => has_twin(replaced, road))
    for found in findings.assess(before, after).vehicles {
      expect found.addresses.is_empty() and (found.areas.is_empty() or has_twins)
    }
  }

  expect tried > 1800
}
