// Compares the findings for random batches with the model, and with each other.
import random
import ./blame { Problem }
import ./findings { ForVehicle }
import ./model {
  Drive, Fate, Inheritance, chains, connected, connected_drives, fates, has_one_match, inherit,
  main_in_circuits, may_follow, stranded, traps,
}
import ./model_matches { ways }
import ./model_report { Expected, ExpectedArea }
import ./random_maps {
  any_batch, batch_on_circuits, batch_on_main_roads, batch_on_turns, crowded, edited,
  partly_redrawn, with_moved_ends, with_other_rules, with_renamed_junction, worked_on,
}
import ./road_map { RoadMap, Segment }
import ./vehicles { Vehicle }

// ## The loose comparison
// This only puts bounds on a report: what it has to list, and what it may. The exact comparison
// below follows the same fine rules as the code, so it passes if a rule itself is wrong. These
// bounds go by where drivers can get to, and use neither model_report nor its matching, so they can
// catch that. They also cover `connected_segment_count` and each class's list of addresses, which
// the exact comparison leaves out.

test "a report on a random batch hides no plain harm, and blames no road without a reason" {
  set_time_limit(120s)
  var rng = random.new(1), trapping = 0, cutting_off = 0
  for _ in 0..1500 {
    before = edited(edit rng, RoadMap {}, 50)
    after = edited(edit rng, before, 6)
    all = findings.assess(before, after)
    for found in all.vehicles {
      bounds = Bounds(before, after, found.vehicle)
      bounds.check_road_counts(found)
      bounds.check_nothing_hidden(found)
      bounds.check_addresses(found)
      for id in blamed_roads(found) { expect bounds.may_blame(id) }
    }

    if all.needs_exception() { trapping += 1 }
    if not all.addresses().is_empty() { cutting_off += 1 }
  }

  // The batches are varied enough to mean something.
  expect 200 < trapping < 1300 and cutting_off > 100
}

fn blamed_roads(found: ForVehicle) -> List<Text> { found.areas.flat_map(area => area.segments) }

// What the bounds on one class's report are worked out from.
data Bounds {
  before: read RoadMap,
  after: read RoadMap,
  vehicle: Vehicle,
  was: List<Fate>,
  now: List<Fate>,
  inherited: Inheritance,
}

fn Bounds.new(before: RoadMap, after: RoadMap, vehicle: Vehicle) -> Bounds {
  (was, now) = (fates(before, vehicle), fates(after, vehicle))
  inherited = inherit(before, after, was)
  Bounds { before, after, vehicle, was, now, inherited }
}

fn Bounds.check_road_counts(self, found: ForVehicle) {
  expect found.connected_segment_count == connected(@now).size
  expect Set.of(blamed_roads(found)).size == blamed_roads(found).size
}

// An open road that loses its connection is listed. A new trap needs an exception if it was
// connected, or if there was no old trap for it to extend.
fn Bounds.check_nothing_hidden(self, found: ForVehicle) {
  lost = connected(@inherited.fates).difference(connected(@now))
  for fate in @now {
    if lost.has(fate.drive.id) { expect blamed_roads(found).has(fate.drive.id) }
  }

  for trap in @new_traps() {
    if connected_drives(@inherited.fates).has(trap) or traps(@was).is_empty() {
      expect found.areas.any(
        area => area.problem is not :unreachable and area.segments.has(trap.id)
      )
    }
  }
}

// An address is counted once if it's cut off, and is then listed once if it's on an area's road.
fn Bounds.check_addresses(self, found: ForVehicle) {
  (was, now) = (connected(@was), connected(@now))
  for id, address in @after.addresses {
    is_in_area = address.segments.any(road => found.areas.any(area => area.segments.has(road)))
    was_fine = if @before.addresses.get(id) is some(earlier) {
      earlier.segments.any(road => was.has(road))
    } else {
      is_in_area
    }

    is_lost = was_fine and not address.segments.any(road => now.has(road))
    expect found.addresses.count(listed => listed == id) == if is_lost { 1 } else { 0 }
    listings = found.areas.sum(area => area.addresses.count(listed => listed == id))
    expect listings == if is_lost and is_in_area { 1 } else { 0 }
  }
}

// These are all the reasons to list a road. If several matches fit it, any problem will do.
fn Bounds.may_blame(self, id: Str) -> Bool {
  if @inherited.doubtful_ids.has(id) { return @has_any_problem(id) }
  @is_newly_disconnected(id)
    or @new_traps().any(trap => trap.id == id)
    or @has_new_turn_into_trap(id)
    or @is_newly_stranded(id)
}

fn Bounds.has_any_problem(self, id: Str) -> Bool {
  not connected(@now).has(id) or (traps(@now) + @maybe_stranded()).any(drive => drive.id == id)
}

fn Bounds.is_newly_disconnected(self, id: Str) -> Bool {
  not connected(@now).has(id)
    and (connected(@inherited.fates).has(id) or not @inherited.old_ids.has(id))
}

fn Bounds.new_traps(self) -> List<Drive> {
  traps(@now).filter(drive => not traps(@inherited.fates).has(drive))
}

fn Bounds.has_new_turn_into_trap(self, id: Str) -> Bool {
  traps(@now).filter(trap => trap.id == id).any(trap => {
    has_first_way_in(@before, @after, @vehicle, @was, @now, trap)
      or ways_into(@after, @vehicle, @now, trap).any(from => {
        from.is_connected() and not may_follow(@before, @vehicle, from.drive, trap)
      })
  })
}

fn Bounds.is_newly_stranded(self, id: Str) -> Bool {
  was_stuck = traps(@was) + stranded(@before, @vehicle, @was, main_in_circuits(@was))
  @maybe_stranded().any(drive => drive.id == id and not was_stuck.has(drive))
}

// Drivers may start in either direction of a main road that is or may have been in a circuit.
fn Bounds.maybe_stranded(self) -> List<Drive> {
  in_circuits =
    (@inherited.fates + @now).filter(fate => fate.is_in_circuit).map(fate => fate.drive.id)
  starts = @now.map(fate => fate.drive).filter(drive => {
    drive.is_main and (in_circuits.has(drive.id) or @inherited.doubtful_ids.has(drive.id))
  })

  stranded(@after, @vehicle, @now, starts)
}

// ## The exact comparison

test "every area, its problem and its addresses are exactly what the model expects" {
  set_time_limit(5m)
  var rng = random.new(5), seen = Map<Problem, Int>(), moved = 0
  for i in 0..14_000 {
    (before, after) = match i {
      0..=3999 => any_batch(edit rng)
      4000..=6999 => batch_on_main_roads(edit rng)
      7000..=10_999 => batch_on_turns(edit rng)
      else => batch_on_circuits(edit rng)
    }

    all = findings.assess(before, after)
    expected = Vehicle.all.map(vehicle => model_report.report(before, after, vehicle))
    expect all.vehicles.map(without_boundaries) == expected

    areas = expected.flat_map(report => report.areas)
    lost = Set.of(
      areas.flat_map(area => area.addresses) + expected.flat_map(report => report.moved_addresses)
    )
    expect all.addresses() == lost
    expect all.needs_exception()
      == areas.any(area => area.problem is :trapped | :isolated | :severed)

    for problem in Set.of(areas.map(area => area.problem)) { seen.increment(problem) }
    if expected.any(report => not report.moved_addresses.is_empty()) { moved += 1 }
  }

  expect Problem.all.all(problem => (seen.get(problem) else 0) > 200) and moved > 100
}

fn without_boundaries(found: ForVehicle) -> Expected {
  areas = found.areas.map(area => ExpectedArea {
    problem: area.problem,
    segments: area.segments,
    addresses: area.addresses,
  })

  Expected { areas, moved_addresses: found.moved_addresses }
}

// ## Unchanged maps

test "a batch that changes nothing is blamed for nothing, however broken the map is" (seed: u32) {
  var rng = random.new(seed)
  roads = edited(edit rng, RoadMap {}, 50)
  expect findings.assess(roads, roads).vehicles
    .all(found => found.areas.is_empty() and found.addresses.is_empty())
}

// ## Redrawn roads

// The main network is chosen by a count of segments and then by id, so redrawing can move it, if
// only to the other way around a ring. Then the redrawing itself changes what's connected.
fn keeps_main_network(before: RoadMap, redrawn: RoadMap) -> Bool {
  Vehicle.all.all(vehicle => {
    now = connected_drives(fates(redrawn, vehicle))
    connected_drives(fates(before, vehicle)).all(was => {
      now.any(drive => drive.id.starts_with(was.id) and drive.from == was.from)
    })
  })
}

fn blame_of(found: ForVehicle) -> List<Text> {
  found.areas.map(area => "{area.problem} {area.segments} {area.addresses} {area.boundary}")
    + ["moved {found.moved_addresses}"]
}

test "redrawing roads within a batch is judged as if that had been released first" {
  set_time_limit(120s)
  var rng = random.new(2), exact = 0, in_doubt = 0, trapping = 0
  for _ in 0..2000 {
    before = edited(edit rng, RoadMap {}, 50)
    redrawn = partly_redrawn(edit rng, before)
    after = worked_on(edit rng, before, redrawn)
    if not keeps_main_network(before, redrawn) { continue }

    (together, apart) = (findings.assess(before, after), findings.assess(redrawn, after))
    if has_one_match(before, after) {
      exact += 1
      expect together.vehicles.map(blame_of) == apart.vehicles.map(blame_of)
    } else {
      in_doubt += 1
    }

    // However many matches fit, nothing is hidden and no exception is spared.
    if apart.needs_exception() {
      trapping += 1
      expect together.needs_exception()
    }

    for i, found in together.vehicles {
      blamed = Set.of(found.areas.flat_map(area => area.segments))
      expect apart.vehicles[i].areas.all(area => area.segments.all(id => blamed.has(id)))
      expect apart.vehicles[i].addresses.all(id => found.addresses.has(id))
    }
  }

  expect exact > 500 and in_doubt > 200 and trapping > 200
}

// README.md tells editors that this avoids being blamed for an old problem.
test "pieces that keep an id and aren't joined are judged exactly, however many matches fit" {
  set_time_limit(120s)
  var rng = random.new(6), in_doubt = 0
  for i in 0..8000 {
    before = if i % 2 == 0 { crowded(edit rng) } else { edited(edit rng, RoadMap {}, 50) }
    redrawn = partly_redrawn(edit rng, before, must_keep_ids: true)
    after = worked_on(edit rng, before, redrawn)
    if has_new_fork(before, after) or not keeps_main_network(before, redrawn) { continue }

    (together, apart) = (findings.assess(before, after), findings.assess(redrawn, after))
    expect together.vehicles.map(blame_of) == apart.vehicles.map(blame_of)
    if not has_one_match(before, after) { in_doubt += 1 }
  }

  expect in_doubt > 200
}

// Whether chains part at a junction that the batch added. A road that only joins one doesn't count.
fn has_new_fork(before: RoadMap, after: RoadMap) -> Bool {
  all = before.segments.values().flat_map(road => chains(before, after, road))
  pieces = Set.of(all.flat_map(chain => chain.map(piece => piece.id)))
  ends = ways(after).filter(way => pieces.has(way.id)).map(way => way.from)
  ends.any(
    end => ways(before).all(way => way.from != end) and ends.count(other => other == end) > 2
  )
}

// Whether another road has the same ends, direction and limit, so that either fits the other's
// pieces.
fn has_twin(roads: RoadMap, road: Segment) -> Bool {
  reversed = Segment { ..road, from: road.to, to: road.from }
  roads.segments.any((id, other) => {
    alike = Segment { ..other, id: road.id, is_main: road.is_main }
    id != road.id and (alike == road or (alike == reversed and not road.is_one_way))
  })
}

test "a batch that only redraws roads is blamed for nothing, however broken the map is" {
  set_time_limit(120s)
  var rng = random.new(3), tried = 0
  for _ in 0..2000 {
    before = edited(edit rng, RoadMap {}, 50)
    after = partly_redrawn(edit rng, before)
    if not keeps_main_network(before, after) { continue }
    tried += 1
    replaced = RoadMap { segments: before.segments.filter((id, _) => not after.segments.has(id)) }
    has_twins = replaced.segments.any((_, road) => has_twin(replaced, road))
    for found in findings.assess(before, after).vehicles {
      expect found.addresses.is_empty() and (found.areas.is_empty() or has_twins)
    }
  }

  expect tried > 1800
}

// ## Moved roads

// This goes by where a driver falls in, and not by how roads are matched.
test "no id excuses a turn into a trap, at a junction where no trap began before" {
  set_time_limit(120s)
  var rng = random.new(10), with_old_trap_id = 0
  for i in 0..6000 {
    before = if i % 2 == 0 { crowded(edit rng) } else { edited(edit rng, RoadMap {}, 50) }
    redrawn = partly_redrawn(edit rng, before)
    after = with_moved_ends(edit rng, before, redrawn)
    if not keeps_main_network(before, redrawn) { continue }

    pieces = before.segments.values()
      .flat_map(road => chains(before, after, road))
      .flat_map(chain => chain.map(piece => piece.id))
    found = findings.assess(before, after).vehicles[rng.below(Vehicle.all.size)]
    (old_traps, now) = (traps(fates(redrawn, found.vehicle)), fates(after, found.vehicle))
    safe = connected_drives(now)
    for trap in traps(now) {
      if pieces.has(trap.id) or old_traps.any(was => was.from == trap.from) { continue }
      if not safe.any(from => may_follow(after, found.vehicle, from, trap)) { continue }
      expect found.areas.any(area => area.problem is :trapped and area.segments.has(trap.id))
      if old_traps.any(was => was.id == trap.id) { with_old_trap_id += 1 }
    }
  }

  expect with_old_trap_id > 30
}

test "a batch that only renames a junction is blamed for nothing, however broken the map is" {
  set_time_limit(120s)
  var rng = random.new(11)
  for i in 0..3000 {
    before = if i % 2 == 0 { crowded(edit rng) } else { edited(edit rng, RoadMap {}, 50) }
    after = with_renamed_junction(before, "J{rng.below(4)}")
    expect findings.assess(before, after).vehicles
      .all(found => found.areas.is_empty() and found.addresses.is_empty())
  }
}

// ## Main roads

// The segments that an old road has become, unless its chains may be another road's.
fn successors(before: RoadMap, after: RoadMap, road: Segment) -> List<Text> {
  [chain, ..] = chains(before, after, road) else return [road.id]
  if has_one_match(before, after) { chain.map(piece => piece.id) } else { [] }
}

test "a main road that's disconnected and still open needs an exception, however it's redrawn" {
  set_time_limit(120s)
  var rng = random.new(12), with_way_out = 0, with_new_id = 0
  for i in 0..12_000 {
    (before, after) = any_batch(edit rng)
    found = findings.assess(before, after).vehicles[i % Vehicle.all.size]
    (was, now) = (fates(before, found.vehicle), fates(after, found.vehicle))
    for old_id, road in before.segments {
      if not road.is_main or not connected(was).has(old_id) { continue }
      for id in successors(before, after, road) {
        open = now.filter(fate => fate.drive.id == id)
        if open.is_empty() or connected(now).has(id) { continue }
        expect found.areas.any(area => area.problem.needs_exception and area.segments.has(id))
        if open.any(fate => fate.gets_out) { with_way_out += 1 }
        if id != old_id { with_new_id += 1 }
      }
    }
  }

  expect with_way_out > 50 and with_new_id > 50
}

// ## Opened turns and first ways in

// This goes by the same roads under their old rules, and not by how they're matched.
test "a new turn into a trap is reported, however its roads are redrawn or its junctions renamed" {
  set_time_limit(120s)
  var rng = random.new(13), into_old_trap = 0
  for i in 0..6000 {
    roads = if i % 2 == 0 { crowded(edit rng) } else { edited(edit rng, RoadMap {}, 50) }
    before = with_other_rules(edit rng, roads)
    relabeled = if rng.below(3) > 0 {
      partly_redrawn(edit rng, before)
    } else {
      with_renamed_junction(with_renamed_junction(before, "J{rng.below(4)}"), "J{rng.below(4)}")
    }

    after = with_other_rules(edit rng, relabeled)
    found = findings.assess(before, after).vehicles[rng.below(Vehicle.all.size)]
    (vehicle, now) = (found.vehicle, fates(after, found.vehicle))
    old_traps = traps(fates(relabeled, vehicle))
    safe = connected_drives(now)
    for trap in traps(now) {
      if not safe.any(
        from => may_follow(after, vehicle, from, trap)
          and not may_follow(relabeled, vehicle, from, trap)
      ) {
        continue
      }

      expect found.areas.any(area => area.problem is :trapped and area.segments.has(trap.id))
      if old_traps.has(trap) { into_old_trap += 1 }
    }
  }

  expect into_old_trap > 200
}

test "a batch that redraws roads and keeps their ids and rules opens no turn" {
  set_time_limit(120s)
  var rng = random.new(14), with_old_trap = 0
  for _ in 0..3000 {
    before = with_other_rules(edit rng, crowded(edit rng))
    after = partly_redrawn(edit rng, before, must_keep_ids: true)
    if not keeps_main_network(before, after) { continue }
    expect findings.assess(before, after).vehicles.all(found => found.areas.is_empty())
    if not traps(fates(before, :car)).is_empty() { with_old_trap += 1 }
  }

  expect with_old_trap > 500
}

// This goes by the roads as they'd be if the redrawing had been released first.
test "the first way into a trap from a connected road is reported, at any junction along it" {
  set_time_limit(120s)
  var rng = random.new(16), into_old_trap = 0
  for i in 0..10_000 {
    before = crowded(edit rng)
    redrawn = partly_redrawn(edit rng, before)
    after = if i % 2 == 0 {
      worked_on(edit rng, before, redrawn)
    } else {
      with_moved_ends(edit rng, before, redrawn)
    }

    found = findings.assess(before, after).vehicles[rng.below(Vehicle.all.size)]
    (was, now) = (fates(redrawn, found.vehicle), fates(after, found.vehicle))
    for trap in traps(now).filter(trap => traps(was).has(trap)) {
      if not has_first_way_in(redrawn, after, found.vehicle, was, now, trap) { continue }
      expect found.areas.any(area => area.problem is :trapped and area.segments.has(trap.id))
      into_old_trap += 1
    }
  }

  expect into_old_trap > 100
}

// Whether a connected road turns in that couldn't before, where no connected road could.
fn has_first_way_in(
  before: RoadMap,
  after: RoadMap,
  vehicle: Vehicle,
  was: [Fate],
  now: [Fate],
  onto: Drive,
) -> Bool {
  old_ways = ways_into(before, vehicle, was, onto)
  not old_ways.any(fate => fate.is_connected())
    and ways_into(after, vehicle, now, onto).any(fate => {
      fate.is_connected() and old_ways.all(other => other.drive.id != fate.drive.id)
    })
}

fn ways_into(roads: RoadMap, vehicle: Vehicle, all: [Fate], onto: Drive) -> List<Fate> {
  all.filter(fate => may_follow(roads, vehicle, fate.drive, onto))
}

// ## Stranded drivers

// This goes by where a driver can get stuck, and not by which circuit is the main network.
test "the first batch to strand a driver needs an exception, on any circuit, however it's redrawn" {
  set_time_limit(120s)
  var rng = random.new(15), off_main_network = 0
  for i in 0..8000 {
    (before, after) = batch_on_circuits(edit rng)
    found = findings.assess(before, after).vehicles[i % Vehicle.all.size]
    (was, now) = (fates(before, found.vehicle), fates(after, found.vehicle))
    old_problems = traps(was) + stranded(before, found.vehicle, was, main_in_circuits(was))
    if not old_problems.is_empty() { continue }

    were_driven = main_in_circuits(inherit(before, after, was).fates)
    starts =
      main_in_circuits(now) + were_driven.filter(drive => now.any(fate => fate.drive == drive))
    for drive in stranded(after, found.vehicle, now, starts) {
      expect found.areas.any(area => area.problem.needs_exception and area.segments.has(drive.id))
      if not traps(now).has(drive) { off_main_network += 1 }
    }
  }

  expect off_main_network > 1000
}

// ## New addresses

// This goes by the address, and not by what its road joins.
test "a new address on a new road is counted if none of its entrances is connected" {
  set_time_limit(120s)
  var rng = random.new(17), cut_off = 0
  for i in 0..8000 {
    (before, after) = any_batch(edit rng)
    found = findings.assess(before, after).vehicles[i % Vehicle.all.size]
    served = connected(fates(after, found.vehicle))
    old_ids = inherit(before, after, []).old_ids
    for id, address in after.addresses {
      if before.addresses.has(id) or address.segments.any(road => served.has(road)) { continue }
      if address.segments.all(road => old_ids.has(road)) { continue }
      expect found.addresses.has(id)
      cut_off += 1
    }
  }

  expect cut_off > 500
}
