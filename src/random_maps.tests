// Makes small random maps, and random batches for them.
import random
import ./model { chains, is_in }
import ./model_matches { ways }
import ./road_map { Address, Change, OnSegment, Removal, RoadMap, RuleKind, Segment, TurnRule }
import ./sample_maps { clear, limit_height, main_road, remove_rule, remove_segment, turn_rule }

fn random_edit(edit rng: random.Rng, edit roads: RoadMap) {
  (id, other) = ("s{rng.below(9)}", "s{rng.below(9)}")
  (from, to) = ("J{rng.below(7)}", "J{rng.below(7)}")
  match rng.below(10) {
    0 => _ = roads.segments.swap_remove(id)
    1..=3 => {
      max_height_cm: road_map.Centimeters? = if rng.below(6) == 0 { 340 } else { none }
      (is_one_way, is_main) = (rng.below(3) == 0, rng.below(3) == 0)
      roads.segments[id] = Segment { id, from, to, is_one_way, is_main, max_height_cm }
    }
    4 => roads.addresses[from] = Address { id: from, segments: [id, other] }
    else => {
      kind = RuleKind.all[rng.below(3)]
      vehicles: road_map.Vehicles? = if rng.below(4) == 0 { some([:van]) } else { none }
      roads.turn_rules[to] = TurnRule {
        id: to,
        kind,
        from_segment: id,
        via: from,
        to_segment: other,
        vehicles,
      }
    }
  }
}

// Leaves out the edits that the service would refuse.
pub fn edited(edit rng: random.Rng, roads: RoadMap, tries: Int) -> RoadMap {
  var kept = copy roads
  for _ in 0..tries {
    var next = copy kept
    random_edit(edit rng, edit next)
    kept = next.after([]) catch _ { continue }
  }

  kept
}

// Splits a road into one, two or three pieces, of which one or none keeps its id. Its turn rules
// and addresses move to the pieces, so a driver would notice nothing.
fn redraw(edit rng: random.Rng, edit roads: RoadMap, road: Segment, must_keep_id: Bool) {
  count = 1 + rng.below(3)
  keeper = rng.below(if must_keep_id { count } else { count * 2 })
  ids = List.filled_by(count, i => if i == keeper { "{road.id}" } else { "{road.id}.{i}" })
  _ = roads.segments.swap_remove(road.id)
  for i, id in ids {
    var from = if i == 0 { "{road.from}" } else { "X{road.id}.{i}" }
    var to = if i == count - 1 { "{road.to}" } else { "X{road.id}.{i + 1}" }
    if not road.is_one_way and rng.below(2) == 0 { swap(edit from, edit to) }
    roads.segments[id] = Segment { ..road, id, from, to }
  }

  for _, edit rule in roads.turn_rules {
    piece = ids[if rule.via == road.from { 0 } else { count - 1 }]
    if rule.from_segment == road.id { rule.from_segment = piece }
    if rule.to_segment == road.id { rule.to_segment = piece }
  }

  for _, edit address in roads.addresses {
    address.segments = address.segments.map(id => {
      if id == road.id { road_map.Name(ids[rng.below(count)]) } else { id }
    })
  }
}

pub fn partly_redrawn(
  edit rng: random.Rng,
  roads: RoadMap,
  must_keep_ids: Bool = false,
) -> RoadMap {
  var redrawn = copy roads
  for _, road in roads.segments {
    if rng.below(3) == 0 { redraw(edit rng, edit redrawn, road, must_keep_ids) }
  }

  redrawn
}

// Adds roads, which may join the pieces of others, changes restrictions, and removes roads that
// weren't redrawn.
pub fn worked_on(edit rng: random.Rng, before: RoadMap, redrawn: RoadMap) -> RoadMap {
  var kept = copy redrawn
  for step in 0..=rng.below(4) {
    all = kept.segments.values()
    if all.is_empty() { break }
    (road, other) = (all[rng.below(all.size)], all[rng.below(all.size)])
    (id, is_one_way) = ("new{step}", rng.below(2) == 0)
    var next = copy kept
    match rng.below(8) {
      0 | 1 => next.segments[id] = Segment { id, from: road.from, to: other.to, is_one_way }
      2 => next.segments[id] = Segment { id, from: road.to, to: "N", is_one_way }
      3 => next.segments[road.id] = Segment { ..road, from: road.to, to: road.from, is_one_way }
      4 => next.segments[road.id].max_height_cm = if road.max_height_cm is none {
        300
      } else {
        none
      }
      5 => next.turn_rules[id] = TurnRule {
        id,
        kind: :only,
        from_segment: road.id,
        via: road.to,
        to_segment: road.id,
      }
      6 => next.addresses[id] = Address { id, segments: [road.id] }
      else => if is_in(before, road) { _ = next.segments.swap_remove(road.id) }
    }

    // Replacing a road that's removed would be one more redrawing.
    if redrawn.segments.any(
      (_, gone) => not next.segments.has(gone.id) and not chains(before, next, gone).is_empty()
    ) {
      continue
    }

    kept = next.after([]) catch _ { continue }
  }

  kept
}

// Moves one end of a few roads that weren't redrawn, each to any junction.
pub fn with_moved_ends(edit rng: random.Rng, before: RoadMap, redrawn: RoadMap) -> RoadMap {
  var kept = copy redrawn
  all = redrawn.segments.values()
  for road in all {
    if not is_in(before, road) or rng.below(3) > 0 { continue }
    other = all[rng.below(all.size)]
    junction = if rng.below(2) == 0 { other.from } else { other.to }
    moved = if rng.below(2) == 0 {
      Segment { ..road, from: junction }
    } else {
      Segment { ..road, to: junction }
    }

    kept = kept.after([:put_segment(moved)]) catch _ { continue }
  }

  kept
}

// Drops about half of the turn rules, and adds some of each kind. No road changes.
pub fn with_other_rules(edit rng: random.Rng, roads: RoadMap) -> RoadMap {
  var ruled = copy roads
  ruled.turn_rules.retain((_, _) => rng.below(2) == 0)
  all = ways(roads)
  for from in all {
    for onto in all {
      if onto.from != from.to or rng.below(6) > 0 { continue }
      kind: RuleKind = if rng.below(6) == 0 {
        :only
      } else if from.id == onto.id {
        :turnaround
      } else {
        :ban
      }

      id = "{from.id}:{from.to}:{onto.id}"
      ruled.turn_rules[id] = TurnRule {
        id,
        kind,
        from_segment: from.id,
        via: from.to,
        to_segment: onto.id,
      }
    }
  }

  ruled
}

// The new name sorts as the old one did, so no tie is decided differently.
pub fn with_renamed_junction(roads: RoadMap, name: Str) -> RoadMap {
  var renamed = copy roads
  for _, edit road in renamed.segments {
    if road.from == name { road.from = "{name}x" }
    if road.to == name { road.to = "{name}x" }
  }

  for _, edit rule in renamed.turn_rules {
    if rule.via == name { rule.via = "{name}x" }
  }

  renamed
}

// ## Crowded maps
// Their roads run side by side, and a batch draws chains that fork, overlap and take each other's
// ids.

fn random_road(edit rng: random.Rng, id: Str, from: Str, to: Str) -> Segment {
  max_height_cm: road_map.Centimeters? = if rng.below(6) == 0 { 340 } else { none }
  Segment { id, from, to, is_one_way: rng.below(2) == 0, max_height_cm }
}

// Its main road is long enough to stay the main network.
pub fn crowded(edit rng: random.Rng) -> RoadMap {
  var roads = RoadMap {}.after([main_road("west", "W", "J0"), main_road("east", "J0", "E")])
  for i in 0..2 + rng.below(5) {
    from = rng.below(4)
    to = (from + 1 + rng.below(2)) % 4
    roads.segments["s{i}"] = random_road(edit rng, "s{i}", "J{from}", "J{to}")
  }

  roads
}

pub fn reshuffled(edit rng: random.Rng, before: RoadMap) -> RoadMap {
  var roads = copy before
  gone = before.segments.values().filter(road => not road.is_main and rng.below(3) > 0)
  for road in gone { _ = roads.segments.swap_remove(road.id) }

  var drawn = List<Segment>()
  for road in gone {
    middle = "X{rng.below(4)}"
    match rng.below(5) {
      0 => {}
      1 | 2 => drawn.push(road)
      else => drawn.extend([Segment { ..road, to: middle }, Segment { ..road, from: middle }])
    }
  }

  junctions = ["J0", "J1", "J2", "J3", "X0", "X1", "X2", "X3"]
  for _ in 0..rng.below(4) {
    (from, to) = (junctions[rng.below(8)], junctions[rng.below(8)])
    if from != to { drawn.push(random_road(edit rng, "extra", from, to)) }
  }

  for i, road in drawn {
    wanted = match rng.below(6) {
      0 => "{road.id}"
      1 => "s{rng.below(6)}"
      else => "n{i}"
    }

    id = if roads.segments.has(wanted) { "n{i}" } else { wanted }
    roads.segments[id] = Segment { ..road, id }
  }

  roads
}

// A map and a batch of any of these kinds, with some more addresses on each.
pub fn any_batch(edit rng: random.Rng) -> (RoadMap, RoadMap) {
  kind = rng.below(3)
  var before = if kind == 0 { crowded(edit rng) } else { edited(edit rng, RoadMap {}, 50) }
  var after = match kind {
    0 => reshuffled(edit rng, before)
    1 => edited(edit rng, before, 6)
    else => worked_on(edit rng, before, partly_redrawn(edit rng, before))
  }

  add_addresses(edit rng, edit before)
  add_addresses(edit rng, edit after)
  (before, after)
}

// The same, with about half of the other roads marked as main, on each map separately.
pub fn batch_on_main_roads(edit rng: random.Rng) -> (RoadMap, RoadMap) {
  var (before, after) = any_batch(edit rng)
  for _, edit road in before.segments { road.is_main = road.is_main or rng.below(2) == 0 }
  for _, edit road in after.segments { road.is_main = road.is_main or rng.below(2) == 0 }
  (before, after)
}

// The same, with other turn rules on each map.
pub fn batch_on_turns(edit rng: random.Rng) -> (RoadMap, RoadMap) {
  (before, after) = any_batch(edit rng)
  (with_other_rules(edit rng, before), with_other_rules(edit rng, after))
}

// Two main roads that may be rings and may be joined, and a batch of any kind for them.
pub fn batch_on_circuits(edit rng: random.Rng) -> (RoadMap, RoadMap) {
  var main = List<Change>()
  for i in 0..6 {
    if i % 3 == 2 and rng.below(3) == 0 { continue }
    main.push(main_road("s{i}", "J{i}", "J{i / 3 * 3 + (i + 1) % 3}"))
  }

  var before = edited(edit rng, RoadMap {}.after(main), rng.below(20))
  var after = match rng.below(5) {
    0 => edited(edit rng, before, 6)
    1 => worked_on(edit rng, before, partly_redrawn(edit rng, before))
    2 => with_other_rules(edit rng, partly_redrawn(edit rng, before))
    3 => with_moved_ends(edit rng, before, partly_redrawn(edit rng, before))
    else => {
      renamed = with_renamed_junction(before, "J{rng.below(6)}")
      with_other_rules(edit rng, with_renamed_junction(renamed, "J{rng.below(6)}"))
    }
  }

  add_addresses(edit rng, edit before)
  add_addresses(edit rng, edit after)
  (before, after)
}

// Of two maps that get these, each address may be on either or both, and may have moved.
fn add_addresses(edit rng: random.Rng, edit roads: RoadMap) {
  ids = roads.segments.values().map(road => road.id)
  if ids.is_empty() { return }
  for _ in 0..4 {
    id = "a{rng.below(5)}"
    segments = List.filled_by(1 + rng.below(2), _ => ids[rng.below(ids.size)])
    roads.addresses[id] = Address { id, segments }
  }
}

// A batch that turns one map into another. It sets and removes height limits by their own changes.
pub fn changes_between(before: RoadMap, after: RoadMap) -> List<Change> {
  var changes = List<Change>()
  for id, road in after.segments {
    earlier = before.segments.get(id)
    if earlier == road { continue }
    if earlier is not some(same) or Segment { ..same, max_height_cm: road.max_height_cm } != road {
      changes.push(:put_segment(road))
    } else if road.max_height_cm is some(limit) {
      changes.push(limit_height(id, limit))
    } else {
      changes.push(:remove_height_limit(OnSegment { segment: id }))
    }
  }

  for id, rule in after.turn_rules {
    if before.turn_rules.get(id) != rule { changes.push(:put_turn_rule(rule)) }
  }

  for id, address in after.addresses {
    if before.addresses.get(id) != address { changes.push(:put_address(address)) }
  }

  for id, _ in before.segments {
    if not after.segments.has(id) { changes.push(remove_segment(id)) }
  }

  for id, _ in before.turn_rules {
    if not after.turn_rules.has(id) { changes.push(:remove_turn_rule(Removal { id })) }
  }

  for id, _ in before.addresses {
    if not after.addresses.has(id) { changes.push(:remove_address(Removal { id })) }
  }

  changes
}

// A map that's a few edits on from this one, by any kind of change.
pub fn next_version(edit rng: random.Rng, roads: RoadMap) -> RoadMap {
  var next = edited(edit rng, roads, if roads.segments.is_empty() { 50 } else { 8 })
  next.turn_rules.retain((_, _) => rng.below(6) > 0)
  next.addresses.retain((_, _) => rng.below(6) > 0)
  for _, edit road in next.segments {
    if rng.below(12) == 0 {
      road.max_height_cm = if road.max_height_cm is none { 300 } else { none }
    }
  }

  if rng.below(2) == 0 { add_addresses(edit rng, edit next) }
  next
}

// A batch that clears roads and mostly puts them back, as it adds, moves and removes turn rules. It
// may not fit the map.
pub fn clearing_batch(edit rng: random.Rng, roads: RoadMap) -> List<Change> {
  all = roads.segments.values()
  ids = roads.turn_rules.keys() + ["s0", "s1", "s2"]
  var changes = List<Change>()
  for _ in 0..=rng.below(8) {
    road = rng.choice(all) else return [clear("s0")]
    id = ids[rng.below(ids.size)]
    match rng.below(16) {
      0 => changes.push(clear(road.id))
      1 => changes.push(remove_rule(id))
      2 => changes.extend([remove_segment(road.id), :put_segment(road)])
      3..=7 => changes.extend([clear(road.id), :put_segment(road)])
      else => {
        meeting = all.filter(other => other.from == road.to or other.to == road.to)
        onto = meeting[rng.below(meeting.size)].id
        kind = RuleKind.all[rng.below(if onto == road.id { 3 } else { 2 })]
        changes.push(turn_rule(id, kind, road.id, road.to, onto))
      }
    }
  }

  changes
}
