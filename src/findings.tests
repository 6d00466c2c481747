import ./boundary { RuleAt }
import ./road_map { Change, Segment, TurnRule }
import ./sample_maps {
  banned_trap, clear, district, elm_in_four, high_street, house, island, lift_limit, limit_height,
  main_road, no_entry, no_exit, one_way, remove_rule, remove_segment, ring, street, town, turn_rule,
}

// ## Helpers

fn of_batch(roads: RoadMap, changes: [Change]) -> Findings { assess(roads, roads.after(changes)) }

fn replacing(ids: [Str], changes: [Change]) -> List<Change> { ids.map(remove_segment) + changes }

fn old_trap() -> RoadMap { high_street([one_way("t", "B", "P"), house("1", ["t"])]) }

fn Findings.of(self, vehicle: Vehicle) -> read ForVehicle { @vehicles[Int(vehicle)] }

// Each area's problem and segments, and then its addresses in parentheses.
fn Findings.areas_of(self, vehicle: Vehicle) -> List<Text> {
  @of(vehicle).areas.map(area => {
    "{area.problem.name} {area.segments.join(" ")} ({area.addresses.join(" ")})"
  })
}

// Whether every class has just these areas.
fn Findings.has_areas(self, areas: [Text]) -> Bool {
  Vehicle.all.all(vehicle => @areas_of(vehicle) == areas)
}

// Whether that class has just these areas, and the others have none.
fn Findings.has_areas_for(self, only: Vehicle, areas: [Text]) -> Bool {
  Vehicle.all.all(vehicle => @areas_of(vehicle) == if vehicle == only { areas } else { [] })
}

fn Findings.is_clean(self) -> Bool {
  @vehicles.all(found => found.areas.is_empty())
    and @addresses().is_empty()
    and not @needs_exception()
}

// ## Areas and addresses

test "a neighborhood with no exit is one area, and its corner house counts once" {
  found = of_batch(town(), no_exit())
  [area] = found.of(each(Vehicle.all)).areas else panic("there should be one area")
  expect area.problem is :trapped and area.segments == ["elm", "gate", "oak"]
  expect area.addresses == ["1-elm", "1-oak", "corner"] and area.boundary.size == 2
  expect found.needs_exception() and found.addresses().size == 3
}

test "an unreachable area needs no exception" {
  found = of_batch(town(), no_entry())
  expect not found.needs_exception() and found.addresses().size == 3
}

test "a trap for one class is enough to need an exception" {
  found = of_batch(town(), [limit_height("gate", 399)])
  expect found.of(:bus).areas.is_empty() and found.of(:bus).connected_segment_count == 5
  expect found.of(:truck).areas.size == 2 and found.of(:truck).connected_segment_count == 2
  expect found.needs_exception()
}

test "an address with entrances in two areas counts in the trap" {
  found =
    of_batch(town([street("ash", "G", "R")]), [one_way("elm", "P", "G"), one_way("oak", "G", "Q")])
  expect found.of(:car).areas.map(area => "{area.problem.name} {area.addresses.join(" ")}")
    == ["trapped 1-oak corner", "unreachable 1-elm"]
}

test "an address that keeps one connected entrance isn't cut off" {
  expect of_batch(town(), [one_way("elm", "G", "P")]).addresses().keys() == ["1-elm"]
}

test "a new address only counts if its road's problem is new" {
  expect of_batch(town(no_exit()), [house("2-elm", ["elm"])]).addresses().is_empty()
  expect of_batch(town(), no_exit() + [house("2-elm", ["elm"])]).addresses().has("2-elm")
}

test "moving an address into an old trap cuts it off, without blaming the batch for the trap" {
  found = of_batch(town(no_exit() + [house("shop", ["west"])]), [house("shop", ["elm"])])
  expect found.addresses().keys() == ["shop"] and found.of(:car).areas.is_empty()
}

// ## Redrawn roads

test "a close that's split as it's cut off is isolated, even beside an old low ramp" {
  var roads = high_street([street("c1", "B", "P"), street("c2", "P", "Q"), house("1", ["c2"])])
  if each(false, true) {
    roads = roads.after([street("ramp", "P", "R"), limit_height("ramp", 190)])
  }

  pieces = [street("c2a", "P", "X"), street("c2b", "X", "Q"), house("1", ["c2b"])]
  found = of_batch(roads, replacing(["c1", "c2"], pieces))
  for vehicle in Vehicle.all {
    expect found.areas_of(vehicle) == ["isolated c2a c2b (1)"]
    expect found.of(vehicle).moved_addresses.is_empty()
  }

  expect found.needs_exception() and found.addresses().size == 1
}

fn split_trap() -> List<Change> {
  replacing(
    ["t"],
    [one_way("t1", "B", "X"), one_way("t2", "X", "P"), house("1", ["t2"]), house("2", ["t1"])],
  )
}

test "splitting an old trap isn't blamed for it, or for a new address on it" {
  expect of_batch(old_trap(), split_trap()).is_clean()
}

test "a new way into a trap that's being split is blamed alone" {
  found = of_batch(old_trap(), split_trap() + [one_way("w", "C", "X")])
  for vehicle in Vehicle.all { expect found.areas_of(vehicle) == ["trapped w ()"] }
  expect found.needs_exception() and found.addresses().is_empty()
}

test "splitting an old low road isn't blamed for it" {
  roads =
    high_street([main_road("m4", "D", "E"), street("low", "B", "D"), limit_height("low", 300)])
  pieces = [street("low1", "B", "X"), street("low2", "X", "Y"), street("low3", "Y", "D")]
  limits = ["low1", "low2", "low3"].map(id => limit_height(id, 300))
  expect of_batch(roads, replacing(["low"], pieces) + limits).is_clean()
}

test "a renamed road is judged in each direction" {
  roads = high_street([one_way("o", "P", "B")])
  expect of_batch(roads, replacing(["o"], [one_way("o2", "P", "B")])).is_clean()

  reversed = of_batch(roads, replacing(["o"], [one_way("o2", "B", "P")]))
  for vehicle in Vehicle.all { expect reversed.areas_of(vehicle) == ["trapped o2 ()"] }
  expect reversed.needs_exception()
}

test "a piece with a new restriction is judged by the old road, for each class" {
  roads = high_street([street("c1", "B", "P"), street("c2", "P", "Q"), house("1", ["c2"])])
  pieces = [street("c1a", "B", "X"), street("c1b", "X", "Y"), street("c1c", "Y", "P")]
  found = of_batch(roads, replacing(["c1"], pieces) + [limit_height("c1b", 300)])
  expect found.areas_of(:car).is_empty() and found.areas_of(:van).is_empty()
  for vehicle in [Vehicle.bus, :truck] {
    expect found.areas_of(vehicle)
      == ["trapped c1a ()", "isolated c1c c2 (1)", "unreachable c1b ()"]
  }

  expect found.needs_exception() and found.addresses().size == 1
}

// ## Severed main roads

test "trapping a district needs an exception, even if the district becomes the main network" {
  unmarked: List<Change> = [street("m1", "A", "B"), street("m2", "B", "C"), street("m3", "C", "D")]
  found = of_batch(high_street(district()), replacing(["exit"], each(elm_in_four(), unmarked)))
  expect found.has_areas(["severed gate m1 m2 m3 ()"])
  expect found.needs_exception() and found.addresses().is_empty()
}

test "splitting or marking a main road can move the main network, but spares no exception" {
  roads = town([one_way("gate", "M", "G"), one_way("exit", "G", "M"), main_road("elm", "G", "P")])
  alone = of_batch(roads, [remove_segment("exit")])
  expect alone.areas_of(:car) == ["trapped elm gate oak (1-elm 1-oak corner)"]

  split: List<Change> = [main_road("elm", "G", "X"), main_road("elm-2", "X", "P")]
  marked: List<Change> = [main_road("oak", "G", "Q"), main_road("ash", "P", "R")]
  together = of_batch(roads, replacing(["exit"], each(split, marked)))
  expect together.areas_of(:car) == ["severed east gate west ()"]
  expect together.needs_exception()
}

test "a main road that only loses its way in is severed, going by what it was before the batch" {
  roads = high_street(district())
  found = of_batch(roads, [remove_segment("gate")])
  expect found.has_areas(["severed elm exit oak (1)"])
  expect found.needs_exception() and found.addresses().size == 1

  renamed = of_batch(roads, replacing(["gate", "elm"], [street("elm2", "G", "P")]))
  expect renamed.has_areas(["severed elm2 exit oak (1)"])
  expect renamed.needs_exception() and renamed.addresses().size == 1

  minor = roads.after([street("elm", "G", "P")])
  plain = of_batch(
    minor,
    replacing(["gate"], [each(street("elm", "G", "P"), main_road("elm", "G", "P"))]),
  )
  expect plain.has_areas(["unreachable elm exit oak (1)"]) and not plain.needs_exception()
}

test "a severed area keeps its place among the unreachable ones, and so its addresses" {
  sides = [street("ash", "C", "R"), house("2", ["oak", "ash"])]
  changes: List<Change> = [remove_segment("gate"), one_way("ash", "R", "C")]
  expect of_batch(high_street(district() + sides), changes)
    .has_areas(["unreachable ash (2)", "severed elm exit oak (1)"])
}

test "a piece is severed if one road that it fits was both main and connected" {
  twins = [main_road("elm", "G", "P"), street("ash", "G", "P"), street("end", "P", "R")]
  merged = replacing(["gate", "elm", "ash"], [street("both", "G", "P")])
  roads = high_street(district() + twins)
  expect of_batch(roads, merged).has_areas(["severed both end exit oak (1)"])

  // For a bus, one of them was main and the other was connected.
  low = of_batch(roads.after([limit_height("elm", 300)]), merged)
  expect low.areas_of(:bus) == ["unreachable both end exit oak (1)"]
}

test "a main road that's too low, or new, is only unreachable" {
  link = Segment { id: "link", from: "B", to: "C", is_one_way: true, is_main: true }
  roads = high_street([:put_segment(link)])
  low = of_batch(roads, [limit_height("link", 300)])
  expect low.areas_of(each(:car, :van)).is_empty()
  expect low.areas_of(each(:bus, :truck)) == ["unreachable link ()"] and not low.needs_exception()

  added = of_batch(roads, [:put_segment(Segment { ..link, id: "spur", from: "P", to: "B" })])
  expect added.has_areas(["unreachable spur ()"]) and not added.needs_exception()
}

// ## Opened turns

test "lifting a ban on a turn into an old trap is reported, for that road alone" {
  found = of_batch(high_street(banned_trap()), [remove_rule("r")])
  expect found.has_areas(["trapped t ()"])
  expect found.needs_exception() and found.addresses().is_empty()
}

test "a turn is only opened for the classes that it was closed to" {
  roads = high_street(banned_trap())
  narrower = TurnRule { ..roads.turn_rules["r"], vehicles: some([:bus, :truck]) }
  found = of_batch(roads, [:put_turn_rule(narrower)])
  expect found.areas_of(each(:car, :van)) == ["trapped t ()"] and found.needs_exception()
  expect found.areas_of(each(:bus, :truck)).is_empty()
}

test "splitting a road opens a turn, unless its ban is put back" {
  roads = high_street(banned_trap())
  split: List<Change> = [
    remove_rule("r"),
    remove_segment("m1"),
    main_road("m1a", "A", "X"),
    main_road("m1b", "X", "B"),
  ]
  found = of_batch(roads, split)
  expect found.has_areas(["trapped t ()"])
  expect found.needs_exception() and found.addresses().is_empty()
  expect of_batch(roads, split + [turn_rule("r", :ban, "m1b", "B", "t")]).is_clean()
}

test "renaming junctions opens a turn, unless its ban is put back" {
  roads = high_street(banned_trap())
  renamed: List<Change> = [
    remove_rule("r"),
    main_road("m1", each("A", "A2"), "B2"),
    main_road("m2", "B2", "C"),
    one_way("t", "B2", "P"),
  ]
  expect of_batch(roads, renamed).has_areas(["trapped t ()"])
  expect of_batch(roads, renamed + [turn_rule("r", :ban, "m1", "B2", "t")]).is_clean()
}

test "a ban may be lifted as the trap behind it is mended" {
  expect of_batch(high_street(banned_trap()), [remove_rule("r"), one_way("out", "Q", "C")])
    .is_clean()
}

test "a road that only joins the junction where an old trap begins opens no turn" {
  expect of_batch(high_street(banned_trap()), [street("ash", "B", "Z")]).is_clean()
}

test "a turn isn't opened for a class that couldn't drive up to it" {
  roads = high_street(
    banned_trap()
      + [street("ash", "B", "Z"), limit_height("ash", 300), turn_rule("no", :ban, "ash", "B", "t")]
  )
  found = of_batch(roads, [street("ash", "B", "Z"), remove_rule("no")])
  expect found.areas_of(:car) == ["trapped t ()"] and found.areas_of(:bus).is_empty()
}

test "an opened turn counts a new address on its road, and nothing that extends the trap" {
  changes = [remove_rule("r"), house("2", ["t"]), house("3", ["t2"]), one_way("t3", "Q", "R")]
  expect of_batch(high_street(banned_trap()), changes).has_areas(["trapped t (2)"])
}

test "a turning place partway along a split road is opened, though its end had one already" {
  // Drivers may go from C to P and on to D, but those who turn back can't get out at C.
  roads = high_street([
    street("ash", "C", "P"),
    one_way("out", "P", "D"),
    turn_rule("back", :turnaround, "m3", "D", "m3"),
    turn_rule("no-left", :ban, "ash", "C", "m2"),
    turn_rule("no-right", :ban, "ash", "C", "m3"),
    turn_rule("u", :turnaround, "ash", "P", "ash"),
  ])
  split: List<Change> = [
    street("ash", "C", "X"),
    street("ash-2", "X", "P"),
    turn_rule("u", :turnaround, "ash-2", "P", "ash-2"),
  ]
  expect of_batch(roads, split).is_clean()
  expect of_batch(roads, split + [turn_rule("u-2", :turnaround, "ash", "X", "ash")])
    .has_areas(["trapped ash ()"])
}

test "a turn is opened if it was banned from any road that its piece fits" {
  roads = high_street(
    banned_trap() + [main_road("side", "A", "B"), turn_rule("u", :turnaround, "m1", "A", "m1")]
  )
  gone: List<Change> = [
    remove_rule("r"),
    remove_rule("u"),
    remove_segment("m1"),
    remove_segment("side"),
  ]
  expect of_batch(roads, gone + [main_road("both", "A", "B")]).has_areas(["trapped t ()"])
  expect of_batch(roads, gone + [main_road("side", "A", "B")]).is_clean()
}

test "turning between two renamed twins isn't taken for a U-turn on one of them" {
  // Both lead from C to P and on to D. Back toward C, both are traps.
  roads = high_street([one_way("out", "P", "D"), turn_rule("back", :turnaround, "m3", "D", "m3")])
  before = roads.after(one_sided("a") + one_sided("b"))
  expect assess(before, roads.after(one_sided("c") + one_sided("d"))).is_clean()
  expect assess(roads, before).has_areas(["trapped a b ()"])
}

// A road from C to P, which nobody may leave at C.
fn one_sided(id: Str) -> List<Change> {
  [
    street(id, "C", "P"),
    turn_rule("{id}-only", :only, id, "C", id),
    turn_rule("{id}-ban", :ban, id, "C", id),
  ]
}

// ## First ways into an old trap

test "a main road that's led through the middle of an old trap is reported, unless it has bans" {
  roads = high_street(banned_trap())
  detour: List<Change> = [main_road("m3", "C", "P"), main_road("m4", "P", "D")]
  found = of_batch(roads, detour)
  expect found.has_areas(["trapped t2 ()"]) and found.needs_exception()

  bans = [turn_rule("r3", :ban, "m3", "P", "t2"), turn_rule("r4", :ban, "m4", "P", "t2")]
  expect of_batch(roads, detour + bans).is_clean()
}

test "a main road that crosses an old trap, where both are split, is reported" {
  split: List<Change> = [one_way("t", "B", "X"), one_way("t1", "X", "P")]
  crossing = [main_road("m3", "C", "X"), main_road("m4", "X", "D")]
  expect of_batch(high_street(banned_trap()), split + crossing).has_areas(["trapped t1 ()"])
}

test "mending the start of an old trap makes no new turn into the rest, even if it's split there" {
  roads = high_street(banned_trap())
  expect of_batch(roads, [one_way("out", "P", "C")]).is_clean()
  expect of_batch(roads, [
    one_way("t", "B", "X"),
    one_way("t1", "X", "P"),
    one_way("out", "X", "C"),
  ]).is_clean()
}

test "a new road or a raised limit is a first way in, where no connected road could turn in" {
  roads = high_street(banned_trap())
  link = [street("link", "C", "P"), turn_rule("u", :turnaround, "link", "P", "link")]
  expect of_batch(roads, link).has_areas(["trapped t2 ()"])

  low = roads.after(link).after([limit_height("link", 380)])
  expect of_batch(low, [lift_limit("link")]).has_areas_for(:truck, ["trapped t2 ()"])
}

// ## Stranded drivers

fn ban_for(vehicle: Vehicle, from_segment: Str, via: Str, to_segment: Str) -> Change {
  :put_turn_rule(TurnRule {
    id: "r",
    kind: :ban,
    from_segment,
    via,
    to_segment,
    vehicles: [vehicle],
  })
}

test "a ban on a ring road traps the class that can't turn around in its close" {
  roads = ring([street("c", "C", "Q"), limit_height("c", 380)])
  trucks = of_batch(roads, [ban_for(:truck, "m1", "B", "m2")])
  expect trucks.has_areas_for(:truck, ["trapped m1 m2 m3 ()"]) and trucks.needs_exception()
  expect of_batch(roads, [ban_for(:bus, "m1", "B", "m2")]).has_areas_for(:bus, ["trapped m1 m3 ()"])
}

test "a ban on a ring road is a trap, whichever way around it's for" {
  ban = each(turn_rule("r", :ban, "m1", "B", "m2"), turn_rule("r", :ban, "m2", "B", "m1"))
  expect of_batch(ring(), [ban]).has_areas(["trapped m1 m2 m3 ()"])
}

test "forcing drivers off a ring road and into a dead end traps them" {
  rules = [turn_rule("r", :ban, "m2", "B", "t"), turn_rule("o", :only, "m1", "B", "t")]
  expect of_batch(ring(), [one_way("t", "B", "P")] + rules).has_areas(["trapped m1 m2 m3 t ()"])
}

test "making a ring road one-way, or splitting it, strands nobody" {
  is_reversed = each(false, true)
  one_ways = ring().segments.values().map(road => {
    (from, to) = if is_reversed { (road.to, road.from) } else { (road.from, road.to) }
    Change.put_segment(Segment { ..road, from, to, is_one_way: true })
  })

  expect of_batch(ring(), one_ways).is_clean()
  expect of_batch(ring(), [main_road("m1", "A", "X"), main_road("m1b", "X", "B")]).is_clean()
}

test "a new trap beyond a low bridge is reported, without the address that was cut off already" {
  bridge: List<Change> = [
    main_road("br", "D", "E"),
    limit_height("br", 380),
    turn_rule("u1", :turnaround, "m3", "D", "m3"),
    turn_rule("u2", :turnaround, "n1", "E", "n1"),
  ]
  side: List<Change> = [one_way("l1", "F", "P"), one_way("l2", "P", "F"), house("1", ["l1"])]
  found = of_batch(high_street(island() + bridge + side), [limit_height("l2", 380)])
  expect found.has_areas_for(:truck, ["trapped l1 ()"]) and found.addresses().is_empty()
}

test "a new trap on an island is reported, with its new address" {
  roads = high_street(island())
  expect of_batch(roads, [one_way("t", "F", "P"), house("1", ["t"])]).has_areas(["trapped t (1)"])
  expect of_batch(roads, [street("c", "F", "P")]).is_clean()
  expect of_batch(roads, [street("n1", "E", "F"), street("n2", "F", "G")]).is_clean()
}

test "extending or splitting an island's old trap isn't blamed for it" {
  roads = high_street(island() + [one_way("t", "F", "P"), house("1", ["t"])])
  expect of_batch(roads, [one_way("t2", "P", "Q")]).is_clean()
  expect of_batch(roads, [one_way("t", "F", "X"), one_way("t1", "X", "P")]).is_clean()
}

test "a new way into an island's old trap is blamed alone, and so is a trap beyond a mended one" {
  roads = high_street(island() + [one_way("t", "F", "P")])
  expect of_batch(roads, [one_way("twin", "F", "P")]).has_areas(["trapped twin ()"])
  expect of_batch(roads, [one_way("out", "P", "F"), one_way("pit", "P", "Z")])
    .has_areas(["trapped pit ()"])
}

test "banning both exits of an island's close traps it, and its boundary has those bans" {
  roads = high_street(island() + [street("c", "F", "P"), house("1", ["c"])])
  bans = [turn_rule("r1", :ban, "c", "F", "n1"), turn_rule("r2", :ban, "c", "F", "n2")]
  found = of_batch(roads, bans)
  expect found.has_areas(["trapped c ()"]) and found.addresses().is_empty()
  expect found.of(each(Vehicle.all)).areas[0].boundary
    == ["r1", "r2"].map(id => Restriction.turn_rule(RuleAt { id, junction: "F" }))
  expect of_batch(roads, bans[..1]).is_clean()
}

test "a road that's moved behind an island's old trap is blamed, since it was in a circuit" {
  roads = high_street(island() + [street("c", "F", "H"), one_way("t", "F", "P")])
  expect of_batch(roads, [one_way("c", "P", "Q")]).has_areas(["trapped c ()"])
  expect of_batch(roads, replacing(["c"], [one_way("c2", "P", "Q")])).is_clean()
}

test "a road that strands drivers stays isolated, but doesn't stay unreachable" {
  expect of_batch(high_street([]), [one_way("t", "D", "P")])
    .has_areas(["trapped t ()", "isolated m1 m2 m3 ()"])
}

test "renaming a ring road's junctions doesn't hide a ban on it" {
  renamed = [main_road("m1", "A2", "B2"), main_road("m2", "B2", "C2"), main_road("m3", "C2", "A2")]
  expect of_batch(ring(), renamed).is_clean()
  expect of_batch(ring(), renamed + [turn_rule("r", :ban, "m1", "B2", "m2")])
    .has_areas(["trapped m1 m2 m3 ()"])
}

// ## New addresses behind an old problem

fn estate() -> List<Change> { [street("e1", "P", "E"), street("e2", "E", "F")] }

test "an estate that only joins an old stub is unreachable, if that cuts off a new address" {
  roads = high_street([street("stub", "Y", "P")])
  found = of_batch(roads, estate() + [house("1", ["e2"])])
  expect found.has_areas(["unreachable e1 e2 (1)"])
  expect found.addresses().size == 1 and not found.needs_exception()

  expect of_batch(roads, estate()).is_clean()
  expect of_batch(roads, estate() + [house("1", ["e2", "m1"])]).is_clean()
}

test "an estate behind an old low lane is unreachable for the classes that don't fit" {
  roads = high_street([street("lane", "B", "P"), limit_height("lane", 250)])
  found = of_batch(roads, estate() + [house("1", ["e2"])])
  expect found.areas_of(:car).is_empty()
  expect found.areas_of(each(:van, :bus, :truck)) == ["unreachable e1 e2 (1)"]
}

test "a new street with a new address is unreachable behind an old trap" {
  found = of_batch(high_street(banned_trap()), [street("e", "Q", "E"), house("2", ["e"])])
  expect found.has_areas(["unreachable e (2)"]) and not found.needs_exception()
}

test "only the group of new roads that has the address is listed, and no piece of an old road" {
  roads = high_street([street("stub", "Y", "P")])
  split: List<Change> = [street("stub", "Y", "X"), street("stub-2", "X", "P")]
  expect of_batch(roads, split + [house("1", ["stub-2"])]).is_clean()
  expect of_batch(roads, split + estate() + [street("other", "Y", "Z"), house("1", ["e1"])])
    .has_areas(["unreachable e1 e2 (1)"])
}

test "an estate is one area with an unreachable road that it adjoins, and its address counts once" {
  roads = high_street([street("stub", "Y", "P")])
  exits: List<Change> = [one_way("e", "P", "B"), one_way("x", "Z", "B")]
  expect of_batch(roads, exits).has_areas(["unreachable x ()"])

  found = of_batch(roads, exits + [house("1", ["e", "e"])])
  expect found.has_areas(["unreachable e x (1)"]) and found.addresses().size == 1
}

test "an address that's moved to an estate is counted, but doesn't make it an area" {
  roads = high_street([street("stub", "Y", "P"), house("1", ["m1"])])
  found = of_batch(roads, estate() + [house("1", ["e2"])])
  expect found.has_areas([]) and found.of(:car).moved_addresses == ["1"]
}

// ## Limits
// README.md gives each of these.

test "an old trap is blamed on a batch that renames both of its junctions" {
  renamed = [main_road("m1", "A", "B2"), main_road("m2", "B2", "C")]
  expect of_batch(old_trap(), renamed + [one_way("t", "B2", "P")]).is_clean()
  expect of_batch(old_trap(), renamed + [one_way("t", "B2", "P2")]).areas_of(:car)
    == ["trapped t ()"]
}

test "merging two roads under a new id, as they're cut off, spares an exception" {
  roads = high_street([street("c1", "B", "P"), street("c2", "P", "Q"), street("c3", "Q", "R")])
  expect of_batch(roads, [remove_segment("c1")]).areas_of(:car) == ["isolated c2 c3 ()"]
  expect of_batch(roads, replacing(["c1", "c2", "c3"], [street("c", "P", "R")])).areas_of(:car)
    == ["unreachable c ()"]
}

test "a merged road is a new one, so it wasn't main and had no bans" {
  longer = high_street(district() + [main_road("elm-2", "P", "R")])
  expect of_batch(longer, replacing(["gate", "elm", "elm-2"], [main_road("e", "G", "R")]))
    .has_areas(["unreachable e exit oak (1)"])

  roads = high_street(banned_trap() + [main_road("m0", "Z", "A")])
  expect of_batch(roads, replacing(["m0", "m1"], [remove_rule("r"), main_road("m", "Z", "B")]))
    .is_clean()
}

test "an old trap may be extended into an area that had no way in or out" {
  roads = old_trap().after([street("yard", "R", "S")])
  expect of_batch(roads, [one_way("link", "P", "R")]).is_clean()
}

test "the rules that cut a road off aren't listed if they're a connected road away" {
  roads = town([
    street("link", "P", "E"),
    one_way("slip", "G", "W"),
    turn_rule("u", :turnaround, "west", "W", "west"),
    turn_rule("not-from-elm", :ban, "elm", "G", "slip"),
    turn_rule("not-from-oak", :ban, "oak", "G", "slip"),
  ])
  found = of_batch(roads, no_entry())
  expect found.areas_of(:car) == ["unreachable slip ()"]
  rules = found.of(:car).areas[0].boundary
    .filter_map(listed => if listed is :turn_rule(rule) { some(rule.id) } else { none })
  expect rules == ["not-from-elm", "not-from-oak"]
}

test "an old trap that's a circuit may be broken or extended" {
  roads = high_street(district()).after([remove_segment("exit")])
  expect of_batch(roads, [each(turn_rule("r", :ban, "elm", "P", "elm"), one_way("t", "G", "Z"))])
    .is_clean()
}

test "lifting a ban into an old trap is only reported from the main network" {
  roads = high_street(island() + [one_way("t", "F", "P"), turn_rule("r", :ban, "n1", "F", "t")])
  expect of_batch(roads, [remove_rule("r")]).is_clean()

  on_ring = ring([one_way("t", "B", "P"), turn_rule("r", :ban, "m2", "B", "t")])
  expect of_batch(on_ring, [remove_rule("r")]).is_clean()
}

test "a boundary goes by the main network, so a ban that breaks a ring road isn't listed" {
  found = of_batch(ring(), [turn_rule("r", :ban, "m1", "B", "m2")])
  expect found.of(:car).areas.map(area => area.boundary.size) == [0]
}

test "nobody is stranded off the main network if the batch also unmarks the main roads there" {
  unmarked = [street("n1", "E", "F"), street("n2", "F", "G"), one_way("t", "F", "P")]
  expect of_batch(high_street(island()), unmarked).is_clean()
}

test "an island's road may lose its way in, and its old address isn't counted" {
  roads = high_street(island() + [street("c", "F", "P"), house("1", ["c"])])
  expect of_batch(roads, [one_way("c", "P", "F")]).is_clean()
}

test "a close that's merged as it's cut off has no area, if it joins an old low ramp" {
  close: List<Change> = [street("c1", "B", "P"), street("c2", "P", "Q"), street("c3", "Q", "R")]
  ramp: List<Change> = [street("ramp", "P", "S"), limit_height("ramp", 190), house("1", ["c3"])]
  merged = replacing(["c1", "c2", "c3"], [street("c", "P", "R"), house("1", ["c"])])
  found = of_batch(high_street(close + ramp), merged)
  expect found.has_areas([]) and found.of(:car).moved_addresses == ["1"]
}

test "a ban into an old trap may go with its road, which a later batch puts back" {
  side = street("ash", "B", "Z")
  roads = high_street(banned_trap() + [side, turn_rule("no", :ban, "ash", "B", "t")])
  expect of_batch(roads, [clear("ash")]).is_clean()
  expect of_batch(roads.after([clear("ash")]), [side]).is_clean()
}

test "a road that's only an exit may lose it" {
  roads = high_street([one_way("d", "P", "B"), house("1", ["d"])])
  bans = [turn_rule("r1", :ban, "d", "B", "m1"), turn_rule("r2", :ban, "d", "B", "m2")]
  expect of_batch(roads, bans).is_clean()
}

test "splitting a road that makes an island the main network is blamed for the town and an old trap" {
  roads = high_street(island() + [one_way("t", "F", "P"), house("1", ["m1"])])
  thirds = [main_road("n2", "F", "X"), main_road("n3", "X", "Y"), main_road("n4", "Y", "G")]
  expect of_batch(roads, thirds).has_areas(["trapped t ()", "isolated m1 m2 m3 (1)"])
}
