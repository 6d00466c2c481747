// Short ways to write maps in tests.
import ./road_map {
  Address, Change, HeightLimit, OnSegment, Removal, RoadMap, RuleKind, Segment, SegmentRemoval,
  TurnRule,
}

pub fn street(id: Str, from: Str, to: Str) -> Change { :put_segment(Segment { id, from, to }) }

pub fn one_way(id: Str, from: Str, to: Str) -> Change {
  :put_segment(Segment { id, from, to, is_one_way: true })
}

pub fn main_road(id: Str, from: Str, to: Str) -> Change {
  :put_segment(Segment { id, from, to, is_main: true })
}

pub fn remove_segment(id: Str) -> Change { :remove_segment(SegmentRemoval { id }) }

pub fn clear(id: Str) -> Change {
  :remove_segment(SegmentRemoval { id, with_turn_rules: true })
}

pub fn remove_rule(id: Str) -> Change { :remove_turn_rule(Removal { id }) }
pub fn remove_address(id: Str) -> Change { :remove_address(Removal { id }) }
pub fn lift_limit(segment: Str) -> Change { :remove_height_limit(OnSegment { segment }) }

pub fn limit_height(segment: Str, max_height_cm: Int) -> Change {
  :set_height_limit(HeightLimit { segment, max_height_cm })
}

pub fn turn_rule(id: Str, kind: RuleKind, from_segment: Str, via: Str, to_segment: Str) -> Change {
  :put_turn_rule(TurnRule { id, kind, from_segment, via, to_segment })
}

pub fn house(id: Str, segments: [Str]) -> Change {
  :put_address(Address { id, segments: segments.map(segment => road_map.Name(segment)) })
}

// A main road, and a neighborhood behind one gate. Every road is two-way.
//
//     W ==west== M ==east== E
//                | gate
//     P --elm--- G ---oak-- Q
pub fn build_town() -> List<Change> {
  [
    main_road("west", "W", "M"),
    main_road("east", "M", "E"),
    street("gate", "M", "G"),
    street("elm", "G", "P"),
    street("oak", "G", "Q"),
    house("1-elm", ["elm"]),
    house("1-oak", ["oak"]),
    house("corner", ["elm", "oak"]),
  ]
}

pub fn town(changes: [Change] = []) -> RoadMap { RoadMap {}.after(build_town()).after(changes) }

// Bans both turns out of the town's gate.
pub fn no_exit() -> List<Change> {
  [
    turn_rule("no-left", :ban, "gate", "M", "west"),
    turn_rule("no-right", :ban, "gate", "M", "east"),
  ]
}

// Bans both turns into it.
pub fn no_entry() -> List<Change> {
  [
    turn_rule("keep-east", :only, "west", "M", "east"),
    turn_rule("keep-west", :only, "east", "M", "west"),
  ]
}

// The main road A-B-C-D.
pub fn build_high_street() -> List<Change> {
  [main_road("m1", "A", "B"), main_road("m2", "B", "C"), main_road("m3", "C", "D")]
}

pub fn high_street(changes: [Change]) -> RoadMap {
  RoadMap {}.after(build_high_street()).after(changes)
}

// A main road around A, B and C. Nobody can turn around, so each way around is a circuit.
pub fn build_ring() -> List<Change> {
  [main_road("m1", "A", "B"), main_road("m2", "B", "C"), main_road("m3", "C", "A")]
}

pub fn ring(changes: [Change] = []) -> RoadMap { RoadMap {}.after(build_ring()).after(changes) }

// The main road E-F-G, which is shorter than the high street.
pub fn island() -> List<Change> { [main_road("n1", "E", "F"), main_road("n2", "F", "G")] }

// A district off the high street, with one way in, one way out and a main road of its own.
pub fn district() -> List<Change> {
  [
    one_way("gate", "B", "G"),
    one_way("exit", "G", "B"),
    main_road("elm", "G", "P"),
    street("oak", "G", "Q"),
    house("1", ["oak"]),
  ]
}

// Splits the district's main road into more segments than the high street has.
pub fn elm_in_four() -> List<Change> {
  [
    remove_segment("elm"),
    main_road("e1", "G", "X"),
    main_road("e2", "X", "Y"),
    main_road("e3", "Y", "Z"),
    main_road("e4", "Z", "P"),
  ]
}

// A trap off the high street. Drivers from A may not turn into it, but those from C may.
pub fn banned_trap() -> List<Change> {
  [
    one_way("t", "B", "P"),
    one_way("t2", "P", "Q"),
    house("1", ["t"]),
    turn_rule("r", :ban, "m1", "B", "t"),
  ]
}

// The high street, a side road beside it, and a close with one house.
pub fn build_close() -> List<Change> {
  build_high_street()
    + [street("link", "B", "C"), street("c1", "B", "P"), street("c2", "P", "Q"), house("1", ["c1"])]
}

// Nobody can leave the close after this.
pub fn one_way_in() -> List<Change> { [one_way("c1", "B", "P")] }

// An edit of that map, and two rivals that between them touch each of its items.
pub fn late_edit() -> List<Change> {
  [house("1", ["c2"]), limit_height("link", 450), limit_height("c2", 450)]
}

pub fn first_rival() -> List<Change> { [limit_height("link", 420), house("1", ["c1"])] }
pub fn second_rival() -> List<Change> { [lift_limit("link"), limit_height("c2", 420)] }

// Rules of every kind for that map. All but the last name the side road.
pub fn five_rules() -> List<Change> {
  ban = TurnRule { id: "r2", kind: :ban, from_segment: "link", via: "C", to_segment: "m3" }
  [
    turn_rule("r1", :ban, "m1", "B", "link"),
    :put_turn_rule(TurnRule { ..ban, vehicles: [:truck] }),
    turn_rule("r3", :turnaround, "link", "C", "link"),
    turn_rule("r4", :only, "c1", "B", "link"),
    turn_rule("r5", :ban, "m1", "B", "c1"),
  ]
}
