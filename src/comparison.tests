import ./findings
import ./road_map { Change, RoadMap }
import ./sample_maps {
  limit_height, main_road, no_entry, no_exit, one_way, remove_rule, remove_segment, street, town,
  turn_rule,
}

// Each road that's reported, with its problem, in order of id.
fn blamed(roads: RoadMap, changes: [Change], vehicle: Vehicle = :car) -> Text {
  areas = findings.assess(roads, roads.after(changes)).vehicles[Int(vehicle)].areas
  areas.flat_map(area => area.segments.map(id => "{id} {area.problem.name}")).sorted().join(", ")
}

test "a batch is blamed for taking away the way out, the way in, or both" {
  expect blamed(town(), no_exit()) == "elm trapped, gate trapped, oak trapped"
  expect blamed(town(), no_entry()) == "elm unreachable, gate unreachable, oak unreachable"
  expect blamed(town(), no_exit() + no_entry()) == "elm isolated, gate isolated, oak isolated"
}

test "a height limit only cuts off the classes that don't fit" {
  expect blamed(town(), [limit_height("gate", 300)], :van) == ""
  expect blamed(town(), [limit_height("gate", 300)], :bus)
    == "elm isolated, gate unreachable, oak isolated"
}

test "a road that's connected in one direction can be a trap in the other" {
  looped = town([street("link", "P", "E")])
  expect blamed(looped, no_exit()) == "gate trapped"
}

test "an old problem isn't blamed on a batch, even one that works on its roads" {
  broken = town(each(no_exit(), no_entry(), no_exit() + no_entry()))
  expect blamed(broken, [street("far", "E", "F")]) == ""
  expect blamed(broken, [street("gate", "G", "M")]) == ""
  expect blamed(broken, [street("ash", "P", "R")]) == ""
  expect blamed(broken, [street("elm", "G", "X"), street("elm-2", "X", "P")]) == ""
}

test "splitting or renaming the road into an old trap doesn't make it new" {
  broken = town([one_way("ramp", "M", "R"), street("yard", "R", "S")])
  expect blamed(broken, [remove_segment("ramp"), one_way("slip", "M", "R")]) == ""
  expect blamed(broken, [one_way("ramp", "M", "X"), one_way("b", "X", "R")]) == ""
  expect blamed(broken, [one_way("a", "M", "X"), one_way("ramp", "X", "R")]) == ""
  thirds = [one_way("a", "M", "X"), one_way("b", "X", "Y"), one_way("c", "Y", "R")]
  expect blamed(broken, thirds + [remove_segment("ramp")]) == ""
}

test "a new way into an old trap is a new trap" {
  expect blamed(town(no_exit()), [one_way("back", "M", "Q")]) == "back trapped"
  broken = town([one_way("ramp", "M", "R")])
  expect blamed(broken, [one_way("twin", "M", "R")]) == "twin trapped"
  expect blamed(broken, [remove_segment("ramp"), one_way("other", "M", "Z")]) == "other trapped"
}

test "permitting one more turn into an old trap is reported" {
  broken = town([one_way("ramp", "M", "R"), turn_rule("no", :ban, "west", "M", "ramp")])
  expect blamed(broken, [remove_rule("no")]) == "ramp trapped"
}

test "a new road that extends an old trap is unreachable if it starts on a connected road" {
  broken = town([
    one_way("ramp", "M", "P"),
    turn_rule("no", :ban, "ramp", "P", "elm"),
    turn_rule("u", :only, "elm", "P", "elm"),
  ])
  expect blamed(broken, [one_way("yard", "P", "Z")]) == "yard unreachable"
}

test "letting drivers into an area that had no way in or out is a new trap" {
  expect blamed(town([street("yard", "R", "S")]), [one_way("ramp", "M", "R")])
    == "ramp trapped, yard trapped"
}

test "an old trap's id doesn't excuse a trap somewhere else" {
  expect blamed(town([one_way("ramp", "M", "R")]), [one_way("ramp", "G", "Z")]) == "ramp trapped"
}

test "a road that's moved out of an old trap, to start on a connected road, is a new trap" {
  broken = town([one_way("ramp", "M", "R"), one_way("yard", "R", "S"), one_way("bay", "R", "T")])
  expect blamed(broken, [one_way("yard", "G", "S")]) == "yard trapped"
  expect blamed(broken, [one_way("ramp", "G", "R")]) == "ramp trapped"

  // R is gone and X is new, but X is on a road that R wasn't.
  split: List<Change> = [street("oak-1", "G", "X"), street("oak", "X", "Q"), remove_segment("ramp")]
  expect blamed(broken, split + [one_way("yard", "X", "S"), one_way("bay", "X", "T")])
    == "bay trapped, yard trapped"
}

test "renaming a junction, or moving a road within an old trap, doesn't make it new" {
  broken = town([one_way("ramp", "M", "R"), street("yard", "R", "S"), one_way("bay", "R", "T")])
  expect blamed(broken, [one_way("bay", "S", "T")]) == ""
  expect blamed(broken, [
    main_road("west", "W", "N"),
    main_road("east", "N", "E"),
    street("gate", "N", "G"),
    one_way("ramp", "N", "R"),
    street("ash", "N", "Z"),
  ]) == ""
}

test "a trap that's mended doesn't excuse a new one beyond it" {
  broken = town([one_way("ramp", "M", "R")])
  expect blamed(broken, [one_way("out", "R", "G"), one_way("pit", "R", "Z")]) == "pit trapped"
}

test "a new road with no way in is reported, even beside an old one" {
  expect blamed(town([one_way("old", "R", "M")]), [one_way("new", "Z", "M")]) == "new unreachable"
}

test "a spur or a loop that hangs off a chain is a new road, and not a piece" {
  split: List<Change> = [street("elm", "G", "X"), street("elm-2", "X", "P")]
  yard = [street("a", "X", "Y"), street("b", "Y", "Z"), street("c", "Z", "X")]
  expect blamed(town(), split + yard + [limit_height("a", 190), limit_height("c", 190)])
    == "a unreachable, b unreachable, c unreachable"
}

test "a chain through an old junction doesn't redraw a road" {
  broken = town([one_way("ramp", "M", "R"), one_way("slip", "S", "R")])
  expect blamed(broken, [
    remove_segment("ramp"),
    remove_segment("slip"),
    one_way("a", "M", "S"),
    one_way("b", "S", "R"),
  ]) == "a trapped, b trapped"
}

test "redrawn roads that swap ids keep their own pasts" {
  broken = town([one_way("a", "M", "R"), street("b", "M", "S")])
  expect blamed(broken, [one_way("b", "M", "R"), street("a", "M", "S")]) == ""
  expect blamed(broken, [one_way("b", "M", "R"), one_way("a", "M", "S")]) == "a trapped"
}

test "a renamed trap doesn't also excuse the road that takes its id" {
  broken = town([one_way("ramp", "M", "R")])
  expect blamed(broken, [one_way("slip", "M", "R"), one_way("ramp", "M", "Z")]) == "ramp trapped"
}

test "a connected road that's moved to where a trap was isn't excused by it" {
  broken = town([one_way("ramp", "M", "R"), street("ash", "M", "S")])
  expect blamed(broken, [remove_segment("ramp"), one_way("ash", "M", "R")]) == "ash trapped"
}

test "one of two chains that replace a trap is a new way in" {
  broken = town([one_way("ramp", "M", "R")])
  both: List<Change> = [remove_segment("ramp"), one_way("twin", "M", "R"), one_way("b", "X", "R")]
  expect blamed(broken, both + [one_way("a", "M", "X")]) == "a trapped, b trapped, twin trapped"
  expect blamed(broken, both + [one_way("ramp", "M", "X")]) == "twin trapped"
}

test "chains that only part inside an old trap extend it" {
  broken = town([one_way("ramp", "M", "R")])
  thirds: List<Change> = [one_way("a", "M", "X"), one_way("b", "X", "Y"), one_way("c", "Y", "R")]
  expect blamed(broken, thirds + [remove_segment("ramp"), one_way("bay", "X", each("Y", "R"))])
    == ""
}

test "every chain that replaces a connected road had a connection to lose" {
  roads = town([street("link", "M", "R"), street("close", "R", "S")])
  chains: List<Change> = [
    street("a", "R", "S"),
    street("b", "R", "X"),
    street("c", "X", "Y"),
    street("d", "X", "Y"),
    street("e", "Y", "S"),
  ]
  expect blamed(roads, chains + [remove_segment("link"), remove_segment("close")])
    == "a isolated, b isolated, c isolated, d isolated, e isolated"
}

test "a segment that fits both a trap and a connected road is judged by the connected one" {
  roads = town([
    one_way("ramp", "M", "R"),
    street("ash", "M", "R"),
    turn_rule("no", :ban, "ramp", "R", "ash"),
    turn_rule("u", :turnaround, "ash", "R", "ash"),
  ])
  rules = ["no", "u"].map(id => Change.remove_turn_rule(road_map.Removal { id }))
  expect blamed(
    roads,
    rules + [remove_segment("ramp"), remove_segment("ash"), one_way("a", "M", "R")],
  ) == "a trapped"
}

test "a trap isn't excused by a chain that needs a piece of a connected road" {
  split: List<Change> = [street("east", "M", "X"), street("east-2", "X", "E")]
  broken = town([one_way("ramp", "M", "R")])
  expect blamed(broken, split + [remove_segment("ramp"), one_way("slip", "X", "R")])
    == "slip trapped"
}

test "a redrawing that moves the main network is blamed for what that disconnects" {
  islands = RoadMap {}.after([main_road("a", "A", "B"), main_road("b", "C", "D")])
  expect blamed(islands, [main_road("b", "C", "X"), main_road("c", "X", "D")]) == "a isolated"

  // The two ways around this ring tie, and a driver can only change from one to the other.
  ring = RoadMap {}.after([
    main_road("a", "A", "B"),
    street("z", "A", "B"),
    turn_rule("u", :turnaround, "z", "B", "z"),
  ])
  expect blamed(ring, [main_road("a", "B", "X"), main_road("b", "X", "A")])
    == "a trapped, b trapped, z trapped"
}

test "roads that run side by side are told apart by their restrictions, if they all pair off" {
  roads = town([one_way("ramp", "M", "R"), street("low", "M", "R"), limit_height("low", 190)])
  renamed: List<Change> = [remove_segment("ramp"), remove_segment("low"), one_way("a", "M", "R")]
  expect blamed(roads, renamed + [street("b", "R", "M"), limit_height("b", 190)]) == ""
  expect blamed(roads, renamed + [street("b", "R", "M"), limit_height("b", 180)]) == "a trapped"
  expect blamed(roads, renamed) == "a trapped"
}
