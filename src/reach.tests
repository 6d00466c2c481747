import ./road_map { RoadMap }
import ./sample_maps {
  limit_height, main_road, no_entry, no_exit, one_way, street, town, turn_rule,
}

fn disconnected(roads: RoadMap, vehicle: Vehicle = :car) -> Text {
  lanes = Network(roads)
  found = explore(lanes, vehicle)
  var ids = List<Text>()
  for segment, id in lanes.segments.keys() {
    if not found.is_connected(segment) { ids.push(id) }
  }

  ids.join(" ")
}

test "a road is connected only if it can be both reached and left" {
  expect disconnected(town()) == ""
  expect disconnected(town(no_exit())) == "elm gate oak"
  expect disconnected(town(no_entry())) == "elm gate oak"
}

test "a detour around a banned turn is a way out" {
  expect disconnected(town(no_exit()[..1])) == ""
}

test "reaching a road one way and leaving it the other way isn't enough" {
  expect disconnected(town([turn_rule("r", :ban, "elm", "P", "elm")])) == "elm"
}

test "a truck that can't turn around in front of a low bridge is stuck" {
  bridge = [street("bridge", "P", "R"), limit_height("bridge", 350)]
  expect disconnected(town(bridge), :bus) == ""
  expect disconnected(town(bridge), :truck) == "bridge elm"
  expect disconnected(town(bridge + [turn_rule("r", :turnaround, "elm", "P", "elm")]), :truck)
    == "bridge"
}

test "marking a road as main doesn't hide a trap" {
  expect disconnected(town(no_exit() + [main_road("elm", "G", "P")])) == "elm gate oak"
}

test "a tie between main networks goes to the larger, and then by id" {
  islands = RoadMap {}.after([main_road("b", "C", "D"), main_road("a", "A", "B")])
  expect disconnected(islands) == "b"
  expect disconnected(islands.after([street("c", "D", "E")])) == "a"
}

test "nothing is connected without a main road that leads back to itself" {
  expect disconnected(RoadMap {}) == ""
  expect disconnected(RoadMap {}.after([street("a", "A", "B")])) == "a"
  expect disconnected(RoadMap {}.after([main_road("a", "A", "B"), one_way("b", "B", "C")])) == "a b"
}
