import ./road_map { Change, RoadMap }
import ./sample_maps {
  limit_height, no_entry, no_exit, one_way, remove_segment, street, town, turn_rule,
}

fn blamed(roads: RoadMap, changes: [Change], vehicle: Vehicle = :car) -> Text {
  (before, after) = (Network(roads), Network(roads.after(changes)))
  var found = List<Text>()
  for segment, problem in new_problems(Survey(before, vehicle), Survey(after, vehicle)) {
    if problem is some(kind) { found.push("{after.segments.key_at(segment)} {kind.name}") }
  }

  found.join(", ")
}

test "a batch is blamed for taking away the way out, the way in, or both" {
  expect blamed(town(), no_exit()) == "elm trapped, gate trapped, oak trapped"
  expect blamed(town(), no_entry()) == "elm unreachable, gate unreachable, oak unreachable"
  expect blamed(town(), no_exit() + no_entry()) == "elm isolated, gate isolated, oak isolated"
}

test "a height limit only cuts off the classes that don't fit" {
  expect blamed(town(), [limit_height("gate", 300)], :van) == ""
  expect blamed(town(), [limit_height("gate", 300)], :bus)
    == "elm isolated, gate unreachable, oak isolated"
}

test "a road that's connected in one direction can be a trap in the other" {
  looped = town([street("link", "P", "E")])
  expect blamed(looped, no_exit()) == "gate trapped"
}

test "an old problem isn't blamed on a batch, even one that works on its roads" {
  broken = town(each(no_exit(), no_entry(), no_exit() + no_entry()))
  expect blamed(broken, [street("far", "E", "F")]) == ""
  expect blamed(broken, [street("gate", "G", "M")]) == ""
  expect blamed(broken, [street("ash", "P", "R")]) == ""
  expect blamed(broken, [street("elm", "G", "X"), street("elm-2", "X", "P")]) == ""
}

test "splitting or renaming the road into an old trap doesn't make it new" {
  broken = town([one_way("ramp", "M", "R"), street("yard", "R", "S")])
  expect blamed(broken, [remove_segment("ramp"), one_way("slip", "M", "R")]) == ""
  expect blamed(broken, [one_way("ramp", "M", "X"), one_way("b", "X", "R")]) == ""
  expect blamed(broken, [one_way("a", "M", "X"), one_way("ramp", "X", "R")]) == ""
  thirds = [one_way("a", "M", "X"), one_way("b", "X", "Y"), one_way("c", "Y", "R")]
  expect blamed(broken, thirds + [remove_segment("ramp")]) == ""
}

test "a new way into an old trap is a new trap" {
  expect blamed(town(no_exit()), [one_way("back", "M", "Q")]) == "back trapped"
  broken = town([one_way("ramp", "M", "R")])
  expect blamed(broken, [one_way("twin", "M", "R")]) == "twin trapped"
  expect blamed(broken, [remove_segment("ramp"), one_way("other", "M", "Z")]) == "other trapped"
}

test "letting drivers into an area that had no way in or out is a new trap" {
  expect blamed(town([street("yard", "R", "S")]), [one_way("ramp", "M", "R")])
    == "ramp trapped, yard trapped"
}

test "an old trap's id doesn't excuse a trap somewhere else" {
  expect blamed(town([one_way("ramp", "M", "R")]), [one_way("ramp", "G", "Z")]) == "ramp trapped"
}

test "a trap that's mended doesn't excuse a new one beyond it" {
  broken = town([one_way("ramp", "M", "R")])
  expect blamed(broken, [one_way("out", "R", "G"), one_way("pit", "R", "Z")]) == "pit trapped"
}

test "a new road with no way in is reported, even beside an old one" {
  expect blamed(town([one_way("old", "R", "M")]), [one_way("new", "Z", "M")]) == "new unreachable"
}
