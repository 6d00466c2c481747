import ./road_map { Change, TurnRule }
import ./sample_maps { limit_height, one_way, town, turn_rule }

// The segments that a driver may turn onto, having driven along `segment` from `start`.
fn choices(changes: [Change], segment: Str, start: Str, vehicle: Vehicle = :car) -> Text {
  network = Network(town(changes))
  lane = network.find_lane(segment, start) else panic("no such lane")
  turns = network.turns(vehicle).filter(turn => turn.0 == lane)
  turns.map(turn => "{network.road_of(turn.1).id}").join(" ")
}

test "a U-turn needs a dead end or a rule" {
  expect choices([], "gate", "M") == "elm oak"
  expect choices([], "elm", "G") == "elm"
  expect choices([turn_rule("r", :ban, "elm", "P", "elm")], "elm", "G") == ""
  expect choices([turn_rule("r", :turnaround, "gate", "G", "gate")], "gate", "M") == "elm gate oak"
  expect choices([turn_rule("r", :only, "gate", "G", "gate")], "gate", "M") == "gate"
}

test "a one-way street is only driven its own way" {
  expect choices([one_way("elm", "P", "G")], "gate", "M") == "oak"
  expect choices([one_way("elm", "G", "P")], "gate", "M") == "elm oak"
  expect choices([one_way("elm", "G", "P")], "elm", "G") == ""
}

test "a vehicle passes under a limit of its own height, and no lower" {
  expect choices([limit_height("elm", 400)], "gate", "M", :truck) == "elm oak"
  expect choices([limit_height("elm", 399)], "gate", "M", :truck) == "oak"
  expect choices([limit_height("elm", 399)], "gate", "M", :bus) == "elm oak"
}

// The claims and the model take each height from the same table as the code.
test "each class is as tall as README.md says" {
  expect Vehicle.all.map(vehicle => "{vehicle} {vehicle.height_cm}")
    == ["car 200", "van 270", "bus 340", "truck 400"]
}

test "a rule binds only its own approach and its own classes" {
  ban: Change = :put_turn_rule(TurnRule {
    id: "r",
    kind: :ban,
    from_segment: "gate",
    via: "G",
    to_segment: "elm",
    vehicles: [:bus],
  })

  expect choices([ban], "gate", "M", :bus) == "oak"
  expect choices([ban], "gate", "M", :car) == "elm oak"
  expect choices([ban], "oak", "Q", :bus) == "elm gate"
}

test "where rules disagree, the one that forbids wins" {
  only_elm = turn_rule("a", :only, "gate", "G", "elm")
  expect choices([only_elm], "gate", "M") == "elm"
  expect choices([only_elm, turn_rule("b", :turnaround, "gate", "G", "gate")], "gate", "M") == "elm"
  expect choices([only_elm, turn_rule("b", :only, "gate", "G", "oak")], "gate", "M") == ""
  expect choices([only_elm, turn_rule("b", :ban, "gate", "G", "elm")], "gate", "M") == ""
}
