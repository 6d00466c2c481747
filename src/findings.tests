import ./road_map { Change }
import ./sample_maps { house, limit_height, no_entry, no_exit, one_way, street, town }

fn of_batch(roads: RoadMap, changes: [Change]) -> Findings { assess(roads, roads.after(changes)) }

fn Findings.of(self, vehicle: Vehicle) -> read ForVehicle { @vehicles[Int(vehicle)] }

test "a neighborhood with no exit is one area, and its corner house counts once" {
  found = of_batch(town(), no_exit())
  [area] = found.of(each(Vehicle.all)).areas else panic("there should be one area")
  expect area.problem is :trapped and area.segments == ["elm", "gate", "oak"]
  expect area.addresses == ["1-elm", "1-oak", "corner"] and area.boundary.size == 2
  expect found.needs_exception() and found.addresses().size == 3
}

test "an unreachable area needs no exception" {
  found = of_batch(town(), no_entry())
  expect not found.needs_exception() and found.addresses().size == 3
}

test "a trap for one class is enough to need an exception" {
  found = of_batch(town(), [limit_height("gate", 399)])
  expect found.of(:bus).areas.is_empty() and found.of(:bus).connected_segment_count == 5
  expect found.of(:truck).areas.size == 2 and found.of(:truck).connected_segment_count == 2
  expect found.needs_exception()
}

test "an address with entrances in two areas counts in the trap" {
  found =
    of_batch(town([street("ash", "G", "R")]), [one_way("elm", "P", "G"), one_way("oak", "G", "Q")])
  expect found.of(:car).areas.map(area => "{area.problem.name} {area.addresses.join(" ")}")
    == ["trapped 1-oak corner", "unreachable 1-elm"]
}

test "an address that keeps one connected entrance isn't cut off" {
  expect of_batch(town(), [one_way("elm", "G", "P")]).addresses().keys() == ["1-elm"]
}

test "a new address only counts if its road's problem is new" {
  expect of_batch(town(no_exit()), [house("2-elm", ["elm"])]).addresses().is_empty()
  expect of_batch(town(), no_exit() + [house("2-elm", ["elm"])]).addresses().has("2-elm")
}

test "moving an address into an old trap cuts it off, without blaming the batch for the trap" {
  found = of_batch(town(no_exit() + [house("shop", ["west"])]), [house("shop", ["elm"])])
  expect found.addresses().keys() == ["shop"] and found.of(:car).areas.is_empty()
}
