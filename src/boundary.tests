import ./road_map { Change }
import ./sample_maps {
  limit_height, no_entry, no_exit, one_way, remove_segment, street, town, turn_rule,
}

fn around(ids: [Str], changes: [Change], vehicle: Vehicle = :car) -> Text {
  (before, after) = (Network(town()), Network(town(changes)))
  area = Set.of(ids.map(id => Size(after.segments.position(id) else panic("no such segment"))))
  found = restrictions(before, Survey(after, vehicle), Lineage(before, after), area)
  found.map(describe).sorted().join(", ")
}

fn describe(restriction: Restriction) -> Text {
  match restriction {
    :turn_rule(rule) => "{rule.id} at {rule.junction}"
    :one_way(road) => "{road.segment} only to {road.to}"
    :height_limit(low) => "{low.segment} under {low.max_height_cm}"
    :no_turning_place(end) => "no turning on {end.segment} at {end.junction}"
    :removed_segment(end) => "{end.segment} gone from {end.junction}"
  }
}

test "the rules on the way out are listed, and not those inside or elsewhere" {
  others = [
    turn_rule("inside", :ban, "elm", "G", "oak"),
    turn_rule("entry", :ban, "west", "M", "gate"),
  ]
  expect around(["gate", "elm", "oak"], no_exit() + others) == "no-left at M, no-right at M"
}

test "the rules on the way in are listed" {
  expect around(["gate", "elm", "oak"], no_entry()) == "keep-east at M, keep-west at M"
}

test "a one-way street is listed whichever way it points" {
  expect around(["gate", "elm", "oak"], [one_way("gate", "M", "G")]) == "gate only to G"
  expect around(["gate", "elm", "oak"], [one_way("gate", "G", "M")]) == "gate only to M"
}

test "a low bridge is listed, along with the lack of room to turn in front of it" {
  bridge = [street("bridge", "P", "E"), limit_height("bridge", 350)]
  expect around(["elm"], bridge, :truck) == "bridge under 350, no turning on elm at P"
}

test "a removed road is listed" {
  expect around(["elm", "oak"], [remove_segment("gate")]) == "gate gone from G"
}

test "a redrawn road isn't listed as removed, unless its chain may be another road's" {
  split: List<Change> = [remove_segment("gate"), street("elm", "G", "X"), street("elm-2", "X", "P")]
  expect around(["elm", "elm-2", "oak"], split) == "gate gone from G"
  expect around(["elm", "elm-2", "oak"], split + [one_way("slip", "M", "X")])
    == "elm gone from G, gate gone from G, slip only to X"
}
