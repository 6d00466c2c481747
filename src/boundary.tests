import random
import ./model { Fate, connected, fates, traps }
import ./model_boundary { Turn, crossings, in_the_way, lifted, removed, turns_at }
import ./random_maps { any_batch }
import ./road_map { Change, RoadMap }
import ./sample_maps {
  limit_height, no_entry, no_exit, one_way, remove_segment, street, town, turn_rule,
}
import ./findings { Area }

fn around(problem: Problem, ids: [Str], changes: [Change], vehicle: Vehicle = :car) -> Text {
  (before, after) = (Network(town()), Network(town(changes)))
  area = Set.of(ids.map(id => Size(after.segments.position(id) else panic("no such segment"))))
  found = restrictions(before, Survey(after, vehicle), Lineage(before, after), area, problem)
  found.map(describe).sorted().join(", ")
}

fn describe(restriction: Restriction) -> Text {
  match restriction {
    :turn_rule(rule) => "{rule.id} at {rule.junction}"
    :one_way(road) => "{road.segment} only to {road.to}"
    :height_limit(low) => "{low.segment} under {low.max_height_cm}"
    :no_turning_place(end) => "no turning on {end.segment} at {end.junction}"
    :removed_segment(end) => "{end.segment} gone from {end.junction}"
  }
}

test "the rules on the way out are listed, and not those inside or elsewhere" {
  others = [
    turn_rule("inside", :ban, "elm", "G", "oak"),
    turn_rule("entry", :ban, "west", "M", "gate"),
  ]
  expect around(:trapped, ["gate", "elm", "oak"], no_exit() + others)
    == "no-left at M, no-right at M"
}

test "the rules on the way in are listed" {
  expect around(:unreachable, ["gate", "elm", "oak"], no_entry())
    == "keep-east at M, keep-west at M"
}

test "the rules on the way in are listed, even if the road's other direction is an old trap" {
  looped = town([street("link", "P", "E")] + no_exit())
  [area] = findings.assess(looped, looped.after(no_entry())).vehicles[0].areas
    else panic("there should be one area")
  expect area.problem is :unreachable and area.segments == ["gate"]
  expect area.boundary.map(describe).sorted() == [
    "keep-east at M",
    "keep-west at M",
    "no turning on gate at M",
    "no-left at M",
    "no-right at M",
  ]
}

test "a one-way street is listed whichever way it points" {
  expect around(:trapped, ["gate", "elm", "oak"], [one_way("gate", "M", "G")]) == "gate only to G"
  expect around(:unreachable, ["gate", "elm", "oak"], [one_way("gate", "G", "M")])
    == "gate only to M"
}

test "a low bridge is listed, along with the lack of room to turn in front of it" {
  bridge = [street("bridge", "P", "E"), limit_height("bridge", 350)]
  expect around(:trapped, ["elm"], bridge, :truck) == "bridge under 350, no turning on elm at P"
}

test "a removed road is listed" {
  expect around(:isolated, ["elm", "oak"], [remove_segment("gate")]) == "gate gone from G"
}

test "a redrawn road isn't listed as removed, unless its chain may be another road's" {
  split: List<Change> = [remove_segment("gate"), street("elm", "G", "X"), street("elm-2", "X", "P")]
  expect around(:isolated, ["elm", "elm-2", "oak"], split) == "gate gone from G"
  expect around(:trapped, ["elm", "elm-2", "oak"], split + [one_way("slip", "M", "X")])
    == "elm gone from G, gate gone from G, slip only to X"
}

// ## Random maps

test "a boundary has each restriction that's in the way of crossing it, once, and no others" {
  set_time_limit(120s)
  var rng = random.new(7), kinds = Map<Text, Int>()
  for i in 0..5000 {
    (before, after) = any_batch(edit rng)
    found = findings.assess(before, after).vehicles[i % Vehicle.all.size]
    now = fates(after, found.vehicle)
    for area in found.areas {
      expected = in_the_way(after, found.vehicle, crossings(after, now, area))
        + removed(before, after, area.segments)
      expect area.boundary.map(describe).sorted() == expected.map(describe).sorted()
      for restriction in expected { kinds.increment(kind_of(restriction)) }
    }
  }

  expect kinds.size == 5 and kinds.all((_, count) => count > 100)
}

fn kind_of(restriction: Restriction) -> Text { "{restriction}".cut('(').0 }

// This is what a reviewer needs a boundary for, and it doesn't go by which turns cross it.
test "what keeps drivers in or out is listed, if lifting it alone would mend a road" {
  set_time_limit(120s)
  var rng = random.new(8), cures = 0
  for i in 0..10_000 {
    (before, after) = any_batch(edit rng)
    found = findings.assess(before, after).vehicles[i % Vehicle.all.size]
    now = fates(after, found.vehicle)
    for area in found.areas {
      for restriction in in_the_way(after, found.vehicle, wanted_turns(after, now, area)) {
        if not mends(area, now, fates(lifted(after, [restriction]), found.vehicle)) { continue }
        expect area.boundary.has(restriction)
        cures += 1
      }
    }
  }

  expect cures > 2000
}

// The turns out of a trap, and those onto a road that has lost its way in.
fn wanted_turns(roads: RoadMap, now: [Fate], area: Area) -> List<Turn> {
  turns_at(roads, area.segments).filter(turn => match area.problem {
    :trapped =>
      area.segments.has(turn.from.id) and traps(now).any(drive => turn.from.is_along(drive))
    :unreachable | :severed =>
      area.segments.has(turn.onto.id) and not traps(now).any(drive => turn.onto.is_along(drive))
    :isolated => true
  })
}

// Making other roads the main network mends nothing. A `trapped` road has to lose a trap, which one
// that only strands drivers doesn't have.
fn mends(area: Area, now: [Fate], then: [Fate]) -> Bool {
  safe = now.filter(fate => fate.is_connected())
  not safe.is_empty() and safe.all(fate => then.has(fate)) and area.segments.any(id => {
    connected(then).has(id)
      and (area.problem is not :trapped
        or (traps(now).any(drive => drive.id == id) and traps(then).all(drive => drive.id != id)))
  })
}
