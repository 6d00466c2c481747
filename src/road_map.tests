import random
import ./findings
import ./model_changes { one_by_one }
import ./random_maps { clearing_batch, edited, with_other_rules }
import ./sample_maps { house, limit_height, no_exit, remove_segment, street, town, turn_rule }

test "changes apply in order" {
  low = town([limit_height("gate", 250), limit_height("gate", 300)])
  expect low.segments.get("gate")?.max_height_cm == 300
  expect low.after([:remove_height_limit(OnSegment { segment: "gate" })]) == town()
}

test "only the end of a batch has to fit together" {
  moved = town([
    remove_segment("elm"),
    house("1-elm", ["oak"]),
    :remove_address(Removal { id: "corner" }),
  ])
  expect moved.segments.size == 4 and moved.addresses.size == 2
}

fn refusal(changes: [Change], quota: Quota = Quota {}) -> Text {
  _ = town().after(changes, quota) catch e { return "{e.reason.name} {e.id}" }
  "accepted"
}

test "a change has to name something that's there" {
  expect refusal([remove_segment("ash")]) == "unknown_segment ash"
  expect refusal([limit_height("ash", 300)]) == "unknown_segment ash"
  expect refusal([:remove_turn_rule(Removal { id: "r" })]) == "unknown_turn_rule r"
  expect refusal([:remove_address(Removal { id: "a" })]) == "unknown_address a"
}

test "nothing is left dangling" {
  expect refusal([remove_segment("elm")]) == "address_without_segment 1-elm"
  expect refusal(no_exit() + [remove_segment("west")]) == "turn_rule_without_segment no-left"
  expect refusal(no_exit() + [street("gate", "W", "G")]) == "turn_rule_off_junction no-left"
  expect refusal([turn_rule("r", :turnaround, "elm", "G", "oak")]) == "turnaround_is_not_u_turn r"
  expect refusal([street("ring", "P", "P")]) == "segment_is_loop ring"
}

test "a map may be as large as its limits, and no larger" {
  expect refusal(List.filled_by(13, i => street("s{i}", "G", "J{i}"))) == "accepted"
  expect refusal(List.filled_by(14, i => street("s{i}", "G", "J{i}"))) == "junction_too_large G"
  expect refusal(no_exit(), Quota { segments: 5, turn_rules: 2, addresses: 3 }) == "accepted"
  expect refusal([], Quota { segments: 4 }) == "map_too_large segments"
  expect refusal(no_exit(), Quota { turn_rules: 1 }) == "map_too_large turn_rules"
  expect refusal([], Quota { addresses: 2 }) == "map_too_large addresses"
}

test "clearing has the refusal, or the map and the findings, of removing the rules one by one" {
  set_time_limit(120s)
  var rng = random.new(20), refusals = Set<Reason>(), clearing = 0
  for _ in 0..1500 {
    before = with_other_rules(edit rng, edited(edit rng, RoadMap {}, 50))
    changes = clearing_batch(edit rng, before)
    listed = one_by_one(before, changes)
    expect Set.of(before.touched_by(changes).rules) == Set.of(before.touched_by(listed).rules)
    expected = before.after(listed) catch invalid {
      expect before.after(changes) fails Invalid { reason: invalid.reason, id: invalid.id }
      refusals.add(invalid.reason)
      continue
    }

    after = before.after(changes)
    expect after == expected and after.turn_rules.keys() == expected.turn_rules.keys()
    expect findings.assess(before, after) == findings.assess(before, expected)
    if listed.size > changes.size { clearing += 1 }
  }

  expect clearing > 500
  expect refusals == Set.of([
    Reason.unknown_segment,
    :unknown_turn_rule,
    :turn_rule_without_segment,
    :address_without_segment,
  ])
}
