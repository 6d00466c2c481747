import ./sample_maps { house, limit_height, no_exit, remove_segment, street, town, turn_rule }

test "changes apply in order" {
  low = town([limit_height("gate", 250), limit_height("gate", 300)])
  expect low.segments.get("gate")?.max_height_cm == 300
  expect low.after([:remove_height_limit(OnSegment { segment: "gate" })]) == town()
}

test "only the end of a batch has to fit together" {
  moved = town([
    remove_segment("elm"),
    house("1-elm", ["oak"]),
    :remove_address(Removal { id: "corner" }),
  ])
  expect moved.segments.size == 4 and moved.addresses.size == 2
}

fn refusal(changes: [Change], quota: Quota = Quota {}) -> Text {
  _ = town().after(changes, quota) catch e { return "{e.reason.name} {e.id}" }
  "accepted"
}

test "a change has to name something that's there" {
  expect refusal([remove_segment("ash")]) == "unknown_segment ash"
  expect refusal([limit_height("ash", 300)]) == "unknown_segment ash"
  expect refusal([:remove_turn_rule(Removal { id: "r" })]) == "unknown_turn_rule r"
  expect refusal([:remove_address(Removal { id: "a" })]) == "unknown_address a"
}

test "nothing is left dangling" {
  expect refusal([remove_segment("elm")]) == "address_without_segment 1-elm"
  expect refusal(no_exit() + [remove_segment("west")]) == "turn_rule_without_segment no-left"
  expect refusal(no_exit() + [street("gate", "W", "G")]) == "turn_rule_off_junction no-left"
  expect refusal([turn_rule("r", :turnaround, "elm", "G", "oak")]) == "turnaround_is_not_u_turn r"
  expect refusal([street("ring", "P", "P")]) == "segment_is_loop ring"
}

test "a map may be as large as its limits, and no larger" {
  expect refusal(List.filled_by(13, i => street("s{i}", "G", "J{i}"))) == "accepted"
  expect refusal(List.filled_by(14, i => street("s{i}", "G", "J{i}"))) == "junction_too_large G"
  expect refusal(no_exit(), Quota { segments: 5, turn_rules: 2, addresses: 3 }) == "accepted"
  expect refusal([], Quota { segments: 4 }) == "map_too_large segments"
  expect refusal(no_exit(), Quota { turn_rules: 1 }) == "map_too_large turn_rules"
  expect refusal([], Quota { addresses: 2 }) == "map_too_large addresses"
}
