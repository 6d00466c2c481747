// Clearing a segment, which is to remove it along with its turn rules.
import json
import tasks
import server/scenarios { Reply, TestClient, set_peer, wait }
import ../main
import ../road_map { TurnRule }
import ../sample_maps {
  build_close, clear, five_rules, house, lift_limit, limit_height, one_way, remove_address,
  remove_rule, street, turn_rule,
}
import ../vehicles { Vehicle }
import ./client {
  ShownArea, all_pages, conflict, conflicts_of, expect_conflict, expect_invalid, expect_refused,
  publish, push_through, recheck, release, submit, submit_against, with_map,
}

with main

fn rule_ids(client: TestClient) -> List<Text> {
  all_pages<TurnRule>(client, "/map/turn-rules?").map(rule => "{rule.id}")
}

test "clearing a segment is one change, whose release removes every rule that names it" {
  with_map(build_close() + five_rules(), (ed, rita) => {
    batch = submit(ed, [clear("link")])
    expect batch.status() == 201 and ed.get("/reports/2/areas").int_at("items.size") == 0
    expect rule_ids(ed) == ["r1", "r2", "r3", "r4", "r5"]
    sent = `[{"op":"remove_segment","id":"link","with_turn_rules":true}]`
    expect ed.get("/batches/2/changes").body == sent

    expect release(rita, batch).status() == 200
    expect rule_ids(ed) == ["r5"] and not ed.get("/map/segments").contains(`"link"`)
    expect ed.get("/batches/2/changes").body == sent
  })
}

fn submit_fields(editor: TestClient, fields: Str) -> Reply {
  editor.post("/batches", `{"title":"t","changes":[{` + fields + "}]}")
}

test "with_turn_rules is a Bool of remove_segment alone, and false is as if it were left out" {
  with_map(build_close() + five_rules(), (ed, _) => {
    link = `"op":"remove_segment","id":"link"`
    for rest in ["", `,"with_turn_rules":false`] {
      expect_invalid(submit_fields(ed, link + rest), "turn_rule_without_segment", "r1")
    }

    for value in [`"yes"`, `"true"`, "1", "0", "null"] {
      expect submit_fields(ed, link + `,"with_turn_rules":` + value).status() == 400
    }

    others = [
      street("ash", "C", "Z"),
      limit_height("link", 450),
      lift_limit("link"),
      five_rules()[0],
      remove_rule("r1"),
      house("2", ["c2"]),
      remove_address("1"),
    ]
    for other in others {
      for rest in [`,"with_turn_rules":true`, `,"with_turn_rules":false`] {
        fields = json.encode(other)
        expect submit_fields(ed, fields.trim_prefix("\{").trim_suffix("}") + rest).status() == 400
      }
    }

    plain = submit_fields(ed, `"op":"remove_segment","id":"c2","with_turn_rules":false`)
    expect plain.status() == 201
    expect ed.get("/batches/2/changes").body == `[{"op":"remove_segment","id":"c2"}]`
  })
}

test "clearing needs the segment but no rules, and leaves addresses alone" {
  with_map(build_close() + five_rules(), (ed, rita) => {
    expect_invalid(submit(ed, [clear("c1")]), "address_without_segment", "1")
    expect_invalid(submit(ed, [clear("none")]), "unknown_segment", "none")
    _ = publish(ed, rita, [clear("c2")])
    expect rule_ids(ed) == ["r1", "r2", "r3", "r4", "r5"]
  })
}

test "the rules that go are those that name the segment at that point in the batch" {
  with_map(build_close() + five_rules(), (ed, rita) => {
    puts = [turn_rule("r6", :ban, "m2", "C", "link"), turn_rule("r1", :ban, "c1", "B", "m1")]
    _ = publish(ed, rita, puts + [clear("link")])
    expect rule_ids(ed) == ["r1", "r5"]
    expect ed.get("/map/turn-rules").text_at("items.0.to_segment") == "m1"
  })
}

test "a cleared rule can be put back, but putting back its segment doesn't restore it" {
  with_map(build_close() + five_rules(), (ed, rita) => {
    r2 = five_rules()[1]
    expect_invalid(submit(ed, [clear("link"), r2]), "turn_rule_without_segment", "r2")
    _ = publish(ed, rita, [clear("link"), street("link", "B", "C"), r2])
    expect rule_ids(ed) == ["r2", "r5"]
  })
}

test "a rule can be removed before its segment is cleared, but not after" {
  with_map(build_close() + five_rules(), (ed, rita) => {
    expect_invalid(submit(ed, [clear("link"), remove_rule("r1")]), "unknown_turn_rule", "r1")
    _ = publish(ed, rita, [remove_rule("r1"), clear("link")])
    expect rule_ids(ed) == ["r5"]
  })
}

test "a road that's cleared and put back loses its turnaround, and that trap is reported" {
  with_map(build_close() + five_rules(), (ed, rita) => {
    _ = publish(ed, rita, [one_way("in", "C", "Q"), turn_rule("r6", :turnaround, "c2", "Q", "c2")])
    batch = submit(ed, [clear("c2"), street("c2", "P", "Q")])
    areas = all_pages<ShownArea>(ed, "/reports/{batch.int_at("report.id")}/areas?")
    expect areas.map(area => area.vehicle) == Vehicle.all
    for area in areas {
      expect area.problem is :trapped and area.segments == ["c1", "c2"] and area.addresses == []
    }

    expect_refused(release(rita, batch), "exception_needed")
  })
}

test "clearing can't remove a rule that was added, changed or moved there after it was written" {
  id = each("r6", "r1", "r5")
  with_map(build_close() + five_rules(), (ed, rita) => {
    late = submit(ed, [clear("link")])
    rival = publish(ed, rita, [turn_rule(id, :ban, "m2", "C", "link")])
    expect conflicts_of(ed, late) == [conflict(:turn_rule, id, rival)]
    expect_conflict(recheck(ed, late), :turn_rule, id, rival)
    expect_conflict(submit_against(ed, 1, [clear("link")]), :turn_rule, id, rival)
    expect_refused(release(rita, late), "stale_report")
    expect rule_ids(ed).has(id)

    _ = publish(ed, rita, [clear("link")])
    expect not rule_ids(ed).has(id)
  })
}

test "other batches conflict on the rules that a release cleared, and on no others" {
  with_map(build_close() + five_rules(), (ed, rita) => {
    late = submit(ed, five_rules())
    rival = publish(ed, rita, [clear("link"), street("link", "B", "C")])
    expect conflicts_of(ed, late)
      == ["r1", "r2", "r3", "r4"].map(id => conflict(:turn_rule, id, rival))
    expect_conflict(recheck(ed, late), :turn_rule, "r1", rival)
  })
}

test "clearing doesn't touch a rule that no longer names the segment" {
  with_map(build_close() + five_rules(), (ed, rita) => {
    late = submit(ed, [clear("link")])
    _ = publish(ed, rita, [turn_rule("r6", :ban, "m2", "C", "link"), remove_rule("r2")])
    _ = publish(ed, rita, [turn_rule("r1", :ban, "c1", "B", "m1"), remove_rule("r6")])
    expect conflicts_of(ed, late).is_empty()
    expect release(rita, recheck(ed, late)).status() == 200
    expect rule_ids(ed) == ["r1", "r5"]
  })
}

test "of a new rule and the clearing of its segment, only one is ever released, even in a race" {
  set_time_limit(5m)
  (lag, first) = (Duration.from_ms(each(0, 60, 150)), each(0, 1))
  with_map(build_close() + five_rules(), (ed, rita) => {
    set_peer("sql", :slow(10ms))
    changes = [clear("link"), turn_rule("r6", :ban, "link", "C", "m2")]
    replies = tasks.map_index(2, i => {
      if i != first { wait(lag) }
      push_through(ed, rita, submit_against(ed, 1, [changes[i]]))
    })

    if replies[0].status() == 200 {
      expect_invalid(replies[1], "turn_rule_without_segment", "r6")
      expect rule_ids(ed) == ["r5"]
    } else {
      expect_conflict(replies[0], :turn_rule, "r6", replies[1].int_at("id"))
      expect rule_ids(ed).size == 6
    }
  })
}
