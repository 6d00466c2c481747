// Releasing and rejecting a batch.
import json
import tasks
import ../main
import ../road_map { Change, OnSegment, Removal, TurnRule }
import ../sample_maps {
  build_high_street, build_town, house, limit_height, no_entry, no_exit, one_way, remove_segment,
  street,
}
import ./client {
  add_account, excuse, expect_invalid, expect_refused, recheck, reject, release, submit, with_map,
}

with main

test "a release applies each kind of change to the map" {
  with_map(build_town(), (ed, rita) => {
    rule = TurnRule {
      id: "r",
      kind: :ban,
      from_segment: "elm",
      via: "G",
      to_segment: "oak",
      vehicles: [:bus],
    }

    first: List<Change> = [:put_turn_rule(rule), limit_height("elm", 450), street("ash", "P", "R")]
    expect release(rita, submit(ed, first)).text_at("status") == "released"
    expect ed.get("/map/turn-rules").json_at("items") == json.encode([rule])
    expect ed.get("/map/segments").int_at("items.2.max_height_cm") == 450

    second: List<Change> = [
      :remove_turn_rule(Removal { id: "r" }),
      :remove_height_limit(OnSegment { segment: "elm" }),
      :remove_address(Removal { id: "corner" }),
      remove_segment("ash"),
      house("1-oak", ["gate"]),
    ]
    expect release(rita, submit(ed, second)).status() == 200
    expect ed.get("/map").int_at("version") == 3
    expect ed.get("/map/turn-rules").int_at("items.size") == 0
    segments = ed.get("/map/segments")
    expect segments.int_at("items.size") == 5 and not segments.contains("max_height_cm")
    expect ed.get("/map/addresses").json_at("items")
      == `[{"id":"1-elm","segments":["elm"]},{"id":"1-oak","segments":["gate"]}]`
  })
}

test "cutting off the way in is reported, and may be released once" {
  with_map(build_town(), (ed, rita) => {
    batch = submit(ed, no_entry())
    expect batch.int_at("report.address_count") == 3
    expect release(rita, batch).status() == 200
    expect_refused(release(rita, batch), "batch_closed")
    expect_refused(recheck(ed, batch), "batch_closed")
  })
}

test "a trap can't be released, even on another batch's clean report" {
  with_map(build_town(), (ed, rita) => {
    (trap, clean) = (submit(ed, no_exit()), submit(ed, [street("ash", "P", "R")]))
    expect_refused(release(rita, trap), "exception_needed")
    body = json.object().put("report_id", clean.int_at("report.id")).finish()
    expect_refused(rita.post("/batches/{trap.int_at("id")}/release", body), "wrong_report")
    expect ed.get("/map/turn-rules").int_at("items.size") == 0
  })
}

test "two harmless batches that make a trap together can't both be released, even at once" {
  with_map(build_town(), (ed, rita) => {
    halves = no_exit().map(ban => submit(ed, [ban]))
    reviewers = [rita, add_account("raj", :reviewer)]
    statuses = tasks.map_index(2, i => release(reviewers[i], halves[i]).status())
    expect statuses.sorted() == [200, 409]

    loser = halves[if statuses[0] == 409 { 0 } else { 1 }]
    expect_refused(release(rita, loser), "stale_report")
    report_ids = tasks.map_index(2, _ => recheck(ed, loser).int_at("report.id"))
    expect report_ids[0] == report_ids[1]
    expect_refused(release(rita, recheck(ed, loser)), "exception_needed")
    expect ed.get("/map/turn-rules").int_at("items.size") == 1
  })
}

test "a batch that no longer fits the map can't be rechecked or released" {
  with_map(build_town(), (ed, rita) => {
    late = submit(ed, [house("shop", ["west"])])
    expect release(rita, submit(ed, [remove_segment("west")])).status() == 200
    expect_invalid(recheck(ed, late), "address_without_segment", "shop")
    expect_refused(release(rita, late), "stale_report")
  })
}

test "a batch that's rejected and released at once is only one of those" {
  with_map(build_town(), (ed, rita) => {
    batch = submit(ed, no_entry())
    statuses = tasks.map_index(2, i => {
      if i == 0 { release(rita, batch).status() } else { reject(rita, batch).status() }
    })

    expect statuses.sorted() == [200, 409]
    expect ed.get("/map/turn-rules").int_at("items.size") == if statuses[0] == 200 { 2 } else { 0 }
  })
}

test "a rejected batch stays rejected" {
  with_map(build_town(), (ed, rita) => {
    batch = submit(ed, no_entry())
    expect reject(rita, batch).text_at("status") == "rejected"
    expect_refused(release(rita, batch), "batch_closed")
  })
}

test "a rejected batch can't be rejected again, rechecked or excepted, but its areas can be read" {
  with_map(build_high_street(), (ed, rita) => {
    trap = submit(ed, [one_way("t", "B", "P")])
    areas = rita.get("/reports/2/areas")
    expect areas.int_at("items.size") == 4
    expect reject(rita, trap).status() == 200

    expect_refused(reject(rita, trap), "batch_closed")
    expect_refused(recheck(ed, trap), "batch_closed")
    expect_refused(excuse(rita, trap), "batch_closed")
    expect rita.get("/reports/2/areas").body == areas.body
  })
}
