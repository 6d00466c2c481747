// These tests run the real server beside an empty database, on a simulated network and clock.
import error
import json
import tasks
import server/access_test { Customer }
import server/db
import server/scenarios { TestClient, anonymous, checkpoint, wait }
import server/test_db
import ./road_map { Change, OnSegment, Removal, TurnRule }
import ./sample_maps {
  banned_trap, build_high_street, build_ring, build_town, district, elm_in_four, house,
  limit_height, no_entry, no_exit, one_way, remove_rule, remove_segment, street, turn_rule,
}
import ./scenes/client {
  add_account, admin, conflicts_of, excuse, expect_invalid, expect_refused, recheck, reject,
  release, submit, with_map, with_team,
}

with main

test "only admins hand out tokens, and a new token ends the last one" {
  with_server(() => {
    ed = add_account("ed", :editor)
    expect ed.get("/map/segments").int_at("items.size") == 0
    expect anonymous().get("/map/segments").status() == 401
    expect ed.post("/accounts/2/token", "").status() == 403
    expect admin().post("/accounts/2/token", "").status() == 201
    expect ed.get("/map/segments").status() == 401
  })
}

test "the first admin's token is the setting, so no route claims to replace it" {
  with_server(() => {
    expect_refused(admin().post("/accounts/1/token", ""), "token_is_setting")

    ada = add_account("ada", :admin)
    expect ada.post("/accounts/2/token", "").status() == 201
    expect ada.get("/map").status() == 401
  })
}

test "a batch is kept as it was sent, and doesn't change the map" {
  with_server(() => {
    ed = add_account("ed", :editor)
    id = submit(ed, build_town()).int_at("id")
    expect ed.get("/batches/{id}").text_at("status") == "open"
    expect ed.get("/batches/{id}/changes").body == json.encode(build_town())
    expect ed.get("/batches?status=open").int_at("items.size") == 1
    expect ed.get("/batches?status=released").int_at("items.size") == 0
    expect ed.get("/batches/99").status() == 404
    expect ed.get("/map").int_at("version") == 0
    expect ed.get("/map/segments").int_at("items.size") == 0
  })
}

test "a batch that doesn't fit is refused, with what is at fault" {
  with_server(() => {
    ed = add_account("ed", :editor)
    expect_invalid(submit(ed, [house("1-ash", ["ash"])]), "address_without_segment", "1-ash")
    expect submit(ed, []).status() == 400

    // A misspelled field would otherwise make a one-way street two-way.
    for fields in [`"id":"a","oneway":true`, `"id":"a","max_height_cm":0`, `"id":"a b"`] {
      change = `{"op":"put_segment","from":"A","to":"B",` + fields + "}"
      expect ed.post("/batches", `{"title":"t","changes":[` + change + "]}").status() == 400
    }

    expect ed.get("/batches").int_at("items.size") == 0
  })
}

test "a title, an id and an address's entrances are accepted up to their limits" {
  with_map(build_high_street(), (ed, rita) => {
    expect [200, 201, 0].map(size => submit_house(ed, title: "é".repeat(size))) == [201, 400, 400]
    expect [64, 65].map(size => submit_house(ed, id: "a".repeat(size))) == [201, 400]
    expect [8, 9, 0].map(count => submit_house(ed, entrance_count: count)) == [201, 400, 400]
  })
}

// Returns the status. This writes its own JSON, since a Change can't hold what's over a limit.
fn submit_house(
  editor: TestClient,
  title: Str = "t",
  id: Str = "1",
  entrance_count: Size = 1,
) -> Int {
  entrances = List.filled(entrance_count, Text("m1"))
  change = json.object().put("op", "put_address").put("id", id).put("segments", entrances).finish()
  body = json.object().put("title", title).raw("changes", "[{change}]").finish()
  editor.post("/batches", body).status()
}

test "a report has each area, its addresses and the restrictions along its boundary" {
  with_team((ed, rita) => {
    id = submit(ed, build_town() + no_exit()).int_at("report.id")
    report = rita.get("/reports/{id}")
    expect report.json_at("needs_exception") == "true" and report.int_at("address_count") == 3
    expect report.int_at("vehicles.size") == 4 and report.int_at("vehicles.3.address_count") == 3

    areas = rita.get("/reports/{id}/areas?vehicle=van")
    expect areas.int_at("items.size") == 1 and areas.text_at("items.0.problem") == "trapped"
    expect areas.json_at("items.0.segments") == `["elm","gate","oak"]`
    expect areas.int_at("items.0.address_count") == 3
    expect areas.json_at("items.0.boundary.0")
      == `{"kind":"turn_rule","id":"no-right","junction":"M"}`
    expect rita.get("/reports/99/areas").status() == 404
  })
}

test "areas are filtered and paged" {
  with_server(() => {
    ed = add_account("ed", :editor)
    bridge = [street("bridge", "P", "R"), limit_height("bridge", 300)]
    id = submit(ed, build_town() + bridge).int_at("report.id")
    first = ed.get("/reports/{id}/areas?problem=trapped&limit=1")
    rest = ed.get("/reports/{id}/areas?problem=trapped&after={first.text_at("next")}")
    expect first.text_at("items.0.vehicle") == "bus" and rest.text_at("items.0.vehicle") == "truck"
    expect rest.int_at("items.size") == 1
      and ed.get("/reports/{id}/areas").int_at("items.size") == 4
  })
}

// ## Releases

test "a release applies each kind of change to the map" {
  with_map(build_town(), (ed, rita) => {
    rule = TurnRule {
      id: "r",
      kind: :ban,
      from_segment: "elm",
      via: "G",
      to_segment: "oak",
      vehicles: [:bus],
    }

    first: List<Change> = [:put_turn_rule(rule), limit_height("elm", 450), street("ash", "P", "R")]
    expect release(rita, submit(ed, first)).text_at("status") == "released"
    expect ed.get("/map/turn-rules").json_at("items") == json.encode([rule])
    expect ed.get("/map/segments").int_at("items.2.max_height_cm") == 450

    second: List<Change> = [
      :remove_turn_rule(Removal { id: "r" }),
      :remove_height_limit(OnSegment { segment: "elm" }),
      :remove_address(Removal { id: "corner" }),
      remove_segment("ash"),
      house("1-oak", ["gate"]),
    ]
    expect release(rita, submit(ed, second)).status() == 200
    expect ed.get("/map").int_at("version") == 3
    expect ed.get("/map/turn-rules").int_at("items.size") == 0
    segments = ed.get("/map/segments")
    expect segments.int_at("items.size") == 5 and not segments.contains("max_height_cm")
    expect ed.get("/map/addresses").json_at("items")
      == `[{"id":"1-elm","segments":["elm"]},{"id":"1-oak","segments":["gate"]}]`
  })
}

test "cutting off the way in is reported, and may be released once" {
  with_map(build_town(), (ed, rita) => {
    batch = submit(ed, no_entry())
    expect batch.int_at("report.address_count") == 3
    expect release(rita, batch).status() == 200
    expect_refused(release(rita, batch), "batch_closed")
    expect_refused(recheck(ed, batch), "batch_closed")
  })
}

test "a trap can't be released, even on another batch's clean report" {
  with_map(build_town(), (ed, rita) => {
    (trap, clean) = (submit(ed, no_exit()), submit(ed, [street("ash", "P", "R")]))
    expect_refused(release(rita, trap), "exception_needed")
    body = json.object().put("report_id", clean.int_at("report.id")).finish()
    expect_refused(rita.post("/batches/{trap.int_at("id")}/release", body), "wrong_report")
    expect ed.get("/map/turn-rules").int_at("items.size") == 0
  })
}

test "two harmless batches that make a trap together can't both be released, even at once" {
  with_map(build_town(), (ed, rita) => {
    halves = no_exit().map(ban => submit(ed, [ban]))
    reviewers = [rita, add_account("raj", :reviewer)]
    statuses = tasks.map_index(2, i => release(reviewers[i], halves[i]).status())
    expect statuses.sorted() == [200, 409]

    loser = halves[if statuses[0] == 409 { 0 } else { 1 }]
    expect_refused(release(rita, loser), "stale_report")
    report_ids = tasks.map_index(2, _ => recheck(ed, loser).int_at("report.id"))
    expect report_ids[0] == report_ids[1]
    expect_refused(release(rita, recheck(ed, loser)), "exception_needed")
    expect ed.get("/map/turn-rules").int_at("items.size") == 1
  })
}

test "a batch that no longer fits the map can't be rechecked or released" {
  with_map(build_town(), (ed, rita) => {
    late = submit(ed, [house("shop", ["west"])])
    expect release(rita, submit(ed, [remove_segment("west")])).status() == 200
    expect_invalid(recheck(ed, late), "address_without_segment", "shop")
    expect_refused(release(rita, late), "stale_report")
  })
}

test "a batch that's rejected and released at once is only one of those" {
  with_map(build_town(), (ed, rita) => {
    batch = submit(ed, no_entry())
    statuses = tasks.map_index(2, i => {
      if i == 0 { release(rita, batch).status() } else { reject(rita, batch).status() }
    })

    expect statuses.sorted() == [200, 409]
    expect ed.get("/map/turn-rules").int_at("items.size") == if statuses[0] == 200 { 2 } else { 0 }
  })
}

test "a rejected batch stays rejected" {
  with_map(build_town(), (ed, rita) => {
    batch = submit(ed, no_entry())
    expect reject(rita, batch).text_at("status") == "rejected"
    expect_refused(release(rita, batch), "batch_closed")
  })
}

test "a rejected batch can't be rejected again, rechecked or excepted, but its areas can be read" {
  with_map(build_high_street(), (ed, rita) => {
    trap = submit(ed, [one_way("t", "B", "P")])
    areas = rita.get("/reports/2/areas")
    expect areas.int_at("items.size") == 4
    expect reject(rita, trap).status() == 200

    expect_refused(reject(rita, trap), "batch_closed")
    expect_refused(recheck(ed, trap), "batch_closed")
    expect_refused(excuse(rita, trap), "batch_closed")
    expect rita.get("/reports/2/areas").body == areas.body
  })
}

// ## Exceptions

test "a trap is released with an exception, and isn't blamed on the next batch" {
  with_map(build_town(), (ed, rita) => {
    trap = submit(ed, no_exit())
    expect excuse(rita, trap, " ").status() == 400
    expect excuse(rita, trap).status() == 201
    expect_refused(excuse(rita, trap, "Another story"), "already_excepted")

    released = release(rita, trap)
    expect released.text_at("report.exception.reason") == "Closed for the street fair"
    expect released.int_at("report.exception.reviewer_id") == 3

    next = submit(ed, [street("ash", "P", "R")])
    expect next.int_at("report.address_count") == 0
    expect_refused(excuse(rita, next), "no_new_trap")
    expect release(rita, next).int_at("released_version") == 3
  })
}

test "an exception's reason is limited by its bytes" {
  with_map(build_high_street(), (ed, rita) => {
    trap = submit(ed, [one_way("t", "B", "P")])
    expect excuse(rita, trap, "é".repeat(5001)).status() == 400
    expect excuse(rita, trap, "é".repeat(5000)).status() == 201
  })
}

test "a street that's split as it's cut off isn't released without an exception" {
  with_map(build_town(), (ed, rita) => {
    close = [street("c1", "M", "R"), street("c2", "R", "S"), house("1", ["c2"])]
    expect release(rita, submit(ed, close)).status() == 200

    pieces = [street("c2a", "R", "X"), street("c2b", "X", "S"), house("1", ["c2b"])]
    batch = submit(ed, [remove_segment("c1"), remove_segment("c2")] + pieces)
    expect batch.int_at("report.address_count") == 1
    expect_refused(release(rita, batch), "exception_needed")
    expect excuse(rita, batch).status() == 201 and release(rita, batch).status() == 200
  })
}

test "a severed area is selected by its own name, and isn't released without an exception" {
  with_map(build_high_street() + district(), (ed, rita) => {
    batch = submit(ed, [remove_segment("exit")] + elm_in_four())
    expect_refused(release(rita, batch), "exception_needed")

    areas = "/reports/{batch.int_at("report.id")}/areas"
    severed = rita.get("{areas}?problem=severed")
    expect severed.int_at("items.size") == 4 and severed.text_at("items.0.problem") == "severed"
    expect severed.json_at("items.0.segments") == `["gate","m1","m2","m3"]`
    expect rita.get("{areas}?problem=unreachable").int_at("items.size") == 0
    expect excuse(rita, batch).status() == 201 and release(rita, batch).status() == 200
  })
}

test "an old trap's exception doesn't cover lifting a ban on a turn into it" {
  with_team((ed, rita) => {
    first = submit(ed, build_high_street() + banned_trap())
    expect excuse(rita, first).status() == 201 and release(rita, first).status() == 200

    batch = submit(ed, [remove_rule("r")])
    expect_refused(release(rita, batch), "exception_needed")
    expect batch.int_at("report.address_count") == 0
    expect excuse(rita, batch).status() == 201 and release(rita, batch).status() == 200
  })
}

test "a ban that strands drivers on a ring road isn't released without an exception" {
  with_map(build_ring(), (ed, rita) => {
    batch = submit(ed, [turn_rule("r", :ban, "m1", "B", "m2")])
    expect_refused(release(rita, batch), "exception_needed")
    expect excuse(rita, batch).status() == 201 and release(rita, batch).status() == 200
    expect release(rita, submit(ed, [house("1", ["m1"])])).status() == 200
  })
}

test "an exception doesn't carry over to a map where the trap is larger" {
  with_map(build_town(), (ed, rita) => {
    trap = submit(ed, no_exit())
    expect excuse(rita, trap).status() == 201
    expect release(rita, submit(ed, [house("hospital", ["oak"])])).status() == 200
    expect_refused(release(rita, trap), "stale_report")
    expect_refused(excuse(rita, trap), "stale_report")

    again = recheck(rita, trap)
    expect again.int_at("report.address_count") == 4
    expect_refused(release(rita, again), "exception_needed")
    expect excuse(rita, again).status() == 201 and release(rita, again).status() == 200
  })
}

test "the database itself refuses to release a trap without an exception" {
  with_map(build_town(), (ed, rita) => {
    trap = submit(ed, no_exit())
    with db.Pool = db.new_pool(), db.Db = test_db.of_scene() {
      expect force_release() fails error.Error { status: 500, .. }
      expect db.transaction(
        tx => tx.execute("update report set needs_exception = false")
      ) fails error.Error { status: 500, .. }
      expect excuse(rita, trap).status() == 201
      force_release()
      expect db.transaction(tx => tx.execute("delete from trap_exception")) fails error.Error {
        status: 500,
        ..,
      }
    }
  })
}

fn force_release() {
  db.transaction(
    tx => tx.execute(
      "update batch set status = 'released', released_version = 2, reviewer_id = 3 where id = 2"
    )
  )
}

// ## Roles and failures

test "only editors submit, and only reviewers decide" {
  with_map(build_town(), (ed, rita) => {
    trap = submit(ed, no_exit())
    for other in [rita, admin()] { expect submit(other, no_exit()).status() == 403 }
    for other in [ed, admin()] {
      expect excuse(other, trap).status() == 403 and release(other, trap).status() == 403
      expect reject(other, trap).status() == 403
    }

    for path in ["/map", "/batches", "/batches/2", "/batches/2/changes", "/reports/2/areas"] {
      expect anonymous().get(path).status() == 401
    }
  })
}

// Everyone shares one map, so this tests roles and strangers. It finds the routes by itself.
test "no route, however new, lets a role write what isn't its job" {
  set_time_limit(5m)
  access_test.run(with_server, set_up_team, [:shared("/*")], read_rows: test_db.rows)
}

// Leaves a batch that's released, one that's rejected and one that waits for its exception.
fn set_up_team(name: Str) -> Customer {
  (ed, rita) = (add_account("{name} ed", :editor), add_account("{name} rita", :reviewer))
  trap = [one_way("{name}-pit", "M", "{name}"), house("{name}-house", ["{name}-pit"])]
  turn = turn_rule("{name}-turn", :turnaround, "gate", "G", "gate")
  released = submit(ed, build_town() + trap + [turn])
  expect excuse(rita, released, "{name} knows").status() == 201
  expect release(rita, released).status() == 200
  expect reject(rita, submit(ed, no_entry())).status() == 200
  expect recheck(ed, submit(ed, no_exit())).status() == 200

  writes = "POST PUT PATCH DELETE /* except /batches/:id/recheck"
  Customer {
    people: [rita, ed],
    staff: [admin()],
    staff_only: ["/accounts/*"],
    refused: [
      (ed, "{writes} /batches"),
      (rita, "{writes} /batches/:id/exception /batches/:id/release /batches/:id/reject"),
      (admin(), "{writes} /accounts/*"),
      (anonymous(), "/* except /healthz"),
    ],
    never_changes: [
      ([ed, admin()], "select * from segment"),
      ([ed, admin()], "select * from turn_rule"),
      ([ed, admin()], "select * from address"),
      ([ed, admin()], "select * from last_touch"),
      ([ed, admin()], "select * from trap_exception"),
      ([ed, admin()], "select * from batch where status <> 'open'"),
      ([rita, admin()], "select id, title, changes, base_version, editor_id from batch"),
      ([ed, rita], "select id, name, role, token_hash::text from account"),
    ],
  }
}

test "a retry doesn't submit a batch twice, even if a reply is lost" {
  set_time_limit(5m)
  with_server(() => {
    ed = add_account("ed", :editor).with_header("idempotency-key", "k")
    _ = simulate(only: [:lost_reply], () => submit(ed, build_town()))
    expect_one_batch_after_retry(ed)
  })
}

test "a retry gets in, though a lost reply from the database left its key held" {
  with_server(() => {
    ed = add_account("ed", :editor).with_header("idempotency-key", "k")
    _ = simulate(
      replay: "stalled(sql_reply, 5), lost_reply(sql_reply, 21)",
      () => submit(ed, build_town()),
    )
    expect_one_batch_after_retry(ed)
  })
}

fn expect_one_batch_after_retry(ed: TestClient) {
  since = checkpoint()
  var retry = submit(ed, build_town())

  // A key that's left held takes a few seconds to lapse.
  if since.was_logged("503 it's running") {
    expect retry.status() == 503 and retry.header("retry-after") == "1"
    wait(1s)
    retry = submit(ed, build_town())
  }

  expect retry.status() == 201
  expect ed.get("/batches").int_at("items.size") == 1
}

test "a release is whole or not at all, whatever fails" {
  set_time_limit(5m)
  with_map(build_town(), (ed, rita) => {
    batch = submit(ed, no_entry() + [street("ash", "P", "R")])
    rival = submit(ed, no_entry())
    _ = simulate(() => release(rita, batch))
    wait(5m)  // A release goes on after its client is cut off, for up to its time limit.
    counts = ["/map/segments", "/map/turn-rules"].map(path => ed.get(path).int_at("items.size"))
    is_released = ed.get("/batches/2").text_at("status") == "released"
    expect counts == if is_released { [6, 2] } else { [5, 0] }
    expect conflicts_of(ed, rival).size == if is_released { 2 } else { 0 }
    expect release(rita, batch).status() == if is_released { 409 } else { 200 }
    expect ed.get("/map").int_at("version") == 2
  })
}
