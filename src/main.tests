// These tests run the real server beside an empty database, on a simulated network and clock.
import error
import json
import sql
import tasks
import server/access_test { Customer }
import server/db { Schema }
import server/scenarios { Reply, TestClient, anonymous, checkpoint, set_peer, wait }
import server/test_db
import ./conflicts { Kind }
import ./database
import ./road_map { Change, OnSegment, Removal, TurnRule }
import ./sample_maps {
  banned_trap, build_close, build_high_street, build_ring, build_town, clear, district, elm_in_four,
  five_rules, house, lift_limit, limit_height, main_road, no_entry, no_exit, one_way, one_way_in,
  remove_address, remove_rule, remove_segment, street, turn_rule,
}
import ./vehicles { Vehicle }
import ./scenes/client {
  ShownArea, add_account, admin, all_pages, areas_since, conflict, conflicts_of, exception_of,
  excuse, expect_carried, expect_conflict, expect_invalid, expect_refused, publish, push_through,
  recheck, reject, release, since_path, submit, submit_against, with_map, with_team,
}

with main

test "only admins hand out tokens, and a new token ends the last one" {
  with_server(() => {
    ed = add_account("ed", :editor)
    expect ed.get("/map/segments").int_at("items.size") == 0
    expect anonymous().get("/map/segments").status() == 401
    expect ed.post("/accounts/2/token", "").status() == 403
    expect admin().post("/accounts/2/token", "").status() == 201
    expect ed.get("/map/segments").status() == 401
  })
}

test "the first admin's token is the setting, so no route claims to replace it" {
  with_server(() => {
    expect_refused(admin().post("/accounts/1/token", ""), "token_is_setting")

    ada = add_account("ada", :admin)
    expect ada.post("/accounts/2/token", "").status() == 201
    expect ada.get("/map").status() == 401
  })
}

test "a batch is kept as it was sent, and doesn't change the map" {
  with_server(() => {
    ed = add_account("ed", :editor)
    id = submit(ed, build_town()).int_at("id")
    expect ed.get("/batches/{id}").text_at("status") == "open"
    expect ed.get("/batches/{id}/changes").body == json.encode(build_town())
    expect ed.get("/batches?status=open").int_at("items.size") == 1
    expect ed.get("/batches?status=released").int_at("items.size") == 0
    expect ed.get("/batches/99").status() == 404
    expect ed.get("/map").int_at("version") == 0
    expect ed.get("/map/segments").int_at("items.size") == 0
  })
}

test "a batch that doesn't fit is refused, with what is at fault" {
  with_server(() => {
    ed = add_account("ed", :editor)
    expect_invalid(submit(ed, [house("1-ash", ["ash"])]), "address_without_segment", "1-ash")
    expect submit(ed, []).status() == 400

    // A misspelled field would otherwise make a one-way street two-way.
    for fields in [`"id":"a","oneway":true`, `"id":"a","max_height_cm":0`, `"id":"a b"`] {
      change = `{"op":"put_segment","from":"A","to":"B",` + fields + "}"
      expect ed.post("/batches", `{"title":"t","changes":[` + change + "]}").status() == 400
    }

    expect ed.get("/batches").int_at("items.size") == 0
  })
}

test "a title, an id and an address's entrances are accepted up to their limits" {
  with_map(build_high_street(), (ed, rita) => {
    expect [200, 201, 0].map(size => submit_house(ed, title: "é".repeat(size))) == [201, 400, 400]
    expect [64, 65].map(size => submit_house(ed, id: "a".repeat(size))) == [201, 400]
    expect [8, 9, 0].map(count => submit_house(ed, entrance_count: count)) == [201, 400, 400]
  })
}

// Returns the status. This writes its own JSON, since a Change can't hold what's over a limit.
fn submit_house(
  editor: TestClient,
  title: Str = "t",
  id: Str = "1",
  entrance_count: Size = 1,
) -> Int {
  entrances = List.filled(entrance_count, Text("m1"))
  change = json.object().put("op", "put_address").put("id", id).put("segments", entrances).finish()
  body = json.object().put("title", title).raw("changes", "[{change}]").finish()
  editor.post("/batches", body).status()
}

test "a report has each area, its addresses and the restrictions along its boundary" {
  with_team((ed, rita) => {
    id = submit(ed, build_town() + no_exit()).int_at("report.id")
    report = rita.get("/reports/{id}")
    expect report.json_at("needs_exception") == "true" and report.int_at("address_count") == 3
    expect report.int_at("vehicles.size") == 4 and report.int_at("vehicles.3.address_count") == 3

    areas = rita.get("/reports/{id}/areas?vehicle=van")
    expect areas.int_at("items.size") == 1 and areas.text_at("items.0.problem") == "trapped"
    expect areas.json_at("items.0.segments") == `["elm","gate","oak"]`
    expect areas.int_at("items.0.address_count") == 3
    expect areas.json_at("items.0.boundary.0")
      == `{"kind":"turn_rule","id":"no-right","junction":"M"}`
    expect rita.get("/reports/99/areas").status() == 404
  })
}

test "areas are filtered and paged" {
  with_server(() => {
    ed = add_account("ed", :editor)
    bridge = [street("bridge", "P", "R"), limit_height("bridge", 300)]
    id = submit(ed, build_town() + bridge).int_at("report.id")
    first = ed.get("/reports/{id}/areas?problem=trapped&limit=1")
    rest = ed.get("/reports/{id}/areas?problem=trapped&after={first.text_at("next")}")
    expect first.text_at("items.0.vehicle") == "bus" and rest.text_at("items.0.vehicle") == "truck"
    expect rest.int_at("items.size") == 1
      and ed.get("/reports/{id}/areas").int_at("items.size") == 4
  })
}

// ## Releases

test "a release applies each kind of change to the map" {
  with_map(build_town(), (ed, rita) => {
    rule = TurnRule {
      id: "r",
      kind: :ban,
      from_segment: "elm",
      via: "G",
      to_segment: "oak",
      vehicles: [:bus],
    }

    first: List<Change> = [:put_turn_rule(rule), limit_height("elm", 450), street("ash", "P", "R")]
    expect release(rita, submit(ed, first)).text_at("status") == "released"
    expect ed.get("/map/turn-rules").json_at("items") == json.encode([rule])
    expect ed.get("/map/segments").int_at("items.2.max_height_cm") == 450

    second: List<Change> = [
      :remove_turn_rule(Removal { id: "r" }),
      :remove_height_limit(OnSegment { segment: "elm" }),
      :remove_address(Removal { id: "corner" }),
      remove_segment("ash"),
      house("1-oak", ["gate"]),
    ]
    expect release(rita, submit(ed, second)).status() == 200
    expect ed.get("/map").int_at("version") == 3
    expect ed.get("/map/turn-rules").int_at("items.size") == 0
    segments = ed.get("/map/segments")
    expect segments.int_at("items.size") == 5 and not segments.contains("max_height_cm")
    expect ed.get("/map/addresses").json_at("items")
      == `[{"id":"1-elm","segments":["elm"]},{"id":"1-oak","segments":["gate"]}]`
  })
}

test "cutting off the way in is reported, and may be released once" {
  with_map(build_town(), (ed, rita) => {
    batch = submit(ed, no_entry())
    expect batch.int_at("report.address_count") == 3
    expect release(rita, batch).status() == 200
    expect_refused(release(rita, batch), "batch_closed")
    expect_refused(recheck(ed, batch), "batch_closed")
  })
}

test "a trap can't be released, even on another batch's clean report" {
  with_map(build_town(), (ed, rita) => {
    (trap, clean) = (submit(ed, no_exit()), submit(ed, [street("ash", "P", "R")]))
    expect_refused(release(rita, trap), "exception_needed")
    body = json.object().put("report_id", clean.int_at("report.id")).finish()
    expect_refused(rita.post("/batches/{trap.int_at("id")}/release", body), "wrong_report")
    expect ed.get("/map/turn-rules").int_at("items.size") == 0
  })
}

test "two harmless batches that make a trap together can't both be released, even at once" {
  with_map(build_town(), (ed, rita) => {
    halves = no_exit().map(ban => submit(ed, [ban]))
    reviewers = [rita, add_account("raj", :reviewer)]
    statuses = tasks.map_index(2, i => release(reviewers[i], halves[i]).status())
    expect statuses.sorted() == [200, 409]

    loser = halves[if statuses[0] == 409 { 0 } else { 1 }]
    expect_refused(release(rita, loser), "stale_report")
    report_ids = tasks.map_index(2, _ => recheck(ed, loser).int_at("report.id"))
    expect report_ids[0] == report_ids[1]
    expect_refused(release(rita, recheck(ed, loser)), "exception_needed")
    expect ed.get("/map/turn-rules").int_at("items.size") == 1
  })
}

test "a batch that no longer fits the map can't be rechecked or released" {
  with_map(build_town(), (ed, rita) => {
    late = submit(ed, [house("shop", ["west"])])
    expect release(rita, submit(ed, [remove_segment("west")])).status() == 200
    expect_invalid(recheck(ed, late), "address_without_segment", "shop")
    expect_refused(release(rita, late), "stale_report")
  })
}

test "a batch that's rejected and released at once is only one of those" {
  with_map(build_town(), (ed, rita) => {
    batch = submit(ed, no_entry())
    statuses = tasks.map_index(2, i => {
      if i == 0 { release(rita, batch).status() } else { reject(rita, batch).status() }
    })

    expect statuses.sorted() == [200, 409]
    expect ed.get("/map/turn-rules").int_at("items.size") == if statuses[0] == 200 { 2 } else { 0 }
  })
}

test "a rejected batch stays rejected" {
  with_map(build_town(), (ed, rita) => {
    batch = submit(ed, no_entry())
    expect reject(rita, batch).text_at("status") == "rejected"
    expect_refused(release(rita, batch), "batch_closed")
  })
}

test "a rejected batch can't be rejected again, rechecked or excepted, but its areas can be read" {
  with_map(build_high_street(), (ed, rita) => {
    trap = submit(ed, [one_way("t", "B", "P")])
    areas = rita.get("/reports/2/areas")
    expect areas.int_at("items.size") == 4
    expect reject(rita, trap).status() == 200

    expect_refused(reject(rita, trap), "batch_closed")
    expect_refused(recheck(ed, trap), "batch_closed")
    expect_refused(excuse(rita, trap), "batch_closed")
    expect rita.get("/reports/2/areas").body == areas.body
  })
}

// ## Exceptions

test "a trap is released with an exception, and isn't blamed on the next batch" {
  with_map(build_town(), (ed, rita) => {
    trap = submit(ed, no_exit())
    expect excuse(rita, trap, " ").status() == 400
    expect excuse(rita, trap).status() == 201
    expect_refused(excuse(rita, trap, "Another story"), "already_excepted")

    released = release(rita, trap)
    expect released.text_at("report.exception.reason") == "Closed for the street fair"
    expect released.int_at("report.exception.reviewer_id") == 3

    next = submit(ed, [street("ash", "P", "R")])
    expect next.int_at("report.address_count") == 0
    expect_refused(excuse(rita, next), "no_new_trap")
    expect release(rita, next).int_at("released_version") == 3
  })
}

test "an exception's reason is limited by its bytes" {
  with_map(build_high_street(), (ed, rita) => {
    trap = submit(ed, [one_way("t", "B", "P")])
    expect excuse(rita, trap, "é".repeat(5001)).status() == 400
    expect excuse(rita, trap, "é".repeat(5000)).status() == 201
  })
}

test "a street that's split as it's cut off isn't released without an exception" {
  with_map(build_town(), (ed, rita) => {
    close = [street("c1", "M", "R"), street("c2", "R", "S"), house("1", ["c2"])]
    expect release(rita, submit(ed, close)).status() == 200

    pieces = [street("c2a", "R", "X"), street("c2b", "X", "S"), house("1", ["c2b"])]
    batch = submit(ed, [remove_segment("c1"), remove_segment("c2")] + pieces)
    expect batch.int_at("report.address_count") == 1
    expect_refused(release(rita, batch), "exception_needed")
    expect excuse(rita, batch).status() == 201 and release(rita, batch).status() == 200
  })
}

test "a severed area is selected by its own name, and isn't released without an exception" {
  with_map(build_high_street() + district(), (ed, rita) => {
    batch = submit(ed, [remove_segment("exit")] + elm_in_four())
    expect_refused(release(rita, batch), "exception_needed")

    areas = "/reports/{batch.int_at("report.id")}/areas"
    severed = rita.get("{areas}?problem=severed")
    expect severed.int_at("items.size") == 4 and severed.text_at("items.0.problem") == "severed"
    expect severed.json_at("items.0.segments") == `["gate","m1","m2","m3"]`
    expect rita.get("{areas}?problem=unreachable").int_at("items.size") == 0
    expect excuse(rita, batch).status() == 201 and release(rita, batch).status() == 200
  })
}

test "an old trap's exception doesn't cover lifting a ban on a turn into it" {
  with_team((ed, rita) => {
    first = submit(ed, build_high_street() + banned_trap())
    expect excuse(rita, first).status() == 201 and release(rita, first).status() == 200

    batch = submit(ed, [remove_rule("r")])
    expect_refused(release(rita, batch), "exception_needed")
    expect batch.int_at("report.address_count") == 0
    expect excuse(rita, batch).status() == 201 and release(rita, batch).status() == 200
  })
}

test "a ban that strands drivers on a ring road isn't released without an exception" {
  with_map(build_ring(), (ed, rita) => {
    batch = submit(ed, [turn_rule("r", :ban, "m1", "B", "m2")])
    expect_refused(release(rita, batch), "exception_needed")
    expect excuse(rita, batch).status() == 201 and release(rita, batch).status() == 200
    expect release(rita, submit(ed, [house("1", ["m1"])])).status() == 200
  })
}

test "an exception doesn't carry over to a map where the trap is larger" {
  with_map(build_town(), (ed, rita) => {
    trap = submit(ed, no_exit())
    expect excuse(rita, trap).status() == 201
    expect release(rita, submit(ed, [house("hospital", ["oak"])])).status() == 200
    expect_refused(release(rita, trap), "stale_report")
    expect_refused(excuse(rita, trap), "stale_report")

    again = recheck(rita, trap)
    expect again.int_at("report.address_count") == 4
    expect_refused(release(rita, again), "exception_needed")
    expect excuse(rita, again).status() == 201 and release(rita, again).status() == 200
  })
}

test "the database itself refuses to release a trap without an exception" {
  with_map(build_town(), (ed, rita) => {
    trap = submit(ed, no_exit())
    with db.Pool = db.new_pool(), db.Db = test_db.of_scene() {
      expect force_release() fails error.Error { status: 500, .. }
      expect db.transaction(
        tx => tx.execute("update report set needs_exception = false")
      ) fails error.Error { status: 500, .. }
      expect excuse(rita, trap).status() == 201
      force_release()
      expect db.transaction(tx => tx.execute("delete from trap_exception")) fails error.Error {
        status: 500,
        ..,
      }
    }
  })
}

fn force_release() {
  db.transaction(
    tx => tx.execute(
      "update batch set status = 'released', released_version = 2, reviewer_id = 3 where id = 2"
    )
  )
}

// ## Base versions and conflicts

test "a batch's base version is any that the map has had, and never changes" {
  with_map(build_close(), (ed, rita) => {
    ash = [street("ash", "C", "Z")]
    batches = [submit(ed, ash), submit_against(ed, 1, ash), submit_against(ed, 0, ash)]
    expect batches.map(batch => batch.int_at("base_version")) == [1, 1, 0]

    future = submit_against(ed, 2, ash)
    expect future.status() == 422 and future.text_at("code") == "unknown_version"
    expect submit_against(ed, -1, ash).status() == 400

    _ = publish(ed, rita, [house("2", ["c2"])])
    expect batches.map(batch => recheck(ed, batch).int_at("base_version")) == [1, 1, 0]
    expect base_versions(ed) == [0, 1, 1, 0, 1]
  })
}

fn base_versions(client: TestClient) -> List<Int> {
  listed = client.get("/batches")
  List.filled_by(listed.int_at("items.size"), i => listed.int_at("items.{i}.base_version"))
}

// Starts on rows that were saved before batches had base versions. Batch 2 was submitted on
// version 1, and has report 5 from a recheck after batches 3 and 4 were released.
fn with_old_rows(scene: fn(TestClient, TestClient)) {
  rule = turn_rule("r", :turnaround, "c1", "P", "c1")
  added = [street("ash", "C", "Z"), rule, house("0", ["c1"])]
  removed = [remove_segment("ash"), remove_rule("r"), remove_address("0")]
  inserts: List<Sql> = [
    old_batch(build_close() + added + removed),
    old_batch(late_edit()),
    old_batch(first_rival()),
    old_batch(second_rival()),
    """
      insert into report (batch_id, map_version, needs_exception, address_count)
      values (1, 0, false, 0), (2, 1, false, 0), (3, 1, false, 0), (4, 2, false, 0), (2, 3, false, 0)
      """,
    """
      update batch set status = 'released', reviewer_id = 1, released_version = map_version + 1
      from report where batch_id = batch.id and batch.id <> 2
      """,
    """
      insert into segment values
        ('m1', 'A', 'B', false, true, null), ('m2', 'B', 'C', false, true, null),
        ('m3', 'C', 'D', false, true, null), ('link', 'B', 'C', false, false, null),
        ('c1', 'B', 'P', false, false, null), ('c2', 'P', 'Q', false, false, 420)
      """,
    "insert into address values ('1', array['c1'])",
  ]

  test_db.run(main, database.Migrations.steps[..13], inserts: inserts, () => {
    scene(add_account("ed", :editor), add_account("rita", :reviewer))
  })
}

fn old_batch(changes: [Change]) -> Sql {
  "insert into batch (title, changes, editor_id) values ('An edit', {json.encode(changes)}, 1)"
}

fn late_edit() -> List<Change> {
  [house("1", ["c2"]), limit_height("link", 450), limit_height("c2", 450)]
}

fn first_rival() -> List<Change> { [limit_height("link", 420), house("1", ["c1"])] }
fn second_rival() -> List<Change> { [lift_limit("link"), limit_height("c2", 420)] }

test "a batch that was already saved is based on its first report's version" {
  with_old_rows((ed, _) => { expect base_versions(ed) == [0, 1, 1, 2] })
}

test "each conflict names the last release to touch its item, whatever the values" {
  with_map(build_close(), (ed, rita) => {
    late = submit(ed, late_edit())
    expect conflicts_of(ed, late).is_empty()

    (y, z) = (publish(ed, rita, first_rival()), publish(ed, rita, second_rival()))
    for client in [ed, rita, admin()] {
      expect conflicts_of(client, late)
        == [conflict(:segment, "c2", z), conflict(:segment, "link", z), conflict(:address, "1", y)]
    }

    expect conflicts_of(ed, ed.get("/batches/{y}")).is_empty()
    expect ed.get("/batches/99/conflicts").status() == 404
  })
}

test "conflicts are listed once each, by kind and then by bytes, even if the items are gone" {
  with_map(build_close(), (ed, rita) => {
    ids = ["a", "_", "B", "9", "10"]
    added = ids.flat_map(id => {
      [house(id, ["c1"]), turn_rule(id, :turnaround, "c1", "P", "c1"), street(id, "C", "Z{id}")]
    })

    removed = ids.flat_map(id => [remove_address(id), remove_rule(id), remove_segment(id)])
    late = submit(ed, added + added)
    rival = publish(ed, rita, added + removed)
    expect conflicts_of(ed, late) == [Kind.segment, :turn_rule, :address].flat_map(kind => {
      ["10", "9", "B", "_", "a"].map(id => conflict(kind, id, rival))
    })
  })
}

test "releases that were already saved count" {
  with_old_rows((ed, rita) => {
    late = ed.get("/batches/2")
    expect conflicts_of(ed, late)
      == [conflict(:segment, "c2", 4), conflict(:segment, "link", 4), conflict(:address, "1", 3)]
    expect_conflict(release(rita, late), :segment, "c2", 4)
    expect_conflict(recheck(ed, late), :segment, "c2", 4)
    expect ed.get("/map").int_at("version") == 3

    expect_conflict(submit_against(ed, 0, [remove_segment("ash")]), :segment, "ash", 1)
    expect_conflict(submit_against(ed, 0, [remove_rule("r")]), :turn_rule, "r", 1)
    expect_conflict(submit_against(ed, 0, [remove_address("0")]), :address, "0", 1)
    namesakes = [street("r", "C", "Y"), street("0", "C", "Z"), house("ash", ["c1"])]
    expect submit_against(ed, 0, namesakes).status() == 201
  })
}

test "a batch can't erase a height limit that was set after it was written" {
  with_map(build_close(), (ed, rita) => {
    promote = [main_road("link", "B", "C")]
    late = submit(ed, promote)
    path = "/batches/{late.int_at("id")}"
    rival = publish(ed, rita, [limit_height("link", 380)])
    expect ed.get("{path}/conflicts").json_at("items")
      == `[{"kind":"segment","id":"link","batch_id":3}]`
    expect_conflict(recheck(ed, late), :segment, "link", rival)
    expect_refused(release(rita, late), "stale_report")
    expect ed.get(path).body == late.body
    expect ed.get("/map/segments").int_at("items.2.max_height_cm") == 380

    expect reject(rita, late).status() == 200
    expect conflicts_of(ed, late).is_empty()

    expect_conflict(submit_against(ed, 1, promote), :segment, "link", rival)
    keyed = ed.with_header("idempotency-key", "k")
    expect_conflict(submit_against(keyed, 1, promote), :segment, "link", rival)
    expect ed.get("/batches").int_at("items.size") == 3
    for again in [submit_against(ed, 2, promote), submit(ed, promote)] {
      expect again.status() == 201 and again.int_at("base_version") == 2
    }
  })
}

test "naming a segment doesn't touch it, and a conflict comes before not fitting the map" {
  with_map(build_close(), (ed, rita) => {
    naming = submit(ed, [house("link", ["link"]), turn_rule("r", :ban, "m1", "B", "link")])
    _ = publish(ed, rita, [limit_height("link", 380)])
    expect conflicts_of(ed, naming).is_empty()
    again = recheck(ed, naming)
    expect again.status() == 200 and again.int_at("base_version") == 1

    limiting = submit(ed, [limit_height("link", 450)])
    rival = publish(ed, rita, [remove_segment("link")])
    expect recheck(ed, naming).status() == 422
    expect_conflict(recheck(ed, limiting), :segment, "link", rival)
    expect_conflict(submit_against(ed, 2, [limit_height("link", 450)]), :segment, "link", rival)
  })
}

test "of the batches that race to edit one segment, only one is ever released" {
  set_time_limit(5m)
  lag = Duration.from_ms(each(0, 15, 60, 150))
  with_map(build_close(), (ed, rita) => {
    set_peer("sql", :slow(10ms))
    replies = tasks.map_index(5, i => {
      wait(lag * i)
      push_through(ed, rita, submit_against(ed, 1, [limit_height("link", 400 + i)]))
    })

    winner = replies.find_where(reply => reply.status() == 200) else panic("none was released")
    for i, reply in replies {
      if i != winner {
        expect_conflict(reply, :segment, "link", replies[winner].int_at("id"))
      }
    }

    expect ed.get("/map/segments").int_at("items.2.max_height_cm") == 400 + winner
  })
}

test "a batch that's released while its rechecks wait doesn't conflict with itself" {
  with_map(build_close(), (ed, rita) => {
    batch = submit(ed, [remove_segment("link")])
    set_peer("sql", :slow(100ms))
    statuses = tasks.map_index(21, i => {
      reply = if i == 0 { release(rita, batch) } else { recheck(ed, batch) }
      if reply.status() != 200 { expect_refused(reply, "batch_closed") }
      reply.status()
    })

    expect statuses[0] == 200 and statuses.has(409)
  })
}

// ## What's new since a report

test "areas that a report covers are left out, and the rest keep their numbers" {
  with_map(build_close(), (ed, rita) => {
    low = submit(ed, [limit_height("c2", 300)])
    expect excuse(rita, low).status() == 201 and release(rita, low).status() == 200
    first = submit(ed, one_way_in())
    expect excuse(rita, first).status() == 201
    _ = publish(ed, rita, [lift_limit("c2")])

    second = recheck(ed, first)
    expect_refused(release(rita, second), "exception_needed")
    expect areas_since(ed, second, first).map(area => (area.number, area.vehicle))
      == [(3, :bus), (4, :truck)]
    expect areas_since(ed, second, first, "vehicle=truck&").map(area => area.number) == [4]
    expect areas_since(ed, second, first, "problem=isolated&").is_empty()
    expect areas_since(ed, first, second).is_empty() and areas_since(ed, first, first).is_empty()
  })
}

test "an area with anything new is shown whole" {
  with_map(build_close(), (ed, rita) => {
    first = submit(ed, one_way_in())
    _ = publish(ed, rita, [house("2", ["c2"])])
    second = recheck(ed, first)
    new = ed.get(since_path(second, first))
    expect new.body == ed.get("/reports/{second.int_at("report.id")}/areas").body
    expect new.json_at("items.0.segments") == `["c1","c2"]`
    expect new.json_at("items.0.addresses") == `["1","2"]`
  })
}

test "pages of new areas skip any number of covered ones" {
  with_map(build_close(), (ed, rita) => {
    islands = List.filled_by(1000, i => street("s{i}", "a{i}", "b{i}"))
    first = submit(ed, one_way_in() + islands)
    _ = publish(ed, rita, [house("2", ["c2"])])
    new = areas_since(ed, recheck(ed, first), first)
    expect new.map(area => area.number) == [1, 1002, 2003, 3004]
  })
}

test "since has to name a report of the same batch" {
  with_map(build_close(), (ed, _) => {
    (batch, twin) = (submit(ed, one_way_in()), submit(ed, one_way_in()))
    expect_refused(ed.get(since_path(twin, batch)), "wrong_report")
    expect ed.get("/reports/2/areas?since=99").status() == 404
    expect ed.get("/reports/99/areas?since=2").status() == 404
    expect ed.get("/reports/2/areas?since=first").status() == 400
  })
}

// ## Carried exceptions

// Gives the scene a batch that traps the close, with an exception on its first report.
fn with_accepted_trap(more: [Change] = [], scene: fn(TestClient, TestClient, Reply)) {
  with_map(build_close(), (ed, rita) => {
    first = excuse(rita, submit(ed, one_way_in() + more))
    expect first.status() == 201
    scene(ed, rita, first)
  })
}

// Releases other changes, and then rechecks the batch.
fn recheck_after(ed: TestClient, rita: TestClient, batch: Reply, changes: [Change]) -> Reply {
  _ = publish(ed, rita, changes)
  recheck(ed, batch)
}

test "an exception carries over to the same trap, for its own batch alone" {
  with_accepted_trap((ed, rita, first) => {
    wait(1h)
    second = recheck_after(ed, rita, first, [street("ash", "C", "Z")])
    expect_refused(release(rita, first), "stale_report")
    expect second.json_at("report.needs_exception") == "true"
    expect_carried(second, first)
    original = ed.get("/reports/{first.int_at("report.id")}")
    expect original.body == first.json_at("report") and not original.contains("carried_from")
    expect areas_since(ed, second, first).is_empty()
    expect_refused(excuse(rita, second), "already_excepted")

    expect exception_of(submit(ed, one_way_in())) is none
    expect release(rita, second).text_at("status") == "released"
  })
}

test "an exception is carried from where it was recorded, past reports that it didn't cover" {
  with_accepted_trap((ed, rita, first) => {
    second = recheck_after(ed, rita, first, [house("2", ["c2"])])
    expect exception_of(second) is none
    expect_refused(release(rita, second), "exception_needed")

    third = recheck_after(ed, rita, first, [remove_address("1"), remove_address("2")])
    expect_carried(third, first)
    expect_carried(recheck_after(ed, rita, first, [house("1", ["c1"])]), first)
  })
}

test "the latest exception that covers a report is carried, and two are never combined" {
  with_accepted_trap((ed, rita, first) => {
    second = excuse(rita, recheck_after(ed, rita, first, [street("c3", "Q", "S")]), "And c3")
    expect second.status() == 201
    expect_carried(recheck_after(ed, rita, first, [remove_segment("c3")]), second)

    fourth = excuse(rita, recheck_after(ed, rita, first, [street("c4", "Q", "T")]), "And c4")
    expect fourth.status() == 201
    expect exception_of(recheck_after(ed, rita, first, [street("c3", "Q", "S")])) is none
    expect_carried(recheck_after(ed, rita, first, [remove_segment("c4")]), second)
  })
}

test "an unreachable area that grows is new, but doesn't stop an exception" {
  with_accepted_trap([limit_height("link", 380)], (ed, rita, first) => {
    second = recheck_after(ed, rita, first, [house("2", ["link"])])
    expect_carried(second, first)
    expect second.int_at("report.address_count") == 2
    expect areas_since(ed, second, first) == [
      ShownArea {
        number: 5,
        vehicle: :truck,
        problem: :unreachable,
        segments: ["link"],
        addresses: ["2"],
      },
    ]
  })
}

test "a new address on a ring road that's still connected one way doesn't stop an exception" {
  with_map(build_ring(), (ed, rita) => {
    first = excuse(rita, submit(ed, [turn_rule("r", :ban, "m1", "B", "m2")]))
    second = recheck_after(ed, rita, first, [house("1", ["m1"])])
    expect second.json_at("report.needs_exception") == "true"
    expect second.int_at("report.address_count") == 0
    expect_carried(second, first)
    expect release(rita, second).status() == 200
  })
}

test "a report that needs no exception gets none, and a later one still can" {
  with_accepted_trap((ed, rita, first) => {
    mended = recheck_after(ed, rita, first, [one_way("out", "Q", "C")])
    expect mended.json_at("report.needs_exception") == "false" and exception_of(mended) is none
    expect_carried(recheck_after(ed, rita, first, [remove_segment("out")]), first)
  })
}

test "an exception doesn't carry over to another problem on the same roads" {
  with_map(build_close(), (ed, rita) => {
    _ = publish(ed, rita, [one_way("in", "C", "P")])
    first = excuse(rita, submit(ed, [remove_segment("c1"), house("1", ["c2"])]))
    expect first.status() == 201
    second = recheck_after(ed, rita, first, [remove_segment("in")])
    expect_refused(release(rita, second), "exception_needed")

    expect areas_since(ed, first, second, "problem=trapped&")[0].segments == ["c2", "in"]
    expect areas_since(ed, second, first, "problem=isolated&")[0].segments == ["c2"]
  })
}

test "rechecks at once make one report, with its exception, whatever fails" {
  set_time_limit(5m)
  with_accepted_trap((ed, rita, first) => {
    _ = publish(ed, rita, [street("ash", "C", "Z")])
    _ = simulate(() => tasks.map([ed, rita], client => recheck(client, first)))
    wait(5m)
    expect_carried(recheck(ed, first), first)
    expect test_db.rows("select id from report where batch_id = 2").size == 2
  })
}

test "the database itself only carries an exception that was recorded for the same batch" {
  with_accepted_trap((ed, _, first) => {
    twin = submit(ed, one_way_in())
    with db.Pool = db.new_pool(), db.Db = test_db.of_scene() {
      expect force_carry(twin, first) fails error.Error { cause: :foreign_key(_), .. }
      expect force_carry(twin, twin) fails error.Error { cause: :foreign_key(_), .. }
      force_carry(first, first)
    }
  })
}

fn force_carry(batch: Reply, original: Reply) {
  (batch_id, carried_from) = (batch.int_at("id"), original.int_at("report.id"))
  _ = db.execute("""
    insert into report (batch_id, map_version, needs_exception, address_count, carried_from)
    values ({batch_id}, 2, true, 0, {carried_from})
    """)
}

// ## Removing a segment with its turn rules

fn rule_ids(client: TestClient) -> List<Text> {
  all_pages<TurnRule>(client, "/map/turn-rules?").map(rule => "{rule.id}")
}

test "clearing a segment is one change, whose release removes every rule that names it" {
  with_map(build_close() + five_rules(), (ed, rita) => {
    batch = submit(ed, [clear("link")])
    expect batch.status() == 201 and ed.get("/reports/2/areas").int_at("items.size") == 0
    expect rule_ids(ed) == ["r1", "r2", "r3", "r4", "r5"]
    sent = `[{"op":"remove_segment","id":"link","with_turn_rules":true}]`
    expect ed.get("/batches/2/changes").body == sent

    expect release(rita, batch).status() == 200
    expect rule_ids(ed) == ["r5"] and not ed.get("/map/segments").contains(`"link"`)
    expect ed.get("/batches/2/changes").body == sent
  })
}

fn submit_fields(editor: TestClient, fields: Str) -> Reply {
  editor.post("/batches", `{"title":"t","changes":[{` + fields + "}]}")
}

test "with_turn_rules is a Bool of remove_segment alone, and false is as if it were left out" {
  with_map(build_close() + five_rules(), (ed, _) => {
    link = `"op":"remove_segment","id":"link"`
    for rest in ["", `,"with_turn_rules":false`] {
      expect_invalid(submit_fields(ed, link + rest), "turn_rule_without_segment", "r1")
    }

    for value in [`"yes"`, `"true"`, "1", "0", "null"] {
      expect submit_fields(ed, link + `,"with_turn_rules":` + value).status() == 400
    }

    others = [
      street("ash", "C", "Z"),
      limit_height("link", 450),
      lift_limit("link"),
      five_rules()[0],
      remove_rule("r1"),
      house("2", ["c2"]),
      remove_address("1"),
    ]
    for other in others {
      for rest in [`,"with_turn_rules":true`, `,"with_turn_rules":false`] {
        fields = json.encode(other)
        expect submit_fields(ed, fields.trim_prefix("\{").trim_suffix("}") + rest).status() == 400
      }
    }

    plain = submit_fields(ed, `"op":"remove_segment","id":"c2","with_turn_rules":false`)
    expect plain.status() == 201
    expect ed.get("/batches/2/changes").body == `[{"op":"remove_segment","id":"c2"}]`
  })
}

test "clearing needs the segment but no rules, and leaves addresses alone" {
  with_map(build_close() + five_rules(), (ed, rita) => {
    expect_invalid(submit(ed, [clear("c1")]), "address_without_segment", "1")
    expect_invalid(submit(ed, [clear("none")]), "unknown_segment", "none")
    _ = publish(ed, rita, [clear("c2")])
    expect rule_ids(ed) == ["r1", "r2", "r3", "r4", "r5"]
  })
}

test "the rules that go are those that name the segment at that point in the batch" {
  with_map(build_close() + five_rules(), (ed, rita) => {
    puts = [turn_rule("r6", :ban, "m2", "C", "link"), turn_rule("r1", :ban, "c1", "B", "m1")]
    _ = publish(ed, rita, puts + [clear("link")])
    expect rule_ids(ed) == ["r1", "r5"]
    expect ed.get("/map/turn-rules").text_at("items.0.to_segment") == "m1"
  })
}

test "a cleared rule can be put back, but putting back its segment doesn't restore it" {
  with_map(build_close() + five_rules(), (ed, rita) => {
    r2 = five_rules()[1]
    expect_invalid(submit(ed, [clear("link"), r2]), "turn_rule_without_segment", "r2")
    _ = publish(ed, rita, [clear("link"), street("link", "B", "C"), r2])
    expect rule_ids(ed) == ["r2", "r5"]
  })
}

test "a rule can be removed before its segment is cleared, but not after" {
  with_map(build_close() + five_rules(), (ed, rita) => {
    expect_invalid(submit(ed, [clear("link"), remove_rule("r1")]), "unknown_turn_rule", "r1")
    _ = publish(ed, rita, [remove_rule("r1"), clear("link")])
    expect rule_ids(ed) == ["r5"]
  })
}

test "a road that's cleared and put back loses its turnaround, and that trap is reported" {
  with_map(build_close() + five_rules(), (ed, rita) => {
    _ = publish(ed, rita, [one_way("in", "C", "Q"), turn_rule("r6", :turnaround, "c2", "Q", "c2")])
    batch = submit(ed, [clear("c2"), street("c2", "P", "Q")])
    areas = all_pages<ShownArea>(ed, "/reports/{batch.int_at("report.id")}/areas?")
    expect areas.map(area => area.vehicle) == Vehicle.all
    for area in areas {
      expect area.problem is :trapped and area.segments == ["c1", "c2"] and area.addresses == []
    }

    expect_refused(release(rita, batch), "exception_needed")
  })
}

test "clearing can't remove a rule that was added, changed or moved there after it was written" {
  id = each("r6", "r1", "r5")
  with_map(build_close() + five_rules(), (ed, rita) => {
    late = submit(ed, [clear("link")])
    rival = publish(ed, rita, [turn_rule(id, :ban, "m2", "C", "link")])
    expect conflicts_of(ed, late) == [conflict(:turn_rule, id, rival)]
    expect_conflict(recheck(ed, late), :turn_rule, id, rival)
    expect_conflict(submit_against(ed, 1, [clear("link")]), :turn_rule, id, rival)
    expect_refused(release(rita, late), "stale_report")
    expect rule_ids(ed).has(id)

    _ = publish(ed, rita, [clear("link")])
    expect not rule_ids(ed).has(id)
  })
}

test "other batches conflict on the rules that a release cleared, and on no others" {
  with_map(build_close() + five_rules(), (ed, rita) => {
    late = submit(ed, five_rules())
    rival = publish(ed, rita, [clear("link"), street("link", "B", "C")])
    expect conflicts_of(ed, late)
      == ["r1", "r2", "r3", "r4"].map(id => conflict(:turn_rule, id, rival))
    expect_conflict(recheck(ed, late), :turn_rule, "r1", rival)
  })
}

test "clearing doesn't touch a rule that no longer names the segment" {
  with_map(build_close() + five_rules(), (ed, rita) => {
    late = submit(ed, [clear("link")])
    _ = publish(ed, rita, [turn_rule("r6", :ban, "m2", "C", "link"), remove_rule("r2")])
    _ = publish(ed, rita, [turn_rule("r1", :ban, "c1", "B", "m1"), remove_rule("r6")])
    expect conflicts_of(ed, late).is_empty()
    expect release(rita, recheck(ed, late)).status() == 200
    expect rule_ids(ed) == ["r1", "r5"]
  })
}

test "of a new rule and the clearing of its segment, only one is ever released, even in a race" {
  set_time_limit(5m)
  (lag, first) = (Duration.from_ms(each(0, 60, 150)), each(0, 1))
  with_map(build_close() + five_rules(), (ed, rita) => {
    set_peer("sql", :slow(10ms))
    changes = [clear("link"), turn_rule("r6", :ban, "link", "C", "m2")]
    replies = tasks.map_index(2, i => {
      if i != first { wait(lag) }
      push_through(ed, rita, submit_against(ed, 1, [changes[i]]))
    })

    if replies[0].status() == 200 {
      expect_invalid(replies[1], "turn_rule_without_segment", "r6")
      expect rule_ids(ed) == ["r5"]
    } else {
      expect_conflict(replies[0], :turn_rule, "r6", replies[1].int_at("id"))
      expect rule_ids(ed).size == 6
    }
  })
}

// ## Roles and failures

test "only editors submit, and only reviewers decide" {
  with_map(build_town(), (ed, rita) => {
    trap = submit(ed, no_exit())
    for other in [rita, admin()] { expect submit(other, no_exit()).status() == 403 }
    for other in [ed, admin()] {
      expect excuse(other, trap).status() == 403 and release(other, trap).status() == 403
      expect reject(other, trap).status() == 403
    }

    for path in ["/map", "/batches", "/batches/2", "/batches/2/changes", "/reports/2/areas"] {
      expect anonymous().get(path).status() == 401
    }
  })
}

// Everyone shares one map, so this tests roles and strangers. It finds the routes by itself.
test "no route, however new, lets a role write what isn't its job" {
  set_time_limit(5m)
  access_test.run(with_server, set_up_team, [:shared("/*")], read_rows: test_db.rows)
}

// Leaves a batch that's released, one that's rejected and one that waits for its exception.
fn set_up_team(name: Str) -> Customer {
  (ed, rita) = (add_account("{name} ed", :editor), add_account("{name} rita", :reviewer))
  trap = [one_way("{name}-pit", "M", "{name}"), house("{name}-house", ["{name}-pit"])]
  turn = turn_rule("{name}-turn", :turnaround, "gate", "G", "gate")
  released = submit(ed, build_town() + trap + [turn])
  expect excuse(rita, released, "{name} knows").status() == 201
  expect release(rita, released).status() == 200
  expect reject(rita, submit(ed, no_entry())).status() == 200
  expect recheck(ed, submit(ed, no_exit())).status() == 200

  writes = "POST PUT PATCH DELETE /* except /batches/:id/recheck"
  Customer {
    people: [rita, ed],
    staff: [admin()],
    staff_only: ["/accounts/*"],
    refused: [
      (ed, "{writes} /batches"),
      (rita, "{writes} /batches/:id/exception /batches/:id/release /batches/:id/reject"),
      (admin(), "{writes} /accounts/*"),
      (anonymous(), "/* except /healthz"),
    ],
    never_changes: [
      ([ed, admin()], "select * from segment"),
      ([ed, admin()], "select * from turn_rule"),
      ([ed, admin()], "select * from address"),
      ([ed, admin()], "select * from last_touch"),
      ([ed, admin()], "select * from trap_exception"),
      ([ed, admin()], "select * from batch where status <> 'open'"),
      ([rita, admin()], "select id, title, changes, base_version, editor_id from batch"),
      ([ed, rita], "select id, name, role, token_hash::text from account"),
    ],
  }
}

test "a retry doesn't submit a batch twice, even if a reply is lost" {
  set_time_limit(5m)
  with_server(() => {
    ed = add_account("ed", :editor).with_header("idempotency-key", "k")
    _ = simulate(only: [:lost_reply], () => submit(ed, build_town()))
    expect_one_batch_after_retry(ed)
  })
}

test "a retry gets in, though a lost reply from the database left its key held" {
  with_server(() => {
    ed = add_account("ed", :editor).with_header("idempotency-key", "k")
    _ = simulate(
      replay: "stalled(sql_reply, 5), lost_reply(sql_reply, 21)",
      () => submit(ed, build_town()),
    )
    expect_one_batch_after_retry(ed)
  })
}

fn expect_one_batch_after_retry(ed: TestClient) {
  since = checkpoint()
  var retry = submit(ed, build_town())

  // A key that's left held takes a few seconds to lapse.
  if since.was_logged("503 it's running") {
    expect retry.status() == 503 and retry.header("retry-after") == "1"
    wait(1s)
    retry = submit(ed, build_town())
  }

  expect retry.status() == 201
  expect ed.get("/batches").int_at("items.size") == 1
}

test "a release is whole or not at all, whatever fails" {
  set_time_limit(5m)
  with_map(build_town(), (ed, rita) => {
    batch = submit(ed, no_entry() + [street("ash", "P", "R")])
    rival = submit(ed, no_entry())
    _ = simulate(() => release(rita, batch))
    wait(5m)  // A release goes on after its client is cut off, for up to its time limit.
    counts = ["/map/segments", "/map/turn-rules"].map(path => ed.get(path).int_at("items.size"))
    is_released = ed.get("/batches/2").text_at("status") == "released"
    expect counts == if is_released { [6, 2] } else { [5, 0] }
    expect conflicts_of(ed, rival).size == if is_released { 2 } else { 0 }
    expect release(rita, batch).status() == if is_released { 409 } else { 200 }
    expect ed.get("/map").int_at("version") == 2
  })
}
