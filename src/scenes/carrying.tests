// When a recheck carries an exception over to its new report.
import error
import tasks
import server/db
import server/scenarios { Reply, TestClient, wait }
import server/test_db
import ../main
import ../road_map { Change }
import ../sample_maps {
  build_close, build_ring, house, limit_height, one_way, one_way_in, remove_address, remove_segment,
  street, turn_rule,
}
import ./client {
  ShownArea, areas_since, exception_of, excuse, expect_carried, expect_refused, publish, recheck,
  release, submit, with_map,
}

with main

// Gives the scene a batch that traps the close, with an exception on its first report.
fn with_accepted_trap(more: [Change] = [], scene: fn(TestClient, TestClient, Reply)) {
  with_map(build_close(), (ed, rita) => {
    first = excuse(rita, submit(ed, one_way_in() + more))
    expect first.status() == 201
    scene(ed, rita, first)
  })
}

// Releases other changes, and then rechecks the batch.
fn recheck_after(ed: TestClient, rita: TestClient, batch: Reply, changes: [Change]) -> Reply {
  _ = publish(ed, rita, changes)
  recheck(ed, batch)
}

test "an exception carries over to the same trap, for its own batch alone" {
  with_accepted_trap((ed, rita, first) => {
    wait(1h)
    second = recheck_after(ed, rita, first, [street("ash", "C", "Z")])
    expect_refused(release(rita, first), "stale_report")
    expect second.json_at("report.needs_exception") == "true"
    expect_carried(second, first)
    original = ed.get("/reports/{first.int_at("report.id")}")
    expect original.body == first.json_at("report") and not original.contains("carried_from")
    expect areas_since(ed, second, first).is_empty()
    expect_refused(excuse(rita, second), "already_excepted")

    expect exception_of(submit(ed, one_way_in())) is none
    expect release(rita, second).text_at("status") == "released"
  })
}

test "an exception is carried from where it was recorded, past reports that it didn't cover" {
  with_accepted_trap((ed, rita, first) => {
    second = recheck_after(ed, rita, first, [house("2", ["c2"])])
    expect exception_of(second) is none
    expect_refused(release(rita, second), "exception_needed")

    third = recheck_after(ed, rita, first, [remove_address("1"), remove_address("2")])
    expect_carried(third, first)
    expect_carried(recheck_after(ed, rita, first, [house("1", ["c1"])]), first)
  })
}

test "the latest exception that covers a report is carried, and two are never combined" {
  with_accepted_trap((ed, rita, first) => {
    second = excuse(rita, recheck_after(ed, rita, first, [street("c3", "Q", "S")]), "And c3")
    expect second.status() == 201
    expect_carried(recheck_after(ed, rita, first, [remove_segment("c3")]), second)

    fourth = excuse(rita, recheck_after(ed, rita, first, [street("c4", "Q", "T")]), "And c4")
    expect fourth.status() == 201
    expect exception_of(recheck_after(ed, rita, first, [street("c3", "Q", "S")])) is none
    expect_carried(recheck_after(ed, rita, first, [remove_segment("c4")]), second)
  })
}

test "an unreachable area that grows is new, but doesn't stop an exception" {
  with_accepted_trap([limit_height("link", 380)], (ed, rita, first) => {
    second = recheck_after(ed, rita, first, [house("2", ["link"])])
    expect_carried(second, first)
    expect second.int_at("report.address_count") == 2
    expect areas_since(ed, second, first) == [
      ShownArea {
        number: 5,
        vehicle: :truck,
        problem: :unreachable,
        segments: ["link"],
        addresses: ["2"],
      },
    ]
  })
}

test "a new address on a ring road that's still connected one way doesn't stop an exception" {
  with_map(build_ring(), (ed, rita) => {
    first = excuse(rita, submit(ed, [turn_rule("r", :ban, "m1", "B", "m2")]))
    second = recheck_after(ed, rita, first, [house("1", ["m1"])])
    expect second.json_at("report.needs_exception") == "true"
    expect second.int_at("report.address_count") == 0
    expect_carried(second, first)
    expect release(rita, second).status() == 200
  })
}

test "a report that needs no exception gets none, and a later one still can" {
  with_accepted_trap((ed, rita, first) => {
    mended = recheck_after(ed, rita, first, [one_way("out", "Q", "C")])
    expect mended.json_at("report.needs_exception") == "false" and exception_of(mended) is none
    expect_carried(recheck_after(ed, rita, first, [remove_segment("out")]), first)
  })
}

test "an exception doesn't carry over to another problem on the same roads" {
  with_map(build_close(), (ed, rita) => {
    _ = publish(ed, rita, [one_way("in", "C", "P")])
    first = excuse(rita, submit(ed, [remove_segment("c1"), house("1", ["c2"])]))
    expect first.status() == 201
    second = recheck_after(ed, rita, first, [remove_segment("in")])
    expect_refused(release(rita, second), "exception_needed")

    expect areas_since(ed, first, second, "problem=trapped&")[0].segments == ["c2", "in"]
    expect areas_since(ed, second, first, "problem=isolated&")[0].segments == ["c2"]
  })
}

test "rechecks at once make one report, with its exception, whatever fails" {
  set_time_limit(5m)
  with_accepted_trap((ed, rita, first) => {
    _ = publish(ed, rita, [street("ash", "C", "Z")])
    _ = simulate(() => tasks.map([ed, rita], client => recheck(client, first)))
    wait(5m)
    expect_carried(recheck(ed, first), first)
    expect test_db.rows("select id from report where batch_id = 2").size == 2
  })
}

test "the database itself only carries an exception that was recorded for the same batch" {
  with_accepted_trap((ed, _, first) => {
    twin = submit(ed, one_way_in())
    with db.Pool = db.new_pool(), db.Db = test_db.of_scene() {
      expect force_carry(twin, first) fails error.Error { cause: :foreign_key(_), .. }
      expect force_carry(twin, twin) fails error.Error { cause: :foreign_key(_), .. }
      force_carry(first, first)
    }
  })
}

fn force_carry(batch: Reply, original: Reply) {
  (batch_id, carried_from) = (batch.int_at("id"), original.int_at("report.id"))
  _ = db.execute("""
    insert into report (batch_id, map_version, needs_exception, address_count, carried_from)
    values ({batch_id}, 2, true, 0, {carried_from})
    """)
}
