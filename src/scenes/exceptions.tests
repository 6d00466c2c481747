// What needs an exception, and recording one.
import error
import server/db
import server/test_db
import ../main
import ../sample_maps {
  banned_trap, build_high_street, build_ring, build_town, district, elm_in_four, house, no_exit,
  one_way, remove_rule, remove_segment, street, turn_rule,
}
import ./client { excuse, expect_refused, recheck, release, submit, with_map, with_team }

with main

test "a trap is released with an exception, and isn't blamed on the next batch" {
  with_map(build_town(), (ed, rita) => {
    trap = submit(ed, no_exit())
    expect excuse(rita, trap, " ").status() == 400
    expect excuse(rita, trap).status() == 201
    expect_refused(excuse(rita, trap, "Another story"), "already_excepted")

    released = release(rita, trap)
    expect released.text_at("report.exception.reason") == "Closed for the street fair"
    expect released.int_at("report.exception.reviewer_id") == 3

    next = submit(ed, [street("ash", "P", "R")])
    expect next.int_at("report.address_count") == 0
    expect_refused(excuse(rita, next), "no_new_trap")
    expect release(rita, next).int_at("released_version") == 3
  })
}

test "an exception's reason is limited by its bytes" {
  with_map(build_high_street(), (ed, rita) => {
    trap = submit(ed, [one_way("t", "B", "P")])
    expect excuse(rita, trap, "é".repeat(5001)).status() == 400
    expect excuse(rita, trap, "é".repeat(5000)).status() == 201
  })
}

test "a street that's split as it's cut off isn't released without an exception" {
  with_map(build_town(), (ed, rita) => {
    close = [street("c1", "M", "R"), street("c2", "R", "S"), house("1", ["c2"])]
    expect release(rita, submit(ed, close)).status() == 200

    pieces = [street("c2a", "R", "X"), street("c2b", "X", "S"), house("1", ["c2b"])]
    batch = submit(ed, [remove_segment("c1"), remove_segment("c2")] + pieces)
    expect batch.int_at("report.address_count") == 1
    expect_refused(release(rita, batch), "exception_needed")
    expect excuse(rita, batch).status() == 201 and release(rita, batch).status() == 200
  })
}

test "a severed area is selected by its own name, and isn't released without an exception" {
  with_map(build_high_street() + district(), (ed, rita) => {
    batch = submit(ed, [remove_segment("exit")] + elm_in_four())
    expect_refused(release(rita, batch), "exception_needed")

    areas = "/reports/{batch.int_at("report.id")}/areas"
    severed = rita.get("{areas}?problem=severed")
    expect severed.int_at("items.size") == 4 and severed.text_at("items.0.problem") == "severed"
    expect severed.json_at("items.0.segments") == `["gate","m1","m2","m3"]`
    expect rita.get("{areas}?problem=unreachable").int_at("items.size") == 0
    expect excuse(rita, batch).status() == 201 and release(rita, batch).status() == 200
  })
}

test "an old trap's exception doesn't cover lifting a ban on a turn into it" {
  with_team((ed, rita) => {
    first = submit(ed, build_high_street() + banned_trap())
    expect excuse(rita, first).status() == 201 and release(rita, first).status() == 200

    batch = submit(ed, [remove_rule("r")])
    expect_refused(release(rita, batch), "exception_needed")
    expect batch.int_at("report.address_count") == 0
    expect excuse(rita, batch).status() == 201 and release(rita, batch).status() == 200
  })
}

test "a ban that strands drivers on a ring road isn't released without an exception" {
  with_map(build_ring(), (ed, rita) => {
    batch = submit(ed, [turn_rule("r", :ban, "m1", "B", "m2")])
    expect_refused(release(rita, batch), "exception_needed")
    expect excuse(rita, batch).status() == 201 and release(rita, batch).status() == 200
    expect release(rita, submit(ed, [house("1", ["m1"])])).status() == 200
  })
}

test "an exception doesn't carry over to a map where the trap is larger" {
  with_map(build_town(), (ed, rita) => {
    trap = submit(ed, no_exit())
    expect excuse(rita, trap).status() == 201
    expect release(rita, submit(ed, [house("hospital", ["oak"])])).status() == 200
    expect_refused(release(rita, trap), "stale_report")
    expect_refused(excuse(rita, trap), "stale_report")

    again = recheck(rita, trap)
    expect again.int_at("report.address_count") == 4
    expect_refused(release(rita, again), "exception_needed")
    expect excuse(rita, again).status() == 201 and release(rita, again).status() == 200
  })
}

test "the database itself refuses to release a trap without an exception" {
  with_map(build_town(), (ed, rita) => {
    trap = submit(ed, no_exit())
    with db.Pool = db.new_pool(), db.Db = test_db.of_scene() {
      expect force_release() fails error.Error { status: 500, .. }
      expect db.transaction(
        tx => tx.execute("update report set needs_exception = false")
      ) fails error.Error { status: 500, .. }
      expect excuse(rita, trap).status() == 201
      force_release()
      expect db.transaction(tx => tx.execute("delete from trap_exception")) fails error.Error {
        status: 500,
        ..,
      }
    }
  })
}

fn force_release() {
  db.transaction(
    tx => tx.execute(
      "update batch set status = 'released', released_version = 2, reviewer_id = 3 where id = 2"
    )
  )
}
