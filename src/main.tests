// Who may call the server's routes. The tests of what they do are in scenes/.
import server/access_test { Customer }
import server/scenarios { anonymous }
import server/test_db
import ./sample_maps { build_town, house, no_entry, no_exit, one_way, turn_rule }
import ./scenes/client {
  add_account, admin, excuse, expect_refused, recheck, reject, release, submit, with_map,
}

with main

test "only admins hand out tokens, and a new token ends the last one" {
  with_server(() => {
    ed = add_account("ed", :editor)
    expect ed.get("/map/segments").int_at("items.size") == 0
    expect anonymous().get("/map/segments").status() == 401
    expect ed.post("/accounts/2/token", "").status() == 403
    expect admin().post("/accounts/2/token", "").status() == 201
    expect ed.get("/map/segments").status() == 401
  })
}

test "the first admin's token is the setting, so no route claims to replace it" {
  with_server(() => {
    expect_refused(admin().post("/accounts/1/token", ""), "token_is_setting")

    ada = add_account("ada", :admin)
    expect ada.post("/accounts/2/token", "").status() == 201
    expect ada.get("/map").status() == 401
  })
}

test "only editors submit, and only reviewers decide" {
  with_map(build_town(), (ed, rita) => {
    trap = submit(ed, no_exit())
    for other in [rita, admin()] { expect submit(other, no_exit()).status() == 403 }
    for other in [ed, admin()] {
      expect excuse(other, trap).status() == 403 and release(other, trap).status() == 403
      expect reject(other, trap).status() == 403
    }

    for path in ["/map", "/batches", "/batches/2", "/batches/2/changes", "/reports/2/areas"] {
      expect anonymous().get(path).status() == 401
    }
  })
}

// Everyone shares one map, so this tests roles and strangers. It finds the routes by itself.
test "no route, however new, lets a role write what isn't its job" {
  set_time_limit(5m)
  access_test.run(with_server, set_up_team, [:shared("/*")], read_rows: test_db.rows)
}

// Leaves a batch that's released, one that's rejected and one that waits for its exception.
fn set_up_team(name: Str) -> Customer {
  (ed, rita) = (add_account("{name} ed", :editor), add_account("{name} rita", :reviewer))
  trap = [one_way("{name}-pit", "M", "{name}"), house("{name}-house", ["{name}-pit"])]
  turn = turn_rule("{name}-turn", :turnaround, "gate", "G", "gate")
  released = submit(ed, build_town() + trap + [turn])
  expect excuse(rita, released, "{name} knows").status() == 201
  expect release(rita, released).status() == 200
  expect reject(rita, submit(ed, no_entry())).status() == 200
  expect recheck(ed, submit(ed, no_exit())).status() == 200

  writes = "POST PUT PATCH DELETE /* except /batches/:id/recheck"
  Customer {
    people: [rita, ed],
    staff: [admin()],
    staff_only: ["/accounts/*"],
    refused: [
      (ed, "{writes} /batches"),
      (rita, "{writes} /batches/:id/exception /batches/:id/release /batches/:id/reject"),
      (admin(), "{writes} /accounts/*"),
      (anonymous(), "/* except /healthz"),
    ],
    never_changes: [
      ([ed, admin()], "select * from segment"),
      ([ed, admin()], "select * from turn_rule"),
      ([ed, admin()], "select * from address"),
      ([ed, admin()], "select * from last_touch"),
      ([ed, admin()], "select * from trap_exception"),
      ([ed, admin()], "select * from batch where status <> 'open'"),
      ([rita, admin()], "select id, title, changes, base_version, editor_id from batch"),
      ([ed, rita], "select id, name, role, token_hash::text from account"),
    ],
  }
}
