// These tests run the real server beside an empty database, on a simulated network and clock.
import json
import keys { FakeKeys }
import server/db { Schema }
import server/scenarios { Reply, TestClient, anonymous, as_user }
import server/test_db
import ./road_map { Change }
import ./sample_maps { build_town, house, limit_height, no_exit, street }

with scenarios

const admin_token: Str = "the admin's token for tests"

// The test database accepts any client, so its password is empty.
with Keys, KeyChecks =
  FakeKeys.with_keys([("DATABASE_URL", "".bytes), ("ADMIN_TOKEN", admin_token.bytes)])

fn with_server(scene: fn()) { test_db.run(main, database.Migrations.steps, scene) }

fn with_token(name: Str, token: Str) -> TestClient {
  as_user(name).with_header("authorization", "Bearer {token}")
}

fn admin() -> TestClient { with_token("admin", admin_token) }

fn add_account(name: Str, role: Role) -> TestClient {
  body = json.object().text("name", name).text("role", role.name).finish()
  id = admin().post("/accounts", body).int_at("id")
  with_token(name, admin().post("/accounts/{id}/token", "").text_at("token"))
}

test "only admins hand out tokens, and a new token ends the last one" {
  with_server(() => {
    ed = add_account("ed", :editor)
    expect ed.get("/map/segments").int_at("items.size") == 0
    expect anonymous().get("/map/segments").status() == 401
    expect ed.post("/accounts/2/token", "").status() == 403
    expect admin().post("/accounts/2/token", "").status() == 201
    expect ed.get("/map/segments").status() == 401
  })
}

fn submit(editor: TestClient, changes: [Change]) -> Reply {
  editor.post("/batches", json.object().put("title", "An edit").put("changes", changes).finish())
}

test "a batch is kept as it was sent, and doesn't change the map" {
  with_server(() => {
    ed = add_account("ed", :editor)
    id = submit(ed, build_town()).int_at("id")
    expect ed.get("/batches/{id}").text_at("status") == "open"
    expect ed.get("/batches/{id}/changes").body == json.encode(build_town())
    expect ed.get("/batches?status=open").int_at("items.size") == 1
    expect ed.get("/batches?status=released").int_at("items.size") == 0
    expect ed.get("/batches/99").status() == 404
    expect ed.get("/map").int_at("version") == 0
    expect ed.get("/map/segments").int_at("items.size") == 0
  })
}

test "a batch that doesn't fit is refused, with what is at fault" {
  with_server(() => {
    ed = add_account("ed", :editor)
    refused = submit(ed, [house("1-ash", ["ash"])])
    expect refused.status() == 422 and refused.text_at("id") == "1-ash"
    expect refused.text_at("code") == "address_without_segment"
    expect submit(ed, []).status() == 400

    // A misspelled field would otherwise make a one-way street two-way.
    for fields in [`"id":"a","oneway":true`, `"id":"a","max_height_cm":0`, `"id":"a b"`] {
      change = `{"op":"put_segment","from":"A","to":"B",` + fields + "}"
      expect ed.post("/batches", `{"title":"t","changes":[` + change + "]}").status() == 400
    }

    expect ed.get("/batches").int_at("items.size") == 0
  })
}

test "a report has each area, its addresses and the restrictions along its boundary" {
  with_server(() => {
    (ed, rita) = (add_account("ed", :editor), add_account("rita", :reviewer))
    id = submit(ed, build_town() + no_exit()).int_at("report.id")
    report = rita.get("/reports/{id}")
    expect report.json_at("needs_exception") == "true" and report.int_at("address_count") == 3
    expect report.int_at("vehicles.size") == 4 and report.int_at("vehicles.3.address_count") == 3

    areas = rita.get("/reports/{id}/areas?vehicle=van")
    expect areas.int_at("items.size") == 1 and areas.text_at("items.0.problem") == "trapped"
    expect areas.json_at("items.0.segments") == `["elm","gate","oak"]`
    expect areas.int_at("items.0.address_count") == 3
    expect areas.json_at("items.0.boundary.0")
      == `{"kind":"turn_rule","id":"no-right","junction":"M"}`
    expect rita.get("/reports/99/areas").status() == 404
  })
}

test "areas are filtered and paged" {
  with_server(() => {
    ed = add_account("ed", :editor)
    bridge = [street("bridge", "P", "R"), limit_height("bridge", 300)]
    id = submit(ed, build_town() + bridge).int_at("report.id")
    first = ed.get("/reports/{id}/areas?problem=trapped&limit=1")
    rest = ed.get("/reports/{id}/areas?problem=trapped&after={first.text_at("next")}")
    expect first.text_at("items.0.vehicle") == "bus" and rest.text_at("items.0.vehicle") == "truck"
    expect rest.int_at("items.size") == 1
      and ed.get("/reports/{id}/areas").int_at("items.size") == 4
  })
}
