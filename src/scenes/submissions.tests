// Submitting a batch, and reading it and its report.
import json
import server/scenarios { TestClient }
import ../main { with_server }
import ../sample_maps { build_high_street, build_town, house, limit_height, no_exit, street }
import ../vehicles
import ./client { add_account, expect_invalid, submit, with_map, with_team }

with main

test "a batch is kept as it was sent, and doesn't change the map" {
  with_server(() => {
    ed = add_account("ed", :editor)
    id = submit(ed, build_town()).int_at("id")
    expect ed.get("/batches/{id}").text_at("status") == "open"
    expect ed.get("/batches/{id}/changes").body == json.encode(build_town())
    expect ed.get("/batches?status=open").int_at("items.size") == 1
    expect ed.get("/batches?status=released").int_at("items.size") == 0
    expect ed.get("/batches/99").status() == 404
    expect ed.get("/map").int_at("version") == 0
    expect ed.get("/map/segments").int_at("items.size") == 0
  })
}

test "a batch that doesn't fit is refused, with what is at fault" {
  with_server(() => {
    ed = add_account("ed", :editor)
    expect_invalid(submit(ed, [house("1-ash", ["ash"])]), "address_without_segment", "1-ash")
    expect submit(ed, []).status() == 400

    // A misspelled field would otherwise make a one-way street two-way.
    for fields in [`"id":"a","oneway":true`, `"id":"a","max_height_cm":0`, `"id":"a b"`] {
      change = `{"op":"put_segment","from":"A","to":"B",` + fields + "}"
      expect ed.post("/batches", `{"title":"t","changes":[` + change + "]}").status() == 400
    }

    expect ed.get("/batches").int_at("items.size") == 0
  })
}

test "a title, an id and an address's entrances are accepted up to their limits" {
  with_map(build_high_street(), (ed, rita) => {
    expect [200, 201, 0].map(size => submit_house(ed, title: "é".repeat(size))) == [201, 400, 400]
    expect [64, 65].map(size => submit_house(ed, id: "a".repeat(size))) == [201, 400]
    expect [8, 9, 0].map(count => submit_house(ed, entrance_count: count)) == [201, 400, 400]
  })
}

// Returns the status. This writes its own JSON, since a Change can't hold what's over a limit.
fn submit_house(
  editor: TestClient,
  title: Str = "t",
  id: Str = "1",
  entrance_count: Size = 1,
) -> Int {
  entrances = List.filled(entrance_count, Text("m1"))
  change = json.object().put("op", "put_address").put("id", id).put("segments", entrances).finish()
  body = json.object().put("title", title).raw("changes", "[{change}]").finish()
  editor.post("/batches", body).status()
}

test "a report has each area, its addresses and the restrictions along its boundary" {
  with_team((ed, rita) => {
    id = submit(ed, build_town() + no_exit()).int_at("report.id")
    report = rita.get("/reports/{id}")
    expect report.json_at("needs_exception") == "true" and report.int_at("address_count") == 3
    expect report.int_at("vehicles.size") == 4 and report.int_at("vehicles.3.address_count") == 3

    areas = rita.get("/reports/{id}/areas?vehicle=van")
    expect areas.int_at("items.size") == 1 and areas.text_at("items.0.problem") == "trapped"
    expect areas.json_at("items.0.segments") == `["elm","gate","oak"]`
    expect areas.int_at("items.0.address_count") == 3
    expect areas.json_at("items.0.boundary.0")
      == `{"kind":"turn_rule","id":"no-right","junction":"M"}`
    expect rita.get("/reports/99/areas").status() == 404
  })
}

test "areas are filtered and paged" {
  with_server(() => {
    ed = add_account("ed", :editor)
    bridge = [street("bridge", "P", "R"), limit_height("bridge", 300)]
    id = submit(ed, build_town() + bridge).int_at("report.id")
    first = ed.get("/reports/{id}/areas?problem=trapped&limit=1")
    rest = ed.get("/reports/{id}/areas?problem=trapped&after={first.text_at("next")}")
    expect first.text_at("items.0.vehicle") == "bus" and rest.text_at("items.0.vehicle") == "truck"
    expect rest.int_at("items.size") == 1
      and ed.get("/reports/{id}/areas").int_at("items.size") == 4
  })
}
