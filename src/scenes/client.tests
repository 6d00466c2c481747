// How the scenes call the server, and what they expect of its replies.
import json { Json }
import server/scenarios { Reply, TestClient, as_user }
import ../access { Role }
import ../blame { Problem }
import ../conflicts { Conflict, Kind }
import ../main { admin_token, with_server }
import ../reports { Exception, Report }
import ../road_map { Change }
import ../vehicles { Vehicle }

// ## Setting up

fn with_token(name: Str, token: Str) -> TestClient {
  as_user(name).with_header("authorization", "Bearer {token}")
}

pub fn admin() -> TestClient { with_token("admin", admin_token) }

pub fn add_account(name: Str, role: Role) -> TestClient {
  body = json.object().text("name", name).text("role", role.name).finish()
  id = admin().post("/accounts", body).int_at("id")
  with_token(name, admin().post("/accounts/{id}/token", "").text_at("token"))
}

// Gives the scene an editor and a reviewer, who are accounts 2 and 3.
pub fn with_team(scene: fn(TestClient, TestClient)) {
  with_server(() => scene(add_account("ed", :editor), add_account("rita", :reviewer)))
}

// The same, once they've released these changes as batch 1 and version 1.
pub fn with_map(changes: [Change], scene: fn(TestClient, TestClient)) {
  with_team((ed, rita) => {
    released = release(rita, submit(ed, changes))
    expect released.status() == 200 and released.int_at("released_version") == 1
    scene(ed, rita)
  })
}

// ## Working on a batch

pub fn submit(editor: TestClient, changes: [Change]) -> Reply {
  editor.post("/batches", json.object().put("title", "An edit").put("changes", changes).finish())
}

pub fn submit_against(editor: TestClient, base_version: Int, changes: [Change]) -> Reply {
  body = json.object().put("title", "An edit").put("base_version", base_version)
  editor.post("/batches", body.put("changes", changes).finish())
}

// `batch` is a reply that shows the batch with its report.
pub fn release(reviewer: TestClient, batch: Reply) -> Reply {
  body = json.object().put("report_id", batch.int_at("report.id")).finish()
  reviewer.post("/batches/{batch.int_at("id")}/release", body)
}

pub fn recheck(client: TestClient, batch: Reply) -> Reply {
  client.post("/batches/{batch.int_at("id")}/recheck", "")
}

pub fn reject(reviewer: TestClient, batch: Reply) -> Reply {
  reviewer.post("/batches/{batch.int_at("id")}/reject", "")
}

pub fn excuse(
  reviewer: TestClient,
  batch: Reply,
  reason: Str = "Closed for the street fair",
) -> Reply {
  body = json.object().put("report_id", batch.int_at("report.id")).put("reason", reason).finish()
  reviewer.post("/batches/{batch.int_at("id")}/exception", body)
}

// Submits a batch and releases it, and returns its id.
pub fn publish(editor: TestClient, reviewer: TestClient, changes: [Change]) -> Int {
  released = release(reviewer, submit(editor, changes))
  expect released.status() == 200
  released.int_at("id")
}

// Tries to release a batch, and rechecks it whenever it's stale. Returns the last reply.
pub fn push_through(editor: TestClient, reviewer: TestClient, batch: Reply) -> Reply {
  if batch.status() >= 400 { return batch }
  reply = release(reviewer, batch)
  if not reply.contains("stale_report") { return reply }
  push_through(editor, reviewer, recheck(editor, batch))
}

// ## Reading

// Reads a whole list, two items at a time. `path` ends in `?` or `&`.
pub fn all_pages<T: Json + Owned>(client: TestClient, path: Str) -> List<T> {
  var items = List<T>(), after = ""
  loop {
    page = client.get("{path}limit=2&after={after}")
    items.append(json.decode<List<T>>(page.json_at("items")))
    after = json.parse(page.body).at("next").opt_text() else return items
    expect page.int_at("items.size") == 2
  }
}

pub fn base_versions(client: TestClient) -> List<Int> {
  listed = client.get("/batches")
  List.filled_by(listed.int_at("items.size"), i => listed.int_at("items.{i}.base_version"))
}

pub fn conflicts_of(client: TestClient, batch: Reply) -> List<Conflict> {
  all_pages<Conflict>(client, "/batches/{batch.int_at("id")}/conflicts?")
}

pub fn conflict(kind: Kind, id: Str, batch_id: Int) -> Conflict { Conflict { kind, id, batch_id } }

pub data ShownArea is Json {
  number: Int,
  vehicle: Vehicle,
  problem: Problem,
  segments: List<Text>,
  addresses: List<Text>,
}

// `batch` and `since` are replies that show a batch with a report. `filters` ends in `&`.
pub fn areas_since(
  client: TestClient,
  batch: Reply,
  since: Reply,
  filters: Str = "",
) -> List<ShownArea> {
  all_pages<ShownArea>(client, "{since_path(batch, since)}&{filters}")
}

pub fn since_path(batch: Reply, since: Reply) -> Text {
  "/reports/{batch.int_at("report.id")}/areas?since={since.int_at("report.id")}"
}

pub fn exception_of(batch: Reply) -> Exception? {
  json.decode<Report>(batch.json_at("report")).exception
}

// ## Expecting

pub fn expect_refused(reply: Reply, code: Str) {
  expect reply.status() == 409 and reply.text_at("code") == code
}

pub fn expect_conflict(reply: Reply, kind: Kind, id: Str, batch_id: Int) {
  expect_refused(reply, "edit_conflict")
  expect reply.text_at("kind") == kind.name and reply.json_at("id") == json.quote(id)
  expect reply.json_at("batch_id") == "{batch_id}"
}

pub fn expect_invalid(reply: Reply, code: Str, id: Str) {
  expect reply.status() == 422 and reply.text_at("code") == code and reply.text_at("id") == id
}

pub fn expect_carried(batch: Reply, original: Reply) {
  recorded = exception_of(original) else panic("the original has no exception")
  expect exception_of(batch) == Exception { ..recorded, carried_from: original.int_at("report.id") }
}
