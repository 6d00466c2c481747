// Editors submit batches of changes, which wait for a reviewer.
import error
import json { Json }
import sql { Row }
import server/db { Page, Tx }
import server/http { Created, SignedIn }
import server/owned
import server/row
import server/row_ids
import server/verbs { Verbs }
import ./access { Editor }
import ./live_map
import ./road_map { Change, RoadMap }

// For the routes that handle a whole map or a whole batch.
pub const large_work = http.Options { time_limit: 5m, cpu: 10s, memory: 2 << 30 }

pub fn add_routes(edit router: http.Router<Text>) {
  router.read("GET /batches", list_batches)
  router.query("GET /batches/:id", show_batch)
  router.with(large_work, large => {
    large.query("GET /batches/:id/changes", show_changes)
    large.with(http.Options { max_body: 16 << 20 }, uploads => {
      uploads.change_after("POST /batches", check_new_batch, save_new_batch)
    })
  })
}

pub type Status = open | released | rejected
pub Status is Json
pub Status is Row

pub data Batch is Json, Row {
  id: Int,
  title: Text,
  status: Status,
  editor_id: Int,
  submitted_at: Moment,
  reviewer_id: Int?,
  decided_at: Moment?,
  released_version: Int?,
}

// Batches are never deleted, so a repeated request may always be shown its first reply.
pub Batch is row_ids.Searchable { skip title }

type Title = Text where 1 <= it.char_count() <= 200
type Changes = List<Change> where not it.is_empty(), "can't be empty"
data NewBatch is Json { title: Title, changes: Changes }

// This runs before the transaction, so that exploring a large map doesn't hold a connection.
fn check_new_batch(
  _: Editor,
  take _key: http.CallKey,
  request: http.Request,
  take new: NewBatch,
) -> NewBatch {
  live = db.snapshot(tx => live_map.load(edit tx))
  request.compute(() => { _ = changed(live.roads, new.changes) })
  new
}

fn changed(roads: RoadMap, changes: [Change]) -> RoadMap {
  roads.after(changes) catch invalid {
    refusal = error.new(422, code: "{invalid.reason}")
    fail error.with_sentence(refusal, invalid.reason.message, [
      ("code", invalid.reason.name),
      ("id", invalid.id),
    ])
  }
}

fn save_new_batch(editor: Editor, edit tx: Tx, new: NewBatch) -> Created<Batch> {
  changes: json.AsText<List<Change>> = json.AsText(new.changes)
  id = row.required(tx.execute_one<Int>("""
    insert into {access.batches_to_submit(editor)} (title, changes, editor_id)
    values ({new.title}, {changes}, {editor.id}) returning id
    """))
  Created(find(edit tx, id))
}

pub fn find(edit tx: Tx, id: Int) -> Batch { error.found(tx.find<Batch>(access.batches(), id)) }

pub fn changes_of(edit tx: Tx, id: Int) -> List<Change> {
  saved =
    tx.one<json.AsText<List<Change>>>("select changes from {access.batches()} where id = {id}")
  error.found(saved).value
}

data Filter is http.Query { status: Status? = none }

fn list_batches(_: SignedIn<Text>, filter: Filter, paging: owned.Wanted<100>) -> Page<Batch> {
  var rows = access.batches()
  if filter.status is some(status) { rows = rows.where("status = {status}") }
  db.page<Batch>(rows, "id", paging.page())
}

fn show_batch(_: SignedIn<Text>, edit tx: Tx, id: Int) -> Batch { find(edit tx, id) }

fn show_changes(_: SignedIn<Text>, edit tx: Tx, id: Int) -> List<Change> { changes_of(edit tx, id) }
