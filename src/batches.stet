// Editors submit batches of changes, which wait for a reviewer.
import error
import json { Json }
import sql { Row }
import server/db { Page, Tx }
import server/http { Created, SignedIn }
import server/owned
import server/row
import server/row_ids
import server/slots
import server/verbs { Verbs }
import ./access { Editor }
import ./conflicts { Conflict }
import ./findings { Findings }
import ./live_map
import ./reports { Report }
import ./road_map { Change, RoadMap }
import ./save_queue

pub fn add_routes(edit router: http.Router<Text>) {
  router.read("GET /batches", list_batches)
  router.query("GET /batches/:id", show_batch)
  router.query("GET /batches/:id/changes", show_changes)
  router.query("GET /batches/:id/conflicts", list_conflicts)
  router.change_after("POST /batches/:id/recheck", assess_again, save_recheck)
  router.with(http.Options { max_body: 16 << 20 }, uploads => {
    uploads.change_after("POST /batches", assess_new_batch, save_new_batch)
  })
}

pub type Status = open | released | rejected
pub Status is Json
pub Status is Row

pub data Batch is Json {
  id: Int,
  title: Text,
  status: Status,
  base_version: Int,  // The version of the map that it was written against.
  editor_id: Int,
  submitted_at: Moment,
  reviewer_id: Int?,
  decided_at: Moment?,
  released_version: Int?,
  report: Report? = none,  // The latest. Lists leave it out.
}

Batch is Row { skip report }

// Batches are never deleted, so a repeated request may always be shown its first reply.
pub Batch is row_ids.Searchable {
  skip title
  skip report
}

type Title = Text where 1 <= it.char_count() <= 200
type Changes = List<Change> where not it.is_empty(), "can't be empty"
type Version = Int where it >= 0
data NewBatch is Json { title: Title, changes: Changes, base_version: Version? = none }

// Each assessment holds its own copy of the map, so only a few run at once. The rest wait, and
// their accounts take turns.
const max_assessments = 4

// Saving more changes and findings than this takes too long to risk starting again.
const max_small_save = 1000

data Assessment { map_version: Int, found: Frozen<Findings> }

// This runs before the transaction that saves it, so that exploring a large map doesn't hold a
// connection. If a release comes in between, the report is saved all the same, and is out of date.
// `admit` may refuse the batch first, and sees the same version of the map as the assessment.
// It returns once it's this request's turn to save.
fn assess(
  request: http.Request,
  account: Str,
  changes: [Change],
  admit: fn(edit Tx) fails error.Error,
) -> Assessment {
  slots.run_when_free("assessments", () => max_assessments, forever, () => {
    live = db.snapshot(tx => {
      admit(edit tx)
      live_map.load(edit tx)
    })

    assessment = request.compute(() => assess_on(live, changes))

    // It waits in its slot, so that findings can't pile up in memory.
    is_large = changes.size + assessment.found.item_count() > max_small_save
    save_queue.wait_for_turn(account, is_large)
    assessment
  }) else fail error.new(503, "Too many batches are waiting to be checked.")
}

fn assess_on(live: live_map.Snapshot, changes: [Change]) -> Assessment {
  // The findings are about those changes, and the very map whose version they're given.
  claim if succeeds { result.map_version == live.version }
  claim if succeeds and live.roads.after(changes) returns after {
    identical(result.found, Frozen.of(findings.assess(live.roads, after)))
  }

  found = findings.assess(live.roads, changed(live.roads, changes))
  Assessment { map_version: live.version, found: Frozen.of(found) }
}

fn changed(roads: RoadMap, changes: [Change]) -> RoadMap {
  roads.after(changes) catch invalid {
    refusal = error.new(422, code: "{invalid.reason}")
    fail error.with_sentence(refusal, invalid.reason.message, [
      ("code", invalid.reason.name),
      ("id", invalid.id),
    ])
  }
}

fn assess_new_batch(
  editor: Editor,
  take _key: http.CallKey,
  request: http.Request,
  take new: NewBatch,
) -> (NewBatch, Assessment) {
  assessment = assess(request, "{editor.id}", new.changes, tx => {
    base_version = new.base_version else return  // It's based on this version, so can't conflict.
    if base_version > live_map.version(edit tx) {
      fail error.new(422, "The map hasn't reached that version.", code: "unknown_version")
    }

    conflicts.check_none(edit tx, base_version, new.changes)
  })

  (new, assessment)
}

fn save_new_batch(editor: Editor, edit tx: Tx, assessed: (NewBatch, Assessment)) -> Created<Batch> {
  (new, assessment) = assessed
  changes: json.AsText<List<Change>> = json.AsText(new.changes)
  base_version = new.base_version else assessment.map_version
  id = row.required(tx.execute_one<Int>("""
    insert into {access.batches_to_submit(editor)} (title, changes, base_version, editor_id)
    values ({new.title}, {changes}, {base_version}, {editor.id}) returning id
    """))
  reports.save(edit tx, id, assessment.map_version, assessment.found)
  Created(find(edit tx, id))
}

fn assess_again(
  caller: SignedIn<Text>,
  take _key: http.CallKey,
  request: http.Request,
  id: Int,
) -> (Int, Assessment) {
  changes = db.snapshot(tx => {
    check_open(edit tx, id)
    changes_of(edit tx, id)
  })

  assessment = assess(request, caller.id, changes, tx => {
    check_open(edit tx, id)  // If it was released while it waited, it would conflict with itself.
    conflicts.check_none(edit tx, base_version_of(edit tx, id), changes)
  })

  (id, assessment)
}

fn save_recheck(_: SignedIn<Text>, edit tx: Tx, assessed: (Int, Assessment)) -> Batch {
  (id, assessment) = assessed
  check_open(edit tx, id)  // It may have been decided while it was being assessed.
  reports.save(edit tx, id, assessment.map_version, assessment.found)
  find(edit tx, id)
}

pub fn check_open(edit tx: Tx, id: Int) {
  status = error.found(tx.one<Status>("select status from {access.batches()} where id = {id}"))
  if status is not :open {
    fail error.conflict("This batch has been {status}.", code: "batch_closed")
  }
}

pub fn find(edit tx: Tx, id: Int) -> Batch {
  var batch = error.found(tx.find<Batch>(access.batches(), id))
  batch.report = reports.latest(edit tx, id)
  batch
}

pub fn changes_of(edit tx: Tx, id: Int) -> List<Change> {
  saved =
    tx.one<json.AsText<List<Change>>>("select changes from {access.batches()} where id = {id}")
  error.found(saved).value
}

pub fn base_version_of(edit tx: Tx, id: Int) -> Int {
  error.found(tx.one<Int>("select base_version from {access.batches()} where id = {id}"))
}

data Filter is http.Query { status: Status? = none }

fn list_batches(_: SignedIn<Text>, filter: Filter, paging: owned.Wanted<100>) -> Page<Batch> {
  var rows = access.batches()
  if filter.status is some(status) { rows = rows.where("status = {status}") }
  db.page<Batch>(rows, "id", paging.page())
}

fn show_batch(_: SignedIn<Text>, edit tx: Tx, id: Int) -> Batch { find(edit tx, id) }

fn show_changes(_: SignedIn<Text>, edit tx: Tx, id: Int) -> List<Change> { changes_of(edit tx, id) }

fn list_conflicts(
  _: SignedIn<Text>,
  edit tx: Tx,
  id: Int,
  paging: owned.Wanted<1000>,
) -> Page<Conflict> {
  batch = error.found(tx.find<Batch>(access.batches(), id))
  if batch.status is not :open { return Page { items: [], next: none } }
  conflicts.page(edit tx, batch.base_version, changes_of(edit tx, id), paging.page())
}
