// A batch conflicts on each item that it touches, if a release after its base version did too.
import error
import json { Json }
import sql { Row }
import server/db { Page, Tx }
import ./access { Reviewer }
import ./database
import ./live_map
import ./road_map { Change, Touched }

// The database's `item_kind` has these in the same order, which is the order of a list.
pub type Kind = segment | turn_rule | address
pub Kind is Json
pub Kind is Row

// `batch_id` is the last release that touched the item.
pub data Conflict is Json, Row { kind: Kind, id: Text, batch_id: Int }

// Only the last release to touch an item is kept, so finding conflicts never reads the history.
pub fn record(reviewer: Reviewer, edit tx: Tx, batch_id: Int, version: Int, touched: Touched) {
  touches = access.touches_to_record(reviewer)

  // For a large batch, deleting and then inserting in order takes half as long as an upsert.
  database.with_fresh_plans(edit tx, same => {
    same.execute("delete from {touches.where_any(matching(touched))}")
  })

  tx.execute("""
    insert into {touches} (kind, id, batch_id, map_version)
    select kind, id, {batch_id}, {version} from (
      select 'segment'::item_kind as kind, unnest({sorted_unique(touched.segments)}::text[]) as id
      union all select 'turn_rule', unnest({sorted_unique(touched.rules)}::text[])
      union all select 'address', unnest({sorted_unique(touched.addresses)}::text[])) items
    """)
}

fn sorted_unique(take ids: List<Text>) -> List<Text> {
  ids.sort()
  ids.dedup()
  ids
}

fn matching(touched: Touched) -> List<sql.Where<access.Touches>> {
  [
    "kind = 'segment' and id = any({touched.segments})",
    "kind = 'turn_rule' and id = any({touched.rules})",
    "kind = 'address' and id = any({touched.addresses})",
  ]
}

pub fn page(
  edit tx: Tx,
  base_version: Int,
  changes: [Change],
  wanted: db.PageRequest,
) -> Page<Conflict> {
  touched = live_map.touched_by(edit tx, changes)
  later = access.touches().where("map_version > {base_version}").where_any(matching(touched))

  // The offset has Postgres look up the batch's items, and not walk the table in the page's order.
  rows: sql.Rows<Conflict> = "select kind, id, batch_id from {later} offset 0"
  database.with_fresh_plans(edit tx, same => same.page<Conflict>(rows, "kind, id", wanted))
}

// Refuses a batch with its first conflict, if it has one.
pub fn check_none(edit tx: Tx, base_version: Int, changes: [Change]) {
  if base_version == live_map.version(edit tx) { return }  // Nothing has been released since.
  found = page(edit tx, base_version, changes, db.PageRequest { limit: 1 })
  if found.items.first() is some(first) { fail first.to_error() }
}

fn Conflict.to_error(self) -> error.Error {
  refusal = error.with_sentence(
    error.conflict(code: "edit_conflict"),
    "A release has touched this item since the batch's base version. Write a new batch.",
    [("code", "edit_conflict"), ("kind", @kind.name), ("id", @id)],
  )
  error.with_attachment(refusal, "batch_id", json.encode(@batch_id).into_bytes())
}
