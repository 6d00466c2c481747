// The server starts on rows that an older build saved.
import json
import sql
import server/scenarios { TestClient }
import ../main { with_old_database }
import ../road_map { Change }
import ../sample_maps {
  build_close, first_rival, house, late_edit, remove_address, remove_rule, remove_segment,
  second_rival, street, turn_rule,
}
import ./client {
  add_account, base_versions, conflict, conflicts_of, expect_conflict, recheck, release,
  submit_against,
}

with main

// Starts on rows that were saved before batches had base versions. Batch 2 was submitted on
// version 1, and has report 5 from a recheck after batches 3 and 4 were released.
fn with_old_rows(scene: fn(TestClient, TestClient)) {
  rule = turn_rule("r", :turnaround, "c1", "P", "c1")
  added = [street("ash", "C", "Z"), rule, house("0", ["c1"])]
  removed = [remove_segment("ash"), remove_rule("r"), remove_address("0")]
  inserts: List<Sql> = [
    old_batch(build_close() + added + removed),
    old_batch(late_edit()),
    old_batch(first_rival()),
    old_batch(second_rival()),
    """
      insert into report (batch_id, map_version, needs_exception, address_count)
      values (1, 0, false, 0), (2, 1, false, 0), (3, 1, false, 0), (4, 2, false, 0), (2, 3, false, 0)
      """,
    """
      update batch set status = 'released', reviewer_id = 1, released_version = map_version + 1
      from report where batch_id = batch.id and batch.id <> 2
      """,
    """
      insert into segment values
        ('m1', 'A', 'B', false, true, null), ('m2', 'B', 'C', false, true, null),
        ('m3', 'C', 'D', false, true, null), ('link', 'B', 'C', false, false, null),
        ('c1', 'B', 'P', false, false, null), ('c2', 'P', 'Q', false, false, 420)
      """,
    "insert into address values ('1', array['c1'])",
  ]

  with_old_database(13, inserts, () => {
    scene(add_account("ed", :editor), add_account("rita", :reviewer))
  })
}

fn old_batch(changes: [Change]) -> Sql {
  "insert into batch (title, changes, editor_id) values ('An edit', {json.encode(changes)}, 1)"
}

test "a batch that was already saved is based on its first report's version" {
  with_old_rows((ed, _) => { expect base_versions(ed) == [0, 1, 1, 2] })
}

test "releases that were already saved count" {
  with_old_rows((ed, rita) => {
    late = ed.get("/batches/2")
    expect conflicts_of(ed, late)
      == [conflict(:segment, "c2", 4), conflict(:segment, "link", 4), conflict(:address, "1", 3)]
    expect_conflict(release(rita, late), :segment, "c2", 4)
    expect_conflict(recheck(ed, late), :segment, "c2", 4)
    expect ed.get("/map").int_at("version") == 3

    expect_conflict(submit_against(ed, 0, [remove_segment("ash")]), :segment, "ash", 1)
    expect_conflict(submit_against(ed, 0, [remove_rule("r")]), :turn_rule, "r", 1)
    expect_conflict(submit_against(ed, 0, [remove_address("0")]), :address, "0", 1)
    namesakes = [street("r", "C", "Y"), street("0", "C", "Z"), house("ash", ["c1"])]
    expect submit_against(ed, 0, namesakes).status() == 201
  })
}
