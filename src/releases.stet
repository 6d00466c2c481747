// Reviewers decide what becomes of a batch.
import error
import json { Json }
import server/db { Tx }
import server/http
import server/verbs { Verbs }
import ./access { Reviewer }
import ./batches { Batch }
import ./live_map
import ./reports { Report }

pub fn add_routes(edit router: http.Router<Text>) {
  router.change("POST /batches/:id/release", release)
}

table Refusal      | message: Literal {
  wrong_report     | "That report is about another batch."
  stale_report     | "The map has changed since that report. Recheck the batch."
  exception_needed | "This batch creates a new trap, so it needs a recorded exception."
}

fn Refusal.to_error(self) -> error.Error { error.conflict("{@message}", code: "{self}") }

fn release_refusal(batch_id: Int, report: Report, map_version: Int) -> Refusal? {
  claim (result is none)
    == (report.batch_id == batch_id
      and report.map_version == map_version
      and not report.needs_exception)

  if report.batch_id != batch_id { return :wrong_report }
  if report.map_version != map_version { return :stale_report }
  if report.needs_exception { return :exception_needed }
  none
}

// The reviewer names the report that they read, so they can't release on one that they haven't
// seen.
data Release is Json { report_id: Int }

fn release(reviewer: Reviewer, edit tx: Tx, id: Int, wanted: Release) -> Batch {
  batches.check_open(edit tx, id)
  report = reports.find(edit tx, wanted.report_id)
  version = live_map.version(edit tx)
  if release_refusal(id, report, version) is some(refusal) { fail refusal.to_error() }

  changes = batches.changes_of(edit tx, id)
  live_map.apply(reviewer, edit tx, changes)
  tx.must_change("""
    update {access.batches_to_decide(reviewer)}
    set status = 'released', released_version = {version + 1}, reviewer_id = {reviewer.id},
      decided_at = now()
    where id = {id}
    """)
  batches.find(edit tx, id)
}
