// Reviewers decide what becomes of a batch.
import error
import json { Json }
import unicode
import server/db { Tx }
import server/http { Created }
import server/verbs { Verbs }
import ./access { Reviewer }
import ./batches { Batch }
import ./conflicts
import ./live_map
import ./reports { Report }

pub fn add_routes(edit router: http.Router<Text>) {
  router.change("POST /batches/:id/exception", record_exception)
  router.change("POST /batches/:id/release", release)
  router.change("POST /batches/:id/reject", reject)
}

table Refusal      | message: Literal {
  wrong_report     | "That report is about another batch."
  stale_report     | "The map has changed since that report. Recheck the batch."
  exception_needed | "This batch creates a new trap, so it needs a recorded exception."
  no_new_trap      | "That report has no new trap to make an exception for."
  already_excepted | "That report already has an exception."
}

fn Refusal.to_error(self) -> error.Error { error.conflict("{@message}", code: "{self}") }

fn report_refusal(batch_id: Int, report: Report, map_version: Int) -> Refusal? {
  if report.batch_id != batch_id { return :wrong_report }
  if report.map_version != map_version { return :stale_report }
  none
}

fn release_refusal(batch_id: Int, report: Report, map_version: Int) -> Refusal? {
  claim (result is none)
    == (report.batch_id == batch_id
      and report.map_version == map_version
      and (not report.needs_exception or report.exception is not none))

  if report_refusal(batch_id, report, map_version) is some(refusal) { return refusal }
  if report.needs_exception and report.exception is none { :exception_needed } else { none }
}

fn exception_refusal(batch_id: Int, report: Report, map_version: Int) -> Refusal? {
  claim (result is none)
    == (report.batch_id == batch_id
      and report.map_version == map_version
      and report.needs_exception
      and report.exception is none)

  if report_refusal(batch_id, report, map_version) is some(refusal) { return refusal }
  if not report.needs_exception { return :no_new_trap }
  if report.exception is none { none } else { :already_excepted }
}

type Reason = Text
  where it.size <= 10_000 and not unicode.trim(it).is_empty(),
    "can't be blank, or over 10,000 bytes"

data NewException is Json { report_id: Int, reason: Reason }

fn record_exception(reviewer: Reviewer, edit tx: Tx, id: Int, new: NewException) -> Created<Batch> {
  batches.check_open(edit tx, id)
  report = reports.find(edit tx, new.report_id)
  version = live_map.version(edit tx)
  if exception_refusal(id, report, version) is some(refusal) { fail refusal.to_error() }

  tx.execute("""
    insert into {access.exceptions_to_record(reviewer)} (report_id, reviewer_id, reason)
    values ({report.id}, {reviewer.id}, {new.reason})
    """)
  Created(batches.find(edit tx, id))
}

// The reviewer names the report that they read, so they can't release on one that they haven't
// seen.
data Release is Json { report_id: Int }

fn release(reviewer: Reviewer, edit tx: Tx, id: Int, wanted: Release) -> Batch {
  // The map is changed once, by all of this open batch's changes. That takes the report that the
  // reviewer named, about this batch and the current map, whose new traps have an exception.
  claim live_map.apply.calls.size <= 1
  claim before live_map.apply(_, _, changes) {
    (any batches.check_open(_, checked) returned _ { checked == id })
      and (any batches.changes_of(_, batch_id) returned saved {
        batch_id == id and saved == changes
      })
      and any reports.find(_, report_id) returned found {
        report_id == wanted.report_id
          and found.batch_id == id
          and (any live_map.version(_) returned version { version == found.map_version })
          and (not found.needs_exception or found.exception is not none)
      }
  }

  claim if succeeds { live_map.apply returned _ }

  // Those changes have no conflict since this batch's base version, and what they touched is
  // recorded under the new version, so that other batches conflict with them.
  claim before live_map.apply(_, _, changes) {
    any batches.base_version_of(_, batch_id) returned base_version {
      batch_id == id and conflicts.check_none(_, base_version, changes) returned _
    }
  }

  claim if succeeds {
    any live_map.apply(_, _, _) returned applied {
      any conflicts.record(_, _, batch_id, new_version, recorded) returned _ {
        batch_id == id
          and recorded == applied
          and any live_map.version(_) returned version { new_version == version + 1 }
      }
    }
  }

  batches.check_open(edit tx, id)
  report = reports.find(edit tx, wanted.report_id)
  version = live_map.version(edit tx)
  if release_refusal(id, report, version) is some(refusal) { fail refusal.to_error() }

  changes = batches.changes_of(edit tx, id)
  conflicts.check_none(edit tx, batches.base_version_of(edit tx, id), changes)
  touched = live_map.apply(reviewer, edit tx, changes)
  conflicts.record(reviewer, edit tx, id, version + 1, touched)
  tx.must_change("""
    update {access.batches_to_decide(reviewer)}
    set status = 'released', released_version = {version + 1}, reviewer_id = {reviewer.id},
      decided_at = now()
    where id = {id}
    """)
  batches.find(edit tx, id)
}

fn reject(reviewer: Reviewer, edit tx: Tx, id: Int) -> Batch {
  batches.check_open(edit tx, id)
  tx.must_change("""
    update {access.batches_to_decide(reviewer)}
    set status = 'rejected', reviewer_id = {reviewer.id}, decided_at = now() where id = {id}
    """)
  batches.find(edit tx, id)
}
