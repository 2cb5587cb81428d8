// Workshops report what they're sending back. A report moves no grams until a clerk weighs it.
import error
import json { Json }
import sql { Row }
import time { Date }
import server/db { Page, Tx }
import server/http { Created }
import server/row
import server/row_ids { Id }
import server/verbs { Verbs }
import ./access { Clerk, Manager, Reports, User }
import ./calendar
import ./inputs { Paging }
import ./jobs { Job }
import ./weighing { Grams, Kind }

pub fn add_routes(edit router: http.Router<access.Bearer>) {
  router.query("GET /reports", list_reports)
  router.change("POST /jobs/:id/reports", file_report)
  router.change("POST /reports/:id/reject", reject_report)
}

// Only a clerk ends a report's wait, so this limits what a workshop can store by itself.
const max_pending_per_job = 500

pub type Status = pending | weighed | rejected
pub Status is Json
pub Status is Row

pub data Report {
  id: Id<Reports>,
  job_id: Int,
  kind: Kind,
  panel_count: Int?,
  reported_grams: Int?,
  note: Text?,
  reported_on: Date,
  reported_by: Int,
  status: Status,
  rejection_reason: Text?,
}

pub Report is Json
pub Report is Row

data Filter is http.Query { job_id: Int? = none, status: Status? = none }

fn list_reports(user: User, edit tx: Tx, filter: Filter, paging: Paging) -> Page<Report> {
  var rows = access.visible_reports(user)
  if filter.job_id is some(id) { rows = rows.where("job_id = {id}") }
  if filter.status is some(status) { rows = rows.where("status = {status}") }
  tx.page<Report>(rows, "id", paging.page())
}

pub fn count_pending(edit tx: Tx, user: User, job: Job) -> Int {
  row.required(tx.one<Int>("""
    select count(*) from {access.visible_reports(user)}
    where job_id = {job.id} and status = 'pending'
    """))
}

pub fn find_pending(edit tx: Tx, user: User, id: Int) -> Report {
  report = error.found(tx.find<Report>(access.visible_reports(user), id))
  if report.status is not :pending {
    fail error.conflict("that report has already been {report.status}", code: "not_pending")
  }

  report
}

type PanelCount = Int where it >= 1
pub type Remark = Text where 1 <= it.char_count() <= 1000

data NewReport is Json {
  kind: Kind,
  panel_count: PanelCount? = none,
  reported_grams: Grams? = none,
  note: Remark? = none,
}

// A clerk may file one too, for a workshop that reports on paper.
fn file_report(user: User, edit tx: Tx, id: Int, new: NewReport) -> Created<Report> {
  job = jobs.find_open(edit tx, user, id)
  error.check(new.kind is not :dispatch, "a report is of something that comes back")
  error.check(
    (new.kind is :panels) == (new.panel_count is not none),
    "a report of panels needs a panel_count, and no other may have one",
  )
  if count_pending(edit tx, user, job) >= max_pending_per_job {
    fail error.conflict("too many of this job's reports are waiting", code: "too_many_pending")
  }

  Created(row.required(tx.execute_one<Report>("""
    insert into {access.reports_to_file(user)}
      (job_id, kind, panel_count, reported_grams, note, reported_on, reported_by, status)
    values
      ({job.id}, {new.kind}, {new.panel_count}, {new.reported_grams}, {new.note},
       {calendar.today()}, {user.account_id}, 'pending')
    returning *
    """)))
}

data Rejection is Json { reason: Remark }

fn reject_report(clerk: Clerk, edit tx: Tx, id: Int, rejection: Rejection) -> Report {
  report = find_pending(edit tx, clerk.user, id)
  rejected = Report { ..report, status: :rejected, rejection_reason: rejection.reason }
  tx.save(access.reports_to_decide(clerk), report, rejected)
  rejected
}

// A report whose weighing was voided stays pending, since its yarn has reached the mill.
pub fn reject_never_weighed(edit tx: Tx, manager: Manager, job: Job, reason: Remark) {
  tx.execute("""
    update {access.reports_to_decide(manager.clerk)}
    set status = 'rejected', rejection_reason = {reason}
    where job_id = {job.id} and status = 'pending' and id not in (
      select weighing.report_id from {access.visible_weighings(manager.clerk.user)}
      where weighing.job_id = {job.id} and weighing.report_id is not null
        and weighing.voided_on is not null)
    """)
}
