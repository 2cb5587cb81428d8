// Closing a job turns what's still held into a loss. It's the only thing that charges a workshop.
// Reopening it marks the closing with that day, so the record of earlier days stays as it was.
import error
import json { Json }
import server/db { Tx }
import server/http
import server/row
import server/verbs { Verbs }
import ./access { Clerk, Manager }
import ./book { Closing }
import ./bookings
import ./dating
import ./jobs
import ./reports { Remark }

pub fn add_routes(edit router: http.Router<access.Bearer>) {
  router.change("POST /jobs/:id/close", close_job)
  router.change("POST /jobs/:id/reopen", reopen_job)
}

data Rejection is Json { reject_pending: Remark }

// Returns who asks for the pending reports to be rejected, and why. A body that doesn't ask for
// that is ignored, whatever else it has.
fn read_rejection(
  clerk: Clerk,
  body: http.Body,
  rejection: http.Later<Rejection>,
) -> (Manager, Remark)? {
  doc = json.parse(body.bytes) catch _ { return none }
  if not doc.at("reject_pending").has_value() { return none }

  manager = clerk.as_manager() else fail error.forbidden("only a manager may give reject_pending")
  (manager, rejection.read().reject_pending)
}

fn close_job(
  clerk: Clerk,
  edit tx: Tx,
  id: Int,
  body: http.Body,
  rejection: http.Later<Rejection>,
) -> Closing {
  asked = read_rejection(clerk, body, rejection)
  job = jobs.find_open(edit tx, clerk.user, id)
  if asked is some((manager, reason)) {
    reports.reject_never_weighed(edit tx, manager, job, reason)
  }

  // The workshop would be charged for yarn that's waiting at the scales. A refusal also undoes the
  // rejections.
  if reports.count_pending(edit tx, clerk.user, job) > 0 {
    fail error.conflict("weigh or reject this job's reports first", code: "reports_pending")
  }

  booked = bookings.load_book(edit tx, clerk.user, job)
  settled = booked.settle(job.terms)
  day = dating.booking_day(edit tx, clerk, :closing(booked), job)
  row.required(tx.execute_one<Closing>("""
    insert into {access.closings_to_book(clerk)}
      (job_id, lost_grams, allowed_grams, excess_grams, charge, booked_on, booked_by)
    values
      ({job.id}, {settled.lost_grams}, {settled.allowed_grams}, {settled.excess_grams},
       {settled.charge}, {day}, {clerk.user.account_id})
    returning *
    """))
}

// The lost grams are held again, and the charge is credited.
fn reopen_job(manager: Manager, edit tx: Tx, id: Int) -> Closing {
  clerk = manager.clerk
  job = jobs.find(edit tx, clerk.user, id)
  day = dating.booking_day(edit tx, clerk, :reopening, job)
  reopened = tx.execute_one<Closing>("""
    update {access.closings_to_book(clerk)}
    set reopened_on = {day}, reopened_by = {clerk.user.account_id}
    where job_id = {job.id} and reopened_on is null
    returning *
    """)

  reopened else fail error.conflict("that job is open", code: "job_open")
}
