// Closing a job turns what's still held into a loss. It's the only thing that charges a workshop.
import error
import server/db { Tx }
import server/http
import server/row
import server/verbs { Verbs }
import ./access { Clerk }
import ./book { Closing }
import ./jobs
import ./reports

pub fn add_routes(edit router: http.Router<access.Bearer>) {
  router.change("POST /jobs/:id/close", close_job)
}

fn close_job(clerk: Clerk, edit tx: Tx, id: Int) -> Closing {
  job = jobs.find_open(edit tx, clerk.user, id)

  // The workshop would be charged for yarn that's waiting at the scales.
  if reports.count_pending(edit tx, clerk.user, job) > 0 {
    fail error.conflict("weigh or reject this job's reports first", code: "reports_pending")
  }

  booked = jobs.load_book(edit tx, clerk.user, job)
  settled = booked.settle(job.terms)
  day = jobs.booking_day(edit tx, clerk, job, follows: booked.last_entry_day())
  row.required(tx.execute_one<Closing>("""
    insert into {access.closings_to_book(clerk)}
      (job_id, lost_grams, allowed_grams, excess_grams, charge, booked_on, booked_by)
    values
      ({job.id}, {settled.lost_grams}, {settled.allowed_grams}, {settled.excess_grams},
       {settled.charge}, {day}, {clerk.user.account_id})
    returning *
    """))
}
