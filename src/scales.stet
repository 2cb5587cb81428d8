// Clerks weigh what leaves the mill and what comes back.
import error
import format { Flat }
import json { Json }
import time { Date }
import server/db { Tx }
import server/http { Created }
import server/row
import server/verbs { Verbs }
import ./access { Clerk }
import ./book { Book, Entry, EntryView }
import ./jobs { Job }
import ./reports { Report }
import ./weighing { Grams, Kind, Moisture }

pub fn add_routes(edit router: http.Router<access.Bearer>) {
  router.change("POST /jobs/:id/dispatches", weigh_dispatch)
  router.change("POST /reports/:id/weigh", weigh_return)
}

data Reading is Json {
  gross_grams: Grams,
  packaging_grams: Grams,
  moisture_percent: Moisture,
  weighed_on: Date? = none,
}

fn weigh_dispatch(clerk: Clerk, edit tx: Tx, id: Int, reading: Reading) -> Created<EntryView> {
  job = jobs.find_open(edit tx, clerk.user, id)
  Created(add_entry(edit tx, clerk, job, none, reading).view())
}

data ReturnReading is Json { reading: Flat<Reading>, accept_surplus: Bool = false }

fn weigh_return(clerk: Clerk, edit tx: Tx, id: Int, new: ReturnReading) -> Created<EntryView> {
  report = reports.find_pending(edit tx, clerk.user, id)
  job = jobs.find_open(edit tx, clerk.user, report.job_id)
  earlier = jobs.load_book(edit tx, clerk.user, job)
  entry = add_entry(edit tx, clerk, job, report, new.reading.value)
  if not new.accept_surplus { refuse_surplus(earlier, entry) }

  tx.save(access.reports_to_decide(clerk), report, Report { ..report, status: :weighed })
  Created(entry.view())
}

// More than the workshop holds is usually a slip, or another job's yarn, and would hide a real
// loss.
fn refuse_surplus(earlier: Book, entry: Entry) {
  if not earlier.has_room_for(entry.weighing.value) {
    fail error.conflict(
      "that's {entry.dry_grams()} dry grams, and only {earlier.balance().held} are held",
      code: "more_than_held",
    )
  }
}

// An entry with no report is a dispatch.
fn add_entry(edit tx: Tx, clerk: Clerk, job: Job, report: Report?, reading: Reading) -> Entry {
  kind = report?.kind else Kind.dispatch
  today = jobs.booking_day(edit tx, clerk, job)
  weighed_on = reading.weighed_on else today
  error.check(weighed_on <= today, "weighed_on can't be in the future")
  error.check(
    reading.packaging_grams < reading.gross_grams,
    "packaging_grams must be less than gross_grams",
  )

  row.required(tx.execute_one<Entry>("""
    insert into {access.weighings_to_book(clerk)}
      (job_id, report_id, kind, gross_grams, packaging_grams, moisture_percent,
       weighed_on, booked_on, booked_by)
    values
      ({job.id}, {report?.id}, {kind}, {reading.gross_grams}, {reading.packaging_grams},
       {reading.moisture_percent}, {weighed_on}, {today}, {clerk.user.account_id})
    returning *
    """))
}
