// Clerks weigh what leaves the mill and what comes back.
import error
import format { Flat }
import json { Json }
import time { Date }
import server/db { Tx }
import server/http { Created }
import server/row
import server/verbs { Verbs }
import ./access { Clerk }
import ./book { Entry, EntryView }
import ./dating
import ./hand_overs { LinkedEntry }
import ./jobs { Job }
import ./reports { Report }
import ./surplus
import ./weighing { Grams, Kind, Moisture }

pub fn add_routes(edit router: http.Router<access.Bearer>) {
  router.change("POST /jobs/:id/dispatches", weigh_dispatch)
  router.change("POST /reports/:id/weigh", weigh_return)
}

data Reading is Json {
  gross_grams: Grams,
  packaging_grams: Grams,
  moisture_percent: Moisture,
  weighed_on: Date? = none,
}

fn weigh_dispatch(clerk: Clerk, edit tx: Tx, id: Int, reading: Reading) -> Created<EntryView> {
  job = jobs.find_open(edit tx, clerk.user, id)
  day = dating.booking_day(edit tx, clerk, :weighing, job)
  Created(add_entry(edit tx, clerk, job, none, reading, day).view())
}

data ReturnReading is Json {
  reading: Flat<Reading>,
  accept_surplus: Bool = false,
  to_job_id: Int? = none,
}

fn weigh_return(clerk: Clerk, edit tx: Tx, id: Int, new: ReturnReading) -> Created<LinkedEntry> {
  report = reports.find_pending(edit tx, clerk.user, id)
  job = jobs.find_open(edit tx, clerk.user, report.job_id)
  next_job = new.to_job_id.map(next_id => find_next_job(edit tx, clerk, report, next_id))
  day = dating.booking_day(edit tx, clerk, :weighing, job, next_job)

  returned = add_entry(edit tx, clerk, job, report, new.reading.value, day)
  if not new.accept_surplus {
    surplus.refuse_beyond_rounding(edit tx, clerk, job, extra => {
      // What isn't surplus was held. Nothing was if the job had a surplus already.
      grams = returned.dry_grams()
      "that's {grams} dry grams, and only {max(grams - extra, 0)} are held"
    })
  }

  tx.save(access.reports_to_decide(clerk), report, Report { ..report, status: :weighed })

  next = next_job else return Created(LinkedEntry.of(returned, none))
  dispatched = add_entry(edit tx, clerk, next, none, new.reading.value, day)
  hand_overs.record(edit tx, clerk, returned, dispatched)
  Created(LinkedEntry.of(returned, dispatched))
}

// Returns the job that the report's yarn is to be handed to.
fn find_next_job(edit tx: Tx, clerk: Clerk, report: Report, id: Int) -> Job {
  error.check(id != report.job_id, "to_job_id can't be the report's own job")
  next = jobs.find_open(edit tx, clerk.user, id)
  if report.kind is not :processed_yarn | :leftover_yarn {
    fail error.conflict("only yarn can be handed to another job", code: "not_yarn")
  }

  next
}

// An entry with no report is a dispatch.
fn add_entry(
  edit tx: Tx,
  clerk: Clerk,
  job: Job,
  report: Report?,
  reading: Reading,
  booked_on: Date,
) -> Entry {
  kind = report?.kind else Kind.dispatch
  weighed_on = reading.weighed_on else booked_on
  error.check(weighed_on <= booked_on, "weighed_on can't be in the future")
  error.check(
    reading.packaging_grams < reading.gross_grams,
    "packaging_grams must be less than gross_grams",
  )

  row.required(tx.execute_one<Entry>("""
    insert into {access.weighings_to_book(clerk)}
      (job_id, report_id, kind, gross_grams, packaging_grams, moisture_percent,
       weighed_on, booked_on, booked_by)
    values
      ({job.id}, {report?.id}, {kind}, {reading.gross_grams}, {reading.packaging_grams},
       {reading.moisture_percent}, {weighed_on}, {booked_on}, {clerk.user.account_id})
    returning *
    """))
}
