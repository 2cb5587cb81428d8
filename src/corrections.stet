// A manager corrects a job's yarn or price. Each correction is a dated row with both values, and
// the job's own row stays as it opened, so a finished month keeps the values that it ended with.
import error
import json { Json }
import server/db { Tx }
import server/http
import server/verbs { Verbs }
import ./access { Manager }
import ./inputs { Name }
import ./jobs { Job }
import ./settlement { Price }

pub fn add_routes(edit router: http.Router<access.Bearer>) {
  router.change("POST /jobs/:id/correct", correct_job)
}

data Correction is Json { yarn: Name? = none, price_per_dry_kg: Price? = none }

fn correct_job(manager: Manager, edit tx: Tx, id: Int, new: Correction) -> Job {
  error.check(
    new.yarn is not none or new.price_per_dry_kg is not none,
    "a correction needs yarn, price_per_dry_kg or both",
  )

  clerk = manager.clerk
  job = jobs.find_open(edit tx, clerk.user, id)
  corrected_on = jobs.last_correction_day(edit tx, clerk.user, job)
  day = jobs.booking_day(edit tx, clerk, job, follows: [corrected_on])
  tx.execute("""
    insert into {access.corrections_to_book(manager)}
      (job_id, yarn, price_per_dry_kg, booked_on, booked_by)
    values
      ({job.id}, {new.yarn else job.yarn}, {new.price_per_dry_kg else job.terms.price_per_dry_kg},
       {day}, {clerk.user.account_id})
    """)

  jobs.find(edit tx, clerk.user, id)
}
