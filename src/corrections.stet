// A manager corrects a job's yarn or price. Each correction is a dated row with both values, and
// the job's own row stays as it opened, so a finished month keeps the values that it ended with.
import error
import json { Json }
import sql { Row }
import time { Date }
import server/db { Tx }
import server/http
import server/verbs { Verbs }
import ./access { Manager, User }
import ./dating
import ./inputs { Name }
import ./jobs { Job }
import ./settlement { Price }

pub fn add_routes(edit router: http.Router<access.Bearer>) {
  router.change("POST /jobs/:id/correct", correct_job)
}

data Correction is Json { yarn: Name? = none, price_per_dry_kg: Price? = none }

fn correct_job(manager: Manager, edit tx: Tx, id: Int, new: Correction) -> Job {
  error.check(
    new.yarn is not none or new.price_per_dry_kg is not none,
    "a correction needs yarn, price_per_dry_kg or both",
  )

  clerk = manager.clerk
  job = jobs.find_open(edit tx, clerk.user, id)
  day = dating.booking_day(edit tx, clerk, :correction, job)
  tx.execute("""
    insert into {access.corrections_to_book(manager)}
      (job_id, yarn, price_per_dry_kg, booked_on, booked_by)
    values
      ({job.id}, {new.yarn else job.yarn}, {new.price_per_dry_kg else job.terms.price_per_dry_kg},
       {day}, {clerk.user.account_id})
    """)

  jobs.find(edit tx, clerk.user, id)
}

// Each job that the user may see, with the values of the latest of its `corrections`, if it has
// any.
pub fn applied_to_jobs(user: User, corrections: sql.Rows<access.Corrections>) -> sql.Rows<Job> {
  """
    select job.id, job.workshop_id, job.process, job.allowance_percent,
      coalesce(latest.yarn, job.yarn) as yarn,
      coalesce(latest.price_per_dry_kg, job.price_per_dry_kg) as price_per_dry_kg
    from {access.visible_jobs(user)} left join lateral (
      select * from {corrections} where correction.job_id = job.id
      order by booked_on desc, id desc limit 1) latest on true
    """
}

pub data CorrectionView {
  booked_on: Date,
  booked_by: Int,
  old_yarn: Text,
  old_price_per_dry_kg: Price,
  yarn: Text,
  price_per_dry_kg: Price,
}

pub CorrectionView is Json
CorrectionView is Row

// Oldest first. A correction's row has only its new values, so the old ones are those of the one
// before it, or else those that the job opened with.
pub fn load(edit tx: Tx, user: User, job: Job) -> List<CorrectionView> {
  tx.all<CorrectionView>("""
    select booked_on, booked_by, correction.yarn, correction.price_per_dry_kg,
      coalesce(lag(correction.yarn) over in_order, job.yarn) as old_yarn,
      coalesce(lag(correction.price_per_dry_kg) over in_order, job.price_per_dry_kg)
        as old_price_per_dry_kg
    from {access.visible_corrections(user)} join {access.visible_jobs(user)} on job.id = job_id
    where job_id = {job.id}
    window in_order as (order by booked_on, correction.id)
    order by booked_on, correction.id
    """)
}
