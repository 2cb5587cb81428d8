// Clerks weigh what leaves the mill and what comes back.
import error
import json { Json }
import time { Date }
import server/db { Tx }
import server/http { Created }
import server/row
import server/verbs { Verbs }
import ./access { Clerk }
import ./book { Entry, EntryView }
import ./calendar
import ./jobs { Job }
import ./weighing { Grams, Kind, Moisture }

pub fn add_routes(edit router: http.Router<Text>) {
  router.change("POST /jobs/:id/dispatches", weigh_dispatch)
}

data Reading is Json {
  gross_grams: Grams,
  packaging_grams: Grams,
  moisture_percent: Moisture,
  weighed_on: Date? = none,
}

fn weigh_dispatch(clerk: Clerk, edit tx: Tx, id: Int, reading: Reading) -> Created<EntryView> {
  job = jobs.find(edit tx, clerk.user, id)
  Created(add_entry(edit tx, clerk, job, :dispatch, reading).view())
}

fn add_entry(edit tx: Tx, clerk: Clerk, job: Job, kind: Kind, reading: Reading) -> Entry {
  today = calendar.today()
  weighed_on = reading.weighed_on else today
  error.check(weighed_on <= today, "weighed_on can't be in the future")
  error.check(
    reading.packaging_grams < reading.gross_grams,
    "packaging_grams must be less than gross_grams",
  )

  row.required(tx.execute_one<Entry>("""
    insert into {access.weighings_to_book(clerk)}
      (job_id, kind, gross_grams, packaging_grams, moisture_percent,
       weighed_on, booked_on, booked_by)
    values
      ({job.id}, {kind}, {reading.gross_grams}, {reading.packaging_grams},
       {reading.moisture_percent}, {weighed_on}, {today}, {clerk.user.account_id})
    returning *
    """))
}
