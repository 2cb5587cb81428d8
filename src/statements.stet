// Each workshop's monthly statement.
import error
import format { Flat }
import json { Json }
import time { YearMonth }
import server/db { Tx }
import server/http
import server/verbs { Verbs }
import ./access { User }
import ./calendar
import ./jobs { Job }
import ./monthly { Figures }
import ./period { Period }
import ./workshops { Workshop }

pub fn add_routes(edit router: http.Router<Text>) {
  router.query("GET /workshops/:id/statements/:month", show_statement)
}

data Statement is Json {
  workshop: Workshop,
  month: YearMonth,
  is_final: Bool,
  figures: Flat<Figures>,
}

fn show_statement(user: User, edit tx: Tx, id: Int, month: YearMonth) -> Statement {
  workshop = error.found(tx.find<Workshop>(access.visible_workshops(user), id))
  if month.first_day() > calendar.today() { fail error.not_found("that month hasn't begun") }
  next_month = month.plus_months(1) else panic("a month that has begun isn't the last there is")
  days = Period { start: month.first_day(), end: next_month.first_day() }

  unsettled = unsettled_jobs(edit tx, user, workshop, days)
  figures =
    Figures.of(workshop.id.value, unsettled, jobs.load_bookings(edit tx, user, unsettled), days)
  Statement { workshop, month, is_final: calendar.is_over(month), figures: Flat(figures) }
}

// Leaves out jobs that were closed for the whole period, so that old years aren't read again.
fn unsettled_jobs(edit tx: Tx, user: User, workshop: Workshop, days: Period) -> List<Job> {
  tx.all<Job>("""
    select * from {access.visible_jobs(user)}
    where workshop_id = {workshop.id} and not exists (
      select 1 from {access.visible_closings(user)}
      where closing.job_id = job.id and closing.booked_on < {days.start}
        and (closing.reopened_on is null or closing.reopened_on >= {days.end}))
    order by id
    """)
}
