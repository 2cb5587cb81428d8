// Each workshop's monthly statement.
import error
import format { Flat }
import json { Json }
import time { YearMonth }
import server/db { Tx }
import server/http
import server/verbs { Verbs }
import ./access { User }
import ./bookings
import ./calendar
import ./dating
import ./jobs { Job }
import ./period { Period }
import ./statement_figures { Figures }
import ./workshops { Workshop }

pub fn add_routes(edit router: http.Router<access.Bearer>) {
  // It's safe to repeat, and only writes the first time that a finished month is asked for.
  router.write("GET /workshops/:id/statements/:month", show_statement)
}

data Statement is Json {
  workshop: Workshop,
  month: YearMonth,
  is_final: Bool,
  figures: Flat<Figures>,
}

// The rows are read after the statement is made final, so that they include every booking which was
// under way at the time.
fn show_statement(user: User, id: Int, month: YearMonth) -> Statement {
  is_final = db.transaction(tx => make_final_if_over(edit tx, user, id, month))
  db.snapshot(tx => load_statement(edit tx, user, id, month, is_final))
}

// Returns whether it's final. It's only called that once that's saved, since the clock could be set
// back afterward.
fn make_final_if_over(edit tx: Tx, user: User, id: Int, month: YearMonth) -> Bool {
  final_through = workshops.final_through(edit tx, user, id)
  if month.first_day() > dating.day_to_book(calendar.today(), final_through, []) {
    fail error.not_found("that month hasn't begun")
  }

  was_final = final_through is some(day) and month.last_day() <= day
  becomes_final = not was_final and calendar.is_over(month)
  if becomes_final { workshops.make_final(edit tx, user, id, month.last_day()) }
  was_final or becomes_final
}

fn load_statement(edit tx: Tx, user: User, id: Int, month: YearMonth, is_final: Bool) -> Statement {
  workshop = error.found(tx.find<Workshop>(access.visible_workshops(user), id))
  next_month = month.plus_months(1) else panic("a month that has begun isn't the last there is")
  days = Period { start: month.first_day(), end: next_month.first_day() }

  unsettled = unsettled_jobs(edit tx, user, workshop, days)
  rows = bookings.load(edit tx, user, unsettled, until: days.end)
  Statement { workshop, month, is_final, figures: Flat(Figures.of(id, unsettled, rows, days)) }
}

// Leaves out jobs that were closed for the whole period, and those that had nothing booked by its
// end, so that neither old years nor later ones are read. A later correction doesn't show, or it
// would change a final statement.
//
// Without `materialized`, Postgres looks up each job's first day before it drops those that were
// closed, which is ten times as slow at a workshop with 100,000 of them.
//
// The first weighing is found by `limit 1`, which stops at the first row of an index. `min` would
// read all of the job's weighings, even later ones, since `visible_weighings` is a join. Closings
// are few, and have no index by day, so for them `min` is as good.
fn unsettled_jobs(edit tx: Tx, user: User, workshop: Workshop, days: Period) -> List<Job> {
  tx.all<Job>("""
    with unsettled as materialized (
      select * from {jobs.before(user, days.end)}
      where workshop_id = {workshop.id} and not exists (
        select 1 from {access.visible_closings(user)}
        where closing.job_id = job.id and closing.booked_on < {days.start}
          and (closing.reopened_on is null or closing.reopened_on >= {days.end})))
    select * from unsettled where {days.end} > least(
      (select booked_on from {access.visible_weighings(user)}
       where job_id = unsettled.id order by booked_on limit 1),
      (select min(booked_on) from {access.visible_closings(user)} where job_id = unsettled.id))
    order by id
    """)
}
