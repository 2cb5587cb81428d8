// A job is one process, done on one yarn by one workshop.
import error
import json { Json }
import sql { Row }
import time { Date }
import server/db { Page, Tx }
import server/http { Created }
import server/row
import server/row_ids { Id }
import server/verbs { Verbs }
import ./access { Clerk, Jobs, User }
import ./book { Book }
import ./corrections
import ./inputs { Name, Paging }
import ./processes { Process }
import ./settlement { Price, Terms }
import ./workshops { Workshop }

pub fn add_routes(edit router: http.Router<access.Bearer>) {
  router.query("GET /jobs", list_jobs)
  router.change("POST /jobs", open_job)
}

// The page or the trail of a job with 100,000 hand-overs takes more than the usual 250 ms at a
// stretch.
pub const long_read = http.Options { cpu: 1s }

pub data Job { id: Id<Jobs>, workshop_id: Int, process: Process, yarn: Text, terms: Terms }
pub Job is Json
pub Job is Row

// The jobs that the user may see, with the yarn and the price that they have now.
pub fn current(user: User) -> sql.Rows<Job> {
  corrections.applied_to_jobs(user, access.visible_corrections(user))
}

// The same jobs, as they were when `day` began.
pub fn before(user: User, day: Date) -> sql.Rows<Job> {
  corrections.applied_to_jobs(user, access.visible_corrections(user).where("booked_on < {day}"))
}

// Another workshop's job gets 404, as if it didn't exist.
pub fn find(edit tx: Tx, user: User, id: Int) -> Job {
  error.found(tx.find<Job>(current(user), id))
}

pub fn find_open(edit tx: Tx, user: User, id: Int) -> Job {
  job = find(edit tx, user, id)
  if tx.one<Int>("select id from {closings_in_force(user)} where job_id = {id}") is not none {
    fail error.conflict("that job is closed", code: "job_closed")
  }

  job
}

fn closings_in_force(user: User) -> sql.Rows<access.Closings> {
  access.visible_closings(user).where("reopened_on is null")
}

pub type Status = open | closed

pub fn Status.of(booked: Book) -> Status {
  if booked.is_closed() { :closed } else { :open }
}

data Filter is http.Query { workshop_id: Int? = none, status: Status? = none }

fn list_jobs(user: User, edit tx: Tx, filter: Filter, paging: Paging) -> Page<Job> {
  var rows = current(user)
  if filter.workshop_id is some(id) { rows = rows.where("workshop_id = {id}") }
  if filter.status is some(status) {
    rows = rows.where("""
      exists (select 1 from {closings_in_force(user)} where closing.job_id = job.id)
        = {status is :closed}
      """)
  }

  tx.page<Job>(rows, "id", paging.page())
}

data NewJob is Json { workshop_id: Int, process: Process, yarn: Name, price_per_dry_kg: Price }

// The job takes a copy of its process's allowance, so a later change can't alter what was agreed.
fn open_job(clerk: Clerk, edit tx: Tx, new: NewJob) -> Created<Job> {
  workshop = error.found(tx.find<Workshop>(access.visible_workshops(clerk.user), new.workshop_id))
  allowance = processes.allowance_for(edit tx, new.process) else fail error.conflict(
    "a manager has to set the allowance for {new.process} first",
    code: "no_allowance",
  )

  Created(row.required(tx.execute_one<Job>("""
    insert into {access.jobs_to_open(clerk)} (workshop_id, process, yarn, allowance_percent, price_per_dry_kg)
    values ({workshop.id}, {new.process}, {new.yarn}, {allowance}, {new.price_per_dry_kg})
    returning *
    """)))
}
