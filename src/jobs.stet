// A job is one process, done on one yarn by one workshop.
import error
import format { Flat }
import json { Json }
import sql { Row }
import time { Date }
import server/db { Page, Tx }
import server/http { Created }
import server/row
import server/row_ids { Id }
import server/verbs { Verbs }
import ./access { Clerk, Jobs, User }
import ./balance { Balance }
import ./book { Book, Closing, DispatchView, Entry }
import ./bookings { Bookings }
import ./calendar
import ./hand_overs { LinkedEntry }
import ./inputs { Name, Paging }
import ./processes { Process }
import ./settlement { Price, Settlement, Terms }
import ./workshops { Workshop }

pub fn add_routes(edit router: http.Router<access.Bearer>) {
  router.query("GET /jobs", list_jobs)
  router.change("POST /jobs", open_job)
  router.with(long_read, group => group.query("GET /jobs/:id", show_job))
}

// A job with 100,000 hand-overs takes more than the usual 250 ms at a stretch.
pub const long_read = http.Options { cpu: 1s }

pub data Job { id: Id<Jobs>, workshop_id: Int, process: Process, yarn: Text, terms: Terms }
pub Job is Json
pub Job is Row

// The jobs that the user may see, with the yarn and the price that they have now.
pub fn current(user: User) -> sql.Rows<Job> { corrected_by(user, access.visible_corrections(user)) }

// The same jobs, as they were when `day` began.
pub fn before(user: User, day: Date) -> sql.Rows<Job> {
  corrected_by(user, access.visible_corrections(user).where("booked_on < {day}"))
}

fn corrected_by(user: User, corrections: sql.Rows<access.Corrections>) -> sql.Rows<Job> {
  """
    select job.id, job.workshop_id, job.process, job.allowance_percent,
      coalesce(latest.yarn, job.yarn) as yarn,
      coalesce(latest.price_per_dry_kg, job.price_per_dry_kg) as price_per_dry_kg
    from {access.visible_jobs(user)} left join lateral (
      select * from {corrections} where correction.job_id = job.id
      order by booked_on desc, id desc limit 1) latest on true
    """
}

// Another workshop's job gets 404, as if it didn't exist.
pub fn find(edit tx: Tx, user: User, id: Int) -> Job {
  error.found(tx.find<Job>(current(user), id))
}

pub fn find_open(edit tx: Tx, user: User, id: Int) -> Job {
  job = find(edit tx, user, id)
  if tx.one<Int>("select id from {closings_in_force(user)} where job_id = {id}") is not none {
    fail error.conflict("that job is closed", code: "job_closed")
  }

  job
}

data DateLimits is Row {
  final_through: Date?,
  last_closed_or_reopened: Date?,
  last_weighed_or_voided: Date?,
}

// Returns the date for something that's booked on the job now. Statements and the order of
// dispatches need a job's dates never to go back. A weighing that was voided on its own day affects
// neither, so it holds nothing back, unless the caller gives its date in `follows`. Nor does a
// correction.
pub fn booking_day(edit tx: Tx, clerk: Clerk, job: Job, follows: [Date?] = []) -> Date {
  limits = row.required(tx.one<DateLimits>("""
    select final_through, (
        select max(greatest(booked_on, reopened_on)) from {access.visible_closings(clerk.user)}
        where job_id = {job.id}
      ) as last_closed_or_reopened, (
        select max(greatest(booked_on, voided_on)) from {access.visible_weighings(clerk.user)}
        where job_id = {job.id} and voided_on is distinct from booked_on
      ) as last_weighed_or_voided
    from {access.visible_workshops(clerk.user)} where id = {job.workshop_id}
    """))

  var earlier: List<Date?> = [limits.last_closed_or_reopened, limits.last_weighed_or_voided]
  earlier.extend(follows)
  calendar.day_to_book(calendar.today(), limits.final_through, earlier)
}

// A correction that was dated before this day wouldn't be the latest, and a closing would be on a
// statement that shows another price than it charged.
pub fn last_correction_day(edit tx: Tx, user: User, job: Job) -> Date? {
  tx.one<Date>("""
    select booked_on from {access.visible_corrections(user)} where job_id = {job.id}
    order by booked_on desc limit 1
    """)
}

// The halves of a hand-over are booked on one day, which has to suit the `other` job too.
pub fn shared_booking_day(edit tx: Tx, clerk: Clerk, job: Job, other: Job?) -> Date {
  day = booking_day(edit tx, clerk, job)
  if other is some(other_job) { max(day, booking_day(edit tx, clerk, other_job)) } else { day }
}

fn closings_in_force(user: User) -> sql.Rows<access.Closings> {
  access.visible_closings(user).where("reopened_on is null")
}

pub fn load_book(edit tx: Tx, user: User, job: Job) -> Book {
  var books = load_bookings(edit tx, user, [job]).by_job()
  books.swap_remove(job.id.value) else Book {}
}

// Leaves out what was booked on `until` or later.
pub fn load_bookings(edit tx: Tx, user: User, wanted: [Job], until: Date? = none) -> Bookings {
  ids = wanted.map(job => job.id.value)
  var weighings = access.visible_weighings(user), closings = access.visible_closings(user)
  if until is some(day) {
    weighings = weighings.where("booked_on < {day}")
    closings = closings.where("booked_on < {day}")
  }

  Bookings {
    entries: tx.all<Entry>("select * from {weighings} where job_id = any({ids}) order by id"),
    closings: tx.all<Closing>("select * from {closings} where job_id = any({ids}) order by id"),
  }
}

pub type Status = open | closed

pub fn Status.of(booked: Book) -> Status {
  if booked.is_closed() { :closed } else { :open }
}

data Filter is http.Query { workshop_id: Int? = none, status: Status? = none }

fn list_jobs(user: User, edit tx: Tx, filter: Filter, paging: Paging) -> Page<Job> {
  var rows = current(user)
  if filter.workshop_id is some(id) { rows = rows.where("workshop_id = {id}") }
  if filter.status is some(status) {
    rows = rows.where("""
      exists (select 1 from {closings_in_force(user)} where closing.job_id = job.id)
        = {status is :closed}
      """)
  }

  tx.page<Job>(rows, "id", paging.page())
}

data NewJob is Json { workshop_id: Int, process: Process, yarn: Name, price_per_dry_kg: Price }

// The job takes a copy of its process's allowance, so a later change can't alter what was agreed.
fn open_job(clerk: Clerk, edit tx: Tx, new: NewJob) -> Created<Job> {
  workshop = error.found(tx.find<Workshop>(access.visible_workshops(clerk.user), new.workshop_id))
  allowance = processes.allowance_for(edit tx, new.process) else fail error.conflict(
    "a manager has to set the allowance for {new.process} first",
    code: "no_allowance",
  )

  Created(row.required(tx.execute_one<Job>("""
    insert into {access.jobs_to_open(clerk)} (workshop_id, process, yarn, allowance_percent, price_per_dry_kg)
    values ({workshop.id}, {new.process}, {new.yarn}, {allowance}, {new.price_per_dry_kg})
    returning *
    """)))
}

data CorrectionView {
  booked_on: Date,
  booked_by: Int,
  old_yarn: Text,
  old_price_per_dry_kg: Price,
  yarn: Text,
  price_per_dry_kg: Price,
}

CorrectionView is Json
CorrectionView is Row

// Oldest first. A correction's row has only its new values, so the old ones are those of the one
// before it, or else those that the job opened with.
fn load_corrections(edit tx: Tx, user: User, job: Job) -> List<CorrectionView> {
  tx.all<CorrectionView>("""
    select booked_on, booked_by, correction.yarn, correction.price_per_dry_kg,
      coalesce(lag(correction.yarn) over in_order, job.yarn) as old_yarn,
      coalesce(lag(correction.price_per_dry_kg) over in_order, job.price_per_dry_kg)
        as old_price_per_dry_kg
    from {access.visible_corrections(user)} join {access.visible_jobs(user)} on job.id = job_id
    where job_id = {job.id}
    window in_order as (order by booked_on, correction.id)
    order by booked_on, correction.id
    """)
}

data JobDetail is Json {
  job: Flat<Job>,
  status: Status,
  balance: Balance,
  if_closed_now: Settlement?,
  dispatches: List<DispatchView>,
  weighings: List<LinkedEntry>,
  closings: List<Closing>,
  corrections: List<CorrectionView>,
}

fn show_job(user: User, edit tx: Tx, id: Int) -> JobDetail {
  job = find(edit tx, user, id)
  booked = load_book(edit tx, user, job)
  JobDetail {
    job: Flat(job),
    status: Status.of(booked),
    balance: booked.balance(),
    if_closed_now: if booked.is_closed() { none } else { booked.settle(job.terms) },
    dispatches: booked.dispatches(),
    weighings: hand_overs.link_entries(edit tx, user, id, booked.entries),
    closings: booked.closings,
    corrections: load_corrections(edit tx, user, job),
  }
}
