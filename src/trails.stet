// A job's trail is that job, and every job that's joined to it by hand-overs that aren't voided.
import server/db { Tx }
import server/http
import server/verbs { Verbs }
import ./access { Clerk }
import ./book { Book }
import ./hand_overs
import ./jobs { Job }
import ./trail { Leg, Trail }

pub fn add_routes(edit router: http.Router<access.Bearer>) {
  router.with(jobs.long_read, group => group.query("GET /jobs/:id/trail", show_trail))
}

// All of a long trail's weighings may not fit in a request's memory at once.
const jobs_per_load = 20

fn show_trail(clerk: Clerk, edit tx: Tx, id: Int) -> Trail {
  start = jobs.find(edit tx, clerk.user, id)
  joined = joined_jobs(edit tx, clerk, start)
  var legs = List<Leg>()
  for batch in joined.chunks(jobs_per_load) { legs.append(load_legs(edit tx, clerk, batch)) }
  Trail.of(legs)
}

// Yarn may go back to a job that it came from. The search still ends, since `union` drops repeats.
fn joined_jobs(edit tx: Tx, clerk: Clerk, start: Job) -> List<Job> {
  tx.all<Job>("""
    with recursive joined (id) as (
      select {start.id}::bigint
      union
      select case when from_job_id = joined.id then to_job_id else from_job_id end
      from joined join {access.hand_overs(clerk)} on joined.id in (from_job_id, to_job_id)
      where (
        select voided_on is null from {access.visible_weighings(clerk.user)}
        where weighing.id = hand_over.return_id))
    select * from {jobs.current(clerk.user)}
    where id in (select joined.id from joined) order by id
    """)
}

fn load_legs(edit tx: Tx, clerk: Clerk, batch: [Job]) -> List<Leg> {
  halves = hand_overs.other_halves(edit tx, clerk, batch.map(job => job.id.value))
  books = jobs.load_bookings(edit tx, clerk.user, batch).by_job()
  nothing_booked = Book {}
  batch.map(job => Leg.of(job, books.get(job.id.value) else nothing_booked, halves))
}
