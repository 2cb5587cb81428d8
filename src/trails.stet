// A job's trail is that job, and every job that's joined to it by hand-overs that aren't voided.
import server/db { Tx }
import server/http
import server/verbs { Verbs }
import ./access { Clerk }
import ./book { Closing }
import ./jobs { Job }
import ./trail_figures { Leg, RunningTotals, Trail, TrailEntry }

pub fn add_routes(edit router: http.Router<access.Bearer>) {
  router.with(jobs.long_read, group => group.query("GET /jobs/:id/trail", show_trail))
}

// All of a long trail's weighings may not fit in a request's memory at once, and nor may one job's.
const jobs_per_load = 20
const weighings_per_load = 100_000

fn show_trail(clerk: Clerk, edit tx: Tx, id: Int) -> Trail {
  start = jobs.find(edit tx, clerk.user, id)
  keep_to_indexes(edit tx)
  joined = joined_jobs(edit tx, clerk, start)
  var legs = List<Leg>()
  for batch in joined.chunks(jobs_per_load) { legs.append(load_legs(edit tx, clerk, batch)) }
  Trail.of(legs)
}

// A trail looks something up for each job and each weighing. If a few jobs have most of the rows,
// or its statistics are stale, Postgres would read a whole table each time. It would also spend
// longer compiling the statements than running them. This lasts until the transaction ends.
fn keep_to_indexes(edit tx: Tx) {
  _ = tx.one<Text>(
    "select set_config('enable_seqscan', 'off', true) || set_config('jit', 'off', true)"
  )
}

// Yarn may go back to a job that it came from. The search still ends, since `union` drops repeats.
fn joined_jobs(edit tx: Tx, clerk: Clerk, start: Job) -> List<Job> {
  tx.all<Job>("""
    with recursive joined (id) as (
      select {start.id}::bigint
      union
      select other_id from joined, lateral (
        select distinct case when from_job_id = joined.id then to_job_id else from_job_id end
        from {access.hand_overs(clerk)}
        where joined.id in (from_job_id, to_job_id) and (
          select voided_on is null from {access.all_weighings(clerk)}
          where weighing.id = hand_over.return_id)) neighbor (other_id))
    select * from {jobs.current(clerk.user)}
    where id in (select joined.id from joined) order by id
    """)
}

fn load_legs(edit tx: Tx, clerk: Clerk, batch: [Job]) -> List<Leg> {
  ids = batch.map(job => job.id.value)
  totals = total_entries(edit tx, clerk, ids)
  closings =
    tx.all<Closing>("select * from {access.visible_closings(clerk.user)} where job_id = any({ids})")
  nothing_booked = RunningTotals()
  batch.map(
    job => Leg.of(
      job,
      totals.get(job.id.value) else nothing_booked,
      closings.filter(closing => closing.job_id == job.id.value),
    )
  )
}

// A job with no entries has no totals.
//
// `is_half` looks each weighing up by one index, which its kind picks, and the lookup is null if it
// finds nothing. `exists` would be plainer, but Postgres may answer that by reading all of the
// mill's hand-overs, again for each load.
fn total_entries(edit tx: Tx, clerk: Clerk, job_ids: [Int]) -> Map<Int, RunningTotals> {
  ties = access.hand_overs(clerk)
  all = access.all_weighings(clerk).where("job_id = any({job_ids})")
  var totals = Map<Int, RunningTotals>(), unread = copy all
  loop {
    loaded = tx.all<TrailEntry>("""
      select *, case kind
          when 'dispatch' then (select true from {ties} where dispatch_id = oldest.id)
          else (select true from {ties} where return_id = oldest.id)
        end is not null as is_half
      from (select * from {unread} order by job_id, weighed_on, id limit {weighings_per_load}) oldest
      order by job_id, weighed_on, id
      """)

    for one in loaded {
      totals.get_or_insert(one.entry.job_id, RunningTotals()).add(one)
    }

    if loaded.size < weighings_per_load { return totals }
    last = loaded[loaded.size - 1].entry
    unread = all.where("(job_id, weighed_on, id) > ({last.job_id}, {last.weighed_on}, {last.id})")
  }
}
