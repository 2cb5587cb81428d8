// A hand-over is one reading that's booked twice: as a return on one job, and as a dispatch on the
// next. Those halves are ordinary weighings, and only the mill's own people see what ties them.
import format { Flat }
import json { Json }
import sql { Row }
import server/db { Tx }
import server/row
import ./access { Clerk, User }
import ./book { Entry, EntryView }

data HandOver is Row { return_id: Int, dispatch_id: Int, from_job_id: Int, to_job_id: Int }

pub data Half is Json { job_id: Int, weighing_id: Int }

// A weighing, with its other half if it has one and the caller may see that.
pub data LinkedEntry { entry: Flat<EntryView>, hand_over: Half? }
pub LinkedEntry is Json

pub fn LinkedEntry.of(entry: Entry, other_half: Entry?) -> LinkedEntry {
  LinkedEntry {
    entry: Flat(entry.view()),
    hand_over: other_half.map(other => Half { job_id: other.job_id, weighing_id: other.id }),
  }
}

pub fn record(edit tx: Tx, clerk: Clerk, returned: Entry, dispatched: Entry) {
  tx.insert(access.hand_overs(clerk), HandOver {
    return_id: returned.id,
    dispatch_id: dispatched.id,
    from_job_id: returned.job_id,
    to_job_id: dispatched.job_id,
  })
}

pub fn find_other_half(edit tx: Tx, clerk: Clerk, entry: Entry) -> Entry? {
  found = try tx.one<HandOver>(
    "select * from {access.hand_overs(clerk)} where {entry.id} in (return_id, dispatch_id)"
  )

  id = if found.return_id == entry.id { found.dispatch_id } else { found.return_id }
  row.required(tx.find<Entry>(access.visible_weighings(clerk.user), id))
}

// Maps the id of each half of this job's hand-overs to its other half, even if they're voided.
fn other_halves(edit tx: Tx, clerk: Clerk, job_id: Int) -> Map<Int, Half> {
  found = tx.all<HandOver>("""
    select * from {access.hand_overs(clerk)}
    where from_job_id = {job_id} or to_job_id = {job_id}
    """)

  var halves = Map<Int, Half>()
  for one in found {
    halves[one.return_id] = Half { job_id: one.to_job_id, weighing_id: one.dispatch_id }
    halves[one.dispatch_id] = Half { job_id: one.from_job_id, weighing_id: one.return_id }
  }

  halves
}

// Returns a job's entries as this user may see them.
pub fn link_entries(edit tx: Tx, user: User, job_id: Int, entries: [Entry]) -> List<LinkedEntry> {
  halves = user.as_clerk().map(clerk => other_halves(edit tx, clerk, job_id)) else Map()
  entries.map(entry => LinkedEntry { entry: Flat(entry.view()), hand_over: halves.get(entry.id) })
}
