// A job's page has all that's booked on it, and what closing it would charge.
import format { Flat }
import json { Json }
import server/db { Tx }
import server/http
import server/verbs { Verbs }
import ./access { User }
import ./balance { Balance }
import ./book { Closing, DispatchView }
import ./bookings
import ./corrections { CorrectionView }
import ./hand_overs { LinkedEntry }
import ./jobs { Job, Status }
import ./settlement { Settlement }

pub fn add_routes(edit router: http.Router<access.Bearer>) {
  router.with(jobs.long_read, group => group.query("GET /jobs/:id", show_job))
}

data JobDetail is Json {
  job: Flat<Job>,
  status: Status,
  balance: Balance,
  if_closed_now: Settlement?,
  dispatches: List<DispatchView>,
  weighings: List<LinkedEntry>,
  closings: List<Closing>,
  corrections: List<CorrectionView>,
}

fn show_job(user: User, edit tx: Tx, id: Int) -> JobDetail {
  job = jobs.find(edit tx, user, id)
  booked = bookings.load_book(edit tx, user, job)
  JobDetail {
    job: Flat(job),
    status: Status.of(booked),
    balance: booked.balance(),
    if_closed_now: if booked.is_closed() { none } else { booked.settle(job.terms) },
    dispatches: booked.dispatches(),
    weighings: hand_overs.link_entries(edit tx, user, id, booked.entries),
    closings: booked.closings,
    corrections: corrections.load(edit tx, user, job),
  }
}
