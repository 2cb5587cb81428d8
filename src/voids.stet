// A wrong weighing is voided. It's marked with the day when that's done, so the record of earlier
// days stays as it was.
import error
import json { Json }
import time { Date }
import server/db { Tx }
import server/http
import server/verbs { Verbs }
import ./access { Clerk }
import ./book { Entry }
import ./dating
import ./hand_overs { LinkedEntry }
import ./jobs { Job }
import ./surplus

pub fn add_routes(edit router: http.Router<access.Bearer>) {
  router.change("POST /weighings/:id/void", void_weighing)
}

data Confirmation is Json { accept_surplus: Bool? = none }

// A void needs no body, but reading an empty one as a Confirmation gets 400. So the route takes its
// body twice: as bytes, to see whether there is one, and as a record that's only read if there is.
fn accepts_surplus(body: http.Body, confirmation: http.Later<Confirmation>) -> Bool {
  not body.bytes.is_empty() and confirmation.read().accept_surplus == true
}

// Voiding either half of a hand-over voids both.
fn void_weighing(
  clerk: Clerk,
  edit tx: Tx,
  id: Int,
  body: http.Body,
  confirmation: http.Later<Confirmation>,
) -> LinkedEntry {
  is_confirmed = accepts_surplus(body, confirmation)
  entry = error.found(tx.find<Entry>(access.visible_weighings(clerk.user), id))
  job = jobs.find_open(edit tx, clerk.user, entry.job_id)
  other_half = hand_overs.find_other_half(edit tx, clerk, entry)
  other_job = other_half.map(other => jobs.find_open(edit tx, clerk.user, other.job_id))
  if entry.voided_on is not none {
    fail error.conflict("that weighing has already been voided", code: "already_voided")
  }

  day = dating.booking_day(edit tx, clerk, :void, job, other_job)
  voided = void_entry(edit tx, clerk, entry, day)
  other_voided = other_half.map(other => void_entry(edit tx, clerk, other, day))

  // Only voiding a dispatch can add to a surplus. If this is a hand-over's return, the dispatch
  // that was voided with it is on the other job.
  job_of_dispatch: Job? = if entry.is_dispatch() { job } else { other_job }
  if not is_confirmed and job_of_dispatch is some(at_risk) {
    surplus.refuse_beyond_rounding(edit tx, clerk, at_risk, extra => {
      "that would leave job {at_risk.id.value} with a surplus of {extra} dry grams"
    })
  }

  LinkedEntry.of(voided, other_voided)
}

fn void_entry(edit tx: Tx, clerk: Clerk, entry: Entry, day: Date) -> Entry {
  voided = Entry { ..entry, voided_on: day, voided_by: clerk.user.account_id }
  tx.save(access.weighings_to_book(clerk), entry, voided)

  // Its report waits again, so the job can't close until that's weighed anew or rejected.
  if entry.report_id is some(report_id) {
    tx.must_change(
      "update {access.reports_to_decide(clerk)} set status = 'pending' where id = {report_id}"
    )
  }

  voided
}
