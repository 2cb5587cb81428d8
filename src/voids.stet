// A wrong weighing is voided. It's marked with the day when that's done, so the record of earlier
// days stays as it was.
import error
import json { Json }
import time { Date }
import server/db { Tx }
import server/http
import server/verbs { Verbs }
import ./access { Clerk }
import ./book { Entry }
import ./bookings
import ./dating
import ./hand_overs { LinkedEntry }
import ./jobs { Job }

pub fn add_routes(edit router: http.Router<access.Bearer>) {
  router.change("POST /weighings/:id/void", void_weighing)
}

data Confirmation is Json { accept_surplus: Bool? = none }

// Voiding either half of a hand-over voids both.
fn void_weighing(
  clerk: Clerk,
  edit tx: Tx,
  id: Int,
  body: http.Body,
  confirmation: http.Later<Confirmation>,
) -> LinkedEntry {
  is_confirmed = not body.bytes.is_empty() and confirmation.read().accept_surplus == true
  entry = error.found(tx.find<Entry>(access.visible_weighings(clerk.user), id))
  job = jobs.find_open(edit tx, clerk.user, entry.job_id)
  other_half = hand_overs.find_other_half(edit tx, clerk, entry)
  other_job = other_half.map(other => jobs.find_open(edit tx, clerk.user, other.job_id))
  if entry.voided_on is not none {
    fail error.conflict("that weighing has already been voided", code: "already_voided")
  }

  day = dating.booking_day(edit tx, clerk, :void, job, other_job)
  voided = void_entry(edit tx, clerk, entry, day)
  other_voided = other_half.map(other => void_entry(edit tx, clerk, other, day))
  sent_to: Job? = if entry.is_dispatch() { job } else { other_job }
  if not is_confirmed and sent_to is some(holder) { refuse_surplus(edit tx, clerk, holder) }
  LinkedEntry.of(voided, other_voided)
}

// If the job now has a surplus, the wrong dispatch was probably voided, and that would hide a real
// loss. A refusal undoes the void.
fn refuse_surplus(edit tx: Tx, clerk: Clerk, job: Job) {
  left = bookings.load_book(edit tx, clerk.user, job)
  if not left.is_within_rounding() {
    fail error.conflict(
      "that would leave job {job.id.value} with a surplus of {left.balance().surplus} dry grams",
      code: "more_than_held",
    )
  }
}

fn void_entry(edit tx: Tx, clerk: Clerk, entry: Entry, day: Date) -> Entry {
  voided = Entry { ..entry, voided_on: day, voided_by: clerk.user.account_id }
  tx.save(access.weighings_to_book(clerk), entry, voided)

  // Its report waits again, so the job can't close until that's weighed anew or rejected.
  if entry.report_id is some(report_id) {
    tx.must_change(
      "update {access.reports_to_decide(clerk)} set status = 'pending' where id = {report_id}"
    )
  }

  voided
}
