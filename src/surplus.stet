// More yarn back than went out is usually a slip: a wrong reading, another job's yarn, or a void of
// the wrong dispatch. It would hide a real loss, so a clerk has to confirm it.
import error { Sentence }
import server/db { Tx }
import ./access { Clerk }
import ./bookings
import ./jobs { Job }

// Call this after the write, which a refusal undoes. `explain` is given the job's surplus.
pub fn refuse_beyond_rounding(edit tx: Tx, clerk: Clerk, job: Job, explain: fn(Size) -> Sentence) {
  booked = bookings.load_book(edit tx, clerk.user, job)
  if not booked.is_within_rounding() {
    fail error.conflict(explain(booked.balance().surplus), code: "more_than_held")
  }
}
