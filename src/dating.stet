// Chooses the day on which something is booked. That's today, unless the clock or the time zone has
// been set back. Then it may have to be later.
import sql { Row }
import time { Date }
import server/db { Tx }
import server/row
import ./access { Clerk }
import ./book { Book }
import ./calendar
import ./jobs { Job }

// A closing comes with the book that it settles.
pub type Booking = weighing | void | reopening | correction | closing(read Book)

// The halves of a hand-over are booked or voided on one day, which has to suit `other_job` too.
pub fn booking_day(
  edit tx: Tx,
  clerk: Clerk,
  booking: Booking,
  job: Job,
  other_job: Job? = none,
) -> Date {
  day = day_on_job(edit tx, clerk, booking, job)
  if other_job is some(other) { max(day, day_on_job(edit tx, clerk, booking, other)) } else { day }
}

// This has all that holds back each kind of booking.
fn day_on_job(edit tx: Tx, clerk: Clerk, booking: Booking, job: Job) -> Date {
  // A final statement can't change. Statements and the order of dispatches also need a job's dates
  // never to go back.
  limits = load_limits(edit tx, clerk, job)
  var follows: List<Date?> = [limits.last_closed_or_reopened, limits.last_weighed_or_voided]
  match booking {
    :weighing | :void | :reopening => {}

    // With an earlier date than the last correction, it wouldn't be the one that counts.
    :correction => follows.push(last_correction_day(edit tx, clerk, job))

    // Its statement has to show the price that it charged. And a statement skips a job that was
    // closed all month, so not even a weighing that was voided on its own day may be dated later.
    :closing(booked) => {
      follows.push(last_correction_day(edit tx, clerk, job))
      follows.push(last_entry_day(booked))
    }
  }

  day_to_book(calendar.today(), limits.final_through, follows)
}

// `last_weighed_or_voided` leaves out a weighing that was voided on its own day, since that changes
// no month's grams, nor the order of dispatches.
data Limits is Row {
  final_through: Date?,
  last_closed_or_reopened: Date?,
  last_weighed_or_voided: Date?,
}

fn load_limits(edit tx: Tx, clerk: Clerk, job: Job) -> Limits {
  row.required(tx.one<Limits>("""
    select final_through, (
        select max(greatest(booked_on, reopened_on)) from {access.visible_closings(clerk.user)}
        where job_id = {job.id}
      ) as last_closed_or_reopened, (
        select max(greatest(booked_on, voided_on)) from {access.visible_weighings(clerk.user)}
        where job_id = {job.id} and voided_on is distinct from booked_on
      ) as last_weighed_or_voided
    from {access.visible_workshops(clerk.user)} where id = {job.workshop_id}
    """))
}

fn last_correction_day(edit tx: Tx, clerk: Clerk, job: Job) -> Date? {
  tx.one<Date>("""
    select booked_on from {access.visible_corrections(clerk.user)} where job_id = {job.id}
    order by booked_on desc limit 1
    """)
}

// Returns the last day when any weighing was booked or voided.
fn last_entry_day(booked: Book) -> Date? {
  claim every entry in booked.entries {
    result is some(last) and entry.booked_on <= last and (entry.voided_on else last) <= last
  }

  booked.entries.map(entry => max(entry.booked_on, entry.voided_on else entry.booked_on)).max()
}

// Returns the first day from `clock_day` on that's after `final_through`, the last day of a final
// statement, and isn't before any of the dates that it `follows`.
pub fn day_to_book(clock_day: Date, final_through: Date?, follows: [Date?]) -> Date {
  claim may_book_on(result, final_through, follows) and result >= clock_day

  // A booking is put off for no longer than it has to be.
  claim every day: Date {
    if clock_day <= day < result { not may_book_on(day, final_through, follows) }
  }

  var day = clock_day
  if final_through is some(last) and last >= day {
    day = last.plus_days(1) else panic("a month that has ended isn't the last there is")
  }

  for earlier in follows {
    if earlier is some(date) and date > day { day = date }
  }

  day
}

spec fn may_book_on(day: Date, final_through: Date?, follows: [Date?]) -> Bool {
  not (final_through is some(last) and day <= last)
    and every earlier in follows { not (earlier is some(date) and day < date) }
}
