// Loads what's booked on one job or several, and sorts it into their books.
import time { Date }
import server/db { Tx }
import ./access { User }
import ./book { Book, Closing, Entry }
import ./jobs { Job }

pub data Bookings { entries: List<Entry>, closings: List<Closing> }

pub spec fn Bookings.book_of(self, job_id: Int) -> Book {
  Book {
    entries: @entries.filter(entry => entry.job_id == job_id),
    closings: @closings.filter(closing => closing.job_id == job_id),
  }
}

// A job with nothing booked has no book.
pub fn Bookings.by_job(self) -> Map<Int, Book> {
  claim every job_id: Int { (result.get(job_id) else Book {}) == @book_of(job_id) }

  var books = Map<Int, Book>()
  for at, entry in @entries {
    invariant every job_id: Int {
      book = books.get(job_id) else Book {}
      book.entries == @entries[..at].filter(one => one.job_id == job_id)
        and book.closings.is_empty()
    }

    books.get_or_insert(entry.job_id, Book {}).entries.push(entry)
  }

  for at, closing in @closings {
    invariant every job_id: Int {
      book = books.get(job_id) else Book {}
      book.entries == @entries.filter(one => one.job_id == job_id)
        and book.closings == @closings[..at].filter(one => one.job_id == job_id)
    }

    books.get_or_insert(closing.job_id, Book {}).closings.push(closing)
  }

  books
}

pub fn load_book(edit tx: Tx, user: User, job: Job) -> Book {
  var books = load(edit tx, user, [job]).by_job()
  books.swap_remove(job.id.value) else Book {}
}

// Leaves out what was booked on `until` or later.
pub fn load(edit tx: Tx, user: User, wanted: [Job], until: Date? = none) -> Bookings {
  ids = wanted.map(job => job.id.value)
  var weighings = access.visible_weighings(user), closings = access.visible_closings(user)
  if until is some(day) {
    weighings = weighings.where("booked_on < {day}")
    closings = closings.where("booked_on < {day}")
  }

  Bookings {
    entries: tx.all<Entry>("select * from {weighings} where job_id = any({ids}) order by id"),
    closings: tx.all<Closing>("select * from {closings} where job_id = any({ids}) order by id"),
  }
}
