// The rows that were loaded for several jobs.
import ./book { Book, Closing, Entry }

pub data Bookings { entries: List<Entry>, closings: List<Closing> }

pub spec fn Bookings.book_of(self, job_id: Int) -> Book {
  Book {
    entries: @entries.filter(entry => entry.job_id == job_id),
    closings: @closings.filter(closing => closing.job_id == job_id),
  }
}

// A job with nothing booked has no book.
pub fn Bookings.by_job(self) -> Map<Int, Book> {
  claim every job_id: Int { (result.get(job_id) else Book {}) == @book_of(job_id) }

  var books = Map<Int, Book>()
  for at, entry in @entries {
    invariant every job_id: Int {
      book = books.get(job_id) else Book {}
      book.entries == @entries[..at].filter(one => one.job_id == job_id)
        and book.closings.is_empty()
    }

    books.get_or_insert(entry.job_id, Book {}).entries.push(entry)
  }

  for at, closing in @closings {
    invariant every job_id: Int {
      book = books.get(job_id) else Book {}
      book.entries == @entries.filter(one => one.job_id == job_id)
        and book.closings == @closings[..at].filter(one => one.job_id == job_id)
    }

    books.get_or_insert(closing.job_id, Book {}).closings.push(closing)
  }

  books
}
