// What a workshop's statement says, given the rows. statements.stet loads those.
import format { Flat }
import json { Json }
import ./book { Book }
import ./bookings { Bookings }
import ./jobs { Job }
import ./period { Activity, Flow, Period }
import ./settlement { Money }

pub data Line is Json { job: Flat<Job>, activity: Flat<Activity> }

pub data Figures { dry_grams: Flow, amount_due: Money, jobs: List<Line> }
pub Figures is Json

fn Line.of(job: Job, booked: Book, days: Period) -> Line {
  Line { job: Flat(job), activity: Flat(Activity.of(booked, days)) }
}

// Returns a line for each of these jobs, even if nothing happened on it.
fn all_lines(own: [Job], rows: Bookings, days: Period) -> List<Line> {
  claim result.size == own.size and every at, line in result {
    line.job.value == own[at]
      and line.activity.value == Activity.of(rows.book_of(own[at].id.value), days)
  }

  books = rows.by_job()
  nothing_booked = Book {}
  own.map(job => Line.of(job, books.get(job.id.value) else nothing_booked, days))
}

spec fn Line.cents_due(self) -> Int {
  @activity.value.charged.units - @activity.value.credited.units
}

spec fn cents_due(booked: Book, days: Period) -> Int {
  period.cents_charged(booked, days) - period.cents_credited(booked, days)
}

fn Figures.adding_up(take lines: List<Line>) -> Figures {
  Figures {
    dry_grams: Flow.total(lines.map(line => line.activity.value.dry_grams)),
    amount_due: lines.sum(line => line.activity.value.charged - line.activity.value.credited),
    jobs: lines,
  }
}

pub fn Figures.of(workshop_id: Int, all_jobs: [Job], rows: Bookings, days: Period) -> Figures {
  // A workshop owes the charges of its own jobs' closings less their credits, and nothing else.
  spec own = all_jobs.filter(job => job.workshop_id == workshop_id)
  claim result.amount_due.units == own.sum(job => cents_due(rows.book_of(job.id.value), days))

  // Each of its jobs has a line unless that's empty, and the totals are those of the lines.
  claim result.jobs == all_lines(own, rows, days).filter(line => not line.activity.value.is_empty())
  claim result.dry_grams.is_total_of(result.jobs.map(line => line.activity.value.dry_grams))
  claim result.amount_due.units == result.jobs.sum(line => line.cents_due())

  lines = all_lines(all_jobs.filter(job => job.workshop_id == workshop_id), rows, days)
  prove lines.map(line => line.cents_due())
    == own.map(job => cents_due(rows.book_of(job.id.value), days))
  prove every line in lines {
    if line.activity.value.is_empty() { line.cents_due() == 0 }
  }

  proof filter_sum(lines, line => not line.activity.value.is_empty(), line => line.cents_due())
  Figures.adding_up(lines.filter(line => not line.activity.value.is_empty()))
}

// Two sets of rows give a workshop the same statement if they agree on its own jobs, up to the end
// of the period. So it tells nothing of another workshop's rows, and no later booking changes it.
// The later rows may have `opened_since` too, which are jobs with nothing booked in time.
pub proof fn depends_only_on_own_past(
  workshop_id: Int,
  days: Period,
  earlier_jobs: [Job],
  earlier: Bookings,
  later_jobs: [Job],
  later: Bookings,
  opened_since: [Job],
) {
  spec own = earlier_jobs.filter(job => job.workshop_id == workshop_id)

  require later_jobs.filter(job => job.workshop_id == workshop_id) == own + opened_since
  require every job in own {
    earlier.book_of(job.id.value).only_changes_from(days.end, later.book_of(job.id.value))
  }

  require every job in opened_since {
    (Book {}).only_changes_from(days.end, later.book_of(job.id.value))
  }

  claim if Figures.of(workshop_id, earlier_jobs, earlier, days) returns first
      and Figures.of(workshop_id, later_jobs, later, days) returns again {
    again == first
  }

  spec later_own = later_jobs.filter(job => job.workshop_id == workshop_id)
  if all_lines(own, earlier, days) returns lines
      and all_lines(later_own, later, days) returns later_lines {
    prove every at, line in lines { later_lines[at] == line } by {
      period.activity_is_final(
        earlier.book_of(own[at].id.value),
        later.book_of(own[at].id.value),
        days,
      )

      prove later_own[at] == own[at]
      prove later_lines[at].job == line.job
      prove later_lines[at].activity.value == line.activity.value
    }

    spec added = later_lines[own.size..]
    prove every at, line in added { line.activity.value.is_empty() } by {
      book.earlier_days_are_kept(Book {}, later.book_of(opened_since[at].id.value), days.end)
    }

    prove later_lines == lines + added
    filter_join(lines, added, line => not line.activity.value.is_empty())
    prove later_lines.filter(line => not line.activity.value.is_empty())
      == lines.filter(line => not line.activity.value.is_empty())
  }
}
