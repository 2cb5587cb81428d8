// What a workshop's statement says, given the rows. statements.stet loads those.
import format { Flat }
import json { Json }
import ./book { Book }
import ./bookings { Bookings }
import ./jobs { Job }
import ./period { Activity, Flow, Period }
import ./settlement { Money }

pub data Line is Json { job: Flat<Job>, activity: Flat<Activity> }

pub data Figures { dry_grams: Flow, amount_due: Money, jobs: List<Line> }
pub Figures is Json

fn Line.of(job: Job, booked: Book, days: Period) -> Line {
  Line { job: Flat(job), activity: Flat(Activity.of(booked, days)) }
}

// Returns a line for each of these jobs, even if nothing happened on it.
fn all_lines(own: [Job], rows: Bookings, days: Period) -> List<Line> {
  claim result.size == own.size and every at, line in result {
    line.job.value == own[at]
      and line.activity.value == Activity.of(rows.book_of(own[at].id.value), days)
  }

  books = rows.by_job()
  nothing_booked = Book {}
  own.map(job => Line.of(job, books.get(job.id.value) else nothing_booked, days))
}

spec fn Line.cents_due(self) -> Int {
  @activity.value.charged.units - @activity.value.credited.units
}

spec fn cents_due(booked: Book, days: Period) -> Int {
  period.cents_charged(booked, days) - period.cents_credited(booked, days)
}

fn Figures.adding_up(lines: [Line]) -> Figures {
  claim result.jobs == lines.filter(line => not line.activity.value.is_empty())
  claim result.dry_grams.is_total_of(lines.map(line => line.activity.value.dry_grams))
  claim result.amount_due.units == lines.sum(line => line.cents_due())

  Figures {
    dry_grams: Flow.total(lines.map(line => line.activity.value.dry_grams)),
    amount_due: lines.sum(line => line.activity.value.charged - line.activity.value.credited),
    jobs: lines.filter(line => not line.activity.value.is_empty()),
  }
}

pub fn Figures.of(workshop_id: Int, all_jobs: [Job], rows: Bookings, days: Period) -> Figures {
  // A workshop owes the charges of its own jobs' closings less their credits, and nothing else.
  spec own = all_jobs.filter(job => job.workshop_id == workshop_id)
  claim result.amount_due.units == own.sum(job => cents_due(rows.book_of(job.id.value), days))

  spec lines = all_lines(own, rows, days)
  claim result.jobs == lines.filter(line => not line.activity.value.is_empty())
  claim result.dry_grams.is_total_of(lines.map(line => line.activity.value.dry_grams))

  made = all_lines(all_jobs.filter(job => job.workshop_id == workshop_id), rows, days)
  prove made.map(line => line.cents_due())
    == own.map(job => cents_due(rows.book_of(job.id.value), days))
  Figures.adding_up(made)
}
