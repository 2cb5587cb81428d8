import format { Flat }
import ./book { Entry }
import ./settlement { Settlement }
import ./weighing { Grams, Kind, Weighing }

fn on(month: Int, day: Int) -> Date { Date.of(2027, month, day) else panic("that's a date") }

fn in_month(booked: Book, month: Int) -> Activity {
  Activity.of(booked, Period { start: on(month, 1), end: on(month + 1, 1) })
}

fn weighed(id: Int, kind: Kind, gross_grams: Grams, booked_on: Date) -> Entry {
  dry = Weighing { kind, gross_grams, packaging_grams: 0, moisture_percent: 0 }
  Entry { id, job_id: 1, weighing: Flat(dry), weighed_on: on(1, 1), booked_on, booked_by: 1 }
}

test "each month begins with what the last one left" {
  booked = Book {
    entries: [weighed(1, :dispatch, 1000, on(3, 31)), weighed(2, :panels, 400, on(4, 1))],
  }

  expect in_month(booked, 2).is_empty()
  expect in_month(booked, 3).dry_grams == Flow { sent: 1000, closing_held: 1000 }
  expect in_month(booked, 4).dry_grams
    == Flow { opening_held: 1000, returned: 400, closing_held: 600 }
  expect not in_month(booked, 5).is_empty()
}

test "a void counts in the month when it's made" {
  voided = Entry { ..weighed(1, :dispatch, 1000, on(3, 5)), voided_on: on(4, 1), voided_by: 1 }
  (march, april) =
    (in_month(Book { entries: [voided] }, 3), in_month(Book { entries: [voided] }, 4))
  expect march.dry_grams.sent == 1000 and march.weighings[0].entry.value.voided_on is none
  expect april.dry_grams == Flow { opening_held: 1000, sent: -1000 } and april.weighings.size == 1
}

test "a charge is credited in the month when its job is reopened" {
  settled = Settlement { lost_grams: 100, allowed_grams: 2, excess_grams: 98, charge: 14.70 }
  closing = Closing {
    id: 1,
    job_id: 1,
    settlement: Flat(settled),
    booked_on: on(4, 30),
    booked_by: 1,
    reopened_on: on(6, 1),
    reopened_by: 1,
  }

  booked = Book { entries: [weighed(1, :dispatch, 100, on(3, 5))], closings: [closing] }
  expect in_month(booked, 3).charged == 0
  expect in_month(booked, 4).charged == 14.70 and in_month(booked, 4).credited == 0
  expect in_month(booked, 5).is_empty()
  expect in_month(booked, 6).charged == 0 and in_month(booked, 6).credited == 14.70
  expect in_month(booked, 6).dry_grams == Flow { lost: -100, closing_held: 100 }
}
