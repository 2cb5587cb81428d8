// All that has been booked on one job. Balances are worked out from this, and never stored.
import format { Flat }
import json { Json }
import sql { Row }
import time { Date }
import ./balance { Balance }
import ./oldest_first { Dispatches }
import ./settlement { Settlement }
import ./weighing { Weighing }

// `weighed_on` is the clerk's date, which says which dispatch is oldest. `booked_on` is the day
// that the entry was made.
pub data Entry {
  id: Int,
  job_id: Int,
  report_id: Int? = none,
  weighing: Flat<Weighing>,
  weighed_on: Date,
  booked_on: Date,
  booked_by: Int,
  voided_on: Date? = none,
  voided_by: Int? = none,
}

pub Entry is Json
pub Entry is Row

pub data EntryView { entry: Flat<Entry>, dry_grams: Int }
pub EntryView is Json

pub fn Entry.dry_grams(self) -> Size { @weighing.value.dry_grams() }
fn Entry.is_dispatch(self) -> Bool { @weighing.value.kind is :dispatch }
pub fn Entry.view(self) -> EntryView { EntryView { entry: Flat(self), dry_grams: @dry_grams() } }

// A closing names no workshop, so it can only be charged to its job's.
pub data Closing {
  id: Int,
  job_id: Int,
  settlement: Flat<Settlement>,
  booked_on: Date,
  booked_by: Int,
  reopened_on: Date? = none,
  reopened_by: Int? = none,
}

pub Closing is Json
pub Closing is Row

pub data Book { entries: List<Entry> = [], closings: List<Closing> = [] }

pub fn Book.is_closed(self) -> Bool { @closings.any(closing => closing.reopened_on is none) }

// Returns the book as it stood when `day` began.
pub fn Book.before(self, day: Date) -> Book {
  Book {
    entries: @entries.filter(entry => entry.booked_on < day).map(entry => entry.before(day)),
    closings: @closings
      .filter(closing => closing.booked_on < day)
      .map(closing => closing.before(day)),
  }
}

fn Entry.before(self, day: Date) -> Entry {
  if @voided_on is some(voided) and voided < day { return self }
  Entry { ..self, voided_on: none, voided_by: none }
}

fn Closing.before(self, day: Date) -> Closing {
  if @reopened_on is some(reopened) and reopened < day { return self }
  Closing { ..self, reopened_on: none, reopened_by: none }
}

// The entries that count, oldest first.
pub fn Book.counted(self) -> List<Entry> {
  @entries.filter(entry => entry.voided_on is none).sorted_by(entry => (entry.weighed_on, entry.id))
}

pub fn Book.weighings(self) -> List<Weighing> { @counted().map(entry => entry.weighing.value) }

pub fn Book.balance(self) -> Balance {
  // Nothing is lost until the job closes, and nothing is held afterward.
  claim if @is_closed() { result.held == 0 } else { result.lost == 0 }

  open = Balance.of(@weighings())
  if @is_closed() { open.closed() } else { open }
}

// The part of one return that's set against a dispatch.
pub data Assigned is Json { weighing_id: Int, dry_grams: Int }

pub data DispatchView is Json {
  weighing_id: Int,
  sent: Int,
  held: Int,
  lost: Int,
  returns: List<Assigned>,
}

// Returns each dispatch, oldest first, with what has come back of it.
pub fn Book.dispatches(self) -> List<DispatchView> {
  counted = @counted()
  sent = counted.filter(entry => entry.is_dispatch())
  var open = Dispatches(sent.map(entry => entry.dry_grams()))
  var returns = List.filled(sent.size, List<Assigned>())
  for entry in counted {
    if entry.is_dispatch() { continue }
    for share in open.assign(entry.dry_grams()) {
      returns[share.at].push(Assigned { weighing_id: entry.id, dry_grams: share.grams })
    }
  }

  is_closed = @is_closed()
  List.filled_by(sent.size, at => DispatchView {
    weighing_id: sent[at].id,
    sent: sent[at].dry_grams(),
    held: if is_closed { 0 } else { open.held[at] },
    lost: if is_closed { open.held[at] } else { 0 },
    returns: returns[at],
  })
}
