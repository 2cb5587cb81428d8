// All that has been booked on one job. Balances are worked out from this, and never stored.
import format { Flat }
import json { Json }
import sql { Row }
import time { Date }
import ./balance { Balance }
import ./oldest_first { Dispatches }
import ./weighing { Weighing }

// `weighed_on` is the clerk's date, which says which dispatch is oldest. `booked_on` is the day
// that the entry was made.
pub data Entry {
  id: Int,
  job_id: Int,
  report_id: Int? = none,
  weighing: Flat<Weighing>,
  weighed_on: Date,
  booked_on: Date,
  booked_by: Int,
}

pub Entry is Json
pub Entry is Row

pub data EntryView { entry: Flat<Entry>, dry_grams: Int }
pub EntryView is Json

pub fn Entry.dry_grams(self) -> Size { @weighing.value.dry_grams() }
fn Entry.is_dispatch(self) -> Bool { @weighing.value.kind is :dispatch }
pub fn Entry.view(self) -> EntryView { EntryView { entry: Flat(self), dry_grams: @dry_grams() } }

pub data Book { entries: List<Entry> = [] }

// The entries that count, oldest first.
pub fn Book.counted(self) -> List<Entry> {
  @entries.sorted_by(entry => (entry.weighed_on, entry.id))
}

pub fn Book.weighings(self) -> List<Weighing> { @counted().map(entry => entry.weighing.value) }

pub fn Book.balance(self) -> Balance { Balance.of(@weighings()) }

// The part of one return that's set against a dispatch.
pub data Assigned is Json { weighing_id: Int, dry_grams: Int }

pub data DispatchView is Json { weighing_id: Int, sent: Int, held: Int, returns: List<Assigned> }

// Returns each dispatch, oldest first, with what has come back of it.
pub fn Book.dispatches(self) -> List<DispatchView> {
  counted = @counted()
  sent = counted.filter(entry => entry.is_dispatch())
  var open = Dispatches(sent.map(entry => entry.dry_grams()))
  var returns = List.filled(sent.size, List<Assigned>())
  for entry in counted {
    if entry.is_dispatch() { continue }
    for share in open.assign(entry.dry_grams()) {
      returns[share.at].push(Assigned { weighing_id: entry.id, dry_grams: share.grams })
    }
  }

  List.filled_by(sent.size, at => DispatchView {
    weighing_id: sent[at].id,
    sent: sent[at].dry_grams(),
    held: open.held[at],
    returns: returns[at],
  })
}
