// All that has been booked on one job. Balances are worked out from this, and never stored.
import format { Flat }
import json { Json }
import sql { Row }
import time { Date }
import ./balance { Balance }
import ./weighing { Weighing }

// `weighed_on` is the clerk's date, which says which dispatch is oldest. `booked_on` is the day
// that the entry was made.
pub data Entry {
  id: Int,
  job_id: Int,
  weighing: Flat<Weighing>,
  weighed_on: Date,
  booked_on: Date,
  booked_by: Int,
}

pub Entry is Json
pub Entry is Row

pub data EntryView { entry: Flat<Entry>, dry_grams: Int }
pub EntryView is Json

pub fn Entry.dry_grams(self) -> Size { @weighing.value.dry_grams() }
pub fn Entry.view(self) -> EntryView { EntryView { entry: Flat(self), dry_grams: @dry_grams() } }

pub data Book { entries: List<Entry> = [] }

// The entries that count, oldest first.
pub fn Book.counted(self) -> List<Entry> {
  @entries.sorted_by(entry => (entry.weighed_on, entry.id))
}

pub fn Book.weighings(self) -> List<Weighing> { @counted().map(entry => entry.weighing.value) }

pub fn Book.balance(self) -> Balance { Balance.of(@weighings()) }
