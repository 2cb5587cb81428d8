// What a trail says, given its jobs' rows. trails.stet finds and loads those.
import format { Flat }
import json { Json }
import sql { Row }
import time { Date }
import ./balance { Balance }
import ./book { Book, Closing, Entry }
import ./jobs { Job, Status }
import ./settlement { Money }
import ./weighing { Weighing }

// Dry grams. `to_mill` and `waste` are as weighed, with no surplus taken out. `rounding` is what
// was handed on less what was handed in, so it's only small once a whole trail is added up.
pub type Tally {
  pub readonly from_mill: Int = 0,
  pub readonly surplus: Int = 0,
  pub readonly to_mill: Int = 0,
  pub readonly waste: Int = 0,
  pub readonly held: Int = 0,
  pub readonly lost: Int = 0,
  pub readonly rounding: Int = 0,
}
  claim @from_mill + @surplus == @to_mill + @waste + @held + @lost + @rounding

pub Tally is Json

fn Tally.add(edit self, other: Tally) {
  @from_mill += other.from_mill
  @surplus += other.surplus
  @to_mill += other.to_mill
  @waste += other.waste
  @held += other.held
  @lost += other.lost
  @rounding += other.rounding
}

// One job of a trail. `tally` is its part of the trail's grams.
pub data Leg {
  job: Flat<Job>,
  status: Status,
  balance: Balance,
  handed_in: Int,
  handed_on: Int,
  charge: Money,
  tally: Tally = Tally {},
}

pub Leg is Json { skip tally }

// `is_half` says whether it's half of a hand-over.
pub data TrailEntry { entry: Entry, is_half: Bool }
pub TrailEntry is Row

fn TrailEntry.weighing(self) -> Weighing { @entry.weighing.value }

// One job's grams, added up as its entries are loaded, since those may not all fit in memory. Only
// the weighings of those that count are kept, oldest first, for the job's balance.
pub type RunningTotals {
  counted: ProofOnly<List<TrailEntry>> = proof_only([]),
  newest: Age? = none,
  weighings: List<Weighing> = [],
  from_mill: Int = 0,
  handed_in: Int = 0,
  to_mill: Int = 0,
  handed_on: Int = 0,
  waste: Int = 0,
}
  claim @weighings == @counted.map(one => one.weighing())
  claim book.all_count_in_order(@counted.map(one => one.entry))
  claim @newest == @counted.last().map(one => age(one.entry))

  // Each counts once, either as handed over or as the mill's.
  claim @handed_in == @handed(one => one.grams_sent())
  claim @handed_on == @handed(one => one.grams_of_goods())
  claim @from_mill + @handed_in == balance.grams_sent(@weighings)
  claim @to_mill + @handed_on == balance.grams_of_goods(@weighings)
  claim @waste == balance.grams_of_waste(@weighings)

spec fn RunningTotals.handed(self, grams: fn(Weighing) -> Int) -> Int {
  @counted.sum(one => if one.is_half { grams(one.weighing()) } else { 0 })
}

type Age = (Date, Int)

fn age(entry: Entry) -> Age { (entry.weighed_on, entry.id) }

pub fn RunningTotals.new() -> RunningTotals {
  claim result.counted == []

  RunningTotals {}
}

// Entries have to be added oldest first.
pub fn RunningTotals.add(edit self, next: TrailEntry) {
  require not (@newest is some(newest) and age(next.entry) <= newest)
  claim @counted == if next.entry.voided_on is none { old @counted + [next] } else { old @counted }

  entry = next.entry
  if entry.voided_on is not none { return }

  @counted = proof_only(@counted + [next])
  @newest = age(entry)
  @weighings.push(next.weighing())
  grams = entry.dry_grams()
  match next.weighing().kind {
    :dispatch => if next.is_half { @handed_in += grams } else { @from_mill += grams }
    :waste => @waste += grams
    else => if next.is_half { @handed_on += grams } else { @to_mill += grams }
  }
}

pub fn Leg.of(job: Job, totals: RunningTotals, closings: List<Closing>) -> Leg {
  // The balance is the one that the job's page has.
  spec booked = Book { entries: totals.counted.map(one => one.entry), closings }
  claim result.job.value == job and result.balance == booked.balance()
  claim (result.status is :closed) == booked.is_closed()

  claim result.handed_in == totals.handed_in and result.handed_on == totals.handed_on
  claim result.tally.from_mill == totals.from_mill and result.tally.to_mill == totals.to_mill
  claim result.tally.waste == totals.waste
  claim result.tally.rounding == result.handed_on - result.handed_in
  claim result.tally.held == result.balance.held
    and result.tally.lost == result.balance.lost
    and result.tally.surplus == result.balance.surplus

  // An open job shows no charge, however much is missing and whatever it was once charged.
  claim if booked.is_closed() {
    any closing in booked.closings {
      closing.reopened_on is none and result.charge == closing.settlement.value.charge
    }
  } else {
    result.charge == 0
  }

  proof book.already_counted(booked)

  // The entries weren't kept, but the closings are enough to say whether the job is closed.
  ending = Book { closings }
  open = Balance.of(totals.weighings)
  balance = if ending.is_closed() { open.closed() } else { open }
  Leg {
    job: Flat(job),
    status: Status.of(ending),
    balance,
    handed_in: totals.handed_in,
    handed_on: totals.handed_on,
    charge: if ending.closing_in_force() is some(closing) {
      closing.settlement.value.charge
    } else {
      0
    },
    tally: Tally {
      from_mill: totals.from_mill,
      surplus: balance.surplus,
      to_mill: totals.to_mill,
      waste: totals.waste,
      held: balance.held,
      lost: balance.lost,
      rounding: totals.handed_on - totals.handed_in,
    },
  }
}

pub data Trail { dry_grams: Tally, charge: Money, jobs: List<Leg> }
pub Trail is Json

pub fn Trail.of(take legs: List<Leg>) -> Trail {
  claim result.jobs == old legs
  claim result.charge.units == result.jobs.sum(leg => leg.charge.units)
  claim result.dry_grams.is_total_of(result.jobs)

  var dry_grams = Tally {}
  for leg in legs { dry_grams.add(leg.tally) }
  Trail { dry_grams, charge: legs.sum(leg => leg.charge), jobs: legs }
}

spec fn Tally.is_total_of(self, legs: [Leg]) -> Bool {
  @from_mill == legs.sum(leg => leg.tally.from_mill)
    and @surplus == legs.sum(leg => leg.tally.surplus)
    and @to_mill == legs.sum(leg => leg.tally.to_mill)
    and @waste == legs.sum(leg => leg.tally.waste)
    and @held == legs.sum(leg => leg.tally.held)
    and @lost == legs.sum(leg => leg.tally.lost)
    and @rounding == legs.sum(leg => leg.tally.rounding)
}
