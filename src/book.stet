// All that has been booked on one job. Balances are worked out from this, and never stored.
part proofs/book

import format { Flat }
import json { Json }
import sql { Row }
import time { Date }
import ./balance { Balance }
import ./oldest_first { Dispatches }
import ./settlement { Settlement, Terms }
import ./weighing { Weighing }

// `weighed_on` is the clerk's date, which says which dispatch is oldest. `booked_on` is the day
// that the entry was made, by `dating.booking_day`.
pub data Entry {
  id: Int,
  job_id: Int,
  report_id: Int? = none,
  weighing: Flat<Weighing>,
  weighed_on: Date,
  booked_on: Date,
  booked_by: Int,
  voided_on: Date? = none,
  voided_by: Int? = none,
}

pub Entry is Json
pub Entry is Row

pub data EntryView { entry: Flat<Entry>, dry_grams: Int }
pub EntryView is Json

pub fn Entry.dry_grams(self) -> Size { @weighing.value.dry_grams() }
pub fn Entry.is_dispatch(self) -> Bool { @weighing.value.kind is :dispatch }
pub fn Entry.view(self) -> EntryView { EntryView { entry: Flat(self), dry_grams: @dry_grams() } }

// A closing names no workshop, so it can only be charged to its job's.
pub data Closing {
  id: Int,
  job_id: Int,
  settlement: Flat<Settlement>,
  booked_on: Date,
  booked_by: Int,
  reopened_on: Date? = none,
  reopened_by: Int? = none,
}

pub Closing is Json
pub Closing is Row

pub data Book { entries: List<Entry> = [], closings: List<Closing> = [] }

pub fn Book.closing_in_force(self) -> read Closing? {
  @closings.first_where(closing => closing.reopened_on is none)
}

pub fn Book.is_closed(self) -> Bool {
  claim result == any closing in @closings { closing.reopened_on is none }

  @closing_in_force() is not none
}

// Returns the book as it stood when `day` began.
pub fn Book.before(self, day: Date) -> Book {
  claim result.weighed(entry => entry.voided_on is none)
    == @weighed(entry => entry.counted_before(day))
  claim result.is_closed() == @was_closed_before(day)

  Book {
    entries: @entries.filter(entry => entry.booked_on < day).map(entry => entry.before(day)),
    closings: @closings
      .filter(closing => closing.booked_on < day)
      .map(closing => closing.before(day)),
  }
}

fn Entry.before(self, day: Date) -> Entry {
  if @voided_on is some(voided) and voided < day { return self }
  Entry { ..self, voided_on: none, voided_by: none }
}

fn Closing.before(self, day: Date) -> Closing {
  if @reopened_on is some(reopened) and reopened < day { return self }
  Closing { ..self, reopened_on: none, reopened_by: none }
}

// Whether `later` differs from this book only by what's dated `day` or after: new entries and
// closings, voids and reopenings. The database allows no other change to a finished month's rows.
pub spec fn Book.only_changes_from(self, day: Date, later: Book) -> Bool {
  entries = @entries.filter(entry => entry.booked_on < day)
  later_entries = later.entries.filter(entry => entry.booked_on < day)
  closings = @closings.filter(closing => closing.booked_on < day)
  later_closings = later.closings.filter(closing => closing.booked_on < day)
  entries.size == later_entries.size
    and closings.size == later_closings.size
    and (every at, entry in entries { entry.is_kept_or_voided_from(day, later_entries[at]) })
    and (every at, closing in closings {
      closing.is_kept_or_reopened_from(day, later_closings[at])
    })
}

spec fn Entry.is_kept_or_voided_from(self, day: Date, later: Entry) -> Bool {
  later == self
    or (later.voided_on is some(voided)
      and voided >= day
      and self == Entry { ..later, voided_on: none, voided_by: none })
}

spec fn Closing.is_kept_or_reopened_from(self, day: Date, later: Closing) -> Bool {
  later == self
    or (later.reopened_on is some(reopened)
      and reopened >= day
      and self == Closing { ..later, reopened_on: none, reopened_by: none })
}

pub spec fn Entry.counted_before(self, day: Date) -> Bool {
  @booked_on < day and not (@voided_on is some(voided) and voided < day)
}

pub spec fn Book.was_closed_before(self, day: Date) -> Bool {
  any closing in @closings {
    closing.booked_on < day and not (closing.reopened_on is some(reopened) and reopened < day)
  }
}

// The entries that count, oldest first.
pub fn Book.counted(self) -> List<Entry> {
  claim is_permutation(result, @entries.filter(entry => entry.voided_on is none))

  // The oldest has the earliest date, and then was entered first.
  claim every later in 0..result.size {
    every earlier in 0..later {
      result[earlier].weighed_on < result[later].weighed_on
        or (result[earlier].weighed_on == result[later].weighed_on
          and result[earlier].id <= result[later].id)
    }
  }

  @entries.filter(entry => entry.voided_on is none).sorted_by(entry => (entry.weighed_on, entry.id))
}

fn Book.weighings(self) -> List<Weighing> {
  spec weighed = @weighed(entry => entry.voided_on is none)
  claim balance.grams_sent(result) == weighed.sent
  claim balance.grams_of_goods(result) == weighed.goods
  claim balance.grams_of_waste(result) == weighed.waste
  claim balance.exact_fiber_missing(result) == @exact_fiber_missing()

  @counted().map(entry => entry.weighing.value)
}

// Plain totals of dry grams, for claims to compare a balance with.
pub spec data Weighed { sent: Int, goods: Int, waste: Int }

pub spec fn Book.weighed(self, counts: fn(Entry) -> Bool) -> Weighed {
  Weighed {
    sent: @entries.sum(entry => if counts(entry) { entry.weighing.value.grams_sent() } else { 0 }),
    goods: @entries.sum(entry => if counts(entry) {
      entry.weighing.value.grams_of_goods()
    } else {
      0
    }),
    waste: @entries.sum(entry => if counts(entry) {
      entry.weighing.value.grams_of_waste()
    } else {
      0
    }),
  }
}

pub spec fn Weighed.missing(self) -> Int { max(@sent - @goods - @waste, 0) }
pub spec fn Weighed.surplus(self) -> Int { max(@goods + @waste - @sent, 0) }

spec fn Book.exact_fiber_missing(self) -> Int {
  @entries.sum(entry => if entry.voided_on is none {
    entry.weighing.value.exact_fiber_out()
  } else {
    0
  })
}

pub fn Book.balance(self) -> Balance {
  // Every weighing that isn't voided counts once, and no other does. With no surplus, this fixes
  // `returned` and `waste` too, since a balance adds up.
  spec weighed = @weighed(entry => entry.voided_on is none)
  claim result.sent == weighed.sent and result.surplus == weighed.surplus()
  claim result.returned <= weighed.goods and result.waste <= weighed.waste

  // What hasn't come back is held until the job closes, and lost afterward.
  claim if any closing in @closings { closing.reopened_on is none } {
    result.held == 0 and result.lost == weighed.missing()
  } else {
    result.held == weighed.missing() and result.lost == 0
  }

  open = Balance.of(@weighings())
  if @is_closed() { open.closed() } else { open }
}

// Whether the job's surplus, if it has one, could be rounding alone, which can add a gram for each
// weighing that counts.
pub fn Book.is_within_rounding(self) -> Bool {
  spec weighed = @weighed(entry => entry.voided_on is none)
  claim result == (weighed.surplus() <= @entries.count(entry => entry.voided_on is none))

  // It always is if no more fiber came back than went out, by the readings with nothing rounded.
  claim if @exact_fiber_missing() >= 0 { result }

  proof rounding_adds_a_gram_each(@entries)
  @balance().surplus <= @entries.count(entry => entry.voided_on is none)
}

// What that check means for a return, `back`, in terms of the book that it was added to.
pub proof fn room_for_a_return(earlier: Book, back: Entry, later: Book) {
  require not back.is_dispatch() and back.voided_on is none
  require later.entries == earlier.entries + [back]

  // The job's whole surplus stays within rounding, however many returns it's spread over.
  spec weighed = earlier.weighed(entry => entry.voided_on is none)
  claim if later.is_within_rounding() returns true {
    weighed.goods + weighed.waste + back.dry_grams() - weighed.sent
      <= earlier.entries.count(entry => entry.voided_on is none) + 1
  }

  // There's always room for fiber that really is out, by the readings with nothing rounded.
  claim if back.weighing.value.exact_fiber() <= earlier.exact_fiber_missing()
      and later.is_within_rounding() returns passes {
    passes
  }
}

// Returns what closing the job would charge.
pub fn Book.settle(self, terms: Terms) -> Settlement {
  // It's the loss beyond the allowance at the job's price, by the weighings that aren't voided.
  spec weighed = @weighed(entry => entry.voided_on is none)
  claim result.lost_grams == weighed.missing()
  claim 0 <= result.allowed_grams * 10_000 - weighed.sent * terms.allowance_percent.units < 10_000
  claim result.excess_grams == max(result.lost_grams - result.allowed_grams, 0)
  claim 0 <= result.excess_grams * terms.price_per_dry_kg.units - result.charge.units * 1000 < 1000

  // Only fiber that's really missing is paid for, and never water or rounding.
  claim result.excess_grams * 10_000 <= max(@exact_fiber_missing(), 0)

  settlement.settle(@weighings(), terms)
}

// The part of one return that's set against a dispatch.
pub data Assigned is Json { weighing_id: Int, dry_grams: Int }

pub data DispatchView is Json {
  weighing_id: Int,
  sent: Int,
  held: Int,
  lost: Int,
  returns: List<Assigned>,
}

// Returns each dispatch, oldest first, with what has come back of it.
pub fn Book.dispatches(self) -> List<DispatchView> {
  spec oldest_first = @counted().filter(entry => entry.weighing.value.kind is :dispatch)
  claim result.size == oldest_first.size and every at, view in result {
    view.weighing_id == oldest_first[at].id
      and view.sent == oldest_first[at].weighing.value.dry_grams()
  }

  // Each dispatch's grams have come back, or are held or lost.
  claim every view in result {
    view.held >= 0
      and view.lost >= 0
      and view.sent == view.returns.sum(part => part.dry_grams) + view.held + view.lost
  }

  // Nothing is set against a dispatch while any of an older one is out.
  claim every later in 0..result.size {
    every earlier in 0..later {
      result[later].returns.is_empty() or result[earlier].held + result[earlier].lost == 0
    }
  }

  // They add up to the job's balance.
  spec weighed = @weighed(entry => entry.voided_on is none)
  claim result.sum(view => view.sent) == weighed.sent
  claim result.sum(view => view.held) == if @is_closed() { 0 } else { weighed.missing() }
  claim result.sum(view => view.lost) == if @is_closed() { weighed.missing() } else { 0 }

  counted = @counted()
  sent = counted.filter(entry => entry.is_dispatch())
  spec weighings = counted.map(entry => entry.weighing.value)
  prove weighings == @weighings()
  prove sent.sum(one => one.dry_grams()) == balance.grams_sent(weighings) by {
    filter_sum(counted, one => one.is_dispatch(), one => one.dry_grams())
  }

  prove counted.sum(one => if one.is_dispatch() { 0 } else { one.dry_grams() })
    == balance.grams_of_goods(weighings) + balance.grams_of_waste(weighings)
  var open = Dispatches(sent.map(entry => entry.dry_grams()))
  var parts = List.filled(sent.size, List<Assigned>())
  for done, entry in counted {
    invariant open.held.size == sent.size and parts.size == sent.size
    invariant every at in 0..sent.size {
      sent[at].dry_grams() == open.held[at] + parts[at].sum(part => part.dry_grams)
    }

    invariant every later in 0..sent.size {
      every earlier in 0..later { parts[later].is_empty() or open.held[earlier] == 0 }
    }

    invariant open.held.sum() == max(
      sent.sum(one => one.dry_grams())
        - counted[..done].sum(one => if one.is_dispatch() { 0 } else { one.dry_grams() }),
      0,
    )

    if entry.is_dispatch() { continue }
    shares = open.assign(entry.dry_grams())
    spec before = parts
    for given, share in shares {
      invariant parts.size == sent.size
      invariant every at in 0..sent.size {
        parts[at].sum(part => part.dry_grams)
          == before[at].sum(part => part.dry_grams)
            + shares[..given].sum(one => if one.at == at { one.grams } else { 0 })
      }

      invariant every later in 0..sent.size {
        every earlier in 0..later { parts[later].is_empty() or open.held[earlier] == 0 }
      }

      parts[share.at].push(Assigned { weighing_id: entry.id, dry_grams: share.grams })
    }
  }

  is_closed = @is_closed()
  prove open.held.sum() == weighed.missing()
  views = List.filled_by(sent.size, at => DispatchView {
    weighing_id: sent[at].id,
    sent: sent[at].dry_grams(),
    held: if is_closed { 0 } else { open.held[at] },
    lost: if is_closed { open.held[at] } else { 0 },
    returns: parts[at],
  })

  prove views.map(view => view.sent) == sent.map(entry => entry.dry_grams())
  prove views.map(view => view.held + view.lost) == open.held
  views
}
