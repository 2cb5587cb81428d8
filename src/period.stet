// What happened on a job between two days.
import json { Json }
import time { Date }
import ./balance { Balance }
import ./book { Book, Closing, EntryView }
import ./settlement { Money }

// `end` is the first day after the period.
pub data Period { start: Date, end: Date } where start <= end

fn Period.has(self, day: Date?) -> Bool { day is some(date) and @start <= date < @end }

// Dry grams. A figure can be negative if it undoes something from an earlier period.
pub type Flow {
  pub readonly opening_held: Int = 0,
  pub readonly sent: Int = 0,
  pub readonly returned: Int = 0,
  pub readonly waste: Int = 0,
  pub readonly lost: Int = 0,
  pub readonly closing_held: Int = 0,
  pub readonly surplus: Int = 0,
}
  claim @opening_held + @sent == @returned + @waste + @lost + @closing_held

pub Flow is Json

spec fn held_before(whole: Book, day: Date) -> Int {
  if whole.was_closed_before(day) {
    0
  } else {
    whole.weighed(entry => entry.counted_before(day)).missing()
  }
}

spec fn lost_before(whole: Book, day: Date) -> Int {
  if whole.was_closed_before(day) {
    whole.weighed(entry => entry.counted_before(day)).missing()
  } else {
    0
  }
}

// Whether these are the grams of the weighings that counted when the period ended, less those that
// counted when it began. Only a surplus leaves it open how much is `returned` and how much `waste`.
pub spec fn Flow.is_right_for(self, whole: Book, period: Period) -> Bool {
  first = whole.weighed(entry => entry.counted_before(period.start))
  last = whole.weighed(entry => entry.counted_before(period.end))
  @opening_held == held_before(whole, period.start)
    and @closing_held == held_before(whole, period.end)
    and @sent == last.sent - first.sent
    and @lost == lost_before(whole, period.end) - lost_before(whole, period.start)
    and @surplus == last.surplus() - first.surplus()
    and -last.surplus() <= @waste - (last.waste - first.waste) <= first.surplus()
}

fn Flow.of(whole: Book, period: Period) -> Flow {
  claim result.is_right_for(whole, period)
  claim if whole.before(period.start) == whole.before(period.end) and result.opening_held == 0 {
    result == Flow {}
  }

  booked = whole.before(period.end)
  proof book.cut_twice(whole, period.start, period.end)
  Flow.between(booked.before(period.start).balance(), booked.balance())
}

fn Flow.between(first: Balance, last: Balance) -> Flow {
  Flow {
    opening_held: first.held,
    sent: last.sent - first.sent,
    returned: last.returned - first.returned,
    waste: last.waste - first.waste,
    lost: last.lost - first.lost,
    closing_held: last.held,
    surplus: last.surplus - first.surplus,
  }
}

pub spec fn Flow.is_total_of(self, flows: [Flow]) -> Bool {
  @opening_held == flows.sum(flow => flow.opening_held)
    and @sent == flows.sum(flow => flow.sent)
    and @returned == flows.sum(flow => flow.returned)
    and @waste == flows.sum(flow => flow.waste)
    and @lost == flows.sum(flow => flow.lost)
    and @closing_held == flows.sum(flow => flow.closing_held)
    and @surplus == flows.sum(flow => flow.surplus)
}

pub fn Flow.total(flows: [Flow]) -> Flow {
  claim result.is_total_of(flows)

  var sum = Flow {}
  for flow in flows { sum.add(flow) }
  sum
}

fn Flow.add(edit self, other: Flow) {
  @opening_held += other.opening_held
  @sent += other.sent
  @returned += other.returned
  @waste += other.waste
  @lost += other.lost
  @closing_held += other.closing_held
  @surplus += other.surplus
}

// `weighings` and `closings` are those that were booked or undone in the period. `credited` gives
// back the charges of closings that were reopened.
pub data Activity {
  dry_grams: Flow,
  charged: Money,
  credited: Money,
  weighings: List<EntryView>,
  closings: List<Closing>,
}

pub Activity is Json

// The charges of the closings that were booked in the period.
pub spec fn cents_charged(whole: Book, period: Period) -> Int {
  whole.closings.sum(closing => if period.start <= closing.booked_on < period.end {
    closing.settlement.value.charge.units
  } else {
    0
  })
}

// The charges of the closings that were reopened in it.
pub spec fn cents_credited(whole: Book, period: Period) -> Int {
  whole.closings.sum(
    closing => if closing.booked_on < period.end
        and closing.reopened_on is some(day)
        and period.start <= day < period.end {
      closing.settlement.value.charge.units
    } else {
      0
    }
  )
}

pub fn Activity.of(whole: Book, period: Period) -> Activity {
  claim result.dry_grams.is_right_for(whole, period)

  // Each closing is charged once, at its own amount, and reopening it credits just that amount.
  claim result.charged.units == cents_charged(whole, period)
  claim result.credited.units == cents_credited(whole, period)

  // A statement leaves out an empty line, so that mustn't hide anything.
  claim if result.is_empty() {
    result.dry_grams == Flow {} and result.charged == 0 and result.credited == 0
  }

  claim if whole.before(period.end) == (Book {}) { result.is_empty() }

  // A job that didn't close in a period costs nothing in it, however much is missing.
  claim if every closing in whole.closings {
    not (period.start <= closing.booked_on < period.end)
  } {
    result.charged == 0
  }

  // Nothing later is looked at, so nothing later can change the result.
  booked = whole.before(period.end)
  closed = booked.closings.filter(closing => period.has(closing.booked_on))
  reopened = booked.closings.filter(closing => period.has(closing.reopened_on))
  entries =
    booked.entries.filter(entry => period.has(entry.booked_on) or period.has(entry.voided_on))
  closings = booked.closings.filter(
    closing => period.has(closing.booked_on) or period.has(closing.reopened_on)
  )

  prove if entries.is_empty() and closings.is_empty() { whole.before(period.start) == booked } by {
    quiet_period_changes_nothing(whole, period)
  }

  Activity {
    dry_grams: Flow.of(whole, period),
    charged: closed.sum(closing => closing.settlement.value.charge),
    credited: reopened.sum(closing => closing.settlement.value.charge),
    weighings: entries.map(entry => entry.view()),
    closings,
  }
}

proof fn quiet_period_changes_nothing(whole: Book, period: Period) {
  require every entry in whole.before(period.end).entries {
    not period.has(entry.booked_on) and not period.has(entry.voided_on)
  }

  require every closing in whole.before(period.end).closings {
    not period.has(closing.booked_on) and not period.has(closing.reopened_on)
  }

  claim whole.before(period.start) == whole.before(period.end)

  prove every entry in whole.entries {
    if entry.booked_on < period.end {
      entry.booked_on < period.start and not period.has(entry.voided_on)
    }
  }

  prove every closing in whole.closings {
    if closing.booked_on < period.end {
      closing.booked_on < period.start and not period.has(closing.reopened_on)
    }
  }

  filter_same(
    whole.entries,
    entry => entry.booked_on < period.start,
    entry => entry.booked_on < period.end,
  )
  filter_same(
    whole.closings,
    closing => closing.booked_on < period.start,
    closing => closing.booked_on < period.end,
  )
}

// Nothing that's dated after a period changes its figures, or the rows that it lists.
pub proof fn activity_is_final(earlier: Book, later: Book, period: Period) {
  require earlier.only_changes_from(period.end, later)
  claim if Activity.of(earlier, period) returns first and Activity.of(later, period) returns again {
    again == first
  }

  book.earlier_days_are_kept(earlier, later, period.end)
}

pub fn Activity.is_empty(self) -> Bool {
  @dry_grams.opening_held == 0 and @weighings.is_empty() and @closings.is_empty()
}
