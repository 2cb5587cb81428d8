// What happened on a job between two days.
import json { Json }
import time { Date }
import ./balance { Balance }
import ./book { Book, Closing, EntryView }
import ./settlement { Money }

// `end` is the first day after the period.
pub data Period { start: Date, end: Date }

fn Period.has(self, day: Date?) -> Bool { day is some(date) and @start <= date < @end }

// Dry grams. A figure can be negative if it corrects an earlier period.
pub type Flow {
  pub readonly opening_held: Int = 0,
  pub readonly sent: Int = 0,
  pub readonly returned: Int = 0,
  pub readonly waste: Int = 0,
  pub readonly lost: Int = 0,
  pub readonly closing_held: Int = 0,
  pub readonly surplus: Int = 0,
}
  claim @opening_held + @sent == @returned + @waste + @lost + @closing_held

pub Flow is Json

fn Flow.between(first: Balance, last: Balance) -> Flow {
  Flow {
    opening_held: first.held,
    sent: last.sent - first.sent,
    returned: last.returned - first.returned,
    waste: last.waste - first.waste,
    lost: last.lost - first.lost,
    closing_held: last.held,
    surplus: last.surplus - first.surplus,
  }
}

pub fn Flow.total(flows: [Flow]) -> Flow {
  var sum = Flow {}
  for flow in flows { sum.add(flow) }
  sum
}

fn Flow.add(edit self, other: Flow) {
  @opening_held += other.opening_held
  @sent += other.sent
  @returned += other.returned
  @waste += other.waste
  @lost += other.lost
  @closing_held += other.closing_held
  @surplus += other.surplus
}

// `weighings` and `closings` are those that were booked or undone in the period. `credited` gives
// back the charges of closings that were reopened.
pub data Activity {
  dry_grams: Flow,
  charged: Money,
  credited: Money,
  weighings: List<EntryView>,
  closings: List<Closing>,
}

pub Activity is Json

pub fn Activity.of(whole: Book, period: Period) -> Activity {
  // A job that didn't close in a period costs nothing in it, however much is missing.
  claim if every closing in whole.closings {
    not (period.start <= closing.booked_on < period.end)
  } {
    result.charged == 0
  }

  // Nothing later is looked at, so nothing later can change the result.
  booked = whole.before(period.end)
  closed = booked.closings.filter(closing => period.has(closing.booked_on))
  reopened = booked.closings.filter(closing => period.has(closing.reopened_on))
  entries =
    booked.entries.filter(entry => period.has(entry.booked_on) or period.has(entry.voided_on))

  Activity {
    dry_grams: Flow.between(booked.before(period.start).balance(), booked.balance()),
    charged: closed.sum(closing => closing.settlement.value.charge),
    credited: reopened.sum(closing => closing.settlement.value.charge),
    weighings: entries.map(entry => entry.view()),
    closings: booked.closings.filter(
      closing => period.has(closing.booked_on) or period.has(closing.reopened_on)
    ),
  }
}

pub fn Activity.is_empty(self) -> Bool {
  @dry_grams.opening_held == 0 and @weighings.is_empty() and @closings.is_empty()
}
