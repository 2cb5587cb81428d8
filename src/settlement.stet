// What a workshop owes when a job closes.
import json { Json }
import sql { Row }
import ./balance { Balance }
import ./weighing { Hundredths, Weighing }

// In the mill's one currency.
pub type Money = Decimal(2)

pub type Price = Money where 0 <= it <= 10_000_000

// The share of the dry grams sent that a process may lose without charge.
pub type Allowance = Hundredths where 0 <= it <= 100

pub data Terms { allowance_percent: Allowance, price_per_dry_kg: Price }
pub Terms is Json
pub Terms is Row

pub data Settlement { lost_grams: Size, allowed_grams: Size, excess_grams: Size, charge: Money }
pub Settlement is Json
pub Settlement is Row

pub fn settle(weighings: [Weighing], terms: Terms) -> Settlement {
  claim result.lost_grams == Balance.of(weighings).held

  // The allowance is rounded up to a gram, and the charge is rounded down to a cent.
  claim 0
    <= result.allowed_grams * 10_000 - Balance.of(weighings).sent * terms.allowance_percent.units
    < 10_000
  claim result.excess_grams == max(result.lost_grams - result.allowed_grams, 0)
  claim 0 <= result.excess_grams * terms.price_per_dry_kg.units - result.charge.units * 1000 < 1000

  // If all the fiber came back, nothing is charged, whatever the scales and the allowance say.
  claim if balance.exact_fiber_missing(weighings) <= 0 { result.charge == 0 }

  // Only fiber that's really missing is paid for, and the mill never pays the workshop.
  claim result.excess_grams * 10_000 <= max(balance.exact_fiber_missing(weighings), 0)
  claim result.charge >= 0

  closed = Balance.of(weighings).closed()
  allowed_grams = (closed.sent * terms.allowance_percent.units).ceil_div(10_000)
  excess_grams = max(closed.lost - allowed_grams, 0)
  charge = Money.units(Int(i128(excess_grams) * terms.price_per_dry_kg.units / 1000))
  Settlement { lost_grams: closed.lost, allowed_grams, excess_grams, charge }
}
