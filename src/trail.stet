// What a trail says, given its jobs' rows. trails.stet finds and loads those.
import format { Flat }
import json { Json }
import ./balance { Balance }
import ./book { Book }
import ./hand_overs { Half }
import ./jobs { Job, Status }
import ./settlement { Money }

// Dry grams. `to_mill` and `waste` are as weighed, with no surplus taken out. `rounding` is what
// was handed on less what was handed in, so it's only small once a whole trail is added up.
pub type Tally {
  pub readonly from_mill: Int = 0,
  pub readonly surplus: Int = 0,
  pub readonly to_mill: Int = 0,
  pub readonly waste: Int = 0,
  pub readonly held: Int = 0,
  pub readonly lost: Int = 0,
  pub readonly rounding: Int = 0,
}
  claim @from_mill + @surplus == @to_mill + @waste + @held + @lost + @rounding

pub Tally is Json

fn Tally.add(edit self, other: Tally) {
  @from_mill += other.from_mill
  @surplus += other.surplus
  @to_mill += other.to_mill
  @waste += other.waste
  @held += other.held
  @lost += other.lost
  @rounding += other.rounding
}

// One job of a trail. `tally` is its part of the trail's grams.
pub data Leg {
  job: Flat<Job>,
  status: Status,
  balance: Balance,
  handed_in: Int,
  handed_on: Int,
  charge: Money,
  tally: Tally = Tally {},
}

pub Leg is Json { skip tally }

// The keys of `halves` are the ids of the weighings that are halves of hand-overs.
pub fn Leg.of(job: Job, booked: Book, halves: Map<Int, Half>) -> Leg {
  claim result.job.value == job and result.balance == booked.balance()
  claim (result.status is :closed) == booked.is_closed()

  // Each weighing that isn't voided counts once, either as handed over or as the mill's.
  spec handed = booked.weighed(entry => entry.voided_on is none and halves.has(entry.id))
  spec direct = booked.weighed(entry => entry.voided_on is none and not halves.has(entry.id))
  claim result.handed_in == handed.sent and result.handed_on == handed.goods
  claim result.tally.from_mill == direct.sent and result.tally.to_mill == direct.goods
  claim result.tally.waste == booked.weighed(entry => entry.voided_on is none).waste
  claim result.tally.rounding == result.handed_on - result.handed_in
  claim result.tally.held == result.balance.held
    and result.tally.lost == result.balance.lost
    and result.tally.surplus == result.balance.surplus

  // An open job shows no charge, however much is missing and whatever it was once charged.
  claim if booked.is_closed() {
    any closing in booked.closings {
      closing.reopened_on is none and result.charge == closing.settlement.value.charge
    }
  } else {
    result.charge == 0
  }

  var from_mill = 0, handed_in = 0, to_mill = 0, handed_on = 0, waste = 0
  for entry in booked.entries {
    if entry.voided_on is not none { continue }
    (grams, is_half) = (entry.dry_grams(), halves.has(entry.id))
    match entry.weighing.value.kind {
      :dispatch => if is_half { handed_in += grams } else { from_mill += grams }
      :waste => waste += grams
      else => if is_half { handed_on += grams } else { to_mill += grams }
    }
  }

  balance = booked.balance()
  in_force = booked.closings.first_where(closing => closing.reopened_on is none)
  Leg {
    job: Flat(job),
    status: Status.of(booked),
    balance,
    handed_in,
    handed_on,
    charge: if in_force is some(closing) { closing.settlement.value.charge } else { 0 },
    tally: Tally {
      from_mill,
      surplus: balance.surplus,
      to_mill,
      waste,
      held: balance.held,
      lost: balance.lost,
      rounding: handed_on - handed_in,
    },
  }
}

pub data Trail { dry_grams: Tally, charge: Money, jobs: List<Leg> }
pub Trail is Json

pub fn Trail.of(take legs: List<Leg>) -> Trail {
  claim result.jobs == old legs
  claim result.charge.units == result.jobs.sum(leg => leg.charge.units)
  claim result.dry_grams.is_total_of(result.jobs)

  var dry_grams = Tally {}
  for leg in legs { dry_grams.add(leg.tally) }
  Trail { dry_grams, charge: legs.sum(leg => leg.charge), jobs: legs }
}

spec fn Tally.is_total_of(self, legs: [Leg]) -> Bool {
  @from_mill == legs.sum(leg => leg.tally.from_mill)
    and @surplus == legs.sum(leg => leg.tally.surplus)
    and @to_mill == legs.sum(leg => leg.tally.to_mill)
    and @waste == legs.sum(leg => leg.tally.waste)
    and @held == legs.sum(leg => leg.tally.held)
    and @lost == legs.sum(leg => leg.tally.lost)
    and @rounding == legs.sum(leg => leg.tally.rounding)
}
