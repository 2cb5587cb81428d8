// Where a job's dry grams are.
import json { Json }
import ./weighing { Kind, Weighing }

// `surplus` is what came back beyond all that was sent, such as dye that the yarn took up. It isn't
// the mill's fiber, so it's no part of `returned` or `waste`.
pub type Balance {
  pub readonly sent: Size,
  pub readonly returned: Size = 0,
  pub readonly held: Size,
  pub readonly waste: Size = 0,
  pub readonly lost: Size = 0,
  pub readonly surplus: Size = 0,
}
  claim @sent == @returned + @held + @waste + @lost
  claim @surplus == 0 or @held + @lost == 0

pub Balance is Json

pub spec fn grams_sent(weighings: [Weighing]) -> Int { weighings.sum(one => one.grams_sent()) }

pub spec fn grams_of_goods(weighings: [Weighing]) -> Int {
  weighings.sum(one => one.grams_of_goods())
}

pub spec fn grams_of_waste(weighings: [Weighing]) -> Int {
  weighings.sum(one => one.grams_of_waste())
}

// The fiber that went out less the fiber that came back, in ten-thousandths of a gram.
pub spec fn exact_fiber_missing(weighings: [Weighing]) -> Int {
  weighings.sum(one => one.exact_fiber_out())
}

// Returns the balance of an open job.
pub fn Balance.of(weighings: [Weighing]) -> Balance {
  claim result.sent == grams_sent(weighings) and result.lost == 0
  claim result.returned <= grams_of_goods(weighings) and result.waste <= grams_of_waste(weighings)
  claim result.returned + result.waste + result.surplus
    == grams_of_goods(weighings) + grams_of_waste(weighings)

  // Neither water nor rounding leaves a workshop holding fiber that it has given back.
  claim result.held * 10_000 <= max(exact_fiber_missing(weighings), 0)

  sent = weighings.sum(one => if one.kind is :dispatch { one.dry_grams() } else { 0 })
  var balance = Balance { sent, held: sent }
  for at, one in weighings {
    invariant balance.returned <= grams_of_goods(weighings[..at])
    invariant balance.waste <= grams_of_waste(weighings[..at])

    if one.kind is not :dispatch { balance.receive(one.kind, one.dry_grams()) }
  }

  balance
}

fn Balance.receive(edit self, kind: Kind, grams: Size) {
  proved require @lost == 0

  credited = min(grams, @held)
  @held -= credited
  @surplus += grams - credited
  if kind is :waste { @waste += credited } else { @returned += credited }
}

// When a job closes, whatever the workshop still holds is lost.
pub fn Balance.closed(self) -> Balance { Balance { ..self, held: 0, lost: @lost + @held } }
