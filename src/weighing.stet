// Takes the packaging and the water out of a weighing, which leaves its dry fiber.
import json { Json }
import sql { Row }

pub type Hundredths = Decimal(2)

// Water as a share of the weight without packaging.
pub type Moisture = Hundredths where 0 <= it < 100

// Ten tonnes is far more than a workshop takes at once.
pub type Grams = Int where 0 <= it <= 10_000_000

// A dispatch leaves the mill, and the others come back. Processed yarn has been dyed or wound.
pub type Kind = dispatch | panels | processed_yarn | leftover_yarn | waste
pub Kind is Json
pub Kind is Row

pub data Weighing {
  kind: Kind,
  gross_grams: Grams,
  packaging_grams: Grams,
  moisture_percent: Moisture,
} where packaging_grams < gross_grams

pub Weighing is Json
pub Weighing is Row

// The dry fiber with nothing rounded, in ten-thousandths of a gram.
pub spec fn Weighing.exact_fiber(self) -> Int {
  net = @gross_grams - @packaging_grams
  net * 10_000 - net * @moisture_percent.units
}

// The same, but negative for what comes back.
pub spec fn Weighing.exact_fiber_out(self) -> Int {
  if @kind is :dispatch { @exact_fiber() } else { -@exact_fiber() }
}

// A dispatch is rounded down and what comes back is rounded up, so that rounding never looks like a
// loss, however many parts the yarn comes back in.
pub fn Weighing.dry_grams(self) -> Grams {
  claim if @kind is :dispatch {
    0 <= @exact_fiber() - result * 10_000 < 10_000
  } else {
    0 <= result * 10_000 - @exact_fiber() < 10_000
  }

  // Drying never adds weight.
  claim result <= @gross_grams - @packaging_grams

  fiber = (@gross_grams - @packaging_grams) * (10_000 - @moisture_percent.units)
  if @kind is :dispatch { fiber / 10_000 } else { fiber.ceil_div(10_000) }
}

// Each weighing's dry grams go under just one of these three.
pub spec fn Weighing.grams_sent(self) -> Int {
  if @kind is :dispatch { @dry_grams() } else { 0 }
}

pub spec fn Weighing.grams_of_goods(self) -> Int {
  if @kind is :dispatch | :waste { 0 } else { @dry_grams() }
}

pub spec fn Weighing.grams_of_waste(self) -> Int {
  if @kind is :waste { @dry_grams() } else { 0 }
}
