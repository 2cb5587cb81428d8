import ./weighing { Grams, Moisture }

const terms = Terms { allowance_percent: 2, price_per_dry_kg: 149.99 }

// 10 kg at 15% is 8,500 dry grams, of which 170 may be lost.
fn round_trip(gross_grams: Grams, moisture_percent: Moisture) -> List<Weighing> {
  [
    Weighing { kind: :dispatch, gross_grams: 10_400, packaging_grams: 400, moisture_percent: 15 },
    Weighing { kind: :panels, gross_grams, packaging_grams: 0, moisture_percent },
  ]
}

test "a charge begins at the first gram beyond the allowance" {
  expect settle(round_trip(8330, 0), terms)
    == Settlement { lost_grams: 170, allowed_grams: 170, excess_grams: 0, charge: 0 }
  expect settle(round_trip(8329, 0), terms)
    == Settlement { lost_grams: 171, allowed_grams: 170, excess_grams: 1, charge: 0.14 }
}

test "drier air costs nothing, even with no allowance" {
  expect settle(round_trip(9239, 8), Terms { ..terms, allowance_percent: 0 }).charge == 0
}

test "damp panels don't hide a loss" {
  expect settle(round_trip(10_000, 20), terms)
    == Settlement { lost_grams: 500, allowed_grams: 170, excess_grams: 330, charge: 49.49 }
}

expect settle([], terms).charge == 0
