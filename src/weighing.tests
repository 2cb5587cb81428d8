fn dry(kind: Kind, gross_grams: Grams, packaging_grams: Grams, moisture_percent: Moisture) -> Int {
  Weighing { kind, gross_grams, packaging_grams, moisture_percent }.dry_grams()
}

test "the same cones have the same dry weight on a damp day and a dry one" {
  expect dry(:dispatch, 10_500, 500, 14.5) == 8550
  expect dry(:leftover_yarn, 9800, 300, 10) == 8550
}

test "a part of a gram counts for the workshop" {
  expect dry(:dispatch, 1001, 0, 12.5) == 875
  expect dry(each(:panels, :processed_yarn, :leftover_yarn, :waste), 1001, 0, 12.5) == 876
}

test "the ends of the ranges" {
  expect dry(:dispatch, 10_000_000, 0, 0) == 10_000_000
  expect dry(:dispatch, 1, 0, 99.99) == 0
  expect dry(:waste, 1, 0, 99.99) == 1
}
