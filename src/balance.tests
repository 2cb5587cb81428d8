import ./weighing { Grams, Moisture }

fn weigh(kind: Kind, gross_grams: Grams, moisture_percent: Moisture = 0) -> Weighing {
  Weighing { kind, gross_grams, packaging_grams: 0, moisture_percent }
}

expect Balance.of([]) == Balance { sent: 0, held: 0 }

test "what hasn't come back is held, and is lost only when the job closes" {
  open = Balance.of([
    weigh(:dispatch, 1000),
    weigh(:panels, 700),
    weigh(:waste, 40),
    weigh(:leftover_yarn, 200),
  ])
  expect open == Balance { sent: 1000, returned: 900, waste: 40, held: 60 }
  expect open.closed() == Balance { sent: 1000, returned: 900, waste: 40, held: 0, lost: 60 }
}

test "yarn that only dried out leaves nothing held, even if it comes back in many parts" {
  parts = List.filled(100, weigh(:processed_yarn, 85, 9))
  expect Balance.of([weigh(:dispatch, 9100, 15)] + parts).held == 0
}

test "more than was sent is a surplus, which a later dispatch takes up" {
  dyed: List<Weighing> = [weigh(:dispatch, 1000), weigh(:processed_yarn, 1020)]
  expect Balance.of(dyed) == Balance { sent: 1000, returned: 1000, held: 0, surplus: 20 }
  expect Balance.of(dyed + [weigh(:dispatch, 500)])
    == Balance { sent: 1500, returned: 1020, held: 480 }
}

test "the order of the weighings doesn't change what's held" (weighings: List<Weighing>) {
  expect Balance.of(weighings).held == Balance.of(weighings.reversed()).held
}
