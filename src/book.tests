type Day = Int where 1 <= it <= 3  // So few that dates often tie.
type FewGrams = Int where 1 <= it <= 20
data Slip { is_dispatch: Bool, grams: FewGrams, day: Day, is_voided: Bool }

fn Slip.entry(self, id: Int) -> Entry {
  day = Date.of(2027, 3, @day) else panic("that's a date")
  kind: weighing.Kind = if @is_dispatch { :dispatch } else { :panels }
  dry = Weighing { kind, gross_grams: @grams, packaging_grams: 0, moisture_percent: 0 }
  entry = Entry {
    id,
    job_id: 1,
    weighing: Flat(dry),
    weighed_on: day,
    booked_on: day,
    booked_by: 1,
  }

  if @is_voided { Entry { ..entry, voided_on: day, voided_by: 1 } } else { entry }
}

// The claims say how much is set against each dispatch, but not which return that came from.
test "the nth gram that comes back is set against the nth gram that went out" (slips: List<Slip>) {
  var out = List<Int>(), back = List<Int>()
  for day in 1..=3 {
    for id, slip in slips {
      if slip.day != day or slip.is_voided { continue }
      if slip.is_dispatch { out.grow_by(slip.grams, id) } else { back.grow_by(slip.grams, id) }
    }
  }

  // The rows' order mustn't matter.
  entries = List.filled_by(slips.size, id => slips[id].entry(id)).reversed()
  var pairs = List<(Int, Int)>()
  for view in (Book { entries }).dispatches() {
    for part in view.returns {
      pairs.grow_by(part.dry_grams, (view.weighing_id, part.weighing_id))
    }
  }

  expect pairs == List.filled_by(min(out.size, back.size), at => (out[at], back[at]))
}
