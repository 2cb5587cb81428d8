// Lemmas about a book's rounding and order, and about cutting it off at a day.
part of book

proof fn rounding_adds_a_gram_each(entries: [Entry]) {
  spec whole = Book { entries }
  spec weighed = whole.weighed(entry => entry.voided_on is none)
  claim (weighed.goods + weighed.waste - weighed.sent) * 10_000 + whole.exact_fiber_missing()
    <= entries.count(entry => entry.voided_on is none) * 10_000

  if entries.size > 0 { rounding_adds_a_gram_each(entries[..entries.size - 1]) }
}

pub proof fn cut_twice(whole: Book, start: Date, end: Date) {
  require start <= end
  claim whole.before(end).before(start) == whole.before(start)

  entries_cut_twice(whole.entries, start, end)
  closings_cut_twice(whole.closings, start, end)
  spec cut = whole.before(end)
  prove cut.entries
    == whole.entries.filter(entry => entry.booked_on < end).map(entry => entry.before(end))
  prove cut.closings
    == whole.closings.filter(closing => closing.booked_on < end).map(closing => closing.before(end))
  prove cut.before(start).entries == whole.before(start).entries
  prove cut.before(start).closings == whole.before(start).closings
}

proof fn entries_cut_twice(entries: [Entry], start: Date, end: Date) {
  require start <= end
  claim entries
      .filter(entry => entry.booked_on < end)
      .map(entry => entry.before(end))
      .filter(entry => entry.booked_on < start)
      .map(entry => entry.before(start))
    == entries.filter(entry => entry.booked_on < start).map(entry => entry.before(start))

  if entries.size > 0 { entries_cut_twice(entries[..entries.size - 1], start, end) }
}

proof fn closings_cut_twice(closings: [Closing], start: Date, end: Date) {
  require start <= end
  claim closings
      .filter(closing => closing.booked_on < end)
      .map(closing => closing.before(end))
      .filter(closing => closing.booked_on < start)
      .map(closing => closing.before(start))
    == closings.filter(closing => closing.booked_on < start).map(closing => closing.before(start))

  if closings.size > 0 {
    closings_cut_twice(closings[..closings.size - 1], start, end)
  }
}

pub proof fn earlier_days_are_kept(earlier: Book, later: Book, day: Date) {
  require earlier.only_changes_from(day, later)
  claim later.before(day) == earlier.before(day)
}

pub spec fn all_count_in_order(entries: [Entry]) -> Bool {
  (every entry in entries { entry.voided_on is none }) and every at in 1..entries.size {
    (entries[at - 1].weighed_on, entries[at - 1].id) < (entries[at].weighed_on, entries[at].id)
  }
}

pub proof fn already_counted(whole: Book) {
  require all_count_in_order(whole.entries)
  claim whole.counted() == whole.entries

  permutation_sorted(
    whole.counted(),
    whole.entries,
    (a, b) => (a.weighed_on, a.id) < (b.weighed_on, b.id),
  )
}
