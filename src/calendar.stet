// Days and months are those of the mill's time zone.
import settings
import time { Date, YearMonth }
import tzdata
import zone { Zone }

pub fn zone_from_settings() -> Zone {
  name = settings.text("MILL_TIME_ZONE") else return Zone.new_utc()
  tzdata.load(name) else fail settings.invalid("MILL_TIME_ZONE", "it isn't the name of a time zone")
}

fn day_at(moment: Moment) -> Date { settings.Given<Zone>.get().to_local(moment).date }

pub fn today() -> Date { day_at(Clock.now()) }

// An entry that was begun just before midnight may be saved just after it.
const time_for_last_entries = 5m

pub fn is_over(month: YearMonth) -> Bool {
  day_at(Clock.now() - time_for_last_entries) > month.last_day()
}

// Returns the date for a booking. The clock and the time zone can be set back, so that isn't always
// today. It has to be after `final_through`, the last day of a final statement, and can't be before
// any of the dates that it `follows`.
pub fn day_to_book(clock_day: Date, final_through: Date?, follows: [Date?]) -> Date {
  claim may_book_on(result, final_through, follows) and result >= clock_day

  // A booking is put off for no longer than it has to be.
  claim every day: Date {
    if clock_day <= day < result { not may_book_on(day, final_through, follows) }
  }

  var day = clock_day
  if final_through is some(last) and last >= day {
    day = last.plus_days(1) else panic("a month that has ended isn't the last there is")
  }

  for earlier in follows {
    if earlier is some(date) and date > day { day = date }
  }

  day
}

spec fn may_book_on(day: Date, final_through: Date?, follows: [Date?]) -> Bool {
  not (final_through is some(last) and day <= last)
    and every earlier in follows { not (earlier is some(date) and day < date) }
}
