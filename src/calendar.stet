// Days and months are those of the mill's time zone.
import settings
import time { Date, YearMonth }
import tzdata
import zone { Zone }

pub fn zone_from_settings() -> Zone {
  name = settings.text("MILL_TIME_ZONE") else return Zone.new_utc()
  tzdata.load(name) else fail settings.invalid("MILL_TIME_ZONE", "it isn't the name of a time zone")
}

fn day_at(moment: Moment) -> Date { settings.Given<Zone>.get().to_local(moment).date }

pub fn today() -> Date { day_at(Clock.now()) }

// An entry that was begun just before midnight may be saved just after it.
const time_for_last_entries = 5m

pub fn is_over(month: YearMonth) -> Bool {
  day_at(Clock.now() - time_for_last_entries) > month.last_day()
}
