// Days and months are those of the mill's time zone.
import settings
import time { Date }
import tzdata
import zone { Zone }

pub fn zone_from_settings() -> Zone {
  name = settings.text("MILL_TIME_ZONE") else return Zone.new_utc()
  tzdata.load(name) else fail settings.invalid("MILL_TIME_ZONE", "it isn't the name of a time zone")
}

pub fn today() -> Date { settings.Given<Zone>.get().to_local(Clock.now()).date }
