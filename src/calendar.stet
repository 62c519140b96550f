// The firm's own calendar, which says when one day ends and the next begins.

import error
import settings { Given }
import time { Date }
import tzdata
import zone { Zone }

pub fn zone_from_settings() -> Zone {
  settings.parsed("TIME_ZONE", name => tzdata.load(name), "a time zone, such as Europe/London")
    else Zone.new_utc()
}

pub fn today() -> Date { Given<Zone>.get().to_local(Clock.now()).date }

// Fails with 400, naming the field, if the day hasn't come yet.
pub fn refuse_future(field: Str, day: Date) {
  _ = error.check_field(field, if day <= today() { some(day) } else { none }, "hasn't come yet")
}
