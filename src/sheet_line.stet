// A flue as a route, the overflow list or the diary lists it.

import json { Json }
import sql { Fragment, Row }
import time { Date }
import ./fields { Hours }
import ./lapsing

pub data Line {
  flue_id: Int,
  customer: Text,
  address: Text,
  area: Text,
  fuel: Text,
  due_on: Date,
  hours: Hours,
  hours_now: Hours? = none,  // Only `as_stop` sets this.
  is_visited: Bool,
  booked_on: Date?,
  booking_note: Text?,
}

pub Line is Json { writes_null = true }
pub Line is Row { skip hours_now }

// What every line has, from `flue` and `fuel`. A statement adds `is_visited` and the booking, which
// depend on the list.
pub const flue_columns: Sql =
  "flue.id as flue_id, customer, address, area, fuel.name as fuel, due_on, flue.hours"

// These are null once the booking has lapsed, even on its own day's sheet.
pub fn present_booking(today: Date) -> Fragment<Line> {
  """
    case when {lapsing.is_standing(today)} then booked_on end as booked_on,
    case when {lapsing.is_standing(today)} then booking_note end as booking_note
    """
}

// A stop has hours of its own. While it's still to do today, it also shows its flue's if they
// differ.
pub fn Line.as_stop(take self, stop_hours: Hours, is_today: Bool) -> Line {
  is_corrected = is_today and not @is_visited and @hours != stop_hours
  hours_now = if is_corrected { some(@hours) } else { none }
  Line { ..self, hours: stop_hours, hours_now }
}
