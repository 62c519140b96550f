// The days that have bookings, so that the office can see how full they are, and the bookings that
// were missed.

import json { Json }
import sql { Fragment }
import time { Date }
import server/db { Tx }
import server/http { Staff }
import server/verbs { Verbs }
import ./access { Flues }
import ./calendar
import ./fields { Hours }
import ./lapsing
import ./limits
import ./sheet_line { Line, flue_columns }

// No day is refused for being full, so the whole book may be in the diary.
pub fn add_routes(edit router: http.Router<Text>) {
  router.with(limits.whole_book, group => group.query("GET /diary", show_diary))
}

pub data BookedDay is Json { day: Date, total_hours: Hours, flues: List<Line> }
pub data Diary is Json { days: List<BookedDay>, missed: List<Line> }

// It begins today if `from` is left out.
data WhichDays is http.Query { from: Date? = none }

const days_shown = 28

fn show_diary(staff: Staff<Text>, edit tx: Tx, which: WhichDays) -> Diary {
  today = calendar.today()
  shown = is_in_days_shown(which.from else today, today)
  lines = booked_lines(staff, edit tx, "{lapsing.is_standing(today)} and {shown}")

  var days = List<BookedDay>()
  for flues in lines.chunks_by(line => line.booked_on) {
    day = flues[0].booked_on else panic("only booked flues were read")
    days.push(BookedDay { day, total_hours: flues.sum(line => line.hours), flues })
  }

  Diary { days, missed: booked_lines(staff, edit tx, lapsing.is_missed(today)) }
}

// The days are counted from today, since `from` may be in the year 0, which Postgres refuses.
fn is_in_days_shown(from: Date, today: Date) -> Fragment<Flues> {
  first = from.day_number() - today.day_number()
  last = first + days_shown - 1
  "booked_on between {today}::date + {first}::int and {today}::date + {last}::int"
}

fn booked_lines(staff: Staff<Text>, edit tx: Tx, condition: Fragment<Flues>) -> List<Line> {
  tx.all<Line>("""
    select {flue_columns}, last_visit_on is not distinct from booked_on as is_visited,
      booked_on, booking_note
    from {access.flues(staff)} join {access.readable_fuels()} on fuel.id = flue.fuel_id
    where {condition}
    order by booked_on, flue.id
    """)
}
