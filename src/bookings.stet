// The days on which the office has booked flues. A booking is two columns of its flue's row, and
// lapsing.stet says how long it counts.

import error
import json { Json }
import sql { Rows }
import time { Date }
import server/db { Tx }
import server/http { Staff }
import server/verbs { Verbs }
import ./access { Flues }
import ./calendar
import ./fields { Note }
import ./flues { Flue }
import ./lapsing { is_missed, is_standing }

pub fn add_routes(edit router: http.Router<Text>) {
  router.change("POST /flues/:id/booking", book)
  router.change("DELETE /flues/:id/booking", cancel)
}

// The flues that are due by that day, or are treated as due because they're booked for it and
// haven't been visited on it.
pub fn flues_due(staff: Staff<Text>, day: Date, today: Date) -> Rows<Flues> {
  access.flues(staff).read_only().where("""
    due_on <= {day}
      or (booked_on = {day} and {is_standing(today)} and last_visit_on is distinct from {day})
    """)
}

const most_days_ahead = 730

data NewBooking is Json { day: Date, note: Note = "" }

fn book(staff: Staff<Text>, edit tx: Tx, id: Int, new: NewBooking) -> Flue {
  days_ahead = new.day.day_number() - calendar.today().day_number()
  day = error.check_field(
    "day",
    if 0 <= days_ahead <= most_days_ahead { some(new.day) } else { none },
    "has to be from today to 730 days ahead",
  )

  error.found(tx.execute_one<Flue>("""
    update {access.flues(staff)} set booked_on = {day}, booking_note = {new.note}
    where id = {id} returning *
    """))
}

fn cancel(staff: Staff<Text>, edit tx: Tx, id: Int) {
  today = calendar.today()
  tx.must_change("""
    update {access.flues(staff)} set booked_on = null, booking_note = null
    where id = {id} and ({is_standing(today)} or {is_missed(today)})
    """)
}
