// Moves one of today's stops by hand. Nothing marks a stop as moved, so the next plan treats it
// like any other.

import error
import time { Date }
import server/db { Tx }
import server/http { Staff }
import server/verbs { Verbs }
import ./access
import ./calendar
import ./carryover { EarlierStop }

pub fn add_routes(edit router: http.Router<Text>) {
  router.change("DELETE /flues/:id/stop", take_off_route)
}

// The overflow list isn't saved, so the flue is on it at once if it's due.
fn take_off_route(staff: Staff<Text>, edit tx: Tx, id: Int) {
  today = calendar.today()
  present =
    stop_of(staff, edit tx, today, id) else fail error.not_found("that flue is on no route today")
  refuse_visited(present)
  remove_stop(staff, edit tx, today, id)
}

// If a visited stop left its route, its sweep's hours of work could be given out again.
fn refuse_visited(present: EarlierStop) {
  if present.is_visited {
    fail error.conflict(
      "that stop has been visited, and counts toward its sweep's hours today",
      code: "visited_today",
    )
  }
}

fn stop_of(staff: Staff<Text>, edit tx: Tx, day: Date, flue_id: Int) -> EarlierStop? {
  tx.one<EarlierStop>("""
    select stop.*, visit.day is not null as is_visited
    from {access.stops(staff)} left join {access.visits(staff)} using (flue_id, day)
    where stop.day = {day} and stop.flue_id = {flue_id}
    """)
}

// Its route stays listed, even if that's now empty.
fn remove_stop(staff: Staff<Text>, edit tx: Tx, day: Date, flue_id: Int) {
  tx.execute("delete from {access.stops(staff)} where day = {day} and flue_id = {flue_id}")
}
