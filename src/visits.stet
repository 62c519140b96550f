// Visits to a flue. The latest of them sets its due date.

import error
import json { Json }
import sql { Everyone, Row, Writable }
import time { Date }
import server/db { Page, Tx }
import server/http { Staff }
import server/owned
import server/verbs { Verbs }
import ./access { Flues, Worker }
import ./calendar
import ./due_dates
import ./flues { Flue }
import ./fuels

pub fn add_routes(edit router: http.Router<Text>) {
  router.query("GET /flues/:id/visits", list_visits)
  router.change("POST /flues/:id/visits", add_visit)
  router.change("DELETE /flues/:id/visits/:day", remove_visit)
}

data Visit is Json, Row { day: Date, recorded_by: Text }

fn list_visits(staff: Staff<Text>, edit tx: Tx, id: Int, paging: owned.Wanted<100>) -> Page<Visit> {
  _ = error.found(tx.find<Flue>(access.flues(staff), id))
  tx.page<Visit>(access.visits(staff).where("flue_id = {id}"), "day desc", paging.page())
}

// The day is today if it's left out.
data NewVisit is Json { day: Date? = none }
data Schedule is Json { last_visit_on: Date?, due_on: Date }

// A second visit on one day changes nothing, and one that's entered late doesn't hide a later one.
fn add_visit(user: Worker, edit tx: Tx, id: Int, new: NewVisit) -> Schedule {
  day = new.day else calendar.today()
  calendar.refuse_future("day", day)
  rows = access.flues_to_visit(user, day)
  flue = error.found(tx.find<Flue>(rows, id))
  tx.execute("""
    insert into {access.own_visits(user.caller)} (flue_id, day, recorded_by)
    values ({id}, {day}, {user.caller.id})
    on conflict (flue_id, day) do nothing
    """)

  latest = if flue.last_visit_on is some(last) and last > day { last } else { day }
  set_last_visit(edit tx, rows, flue, latest)
}

// For a visit that was entered by mistake.
fn remove_visit(staff: Staff<Text>, edit tx: Tx, id: Int, day: Date) -> Schedule {
  (rows, visits) = (access.flues(staff), access.visits(staff))
  flue = error.found(tx.find<Flue>(rows, id))
  tx.must_change("delete from {visits} where flue_id = {id} and day = {day}")
  latest = tx.one<Date>("select day from {visits} where flue_id = {id} order by day desc limit 1")
  set_last_visit(edit tx, rows, flue, latest)
}

fn set_last_visit(
  edit tx: Tx,
  rows: Writable<Flues, Everyone>,
  flue: Flue,
  last_visit_on: Date?,
) -> Schedule {
  interval = fuels.interval_of(edit tx, flue.fuel_id) else panic("a flue's fuel exists")
  due_on = due_dates.of_flue(flue.added_on, last_visit_on, interval)
  tx.save(rows, flue, Flue { ..copy flue, last_visit_on, due_on })
  Schedule { last_visit_on, due_on }
}
