// The book of flues.

import error
import json { Json }
import sql { Row }
import time { Date }
import server/db { Page, Tx }
import server/http { Created, Staff }
import server/owned
import server/row
import server/row_ids { Id }
import server/verbs { Verbs }
import ./access { Flues }
import ./calendar
import ./due_dates { Interval }
import ./fields { Address, Area, Email, Name, WorkHours }
import ./fuels
import ./lapsing
import ./reminder_state

pub fn add_routes(edit router: http.Router<Text>) {
  router.read("GET /flues", list_flues)
  router.read("GET /flues/:id", show_flue)
  router.change("POST /flues", add_flue)
  router.change("PATCH /flues/:id", change_flue)
  router.change("DELETE /flues/:id", remove_flue)
}

pub data Flue is Row {
  id: Id<Flues>,
  customer: Text,
  email: Text?,
  address: Text,
  area: Text,
  fuel_id: Int,
  hours: WorkHours,
  added_on: Date,
  last_visit_on: Date?,
  due_on: Date,
  reminded_on: Date?,
  was_reminder_refused: Bool,
  booked_on: Date?,
  booking_note: Text?,
}

pub Flue is Json { writes_null = true }

// A booking that has lapsed is still in the row, but isn't shown.
fn Flue.as_of(take self, today: Date) -> Flue {
  has_lapsed = @booked_on is some(day) and not lapsing.stands(day, today)
  if has_lapsed { Flue { ..self, booked_on: none, booking_note: none } } else { self }
}

data Filter is http.Query { due_by: Date? = none, was_reminder_refused: Bool? = none }

fn list_flues(staff: Staff<Text>, filter: Filter, paging: owned.Wanted<100>) -> Page<Flue> {
  var rows = access.flues(staff)
  if filter.due_by is some(day) { rows = rows.where("due_on <= {day}") }
  if filter.was_reminder_refused is some(wanted) {
    rows = rows.where("was_reminder_refused = {wanted}")
  }

  Page { items, next } = db.page<Flue>(rows, "id", paging.page())
  today = calendar.today()
  Page { items: items.map(flue => flue.as_of(today)), next }
}

fn show_flue(staff: Staff<Text>, id: Int) -> Flue {
  error.found(db.find<Flue>(access.flues(staff), id)).as_of(calendar.today())
}

data NewFlue is Json {
  customer: Name,
  email: Email? = none,
  address: Address,
  area: Area = "",
  fuel_id: Int,
  hours: WorkHours,
  last_visit_on: Date? = none,
}

fn add_flue(staff: Staff<Text>, edit tx: Tx, new: NewFlue) -> Created<Flue> {
  if new.last_visit_on is some(day) { calendar.refuse_future("last_visit_on", day) }
  today = calendar.today()
  due_on = due_dates.of_flue(today, new.last_visit_on, chosen_interval(edit tx, new.fuel_id))
  flue = row.required(tx.execute_one<Flue>("""
    insert into {access.flues(staff)}
      (customer, email, address, area, fuel_id, hours, added_on, last_visit_on, due_on)
    values
      ({new.customer}, {new.email}, {new.address}, {new.area}, {new.fuel_id}, {new.hours},
       {today}, {new.last_visit_on}, {due_on})
    returning *
    """))

  if new.last_visit_on is some(day) {
    tx.execute("""
      insert into {access.visits(staff)} (flue_id, day, recorded_by)
      values ({flue.id}, {day}, {staff.id})
      """)
  }

  Created(flue)
}

// What the office may change. The dates follow from the visits and the fuel.
data Details is Json, Row {
  customer: Name,
  email: Email?,
  address: Address,
  area: Area,
  fuel_id: Int,
  hours: WorkHours,
}

fn change_flue(staff: Staff<Text>, edit tx: Tx, id: Int, patch: http.Patch<Details>) -> Flue {
  rows = access.flues(staff)
  flue = error.found(tx.find<Flue>(rows, id))
  new = patch.applied_to(row.required(tx.one<Details>("select * from {rows} where id = {id}")))
  interval = chosen_interval(edit tx, new.fuel_id)
  due_on = due_dates.of_flue(flue.added_on, flue.last_visit_on, interval)
  if new.email != flue.email { reminder_state.forget(staff, edit tx, id) }

  changed = row.required(tx.execute_one<Flue>("""
    update {rows}
    set customer = {new.customer}, email = {new.email}, address = {new.address}, area = {new.area},
      fuel_id = {new.fuel_id}, hours = {new.hours}, due_on = {due_on}
    where id = {id} returning *
    """))
  changed.as_of(calendar.today())
}

fn chosen_interval(edit tx: Tx, fuel_id: Int) -> Interval {
  error.check_field("fuel_id", fuels.interval_of(edit tx, fuel_id), "isn't a fuel's id")
}

// A flue's stops go with it, and today's visited stops are what count a sweep's hours of work.
fn remove_flue(staff: Staff<Text>, edit tx: Tx, id: Int) {
  visited_stop = tx.one<Int>("""
    select flue_id from {access.stops(staff)} join {access.visits(staff)} using (flue_id, day)
    where flue_id = {id} and day = {calendar.today()}
    """)
  if visited_stop is not none {
    fail error.conflict(
      "its visit counts toward a sweep's hours today, so remove it tomorrow",
      code: "visited_today",
    )
  }

  tx.must_change("delete from {access.flues(staff)} where id = {id}")
}
