// Fuel types, and how often a flue that burns each is inspected.

import error
import json { Json }
import sql { Row }
import time { Date }
import server/db { Page, Tx }
import server/http { Created, Staff }
import server/owned
import server/row_ids { Id }
import server/verbs { Verbs }
import ./access { Fuels }
import ./due_dates { Interval }
import ./fields { Name }
import ./limits

pub fn add_routes(edit router: http.Router<Text>) {
  router.read("GET /fuels", list_fuels)
  router.change("POST /fuels", add_fuel)

  // A new interval moves every flue that burns the fuel.
  router.with(limits.whole_book, group => group.change("PATCH /fuels/:id", change_fuel))
}

data Fuel is Json, Row { id: Id<Fuels>, name: Name, interval_months: Interval }

// What the office may set.
data Terms is Json { name: Name, interval_months: Interval }

fn list_fuels(staff: Staff<Text>, paging: owned.Wanted<100>) -> Page<Fuel> {
  db.page<Fuel>(access.fuels(staff), "id", paging.page())
}

fn add_fuel(staff: Staff<Text>, edit tx: Tx, new: Terms) -> Created<Fuel> {
  added = tx.execute_one<Fuel>("""
    insert into {access.fuels(staff)} (name, interval_months)
    values ({new.name}, {new.interval_months})
    on conflict (name) do nothing returning *
    """)
  Created(added else fail name_taken())
}

fn name_taken() -> error.Error {
  error.conflict("another fuel has that name", code: "name_taken")
}

fn change_fuel(staff: Staff<Text>, edit tx: Tx, id: Int, patch: http.Patch<Terms>) -> Fuel {
  rows = access.fuels(staff)
  before = error.found(tx.find<Fuel>(rows, id))
  terms = patch.applied_to(Terms { name: before.name, interval_months: before.interval_months })
  namesake = tx.one<Int>("select id from {rows} where name = {terms.name} and id <> {id}")
  if namesake is not none { fail name_taken() }

  after = Fuel { id: before.id, name: terms.name, interval_months: terms.interval_months }
  tx.save(rows, before, after)
  if terms.interval_months != before.interval_months {
    move_due_dates(staff, edit tx, id, terms.interval_months)
  }

  after
}

// This sends a statement for each day on which flues were last visited, and not for each flue.
fn move_due_dates(staff: Staff<Text>, edit tx: Tx, fuel_id: Int, interval: Interval) {
  flues = access.flues(staff).where("fuel_id = {fuel_id}")
  days = tx.all<Date>("select distinct last_visit_on from {flues} where last_visit_on is not null")
  for day in days {
    due_on = due_dates.after_past_visit(day, interval)
    tx.execute("update {flues} set due_on = {due_on} where last_visit_on = {day}")
  }
}

pub fn interval_of(edit tx: Tx, fuel_id: Int) -> Interval? {
  tx.find<Fuel>(access.readable_fuels(), fuel_id)?.interval_months
}
