// The book of flues.

import error
import json { Json }
import sql { Row }
import time { Date }
import server/db { Page, Tx }
import server/http { Created, Staff }
import server/owned
import server/row
import server/row_ids { Id }
import server/verbs { Verbs }
import ./access { Flues }
import ./calendar
import ./fields { Address, Area, Email, Name, WorkHours }
import ./fuels { Fuel }

pub fn add_routes(edit router: http.Router<Text>) {
  router.read("GET /flues", list_flues)
  router.read("GET /flues/:id", show_flue)
  router.change("POST /flues", add_flue)
  router.change("DELETE /flues/:id", remove_flue)
}

pub data Flue is Row {
  id: Id<Flues>,
  customer: Text,
  email: Text?,
  address: Text,
  area: Text,
  fuel_id: Int,
  hours: WorkHours,
  added_on: Date,
  due_on: Date,
}

pub Flue is Json { writes_null = true }

data Filter is http.Query { due_by: Date? = none }

fn list_flues(staff: Staff<Text>, filter: Filter, paging: owned.Wanted<100>) -> Page<Flue> {
  var rows = access.flues(staff)
  if filter.due_by is some(day) { rows = rows.where("due_on <= {day}") }
  db.page<Flue>(rows, "id", paging.page())
}

fn show_flue(staff: Staff<Text>, id: Int) -> Flue {
  error.found(db.find<Flue>(access.flues(staff), id))
}

data NewFlue is Json {
  customer: Name,
  email: Email? = none,
  address: Address,
  area: Area = "",
  fuel_id: Int,
  hours: WorkHours,
}

fn add_flue(staff: Staff<Text>, edit tx: Tx, new: NewFlue) -> Created<Flue> {
  fuel = named_fuel(staff, edit tx, new.fuel_id)
  today = calendar.today()
  Created(row.required(tx.execute_one<Flue>("""
    insert into {access.flues(staff)}
      (customer, email, address, area, fuel_id, hours, added_on, due_on)
    values
      ({new.customer}, {new.email}, {new.address}, {new.area}, {fuel.id}, {new.hours}, {today}, {today})
    returning *
    """)))
}

fn named_fuel(staff: Staff<Text>, edit tx: Tx, fuel_id: Int) -> Fuel {
  error.check_field("fuel_id", tx.find<Fuel>(access.fuels(staff), fuel_id), "isn't a fuel's id")
}

fn remove_flue(staff: Staff<Text>, edit tx: Tx, id: Int) {
  tx.must_change("delete from {access.flues(staff)} where id = {id}")
}
