// Fuel types, and how often a flue that burns each is inspected.

import error
import json { Json }
import sql { Row }
import server/db { Page, Tx }
import server/http { Created, Staff }
import server/owned
import server/row_ids { Id }
import server/verbs { Verbs }
import ./access { Fuels }
import ./due_dates { Interval }
import ./fields { Name }

pub fn add_routes(edit router: http.Router<Text>) {
  router.read("GET /fuels", list_fuels)
  router.change("POST /fuels", add_fuel)
}

data Fuel is Json, Row { id: Id<Fuels>, name: Text, interval_months: Interval }

// What the office may set.
data Terms is Json { name: Name, interval_months: Interval }

fn list_fuels(staff: Staff<Text>, paging: owned.Wanted<100>) -> Page<Fuel> {
  db.page<Fuel>(access.fuels(staff), "id", paging.page())
}

fn add_fuel(staff: Staff<Text>, edit tx: Tx, new: Terms) -> Created<Fuel> {
  added = tx.execute_one<Fuel>("""
    insert into {access.fuels(staff)} (name, interval_months)
    values ({new.name}, {new.interval_months})
    on conflict (name) do nothing returning *
    """)
  Created(added else fail error.conflict("another fuel has that name", code: "name_taken"))
}

pub fn interval_of(edit tx: Tx, fuel_id: Int) -> Interval? {
  tx.find<Fuel>(access.readable_fuels(), fuel_id)?.interval_months
}
