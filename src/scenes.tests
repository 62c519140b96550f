// Helpers for the tests that run the real server beside an empty database, on a simulated network
// and clock. The clock starts on 2027-03-01, just after 09:00 UTC.

import json { Json }
import sql
import time { Date }
import server/db { Db, Schema }
import server/scenarios { Reply, TestClient, anonymous, as_user }
import server/test_db
import ./database
import ./fields { Hours }
import ./main

pub const owner_email: Str = "owner@example.com"
pub const password: Str = "soot and cinders"

pub fn with_server(scene: fn()) {
  settings: [Str] = ["OWNER_EMAIL={owner_email}", "OWNER_PASSWORD={password}"]
  test_db.run(main.main, database.Migrations.steps, settings: settings, scene)
}

pub fn try_login(email: Str, typed: Str = password) -> Reply {
  anonymous().post("/login", json.object().put("email", email).put("password", typed).finish())
}

pub fn owner() -> TestClient { as_user("owner").with_login(try_login(owner_email)) }

pub fn add_fuel(office: TestClient, months: Int) -> Int {
  body = json.object().put("name", "{months}-month fuel").put("interval_months", months)
  office.post("/fuels", body.finish()).int_at("id")
}

// Unlike the server's own record, this can hold bad values.
pub data TestFlue is Json {
  customer: Text = "Mrs Banks",
  email: Text? = none,
  address: Text = "17 Cherry Tree Lane",
  area: Text = "",
  fuel_id: Int,
  hours: Hours = 1,
  last_visit_on: Date? = none,
}

pub fn post_flue(office: TestClient, flue: TestFlue) -> Reply {
  office.post("/flues", json.encode(flue))
}

pub fn add_flue(office: TestClient, flue: TestFlue) -> Int { post_flue(office, flue).int_at("id") }

pub fn date(text: Str) -> Date { Date.parse(text) else panic("not a date") }

pub fn visit(client: TestClient, flue_id: Int, day: Str) -> Reply {
  client.post("/flues/{flue_id}/visits", json.object().put("day", day).finish())
}

// Sends a statement straight to the database, as a route with a bug might. Returns why it was
// refused, which is empty if it wasn't.
pub fn refusal_of(statement: sql.Statement) -> Text {
  with db.Pool = db.new_pool(), Db = test_db.of_scene() {
    _ = db.execute(statement) catch e { return e.operator_message() }
  }

  ""
}
