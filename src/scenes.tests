// Helpers for the tests that run the real server beside an empty database, on a simulated network
// and clock. The clock starts on 2027-03-01, just after 09:00 UTC.

import json { Json }
import server/db { Schema }
import server/scenarios { Reply, TestClient, anonymous, as_user }
import server/test_db
import ./database
import ./fields { Hours }
import ./main

pub const owner_email: Str = "owner@example.com"
pub const password: Str = "soot and cinders"

pub fn with_server(scene: fn()) {
  settings: [Str] = ["OWNER_EMAIL={owner_email}", "OWNER_PASSWORD={password}"]
  test_db.run(main.main, database.Migrations.steps, settings: settings, scene)
}

pub fn try_login(email: Str, typed: Str = password) -> Reply {
  anonymous().post("/login", json.object().put("email", email).put("password", typed).finish())
}

pub fn owner() -> TestClient { as_user("owner").with_login(try_login(owner_email)) }

pub fn add_fuel(office: TestClient, months: Int) -> Int {
  body = json.object().put("name", "{months}-month fuel").put("interval_months", months)
  office.post("/fuels", body.finish()).int_at("id")
}

// Unlike the server's own record, this can hold bad values.
pub data TestFlue is Json {
  customer: Text = "Mrs Banks",
  email: Text? = none,
  address: Text = "17 Cherry Tree Lane",
  area: Text = "",
  fuel_id: Int,
  hours: Hours = 1,
}

pub fn post_flue(office: TestClient, flue: TestFlue) -> Reply {
  office.post("/flues", json.encode(flue))
}
