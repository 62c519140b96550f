// Helpers for the tests that run the real server beside an empty database, on a simulated network
// and clock. The clock starts on 2027-03-01, just after 09:00 UTC.

import csv
import json { Json }
import sql
import time { Date }
import server/db { Db, Schema }
import server/scenarios { PeerResponse, Reply, TestClient, anonymous, as_user }
import server/test_db
import ./access { Role }
import ./database
import ./day_sheet { Sheet }
import ./fields { Hours }
import ./main

pub const owner_email: Str = "owner@example.com"
pub const password: Str = "soot and cinders"

pub fn with_server(scene: fn()) { with_upgrade(database.Migrations.steps, [], scene) }

// The database begins with only those steps and rows, and the server runs the other steps.
pub fn with_upgrade(steps: [db.Step], inserts: [Sql], scene: fn()) {
  settings: [Str] = [
    "OWNER_EMAIL={owner_email}",
    "OWNER_PASSWORD={password}",
    "SMTP={scenarios.mail_relay_address("smtp")}",
    "MAIL_FROM=office@example.com",
  ]
  test_db.run(main.main, steps, settings: settings, inserts: inserts, scene)
}

// A scene begins just after 09:00 UTC. Each of these has a day that begins at another hour, and
// none has summer time.
pub table Place | zone: Str            | hours_ahead: Int | first_day: Str | hours_to_midnight: Int {
  greenwich     | "UTC"                | 0                | "2027-03-01"   | 15
  far_east      | "Pacific/Kiritimati" | 14               | "2027-03-01"   | 1
  far_west      | "Pacific/Pago_Pago"  | -11              | "2027-02-28"   | 2
}

// How the mail relay behaves. The last two take the mail, and don't confirm it.
pub table Relay | response: PeerResponse {
  working       | :ok
  down          | :down
  refusing      | :status(550)
  deferring     | :status(450)
  hanging_up    | :drop
  silent        | :stall
}

pub fn try_login(email: Str, typed: Str = password) -> Reply {
  anonymous().post("/login", json.object().put("email", email).put("password", typed).finish())
}

pub fn signed_in(name: Str) -> TestClient {
  as_user(name).with_login(try_login("{name}@example.com"))
}

pub fn owner() -> TestClient { signed_in("owner") }

pub fn invite(staff: TestClient, name: Str, role: Role = :sweep) -> Reply {
  body = json.object().put("name", name).put("email", "{name}@example.com").put("role", role.name)
  staff.post("/people", body.finish())
}

// Takes the step, and returns the code in the mail that it causes.
pub fn code_mailed_to(email: Str, step: fn()) -> Text {
  since = scenarios.checkpoint()
  step()
  expect scenarios.becomes_true(20s, () => not since.outgoing_calls("MAIL {email}").is_empty())
  mail = scenarios.last_as_reply(since.outgoing_calls("MAIL {email}"))
  copy (mail.body.words().last() else panic("the mail is empty"))
}

pub fn set_password(code: Str, new: Str = password) -> Reply {
  anonymous().post("/password", json.object().put("code", code).put("password", new).finish())
}

pub data Colleague { id: Text, client: TestClient }

pub fn join(name: Str, role: Role = :sweep) -> Colleague {
  email = "{name}@example.com"
  code = code_mailed_to(email, () => { expect invite(owner(), name, role).status() == 201 })
  expect set_password(code).status() == 204
  login = try_login(email)
  Colleague { id: login.text_at("id"), client: as_user(name).with_login(login) }
}

pub fn set_active(staff: TestClient, id: Str, is_active: Bool) -> Reply {
  staff.patch("/people/{id}", json.object().put("is_active", is_active).finish())
}

pub fn add_fuel(office: TestClient, months: Int) -> Int {
  body = json.object().put("name", "{months}-month fuel").put("interval_months", months)
  office.post("/fuels", body.finish()).int_at("id")
}

// Unlike the server's own record, this can hold bad values.
pub data TestFlue is Json {
  customer: Text = "Mrs Banks",
  email: Text? = none,
  address: Text = "17 Cherry Tree Lane",
  area: Text = "",
  fuel_id: Int,
  hours: Hours = 1,
  last_visit_on: Date? = none,
}

pub fn post_flue(office: TestClient, flue: TestFlue) -> Reply {
  office.post("/flues", json.encode(flue))
}

pub fn add_flue(office: TestClient, flue: TestFlue) -> Int { post_flue(office, flue).int_at("id") }

pub fn date(text: Str) -> Date { Date.parse(text) else panic("not a date") }

pub fn visit(client: TestClient, flue_id: Int, day: Str) -> Reply {
  client.post("/flues/{flue_id}/visits", json.object().put("day", day).finish())
}

data TestBooking is Json { day: Text, note: Text? }

pub fn book(client: TestClient, flue_id: Int, day: Str, note: Text? = none) -> Reply {
  client.post("/flues/{flue_id}/booking", json.encode(TestBooking { day, note }))
}

pub fn cancel(client: TestClient, flue_id: Int) -> Reply {
  client.delete("/flues/{flue_id}/booking")
}

// Adds a sweep who hasn't chosen a password, and returns their id.
pub fn add_sweep(office: TestClient, name: Str) -> Text { invite(office, name).text_at("id") }

// Adds a fuel with a 12-month interval, whose id it returns, and flues that are due today.
pub fn add_due_flues(office: TestClient, visit_hours: [Hours]) -> Int {
  fuel_id = add_fuel(office, 12)
  for hours in visit_hours { _ = add_flue(office, TestFlue { fuel_id, hours }) }
  fuel_id
}

// Adds that fuel, and flues that each take those hours. The first are due today, and the others on
// 2027-06-01.
pub fn add_flues(office: TestClient, due: Size, not_due: Size, hours: Hours) {
  fuel_id = add_due_flues(office, List.filled(due, hours))
  for _ in 0..not_due {
    _ = add_flue(office, TestFlue { fuel_id, hours, last_visit_on: date("2026-06-01") })
  }
}

data TestPlan is Json { cap_hours: Hours, sweeps_off: List<Text>, start_over: Bool? = none }

pub fn plan(office: TestClient, cap_hours: Hours, off: [Text] = []) -> Reply {
  office.post("/routes", json.encode(TestPlan { cap_hours, sweeps_off: off }))
}

pub fn start_over(office: TestClient, cap_hours: Hours, off: [Text] = []) -> Reply {
  office.post("/routes", json.encode(TestPlan { cap_hours, sweeps_off: off, start_over: true }))
}

pub fn give(client: TestClient, flue_id: Int, sweep_id: Str) -> Reply {
  client.post("/flues/{flue_id}/stop", json.object().put("sweep_id", sweep_id).finish())
}

pub fn take_off(client: TestClient, flue_id: Int) -> Reply {
  client.delete("/flues/{flue_id}/stop")
}

pub fn resend(client: TestClient) -> Reply { client.post("/reminders/resend", "\{}") }

// Each route's sweep and flues, and then the overflow list.
pub fn summary(office: TestClient, query: Str = "") -> Text {
  sheet = json.decode<Sheet>(office.get("/routes{query}").body)
  routes = sheet.routes.map(route => "{route.sweep} {route.stops.map(stop => stop.flue_id)}, ")
  "{routes.join("")}overflow {sheet.overflow.map(line => line.flue_id)}"
}

// Each row, with bars between its cells.
pub fn csv_rows(reply: Reply) -> List<Text> {
  csv.rows(reply.body.trim_prefix("\u{feff}"), ',').map(row => row.join("|"))
}

// Sends a statement straight to the database, as a route with a bug might. Returns why it was
// refused, which is empty if it wasn't.
pub fn refusal_of(statement: sql.Statement) -> Text {
  with db.Pool = db.new_pool(), Db = test_db.of_scene() {
    _ = db.execute(statement) catch e { return e.operator_message() }
  }

  ""
}
