// Who is calling, and which rows they may reach. A statement takes each table from one of these
// functions, so a handler can't reach rows that its caller shouldn't.

import error
import json { Json }
import sql { Everyone, Row, Rows, Writable }
import time { Date }
import server/http { MaybeStaff, SignedIn, Staff }
import server/members
import server/members_sql
import server/rate
import server/row_ids
import server/tables
import server/verbs
import ./calendar

// ## Callers

// In order of rank, since the library knows a role by its number. The office and the owner are both
// `http.Staff`.
pub type Role = sweep | office | owner
pub Role is Json
pub Role is Row

pub const accounts = members_sql.Accounts { options: members.Options { names: :emails } }

// The library would let the office add a peer, whom they then couldn't shut out.
pub fn permission_to_add(staff: Staff<Text>, role: Role) -> members.Permission {
  if Int(role) >= staff.role {
    fail error.forbidden("you can only add people below your own role", code: "outranked")
  }

  members.as_staff(staff)
}

// A sweep or a member of staff, on a route that changes the book.
pub check Worker { pub readonly caller: SignedIn<Text>, pub readonly staff: Staff<Text>? }

// A change with an idempotency key leaves a row for a day. The longest route has 2,400 stops, so
// this lets a sweep send each of them twice.
const sweep_changes = rate.Rate { name: "sweep_changes", n: 5_000, per: 24h }

pub Worker is verbs.Caller<Text> {
  checks = []

  fn enter(by: MaybeStaff<Text>, _: http.Request) {
    if by.staff is none { rate.enforce(sweep_changes, by.caller.id) }
  }

  fn admit(take by: MaybeStaff<Text>, _: (), edit _tx: verbs.NoDatabase) -> Worker {
    Worker { caller: by.caller, staff: by.staff }
  }
}

// ## Tables

pub type People {}
People is tables.Shared { name = "person" }

pub People is row_ids.Table {
  fn column() -> row_ids.Column { People.whole().ids_in("id") }
}

pub fn people(_: Staff<Text>) -> Writable<People, Everyone> { People.rows() }

pub fn own_person(member_id: Str) -> Writable<People, Everyone> {
  People.rows().restrict_to("id = {member_id}")
}

pub type Fuels {}
Fuels is tables.Shared { name = "fuel" }

pub Fuels is row_ids.Table {
  Key = Int
  fn column() -> row_ids.Column { Fuels.whole().ids_in("id") }
}

pub fn fuels(_: Staff<Text>) -> Writable<Fuels, Everyone> { Fuels.rows() }

// Whoever records a visit needs the fuel's interval.
pub fn readable_fuels() -> Rows<Fuels> { Fuels.rows().read_only() }

pub type Flues {}
Flues is tables.Shared { name = "flue" }

pub Flues is row_ids.Table {
  Key = Int
  fn column() -> row_ids.Column { Flues.whole().ids_in("id") }
}

pub fn flues(_: Staff<Text>) -> Writable<Flues, Everyone> { Flues.rows() }

// Every flue, with no caller. package.stet lets only reminder_state.stet call this.
pub fn flues_for_reminders() -> Writable<Flues, Everyone> { Flues.rows() }

pub type Visits {}
Visits is tables.Shared { name = "visit" }

pub fn visits(_: Staff<Text>) -> Writable<Visits, Everyone> { Visits.rows() }

pub type Routes {}
Routes is tables.Shared { name = "route" }

pub fn routes(_: Staff<Text>) -> Writable<Routes, Everyone> { Routes.rows() }

pub type Stops {}
Stops is tables.Shared { name = "stop" }

pub fn stops(_: Staff<Text>) -> Writable<Stops, Everyone> { Stops.rows() }

// ## What a sweep reaches

// The rows that routes are shown from.
pub data RouteRows {
  routes: Rows<Routes>,
  stops: Rows<Stops>,
  flues: Rows<Flues>,
  visits: Rows<Visits>,
  people: Rows<People>,
}

pub fn every_route(staff: Staff<Text>) -> RouteRows {
  RouteRows {
    routes: routes(staff).read_only(),
    stops: stops(staff).read_only(),
    flues: flues(staff).read_only(),
    visits: visits(staff).read_only(),
    people: people(staff).read_only(),
  }
}

pub fn own_route(caller: SignedIn<Text>, day: Date) -> RouteRows {
  routes = route_if_recent(caller, day)
  stops = stops_of_routes(routes)
  RouteRows {
    routes,
    flues: flues_at(stops).read_only(),
    visits: Visits.rows().where("flue_id in (select stop.flue_id from {stops})").read_only(),
    people: own_person(caller.id).read_only(),
    stops,
  }
}

// The office can record a visit to any flue, and a sweep to those on their route for that day.
pub fn flues_to_visit(user: Worker, day: Date) -> Writable<Flues, Everyone> {
  if user.staff is some(staff) { return flues(staff) }
  flues_at(stops_of_routes(route_if_recent(user.caller, day)))
}

pub fn own_visits(caller: SignedIn<Text>) -> Writable<Visits, Everyone> {
  Visits.rows().restrict_to("recorded_by = {caller.id}")
}

// How long after its day a sweep can still use a route.
const days_of_grace = 7

// A sweep reaches stops and flues only through this, so an older route is as if it had never been
// theirs.
fn route_if_recent(caller: SignedIn<Text>, day: Date) -> Rows<Routes> {
  oldest = calendar.today().plus_days(-days_of_grace) else panic("the clock is past the year 1")
  Routes.rows().where("sweep_id = {caller.id} and day = {day} and day >= {oldest}").read_only()
}

fn stops_of_routes(routes: Rows<Routes>) -> Rows<Stops> {
  Stops.rows()
    .where("(day, sweep_id) in (select route.day, route.sweep_id from {routes})")
    .read_only()
}

fn flues_at(stops: Rows<Stops>) -> Writable<Flues, Everyone> {
  Flues.rows().where("id in (select stop.flue_id from {stops})")
}
