// A day's routes and its overflow list.

import error
import json { Json }
import sql { Row }
import time { Date }
import server/db { Tx }
import server/http { SignedIn, Staff }
import server/verbs { Verbs }
import ./access { RouteRows }
import ./bookings
import ./calendar
import ./fields { Hours }
import ./limits
import ./sheet_line { Line, flue_columns, present_booking }

pub fn add_routes(edit router: http.Router<Text>) {
  router.with(limits.whole_book, group => group.query("GET /routes", of_day))
  router.query("GET /my-route", show_own_route)
}

pub data Route is Json {
  sweep_id: Text,
  sweep: Text,
  cap_hours: Hours,
  total_hours: Hours,
  stops: List<Line>,
}

pub data Sheet is Json { day: Date, routes: List<Route>, overflow: List<Line> }

// The day is today if it's left out.
pub data WhichDay is http.Query { day: Date? = none }

pub fn of_day(staff: Staff<Text>, edit tx: Tx, which: WhichDay) -> Sheet {
  day = which.day else calendar.today()
  routes = routes_on(access.every_route(staff), edit tx, day)
  Sheet { day, routes, overflow: overflow_on(staff, edit tx, day) }
}

fn show_own_route(caller: SignedIn<Text>, edit tx: Tx, which: WhichDay) -> Route {
  day = which.day else calendar.today()
  [route] = routes_on(access.own_route(caller, day), edit tx, day)
    else fail error.not_found("you have no route that day")
  route
}

data Heading is Row { sweep_id: Text, sweep: Text, cap_hours: Hours }

fn routes_on(rows: RouteRows, edit tx: Tx, day: Date) -> List<Route> {
  headings = tx.all<Heading>("""
    select sweep_id, person.name as sweep, cap_hours
    from {rows.routes} join {rows.people} on person.id = route.sweep_id
    where route.day = {day} order by person.name, person.id
    """)

  var routes = List<Route>()
  for heading in take headings {
    Heading { sweep_id, sweep, cap_hours } = take heading
    stops = lines_of_route(rows, edit tx, day, sweep_id)
    total_hours = stops.sum(stop => stop.hours)
    routes.push(Route { sweep_id, sweep, cap_hours, total_hours, stops })
  }

  routes
}

data StopRow is Row { line: Line, stop_hours: Hours }

fn lines_of_route(rows: RouteRows, edit tx: Tx, day: Date, sweep_id: Str) -> List<Line> {
  today = calendar.today()
  stops = tx.all<StopRow>("""
    select {flue_columns}, visit.day is not null as is_visited, {present_booking(today)},
      stop.hours as stop_hours
    from {rows.stops}
      join {rows.flues} on flue.id = stop.flue_id
      join {access.readable_fuels()} on fuel.id = flue.fuel_id
      left join {rows.visits} on visit.flue_id = stop.flue_id and visit.day = stop.day
    where stop.day = {day} and stop.sweep_id = {sweep_id}
    order by lower(area), address, flue.id
    """)

  var lines = List<Line>()
  for stop in take stops {
    StopRow { line, stop_hours } = take stop
    lines.push(line.as_stop(stop_hours, is_today: day == today))
  }

  lines
}

// The list isn't saved with the plan. It's every due flue that has no stop, so one that's added or
// falls due after the day was planned is on it too.
fn overflow_on(staff: Staff<Text>, edit tx: Tx, day: Date) -> List<Line> {
  today = calendar.today()
  var lines = tx.all<Line>("""
    select {flue_columns}, false as is_visited, {present_booking(today)}
    from {bookings.flues_due(staff, day, today)}
      join {access.readable_fuels()} on fuel.id = flue.fuel_id
    where not exists (
      select from {access.stops(staff)} where stop.flue_id = flue.id and stop.day = {day})
    order by due_on, flue.id
    """)

  // The day's bookings go first. If Postgres did this, it couldn't take its order from an index.
  lines.sort_by(line => line.booked_on != some(day))
  lines
}
