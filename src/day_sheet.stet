// A day's routes and its overflow list.

import json { Json }
import sql { Row }
import time { Date }
import server/db { Tx }
import server/http { Staff }
import server/verbs { Verbs }
import ./access
import ./calendar
import ./fields { Hours }
import ./limits

pub fn add_routes(edit router: http.Router<Text>) {
  router.with(limits.whole_book, group => group.query("GET /routes", of_day))
}

pub data Line is Json, Row {
  flue_id: Int,
  customer: Text,
  address: Text,
  area: Text,
  fuel: Text,
  due_on: Date,
  hours: Hours,
  is_visited: Bool,
}

pub data Route is Json {
  sweep_id: Text,
  sweep: Text,
  cap_hours: Hours,
  total_hours: Hours,
  stops: List<Line>,
}

pub data Sheet is Json { day: Date, routes: List<Route>, overflow: List<Line> }

// The day is today if it's left out.
pub data WhichDay is http.Query { day: Date? = none }

pub fn of_day(staff: Staff<Text>, edit tx: Tx, which: WhichDay) -> Sheet {
  day = which.day else calendar.today()
  Sheet { day, routes: routes_on(staff, edit tx, day), overflow: overflow_on(staff, edit tx, day) }
}

data Heading is Row { sweep_id: Text, sweep: Text, cap_hours: Hours }

fn routes_on(staff: Staff<Text>, edit tx: Tx, day: Date) -> List<Route> {
  headings = tx.all<Heading>("""
    select sweep_id, person.name as sweep, cap_hours
    from {access.routes(staff)} join {access.people(staff)} on person.id = route.sweep_id
    where route.day = {day} order by person.name, person.id
    """)

  var routes = List<Route>()
  for heading in take headings {
    Heading { sweep_id, sweep, cap_hours } = take heading
    stops = stops_on(staff, edit tx, day, sweep_id)
    total_hours = stops.sum(stop => stop.hours)
    routes.push(Route { sweep_id, sweep, cap_hours, total_hours, stops })
  }

  routes
}

fn stops_on(staff: Staff<Text>, edit tx: Tx, day: Date, sweep_id: Str) -> List<Line> {
  tx.all<Line>("""
    select stop.flue_id, customer, address, area, fuel.name as fuel, due_on, stop.hours,
      visit.day is not null as is_visited
    from {access.stops(staff)}
      join {access.flues(staff)} on flue.id = stop.flue_id
      join {access.readable_fuels()} on fuel.id = flue.fuel_id
      left join {access.visits(staff)} on visit.flue_id = stop.flue_id and visit.day = stop.day
    where stop.day = {day} and stop.sweep_id = {sweep_id}
    order by lower(area), address, flue.id
    """)
}

// The list isn't saved with the plan. It's every due flue that has no stop, so one that's added or
// falls due after the day was planned is on it too.
fn overflow_on(staff: Staff<Text>, edit tx: Tx, day: Date) -> List<Line> {
  tx.all<Line>("""
    select flue.id as flue_id, customer, address, area, fuel.name as fuel, due_on, hours,
      false as is_visited
    from {access.flues(staff)} join {access.readable_fuels()} on fuel.id = flue.fuel_id
    where due_on <= {day} and not exists (
      select from {access.stops(staff)} where stop.flue_id = flue.id and stop.day = {day})
    order by due_on, flue.id
    """)
}
