// Moves one of today's stops by hand. Nothing marks a stop as moved, so the next plan treats it
// like any other.

import error
import json { Json }
import sql { Row }
import time { Date }
import server/db { Tx }
import server/http { Staff }
import server/verbs { Verbs }
import ./access
import ./bookings
import ./calendar
import ./day_plan { Stop }
import ./fields { Hours, WorkHours }
import ./people { Person }
import ./planner { FlueToPlace }
import ./saved_stops { SavedStop }

pub fn add_routes(edit router: http.Router<Text>) {
  router.change("POST /flues/:id/stop", give_to_sweep)
  router.change("DELETE /flues/:id/stop", take_off_route)
}

data WhichSweep is Json { sweep_id: Text }

fn give_to_sweep(staff: Staff<Text>, edit tx: Tx, id: Int, which: WhichSweep) {
  // A sweep's finished work never leaves their route, and no other flue or day loses a stop.
  claim before remove_stop(_, _, day, flue_id) {
    last calendar.today returned today
      and last saved_stops.of_flue(_, _, today, id) returned found
      and day == today
      and flue_id == id
      and not is_visited(found)
  }

  // Nobody is given more than a day's work, or is sent to a booked flue before its day.
  claim before save_stop(_, _, saved) {
    last calendar.today returned today
      and last chosen_sweep(_, _, which.sweep_id) returned taker
      and last listed_flue(_, _, today, id, _) returned given
      and last route_of(_, _, today, saved.sweep_id) returned some(room)
      and saved.day == today
      and saved.flue_id == given.id
      and saved.hours == given.hours
      and saved.sweep_id == taker.id.value
      and taker.is_active
      and room.filled + saved.hours <= room.cap
      and planner.may_call(given, today)
  }

  // Unless the flue was theirs already, its old stop makes way for exactly one new one.
  claim if succeeds {
    last chosen_sweep returned taker
      and last saved_stops.of_flue returned found
      and save_stop.calls.size == (if is_theirs(found, taker) { 0 } else { 1 })
      and remove_stop.calls.size == save_stop.calls.size
  }

  today = calendar.today()
  sweep = chosen_sweep(staff, edit tx, which.sweep_id)
  present = saved_stops.of_flue(staff, edit tx, today, id)
  flue = listed_flue(staff, edit tx, today, id, is_routed: present is not none)
  route = route_of(staff, edit tx, today, sweep.id.value)
  stop = new_stop(today, flue, present, sweep, route) else return

  // An update would get past the database's rule on new stops.
  remove_stop(staff, edit tx, today, id)
  save_stop(staff, edit tx, stop)
}

// The overflow list isn't saved, so the flue is on it at once if it's due.
fn take_off_route(staff: Staff<Text>, edit tx: Tx, id: Int) {
  claim if succeeds { remove_stop returned _ }
  claim before remove_stop(_, _, day, flue_id) {
    last calendar.today returned today
      and last saved_stops.of_flue(_, _, today, id) returned found
      and day == today
      and flue_id == id
      and not is_visited(found)
  }

  today = calendar.today()
  present = saved_stops.of_flue(staff, edit tx, today, id)
    else fail error.not_found("that flue is on no route today")
  refuse_visited(present)
  remove_stop(staff, edit tx, today, id)
}

// ## The rules

data RouteHours is Row { cap: WorkHours, filled: Hours }

spec fn is_visited(present: SavedStop?) -> Bool { present is some(held) and held.is_visited }

spec fn is_theirs(present: SavedStop?, sweep: Person) -> Bool {
  present is some(held) and held.stop.sweep_id == sweep.id.value
}

// The stop that takes the place of the flue's `present` one. It's none if the flue is that sweep's
// already. `route` is the sweep's, if they have one that day.
fn new_stop(
  day: Date,
  flue: FlueToPlace,
  present: SavedStop?,
  sweep: Person,
  route: RouteHours?,
) -> Stop? {
  claim succeeds
    == (sweep.is_active
      and route is some(room)
      and (is_theirs(present, sweep)
        or (not is_visited(present)
          and planner.may_call(flue, day)
          and room.filled + flue.hours <= room.cap)))
  claim if succeeds { (result is none) == is_theirs(present, sweep) }

  if not sweep.is_active {
    fail error.conflict("that sweep is shut out", code: "shut_out")
  }

  RouteHours { cap, filled } =
    route else fail error.conflict("that sweep has no route today", code: "no_route")
  if present is some(held) {
    if held.stop.sweep_id == sweep.id.value { return none }
    refuse_visited(held)
  }

  if flue.is_booked_after(day) {
    fail error.conflict("that flue is booked for a later day", code: "booked_for_later")
  }

  if flue.hours > cap - filled {
    fail error.conflict("that would take the sweep's route over the cap", code: "over_cap")
  }

  Stop { day, flue_id: flue.id, sweep_id: sweep.id.value, hours: flue.hours }
}

// If a visited stop left its route, its sweep's hours of work could be given out again.
fn refuse_visited(present: SavedStop) {
  if present.is_visited {
    fail error.conflict(
      "that stop has been visited, and counts toward its sweep's hours today",
      code: "visited_today",
    )
  }
}

// ## Statements

// The id isn't sent to Postgres, whose refusal of a NUL wouldn't name the field.
fn chosen_sweep(staff: Staff<Text>, edit tx: Tx, sweep_id: Str) -> Person {
  sweeps = people.sweeps(staff, edit tx)
  chosen: Person? = sweeps.first_where(sweep => sweep.id.value == sweep_id)
  error.check_field("sweep_id", chosen, "isn't a sweep's id")
}

// A flue that has no stop is on the overflow list if it's due, or is treated as due.
fn listed_flue(
  staff: Staff<Text>,
  edit tx: Tx,
  today: Date,
  id: Int,
  is_routed: Bool,
) -> FlueToPlace {
  rows = if is_routed {
    access.flues(staff).read_only()
  } else {
    bookings.flues_due(staff, today, today)
  }

  tx.find<FlueToPlace>(rows, id)
    else fail error.not_found("that flue is on neither a route nor the overflow list today")
}

fn route_of(staff: Staff<Text>, edit tx: Tx, day: Date, sweep_id: Str) -> RouteHours? {
  tx.one<RouteHours>("""
    select cap_hours as cap, coalesce(sum(stop.hours), 0) as filled
    from {access.routes(staff)} left join {access.stops(staff)} using (day, sweep_id)
    where route.day = {day} and route.sweep_id = {sweep_id}
    group by cap_hours
    """)
}

// Its route stays listed, even if that's now empty.
fn remove_stop(staff: Staff<Text>, edit tx: Tx, day: Date, flue_id: Int) {
  tx.execute("delete from {access.stops(staff)} where day = {day} and flue_id = {flue_id}")
}

// If a plan or another move adds this flue's stop at the same time, Postgres may refuse one of them
// for a duplicate key, which isn't tried again. So each writes to the day's routes first, and the
// loser is run again on what the winner saved. Only locking the routes wouldn't do that.
fn save_stop(staff: Staff<Text>, edit tx: Tx, stop: Stop) {
  tx.execute("update {access.routes(staff)} set cap_hours = cap_hours where day = {stop.day}")
  tx.insert(access.stops(staff), stop)
}
