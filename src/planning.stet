// Plans today's routes, and saves them. Only today can be planned, so a flue can't be waiting on
// two days' routes at once.

import error
import json { Json }
import time { Date }
import server/db { Tx }
import server/http { Staff }
import server/verbs { Verbs }
import ./access
import ./bookings
import ./calendar
import ./carryover { Carryover }
import ./day_plan { Stop }
import ./fields { WorkHours }
import ./limits
import ./people
import ./planner { FlueToPlace }
import ./saved_stops { SavedStop }

pub fn add_routes(edit router: http.Router<Text>) {
  router.with(limits.whole_book, group => group.change("POST /routes", plan_today))
}

// Every active sweep gets a route, unless their id is in `sweeps_off`. To start over is to keep
// only the stops that have been visited.
data Wanted is Json { cap_hours: WorkHours, sweeps_off: List<Text> = [], start_over: Bool = false }

// How many of the flues that are due, or are treated as due, went each way. The office has to
// ring the customers in `unplaced_bookings`.
data Planned is Json { day: Date, routed: Int, overflow: Int, unplaced_bookings: List<Int> }

fn plan_today(staff: Staff<Text>, edit tx: Tx, wanted: Wanted) -> Planned {
  // The stops that are removed are those that were given up. Those that are saved are a sound plan
  // for the rest of what was read, under the cap that was asked for.
  claim if succeeds { remove_stops returned _ and save_stops returned _ }
  claim before remove_stops(_, _, cleared_day, removed) {
    last calendar.today returned today
      and last carryover.decide returned left
      and cleared_day == today
      and removed == left.given_up
  }

  claim before save_stops(_, _, saved) {
    last calendar.today returned today
      and last working_sweeps returned working
      and last saved_stops.of_day(_, _, today) returned found
      and last due_flues(_, _, today) returned all_due
      and last carryover.decide(today, found, all_due, working, wanted.start_over) returned left
      and day_plan.is_sound(saved, today, left.waiting, working, left.kept, wanted.cap_hours)
      and day_plan.puts_bookings_first(
        saved, today, left.waiting, working, left.kept, wanted.cap_hours,
      )
  }

  (day, cap) = (calendar.today(), wanted.cap_hours)
  sweep_ids = working_sweeps(staff, edit tx, wanted.sweeps_off)
  earlier = saved_stops.of_day(staff, edit tx, day)
  due = due_flues(staff, edit tx, day)
  Carryover { kept, given_up, waiting } =
    carryover.decide(day, earlier, due, sweep_ids, wanted.start_over)
  added = day_plan.new_stops(day, waiting, sweep_ids, kept, cap) else fail cap_too_low(earlier, cap)

  remove_stops(staff, edit tx, day, given_up)
  save_routes(staff, edit tx, day, sweep_ids, cap)
  save_stops(staff, edit tx, added)
  overflow = waiting.size - added.size
  Planned {
    day,
    routed: due.size - overflow,
    overflow,
    unplaced_bookings: unplaced_bookings(day, waiting, added),
  }
}

// The ids of the day's booked flues that were left over, in the overflow list's order.
fn unplaced_bookings(day: Date, waiting: [FlueToPlace], added: [Stop]) -> List<Int> {
  placed = Set.of(added.map(stop => stop.flue_id))
  waiting
    .filter(flue => flue.booked_on == some(day) and not placed.has(flue.id))
    .sorted_by(flue => (flue.due_on, flue.id))
    .map(flue => flue.id)
}

// Starting over only helps if the visited stops fit.
fn cap_too_low(earlier: [SavedStop], cap: WorkHours) -> error.Error {
  visited = earlier.filter(each => each.is_visited).map(each => copy each.stop)
  if day_plan.hours_by_sweep(visited).any((_, hours) => hours > cap) {
    return error.conflict("a sweep has already worked more than that today", code: "cap_too_low")
  }

  error.conflict(
    "a sweep's route is already longer than that; start_over would keep only the visited stops",
    code: "cap_too_low",
  )
}

fn working_sweeps(staff: Staff<Text>, edit tx: Tx, sweeps_off: [Text]) -> List<Text> {
  sweeps = people.sweeps(staff, edit tx)
  if not sweeps_off.all(id => sweeps.any(sweep => sweep.id.value == id)) {
    fail error.with_field(error.bad_request("has an id that isn't a sweep's"), "sweeps_off")
  }

  sweeps
    .filter(sweep => sweep.is_active and not sweeps_off.has(sweep.id.value))
    .map(sweep => copy sweep.id.value)
}

fn due_flues(staff: Staff<Text>, edit tx: Tx, today: Date) -> List<FlueToPlace> {
  tx.all<FlueToPlace>("select * from {bookings.flues_due(staff, today, today)} order by id")
}

// A route that's left with no stops goes too.
fn remove_stops(staff: Staff<Text>, edit tx: Tx, day: Date, given_up: [Stop]) {
  (stops, flue_ids) = (access.stops(staff), given_up.map(stop => stop.flue_id))
  tx.execute("delete from {stops} where day = {day} and flue_id = any({flue_ids})")
  tx.execute("""
    delete from {access.routes(staff)} where day = {day} and not exists (
      select from {stops} where stop.day = route.day and stop.sweep_id = route.sweep_id)
    """)
}

// The cap goes on the routes that are left from an earlier plan too. moves.save_stop relies on
// their being written, even if the cap is the same.
fn save_routes(staff: Staff<Text>, edit tx: Tx, day: Date, sweep_ids: [Text], cap: WorkHours) {
  routes = access.routes(staff)
  tx.execute("update {routes} set cap_hours = {cap} where day = {day}")
  for sweep_id in sweep_ids {
    tx.execute("""
      insert into {routes} (day, sweep_id, cap_hours) values ({day}, {sweep_id}, {cap})
      on conflict (day, sweep_id) do nothing
      """)
  }
}

fn save_stops(staff: Staff<Text>, edit tx: Tx, added: [Stop]) {
  _ = tx.insert_all(access.stops(staff), added)
}
