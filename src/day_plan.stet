// Takes the rows that were read to the planner, and turns its answer into the rows to save.

import sql { Row }
import time { Date }
import ./fields { Hours, WorkHours }
import ./planner { FlueToPlace, Placement }

pub data Stop is Row { day: Date, flue_id: Int, sweep_id: Text, hours: WorkHours }

spec fn hours_of(sweep_id: Str, stops: [Stop]) -> Hours {
  stops.sum(stop => if stop.sweep_id == sweep_id { stop.hours } else { 0 })
}

// The hours of those stops whose flues are booked for the day.
spec fn booked_hours_of(sweep_id: Str, stops: [Stop], day: Date, due: [FlueToPlace]) -> Hours {
  stops.sum(stop => {
    is_promised = any flue in due { flue.id == stop.flue_id and planner.is_booked_for(flue, day) }
    if stop.sweep_id == sweep_id and is_promised { stop.hours } else { 0 }
  })
}

// What has to be true of the stops that a plan adds to those that were `kept` from an earlier one.
pub spec fn is_sound(
  added: [Stop],
  day: Date,
  due: [FlueToPlace],
  sweep_ids: [Text],
  kept: [Stop],
  cap: Hours,
) -> Bool {
  are_all_wanted = every stop in added {
    stop.day == day and sweep_ids.has(stop.sweep_id) and any flue in due {
      flue.id == stop.flue_id and flue.hours == stop.hours and planner.may_call(flue, day)
    }
  }

  has_no_repeat = every id: Int {
    added.count(stop => stop.flue_id == id) <= due.count(flue => flue.id == id)
  }

  is_under_cap = every id: Text { hours_of(id, kept) + hours_of(id, added) <= cap }
  is_full = every flue in due {
    not planner.may_call(flue, day)
      or (any stop in added { stop.flue_id == flue.id })
      or every id in sweep_ids { hours_of(id, kept) + hours_of(id, added) + flue.hours > cap }
  }

  are_all_wanted and has_no_repeat and is_under_cap and is_full
}

// Only kept stops and other bookings can crowd out a flue that's booked for the day.
pub spec fn puts_bookings_first(
  added: [Stop],
  day: Date,
  due: [FlueToPlace],
  sweep_ids: [Text],
  kept: [Stop],
  cap: Hours,
) -> Bool {
  every flue in due {
    not planner.is_booked_for(flue, day)
      or (any stop in added { stop.flue_id == flue.id })
      or every id in sweep_ids {
        hours_of(id, kept) + booked_hours_of(id, added, day, due) + flue.hours > cap
      }
  }
}

// Returns none only if a sweep's kept stops are over the cap, even if that sweep is off now.
pub fn new_stops(
  day: Date,
  due: [FlueToPlace],
  sweep_ids: [Text],
  kept: [Stop],
  cap: WorkHours,
) -> List<Stop>? {
  require every at in 0..sweep_ids.size {
    every before in 0..at { sweep_ids[before] != sweep_ids[at] }
  }

  claim match result {
    some(added) => is_sound(added, day, due, sweep_ids, kept, cap)
    none => any id: Text { hours_of(id, kept) > cap }
  }

  claim if result is some(added) { puts_bookings_first(added, day, due, sweep_ids, kept, cap) }

  filled = hours_by_sweep(kept)
  if filled.any((_, hours) => hours > cap) { return none }
  ready = due.filter(flue => not flue.is_booked_after(day))
  placements = planner.plan(day, ready, sweep_ids.map(id => filled.get(id) else 0), cap)
  stops = to_stops(day, placements, sweep_ids)
  prove every id: Int {
    placements.count(each => each.flue.id == id) == ready.count(flue => flue.id == id)
  } by {
    prove placements.count(each => each.flue.id == id)
      == placements.map(each => each.flue).count(flue => flue.id == id)
  }

  prove every flue in due {
    if planner.may_call(flue, day) {
      any each in placements { each.flue == flue }
    }
  }

  prove every each in placements { due.has(each.flue) and planner.may_call(each.flue, day) }

  stops
}

pub fn hours_by_sweep(stops: [Stop]) -> Map<Text, Hours> {
  claim every id: Text { (result.get(id) else 0) == hours_of(id, stops) }

  var totals = Map<Text, Hours>()
  for at, stop in stops {
    invariant every id: Text { (totals.get(id) else 0) == hours_of(id, stops[..at]) }

    totals.get_or_insert(stop.sweep_id, 0) += stop.hours
  }

  totals
}

fn to_stops(day: Date, placements: [Placement], sweep_ids: [Text]) -> List<Stop> {
  proved require every at in 0..sweep_ids.size {
    every before in 0..at { sweep_ids[before] != sweep_ids[at] }
  }

  claim every route, id in sweep_ids { hours_of(id, result) == planner.hours_on(route, placements) }
  claim every due: List<FlueToPlace> {
    if every each in placements { due.has(each.flue) } {
      every route, id in sweep_ids {
        booked_hours_of(id, result, day, due) >= planner.booked_hours_on(route, day, placements)
      }
    }
  }

  claim every id: Text { sweep_ids.has(id) or hours_of(id, result) == 0 }
  claim every id: Int {
    result.count(stop => stop.flue_id == id) <= placements.count(each => each.flue.id == id)
  }

  claim every stop in result {
    stop.day == day and sweep_ids.has(stop.sweep_id) and any each in placements {
      each.flue.id == stop.flue_id and each.flue.hours == stop.hours
    }
  }

  claim every each in placements {
    each.route is none or any stop in result { stop.flue_id == each.flue.id }
  }

  var stops = List<Stop>()
  for at, each in placements {
    invariant every id: Int {
      stops.count(stop => stop.flue_id == id) <= placements[..at].count(done => done.flue.id == id)
    }

    route = each.route else continue
    stops.push(Stop {
      day,
      flue_id: each.flue.id,
      sweep_id: sweep_ids[route],
      hours: each.flue.hours,
    })
  }

  stops
}
