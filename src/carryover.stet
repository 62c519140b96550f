// Decides what's left of the day's earlier plan when the office plans again.

import time { Date }
import ./day_plan { Stop }
import ./planner { FlueToPlace }
import ./saved_stops { SavedStop }

// `waiting` is the due flues that have no stop among those that are kept.
pub data Carryover { kept: List<Stop>, given_up: List<Stop>, waiting: List<FlueToPlace> }

// A sweep who works from paper may have done a stop that isn't yet visited in the book. So it stays
// theirs, and its hours count, for as long as it's still the job that they were given.
spec fn stays(
  each: SavedStop,
  day: Date,
  due: [FlueToPlace],
  sweep_ids: [Text],
  start_over: Bool,
) -> Bool {
  if each.is_visited { return true }
  not start_over and sweep_ids.has(each.stop.sweep_id) and any flue in due {
    flue.id == each.stop.flue_id and flue.hours == each.stop.hours and planner.may_call(flue, day)
  }
}

pub fn decide(
  day: Date,
  earlier: [SavedStop],
  due: [FlueToPlace],
  sweep_ids: [Text],
  start_over: Bool,
) -> Carryover {
  claim result.kept
    == earlier.filter(each => stays(each, day, due, sweep_ids, start_over)).map(each => each.stop)
  claim result.given_up
    == earlier
      .filter(each => not stays(each, day, due, sweep_ids, start_over))
      .map(each => each.stop)

  // No due flue is forgotten, and none that has a stop can be given a second.
  claim result.waiting == due.filter(flue => every stop in result.kept { stop.flue_id != flue.id })

  working = Set.of(sweep_ids)
  jobs =
    Set.of(due.filter(flue => not flue.is_booked_after(day)).map(flue => (flue.id, flue.hours)))
  var kept = List<Stop>(), given_up = List<Stop>()
  for at, each in earlier {
    invariant kept
      == earlier[..at]
        .filter(done => stays(done, day, due, sweep_ids, start_over))
        .map(done => done.stop)
    invariant given_up
      == earlier[..at]
        .filter(done => not stays(done, day, due, sweep_ids, start_over))
        .map(done => done.stop)

    stop = each.stop
    is_unchanged = working.has(stop.sweep_id) and jobs.has((stop.flue_id, stop.hours))
    if each.is_visited or (is_unchanged and not start_over) {
      kept.push(stop)
    } else {
      given_up.push(stop)
    }
  }

  routed = Set.of(kept.map(stop => stop.flue_id))
  prove every id: Int {
    routed.has(id) == any stop in kept { stop.flue_id == id }
  }

  Carryover { kept, given_up, waiting: due.filter(flue => not routed.has(flue.id)) }
}
