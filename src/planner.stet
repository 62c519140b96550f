// Shares the flues that are due among the day's routes.

import sql { Row }
import time { Date }
import unicode
import ./fields { Hours, WorkHours }

// What a plan or a move has to know of a flue. `booked_on` may be a day that has passed, which
// counts for nothing.
pub data FlueToPlace is Row {
  id: Int,
  due_on: Date,
  area: Text,
  hours: WorkHours,
  booked_on: Date?,
}

pub fn FlueToPlace.is_booked_after(self, day: Date) -> Bool {
  claim result == not may_call(self, day)

  @booked_on is some(booked_on) and booked_on > day
}

// No sweep calls at a booked flue before its day.
pub spec fn may_call(flue: FlueToPlace, day: Date) -> Bool { (flue.booked_on else day) <= day }

// `route` is a position in the list of routes, or none for the overflow list.
pub data Placement { flue: FlueToPlace, route: Size? }

pub spec fn hours_on(route: Int, placements: [Placement]) -> Hours {
  placements.sum(each => if each.route is some(at) and at == route { each.flue.hours } else { 0 })
}

pub spec fn is_booked_for(flue: FlueToPlace, day: Date) -> Bool { flue.booked_on == some(day) }

pub spec fn booked_hours_on(route: Int, day: Date, placements: [Placement]) -> Hours {
  placements.sum(each => {
    if each.route is some(at) and at == route and is_booked_for(each.flue, day) {
      each.flue.hours
    } else {
      0
    }
  })
}

spec fn may_precede(first: FlueToPlace, second: FlueToPlace, day: Date) -> Bool {
  if is_booked_for(first, day) == is_booked_for(second, day) {
    return first.due_on <= second.due_on
  }

  is_booked_for(first, day)
}

// The route that was last given a flue in this area, whatever its case. An empty area has none.
spec fn last_given(area: Str, placements: [Placement]) -> Size? {
  last = placements.last() else return none
  if last.route is not none and not area.is_empty() and unicode.lower(last.flue.area) == area {
    return last.route
  }

  last_given(area, placements[..placements.size - 1])
}

spec fn is_best_route(next: Placement, earlier: [Placement], kept: [Hours], cap: Hours) -> Bool {
  chosen = next.route else return true
  if last_given(unicode.lower(next.flue.area), earlier) is some(nearby)
      and nearby < kept.size
      and kept[nearby] + hours_on(nearby, earlier) + next.flue.hours <= cap {
    return chosen == nearby
  }

  chosen < kept.size and every route in 0..kept.size {
    kept[chosen] + hours_on(chosen, earlier) <= kept[route] + hours_on(route, earlier)
  }
}

// There's a route for each item of `kept`, which is the hours of the stops that it has already.
pub fn plan(day: Date, due: [FlueToPlace], kept: [Hours], cap: WorkHours) -> List<Placement> {
  require every hours in kept { 0 <= hours <= cap }

  // Each flue is placed exactly once, on a route that exists or on the overflow list.
  claim is_permutation(result.map(each => each.flue), due)
  claim every each in result {
    if each.route is some(route) { route < kept.size }
  }

  // No route goes over the cap.
  claim every route in 0..kept.size { kept[route] + hours_on(route, result) <= cap }

  // The day's bookings go first, and then those that have waited longest. A flue is left over only
  // if the ones before it left no route with room for it.
  claim every at in 1..result.size { may_precede(result[at - 1].flue, result[at].flue, day) }
  claim every at, each in result {
    if each.route is none {
      every route in 0..kept.size {
        kept[route] + hours_on(route, result[..at]) + each.flue.hours > cap
      }
    }
  }

  // So none that's left over would fit on a finished route.
  claim every each in result {
    if each.route is none {
      every route in 0..kept.size {
        kept[route] + hours_on(route, result) + each.flue.hours > cap
      }
    }
  }

  // Only kept stops and other bookings can crowd out a flue that's booked for the day.
  claim every each in result {
    if each.route is none and is_booked_for(each.flue, day) {
      every route in 0..kept.size {
        kept[route] + booked_hours_on(route, day, result) + each.flue.hours > cap
      }
    }
  }

  // A flue goes to the route that was last given its area if that has room, and else the emptiest.
  claim every at, each in result { is_best_route(each, result[..at], kept, cap) }

  queue = due.sorted_by(flue => (flue.booked_on != some(day), flue.due_on))
  var placements = List<Placement>(), filled = copy kept, route_of_area = Map<Text, Size>()
  for at, flue in queue {
    invariant placements.map(each => each.flue) == queue[..at] and filled.size == kept.size
    invariant every route in 0..kept.size {
      filled[route] == kept[route] + hours_on(route, placements) and filled[route] <= cap
    }

    invariant every area: Text { route_of_area.get(area) == last_given(area, placements) }
    invariant every before, each in placements {
      is_best_route(each, placements[..before], kept, cap)
    }

    area = unicode.lower(flue.area)
    route = choose_route(filled, cap - flue.hours, route_of_area.get(area))
    if route is some(chosen) {
      filled[chosen] += flue.hours
      if not area.is_empty() { route_of_area[area] = chosen }
    }

    placements.push(Placement { flue, route })
  }

  placements
}

// Chooses among the routes with at most `most_filled` hours. That's the one which is going to the
// flue's area already, or else the emptiest, so that the sweeps share the work.
fn choose_route(filled: [Hours], most_filled: Hours, nearby: Size?) -> Size? {
  claim match result {
    some(route) => route < filled.size and filled[route] <= most_filled
    none => every hours in filled { hours > most_filled }
  }

  if nearby is some(route) and filled[route] <= most_filled { return route }
  emptiest = try filled.find_min_by(hours => hours)
  if filled[emptiest] <= most_filled { emptiest } else { none }
}
