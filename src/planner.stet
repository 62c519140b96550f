// Shares the flues that are due among the day's routes.

import sql { Row }
import time { Date }
import unicode
import ./fields { Hours, WorkHours }

pub data DueFlue is Row { id: Int, due_on: Date, area: Text, hours: WorkHours }

// `route` is a position in the list of routes, or none for the overflow list.
pub data Placement { flue: DueFlue, route: Size? }

pub spec fn hours_on(route: Int, placements: [Placement]) -> Hours {
  placements.sum(each => if each.route is some(at) and at == route { each.flue.hours } else { 0 })
}

// There's a route for each item of `worked`, which is the hours that its sweep has done already.
pub fn plan(due: [DueFlue], worked: [Hours], cap: WorkHours) -> List<Placement> {
  require every hours in worked { 0 <= hours <= cap }

  // Each flue is placed exactly once, on a route that exists or on the overflow list.
  claim is_permutation(result.map(each => each.flue), due)
  claim every each in result {
    if each.route is some(route) { route < worked.size }
  }

  // No route goes over the cap.
  claim every route in 0..worked.size { worked[route] + hours_on(route, result) <= cap }

  // Those that have waited longest go first, and a flue is left over only if the ones before it
  // left no route with room for it.
  claim every at in 1..result.size { result[at - 1].flue.due_on <= result[at].flue.due_on }
  claim every at, each in result {
    if each.route is none {
      every route in 0..worked.size {
        worked[route] + hours_on(route, result[..at]) + each.flue.hours > cap
      }
    }
  }

  // So none that's left over would fit on a finished route.
  claim every each in result {
    if each.route is none {
      every route in 0..worked.size {
        worked[route] + hours_on(route, result) + each.flue.hours > cap
      }
    }
  }

  queue = due.sorted_by(flue => flue.due_on)
  var placements = List<Placement>(), booked = copy worked, route_of_area = Map<Text, Size>()
  for at, flue in queue {
    invariant placements.map(each => each.flue) == queue[..at] and booked.size == worked.size
    invariant every route in 0..worked.size {
      booked[route] == worked[route] + hours_on(route, placements) and booked[route] <= cap
    }

    area = unicode.lower(flue.area)
    route = choose_route(booked, cap - flue.hours, route_of_area.get(area))
    if route is some(chosen) {
      booked[chosen] += flue.hours
      if not area.is_empty() { route_of_area[area] = chosen }
    }

    placements.push(Placement { flue, route })
  }

  placements
}

// Chooses among the routes with at most `most_booked` hours. That's the one which is going to the
// flue's area already, or else the emptiest, so that the sweeps share the work.
fn choose_route(booked: [Hours], most_booked: Hours, nearby: Size?) -> Size? {
  claim match result {
    some(route) => route < booked.size and booked[route] <= most_booked
    none => every hours in booked { hours > most_booked }
  }

  if nearby is some(route) and booked[route] <= most_booked { return route }
  emptiest = try booked.find_min_by(hours => hours)
  if booked[emptiest] <= most_booked { emptiest } else { none }
}
