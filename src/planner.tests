fn march(day: Int) -> Date { Date.of(2027, 3, day) else panic("not a day in March") }

fn flue(id: Int, hours: WorkHours, day: Int = 1, area: Str = "") -> FlueToPlace {
  FlueToPlace { id, due_on: march(day), area, hours, booked_on: none }
}

fn FlueToPlace.booked(take self, day: Int) -> FlueToPlace {
  FlueToPlace { ..self, booked_on: march(day) }
}

// Plans 20 March. Returns the ids on each route, and then those on the overflow list.
fn planned(due: [FlueToPlace], kept: [Hours], cap: WorkHours = 8) -> Text {
  var lists = List.filled(kept.size + 1, List<Int>())
  for each in plan(march(20), due, kept, cap) {
    lists[each.route else kept.size].push(each.flue.id)
  }

  "{lists}"
}

test "a route can be filled exactly to the cap, and no further" {
  expect planned([flue(1, 4), flue(2, 4), flue(3, 0.01)], [0]) == "[[1, 2], [3]]"
}

test "the most overdue go first, and a shorter visit can fill the gap that's left" {
  due = [flue(1, 5, day: 9), flue(2, 5, day: 2), flue(3, 3, day: 20)]
  expect planned(due, [0]) == "[[2, 3], [1]]"
}

test "sweeps share the work, counting the stops that they have already" {
  due = [flue(1, 2), flue(2, 2), flue(3, 2)]
  expect planned(due, [0, 0]) == "[[1, 3], [2], []]"
  expect planned(due, [7, 3]) == "[[], [1, 2], [3]]"
}

test "an area stays with one sweep while they have room" {
  due = [
    flue(1, 3, area: "Elm"),
    flue(2, 3, area: "elm"),
    flue(3, 3, area: "Elm"),
    flue(4, 1, area: "Oak"),
  ]
  expect planned(due, [0, 0, 0]) == "[[1, 2], [3], [4], []]"
}

test "the day's bookings go first, by due date and then number, but a lapsed one doesn't" {
  due = [
    flue(1, 2, day: 2).booked(19),
    flue(2, 2, day: 1),
    flue(3, 2, day: 30).booked(20),
    flue(4, 2, day: 9).booked(20),
    flue(5, 2, day: 9).booked(20),
  ]
  expect planned(due, [0]) == "[[4, 5, 3, 2], [1]]"
}

test "a booked flue draws its area's other flues to its sweep" {
  due = [flue(1, 2, area: "Elm"), flue(2, 2), flue(3, 2, area: "elm").booked(20)]
  expect planned(due, [0, 0]) == "[[3, 1], [2], []]"
}

test "with no sweeps, or a visit that's longer than the cap, a flue is left over" {
  expect planned([flue(1, 1)], []) == "[[1]]"
  expect planned([flue(1, 8.01), flue(2, 1)], [0]) == "[[2], [1]]"
  expect planned([], [0]) == "[[], []]"
}

// The claims only cover calls that return.
test "any day can be planned" (
  day: Date,
  due: List<FlueToPlace>,
  kept: List<WorkHours>,
  cap: WorkHours,
) {
  within_cap: List<Hours> = kept.map(hours => Hours(min(hours, cap)))
  expect plan(day, due, within_cap, cap).size == due.size
}
