type Name = ann | bert | cy

// The claims only cover calls that return. Cy is never working, but may have stops that were kept.
test "any rows can be planned, unless the kept stops are over the cap" (
  day: Date,
  due: List<FlueToPlace>,
  earlier: List<(Name, WorkHours)>,
  cap: WorkHours,
) {
  kept = earlier.map(((name, hours)) => Stop { day, flue_id: 0, sweep_id: name.name, hours })
  is_over = Name.all.any(name => {
    kept.filter(stop => stop.sweep_id == name.name).sum(stop => Hours(stop.hours)) > cap
  })

  expect (new_stops(day, due, ["ann", "bert"], kept, cap) is none) == is_over
}
