import server/scenarios { move_clock }
import ./scenes {
  TestFlue, add_due_flues, add_sweep, date, owner, plan, summary, visit, with_server,
}

with scenarios

test "a route lists its stops by area, with their total hours" {
  with_server(() => {
    office = owner()
    _ = add_sweep(office, "ann")
    fuel_id = scenes.add_fuel(office, 12)
    for area in ["Oak", "Elm", "Oak"] {
      _ = scenes.add_flue(office, TestFlue { fuel_id, area, hours: 1.25 })
    }

    _ = plan(office, 8)
    _ = visit(office, 2, "2027-03-01")
    expect summary(office) == "ann [2, 1, 3], overflow []"
    sheet = office.get("/routes")
    expect sheet.json_at("routes.0.total_hours") == "3.75"
    expect sheet.json_at("routes.0.stops.0.is_visited") == "true"
    expect sheet.json_at("routes.0.stops.1.is_visited") == "false"
  })
}

test "a flue that falls due after the day is planned is on the overflow list" {
  with_server(() => {
    office = owner()
    _ = add_sweep(office, "ann")
    fuel_id = add_due_flues(office, [5, 5])
    _ = scenes.add_flue(office, TestFlue { fuel_id, last_visit_on: date("2026-08-31") })
    expect summary(office) == "overflow [1, 2]"

    _ = plan(office, 8)
    expect summary(office) == "ann [1], overflow [2]"
    _ = scenes.add_flue(office, TestFlue { fuel_id })
    _ = office.patch("/fuels/{fuel_id}", `{"interval_months":6}`)
    expect summary(office) == "ann [1], overflow [3, 2, 4]"
  })
}

test "a stop that was missed is planned again the next day, and the old routes are kept" {
  with_server(() => {
    office = owner()
    _ = add_sweep(office, "ann")
    _ = add_due_flues(office, [4, 4, 4])
    _ = plan(office, 8)
    _ = visit(office, 1, "2027-03-01")

    move_clock(24h)
    expect summary(office) == "overflow [2, 3]"
    _ = plan(office, 8)
    expect summary(office) == "ann [2, 3], overflow []"
    expect summary(office, "?day=2027-03-01") == "ann [1, 2], overflow [3]"
  })
}

test "a day's overflow list begins with its bookings, due or not, until they're visited or lapse" {
  with_server(() => {
    office = owner()
    scenes.add_seven_flues(office)
    _ = visit(office, 1, "2027-02-28")
    for id in [1, 7, 5] { _ = scenes.book(office, id, "2027-03-01") }
    _ = scenes.book(office, 4, "2027-03-02")
    expect summary(office) == "overflow [5, 7, 1, 2, 3, 4, 6]"
    expect summary(office, "?day=2027-03-02") == "overflow [4, 2, 3, 5, 6]"

    _ = visit(office, 1, "2027-03-01")
    expect summary(office) == "overflow [5, 7, 2, 3, 4, 6]"

    move_clock(24h)
    expect summary(office, "?day=2027-03-01") == "overflow [2, 3, 4, 5, 6]"
  })
}
