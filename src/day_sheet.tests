import server/scenarios { Reply, move_clock }
import ./scenes {
  TestFlue, add_due_flues, add_sweep, date, owner, plan, summary, visit, with_server,
}

with scenarios

test "a route lists its stops by area, with their total hours" {
  with_server(() => {
    office = owner()
    _ = add_sweep(office, "ann")
    fuel_id = scenes.add_fuel(office, 12)
    for area in ["Oak", "Elm", "Oak"] {
      _ = scenes.add_flue(office, TestFlue { fuel_id, area, hours: 1.25 })
    }

    _ = plan(office, 8)
    _ = visit(office, 2, "2027-03-01")
    expect summary(office) == "ann [2, 1, 3], overflow []"
    sheet = office.get("/routes")
    expect sheet.json_at("routes.0.total_hours") == "3.75"
    expect sheet.json_at("routes.0.stops.0.is_visited") == "true"
    expect sheet.json_at("routes.0.stops.1.is_visited") == "false"
  })
}

test "a flue that falls due after the day is planned is on the overflow list" {
  with_server(() => {
    office = owner()
    _ = add_sweep(office, "ann")
    fuel_id = add_due_flues(office, [5, 5])
    _ = scenes.add_flue(office, TestFlue { fuel_id, last_visit_on: date("2026-08-31") })
    expect summary(office) == "overflow [1, 2]"

    _ = plan(office, 8)
    expect summary(office) == "ann [1], overflow [2]"
    _ = scenes.add_flue(office, TestFlue { fuel_id })
    _ = office.patch("/fuels/{fuel_id}", `{"interval_months":6}`)
    expect summary(office) == "ann [1], overflow [3, 2, 4]"
  })
}

test "a stop that was missed is planned again the next day, and the old routes are kept" {
  with_server(() => {
    office = owner()
    _ = add_sweep(office, "ann")
    _ = add_due_flues(office, [4, 4, 4])
    _ = plan(office, 8)
    _ = visit(office, 1, "2027-03-01")

    move_clock(24h)
    expect summary(office) == "overflow [2, 3]"
    _ = plan(office, 8)
    expect summary(office) == "ann [2, 3], overflow []"
    expect summary(office, "?day=2027-03-01") == "ann [1, 2], overflow [3]"
  })
}

test "a day's overflow list begins with its bookings, due or not, until they're visited or lapse" {
  with_server(() => {
    office = owner()
    scenes.add_flues(office, due: 6, not_due: 1, hours: 4)
    _ = visit(office, 1, "2027-02-28")
    for id in [1, 7, 5] { _ = scenes.book(office, id, "2027-03-01") }
    _ = scenes.book(office, 4, "2027-03-02")
    expect summary(office) == "overflow [5, 7, 1, 2, 3, 4, 6]"
    expect summary(office, "?day=2027-03-02") == "overflow [4, 2, 3, 5, 6]"

    _ = visit(office, 1, "2027-03-01")
    expect summary(office) == "overflow [5, 7, 2, 3, 4, 6]"

    move_clock(24h)
    expect summary(office, "?day=2027-03-01") == "overflow [2, 3, 4, 5, 6]"
  })
}

// A line's `hours` and `hours_now`, as JSON. `at` is the path to it.
fn hours_in(reply: Reply, at: Str) -> Text {
  "{reply.json_at("{at}.hours")} {reply.json_at("{at}.hours_now")}"
}

test "a stop shows its flue's corrected hours, and still counts for its own" {
  with_server(() => {
    (office, ann) = (owner(), scenes.join("ann").client)
    _ = add_sweep(office, "bert")
    scenes.add_flues(office, due: 4, not_due: 2, hours: 1)
    _ = plan(office, 2)
    expect summary(office) == "ann [1, 3], bert [2, 4], overflow []"

    _ = office.patch("/flues/1", `{"hours":6}`)
    expect hours_in(office.get("/routes"), "routes.0.stops.0") == "1.00 6.00"
    expect hours_in(ann.get("/my-route"), "stops.0") == "1.00 6.00"
    expect ann.get("/my-route").json_at("total_hours") == "2.00"
    rows = scenes.csv_rows(office.get("/routes.csv"))
    expect rows.map(row => row.cut_last('|').1 else "?")
      == ["Hours now", "6.00", "", "", "", "", ""]

    _ = office.patch("/flues/1", `{"hours":1}`)
    expect hours_in(office.get("/routes"), "routes.0.stops.0") == "1.00 null"

    _ = office.patch("/flues/1", `{"hours":6}`)
    _ = plan(office, 2)
    expect summary(office) == "ann [3], bert [2, 4], overflow [1]"
    expect hours_in(office.get("/routes"), "overflow.0") == "6.00 null"
  })
}

test "a booked flue's corrected hours are its stop's hours now, and its hours in the diary" {
  with_server(() => {
    office = owner()
    for name in ["ann", "bert"] { _ = add_sweep(office, name) }
    scenes.add_flues(office, due: 4, not_due: 2, hours: 1)
    _ = plan(office, 8)
    _ = office.patch("/flues/1", `{"hours":6}`)
    _ = scenes.book(office, 1, "2027-03-01", "Key")
    expect hours_in(office.get("/routes"), "routes.0.stops.0") == "1.00 6.00"

    diary = office.get("/diary")
    expect hours_in(diary, "days.0.flues.0") == "6.00 null"
    expect diary.json_at("days.0.total_hours") == "6.00"
    rows = office.get("/routes.csv").body.lines()
    expect rows[1].ends_with(",1.00,,2027-03-01,Key,6.00") and rows[3].ends_with(",2.00,,,,")
  })
}

test "corrected hours aren't shown on a visited stop, or after the firm's midnight" {
  with_server(() => {
    place = each(scenes.Place.all)
    scenarios.start(["TIME_ZONE={place.zone}"])
    (office, sheet) = (owner(), "/routes?day={place.first_day}")
    _ = add_sweep(office, "ann")
    _ = add_due_flues(office, [2, 2])
    _ = plan(office, 8)
    for id in [1, 2] { _ = office.patch("/flues/{id}", `{"hours":0.5}`) }
    _ = visit(office, 2, place.first_day)
    move_clock(1h * place.hours_to_midnight - 10m)
    expect hours_in(office.get(sheet), "routes.0.stops.0") == "2.00 0.50"
    expect hours_in(office.get(sheet), "routes.0.stops.1") == "2.00 null"

    move_clock(10m)
    expect hours_in(office.get(sheet), "routes.0.stops.0") == "2.00 null"
  })
}
