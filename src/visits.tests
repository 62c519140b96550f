import tasks
import server/scenarios
import ./scenes { TestFlue, date, owner, post_flue, visit, with_server }

with scenarios

test "the latest visit sets the due date, in whatever order they're entered" {
  with_server(() => {
    office = owner()
    id = scenes.add_flue(office, TestFlue { fuel_id: scenes.add_fuel(office, 6) })
    expect visit(office, id, "2026-08-31").text_at("due_on") == "2027-02-28"
    expect visit(office, id, "2026-01-10").text_at("due_on") == "2027-02-28"

    // The clamped day isn't carried on, since each due date is counted from its own visit.
    expect office.post("/flues/{id}/visits", "\{}").text_at("due_on") == "2027-09-01"
    expect visit(office, id, "2027-03-01").text_at("due_on") == "2027-09-01"
    expect office.get("/flues/{id}").text_at("due_on") == "2027-09-01"
    expect office.get("/flues/{id}/visits").int_at("items.size") == 3
  })
}

test "a flue's visits are listed from the latest, with who recorded each, a page at a time" {
  with_server(() => {
    (office, ann) = (owner(), scenes.join("ann"))
    owner_id = scenes.try_login(scenes.owner_email).text_at("id")
    _ = scenes.add_sweep(office, "bert")
    scenes.add_flues(office, due: 4, not_due: 2, hours: 1)
    _ = scenes.plan(office, 8)
    _ = visit(ann.client, 1, "2027-03-01")
    for day in ["2027-03-01", "2026-12-31", "2027-01-30"] { _ = visit(office, 1, day) }

    first = office.get("/flues/1/visits?limit=2")
    expect json.decode<List<Visit>>(first.json_at("items")) == [
      Visit { day: date("2027-03-01"), recorded_by: ann.id },
      Visit { day: date("2027-01-30"), recorded_by: owner_id },
    ]

    second = office.get("/flues/1/visits?limit=2&after={first.text_at("next")}")
    expect second.int_at("items.size") == 1 and second.text_at("items.0.day") == "2026-12-31"
    expect office.get("/flues/7/visits").status() == 404
  })
}

test "removing a visit puts the due date back" {
  with_server(() => {
    office = owner()
    fuel_id = scenes.add_fuel(office, 12)
    flue = post_flue(office, TestFlue { fuel_id, last_visit_on: date("2024-02-29") })
    expect flue.text_at("due_on") == "2025-02-28"

    _ = visit(office, 1, "2027-02-01")
    expect office.delete("/flues/1/visits/2027-02-02").status() == 404
    expect office.delete("/flues/1/visits/2027-02-01").text_at("due_on") == "2025-02-28"
    expect office.delete("/flues/1/visits/2024-02-29").text_at("due_on") == "2027-03-01"
  })
}

test "a visit has to be on a real day that has come" {
  with_server(() => {
    office = owner()
    fuel_id = scenes.add_fuel(office, 6)
    id = scenes.add_flue(office, TestFlue { fuel_id })
    for day in ["2027-03-02", "9999-12-31", "2027-02-29", "0000-01-01"] {
      expect visit(office, id, day).status() == 400
    }

    expect visit(office, id, "0001-01-31").text_at("due_on") == "0001-07-31"
    expect visit(office, 99, "2027-03-01").status() == 404
    expect post_flue(office, TestFlue { fuel_id, last_visit_on: date("2027-03-02") }).status()
      == 400
  })
}

test "when visits are entered at once, the latest one counts" {
  with_server(() => {
    office = owner()
    id = scenes.add_flue(office, TestFlue { fuel_id: scenes.add_fuel(office, 1) })
    days = ["2027-01-05", "2027-01-31", "2027-01-20"]
    statuses =
      simulate(only: [], () => tasks.map_index(3, i => visit(office, id, days[i]).status()))
    expect statuses == [200, 200, 200]
    expect office.get("/flues/{id}").text_at("due_on") == "2027-02-28"
  })
}

test "the database refuses a due date that doesn't follow the last visit" {
  with_server(() => {
    office = owner()
    fuel_id = scenes.add_fuel(office, 6)
    _ = scenes.add_flue(office, TestFlue { fuel_id, last_visit_on: date("2026-08-31") })
    rule = "due_date_follows_interval"
    expect scenes.refusal_of("update flue set due_on = '2027-02-28'") == ""
    expect scenes.refusal_of("update flue set due_on = '2027-03-03'").contains(rule)
    expect scenes.refusal_of("update fuel set interval_months = 7").contains(rule)
    expect scenes.refusal_of("delete from visit").contains("last_visit_is_latest")
  })
}
