import tasks
import server/scenarios
import ./scenes { TestFlue, date, owner, with_server }

with scenarios

test "a fuel needs a name of its own, and an interval of whole months" {
  with_server(() => {
    office = owner()
    expect office.post("/fuels", `{"name":"wood","interval_months":6}`).status() == 201
    expect office.post("/fuels", `{"name":"wood","interval_months":3}`).status() == 409
    expect office.post("/fuels", `{"name":" ","interval_months":3}`).status() == 400
    for months in ["0", "-1", "1.5", "1201"] {
      expect office.post("/fuels", "\{\"name\":\"gas\",\"interval_months\":{months}}").status()
        == 400
    }

    expect office.get("/fuels").json_at("items") == `[{"id":1,"name":"wood","interval_months":6}]`
  })
}

test "a fuel can be renamed, but not to another's name" {
  with_server(() => {
    office = owner()
    for months in [6, 12] { _ = scenes.add_fuel(office, months) }
    expect office.patch("/fuels/1", `{"name":"wood"}`).int_at("interval_months") == 6
    expect office.patch("/fuels/2", `{"name":"wood"}`).text_at("code") == "name_taken"
    expect office.patch("/fuels/3", `{"name":"peat"}`).status() == 404
  })
}

test "a new interval moves the visited flues of that fuel, and no others" {
  with_server(() => {
    office = owner()
    (wood, gas) = (scenes.add_fuel(office, 6), scenes.add_fuel(office, 12))
    for flue in [
      TestFlue { fuel_id: wood, last_visit_on: date("2026-08-31") },
      TestFlue { fuel_id: wood, last_visit_on: date("2027-01-15") },
      TestFlue { fuel_id: wood },
      TestFlue { fuel_id: gas, last_visit_on: date("2026-08-31") },
    ] {
      _ = scenes.add_flue(office, flue)
    }

    expect office.patch("/fuels/{wood}", `{"interval_months":7}`).status() == 200
    listed = office.get("/flues")
    for at, due_on in ["2027-03-31", "2027-08-15", "2027-03-01", "2027-08-31"] {
      expect listed.text_at("items.{at}.due_on") == due_on
    }
  })
}

test "a visit that's entered while the interval changes gets the new interval" {
  with_server(() => {
    office = owner()
    id = scenes.add_flue(office, TestFlue { fuel_id: scenes.add_fuel(office, 6) })
    statuses = simulate(
      only: [],
      () => tasks.all(
        () => office.patch("/fuels/1", `{"interval_months":3}`).status(),
        () => scenes.visit(office, id, "2027-01-31").status(),
      ),
    )
    expect statuses == (200, 200)
    expect office.get("/flues/{id}").text_at("due_on") == "2027-04-30"
  })
}
