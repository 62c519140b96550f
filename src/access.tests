import tasks
import server/access_test { Customer }
import server/scenarios { TestClient, anonymous, move_clock }
import server/test_db
import server/two_worlds
import ./scenes { Colleague, Place, TestFlue, add_due_flues, join, owner, plan, visit, with_server }

with scenarios

test "a sweep sees and signs off only the flues on their own route" {
  with_server(() => {
    (office, ann, bert) = (owner(), join("ann").client, join("bert").client)
    _ = add_due_flues(office, [5, 5, 5])
    expect ann.get("/my-route").status() == 404

    _ = plan(office, 8)
    for at, sweep in [ann, bert] {
      route = sweep.get("/my-route")
      expect route.int_at("stops.size") == 1 and route.int_at("stops.0.flue_id") == at + 1
    }

    for others in [2, 3] { expect visit(ann, others, "2027-03-01").status() == 404 }
    expect visit(ann, 1, "2027-02-28").status() == 404
    expect ann.post("/flues/1/visits", "\{}").text_at("due_on") == "2028-03-01"
    expect ann.get("/my-route").json_at("stops.0.is_visited") == "true"

    // Yesterday's work can still be entered, under yesterday's date.
    move_clock(24h)
    expect bert.post("/flues/2/visits", "\{}").status() == 404
    expect visit(bert, 2, "2027-03-01").text_at("due_on") == "2028-03-01"
  })
}

test "a sweep can sign off a stop that the office has entered already" {
  with_server(() => {
    (office, ann) = (owner(), join("ann").client)
    _ = add_due_flues(office, [1])
    _ = plan(office, 8)
    expect visit(office, 1, "2027-03-01").body == visit(ann, 1, "2027-03-01").body
    expect office.get("/flues/1/visits").int_at("items.size") == 1
  })
}

test "a sweep can use a route until the firm's seventh day after it ends" {
  with_server(() => {
    place = each(Place.all)
    scenarios.start(["TIME_ZONE={place.zone}"])
    (office, ann, day) = (owner(), join("ann").client, place.first_day)
    _ = add_due_flues(office, [4, 4])
    _ = plan(office, 8)
    _ = scenes.add_flue(office, TestFlue { fuel_id: 1 })

    move_clock(1h * place.hours_to_midnight + 24h * 7 - 10m)
    expect ann.get("/my-route?day={day}").int_at("stops.size") == 2
    expect visit(ann, 1, day).text_at("due_on") == day.replace("2027", "2028")

    // Flue 3 was never hers, and nor was a route on 2027-02-01.
    move_clock(10m)
    for id in [1, 2] { expect visit(ann, id, day).body == visit(ann, 3, day).body }
    expect ann.get("/my-route?day={day}").body == ann.get("/my-route?day=2027-02-01").body
    expect office.get("/flues/2").text_at("due_on") == day
  })
}

test "a sign-off that's repeated once its route is too old gets its first reply, and does nothing" {
  with_server(() => {
    (office, ann) = (owner(), join("ann").client.with_header("idempotency-key", "flue-1"))
    _ = add_due_flues(office, [4])
    _ = plan(office, 8)
    move_clock(24h * 7)
    first = visit(ann, 1, "2027-03-01")
    expect first.text_at("due_on") == "2028-03-01"

    move_clock(16h)
    _ = office.delete("/flues/1/visits/2027-03-01")
    expect visit(ann, 1, "2027-03-01").body == first.body
    expect office.get("/flues/1").text_at("due_on") == "2027-03-01"
  })
}

test "after seven days only the office can read a route, or record a visit to its stops" {
  with_server(() => {
    _ = join("ann")
    _ = add_due_flues(owner(), [4])
    _ = plan(owner(), 8)
    move_clock(24h * each(8, 100))

    (office, ann) = (owner(), scenes.signed_in("ann"))
    expect visit(ann, 1, "2027-03-01").status() == 404
    expect ann.get("/my-route?day=2027-03-01").status() == 404
    expect office.get("/flues/1").text_at("due_on") == "2027-03-01"

    expect scenes.summary(office, "?day=2027-03-01") == "ann [1], overflow []"
    expect visit(office, 1, "2027-03-01").text_at("due_on") == "2028-03-01"
  })
}

test "a stop that's signed off as the day is planned again stays with that sweep, or is refused" {
  with_server(() => {
    (office, ann) = (owner(), join("ann"))
    _ = scenes.add_sweep(office, "bert")
    _ = add_due_flues(office, [1])
    _ = plan(office, 8)
    (signed_off, planned) = simulate(
      only: [],
      () => tasks.all(
        () => visit(ann.client, 1, "2027-03-01").status(),
        () => plan(office, 8, off: [ann.id]).status(),
      ),
    )

    route = office.get("/routes")
    outcome =
      (signed_off, route.text_at("routes.0.sweep"), route.json_at("routes.0.stops.0.is_visited"))
    expect planned == 200 and (outcome == (200, "ann", "true") or outcome == (404, "bert", "false"))
  })
}

// The flue's dates are moved to match, so that no other rule objects.
fn refusal_of_visit(by: Str, day: Str) -> Text {
  scenes.refusal_of("""
    with added as (
      insert into visit (flue_id, day, recorded_by) values (1, {day}::date, {by}) returning day)
    update flue set last_visit_on = added.day, due_on = added.day + interval '12 months' from added
    """)
}

test "the database refuses a sweep's visit to a flue that isn't on their route that day" {
  with_server(() => {
    office = owner()
    (ann, bert) = (scenes.add_sweep(office, "ann"), scenes.add_sweep(office, "bert"))
    _ = add_due_flues(office, [1])
    _ = plan(office, 8)
    expect refusal_of_visit(bert, "2027-03-01").contains("sweep_signs_off_own_stop")
    expect refusal_of_visit(ann, "2027-02-28").contains("sweep_signs_off_own_stop")
    expect refusal_of_visit(ann, "2027-03-01") == ""
  })
}

// Each sweep gets a flue that fills their day. Visiting it keeps it on their route in the next
// plan.
fn sweep_with_route(office: TestClient, name: Str) -> Colleague {
  sweep = join(name)
  fuel = json.object().put("name", "fuel {office.get("/fuels").int_at("items.size")}")
  fuel_id = office.post("/fuels", fuel.put("interval_months", 12).finish()).int_at("id")
  email = "customer.of.{name}@example.org"
  id = scenes.add_flue(office, TestFlue { customer: "{name}'s customer", email, fuel_id, hours: 8 })
  _ = plan(office, 8)
  expect sweep.client.post("/flues/{id}/visits", "\{}").status() == 200
  expect scenes.book(office, id, "2027-03-05", "Key at {name}'s").status() == 200
  sweep
}

fn set_up_sweep(name: Str) -> Customer {
  office = owner()
  Colleague { id, client: sweep } = sweep_with_route(office, name)
  Customer {
    people: [sweep],
    staff: [office],
    staff_only: [
      "/people/*",
      "/fuels/*",
      "/diary",
      "/reminders/resend",
      "/routes",
      "/routes.csv",
      "/flues",
      "/flues/:id",
      "/flues/:id/booking",
      "/flues/:id/stop",
      "GET /flues/:id/visits",
      "/flues/:id/visits/:day",
    ],
    never_changes: [
      ([sweep], "select * from person"),
      ([sweep], "select * from fuel"),
      ([sweep], "select id, customer, email, address, area, fuel_id, hours, added_on from flue"),
      ([sweep], "select id, booked_on, booking_note from flue"),
      ([sweep], "select * from route"),
      ([sweep], "select * from stop"),
      ([sweep], "select * from visit where recorded_by <> {id}"),
    ],
    never_sees: [([sweep], "select email from flue where email is not null")],
  }
}

// This finds each route by itself, including any that are added later.
test "each route keeps sweeps apart, and out of the office's work" {
  set_time_limit(5m)
  access_test.run(with_server, set_up_sweep, read_rows: test_db.rows)
}

// Unlike the test above, these also notice a count, or a refusal that differs.
test "a sweep can't tell that a flue is in the book, if it isn't on their route" {
  set_time_limit(5m)
  two_worlds.run(with_server, worlds => {
    office = owner()
    ann = sweep_with_route(office, "ann").client
    _ = scenes.add_sweep(office, "bert")
    _ = worlds.secretly(owner: office, outsiders: [ann, anonymous()], () => {
      added = scenes.post_flue(office, TestFlue { customer: "Mr Dawes", fuel_id: 1, hours: 8 })
      expect plan(office, 8).int_at("routed") == 1
      added
    })

    for day in ["2027-02-28", "2027-03-01", "2027-03-02"] { _ = visit(ann, 2, day) }
  })
}

test "a sweep can't tell what has become of a flue on a route that's over seven days old" {
  set_time_limit(5m)
  two_worlds.run(with_server, worlds => {
    (office, ann) = (owner(), join("ann").client)
    _ = add_due_flues(office, [8])
    _ = plan(office, 8)
    move_clock(24h * 8)
    _ = worlds.secretly_either(
      owner: office,
      outsiders: [ann],
      () => office.patch("/flues/1", `{"customer":"Mr Dawes"}`),
      () => office.delete("/flues/1"),
    )

    _ = ann.get("/my-route?day=2027-03-01")
    _ = visit(ann, 1, "2027-03-01")
  })
}

test "a stranger can't tell who works here" {
  set_time_limit(5m)
  two_worlds.run(with_server, worlds => {
    office = owner()
    _ = worlds.secretly(
      owner: office,
      outsiders: [anonymous()],
      () => scenes.invite(office, "bert"),
    )
    _ = scenes.try_login("bert@example.com", "a wrong password")
    _ = anonymous().post("/forgot-password", `{"email":"bert@example.com"}`)
  })
}
