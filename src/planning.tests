import tasks
import server/scenarios { TestClient }
import server/test_db
import ./scenes {
  TestFlue, add_due_flues, add_sweep, book, date, owner, plan, start_over, summary, visit,
  with_server,
}

with scenarios

// Each saved stop, as the sweep's name and the flue's id.
fn saved_stops() -> List<Text> {
  test_db.rows("select name || ' ' || flue_id from stop join person on id = sweep_id order by 1")
    .map(cells => cells[0] else panic("neither part is null"))
}

// The reply's `routed` and `overflow`.
fn counts(planned: scenarios.Reply) -> (Int, Int) {
  (planned.int_at("routed"), planned.int_at("overflow"))
}

test "the flues that are due are shared among the sweeps who are working" {
  with_server(() => {
    office = owner()
    ids = ["ann", "bert", "cy", "di"].map(name => add_sweep(office, name))
    _ = scenes.invite(office, "clara", :office)
    _ = scenes.set_active(office, ids[3], false)
    fuel_id = add_due_flues(office, [5, 5, 5, 3])
    _ = scenes.add_flue(office, TestFlue { fuel_id, last_visit_on: date("2026-03-02") })

    expect plan(office, 8, off: [ids[1]]).body
      == `{"day":"2027-03-01","routed":3,"overflow":1,"unplaced_bookings":[]}`
    expect saved_stops() == ["ann 1", "ann 4", "cy 2"]

    expect plan(office, 8, off: ["nobody"]).text_at("field") == "sweeps_off"
    expect plan(office, 0).status() == 400 and plan(office, 25).status() == 400
    expect saved_stops() == ["ann 1", "ann 4", "cy 2"]
  })
}

test "any sweep can be named as off, even twice or when they're shut out, and nobody else can" {
  with_server(() => {
    office = owner()
    (ann, bert) = (add_sweep(office, "ann"), add_sweep(office, "bert"))
    scenes.add_flues(office, due: 4, not_due: 2, hours: 1)
    refused = plan(office, 8, off: [scenes.join("clara", :office).id])
    expect refused.status() == 400 and refused.text_at("field") == "sweeps_off"
    expect summary(office) == "overflow [1, 2, 3, 4]"

    _ = scenes.set_active(office, bert, false)
    expect plan(office, 8, off: [bert, bert]).status() == 200
    expect summary(office) == "ann [1, 2, 3, 4], overflow []"
    expect counts(plan(office, 8, off: [ann])) == (0, 4)
    expect summary(office) == "overflow [1, 2, 3, 4]"
  })
}

test "the flues of one area are saved on one route" {
  with_server(() => {
    office = owner()
    for name in ["ann", "bert"] { _ = add_sweep(office, name) }
    fuel_id = scenes.add_fuel(office, 12)
    for area in ["Mühle", "MÜHLE", "Oak", "mühle"] {
      _ = scenes.add_flue(office, TestFlue { fuel_id, area })
    }

    _ = plan(office, 8)
    expect saved_stops() == ["ann 1", "ann 2", "ann 4", "bert 3"]
  })
}

test "planning again counts the visits that have been made" {
  with_server(() => {
    office = owner()
    ann = add_sweep(office, "ann")
    _ = add_due_flues(office, [4, 4, 4])
    _ = plan(office, 8)
    _ = visit(office, 2, "2027-03-01")

    expect plan(office, 8).int_at("overflow") == 1 and saved_stops() == ["ann 1", "ann 2"]
    expect plan(office, 3.99).text_at("code") == "cap_too_low"
    expect plan(office, 12).int_at("overflow") == 0

    _ = add_sweep(office, "bert")
    expect plan(office, 4, off: [ann]).int_at("overflow") == 1
    expect saved_stops() == ["ann 2", "bert 1"]
  })
}

test "removing a flue that was visited today doesn't give its sweep a second day's work" {
  with_server(() => {
    office = owner()
    _ = add_sweep(office, "ann")
    _ = add_due_flues(office, [8, 8])
    _ = plan(office, 8)
    _ = visit(office, 1, "2027-03-01")

    expect office.delete("/flues/1").text_at("code") == "visited_today"
    expect plan(office, 8).int_at("routed") == 0

    scenarios.move_clock(24h)
    expect office.delete("/flues/1").status() == 204
  })
}

test "a flue that's removed as its stop is visited is either kept or never visited" {
  with_server(() => {
    office = owner()
    _ = add_sweep(office, "ann")
    _ = add_due_flues(office, [8])
    _ = plan(office, 8)
    statuses = simulate(
      only: [],
      () => tasks.all(
        () => visit(office, 1, "2027-03-01").status(),
        () => office.delete("/flues/1").status(),
      ),
    )
    expect statuses == (200, 409) or statuses == (404, 204)
  })
}

test "two plans and a visit at once leave one plan, under its cap" {
  with_server(() => {
    office = owner()
    _ = add_sweep(office, "ann")
    _ = add_due_flues(office, [2, 2, 2, 2, 2])
    statuses = simulate(
      only: [],
      () => tasks.all(
        () => start_over(office, 4).status(),
        () => plan(office, 6).status(),
        () => visit(office, 1, "2027-03-01").status(),
      ),
    )
    expect statuses == (200, 200, 200)
    caps = test_db.rows("select cap_hours::int from route")
    expect caps == [[some("{saved_stops().size * 2}")]]
  })
}

test "the database refuses a route over its cap, and a flue on two routes" {
  with_server(() => {
    office = owner()
    for name in ["ann", "bert"] { _ = add_sweep(office, name) }
    _ = add_due_flues(office, [4])
    _ = plan(office, 8)
    expect scenes.refusal_of("update stop set hours = 8") == ""
    expect scenes.refusal_of("update stop set hours = 8.01").contains("route_is_under_cap")
    expect scenes.refusal_of("update route set cap_hours = 7").contains("route_is_under_cap")
    expect scenes.refusal_of("""
      insert into stop (day, flue_id, sweep_id, hours)
      select day, 1, sweep_id, 1 from route where sweep_id not in (select sweep_id from stop)
      """)
      .contains("on_one_route")
  })
}

fn refusal_of_stop_for(sweep_id: Str) -> Text {
  scenes.refusal_of(
    "insert into stop (day, flue_id, sweep_id, hours) values ('2027-03-01', 1, {sweep_id}, 4)"
  )
}

test "the database refuses a new stop for a sweep who's shut out" {
  with_server(() => {
    office = owner()
    (ann, bert) = (add_sweep(office, "ann"), add_sweep(office, "bert"))
    _ = plan(office, 8)
    _ = scenes.set_active(office, bert, false)
    _ = add_due_flues(office, [4])
    expect refusal_of_stop_for(bert).contains("stop_is_for_active_sweep")
    expect refusal_of_stop_for(ann) == ""
  })
}

// The database's rule on new stops mustn't turn this race into a 500.
test "a plan that races with a change to its flue or its sweep succeeds, and loses no flue" {
  with_server(() => {
    office = owner()
    ids = ["ann", "bert"].map(name => add_sweep(office, name))
    _ = add_due_flues(office, [2])
    statuses = simulate(
      only: [],
      () => tasks.all(
        () => plan(office, 8).status(),
        () => office.patch("/flues/1", `{"hours":9}`).status(),
        () => scenes.set_active(office, ids[0], false).status(),
      ),
    )
    expect statuses == (200, 200, 200)
    sheet = office.get("/routes")
    expect saved_stops().size + sheet.int_at("overflow.size") == 1
    expect test_db.rows("select 1 from stop where hours <> 2").is_empty()
  })
}

// ## Planning again

// Plans six flues of four hours each under a cap of 8, and returns Bert's id.
fn plan_full_routes_and_overflow(office: TestClient) -> Text {
  _ = add_sweep(office, "ann")
  bert = add_sweep(office, "bert")
  _ = add_due_flues(office, [4, 4, 4, 4, 4, 4])
  _ = plan(office, 8)
  expect summary(office) == "ann [1, 3], bert [2, 4], overflow [5, 6]"
  bert
}

test "a sweep who works from paper keeps their route when another is taken off" {
  with_server(() => {
    office = owner()
    bert = plan_full_routes_and_overflow(office)
    expect counts(plan(office, 8, off: [bert])) == (2, 4)
    expect summary(office) == "ann [1, 3], overflow [2, 4, 5, 6]"
  })
}

test "a sweep who's taken off keeps only the stops that they've visited" {
  with_server(() => {
    office = owner()
    bert = plan_full_routes_and_overflow(office)
    _ = visit(office, 2, "2027-03-01")
    expect counts(plan(office, 8, off: [bert])) == (2, 3)
    expect summary(office) == "ann [1, 3], bert [2], overflow [4, 5, 6]"
    expect office.get("/routes").json_at("routes.1.stops.0.is_visited") == "true"
  })
}

test "a sweep who's shut out, or is invited again for the office, gives up their stops" {
  with_server(() => {
    office = owner()
    bert = plan_full_routes_and_overflow(office)
    is_shut_out = each(true, false)
    reply = if is_shut_out {
      scenes.set_active(office, bert, false)
    } else {
      scenes.invite(office, "bert", :office)
    }

    expect reply.text_at("id") == bert
    expect counts(plan(office, 8)) == (2, 4)
    expect summary(office) == "ann [1, 3], overflow [2, 4, 5, 6]"
  })
}

test "a sweep who's added gets only what was left over" {
  with_server(() => {
    office = owner()
    _ = plan_full_routes_and_overflow(office)
    _ = add_sweep(office, "cara")
    expect counts(plan(office, 8)) == (6, 0)
    expect summary(office) == "ann [1, 3], bert [2, 4], cara [5, 6], overflow []"
  })
}

test "a cap below the kept hours changes nothing, unless the office starts over" {
  with_server(() => {
    office = owner()
    _ = plan_full_routes_and_overflow(office)
    printed = office.get("/routes").body
    refused = plan(office, 4)
    expect refused.status() == 409 and refused.text_at("code") == "cap_too_low"
    expect office.get("/routes").body == printed

    expect counts(start_over(office, 4)) == (2, 4)
    expect summary(office) == "ann [1], bert [2], overflow [3, 4, 5, 6]"
  })
}

test "a refused cap suggests starting over only if that would work" {
  with_server(() => {
    office = owner()
    bert = plan_full_routes_and_overflow(office)
    _ = visit(office, 2, "2027-03-01")
    off: List<Text> = if each(true, false) { [bert] } else { [] }
    for refused in [plan(office, 3.99, off), start_over(office, 3.99, off)] {
      expect refused.text_at("code") == "cap_too_low" and not refused.contains("start_over")
    }

    expect plan(office, 4, off).contains("start_over")
    expect start_over(office, 4, off).status() == 200
    expect summary(office) == "ann [1], bert [2], overflow [3, 4, 5, 6]"
  })
}

test "a stop is given up if its flue's hours have changed, or it's no longer due" {
  with_server(() => {
    office = owner()
    _ = plan_full_routes_and_overflow(office)
    _ = office.patch("/flues/1", `{"hours":5}`)
    _ = visit(office, 2, "2027-02-28")
    expect counts(plan(office, 8)) == (4, 1)
    expect summary(office) == "ann [3, 5], bert [4, 6], overflow [1]"
  })
}

test "a flue that has waited longer doesn't push out a kept stop" {
  with_server(() => {
    office = owner()
    _ = plan_full_routes_and_overflow(office)
    _ = scenes.add_flue(office, TestFlue {
      fuel_id: 1,
      hours: 4,
      last_visit_on: date("2020-01-01"),
    })

    expect counts(plan(office, 8)) == (4, 3)
    expect summary(office) == "ann [1, 3], bert [2, 4], overflow [7, 5, 6]"
  })
}

test "a kept stop doesn't draw its area's other flues to its sweep" {
  with_server(() => {
    office = owner()
    for name in ["ann", "bert"] { _ = add_sweep(office, name) }
    fuel_id = scenes.add_fuel(office, 12)
    for _ in 0..2 {
      _ = scenes.add_flue(office, TestFlue { fuel_id, area: "Elm" })
      _ = plan(office, 8)
    }

    expect summary(office) == "ann [1], bert [2], overflow []"
  })
}

// ## Bookings

test "a flue that's booked for later stays on the overflow list, even if a route has room" {
  with_server(() => {
    office = owner()
    for name in ["ann", "bert"] { _ = add_sweep(office, name) }
    scenes.add_flues(office, due: 6, not_due: 1, hours: 4)
    for id in [1, 7] { _ = book(office, id, "2027-03-02") }
    expect counts(plan(office, 24)) == (5, 1)
    expect summary(office) == "ann [2, 4, 6], bert [3, 5], overflow [1]"
  })
}

test "planning again gives up a stop whose flue is booked for later, unless it's visited" {
  with_server(() => {
    office = owner()
    for name in ["ann", "bert"] { _ = add_sweep(office, name) }
    scenes.add_flues(office, due: 6, not_due: 1, hours: 4)
    _ = plan(office, 8)
    for id in [1, 2] { _ = book(office, id, "2027-03-05") }
    _ = visit(office, 2, "2027-03-01")
    expect summary(office) == "ann [1, 3], bert [2, 4], overflow [5, 6]"

    expect counts(plan(office, 8)) == (3, 2)
    expect summary(office) == "ann [3, 5], bert [2, 4], overflow [1, 6]"
    expect office.get("/routes").json_at("routes.1.stops.0.is_visited") == "true"
    visited = office.get("/flues/2")
    expect visited.text_at("due_on") == "2028-03-01"
      and visited.text_at("booked_on") == "2027-03-05"
  })
}

test "a flue that isn't due gets a stop on its booked day, and keeps it until that's cancelled" {
  with_server(() => {
    office = owner()
    for name in ["ann", "bert"] { _ = add_sweep(office, name) }
    scenes.add_flues(office, due: 6, not_due: 1, hours: 4)
    _ = book(office, 7, "2027-03-01")
    expect counts(plan(office, 16)) == (7, 0)
    printed = office.get("/routes").body
    expect counts(plan(office, 16)) == (7, 0) and office.get("/routes").body == printed

    _ = scenes.cancel(office, 7)
    expect summary(office).contains("7")
    expect counts(plan(office, 16)) == (6, 0) and not summary(office).contains("7")
  })
}

test "the day's bookings are placed first, due or not, and one for later is passed over" {
  with_server(() => {
    office = owner()
    for name in ["ann", "bert"] { _ = add_sweep(office, name) }
    scenes.add_flues(office, due: 6, not_due: 1, hours: 4)
    for id in [6, 7] { _ = book(office, id, "2027-03-01") }
    _ = book(office, 1, "2027-03-05")
    planned = plan(office, 8)
    expect counts(planned) == (4, 3) and planned.json_at("unplaced_bookings") == "[]"
    expect summary(office) == "ann [2, 6], bert [3, 7], overflow [1, 4, 5]"
    expect office.get("/routes").text_at("overflow.0.booked_on") == "2027-03-05"
    expect office.get("/flues/7").text_at("due_on") == "2027-06-01"
  })
}

test "when more are booked than fit, the plan names those that are left over" {
  with_server(() => {
    office = owner()
    for name in ["ann", "bert"] { _ = add_sweep(office, name) }
    scenes.add_flues(office, due: 6, not_due: 1, hours: 4)
    for id in [7, 6, 5, 4, 3] { _ = book(office, id, "2027-03-01") }
    planned = plan(office, 8)
    expect counts(planned) == (4, 3) and planned.json_at("unplaced_bookings") == "[7]"
    expect summary(office) == "ann [3, 5], bert [4, 6], overflow [7, 1, 2]"

    // Flue 3 is now due after flue 7.
    _ = visit(office, 3, "2027-02-28")
    expect start_over(office, 3).json_at("unplaced_bookings") == "[4,5,6,7,3]"
  })
}

test "a booking doesn't push out a kept stop, unless the office starts over" {
  with_server(() => {
    office = owner()
    for name in ["ann", "bert"] { _ = add_sweep(office, name) }
    scenes.add_flues(office, due: 6, not_due: 1, hours: 4)
    _ = plan(office, 8)
    _ = book(office, 6, "2027-03-01")
    expect plan(office, 8).json_at("unplaced_bookings") == "[6]"
    expect summary(office) == "ann [1, 3], bert [2, 4], overflow [6, 5]"

    expect start_over(office, 8).json_at("unplaced_bookings") == "[]"
    expect summary(office) == "ann [2, 6], bert [1, 3], overflow [4, 5]"
  })
}

test "a sweep reads a booking's note, but only the office can cancel it or read the diary" {
  with_server(() => {
    (office, ann) = (owner(), scenes.join("ann").client)
    _ = add_sweep(office, "bert")
    scenes.add_flues(office, due: 6, not_due: 1, hours: 4)
    _ = book(office, 7, "2027-03-01", "Key next door")
    _ = plan(office, 8)
    expect summary(office) == "ann [2, 7], bert [1, 3], overflow [4, 5, 6]"
    expect ann.get("/my-route").text_at("stops.1.booking_note") == "Key next door"
    expect office.get("/routes.csv").body.lines().any(row => {
      row.starts_with("2027-03-01,ann,7,") and row.ends_with(",2027-03-01,Key next door,")
    })

    for refused in [book(ann, 7, "2027-03-02"), scenes.cancel(ann, 7), ann.get("/diary")] {
      expect refused.status() == 403
    }

    expect scenes.cancel(office, 7).status() == 204
    _ = plan(office, 8)
    expect summary(office) == "ann [2, 4], bert [1, 3], overflow [5, 6]"
    expect scenes.cancel(office, 7).status() == 404
  })
}

test "once a booking has lapsed, its flue is planned like any other" {
  with_server(() => {
    (office, bert) = (owner(), scenes.join("bert").client)
    _ = add_sweep(office, "ann")
    scenes.add_flues(office, due: 6, not_due: 1, hours: 4)
    for id in [6, 7] { _ = book(office, id, "2027-03-02") }
    scenarios.move_clock(24h)
    _ = plan(office, 8)
    expect summary(office) == "ann [1, 6], bert [2, 7], overflow [3, 4, 5]"
    expect visit(bert, 7, "2027-03-02").text_at("due_on") == "2028-03-02"

    scenarios.move_clock(24h)
    for id in [6, 7] {
      expect office.get("/flues/{id}").json_at("booked_on") == "null"
    }

    _ = plan(office, 8)
    expect summary(office) == "ann [1, 3], bert [2, 4], overflow [5, 6]"
  })
}

test "a booking that races with a plan comes wholly before it or wholly after" {
  with_server(() => {
    office = owner()
    _ = add_sweep(office, "ann")
    _ = add_due_flues(office, [4])
    (booked, planned) = simulate(
      only: [],
      () => tasks.all(() => book(office, 1, "2027-03-05").status(), () => counts(plan(office, 8))),
    )

    outcome = (planned, summary(office))
    expect outcome == ((0, 1), "ann [], overflow [1]")
      or outcome == ((1, 0), "ann [1], overflow []")
    expect booked == 200 and counts(plan(office, 8)) == (0, 1)
  })
}
