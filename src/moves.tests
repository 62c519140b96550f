import tasks
import server/scenarios { Reply, TestClient, move_clock }
import ./day_sheet { Sheet }
import ./scenes {
  Colleague, TestFlue, book, date, give, join, owner, plan, summary, take_off, visit, with_server,
}

with scenarios

const as_planned: Str = "ann [1, 3], bert [2, 4], overflow []"

// Plans five flues of an hour each under a cap of 8. The fifth isn't due. Returns Ann and Bert.
fn plan_routes_with_room(office: TestClient) -> (Colleague, Colleague) {
  sweeps = (join("ann"), join("bert"))
  scenes.add_flues(office, due: 4, not_due: 1, hours: 1)
  _ = plan(office, 8)
  expect summary(office) == as_planned
  sweeps
}

// The code of a 409.
fn conflict(reply: Reply) -> Text {
  expect reply.status() == 409
  reply.text_at("code")
}

// ## Taking a stop off

test "a stop that's taken off goes to the overflow list, and its sweep can't sign it off" {
  with_server(() => {
    office = owner()
    (_, bert) = plan_routes_with_room(office)
    expect take_off(office, 2).status() == 204
    expect summary(office) == "ann [1, 3], bert [4], overflow [2]"
    expect visit(bert.client, 2, "2027-03-01").status() == 404
    for id in [2, 5, 6] { expect take_off(office, id).status() == 404 }

    _ = take_off(office, 4)
    expect summary(office) == "ann [1, 3], bert [], overflow [2, 4]"
    expect bert.client.get("/my-route").int_at("stops.size") == 0
  })
}

test "a flue that's booked for today can be taken off, and the next plan places it first" {
  with_server(() => {
    office = owner()
    _ = plan_routes_with_room(office)
    _ = book(office, 5, "2027-03-01")
    _ = plan(office, 8)
    expect summary(office) == "ann [1, 3, 5], bert [2, 4], overflow []"

    for id in [4, 5] { expect take_off(office, id).status() == 204 }
    expect summary(office) == "ann [1, 3], bert [2], overflow [5, 4]"
    expect office.get("/flues/5").text_at("booked_on") == "2027-03-01"

    _ = plan(office, 8)
    expect summary(office) == "ann [1, 3, 4], bert [2, 5], overflow []"
  })
}

test "a flue that's no longer due is on no list once it's taken off" {
  with_server(() => {
    office = owner()
    _ = plan_routes_with_room(office)
    _ = visit(office, 1, "2027-02-28")
    expect take_off(office, 1).status() == 204
    expect summary(office) == "ann [3], bert [2, 4], overflow []"
  })
}

test "a visited stop can't be taken off until its visit is removed" {
  with_server(() => {
    office = owner()
    (ann, _) = plan_routes_with_room(office)
    _ = visit(if each(true, false) { ann.client } else { office }, 1, "2027-03-01")
    expect conflict(take_off(office, 1)) == "visited_today" and summary(office) == as_planned

    _ = office.delete("/flues/1/visits/2027-03-01")
    expect take_off(office, 1).status() == 204
  })
}

test "taking a stop off leaves an earlier day's routes alone" {
  with_server(() => {
    office = owner()
    _ = plan_routes_with_room(office)
    move_clock(24h)
    expect take_off(office, 1).status() == 404

    _ = plan(office, 8)
    expect take_off(office, 1).status() == 204
    expect summary(office, "?day=2027-03-01") == as_planned
  })
}

test "a stop that's signed off as it's taken off is either kept or never visited" {
  with_server(() => {
    office = owner()
    (ann, _) = plan_routes_with_room(office)
    statuses = simulate(
      only: [],
      () => tasks.all(
        () => visit(ann.client, 1, "2027-03-01").status(),
        () => take_off(office, 1).status(),
      ),
    )

    outcome = (statuses, summary(office))
    expect outcome == ((200, 409), as_planned)
      or outcome == ((404, 204), "ann [3], bert [2, 4], overflow [1]")
  })
}

// ## Giving a flue to a sweep

fn total_hours(office: TestClient) -> List<Hours> {
  json.decode<Sheet>(office.get("/routes").body).routes.map(route => route.total_hours)
}

test "a stop that's given to another sweep is theirs at once, and only they can sign it off" {
  with_server(() => {
    office = owner()
    (ann, bert) = plan_routes_with_room(office)
    expect give(office, 1, bert.id).status() == 204
    expect summary(office) == "ann [3], bert [1, 2, 4], overflow []"
    expect total_hours(office) == [1, 3]
    printed = scenes.csv_rows(office.get("/routes.csv"))[1..]
      .map(row => row.split('|').list()[1..3].join(" "))
    expect printed == ["ann 3", "ann ", "bert 1", "bert 2", "bert 4", "bert "]

    moved = office.get("/routes").body
    expect give(office, 1, bert.id).status() == 204 and office.get("/routes").body == moved

    own_route = ann.client.get("/my-route")
    expect own_route.int_at("stops.size") == 1 and own_route.int_at("stops.0.flue_id") == 3
    expect visit(ann.client, 1, "2027-03-01").status() == 404
    expect visit(bert.client, 1, "2027-03-01").text_at("due_on") == "2028-03-01"
  })
}

test "an emptied route stays listed, and moves last until the office starts over" {
  with_server(() => {
    office = owner()
    (_, bert) = plan_routes_with_room(office)
    for id in [1, 3] { _ = give(office, id, bert.id) }
    expect summary(office) == "ann [], bert [1, 2, 3, 4], overflow []"
    expect total_hours(office) == [0, 4]

    expect plan(office, 8).int_at("routed") == 4
    expect summary(office) == "ann [], bert [1, 2, 3, 4], overflow []"

    _ = scenes.start_over(office, 8)
    expect summary(office) == as_planned
  })
}

test "a flue can be given from the overflow list, even to an empty route" {
  with_server(() => {
    office = owner()
    (ann, bert) = plan_routes_with_room(office)
    _ = take_off(office, 2)
    expect give(office, 2, ann.id).status() == 204
    expect summary(office) == "ann [1, 2, 3], bert [4], overflow []"

    _ = take_off(office, 4)
    _ = book(office, 5, "2027-03-01")
    expect give(office, 5, bert.id).status() == 204
    expect summary(office) == "ann [1, 2, 3], bert [5], overflow [4]"
  })
}

test "a moved stop takes its flue's present hours, unless it's that sweep's already" {
  with_server(() => {
    office = owner()
    (ann, bert) = plan_routes_with_room(office)
    _ = office.patch("/flues/1", `{"hours":2.5}`)
    expect give(office, 1, ann.id).status() == 204 and total_hours(office) == [2, 2]

    expect give(office, 1, bert.id).status() == 204 and total_hours(office) == [1, 4.5]
    expect summary(office) == "ann [3], bert [1, 2, 4], overflow []"
    moved = office.get("/routes").body
    expect plan(office, 8).status() == 200 and office.get("/routes").body == moved
  })
}

test "only the office gives a flue, which has to be listed, to an active sweep with a route" {
  with_server(() => {
    office = owner()
    (ann, bert) = plan_routes_with_room(office)
    expect conflict(give(office, 1, scenes.add_sweep(office, "cara"))) == "no_route"
    for id in [scenes.try_login(scenes.owner_email).text_at("id"), "nobody", "", "\u{0}"] {
      refused = give(office, 1, id)
      expect refused.status() == 400 and refused.text_at("field") == "sweep_id"
    }

    for body in ["\{}", `{"sweep_id":1}`] {
      expect office.post("/flues/1/stop", body).text_at("field") == "sweep_id"
    }

    for id in [5, 6] { expect give(office, id, bert.id).status() == 404 }
    expect give(ann.client, 2, ann.id).status() == 403 and take_off(ann.client, 1).status() == 403

    _ = scenes.set_active(office, bert.id, false)
    for id in [1, 2] { expect conflict(give(office, id, bert.id)) == "shut_out" }
    expect summary(office) == as_planned
    expect give(office, 2, ann.id).status() == 204
    expect summary(office) == "ann [1, 2, 3], bert [4], overflow []"
  })
}

test "a move needs a plan for today, and leaves an earlier day's routes alone" {
  with_server(() => {
    office = owner()
    (_, bert) = plan_routes_with_room(office)
    move_clock(24h)
    expect conflict(give(office, 1, bert.id)) == "no_route"

    _ = plan(office, 8)
    expect give(office, 1, bert.id).status() == 204
    expect summary(office) == "ann [3], bert [1, 2, 4], overflow []"
    expect summary(office, "?day=2027-03-01") == as_planned
  })
}

test "a move can fill a route to its cap and no further, counting its visited stops" {
  with_server(() => {
    office = owner()
    (_, bert) = plan_routes_with_room(office)
    _ = visit(office, 2, "2027-03-01")
    _ = office.patch("/flues/1", `{"hours":6.01}`)
    expect conflict(give(office, 1, bert.id)) == "over_cap" and summary(office) == as_planned

    _ = office.patch("/flues/1", `{"hours":6}`)
    expect give(office, 1, bert.id).status() == 204 and total_hours(office) == [1, 8]
    expect give(office, 1, bert.id).status() == 204
  })
}

test "a visited stop stays with its sweep" {
  with_server(() => {
    office = owner()
    (ann, bert) = plan_routes_with_room(office)
    _ = visit(ann.client, 1, "2027-03-01")
    expect conflict(give(office, 1, bert.id)) == "visited_today"
    expect give(office, 1, ann.id).status() == 204 and summary(office) == as_planned
  })
}

test "a flue that's booked for later can be taken off, but not given out until that's cancelled" {
  with_server(() => {
    office = owner()
    (ann, bert) = plan_routes_with_room(office)
    _ = book(office, 1, "2027-03-02")
    expect conflict(give(office, 1, bert.id)) == "booked_for_later"
    expect give(office, 1, ann.id).status() == 204 and summary(office) == as_planned

    expect take_off(office, 1).status() == 204
    expect conflict(give(office, 1, ann.id)) == "booked_for_later"
    _ = scenes.cancel(office, 1)
    expect give(office, 1, ann.id).status() == 204 and summary(office) == as_planned
  })
}

test "a stop can be moved though its flue is no longer due" {
  with_server(() => {
    office = owner()
    (_, bert) = plan_routes_with_room(office)
    _ = visit(office, 1, "2027-02-28")
    expect give(office, 1, bert.id).status() == 204
    expect summary(office) == "ann [3], bert [1, 2, 4], overflow []"
  })
}

test "a move that has several faults is refused for the first of them" {
  with_server(() => {
    office = owner()
    (_, bert) = (scenes.add_sweep(office, "ann"), scenes.add_sweep(office, "bert"))
    clara = join("clara", :office)
    scenes.add_flues(office, due: 4, not_due: 2, hours: 1)
    _ = plan(office, 2)
    _ = office.patch("/flues/1", `{"hours":6}`)
    _ = book(office, 1, "2027-03-05")
    _ = visit(office, 1, "2027-03-01")
    expect conflict(give(office, 1, bert)) == "visited_today" and summary(office) == as_planned

    _ = office.delete("/flues/1/visits/2027-03-01")
    expect conflict(give(office, 1, bert)) == "booked_for_later" and summary(office) == as_planned
    _ = scenes.cancel(office, 1)
    expect conflict(give(office, 1, bert)) == "over_cap" and summary(office) == as_planned
    _ = scenes.set_active(office, bert, false)
    expect conflict(give(office, 1, bert)) == "shut_out" and summary(office) == as_planned

    expect give(office, 5, bert).status() == 404 and summary(office) == as_planned
    refused = give(office, 5, clara.id)
    expect refused.status() == 400 and refused.text_at("field") == "sweep_id"
    expect summary(office) == as_planned
  })
}

test "a sweep who's off but kept a visited stop can be given a flue, until the next plan" {
  with_server(() => {
    office = owner()
    (_, bert) = plan_routes_with_room(office)
    _ = visit(office, 2, "2027-03-01")
    _ = plan(office, 8, off: [bert.id])
    expect summary(office) == "ann [1, 3, 4], bert [2], overflow []"

    expect give(office, 4, bert.id).status() == 204 and summary(office) == as_planned
    _ = plan(office, 8, off: [bert.id])
    expect summary(office) == "ann [1, 3, 4], bert [2], overflow []"
  })
}

test "a move sends no mail" {
  with_server(() => {
    office = owner()
    (_, bert) = plan_routes_with_room(office)
    _ = office.patch("/flues/1", `{"email":"banks@example.com"}`)
    scenarios.wait(30s)
    since = scenarios.checkpoint()
    expect give(office, 1, bert.id).status() == 204 and take_off(office, 1).status() == 204
    expect scenarios.consistently(30s, () => since.outgoing_calls("MAIL").is_empty())
  })
}

// ## At the same time

test "of two flues that are given the last room on a route, only one gets it" {
  with_server(() => {
    office = owner()
    (_, bert) = plan_routes_with_room(office)
    for id in [1, 3] { _ = office.patch("/flues/{id}", `{"hours":6}`) }
    statuses = simulate(
      only: [],
      () => tasks.all(
        () => give(office, 1, bert.id).status(),
        () => give(office, 3, bert.id).status(),
      ),
    )

    outcome = (statuses, summary(office))
    expect outcome == ((204, 409), "ann [3], bert [1, 2, 4], overflow []")
      or outcome == ((409, 204), "ann [1], bert [2, 3, 4], overflow []")
  })
}

// Both add a stop for the flue, and neither may be refused for a duplicate key.
test "a flue that's given from the overflow list as the day is planned again goes to that sweep" {
  with_server(() => {
    office = owner()
    (_, bert) = plan_routes_with_room(office)
    _ = take_off(office, 1)
    statuses = simulate(
      only: [],
      () => tasks.all(() => plan(office, 8).status(), () => give(office, 1, bert.id).status()),
    )

    expect statuses == (200, 204) and summary(office) == "ann [3], bert [1, 2, 4], overflow []"
  })
}

test "a flue that's given to two sweeps as the day is planned again ends up on one route" {
  with_server(() => {
    office = owner()
    (ann, bert) = plan_routes_with_room(office)
    _ = take_off(office, 1)
    statuses = simulate(
      only: [],
      () => tasks.all(
        () => give(office, 1, ann.id).status(),
        () => give(office, 1, bert.id).status(),
        () => plan(office, 8).status(),
      ),
    )

    routes = summary(office)
    expect statuses == (204, 204, 200)
    expect routes == as_planned or routes == "ann [3], bert [1, 2, 4], overflow []"
  })
}

test "a stop that's signed off as it's given away stays with the sweep who visited it" {
  with_server(() => {
    office = owner()
    (ann, bert) = plan_routes_with_room(office)
    statuses = simulate(
      only: [],
      () => tasks.all(
        () => visit(ann.client, 1, "2027-03-01").status(),
        () => give(office, 1, bert.id).status(),
      ),
    )

    outcome = (statuses, summary(office))
    expect outcome == ((200, 409), as_planned)
      or outcome == ((404, 204), "ann [3], bert [1, 2, 4], overflow []")
  })
}

// The database's rule on new stops mustn't turn this race into a 500.
test "a move that races with shutting out its sweep comes wholly before it or wholly after" {
  with_server(() => {
    office = owner()
    (_, bert) = plan_routes_with_room(office)
    statuses = simulate(
      only: [],
      () => tasks.all(
        () => give(office, 1, bert.id).status(),
        () => scenes.set_active(office, bert.id, false).status(),
      ),
    )

    outcome = (statuses, summary(office))
    expect outcome == ((409, 200), as_planned)
      or outcome == ((204, 200), "ann [3], bert [1, 2, 4], overflow []")
  })
}
