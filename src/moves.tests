import tasks
import server/scenarios { Reply, TestClient, move_clock }
import ./scenes {
  Colleague, TestFlue, book, date, join, owner, plan, summary, take_off, visit, with_server,
}

with scenarios

const as_planned: Str = "ann [1, 3], bert [2, 4], overflow []"

// Plans five flues of an hour each under a cap of 8. The fifth isn't due. Returns Ann and Bert.
fn plan_morning(office: TestClient) -> (Colleague, Colleague) {
  sweeps = (join("ann"), join("bert"))
  fuel_id = scenes.add_due_flues(office, [1, 1, 1, 1])
  _ = scenes.add_flue(office, TestFlue { fuel_id, last_visit_on: date("2026-06-01") })
  _ = plan(office, 8)
  expect summary(office) == as_planned
  sweeps
}

// The code of a 409.
fn conflict(reply: Reply) -> Text {
  expect reply.status() == 409
  reply.text_at("code")
}

// ## Taking a stop off

test "a stop that's taken off goes to the overflow list, and its sweep can't sign it off" {
  with_server(() => {
    office = owner()
    (_, bert) = plan_morning(office)
    expect take_off(office, 2).status() == 204
    expect summary(office) == "ann [1, 3], bert [4], overflow [2]"
    expect visit(bert.client, 2, "2027-03-01").status() == 404
    for id in [2, 5, 6] { expect take_off(office, id).status() == 404 }

    _ = take_off(office, 4)
    expect summary(office) == "ann [1, 3], bert [], overflow [2, 4]"
    expect bert.client.get("/my-route").int_at("stops.size") == 0
  })
}

test "a flue that's booked for today can be taken off, and the next plan places it first" {
  with_server(() => {
    office = owner()
    _ = plan_morning(office)
    _ = book(office, 5, "2027-03-01")
    _ = plan(office, 8)
    expect summary(office) == "ann [1, 3, 5], bert [2, 4], overflow []"

    for id in [4, 5] { expect take_off(office, id).status() == 204 }
    expect summary(office) == "ann [1, 3], bert [2], overflow [5, 4]"
    expect office.get("/flues/5").text_at("booked_on") == "2027-03-01"

    _ = plan(office, 8)
    expect summary(office) == "ann [1, 3, 4], bert [2, 5], overflow []"
  })
}

test "a flue that's no longer due is on no list once it's taken off" {
  with_server(() => {
    office = owner()
    _ = plan_morning(office)
    _ = visit(office, 1, "2027-02-28")
    expect take_off(office, 1).status() == 204
    expect summary(office) == "ann [3], bert [2, 4], overflow []"
  })
}

test "a visited stop can't be taken off until its visit is removed" {
  with_server(() => {
    office = owner()
    (ann, _) = plan_morning(office)
    _ = visit(if each(true, false) { ann.client } else { office }, 1, "2027-03-01")
    expect conflict(take_off(office, 1)) == "visited_today" and summary(office) == as_planned

    _ = office.delete("/flues/1/visits/2027-03-01")
    expect take_off(office, 1).status() == 204
  })
}

test "taking a stop off leaves an earlier day's routes alone" {
  with_server(() => {
    office = owner()
    _ = plan_morning(office)
    move_clock(24h)
    expect take_off(office, 1).status() == 404

    _ = plan(office, 8)
    expect take_off(office, 1).status() == 204
    expect summary(office, "?day=2027-03-01") == as_planned
  })
}

test "a stop that's signed off as it's taken off is either kept or never visited" {
  with_server(() => {
    office = owner()
    (ann, _) = plan_morning(office)
    statuses = simulate(
      only: [],
      () => tasks.all(
        () => visit(ann.client, 1, "2027-03-01").status(),
        () => take_off(office, 1).status(),
      ),
    )

    outcome = (statuses, summary(office))
    expect outcome == ((200, 409), as_planned)
      or outcome == ((404, 204), "ann [3], bert [2, 4], overflow [1]")
  })
}
