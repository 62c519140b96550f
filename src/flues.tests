import json
import server/scenarios { kill, start }
import ./scenes { TestFlue, date, owner, post_flue, with_server }

with scenarios

test "a flue that has never been visited is due on the day that it's added" {
  with_server(() => {
    office = owner()
    flue = post_flue(office, TestFlue { fuel_id: scenes.add_fuel(office, 6) })
    expect flue.status() == 201 and flue.text_at("due_on") == "2027-03-01"
    expect office.get("/flues/1").body == flue.body
    expect office.get("/flues?due_by=2027-03-01").int_at("items.size") == 1
    expect office.get("/flues?due_by=2027-02-28").int_at("items.size") == 0

    expect office.delete("/flues/1").status() == 204
    expect office.get("/flues/1").status() == 404 and office.delete("/flues/1").status() == 404
  })
}

test "the day is the one in the firm's time zone" {
  with_server(() => {
    kill()
    start(["TIME_ZONE=Pacific/Honolulu"])  // It's still 23:00 there.
    office = owner()
    flue = post_flue(office, TestFlue { fuel_id: scenes.add_fuel(office, 6) })
    expect flue.text_at("due_on") == "2027-02-28"
  })
}

test "a flue with a bad field is refused" {
  with_server(() => {
    office = owner()
    good = TestFlue { fuel_id: scenes.add_fuel(office, 6) }
    for field, flue in Map.of_pairs([
      ("fuel_id", TestFlue { ..copy good, fuel_id: 99 }),
      ("email", TestFlue { ..copy good, email: "ann@example.com\r\nBcc: bo@example.com" }),
      ("customer", TestFlue { ..copy good, customer: "" }),
      ("address", TestFlue { ..copy good, address: "a".repeat(301) }),
      ("hours", TestFlue { ..copy good, hours: 0 }),
    ]) {
      reply = post_flue(office, flue)
      expect reply.status() == 400 and reply.text_at("field") == field
    }

    expect post_flue(office, TestFlue { ..copy good, hours: 24.01 }).status() == 400
    expect post_flue(office, TestFlue { ..copy good, address: "1 Mill\u{0}Lane" }).status() == 400
    expect office.get("/flues").int_at("items.size") == 0
  })
}

test "a retry doesn't add a flue twice, even if a reply is lost" {
  with_server(() => {
    flue = TestFlue { fuel_id: scenes.add_fuel(owner(), 6) }
    office = owner().with_header("idempotency-key", "k")
    _ = simulate(only: [:lost_reply], () => post_flue(office, flue))
    expect post_flue(office, flue).status() == 201
    expect office.get("/flues").int_at("items.size") == 1
  })
}

test "a change of fuel moves the due date, which can't be set by hand" {
  with_server(() => {
    office = owner()
    (wood, gas) = (scenes.add_fuel(office, 6), scenes.add_fuel(office, 12))
    _ = post_flue(office, TestFlue { fuel_id: wood, last_visit_on: date("2026-08-31") })
    changed = office.patch("/flues/1", json.object().put("fuel_id", gas).put("area", "N1").finish())
    expect changed.text_at("due_on") == "2027-08-31" and changed.text_at("area") == "N1"
    expect changed.text_at("customer") == "Mrs Banks"

    for bad in [`{"due_on":"2030-01-01"}`, `{"fuel_id":99}`, `{"hours":0}`, `{"email":"ann"}`] {
      expect office.patch("/flues/1", bad).status() == 400
    }

    expect office.get("/flues/1").body == changed.body
  })
}
