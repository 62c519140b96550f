import server/scenarios { TestClient, move_clock }
import ./scenes { add_flues, book, cancel, owner, plan, summary, visit, with_server }

with scenarios

// Each day, with its flues and their hours.
fn days_in(office: TestClient, query: Str = "") -> List<Text> {
  json.decode<Diary>(office.get("/diary{query}").body).days.map(each => {
    "{each.day} {each.flues.map(line => line.flue_id)} {each.total_hours}"
  })
}

test "the diary has the booked days of the next 28, with their flues and hours" {
  with_server(() => {
    office = owner()
    add_flues(office, due: 6, not_due: 1, hours: 4)
    expect office.get("/diary").body == `{"days":[],"missed":[]}`
    for id in [7, 1] { _ = book(office, id, "2027-03-05") }
    _ = book(office, 2, "2027-03-28")
    _ = book(office, 3, "2027-03-29")
    expect days_in(office) == ["2027-03-05 [1, 7] 8.00", "2027-03-28 [2] 4.00"]
    expect office.get("/diary").json_at("days.0.flues.0")
      == office.get("/routes").json_at("overflow.0")

    _ = book(office, 7, "2027-03-28")
    for day in ["2027-02-28", "2029-03-01"] {
      expect book(office, 7, day).text_at("field") == "day"
    }

    expect days_in(office) == ["2027-03-05 [1] 4.00", "2027-03-28 [2, 7] 8.00"]
    expect days_in(office, "?from=2027-03-06") == ["2027-03-28 [2, 7] 8.00", "2027-03-29 [3] 4.00"]

    expect book(office, 7, "2029-02-28").status() == 200
    expect days_in(office, "?from=2029-02-28") == ["2029-02-28 [7] 4.00"]
  })
}

test "a visited booking is in the diary until it lapses, even if the diary begins earlier" {
  with_server(() => {
    office = owner()
    add_flues(office, due: 6, not_due: 1, hours: 4)
    _ = book(office, 1, "2027-03-01")
    _ = book(office, 2, "2027-03-02")
    for id in [1, 2] { _ = visit(office, id, "2027-03-01") }
    expect days_in(office, "?from=2027-02-02") == ["2027-03-01 [1] 4.00"]
    expect office.get("/diary").json_at("days.0.flues.0.is_visited") == "true"
    expect office.get("/diary").json_at("days.1.flues.0.is_visited") == "false"

    move_clock(24h)
    expect days_in(office, "?from=2027-03-01") == ["2027-03-02 [2] 4.00"]
  })
}

test "the diary can begin on any date, and on nothing else" {
  with_server(() => {
    office = owner()
    add_flues(office, due: 6, not_due: 1, hours: 4)
    _ = book(office, 1, "2027-03-01")
    for from in ["0000-01-01", "9999-12-31"] { expect days_in(office, "?from={from}").is_empty() }
    for from in ["2027-02-30", "Friday"] {
      expect office.get("/diary?from={from}").text_at("field") == "from"
    }
  })
}

// Each missed booking's flue, day and note.
fn missed_in(office: TestClient, query: Str = "") -> List<Text> {
  json.decode<Diary>(office.get("/diary{query}").body).missed.map(line => {
    day = line.booked_on else panic("it has no day")
    note = line.booking_note else panic("it has no note")
    copy "{line.flue_id} {day} {note}".trim()
  })
}

test "a missed booking is in the diary until its flue is visited or booked again, or it's canceled" {
  with_server(() => {
    (office, ann) = (owner(), scenes.join("ann").client)
    _ = scenes.add_sweep(office, "bert")
    scenes.add_flues(office, due: 4, not_due: 2, hours: 1)
    _ = book(office, 5, "2027-03-01", "smoke in the room")
    _ = book(office, 6, "2027-03-01")
    _ = plan(office, 8)
    expect summary(office) == "ann [1, 3, 5], bert [2, 4, 6], overflow []"
    _ = scenes.take_off(office, 6)
    expect missed_in(office).is_empty()

    move_clock(24h)
    (five, six) = ("5 2027-03-01 smoke in the room", "6 2027-03-01")
    expect days_in(office).is_empty() and missed_in(office) == [five, six]
    expect missed_in(office, "?from=2027-06-01") == [five, six]
    expect office.get("/flues/5").json_at("booked_on") == "null"
    _ = plan(office, 8)
    expect summary(office) == "ann [1, 3], bert [2, 4], overflow []"

    _ = visit(ann, 5, "2027-03-01")
    expect missed_in(office) == [six] and cancel(office, 5).status() == 404
    _ = office.delete("/flues/5/visits/2027-03-01")
    expect missed_in(office) == [five, six]
    expect visit(office, 5, "2027-02-28").status() == 200 and missed_in(office) == [five, six]
    _ = book(office, 5, "2027-03-05")
    expect missed_in(office) == [six]
    expect cancel(office, 6).status() == 204 and missed_in(office).is_empty()
    expect cancel(office, 6).status() == 404
  })
}

test "missed bookings go by their day and then by number, and a later visit ends one" {
  with_server(() => {
    office = owner()
    add_flues(office, due: 6, not_due: 1, hours: 4)
    _ = book(office, 1, "2027-03-02")
    for id in [7, 3, 2] { _ = book(office, id, "2027-03-01") }
    move_clock(24h * 2)
    _ = visit(office, 3, "2027-03-03")
    expect missed_in(office) == ["2 2027-03-01", "7 2027-03-01", "1 2027-03-02"]
  })
}

test "a booking is missed from the firm's midnight" {
  with_server(() => {
    place = each(scenes.Place.all)
    scenarios.start(["TIME_ZONE={place.zone}"])
    office = owner()
    add_flues(office, due: 6, not_due: 1, hours: 4)
    _ = book(office, 7, place.first_day)
    move_clock(1h * place.hours_to_midnight - 10m)
    expect missed_in(office).is_empty()
    move_clock(10m)
    expect missed_in(office) == ["7 {place.first_day}"]
  })
}
