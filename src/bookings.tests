import tasks
import server/scenarios { Reply, TestClient, move_clock }
import ./scenes { Place, add_flues, owner, plan, visit, with_server }

with scenarios

// The day and the note, as JSON. `at` is the path to a flue or a line, with its last dot.
fn booking_in(reply: Reply, at: Str = "") -> Text {
  "{reply.json_at("{at}booked_on")} {reply.json_at("{at}booking_note")}"
}

test "a new booking replaces the old one, note and all, and can be cancelled once" {
  with_server(() => {
    office = owner()
    add_flues(office, due: 6, not_due: 1, hours: 4)
    unbooked = office.get("/flues/7")
    expect booking_in(unbooked) == "null null"

    booked = scenes.book(office, 7, "2027-03-05", "Key next door")
    expect booked.status() == 200 and booking_in(booked) == `"2027-03-05" "Key next door"`
    expect booked.text_at("due_on") == "2027-06-01" and office.get("/flues/7").body == booked.body
    expect booking_in(scenes.book(office, 7, "2027-03-01")) == `"2027-03-01" ""`

    expect scenes.cancel(office, 7).status() == 204 and office.get("/flues/7").body == unbooked.body
    expect scenes.cancel(office, 7).status() == 404
    expect scenes.book(office, 8, "2027-03-05").status() == 404
    expect scenes.cancel(office, 8).status() == 404
  })
}

test "a bad day or note is refused by name, and changes nothing" {
  with_server(() => {
    office = owner()
    add_flues(office, due: 6, not_due: 1, hours: 4)
    booked = scenes.book(office, 7, "2027-03-28", "ü".repeat(200))
    for day in [
      "2027-02-28", "2029-03-01", "2027-04-31", "0001-01-01", "9999-12-31", "Friday", "",
    ] {
      refused = scenes.book(office, 7, day)
      expect refused.status() == 400 and refused.text_at("field") == "day"
    }

    for note in ["a".repeat(201), "Key\u{0}"] {
      refused = scenes.book(office, 7, "2027-03-05", note)
      expect refused.status() == 400 and refused.text_at("field") == "note"
    }

    expect office.post("/flues/7/booking", `{"note":"Key"}`).text_at("field") == "day"
    expect office.patch("/flues/7", `{"booked_on":"2027-02-28"}`).status() == 400
    expect office.get("/flues/7").body == booked.body
    expect scenes.book(office, 7, "2029-02-28").text_at("booked_on") == "2029-02-28"
  })
}

// Flue 1's booking, in each reply that has the flue.
fn bookings_shown(office: TestClient) -> List<Text> {
  [
    booking_in(office.get("/flues/1")),
    booking_in(office.get("/flues"), "items.0."),
    booking_in(office.patch("/flues/1", `{"area":"Elm"}`)),
  ]
}

test "a booking outlasts a visit, and lapses at the firm's midnight" {
  with_server(() => {
    place = each(Place.all)
    scenarios.start(["TIME_ZONE={place.zone}"])
    (office, day) = (owner(), place.first_day)
    add_flues(office, due: 6, not_due: 1, hours: 4)
    move_clock(1h * place.hours_to_midnight - 10m)
    _ = scenes.book(office, 1, day, "Key")
    _ = visit(office, 1, day)
    expect bookings_shown(office).all(booking => booking == "\"{day}\" \"Key\"")

    move_clock(10m)
    expect bookings_shown(office).all(booking => booking == "null null")
    expect scenes.cancel(office, 1).status() == 404
    expect scenes.book(office, 1, day).text_at("field") == "day"
  })
}

test "a stop and an overflow line show their flue's present booking, whichever day is read" {
  with_server(() => {
    (office, ann) = (owner(), scenes.join("ann").client)
    add_flues(office, due: 6, not_due: 1, hours: 4)
    _ = plan(office, 8)
    _ = scenes.book(office, 1, "2027-03-01", "Key next door")
    _ = scenes.book(office, 3, "2027-03-02")
    expect booking_in(ann.get("/my-route"), "stops.0.") == `"2027-03-01" "Key next door"`
    expect booking_in(ann.get("/my-route"), "stops.1.") == "null null"
    expect booking_in(office.get("/routes"), "overflow.1.") == "null null"

    move_clock(24h)
    expect booking_in(ann.get("/my-route?day=2027-03-01"), "stops.0.") == "null null"
    expect booking_in(office.get("/routes?day=2027-03-01"), "overflow.0.") == `"2027-03-02" ""`
  })
}

test "two bookings and a visit at once leave one whole booking, and the visit's due date" {
  with_server(() => {
    office = owner()
    add_flues(office, due: 6, not_due: 1, hours: 4)
    statuses = simulate(
      only: [],
      () => tasks.all(
        () => scenes.book(office, 1, "2027-03-05", "Friday").status(),
        () => scenes.book(office, 1, "2027-03-06").status(),
        () => visit(office, 1, "2027-03-01").status(),
      ),
    )

    flue = office.get("/flues/1")
    expect statuses == (200, 200, 200) and flue.text_at("due_on") == "2028-03-01"
    expect booking_in(flue) is `"2027-03-05" "Friday"` | `"2027-03-06" ""`
  })
}
