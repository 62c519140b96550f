import server/scenarios { TestClient, move_clock }
import ./scenes { add_seven_flues, book, owner, with_server }

with scenarios

// Each day, with its flues and their hours.
fn days_in(office: TestClient, query: Str = "") -> List<Text> {
  json.decode<Diary>(office.get("/diary{query}").body).days.map(each => {
    "{each.day} {each.flues.map(line => line.flue_id)} {each.total_hours}"
  })
}

test "the diary has the booked days of the next 28, with their flues and hours" {
  with_server(() => {
    office = owner()
    add_seven_flues(office)
    expect office.get("/diary").body == `{"days":[]}`
    for id in [7, 1] { _ = book(office, id, "2027-03-05") }
    _ = book(office, 2, "2027-03-28")
    _ = book(office, 3, "2027-03-29")
    expect days_in(office) == ["2027-03-05 [1, 7] 8.00", "2027-03-28 [2] 4.00"]
    expect office.get("/diary").json_at("days.0.flues.0")
      == office.get("/routes").json_at("overflow.0")

    _ = book(office, 7, "2027-03-28")
    for day in ["2027-02-28", "2029-03-01"] {
      expect book(office, 7, day).text_at("field") == "day"
    }

    expect days_in(office) == ["2027-03-05 [1] 4.00", "2027-03-28 [2, 7] 8.00"]
    expect days_in(office, "?from=2027-03-06") == ["2027-03-28 [2, 7] 8.00", "2027-03-29 [3] 4.00"]

    expect book(office, 7, "2029-02-28").status() == 200
    expect days_in(office, "?from=2029-02-28") == ["2029-02-28 [7] 4.00"]
  })
}

test "a visited booking is in the diary until it lapses, even if the diary begins earlier" {
  with_server(() => {
    office = owner()
    add_seven_flues(office)
    _ = book(office, 1, "2027-03-01")
    _ = book(office, 2, "2027-03-02")
    for id in [1, 2] { _ = scenes.visit(office, id, "2027-03-01") }
    expect days_in(office, "?from=2027-02-02") == ["2027-03-01 [1] 4.00"]
    expect office.get("/diary").json_at("days.0.flues.0.is_visited") == "true"
    expect office.get("/diary").json_at("days.1.flues.0.is_visited") == "false"

    move_clock(24h)
    expect days_in(office, "?from=2027-03-01") == ["2027-03-02 [2] 4.00"]
  })
}

test "the diary can begin on any date, and on nothing else" {
  with_server(() => {
    office = owner()
    add_seven_flues(office)
    _ = book(office, 1, "2027-03-01")
    for from in ["0000-01-01", "9999-12-31"] { expect days_in(office, "?from={from}").is_empty() }
    for from in ["2027-02-30", "Friday"] {
      expect office.get("/diary?from={from}").text_at("field") == "from"
    }
  })
}
