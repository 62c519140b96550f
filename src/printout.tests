import server/scenarios
import ./scenes { TestFlue, add_sweep, csv_rows, owner, plan, with_server }

with scenarios

test "the printout has each route with its total, and then the overflow list" {
  with_server(() => {
    office = owner()
    _ = add_sweep(office, "ann")
    _ = scenes.add_due_flues(office, [1.5, 7, 2])
    _ = plan(office, 8)
    _ = scenes.visit(office, 3, "2027-03-01")
    _ = scenes.book(office, 3, "2027-03-05")
    _ = scenes.book(office, 2, "2027-03-08", "Key next door")

    printout = office.get("/routes.csv")
    expect printout.header("content-disposition").contains("routes-2027-03-01.csv")
    expect csv_rows(printout) == [
      "Day|Route|Flue|Customer|Address|Area|Fuel|Due|Hours|Visited|Booked|Note|Hours now",
      "2027-03-01|ann|1|Mrs Banks|17 Cherry Tree Lane||12-month fuel|2027-03-01|1.50||||",
      "2027-03-01|ann|3|Mrs Banks|17 Cherry Tree Lane||12-month fuel|2028-03-01|2.00|yes|2027-03-05||",
      "2027-03-01|ann||Total, of at most 8.00 hours|||||3.50||||",
      "2027-03-01|Overflow|2|Mrs Banks|17 Cherry Tree Lane||12-month fuel|2027-03-01|7.00||2027-03-08|Key next door|",
    ]
    expect csv_rows(office.get("/routes.csv?day=2027-02-28")).size == 1
  })
}

test "a customer's details can't break a row, or run as a formula" {
  with_server(() => {
    office = owner()
    fuel_id = scenes.add_fuel(office, 12)
    address = "\"Rookery\", Mühlweg\nFlat 2"
    _ = scenes.add_flue(office, TestFlue { fuel_id, customer: "=1+1", address, area: "01067" })
    expect csv_rows(office.get("/routes.csv"))[1..]
      == ["2027-03-01|Overflow|1|'=1+1|{address}|'01067|12-month fuel|2027-03-01|1.00||||"]
  })
}

test "nor can a booking's note" {
  with_server(() => {
    office = owner()
    _ = scenes.add_due_flues(office, [1])
    (note, cell) =
      each(("=1+1", "'=1+1"), ("0451", "'0451"), ("Knock,\n\"hard\"", "Knock,\n\"hard\""))
    _ = scenes.book(office, 1, "2027-03-05", note)
    expect csv_rows(office.get("/routes.csv"))[1].ends_with("|1.00||2027-03-05|{cell}|")
  })
}
