// A day's sheet as CSV, for the office to print.

import csv
import server/db { Tx }
import server/http { Staff }
import server/sheets
import server/verbs { Verbs }
import ./day_sheet { Sheet, WhichDay }
import ./limits
import ./sheet_line { Line }

pub fn add_routes(edit router: http.Router<Text>) {
  router.with(limits.whole_book, group => group.query("GET /routes.csv", download))
}

fn download(staff: Staff<Text>, edit tx: Tx, which: WhichDay) -> http.Response {
  sheet = day_sheet.of_day(staff, edit tx, which)
  sheets.download("routes-{sheet.day}.csv", to_csv(sheet))
}

const headings: List<Text> = [
  "Day", "Route", "Flue", "Customer", "Address", "Area", "Fuel", "Due", "Hours", "Visited",
  "Booked", "Note", "Hours now",
]

const formats: List<csv.ColumnFormat> = [
  :general,
  :words,
  :general,
  :words,
  :words,
  :words,
  :words,
  :general,
  :general,
  :general,
  :general,
  :words,
  :general,
]

// Each route ends with its total, and the overflow list comes last.
fn to_csv(sheet: Sheet) -> csv.Writer {
  var out = csv.Writer.for_people(',', formats)
  out.write_row(headings)
  day = "{sheet.day}"
  for route in sheet.routes {
    for stop in route.stops { out.write_row(cells(day, route.sweep, stop)) }
    total = "Total, of at most {route.cap_hours} hours"
    hours = "{route.total_hours}"
    out.write_row([day, route.sweep, "", total, "", "", "", "", hours, "", "", "", ""])
  }

  for line in sheet.overflow { out.write_row(cells(day, "Overflow", line)) }
  out
}

fn cells(day: Str, route: Str, line: Line) -> List<Text> {
  [
    day,
    route,
    "{line.flue_id}",
    line.customer,
    line.address,
    line.area,
    line.fuel,
    "{line.due_on}",
    "{line.hours}",
    if line.is_visited { "yes" } else { "" },
    if line.booked_on is some(booked_on) { "{booked_on}" } else { "" },
    line.booking_note else "",
    if line.hours_now is some(hours) { "{hours}" } else { "" },
  ]
}
