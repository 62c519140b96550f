// A day's sheet as CSV, for the office to print.

import csv
import server/db { Tx }
import server/http { Staff }
import server/sheets
import server/verbs { Verbs }
import ./day_sheet { Route, Sheet, WhichDay }
import ./limits
import ./sheet_line { Line }

pub fn add_routes(edit router: http.Router<Text>) {
  router.with(limits.whole_book, group => group.query("GET /routes.csv", download))
}

fn download(staff: Staff<Text>, edit tx: Tx, which: WhichDay) -> http.Response {
  sheet = day_sheet.of_day(staff, edit tx, which)
  sheets.download("routes-{sheet.day}.csv", to_csv(sheet))
}

// In the order that they're printed.
table Column | heading: Str | format: csv.ColumnFormat {
  day        | "Day"        | :general
  route      | "Route"      | :words
  flue       | "Flue"       | :general
  customer   | "Customer"   | :words
  address    | "Address"    | :words
  area       | "Area"       | :words
  fuel       | "Fuel"       | :words
  due        | "Due"        | :general
  hours      | "Hours"      | :general
  visited    | "Visited"    | :general
  booked     | "Booked"     | :general
  note       | "Note"       | :words
  hours_now  | "Hours now"  | :general
}

// Each route ends with its total, and the overflow list comes last.
fn to_csv(sheet: Sheet) -> csv.Writer {
  var out = csv.Writer.for_people(',', Column.all.map(column => column.format))
  out.write_row(row_of(column => column.heading))
  day = "{sheet.day}"
  for route in sheet.routes {
    for stop in route.stops { out.write_row(line_row(day, route.sweep, stop)) }
    out.write_row(total_row(day, route))
  }

  for line in sheet.overflow { out.write_row(line_row(day, "Overflow", line)) }
  out
}

fn line_row(day: Str, route: Str, line: Line) -> List<Text> {
  row_of(column => match column {
    :day => day
    :route => route
    :flue => "{line.flue_id}"
    :customer => line.customer
    :address => line.address
    :area => line.area
    :fuel => line.fuel
    :due => "{line.due_on}"
    :hours => "{line.hours}"
    :visited => if line.is_visited { "yes" } else { "" }
    :booked => if line.booked_on is some(booked_on) { "{booked_on}" } else { "" }
    :note => line.booking_note else ""
    :hours_now => if line.hours_now is some(hours) { "{hours}" } else { "" }
  })
}

fn total_row(day: Str, route: Route) -> List<Text> {
  row_of(column => match column {
    :day => day
    :route => route.sweep
    :customer => "Total, of at most {route.cap_hours} hours"
    :hours => "{route.total_hours}"
    else => ""
  })
}

fn row_of(cell: fn(Column) -> Text) -> List<Text> { Column.all.map(cell) }
