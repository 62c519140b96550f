// A plain model of the book, written from SPEC.md and NOTES.md, for generated runs to compare the
// server with. It takes the shapes of the server's replies, and none of its logic.

import time { Date }
import ./day_sheet { Route, Sheet }
import ./diary { BookedDay, Diary }
import ./fields { Hours }
import ./scenes { TestFlue }
import ./sheet_line { Line }

pub data ModelFuel { id: Int, name: Text, months: Int }

pub data ModelBooking { day: Date, note: Text }

pub data ModelFlue {
  id: Int,
  customer: Text,
  email: Text?,
  address: Text,
  area: Text,
  fuel_id: Int,
  hours: Hours,
  added_on: Date,
  visits: List<Date> = [],
  reminded_on: Date? = none,
  was_reminder_refused: Bool = false,
  given_up_on: Date? = none,
  booking: ModelBooking? = none,
  lapsed_booking: ModelBooking? = none,
}

pub data ModelSweep { id: Text, name: Text, is_active: Bool = true }
pub data ModelStop { flue_id: Int, hours: Hours }
pub data ModelRoute { day: Date, sweep: ModelSweep, cap: Hours, stops: List<ModelStop> }

pub data Model {
  today: Date,
  fuels: List<ModelFuel> = [],
  sweeps: List<ModelSweep> = [],
  flues: List<ModelFlue> = [],
  routes: List<ModelRoute> = [],
}

pub fn days_after(day: Date, days: Int) -> Date {
  day.plus_days(days) else panic("it's about 2027")
}

// ## The book

pub fn Model.flue(self, id: Int) -> read ModelFlue {
  @flues.first_where(flue => flue.id == id) else panic("flue {id} isn't in the book")
}

fn Model.fuel_of(self, flue: ModelFlue) -> read ModelFuel {
  @fuels.first_where(fuel => fuel.id == flue.fuel_id) else panic("a flue's fuel exists")
}

// Counts the months one by one, and then steps back to a day that exists.
pub fn Model.due_on(self, flue: ModelFlue) -> Date {
  last = flue.visits.max() else return flue.added_on
  var year: Int = last.year, month: Int = last.month, day_of_month: Int = last.day
  for _ in 0..@fuel_of(flue).months {
    month = month % 12 + 1
    if month == 1 { year += 1 }
  }

  loop {
    if Date.of(year, month, day_of_month) is some(due) { return due }
    day_of_month -= 1
  }
}

pub fn Model.add_flue(edit self, id: Int, new: TestFlue) {
  @flues.push(ModelFlue {
    id,
    customer: new.customer,
    email: new.email,
    address: new.address,
    area: new.area,
    fuel_id: new.fuel_id,
    hours: new.hours,
    added_on: @today,
    visits: if new.last_visit_on is some(day) { [day] } else { [] },
  })
}

pub fn Model.add_visit(edit self, id: Int, day: Date) {
  for edit flue in @flues {
    if flue.id == id { flue.visits.push_unique(day) }
  }
}

pub fn Model.remove_flue(edit self, id: Int) {
  @flues.retain(flue => flue.id != id)
  for edit route in @routes { route.stops.retain(stop => stop.flue_id != id) }
}

pub fn ModelFlue.is_booked_for(self, day: Date) -> Bool { @booking?.day == some(day) }

pub fn ModelFlue.is_booked_after(self, day: Date) -> Bool {
  @booking is some(booking) and booking.day > day
}

pub fn ModelFlue.missed_booking(self) -> ModelBooking? {
  booking = try @lapsed_booking
  if @visits.any(day => day >= booking.day) { none } else { booking }
}

// This returns the reply's status.
pub fn ModelFlue.cancel_booking(edit self) -> Int {
  if @booking is none and @missed_booking() is none { return 404 }
  @booking = none
  @lapsed_booking = none
  204
}

// Whether planning and the overflow list take the flue to be due on that day.
pub fn Model.counts_as_due(self, flue: ModelFlue, day: Date) -> Bool {
  if flue.is_booked_for(day) { not flue.visits.has(day) } else { @due_on(flue) <= day }
}

// Unlike the server, the model puts a booking aside when its day ends.
pub fn Model.begin_day(edit self, today: Date) {
  @today = today
  for edit flue in @flues {
    if flue.booking is some(booking) and booking.day < today {
      flue.lapsed_booking = flue.booking.take()
    }
  }
}

// ## Routes

pub fn Model.stops_of(self, sweep: ModelSweep, day: Date) -> List<ModelStop> {
  @routes
    .filter(route => route.day == day and route.sweep.id == sweep.id)
    .flat_map(route => copy route.stops)
}

// Whether sweeps can still use that day's routes.
pub fn Model.is_in_last_week(self, day: Date) -> Bool { @today <= days_after(day, 7) }

pub fn Model.done_today(self, sweep: ModelSweep) -> List<ModelStop> {
  @stops_of(sweep, @today).filter(stop => @flue(stop.flue_id).visits.has(@today))
}

// The stops that planning again has to leave on this sweep's route.
pub fn Model.still_theirs(self, sweep: ModelSweep, off: [Text]) -> List<ModelStop> {
  var stops = @stops_of(sweep, @today)
  stops.retain(stop => {
    flue = @flue(stop.flue_id)
    is_given_up = off.has(sweep.id)
      or not sweep.is_active
      or not @counts_as_due(flue, @today)
      or flue.is_booked_after(@today)
      or flue.hours != stop.hours
    flue.visits.has(@today) or not is_given_up
  })

  stops
}

// The flues that count as due on that day, and are on none of its routes, in their turn.
pub fn Model.left_over(self, day: Date) -> List<ModelFlue> {
  routed = @routes
    .filter(route => route.day == day)
    .flat_map(route => route.stops.map(stop => stop.flue_id))
  @flues
    .filter(flue => @counts_as_due(flue, day) and not routed.has(flue.id))
    .sorted_by(flue => @turn(flue, day))
}

// A flue with a lower turn is placed sooner.
pub fn Model.turn(self, flue: ModelFlue, day: Date) -> (Int, Date, Int) {
  (if flue.is_booked_for(day) { 1 } else { 2 }, @due_on(flue), flue.id)
}

// ## Moves

// This and `give` return the reply's status.
pub fn Model.take_off(edit self, id: Int) -> Int {
  if @sweep_with(id) is none { return 404 }
  if @flue(id).visits.has(@today) { return 409 }
  @routes = @routes_without(id)
  204
}

// Makes the move on a copy of the routes, and keeps it if that breaks no rule.
pub fn Model.give(edit self, id: Int, sweep: ModelSweep) -> Int {
  (flue, holder) = (@flue(id), @sweep_with(id))
  if holder is none and not @left_over(@today).has(flue) { return 404 }

  var routes = @routes_without(id)
  at = routes.find_where(route => route.day == @today and route.sweep.id == sweep.id)
    else return 409
  if not sweep.is_active { return 409 }
  if holder?.id == some(sweep.id) { return 204 }

  routes[at].stops.push(ModelStop { flue_id: id, hours: flue.hours })
  is_over_cap = routes[at].stops.sum(stop => stop.hours) > routes[at].cap
  if is_over_cap or flue.visits.has(@today) or flue.is_booked_after(@today) { return 409 }
  @routes = routes
  204
}

fn Model.sweep_with(self, id: Int) -> ModelSweep? {
  @sweeps.first_where(sweep => @stops_of(sweep, @today).any(stop => stop.flue_id == id))
}

fn Model.routes_without(self, id: Int) -> List<ModelRoute> {
  var routes = copy @routes
  for edit route in routes {
    if route.day == @today { route.stops.retain(stop => stop.flue_id != id) }
  }

  routes
}

// ## Reminders

pub fn ModelFlue.set_email(edit self, email: Text?) {
  if email == @email { return }
  @email = email
  @reminded_on = none
  @was_reminder_refused = false
  @given_up_on = none
}

fn Model.is_due_and_untold(self, flue: ModelFlue) -> Bool {
  due_on = @due_on(flue)
  is_told = flue.reminded_on is some(day) and day >= due_on
  flue.email is not none and due_on <= @today and not is_told
}

// The flues whose customers are to be mailed now.
pub fn Model.to_remind(self) -> List<ModelFlue> {
  @flues.filter(flue => {
    is_given_up = flue.given_up_on is some(day) and day >= @due_on(flue)
    @is_due_and_untold(flue) and not is_given_up
  })
}

pub fn Model.note_reminder(edit self, id: Int, was_refused: Bool) {
  for edit flue in @flues {
    if flue.id == id {
      if was_refused { flue.given_up_on = @today } else { flue.reminded_on = @today }
      flue.was_reminder_refused = was_refused
    }
  }
}

// This returns the ids of the flues that are owed their reminder afresh.
pub fn Model.resend(edit self) -> List<Int> {
  ids = @flues
    .filter(flue => flue.was_reminder_refused and @is_due_and_untold(flue))
    .map(flue => flue.id)
  for edit flue in @flues {
    if ids.has(flue.id) { flue.given_up_on = none }
  }

  ids
}

// ## What's shown

pub fn Model.sheet(self, day: Date) -> Sheet {
  routes = @routes.filter(route => route.day == day).map(route => @shown(route))
  overflow = @left_over(day).map(flue => @line(flue, flue.hours, day))
  Sheet { day, routes: routes.sorted_by(route => route.sweep[..]), overflow }
}

pub fn Model.diary(self, from: Date) -> Diary {
  var days = List<BookedDay>()
  for day in from.through(days_after(from, 27)) {
    flues = @flues.filter(flue => flue.is_booked_for(day)).map(flue => @line(flue, flue.hours, day))
    if not flues.is_empty() {
      days.push(BookedDay { day, total_hours: flues.sum(line => line.hours), flues })
    }
  }

  var missed = List<Line>()
  for flue in @flues {
    ModelBooking { day, note } = flue.missed_booking() else continue
    missed.push(Line { ..@line(flue, flue.hours, day), booked_on: day, booking_note: note })
  }

  Diary { days, missed: missed.sorted_by(line => line.booked_on else panic("it was just set")) }
}

fn Model.shown(self, route: ModelRoute) -> Route {
  stops = route.stops.map(stop => @line(@flue(stop.flue_id), stop.hours, route.day))
  Route {
    sweep_id: route.sweep.id,
    sweep: route.sweep.name,
    cap_hours: route.cap,
    total_hours: stops.sum(stop => stop.hours),
    stops: stops.sorted_by(stop => (stop.area.lower_ascii(), stop.address[..])),
  }
}

fn Model.line(self, flue: ModelFlue, hours: Hours, day: Date) -> Line {
  is_corrected = day == @today and not flue.visits.has(day) and flue.hours != hours
  Line {
    flue_id: flue.id,
    customer: flue.customer,
    address: flue.address,
    area: flue.area,
    fuel: @fuel_of(flue).name,
    due_on: @due_on(flue),
    hours,
    hours_now: if is_corrected { flue.hours } else { none },
    is_visited: flue.visits.has(day),
    booked_on: flue.booking?.day,
    booking_note: flue.booking?.note,
  }
}

// The rows below the CSV's headings, with bars between their cells.
pub fn printed_rows(sheet: Sheet) -> List<Text> {
  var rows = List<Text>()
  for route in sheet.routes {
    for stop in route.stops { rows.push("{sheet.day}|{route.sweep}|{printed(stop)}") }
    total = "Total, of at most {route.cap_hours} hours|||||{route.total_hours}"
    rows.push("{sheet.day}|{route.sweep}||{total}||||")
  }

  rows + sheet.overflow.map(line => "{sheet.day}|Overflow|{printed(line)}")
}

fn printed(line: Line) -> Text {
  flue = "{line.flue_id}|{line.customer}|{line.address}|{line.area}|{line.fuel}"
  booking = "{line.booked_on.map(day => "{day}") else ""}|{line.booking_note else ""}"
  visited = if line.is_visited { "yes" } else { "" }
  hours_now = line.hours_now.map(hours => "{hours}") else ""
  "{flue}|{line.due_on}|{line.hours}|{visited}|{booking}|{hours_now}"
}
