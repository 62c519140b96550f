// Takes each action of a generated run on both the server and the model in model.tests, and
// compares the two.

import json
import time { Date }
import server/scenarios { TestClient, day, move_clock }
import ./day_sheet { Sheet }
import ./diary { Diary }
import ./fields { Hours }
import ./model {
  Model, ModelBooking, ModelFuel, ModelRoute, ModelStop, ModelSweep, days_after, printed_rows,
}
import ./scenes { TestFlue, owner }
import ./sheet_line { Line }

pub type Pick = Int where 0 <= it <= 5
pub type SomeHours = Int where 1 <= it <= 8
pub type Fuel = wood | coal
pub type Sweep = ann | bert

// The first two differ only in case.
pub table Area | text: Str {
  elm          | "elm"
  big_elm      | "Elm"
  oak          | "Oak"
  unnamed      | ""
}

// On the first day, `february_2` makes a monthly flue due tomorrow.
pub table When | days_ago: Int {
  today        | 0
  yesterday    | 1
  february_2   | 27
  january_31   | 29
  december_31  | 60
  august_31    | 182
}

pub table Ahead | days: Int {
  same_day      | 0
  tomorrow      | 1
  in_a_week     | 7
  in_27_days    | 27
  in_28_days    | 28
}

pub type Action =
  | add_flue(hours: SomeHours, Fuel, Area, last_visit: When?)
  | remove_flue(Pick)
  | set_hours(Pick, SomeHours)
  | set_fuel(Pick, Fuel)
  | visit(Pick, When)
  | remove_visit(Pick)
  | set_interval(Fuel, Pick)
  | book(Pick, Ahead, has_note: Bool)
  | cancel(Pick)
  | plan(cap: SomeHours, off: Sweep?)
  | start_over(cap: SomeHours, off: Sweep?)
  | give(Pick, Sweep)
  | take_off(Pick)
  | sign_off(Sweep, stop: Pick, is_yesterdays: Bool)
  | sign_off_oldest(Sweep, stop: Pick)
  | try_to_sign_off(Sweep, flue: Pick, When)
  | shut_out_or_let_back(Sweep)
  | next_day
  | next_week
  | next_month

// A stop that a sheet has shown as visited. It's forgotten only if the office takes the visit back.
pub data Work { day: Date, sweep_id: Text, flue_id: Int, hours: Hours }

// A booking that the office has made, and has neither canceled nor replaced.
pub data Promise { flue_id: Int, day: Date, note: Text }

// The server's side, and the model that it has to agree with.
pub data Firm {
  office: TestClient,
  sweeps: List<TestClient> = [],
  book: Model,
  flues_added: Int = 0,
  work_done: List<Work> = [],
  promises: List<Promise> = [],
}

pub fn open_firm() -> Firm {
  var firm = Firm { office: owner(), book: Model { today: scenes.date("2027-03-01") } }
  for months in [1, 6] {
    id = scenes.add_fuel(firm.office, months)
    firm.book.fuels.push(ModelFuel { id, name: "{months}-month fuel", months })
  }

  for sweep in Sweep.all {
    joined = scenes.join(sweep.name)
    firm.sweeps.push(joined.client)
    firm.book.sweeps.push(ModelSweep { id: joined.id, name: sweep.name })
  }

  firm
}

fn whole_hours(hours: SomeHours) -> Hours { Hours.units(hours * 100) }

fn Firm.date_of(self, when: When) -> Date { days_after(@book.today, -when.days_ago) }

// ## Actions

pub fn Firm.act(edit self, action: Action) {
  match action {
    :add_flue(hours, fuel, area, last_visit) => @add_flue(hours, fuel, area, last_visit)
    :remove_flue(at) => if @book.flues.get(at)?.id is some(id) { @remove_flue(id) }
    :set_hours(at, hours) => if edit @book.flues.get(at) is some(flue) {
      flue.hours = whole_hours(hours)
      patch(@office, "/flues/{flue.id}", "hours", hours)
    }
    :set_fuel(at, fuel) => if edit @book.flues.get(at) is some(flue) {
      flue.fuel_id = @book.fuels[Int(fuel)].id
      patch(@office, "/flues/{flue.id}", "fuel_id", flue.fuel_id)
    }
    :visit(at, when) => if @book.flues.get(at)?.id is some(id) {
      expect scenes.visit(@office, id, "{@date_of(when)}").status() == 200
      @book.add_visit(id, @date_of(when))
    }
    :remove_visit(at) => {
      edit flue = @book.flues.get(at) else return
      last_entered = flue.visits.pop() else return
      expect @office.delete("/flues/{flue.id}/visits/{last_entered}").status() == 200
      @work_done.retain(work => work.flue_id != flue.id or work.day != last_entered)
    }
    :set_interval(which, pick) => {
      edit fuel = @book.fuels[Int(which)]
      fuel.months = pick + 1
      patch(@office, "/fuels/{fuel.id}", "interval_months", fuel.months)
    }
    :book(at, ahead, has_note) => if edit @book.flues.get(at) is some(flue) {
      booked_on = days_after(@book.today, ahead.days)
      note: Text? = if has_note { "Key, for {booked_on}" } else { none }
      expect scenes.book(@office, flue.id, "{booked_on}", note).status() == 200
      flue.booking = ModelBooking { day: booked_on, note: note else "" }
      flue.lapsed_booking = none
      @promises.retain(promise => promise.flue_id != flue.id)
      @promises.push(Promise { flue_id: flue.id, day: booked_on, note: note else "" })
    }
    :cancel(at) => if edit @book.flues.get(at) is some(flue) {
      expect scenes.cancel(@office, flue.id).status() == flue.cancel_booking()
      @promises.retain(promise => promise.flue_id != flue.id)
    }
    :plan(cap, off) => @plan(whole_hours(cap), off, starts_over: false)
    :start_over(cap, off) => @plan(whole_hours(cap), off, starts_over: true)
    :give(at, who) => if @book.flues.get(at)?.id is some(id) {
      sweep = @book.sweeps[Int(who)]
      expect scenes.give(@office, id, sweep.id).status() == @book.give(id, sweep)
    }
    :take_off(at) => if @book.flues.get(at)?.id is some(id) {
      expect scenes.take_off(@office, id).status() == @book.take_off(id)
    }
    :sign_off(who, at, is_yesterdays) => {
      @sign_off_stop(who, at, @date_of(if is_yesterdays { :yesterday } else { :today }))
    }
    :sign_off_oldest(who, at) => if @book.routes.first()?.day is some(planned) {
      @sign_off_stop(who, at, planned)
    }
    :try_to_sign_off(who, at, when) => if @book.flues.get(at)?.id is some(id) {
      @sign_off(who, id, @date_of(when))
    }
    :shut_out_or_let_back(who) => {
      edit sweep = @book.sweeps[Int(who)]
      sweep.is_active = not sweep.is_active
      expect scenes.set_active(@office, sweep.id, sweep.is_active).status() == 200
      if sweep.is_active { @sweeps[Int(who)] = scenes.signed_in(sweep.name) }
    }
    :next_day => @pass_days(1)
    :next_week => @pass_days(7)
    :next_month => @pass_days(30)
  }
}

fn patch(office: TestClient, path: Str, field: Str, value: Int) {
  expect office.patch(path, json.object().put(field, value).finish()).status() == 200
}

pub fn Firm.add_flue(
  edit self,
  hours: SomeHours,
  fuel: Fuel,
  area: Area,
  last_visit: When?,
  email: Text? = none,
) {
  @flues_added += 1
  new = TestFlue {
    customer: "Customer {@flues_added}",
    email,
    address: "{99 - @flues_added} High Street",  // These sort the other way from the ids.
    area: area.text,
    fuel_id: @book.fuels[Int(fuel)].id,
    hours: whole_hours(hours),
    last_visit_on: last_visit.map(when => @date_of(when)),
  }

  @book.add_flue(scenes.add_flue(@office, new), new)
}

fn Firm.remove_flue(edit self, id: Int) {
  status = @office.delete("/flues/{id}").status()
  if @book.sweeps.any(sweep => @book.done_today(sweep).any(stop => stop.flue_id == id)) {
    expect status == 409
  } else {
    expect status == 204
    @book.remove_flue(id)
    @promises.retain(promise => promise.flue_id != id)
  }
}

fn Firm.pass_days(edit self, days: Int) {
  move_clock(day * days)
  @begin_day(days_after(@book.today, days))
}

// Call this once the clock has been moved.
pub fn Firm.begin_day(edit self, today: Date) {
  @book.begin_day(today)

  // A session lasts 30 days.
  @office = owner()
  for at, sweep in @book.sweeps {
    if sweep.is_active { @sweeps[at] = scenes.signed_in(sweep.name) }
  }
}

fn Firm.sign_off_stop(edit self, who: Sweep, at: Pick, planned: Date) {
  stops = @book.stops_of(@book.sweeps[Int(who)], planned)
  if not stops.is_empty() { @sign_off(who, stops[at % stops.size].flue_id, planned) }
}

// Only a flue that's on their own route for that day can be signed off, and only for a week.
fn Firm.sign_off(edit self, who: Sweep, flue_id: Int, visited: Date) {
  sweep = @book.sweeps[Int(who)]
  reply = scenes.visit(@sweeps[Int(who)], flue_id, "{visited}")
  if not sweep.is_active {
    expect reply.status() == 401
  } else if @book.is_in_last_week(visited)
      and @book.stops_of(sweep, visited).any(stop => stop.flue_id == flue_id) {
    @book.add_visit(flue_id, visited)
    expect reply.text_at("due_on") == "{@book.due_on(@book.flue(flue_id))}"
  } else {
    expect reply.status() == 404
  }
}

// ## A fresh plan

// Many plans keep the rules, so the model only says which stops stay. It judges those that the
// server adds, and then holds the server to the plan, with any moves, until the next.
fn Firm.plan(edit self, cap: Hours, away: Sweep?, starts_over: Bool) {
  off: List<Text> = if away is some(who) { [@book.sweeps[Int(who)].id] } else { [] }
  reply = if starts_over {
    scenes.start_over(@office, cap, off)
  } else {
    scenes.plan(@office, cap, off)
  }

  done = @book.sweeps.map(sweep => @book.done_today(sweep))
  kept = if starts_over {
    copy done
  } else {
    @book.sweeps.map(sweep => @book.still_theirs(sweep, off))
  }

  if not all_fit(kept, cap) {
    expect reply.status() == 409
    expect reply.contains("start_over") == all_fit(done, cap)
    return
  }

  (today, saved) = (@book.today, @sheet(@book.today))
  working = @book.sweeps.filter(sweep => sweep.is_active and not off.has(sweep.id))
  var routes = @book.routes.filter(route => route.day != today)
  for at, sweep in @book.sweeps {
    added = if working.has(sweep) { added_stops(@book, saved, sweep, kept[at]) } else { [] }
    if working.has(sweep) or not kept[at].is_empty() {
      routes.push(ModelRoute { day: today, sweep, cap, stops: kept[at] + added })
    }
  }

  @book.routes = routes
  routed = @book.sweeps.flat_map(sweep => @book.stops_of(sweep, today))
  expect reply.int_at("routed")
    == routed.count(stop => @book.counts_as_due(@book.flue(stop.flue_id), today))
  expect reply.int_at("overflow") == @book.left_over(today).size
  unplaced = @book.left_over(today).filter(flue => flue.is_booked_for(today))
  expect reply.json_at("unplaced_bookings") == json.encode(unplaced.map(flue => flue.id))
  for at, sweep in @book.sweeps {
    if working.has(sweep) {
      check_full(@book, @book.stops_of(sweep, today), kept[at], cap)
    }
  }
}

fn all_fit(routes: [List<ModelStop>], cap: Hours) -> Bool {
  routes.all(stops => stops.sum(stop => stop.hours) <= cap)
}

// Each has to be for a flue that's due and isn't booked for later. It takes the flue's present
// hours.
fn added_stops(book: Model, saved: Sheet, sweep: ModelSweep, kept: [ModelStop]) -> List<ModelStop> {
  kept_ids = kept.map(stop => stop.flue_id)
  var added = List<ModelStop>()
  for route in saved.routes.filter(route => route.sweep_id == sweep.id) {
    for stop in route.stops.filter(stop => not kept_ids.has(stop.flue_id)) {
      flue = book.flue(stop.flue_id)
      expect book.counts_as_due(flue, book.today) and not flue.is_booked_after(book.today)
      added.push(ModelStop { flue_id: flue.id, hours: flue.hours })
    }
  }

  added
}

// No flue that's left over fits on this route, even in place of new stops whose turn is later.
fn check_full(book: Model, route: [ModelStop], kept: [ModelStop], cap: Hours) {
  for waiting in book.left_over(book.today) {
    if waiting.is_booked_after(book.today) { continue }
    ahead = route.filter(stop => {
      kept.has(stop)
        or book.turn(book.flue(stop.flue_id), book.today) < book.turn(waiting, book.today)
    })

    expect ahead.sum(stop => stop.hours) + waiting.hours > cap
  }
}

// ## After each action

fn Firm.sheet(self, shown: Date) -> Sheet {
  json.decode<Sheet>(@office.get("/routes{@query_for(shown)}").body)
}

fn Firm.query_for(self, shown: Date) -> Text {
  if shown == @book.today { "" } else { "?day={shown}" }
}

// Every day that was planned, one that's past, and two forecasts.
pub fn Firm.other_days(self) -> List<Date> {
  var days = [-1, 1, 31].map(offset => days_after(@book.today, offset))
  for route in @book.routes { days.push_unique(route.day) }
  days
}

pub fn Firm.check_book(self) {
  listed = @office.get("/flues")
  expect listed.int_at("items.size") == @book.flues.size
  for at, flue in @book.flues {
    due_on = @book.due_on(flue)
    expect listed.text_at("items.{at}.due_on") == "{due_on}"
    expect listed.json_at("items.{at}.booked_on") == json.encode(flue.booking?.day)
    expect listed.json_at("items.{at}.booking_note") == json.encode(flue.booking?.note)
    expect flue.visits.all(visited => visited < due_on)
  }
}

// Whatever has become of the book's rows, the work that a sweep has done today and the work that
// they're still asked to do fit under the cap.
pub fn Firm.check_working_hours(edit self) {
  today = @book.today
  for route in @sheet(today).routes {
    for stop in route.stops.filter(stop => stop.is_visited) {
      Line { flue_id, hours, .. } = stop
      @work_done.push_unique(Work { day: today, sweep_id: route.sweep_id, flue_id, hours })
    }

    done = @work_done.filter(work => work.day == today and work.sweep_id == route.sweep_id)
    to_do = route.stops.filter(stop => not stop.is_visited)
    expect done.sum(work => work.hours) + to_do.sum(stop => stop.hours) <= route.cap_hours
  }
}

// Whatever has changed since a stop was placed, today's sheet says how long it will really take.
pub fn Firm.check_hours_to_do(self) {
  for route in @sheet(@book.today).routes {
    for stop in route.stops.filter(stop => not stop.is_visited) {
      expect (stop.hours_now else stop.hours) == @book.flue(stop.flue_id).hours
    }
  }
}

// However a booking came to be left undone, the office can still find it, note and all.
pub fn Firm.check_promises(self) {
  for promise in @promises {
    if @book.flue(promise.flue_id).visits.any(visited => visited >= promise.day) { continue }
    diary = json.decode<Diary>(@office.get("/diary?from={promise.day}").body)
    expect (diary.days.flat_map(booked => copy booked.flues) + diary.missed).any(line => {
      (line.flue_id, line.booked_on, line.booking_note)
        == (promise.flue_id, some(promise.day), some(promise.note))
    })
  }
}

pub fn Firm.check_day(self, shown: Date) {
  sheet = @sheet(shown)
  expect sheet == @book.sheet(shown)
  expect scenes.csv_rows(@office.get("/routes.csv{@query_for(shown)}"))[1..] == printed_rows(sheet)
  expect json.decode<Diary>(@office.get("/diary?from={shown}").body) == @book.diary(shown)
  @check_own_routes(sheet)
  @check_against_spec(sheet)
}

fn Firm.check_own_routes(self, sheet: Sheet) {
  for at, sweep in @book.sweeps {
    reply = @sweeps[at].get("/my-route{@query_for(sheet.day)}")
    if not sweep.is_active {
      expect reply.status() == 401
    } else if sheet.routes.first_where(route => route.sweep_id == sweep.id) is some(route)
        and @book.is_in_last_week(sheet.day) {
      expect reply.body == json.encode(route)
    } else {
      expect reply.status() == 404
    }
  }
}

// Rules 3 and 4 in the spec's own words, in case the model's sheet breaks them too.
fn Firm.check_against_spec(self, sheet: Sheet) {
  for route in sheet.routes {
    expect route.stops.sum(stop => stop.hours) <= route.cap_hours
  }

  for flue in @book.flues {
    routed = sheet.routes.sum(route => route.stops.count(stop => stop.flue_id == flue.id))
    left_over = sheet.overflow.count(line => line.flue_id == flue.id)
    is_expected = flue.is_booked_for(sheet.day) and not flue.visits.has(sheet.day)
    if @book.due_on(flue) <= sheet.day or is_expected {
      expect routed + left_over == 1
    } else {
      expect routed <= 1 and left_over == 0
    }
  }
}
