// Runs generated days at the office on the server, and checks NOTES.md's first four rules after
// each action against the plain model in model.tests.

import json
import server/scenarios { TestClient, day, move_clock }
import ./day_sheet { Sheet }
import ./fields { Hours }
import ./model { Model, ModelFlue, ModelRoute, ModelStop, ModelSweep, days_after }
import ./scenes { TestFlue, owner, with_server }

with scenarios

type Pick = Int where 0 <= it <= 5
type SomeHours = Int where 1 <= it <= 8
type When = Int where 0 <= it <= 6

type Action =
  | add_flue(hours: SomeHours)
  | remove_flue(Pick)
  | set_hours(Pick, SomeHours)
  | visit(Pick, when: When)
  | remove_visit(Pick)
  | set_interval(Pick)
  | plan(cap: SomeHours, is_ann_off: Bool)
  | next_day
  | next_month

type Actions = List<Action> where it.size <= 20

// The server's side, and the model that it has to agree with.
data Firm { office: TestClient, book: Model }

fn whole_hours(hours: SomeHours) -> Hours { Hours.units(hours * 100) }

// ## Actions

fn Firm.act(edit self, action: Action) {
  match action {
    :add_flue(hours) => {
      id = scenes.add_flue(@office, TestFlue { fuel_id: 1, hours: whole_hours(hours) })
      @book.flues.push(ModelFlue { id, hours: whole_hours(hours), added_on: @book.today })
    }
    :remove_flue(at) => if @book.flues.get(at)?.id is some(id) {
      expect @office.delete("/flues/{id}").status() == 204
      @book.remove_flue(id)
    }
    :set_hours(at, hours) => if edit @book.flues.get(at) is some(flue) {
      body = json.object().put("hours", hours).finish()
      expect @office.patch("/flues/{flue.id}", body).status() == 200
      flue.hours = whole_hours(hours)
    }
    :visit(at, when) => if edit @book.flues.get(at) is some(flue) {
      // From the first day, these reach the ends of January, December and August, and the last
      // makes a monthly flue due tomorrow.
      visited = days_after(@book.today, -[0, 0, 1, 29, 60, 182, 27][when])
      expect scenes.visit(@office, flue.id, "{visited}").status() == 200
      flue.visits.push_unique(visited)
    }
    :remove_visit(at) => if edit @book.flues.get(at) is some(flue)
        and flue.visits.pop() is some(last) {
      expect @office.delete("/flues/{flue.id}/visits/{last}").status() == 200
    }
    :set_interval(pick) => {
      @book.months = pick + 1
      body = json.object().put("interval_months", @book.months).finish()
      expect @office.patch("/fuels/1", body).status() == 200
    }
    :plan(cap, is_ann_off) => {
      @plan(whole_hours(cap), off: if is_ann_off { [@book.sweeps[0].id] } else { [] })
    }
    :next_day => @pass_days(1)
    :next_month => @pass_days(30)
  }
}

fn Firm.pass_days(edit self, days: Int) {
  move_clock(day * days)
  @book.today = days_after(@book.today, days)
  @office = owner()  // A session lasts 30 days.
}

// ## A fresh plan

// Many plans keep the rules, so the model doesn't make one. It judges the server's, and then holds
// the server to it until the next.
fn Firm.plan(edit self, cap: Hours, off: List<Text>) {
  reply = scenes.plan(@office, cap, off)
  if @book.sweeps.any(sweep => @book.done_today(sweep).sum(stop => stop.hours) > cap) {
    expect reply.status() == 409
    return
  }

  (today, saved) = (@book.today, @sheet())
  working = @book.sweeps.filter(sweep => not off.has(sweep.id))
  var routes = @book.routes.filter(route => route.day != today), routed = 0
  for sweep in @book.sweeps {
    done = @book.done_today(sweep)
    added = if working.has(sweep) { added_stops(@book, saved, sweep) } else { [] }
    routed += added.size
    if working.has(sweep) or not done.is_empty() {
      routes.push(ModelRoute { day: today, sweep, cap, stops: done + added })
    }
  }

  @book.routes = routes
  expect reply.int_at("routed") == routed
  expect reply.int_at("overflow") == @book.left_over(today).size
  for route in @book.routes {
    if route.day == today and working.has(route.sweep) { check_full(@book, route) }
  }
}

// Each has to be for a flue that's due, and takes the hours that the flue has now.
fn added_stops(book: Model, saved: Sheet, sweep: ModelSweep) -> List<ModelStop> {
  done = book.done_today(sweep).map(stop => stop.flue_id)
  var added = List<ModelStop>()
  for route in saved.routes.filter(route => route.sweep_id == sweep.id) {
    for stop in route.stops.filter(stop => not done.has(stop.flue_id)) {
      flue = book.flue(stop.flue_id)
      expect book.due_on(flue) <= book.today
      added.push(ModelStop { flue_id: flue.id, hours: flue.hours })
    }
  }

  added
}

// No flue that's left over fits on this route, even in place of those that have waited less.
fn check_full(book: Model, route: ModelRoute) {
  for waiting in book.left_over(route.day) {
    ahead = route.stops.filter(stop => {
      flue = book.flue(stop.flue_id)
      flue.visits.has(route.day) or book.due_on(flue) <= book.due_on(waiting)
    })

    expect ahead.sum(stop => stop.hours) + waiting.hours > route.cap
  }
}

// ## After each action

fn Firm.sheet(self) -> Sheet { json.decode<Sheet>(@office.get("/routes").body) }

fn Firm.check(self) {
  (listed, sheet) = (@office.get("/flues"), @sheet())
  expect sheet == @book.sheet(@book.today)

  // The spec's own rules, in case the model's sheet breaks them too.
  for route in sheet.routes {
    expect route.stops.sum(stop => stop.hours) <= route.cap_hours
  }

  for at, flue in @book.flues {
    due_on = @book.due_on(flue)
    expect listed.text_at("items.{at}.due_on") == "{due_on}"
    expect flue.visits.all(visited => visited < due_on)

    routed = sheet.routes.sum(route => route.stops.count(stop => stop.flue_id == flue.id))
    left_over = sheet.overflow.count(line => line.flue_id == flue.id)
    if due_on <= @book.today {
      expect routed + left_over == 1
    } else {
      expect routed <= 1 and left_over == 0
    }
  }
}

test "the rules hold after any run of office work" (actions: Actions) {
  set_time_limit(5m)
  with_server(() => {
    var firm = Firm { office: owner(), book: Model { today: scenes.date("2027-03-01"), months: 1 } }
    _ = scenes.add_fuel(firm.office, firm.book.months)
    for name in ["ann", "bert"] {
      firm.book.sweeps.push(ModelSweep { id: scenes.add_sweep(firm.office, name), name })
    }

    // A day that's already planned, with overflow, gives the actions something to disturb. The
    // fourth flue has waited longest, and the fifth isn't due until tomorrow.
    opening: List<Action> = [
      :add_flue(3),
      :add_flue(4),
      :add_flue(5),
      :add_flue(6),
      :add_flue(1),
      :visit(3, 4),
      :visit(4, 6),
      :plan(8, false),
    ]
    for action in opening + actions {
      firm.act(action)
      firm.check()
    }
  })
}
