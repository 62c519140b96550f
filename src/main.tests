// Runs generated days at the office on the server, and checks NOTES.md's first four rules after
// each action against a plain model of the book.

import json
import time { Date }
import server/scenarios { TestClient, day, move_clock }
import ./day_sheet { Sheet }
import ./fields { Hours }
import ./scenes { TestFlue, owner, with_server }

with scenarios

type Pick = Int where 0 <= it <= 5
type SomeHours = Int where 1 <= it <= 8

type Action =
  | add_flue(hours: SomeHours)
  | remove_flue(Pick)
  | set_hours(Pick, SomeHours)
  | visit(Pick, when: Pick)
  | remove_visit(Pick)
  | set_interval(Pick)
  | plan(cap: SomeHours, is_ann_off: Bool)
  | next_day
  | next_month

type Actions = List<Action> where it.size <= 20

data ModelFlue { id: Int, added_on: Date, visits: List<Date> = [] }
data Model { today: Date, months: Int, cap: Hours = 0, flues: List<ModelFlue> = [] }

// Counts the months one by one, and then steps back to a day that exists.
fn ModelFlue.due_on(self, months: Int) -> Date {
  last = @visits.max() else return @added_on
  var year: Int = last.year, month: Int = last.month, day_of_month: Int = last.day
  for _ in 0..months {
    month = month % 12 + 1
    if month == 1 { year += 1 }
  }

  loop {
    if Date.of(year, month, day_of_month) is some(due) { return due }
    day_of_month -= 1
  }
}

fn Model.pass_days(edit self, days: Int) {
  move_clock(day * days)
  @today = @today.plus_days(days) else panic("it's 2027")
}

fn Model.act(edit self, office: TestClient, ann: Text, action: Action) {
  match action {
    :add_flue(hours) => {
      id = scenes.add_flue(office, TestFlue { fuel_id: 1, hours: Hours.units(hours * 100) })
      @flues.push(ModelFlue { id, added_on: @today })
    }
    :remove_flue(at) => if at < @flues.size {
      expect office.delete("/flues/{@flues.remove(at).id}").status() == 204
    }
    :set_hours(at, hours) => if @flues.get(at) is some(flue) {
      body = json.object().put("hours", hours).finish()
      expect office.patch("/flues/{flue.id}", body).status() == 200
    }
    :visit(at, when) => if edit @flues.get(at) is some(flue) {
      // From the first day, these reach the ends of January, December and August.
      visited = @today.plus_days(-[0, 0, 1, 29, 60, 182][when]) else panic("it's 2027")
      expect scenes.visit(office, flue.id, "{visited}").status() == 200
      flue.visits.push_unique(visited)
    }
    :remove_visit(at) => if edit @flues.get(at) is some(flue) and flue.visits.pop() is some(last) {
      expect office.delete("/flues/{flue.id}/visits/{last}").status() == 200
    }
    :set_interval(pick) => {
      @months = pick + 1
      body = json.object().put("interval_months", @months).finish()
      expect office.patch("/fuels/1", body).status() == 200
    }
    :plan(cap_hours, is_ann_off) => {
      cap = Hours.units(cap_hours * 100)
      is_cap_too_low = sheet_of(office).routes.any(route => {
        route.stops.filter(stop => stop.is_visited).sum(stop => stop.hours) > cap
      })

      off: List<Text> = if is_ann_off { [ann] } else { [] }
      expect scenes.plan(office, cap, off).status() == if is_cap_too_low { 409 } else { 200 }
      if not is_cap_too_low { @cap = cap }
    }
    :next_day => @pass_days(1)
    :next_month => @pass_days(30)
  }
}

fn sheet_of(office: TestClient) -> Sheet { json.decode<Sheet>(office.get("/routes").body) }

fn Model.check(self, office: TestClient) {
  (book, sheet) = (office.get("/flues"), sheet_of(office))
  for route in sheet.routes {
    expect route.total_hours == route.stops.sum(stop => stop.hours) and route.total_hours <= @cap
  }

  for at, flue in @flues {
    due_on = flue.due_on(@months)
    expect book.text_at("items.{at}.due_on") == "{due_on}"
    expect flue.visits.all(visited => visited < due_on)

    routed = sheet.routes.sum(route => route.stops.count(stop => stop.flue_id == flue.id))
    left_over = sheet.overflow.count(line => line.flue_id == flue.id)
    if due_on <= @today {
      expect routed + left_over == 1
    } else {
      expect routed <= 1 and left_over == 0
    }
  }
}

test "the rules hold after any run of office work" (actions: Actions) {
  set_time_limit(5m)
  with_server(() => {
    var office = owner(), model = Model { today: scenes.date("2027-03-01"), months: 1 }
    _ = scenes.add_fuel(office, model.months)
    ids = ["ann", "bert"].map(name => scenes.add_sweep(office, name))

    // A day that's already planned, with overflow, gives the actions something to disturb.
    opening: List<Action> = [
      :add_flue(3),
      :add_flue(4),
      :add_flue(5),
      :add_flue(6),
      :plan(8, false),
    ]
    for action in opening + actions {
      model.act(office, ids[0], action)
      if action is :next_day | :next_month { office = owner() }  // A session lasts 30 days.
      model.check(office)
    }
  })
}
