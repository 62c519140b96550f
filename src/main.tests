// Runs generated days at the office on the server, and checks NOTES.md's rules after each action.
// Rule 5, on reminders, has runs of its own.

import server/scenarios
import ./firm { Action, Pick, SomeHours, Sweep, open_firm }
import ./scenes { with_server }

with scenarios

type Actions = List<Action> where it.size <= 24

// A day that's already planned, with overflow, gives the actions something to disturb. The fourth
// flue has waited longest, and the fifth isn't due until tomorrow.
const opening: List<Action> = [
  :add_flue(3, :wood, :oak, none),
  :add_flue(4, :coal, :elm, :august_31),
  :add_flue(5, :wood, :unnamed, none),
  :add_flue(6, :wood, :big_elm, :december_31),
  :add_flue(1, :wood, :elm, :february_2),
  :plan(8, none),
]

fn check_run(actions: [Action]) {
  with_server(() => {
    var run = open_firm()
    for action in actions {
      run.act(action)
      run.check_book()
      run.check_working_hours()
      run.check_hours_to_do()
      run.check_promises()
      run.check_day(run.book.today)
    }

    for other in run.other_days() { run.check_day(other) }
  })
}

// Leaves out the actions that would end the day.
fn each_followed_by(next: Action, actions: [Action]) -> List<Action> {
  var paired = List<Action>()
  for action in actions {
    if action is not (:next_day | :next_week | :next_month) { paired.extend([action, next]) }
  }

  paired
}

test "the rules hold after any run of office work" (actions: Actions) {
  set_time_limit(5m)
  check_run(opening + actions)
}

// Chance seldom has a sweep sign off several stops, and the day then planned again.
test "the rules hold after any run that begins with half of the day's work done" (
  actions: Actions,
  cap: SomeHours,
) {
  set_time_limit(5m)
  short_visits = List<Action>.filled(4, :add_flue(1, :coal, :unnamed, :august_31))
  morning: List<Action> = [:plan(8, none), :sign_off(:bert, 0, false), :sign_off(:bert, 1, false)]
  check_run(opening + short_visits + morning + actions + [:plan(cap, none), :start_over(cap, none)])
}

// Both sweeps are at the cap and a flue is waiting, so a forgotten hour is given out again.
test "the rules hold when a finished day is started over after each action" (actions: Actions) {
  set_time_limit(5m)
  flues = List<Action>.filled(5, :add_flue(4, :coal, :unnamed, none))
  whole_day: List<Action> = [
    :plan(8, none),
    :sign_off(:ann, 0, false),
    :sign_off(:ann, 1, false),
    :sign_off(:bert, 0, false),
    :sign_off(:bert, 1, false),
  ]

  check_run(flues + whole_day + each_followed_by(:start_over(8, none), actions))
}

// Any stop may have been done from paper, so the model leaves each with its sweep while it can.
test "the rules hold when a day with no visits entered is planned again after each action" (
  actions: Actions,
) {
  set_time_limit(5m)
  check_run(opening + each_followed_by(:plan(8, none), actions))
}

// More is booked for today than fits, including a flue that isn't due. Another is booked for
// tomorrow.
test "the rules hold when a day with bookings is planned after each action" (
  actions: Actions,
  starts_over: Bool,
) {
  set_time_limit(5m)
  booked: List<Action> = [
    :add_flue(7, :coal, :oak, :yesterday),
    :book(5, :same_day, true),
    :book(2, :same_day, false),
    :book(1, :same_day, false),
    :book(3, :tomorrow, true),
  ]

  plan: Action = if starts_over { :start_over(8, none) } else { :plan(8, none) }
  check_run(opening + booked + [plan] + each_followed_by(plan, actions) + [:next_day, plan])
}

// Chance seldom changes the hours of a flue that's on today's routes.
test "the rules hold after any run that begins with corrected hours" (
  hours: SomeHours,
  actions: Actions,
) {
  set_time_limit(5m)
  corrected: List<Action> = [
    :set_hours(0, hours),
    :set_hours(1, hours),
    :set_hours(2, hours),
    :set_hours(3, hours),
  ]
  check_run(opening + corrected + actions)
}

// Yesterday one booking was kept, and three weren't. One of those flues still isn't due.
test "the rules hold after any run that begins with missed bookings" (actions: Actions) {
  set_time_limit(5m)
  yesterday: List<Action> = [
    :add_flue(1, :coal, :oak, :yesterday),
    :book(5, :same_day, true),
    :book(0, :same_day, false),
    :book(1, :same_day, true),
    :book(2, :same_day, true),
    :visit(2, :today),
    :next_day,
  ]

  check_run(opening + yesterday + actions)
}

// A flue, and who gets it. With no sweep, it's taken off.
type Moves = List<(Pick, Sweep?)> where it.size <= 12

// Yesterday's routes have the same flues. Today's have room for some moves but not all, one stop is
// visited, and two flues are booked.
test "the rules hold when a stop is moved before each action" (moves: Moves, actions: Actions) {
  set_time_limit(5m)
  var run: List<Action> = [
    :next_day,
    :set_hours(1, 1),
    :set_hours(3, 2),
    :add_flue(2, :coal, :oak, :yesterday),
    :book(5, :same_day, true),
    :plan(8, none),
    :sign_off(:ann, 0, false),
    :book(0, :tomorrow, false),
  ]

  for at, (flue, sweep) in moves {
    run.push(if sweep is some(who) { :give(flue, who) } else { :take_off(flue) })
    if actions.get(at) is some(action) { run.push(action) }
  }

  check_run(opening + run + [:plan(8, none)])
}

// The first routes are in their last day as the actions begin, and are too old by the end.
test "the rules hold after any run that begins a week after the first plan" (
  actions: Actions,
  stop: Pick,
) {
  set_time_limit(5m)
  last_day: List<Action> = [:next_week, :sign_off_oldest(:ann, stop)]
  check_run(opening + last_day + actions + [:next_day, :sign_off_oldest(:bert, stop)])
}
