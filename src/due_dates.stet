// When a flue's next inspection falls due.

import time { Date }

// Up to a century, which is far more than any fuel needs.
pub type Interval = Int where 1 <= it <= 1200

// The calendar is written out here so that the claims don't take it from the code that they judge.
spec fn last_day_of(year: Int, month: Int) -> Int {
  is_leap = year % 400 == 0 or (year % 4 == 0 and year % 100 != 0)
  match month {
    2 => if is_leap { 29 } else { 28 }
    4 | 6 | 9 | 11 => 30
    else => 31
  }
}

spec fn months_between(from: Date, to: Date) -> Int {
  (to.year - from.year) * 12 + to.month - from.month
}

// Returns none only if the due date would be after the year 9999.
pub fn after_visit(visit: Date, interval: Interval) -> Date? {
  claim (result is none) == (visit.year + (visit.month - 1 + interval) / 12 > 9999)
  claim if result is some(due) {
    months_between(visit, due) == interval
      and due.day == min(visit.day, last_day_of(due.year, due.month))
  }

  // A flue is never due on or before the day of its visit.
  claim if result is some(due) { due > visit }

  visit.plus_months(interval)
}

// For a visit that's in the book, which refuses one in the future.
pub fn after_past_visit(visit: Date, interval: Interval) -> Date {
  claim after_visit(visit, interval) == some(result)

  after_visit(visit, interval) else panic("today is over a century before the year 10000")
}

// A flue that has never been visited is due from the day that it was added to the book.
pub fn of_flue(added_on: Date, last_visit: Date?, interval: Interval) -> Date {
  claim match last_visit {
    some(visit) => after_visit(visit, interval) == some(result)
    none => result == added_on
  }

  after_past_visit(last_visit else return added_on, interval)
}

// A later visit never brings a flue's inspection forward, even where a short month clamps one.
pub proof fn later_visit_is_not_due_sooner(earlier: Date, later: Date, interval: Interval) {
  require earlier <= later
  claim if after_visit(earlier, interval) is some(first)
      and after_visit(later, interval) is some(second) {
    first <= second
  }
}
