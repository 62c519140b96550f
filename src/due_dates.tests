fn due_after(visit: Str, interval: Interval) -> Text {
  due = after_visit(Date.parse(visit) else panic("not a date"), interval) else return "never"
  "{due}"
}

test due_after {
  "2027-03-15", 12   => "2028-03-15"
  "2027-12-31", 1    => "2028-01-31"
  "2027-03-31", 3    => "2027-06-30"
  "2026-08-31", 6    => "2027-02-28"
  "2027-08-31", 6    => "2028-02-29"
  "2028-02-29", 12   => "2029-02-28"
  "2028-02-29", 48   => "2032-02-29"
  "2000-02-29", 1200 => "2100-02-28"
  "2027-02-28", 1    => "2027-03-28"  // The end of a month doesn't stick to the end of the next.
  "2027-01-31", 2    => "2027-03-31"  // A short month on the way changes nothing.
  "9999-11-30", 1    => "9999-12-30"
  "9999-12-01", 1    => "never"
}
