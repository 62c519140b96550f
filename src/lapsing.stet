// A booking stands until its day ends, and then lapses. Nothing clears it from its flue's row, so
// whatever reads one has to ask here.

import sql { Fragment }
import time { Date }
import ./access { Flues }

pub fn stands(booked_on: Date, today: Date) -> Bool { booked_on >= today }

// The same, as a condition in a statement.
pub fn is_standing(today: Date) -> Fragment<Flues> { "booked_on >= {today}" }

// It has lapsed, and the flue has no visit on its day or later.
pub fn is_missed(today: Date) -> Fragment<Flues> {
  "not ({is_standing(today)}) and (last_visit_on is null or last_visit_on < booked_on)"
}
