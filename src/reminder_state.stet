// Where a flue's reminder stands. That's six columns of the flue's row, which change only here.
//
// The relay *confirms* a mail, *refuses* it, or leaves it *unconfirmed*. A reminder is *given up*
// when it's no longer tried: after a refusal that's for good, or too many unconfirmed tries.
//
// - `reminded_on` is the day of the last confirmed mail, and settles every due date up to that day.
// - `given_up_on` is the day on which a reminder was last given up, and settles them likewise.
// - `was_reminder_refused` tells the office that a reminder was refused or given up. It doesn't say
//   whether that's still being tried.
// - `refused_on` is the day on which that flag was last set. A resend tells older rows by it.
// - `unconfirmed_tries` has a due date once for each try at its reminder that may have arrived.
// - `reminder_count` is no count of reminders, and is read as `round`. The jobs library needs a new
//   one for each mail, and a try can tell by it that a resend has come since it began.
//
//                    reminded_on  given_up_on  was_…_refused  refused_on  unconfirmed_tries  round
//   count_try                                                             one more
//   take_back_try                                                         as before the try
//   show_refusal                               true           today
//   save_confirmed   today                     false                      empty              next
//   save_given_up                 today        true           today                          next
//   resend           see there    null                                    empty              next
//   forget           null         null         false          null        empty

import sql { Everyone, Row, Writable }
import time { Date }
import server/db { Tx }
import server/http { Staff }
import ./access { Flues }
import ./calendar

// ## What's owed

// The index `flue_to_remind` has this condition, apart from today's date.
pub fn owed() -> Writable<Flues, Everyone> {
  access.flues_for_reminders().where("""
    email is not null and {is_untold} and (given_up_on is null or given_up_on < due_on)
      and due_on <= {calendar.today()}
    """)
}

const is_untold: Sql = "(reminded_on is null or reminded_on < due_on)"

// One that's owed, as a try finds it. A booking's note is for the sweep, so it isn't read here.
pub data Reminder {
  id: Int,
  customer: Text,
  email: Text?,
  address: Text,
  due_on: Date,
  booked_on: Date?,
  round: Int,
  unconfirmed_tries: List<Date>,
}

pub Reminder is Row { round as "reminder_count" }

// Nobody can tell whether a mail that wasn't confirmed arrived. Two reminders are better than none.
const most_unconfirmed_tries = 2

pub fn Reminder.tries_left(self) -> Int {
  most_unconfirmed_tries - @unconfirmed_tries.count(due_on => due_on == @due_on)
}

// ## During a try
// These are saved at once, so they last even if the try then fails.

pub fn count_try(tried: Reminder) {
  _ = db.execute("""
    update {if_same_address_and_round(tried)}
    set unconfirmed_tries = array_append(unconfirmed_tries, {tried.due_on}::date)
    """)
}

// For a try that can't have delivered anything, whether or not it got as far as being counted.
pub fn take_back_try(tried: Reminder) {
  earlier = tried.unconfirmed_tries.size
  _ = db.execute("""
    update {if_same_address_and_round(tried)}
    set unconfirmed_tries = unconfirmed_tries[1:{earlier}::int]
    where cardinality(unconfirmed_tries) > {earlier}
    """)
}

// Tells the office of a refusal, and leaves the reminder owed.
pub fn show_refusal(tried: Reminder) {
  today = calendar.today()
  _ = db.execute("""
    update {if_same_address(tried)} set was_reminder_refused = true, refused_on = {today}
    where not was_reminder_refused or refused_on is distinct from {today}
    """)
}

// ## After the last try

// The customer has the mail even if the office asked for a resend meanwhile, so this holds in any
// round. Otherwise that resend would repeat a confirmed reminder, against rule 15.
pub fn save_confirmed(edit tx: Tx, tried: Reminder) {
  tx.execute("""
    update {if_same_address(tried)}
    set reminded_on = {calendar.today()}, was_reminder_refused = false, unconfirmed_tries = default
    """)
  begin_next_round(edit tx, tried)
}

// A resend that came meanwhile is still owed tries of its own, since the relay may have been
// mended. So this holds only in the round that was tried.
pub fn save_given_up(edit tx: Tx, tried: Reminder) {
  today = calendar.today()
  tx.execute("""
    update {if_same_address_and_round(tried)}
    set was_reminder_refused = true, refused_on = {today}, given_up_on = {today}
    """)
  begin_next_round(edit tx, tried)
}

fn begin_next_round(edit tx: Tx, tried: Reminder) {
  tx.execute("""
    update {access.flues_for_reminders()} set reminder_count = reminder_count + 1
    where id = {tried.id}
    """)
}

// If the address was corrected while the mail was on its way, the new one is still owed a reminder.
fn if_same_address(tried: Reminder) -> Writable<Flues, Everyone> {
  access.flues_for_reminders().where("id = {tried.id} and email = {tried.email}")
}

fn if_same_address_and_round(tried: Reminder) -> Writable<Flues, Everyone> {
  if_same_address(tried).where("reminder_count = {tried.round}")
}

// ## What the office changes

// Each due flue that shows a refusal is owed its reminder afresh, and their ids are returned. That
// leaves out one whose due date has moved back to a date that its customer was told of.
pub fn resend(staff: Staff<Text>, edit tx: Tx) -> List<Int> {
  refused = access.flues(staff).where("was_reminder_refused and due_on <= {calendar.today()}")
  tx.execute_all<Int>("""
    update {refused}
    set given_up_on = null, unconfirmed_tries = default, reminder_count = reminder_count + 1,
      reminded_on = case when {only_seems_told} then null else reminded_on end
    where {is_untold} or {only_seems_told}
    returning id
    """)
}

// An older build saved a refusal's day as `reminded_on`, and set no `refused_on`. So on a flue that
// shows a refusal, `reminded_on` is a confirmed mail's only if `refused_on` is later.
const only_seems_told: Sql =
  "(reminded_on >= due_on and (refused_on is null or refused_on <= reminded_on))"

// For a new email address. The last reminder may have gone to the wrong one.
pub fn forget(staff: Staff<Text>, edit tx: Tx, flue_id: Int) {
  tx.execute("""
    update {access.flues(staff)}
    set reminded_on = null, was_reminder_refused = false, refused_on = null, given_up_on = null,
      unconfirmed_tries = default
    where id = {flue_id}
    """)
}
