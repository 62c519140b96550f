// Mails a customer once each time that their flue falls due.
//
// Nothing is queued ahead. Whether a reminder is owed follows from the flue's row, so no route that
// moves a due date has to remember to add or cancel one.

import json { Json }
import smtp
import sql { Everyone, Row, Writable }
import time { Date }
import zone
import server/db { Tx }
import server/http { Staff }
import server/jobs { Job }
import server/jobs_sql
import server/mail
import server/verbs { Verbs }
import ./access { Flues }
import ./calendar
import ./limits

// Runs until the server stops.
pub fn run(relay: mail.Relay, sender: smtp.Address) {
  jobs_sql.run_due(
    "reminders",
    owed,
    "earliest_reminder",
    once_per: "reminder_count",
    begin,
    job => send(relay, sender, job),
    (tx, _, outcome) => save(edit tx, outcome),
    pace: :one_peer,
  )
}

// The index `flue_to_remind` has this condition, apart from today's date.
fn owed() -> Writable<Flues, Everyone> {
  access.flues_for_reminders().where("""
    email is not null and (reminded_on is null or reminded_on < due_on)
      and (given_up_on is null or given_up_on < due_on) and due_on <= {calendar.today()}
    """)
}

// A booking's note is for the sweep, so it isn't read here.
data Reminder is Row {
  id: Int,
  customer: Text,
  email: Text?,
  address: Text,
  due_on: Date,
  booked_on: Date?,
  reminder_count: Int,
  unconfirmed_tries: List<Date>,  // Each is the due date that it was for.
}

// Nobody can tell whether a mail that wasn't confirmed arrived. Two reminders are better than none.
const most_unconfirmed_tries = 2

fn Reminder.tries_left(self) -> Int {
  most_unconfirmed_tries - @unconfirmed_tries.count(due_on => due_on == @due_on)
}

// There are no tries left here only if the last was cut short, as by a crash.
fn begin(edit tx: Tx, reminder: Reminder, _was_cut_short: Bool) -> Reminder? {
  if reminder.tries_left() > 0 { return copy reminder }
  save(edit tx, Outcome { tried: reminder, was_refused: true })
  none
}

data Outcome { tried: Reminder, was_refused: Bool }

// Fails, and so is tried again, unless the relay confirms the mail, refuses it for good, or leaves
// the last try unconfirmed.
fn send(relay: mail.Relay, sender: smtp.Address, job: Job<Reminder>) -> Outcome {
  claim if succeeds {
    last mail.try_send_smtp_if returned answer
      and if result.was_refused {
        answer is :give_up(_, _) or (answer is :outcome_unknown(_) and job.value.tries_left() == 1)
      } else {
        answer is :done(_)
      }
  }

  // A try sends one mail, and only to the flue's own address.
  claim mail.try_send_smtp_if.calls.size <= 1
  claim before mail.try_send_smtp_if(m: sent) {
    job.value.email is some(own)
      and sent.to.size == 1
      and smtp.Address.parse_international(own) == some(sent.to[0].address)
      and sent.cc.is_empty()
      and sent.bcc.is_empty()
  }

  reminder = job.value
  email = reminder.email else panic("only a flue with an email address is owed a reminder")
  to = smtp.Address.parse_international(email) else panic("it was checked as it came in")
  message = smtp.Mail {
    sender: smtp.Mailbox { name: "", address: sender },
    to: [smtp.Mailbox { name: "", address: to }],
    subject: "Your flue is due for inspection",
    text: letter(reminder),
  }

  // A mailbox may hide a second mail with the same key. The date is in it because a try that was
  // never saved leaves the job's key to the next due date.
  key = "{job.idempotency_key}-{reminder.due_on}"

  // The try is counted just before the line that completes the mail, so that no crash can hide a
  // copy. If that fails, the mail is held back, which is no refusal by the relay.
  var is_held_back = false
  verdict = mail.try_send_smtp_if(relay, key, message, confirm: () => {
    count_try(reminder) catch e {
      is_held_back = true
      fail e
    }

    true
  })

  if verdict is :retry(_) | :busy(_) { take_back_try(reminder) }
  if verdict is :retry(_) and not is_held_back { show_refusal(reminder) }
  was_refused =
    verdict is :give_up(_, _) or (verdict is :outcome_unknown(_) and reminder.tries_left() == 1)
  if not was_refused { jobs.require_sent(verdict) }
  Outcome { tried: reminder, was_refused }
}

fn count_try(tried: Reminder) {
  _ = db.execute("""
    update {if_unchanged(tried)}
    set unconfirmed_tries = array_append(unconfirmed_tries, {tried.due_on}::date)
    """)
}

// For a try that can't have delivered anything, whether or not it got as far as being counted.
fn take_back_try(tried: Reminder) {
  earlier = tried.unconfirmed_tries.size
  _ = db.execute("""
    update {if_unchanged(tried)} set unconfirmed_tries = unconfirmed_tries[1:{earlier}::int]
    where cardinality(unconfirmed_tries) > {earlier}
    """)
}

// A relay may use one code for both a sending limit and an address that it will never take. So the
// reminder is still owed, but the office is told now, since a try that fails doesn't reach `save`.
fn show_refusal(tried: Reminder) {
  today = calendar.today()
  _ = db.execute("""
    update {if_same_address(tried)} set was_reminder_refused = true, refused_on = {today}
    where not was_reminder_refused or refused_on is distinct from {today}
    """)
}

fn letter(reminder: Reminder) -> Text {
  when = if reminder.booked_on is some(day) and day >= calendar.today() {
    " on {in_words(day)}"
  } else {
    ""
  }

  """
    Dear {reminder.customer},

    The flue at {reminder.address} fell due for inspection on {in_words(reminder.due_on)}.
    One of our sweeps will call{when}. Please reply to this mail if there's anything that they should know.

    """
}

fn in_words(day: Date) -> Text { zone.format("%-d %B %Y", day.start_of_day()) }

fn save(edit tx: Tx, outcome: Outcome) {
  (tried, today) = (outcome.tried, calendar.today())
  if outcome.was_refused {
    tx.execute("""
      update {if_unchanged(tried)}
      set was_reminder_refused = true, refused_on = {today}, given_up_on = {today}
      """)
  } else {
    tx.execute("""
      update {if_same_address(tried)}
      set reminded_on = {today}, was_reminder_refused = false, unconfirmed_tries = default
      """)
  }

  tx.execute("""
    update {access.flues_for_reminders()} set reminder_count = reminder_count + 1
    where id = {tried.id}
    """)
}

// If the address was corrected while the mail was on its way, the new one is still owed a reminder.
fn if_same_address(tried: Reminder) -> Writable<Flues, Everyone> {
  access.flues_for_reminders().where("id = {tried.id} and email = {tried.email}")
}

// Nor is a resend used up by a try that began before it.
fn if_unchanged(tried: Reminder) -> Writable<Flues, Everyone> {
  if_same_address(tried).where("reminder_count = {tried.reminder_count}")
}

// ## Sending again

pub fn add_routes(edit router: http.Router<Text>) {
  router.with(limits.whole_book, group => group.change("POST /reminders/resend", resend_refused))
}

data Resend is Json {}
data Resent is Json { flues: List<Int> }

// If a due date has moved back, a flue's refusal may be of a later reminder than this date's. Then
// `reminded_on` is before the refusal, and that mail was confirmed. Any other `reminded_on` that
// isn't before the due date is an older build's record of the refusal itself.
fn resend_refused(staff: Staff<Text>, edit tx: Tx, _: Resend) -> Resent {
  ids = tx.execute_all<Int>("""
    update {access.flues(staff)}
    set given_up_on = null, unconfirmed_tries = default, reminder_count = reminder_count + 1,
      reminded_on = case when reminded_on < due_on then reminded_on end
    where was_reminder_refused and due_on <= {calendar.today()}
      and (due_on <= reminded_on and reminded_on < refused_on) is not true
    returning id
    """)
  Resent { flues: ids.sorted() }
}
