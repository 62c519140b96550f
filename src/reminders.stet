// Mails a customer once each time that their flue falls due.
//
// Nothing is queued ahead. Whether a reminder is owed follows from the flue's row, so no route that
// moves a due date has to remember to add or cancel one. reminder_state.stet explains the row.

import error { Verdict }
import json { Json }
import smtp
import time { Date }
import zone
import server/db { Tx }
import server/http { Staff }
import server/jobs { Job }
import server/jobs_sql
import server/mail
import server/verbs { Verbs }
import ./calendar
import ./lapsing
import ./limits
import ./reminder_state { Reminder }

// Runs until the server stops.
pub fn run(relay: mail.Relay, sender: smtp.Address) {
  jobs_sql.run_due(
    "reminders",
    reminder_state.owed,
    "earliest_reminder",
    once_per: "reminder_count",
    begin,
    job => send(relay, sender, job),
    (tx, _, outcome) => save(edit tx, outcome),
    pace: :one_peer,
  )
}

// ## A try

// There are no tries left here only if the last was cut short, as by a crash.
fn begin(edit tx: Tx, reminder: Reminder, _was_cut_short: Bool) -> Reminder? {
  if reminder.tries_left() > 0 { return copy reminder }
  reminder_state.save_given_up(edit tx, reminder)
  none
}

// A reminder that isn't given up was confirmed.
data Outcome { tried: Reminder, is_given_up: Bool }

// Fails, and so is tried again, unless the relay confirms the mail, refuses it for good, or leaves
// the last try unconfirmed.
fn send(relay: mail.Relay, sender: smtp.Address, job: Job<Reminder>) -> Outcome {
  claim if succeeds {
    last mail.try_send_smtp_if returned answer
      and if result.is_given_up {
        answer is :give_up(_, _) or (answer is :outcome_unknown(_) and job.value.tries_left() == 1)
      } else {
        answer is :done(_)
      }
  }

  // A try sends one mail, and only to the flue's own address.
  claim mail.try_send_smtp_if.calls.size <= 1
  claim before mail.try_send_smtp_if(m: sent) {
    job.value.email is some(own)
      and sent.to.size == 1
      and smtp.Address.parse_international(own) == some(sent.to[0].address)
      and sent.cc.is_empty()
      and sent.bcc.is_empty()
  }

  reminder = job.value

  // A mailbox may hide a second mail with the same key. The date is in it because a try that was
  // never saved leaves the job's key to the next due date.
  key = "{job.idempotency_key}-{reminder.due_on}"
  attempt = send_counted(relay, key, mail_for(reminder, sender), reminder)
  note_if_undelivered(reminder, attempt)
  judge(reminder, attempt.verdict)
}

// A mail that was held back has the verdict `:retry`, though the relay didn't refuse it.
data Attempt { verdict: Verdict<Text>, is_held_back: Bool }

// The try is counted just before the line that completes the mail, so that no crash can hide a
// copy. If counting fails, the mail is held back.
fn send_counted(
  relay: mail.Relay,
  key: Str,
  take message: smtp.Mail,
  reminder: Reminder,
) -> Attempt {
  var is_held_back = false
  verdict = mail.try_send_smtp_if(relay, key, message, confirm: () => {
    reminder_state.count_try(reminder) catch e {
      is_held_back = true
      fail e
    }

    true
  })

  Attempt { verdict, is_held_back }
}

fn note_if_undelivered(tried: Reminder, attempt: Attempt) {
  if attempt.verdict is :retry(_) | :busy(_) { reminder_state.take_back_try(tried) }

  // A relay may use one code for both a sending limit and an address that it will never take. So
  // it's tried again, but the office is told now, since a try that fails doesn't reach `save`.
  if attempt.verdict is :retry(_) and not attempt.is_held_back {
    reminder_state.show_refusal(tried)
  }
}

// Fails if the reminder is to be tried again.
fn judge(tried: Reminder, verdict: Verdict<Text>) -> Outcome {
  is_given_up =
    verdict is :give_up(_, _) or (verdict is :outcome_unknown(_) and tried.tries_left() == 1)
  if not is_given_up { jobs.require_sent(verdict) }
  Outcome { tried, is_given_up }
}

fn save(edit tx: Tx, outcome: Outcome) {
  if outcome.is_given_up {
    reminder_state.save_given_up(edit tx, outcome.tried)
  } else {
    reminder_state.save_confirmed(edit tx, outcome.tried)
  }
}

// ## The mail

fn mail_for(reminder: Reminder, sender: smtp.Address) -> smtp.Mail {
  email = reminder.email else panic("only a flue with an email address is owed a reminder")
  to = smtp.Address.parse_international(email) else panic("it was checked as it came in")
  smtp.Mail {
    sender: smtp.Mailbox { name: "", address: sender },
    to: [smtp.Mailbox { name: "", address: to }],
    subject: "Your flue is due for inspection",
    text: letter(reminder),
  }
}

fn letter(reminder: Reminder) -> Text {
  when = if reminder.booked_on is some(day) and lapsing.stands(day, calendar.today()) {
    " on {in_words(day)}"
  } else {
    ""
  }

  """
    Dear {reminder.customer},

    The flue at {reminder.address} fell due for inspection on {in_words(reminder.due_on)}.
    One of our sweeps will call{when}. Please reply to this mail if there's anything that they should know.

    """
}

fn in_words(day: Date) -> Text { zone.format("%-d %B %Y", day.start_of_day()) }

// ## Sending again

pub fn add_routes(edit router: http.Router<Text>) {
  router.with(limits.whole_book, group => group.change("POST /reminders/resend", resend_refused))
}

data Resend is Json {}
data Resent is Json { flues: List<Int> }

fn resend_refused(staff: Staff<Text>, edit tx: Tx, _: Resend) -> Resent {
  Resent { flues: reminder_state.resend(staff, edit tx).sorted() }
}
