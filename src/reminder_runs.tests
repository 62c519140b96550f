// Checks rule 5 over generated runs: after each step, the mails that have gone out have to be
// exactly those that the model calls for.

import json
import time { Date }
import server/scenarios {
  Checkpoint, OutgoingCall, checkpoint, kill, move_clock, set_peer, start, wait, wait_for,
}
import server/test_db
import ./firm { Ahead, Firm, Fuel, Pick, When, open_firm }
import ./model { ModelFlue, days_after }
import ./scenes { Place, Relay, with_server }

with scenarios

type Mailbox = banks | dawes

// Just after the firm's midnight, or in the last hour before it.
type Hour = early | late

// The model doesn't know the other two, which reminder_copies.tests covers.
type ModeledRelay = Relay where it is :working | :down | :refusing | :hanging_up

// How many copies of a reminder the relay takes.
table copies_taken(relay: Relay) -> Int {
  :working                         => 1
  :hanging_up or :silent           => 2
  :down or :refusing or :deferring => 0
}

type Step =
  | add_flue(Fuel, last_visit: When?, Mailbox?)
  | remove_flue(Pick)
  | visit(Pick, When)
  | remove_visit(Pick)
  | set_interval(Fuel, Pick)
  | set_fuel(Pick, Fuel)
  | set_hours(Pick)
  | set_email(Pick, Mailbox?)
  | book(Pick, Ahead)
  | cancel(Pick)
  | go_to_tomorrow(Hour)
  | go_to_eve_of_due_date(Pick)
  | go_to_due_date(Pick)
  | set_relay(ModeledRelay)
  | resend
  | crash

type Steps = List<Step> where it.size <= 20

// One that the relay took or refused.
data Letter { to: Text?, flue_id: Int, day: Date }

data Run {
  firm: Firm,
  place: Place,
  since: Checkpoint,
  relay: Relay = :working,
  has_had_failure: Bool = false,
  letters: List<Letter> = [],
  confirmed: List<Letter> = [],
}

fn address_of(mailbox: Mailbox?) -> Text? { mailbox.map(each => "{each.name}@example.com") }

// ## Steps

fn begin_run(place: Place) -> Run {
  start(["TIME_ZONE={place.zone}"])
  var run = Run { firm: open_firm(), place, since: checkpoint() }
  run.go_to(run.firm.book.today, :late)
  run
}

fn Run.take_step(edit self, step: Step) {
  match step {
    :add_flue(fuel, visit, mailbox) => @firm.add_flue(1, fuel, :unnamed, visit, address_of(mailbox))
    :remove_flue(at) => @firm.act(:remove_flue(at))
    :visit(at, when) => @firm.act(:visit(at, when))
    :remove_visit(at) => @firm.act(:remove_visit(at))
    :set_interval(fuel, months) => @firm.act(:set_interval(fuel, months))
    :set_fuel(at, fuel) => @firm.act(:set_fuel(at, fuel))
    :set_hours(at) => @firm.act(:set_hours(at, 2))
    :set_email(at, mailbox) => if edit @firm.book.flues.get(at) is some(flue) {
      flue.set_email(address_of(mailbox))
      body = if flue.email is some(email) {
        json.object().put("email", email).finish()
      } else {
        `{"email":null}`
      }

      expect @firm.office.patch("/flues/{flue.id}", body).status() == 200
    }
    :book(at, ahead) => @firm.act(:book(at, ahead, has_note: true))
    :cancel(at) => @firm.act(:cancel(at))
    :go_to_tomorrow(hour) => @go_to(days_after(@firm.book.today, 1), hour)
    :go_to_eve_of_due_date(at) => if @coming_due_date(at) is some(due) {
      @go_to(days_after(due, -1), :late)
    }
    :go_to_due_date(at) => if @coming_due_date(at) is some(due) { @go_to(due, :early) }
    :set_relay(relay) => {
      set_peer("smtp", relay.response, optional: true)
      @relay = relay
      if relay is :down | :hanging_up { @has_had_failure = true }
    }
    :resend => {
      expect scenes.resend(@firm.office).json_at("flues") == json.encode(@firm.book.resend())
    }
    :crash => {
      kill()
      start([])
    }
  }
}

fn Run.coming_due_date(self, at: Pick) -> Date? {
  due_on = @firm.book.due_on(try @firm.book.flues.get(at))
  if due_on > @firm.book.today { due_on } else { none }
}

// The clock only goes forward.
fn Run.go_to(edit self, day: Date, hour: Hour) {
  midnight = day.start_of_day() - 1h * @place.hours_ahead
  target = if hour is :early { midnight } else { midnight + 23h }
  move_clock(max(target - Moment.from_ms(checkpoint().at), 0s))
  @firm.begin_day(day)
}

// ## After each step

fn Run.check_mail(edit self) {
  tried = if @relay is :down { [] } else { @firm.book.to_remind() }
  for flue in tried {
    @firm.book.note_reminder(flue.id, was_refused: @relay is not :working)
    @letters.push(Letter { to: flue.email, flue_id: flue.id, day: @firm.book.today })
  }

  // Tries are up to ten minutes apart once they have failed.
  if @has_had_failure { wait_for(11m, () => @is_book_up_to_date()) }
  wait(3s)
  expect @is_book_up_to_date()

  mails = @since.outgoing_calls("MAIL")
  @since = checkpoint()
  copies = copies_taken(@relay)
  expect mails.size == tried.size * copies
  for flue in tried {
    expect mails.count(mail => is_reminder(mail, flue, @firm.book.due_on(flue))) == copies
  }

  @check_against_spec(mails)
  @check_dates_shown(mails)
}

fn Run.is_book_up_to_date(self) -> Bool {
  listed = @firm.office.get("/flues")
  for at, flue in @firm.book.flues {
    if listed.json_at("items.{at}.reminded_on") != json.encode(flue.reminded_on)
        or listed.json_at("items.{at}.was_reminder_refused") != "{flue.was_reminder_refused}" {
      return false
    }
  }

  // A flue that's resent still shows its refusal, so only its row says when it's refused again.
  test_db.rows("select given_up_on::text from flue order by id").map(row => copy row[0])
    == @firm.book.flues.map(flue => flue.given_up_on.map(day => "{day}"))
}

const month_names: List<Text> = [
  "January", "February", "March", "April", "May", "June", "July", "August", "September", "October",
  "November", "December",
]

fn spelled(day: Date) -> Text { "{day.day} {month_names[day.month - 1]} {day.year}" }

fn is_reminder(mail: OutgoingCall, flue: ModelFlue, due_on: Date) -> Bool {
  to = flue.email else return false
  call = if flue.booking is some(booking) {
    "will call on {spelled(booking.day)}."
  } else {
    "will call."
  }

  mail.text.starts_with("MAIL {to}")
    and mail.body.contains("Dear {flue.customer},")
    and mail.body.contains("{flue.address} fell due for inspection on {spelled(due_on)}.")
    and mail.body.contains(call)
    and not mail.body.contains("Key")  // Every note has that word.
}

// In case the model's rule is wrong too: nobody hears of a flue that isn't due, and every flue
// that is has had a letter since it fell due, at the address that it has now.
fn Run.check_against_spec(self, mails: [OutgoingCall]) {
  for flue in @firm.book.flues {
    due_on = @firm.book.due_on(flue)
    if due_on > @firm.book.today {
      expect not mails.any(mail => mail.body.contains(flue.address))
    } else if flue.email is not none and @relay is not :down {
      expect @letters.any(
        sent => sent.flue_id == flue.id and sent.to == flue.email and sent.day >= due_on
      )
    }
  }
}

// Whatever the model says, a flue's `reminded_on` is the last day on which the relay really
// confirmed a mail to its address.
fn Run.check_dates_shown(edit self, mails: [OutgoingCall]) {
  listed = @firm.office.get("/flues")
  for at, flue in @firm.book.flues {
    if @relay is :working and mails.any(mail => mail.body.contains(flue.address)) {
      @confirmed.push(Letter { to: flue.email, flue_id: flue.id, day: @firm.book.today })
    }

    shown = json.decode<Date?>(listed.json_at("items.{at}.reminded_on"))
    last = @confirmed.last_where(sent => sent.flue_id == flue.id and sent.to == flue.email)
    expect shown is none or shown == last?.day
  }
}

fn Run.check_none_is_lost(self) {
  for flue in @firm.book.flues {
    due_on = @firm.book.due_on(flue)
    if flue.email is none or due_on > @firm.book.today { continue }
    expect @confirmed.any(
      sent => sent.flue_id == flue.id and sent.to == flue.email and sent.day >= due_on
    )
  }
}

// One flue is overdue, one falls due tomorrow, and one is due but has no email address.
const opening: List<Step> = [
  :add_flue(:wood, :december_31, :banks),
  :add_flue(:wood, :february_2, :dawes),
  :add_flue(:coal, none, none),
]

fn check_run(place: Place, steps: [Step]) {
  with_server(() => {
    var run = begin_run(place)

    // The last steps let out whatever an outage or a refusal has held back.
    for step in opening + steps + [:set_relay(:working), :resend] {
      run.take_step(step)
      run.check_mail()
    }

    run.check_none_is_lost()
  })
}

test "each reminder goes when it's owed and at no other time, after any run of changes" (
  place: Place,
  steps: Steps,
) {
  set_time_limit(5m)
  check_run(place, steps)
}

// The first flue is refused after an earlier reminder that went, and the second has had none.
test "the same holds after any run that begins with refused reminders" (
  place: Place,
  steps: Steps,
) {
  set_time_limit(5m)
  refused: List<Step> = [:set_relay(:refusing), :visit(0, :today), :go_to_due_date(0)]
  check_run(place, refused + steps)
}

// The search above found that a run didn't wait for these tries.
test "the same holds of a resend in an outage, if the relay then fails again" {
  set_time_limit(2m)
  resent: List<Step> = [:set_relay(:refusing), :go_to_due_date(1), :set_relay(:down), :resend]
  check_run(:greenwich, resent + [:set_relay(each(Relay.hanging_up, Relay.refusing))])
}
