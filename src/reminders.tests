import json
import sql
import tasks
import server/scenarios {
  Checkpoint, TestClient, becomes_true, checkpoint, consistently, day, kill, last_as_reply,
  move_clock, set_peer, start, wait,
}
import ./database
import ./scenes { TestFlue, date, owner, resend, visit, with_server }

with scenarios

const email: Str = "banks@example.com"

// An older build, which saved a refusal's day as `reminded_on`, had the migrations that come before
// `add_refusal_days`.
const old_step_count = 19

// In its book, flue 1 was refused, and flue 2 was sent its reminder.
const old_flues: Sql = """
  insert into fuel (name, interval_months) values ('wood', 12);
  insert into flue
    (customer, email, address, area, fuel_id, hours, added_on, due_on, reminded_on,
     was_reminder_refused, reminder_count)
  select 'c', n || '@example.com', 'a', '', 1, 1, '2027-02-20', '2027-02-20', '2027-02-20', n = 1, 1
  from generate_series(1, 2) n
  """

// ## Helpers

// The flue is inspected monthly.
fn add_flue_visited_on(office: TestClient, last_visit: Str) -> Int {
  fuel_id = scenes.add_fuel(office, 1)
  scenes.add_flue(office, TestFlue { fuel_id, email, last_visit_on: date(last_visit) })
}

// Waits for that many mails to the address, and then for any more.
fn settles_at(since: Checkpoint, count: Int, to: Str = email) -> Bool {
  becomes_true(30s, () => since.outgoing_calls("MAIL {to}").size >= count)
    and consistently(5s, () => since.outgoing_calls("MAIL {to}").size == count)
}

// The flue's `reminded_on`, and whether it shows a refusal.
fn reminder_of(office: TestClient, flue_id: Int) -> Text {
  flue = office.get("/flues/{flue_id}")
  "{flue.json_at("reminded_on").trim_chars("\"")} {flue.json_at("was_reminder_refused")}"
}

fn give_address(office: TestClient, flue_id: Int) {
  body = json.object().put("email", "{flue_id}@example.com").finish()
  expect office.patch("/flues/{flue_id}", body).status() == 200
}

fn ids_listed(office: TestClient, query: Str) -> List<Int> {
  page = office.get("/flues?{query}")
  List.filled_by(page.int_at("items.size"), at => page.int_at("items.{at}.id"))
}

// ## When a reminder goes, and what it says

test "a customer is mailed on each due date, once, and not before" {
  with_server(() => {
    since = checkpoint()
    id = add_flue_visited_on(owner(), "2027-02-02")
    move_clock(14h + 55m)  // five minutes to midnight
    expect settles_at(since, 0)

    move_clock(10m)
    expect settles_at(since, 1)
    letter = last_as_reply(since.outgoing_calls("MAIL"))
    expect letter.contains("17 Cherry Tree Lane fell due for inspection on 2 March 2027")
    expect owner().get("/flues/{id}").text_at("reminded_on") == "2027-03-02"

    kill()
    start([])
    move_clock(day * 3)
    expect settles_at(since, 1)

    _ = visit(owner(), id, "2027-03-05")
    move_clock(day * 30)
    expect settles_at(since, 1)
    move_clock(day)
    expect settles_at(since, 2)
    expect since.places_reached(email) == [:mail(email), :peer("sql")]
  })
}

test "a booked flue is reminded on its due date, with the day of the call but not the note" {
  with_server(() => {
    (office, since) = (owner(), checkpoint())
    scenes.add_flues(office, due: 6, not_due: 1, hours: 4)
    id = scenes.add_flue(office, TestFlue { fuel_id: 1, email, last_visit_on: date("2026-03-03") })
    _ = scenes.book(office, id, "2027-03-10", "Key next door")
    move_clock(day + 14h + 55m)  // five minutes to midnight
    expect settles_at(since, 0)

    move_clock(10m)
    expect settles_at(since, 1)
    letter = last_as_reply(since.outgoing_calls("MAIL"))
    expect letter.contains("fell due for inspection on 3 March 2027.")
    expect letter.contains("will call on 10 March 2027.") and not letter.contains("Key next door")

    _ = scenes.book(office, id, "2027-03-11")
    _ = scenes.cancel(office, id)
    expect settles_at(since, 1)
  })
}

test "a reminder that's held up gives the booking as it is when the mail goes" {
  with_server(() => {
    (office, since) = (owner(), checkpoint())
    id = add_flue_visited_on(office, "2027-02-02")
    _ = scenes.book(office, id, "2027-03-02")
    set_peer("smtp", :down)
    move_clock(day)
    wait(10s)

    (booked_on, days_held, promise) = each(
      ("2027-03-02", 0, "will call on 2 March 2027."),
      ("2027-03-09", 0, "will call on 9 March 2027."),
      ("2027-03-02", 1, "will call."),
    )
    _ = scenes.book(office, id, booked_on)
    move_clock(day * days_held)
    set_peer("smtp", :ok)
    expect settles_at(since, 1) and last_as_reply(since.outgoing_calls("MAIL")).contains(promise)
  })
}

test "a reminder goes at the firm's midnight, even in the zone where that comes first" {
  with_server(() => {
    kill()
    start(["TIME_ZONE=Pacific/Kiritimati"])  // It's just after 23:00 there.
    since = checkpoint()
    _ = add_flue_visited_on(owner(), "2027-02-02")
    move_clock(55m)
    expect settles_at(since, 0)
    move_clock(10m)
    expect settles_at(since, 1)
  })
}

test "correcting the book doesn't mail a customer again, but correcting their address does" {
  with_server(() => {
    (office, since) = (owner(), checkpoint())
    id = add_flue_visited_on(office, "2026-01-10")
    expect settles_at(since, 1)

    _ = visit(office, id, "2027-03-01")
    _ = office.delete("/flues/{id}/visits/2027-03-01")
    _ = office.patch("/fuels/1", `{"interval_months":2}`)
    _ = office.patch("/flues/{id}", `{"hours":2}`)
    expect settles_at(since, 1)

    _ = office.patch("/flues/{id}", `{"email":"winifred@example.com"}`)
    expect settles_at(since, 1, "winifred@example.com") and settles_at(since, 1)
  })
}

test "a flue is reminded however long it has been due, as after a mistyped year" {
  with_server(() => {
    since = checkpoint()
    _ = add_flue_visited_on(owner(), each("0001-01-01", "0202-01-31", "1969-11-30"))
    expect settles_at(since, 1)
  })
}

// ## While the mail is on its way

test "a reminder outlasts an outage and a crash, unless the flue is visited meanwhile" {
  with_server(() => {
    (office, since) = (owner(), checkpoint())
    set_peer("smtp", :down)
    _ = add_flue_visited_on(office, "2027-02-01")
    visited = scenes.add_flue(office, TestFlue { fuel_id: 1, email: "dawes@example.com" })
    wait(10s)
    _ = visit(office, visited, "2027-03-01")

    kill()
    set_peer("smtp", :ok)
    start([])
    expect settles_at(since, 1) and since.outgoing_calls("MAIL").size == 1
  })
}

test "an address that's corrected while its mail is on the way gets the reminder too" {
  with_server(() => {
    (office, since) = (owner(), checkpoint())
    set_peer("smtp", :slow(5s))
    id = add_flue_visited_on(office, "2027-02-01")
    wait(2s)
    _ = office.patch("/flues/{id}", `{"email":"winifred@example.com"}`)
    set_peer("smtp", :ok)
    expect settles_at(since, 1, "winifred@example.com") and settles_at(since, 1)
  })
}

test "a flue that's visited or removed while its mail is on the way holds up no later reminder" {
  with_server(() => {
    (office, since) = (owner(), checkpoint())
    set_peer("smtp", :slow(5s))
    visited = add_flue_visited_on(office, "2027-02-01")
    removed = scenes.add_flue(office, TestFlue { fuel_id: 1, email: "dawes@example.com" })
    wait(2s)
    expect visit(office, visited, "2027-03-01").text_at("due_on") == "2027-04-01"
    expect office.delete("/flues/{removed}").status() == 204
    set_peer("smtp", :ok)
    expect settles_at(since, 1) and settles_at(since, 1, "dawes@example.com")

    move_clock(day * 31)
    expect settles_at(since, 2) and settles_at(since, 1, "dawes@example.com")
  })
}

test "a reminder arrives, whatever fails on the way" {
  set_time_limit(5m)
  with_server(() => {
    since = checkpoint()
    _ = add_flue_visited_on(owner(), "2027-02-02")
    simulate(() => {
      move_clock(day)
      wait(2s)
    })

    expect becomes_true(15m, () => not since.outgoing_calls("MAIL {email}").is_empty())
  })
}

// ## Refusals

test "the office can see that the relay refused a reminder" {
  with_server(() => {
    office = owner()
    set_peer("smtp", :status(550))
    id = add_flue_visited_on(office, "2027-02-01")
    expect becomes_true(30s, () => reminder_of(office, id) == "null true")

    set_peer("smtp", :ok)
    since = checkpoint()
    corrected = office.patch("/flues/{id}", `{"email":"winifred@example.com"}`)
    expect corrected.json_at("was_reminder_refused") == "false"
    expect settles_at(since, 1, "winifred@example.com")
  })
}

test "a reminder that's given up after a plain 550 goes if its address is cleared and put back" {
  with_server(() => {
    office = owner()
    set_peer("smtp", :status(550))
    id = add_flue_visited_on(office, "2027-02-01")
    expect becomes_true(30s, () => reminder_of(office, id) == "null true")

    set_peer("smtp", :ok)
    since = checkpoint()
    move_clock(day)
    expect settles_at(since, 0)

    _ = office.patch("/flues/{id}", `{"email":null}`)
    _ = office.patch("/flues/{id}", `{"email":"banks@example.com"}`)
    expect settles_at(since, 1)
  })
}

// These are RFC 5321's codes, apart from 421, with which a relay says that it's going down.
test "the office can see a refusal whatever its code, and only on that flue" {
  code = each(450, 451, 452, 455, 500, 501, 502, 503, 504, 550, 551, 552, 553, 554, 555)
  with_server(() => {
    (office, since) = (owner(), checkpoint())
    reached = add_flue_visited_on(office, "2027-02-01")
    expect settles_at(since, 1)

    set_peer("smtp", :status(code))
    refused = scenes.add_flue(office, TestFlue { fuel_id: 1, email })
    expect becomes_true(30s, () => reminder_of(office, refused) == "null true")
    expect reminder_of(office, reached) == "2027-03-01 false"
  })
}

// Relays answer 554 for an address that they've blocked, and also for a sending limit.
test "the office can see a refusal that may not last, and the reminder goes if it's lifted" {
  with_server(() => {
    (office, since) = (owner(), checkpoint())
    set_peer("smtp", :status(554))
    id = add_flue_visited_on(office, "2027-02-01")
    expect becomes_true(30s, () => reminder_of(office, id) == "null true")

    set_peer("smtp", :ok)
    expect becomes_true(11m, () => reminder_of(office, id) == "2027-03-01 false")
    expect settles_at(since, 1)
  })
}

test "flues are listed by their refusals, alone or with a due date, a page at a time" {
  with_server(() => {
    office = owner()
    scenes.add_flues(office, due: 4, not_due: 2, hours: 1)
    set_peer("smtp", :status(550))
    for id in [1, 3, 4] { give_address(office, id) }
    expect becomes_true(30s, () => ids_listed(office, "was_reminder_refused=true") == [1, 3, 4])
    _ = visit(office, 3, "2027-03-01")

    expect ids_listed(office, "was_reminder_refused=false") == [2, 5, 6]
    expect ids_listed(office, "was_reminder_refused=true&due_by=2027-03-01") == [1, 4]
    expect ids_listed(office, "was_reminder_refused=false&due_by=2027-03-01") == [2]
    next = office.get("/flues?was_reminder_refused=true&limit=1").text_at("next")
    expect ids_listed(office, "was_reminder_refused=true&after={next}") == [3, 4]
    expect office.get("/flues?was_reminder_refused=maybe").text_at("field")
      == "was_reminder_refused"
  })
}

// ## Resends

test "the office lists the reminders that a badly set relay refused, and sends them again" {
  with_server(() => {
    (office, ann) = (owner(), scenes.join("ann").client)
    scenes.add_flues(office, due: 4, not_due: 2, hours: 1)
    set_peer("smtp", :status(550))
    for id in 1..=3 { give_address(office, id) }
    expect becomes_true(30s, () => [1, 2, 3].all(id => reminder_of(office, id) == "null true"))
    expect ids_listed(office, "was_reminder_refused=true") == [1, 2, 3]

    set_peer("smtp", :ok)
    since = checkpoint()
    give_address(office, 4)
    expect settles_at(since, 1, "4@example.com") and since.outgoing_calls("MAIL").size == 1

    _ = visit(office, 3, "2027-03-01")
    expect resend(ann).status() == 403
    expect resend(office).body == `{"flues":[1,2]}`
    for id in [1, 2] {
      expect settles_at(since, 1, "{id}@example.com")
      expect reminder_of(office, id) == "2027-03-01 false"
    }

    expect resend(office).body == `{"flues":[]}`
    expect consistently(20s, () => since.outgoing_calls("MAIL").size == 3)
  })
}

test "a reminder that's still being tried is resent once, and a resend takes no list of flues" {
  with_server(() => {
    (office, since) = (owner(), checkpoint())
    set_peer("smtp", :status(each(450, 554)))
    id = add_flue_visited_on(office, "2027-02-01")
    expect becomes_true(30s, () => reminder_of(office, id) == "null true")

    set_peer("smtp", :ok)
    expect office.post("/reminders/resend", `{"flues":[1]}`).text_at("field") == "flues"
    expect resend(office).json_at("flues") == "[1]"
    expect becomes_true(11m, () => reminder_of(office, id) == "2027-03-01 false")
    expect settles_at(since, 1)
  })
}

test "a refusal keeps the last reminder's date, and no resend repeats that reminder" {
  with_server(() => {
    (office, since) = (owner(), checkpoint())
    id = add_flue_visited_on(office, "2027-02-01")
    expect settles_at(since, 1)
    _ = visit(office, id, "2027-02-02")
    set_peer("smtp", :status(each(550, 554)))
    move_clock(day)
    expect becomes_true(30s, () => reminder_of(office, id) == "2027-03-01 true")

    // The flue is due on 1 March again, which its customer has been told.
    _ = office.delete("/flues/{id}/visits/2027-02-02")
    set_peer("smtp", :ok)
    expect resend(office).json_at("flues") == "[]"
    expect settles_at(since, 1) and reminder_of(office, id) == "2027-03-01 true"
  })
}

test "resends at the same time, and while the mail is on its way, send it once" {
  with_server(() => {
    (office, since) = (owner(), checkpoint())
    set_peer("smtp", :status(550))
    id = add_flue_visited_on(office, "2027-02-01")
    expect becomes_true(30s, () => reminder_of(office, id) == "null true")

    set_peer("smtp", :slow(5s))
    statuses = simulate(only: [], () => tasks.map_index(4, at => {
      wait(2s * (at / 2))
      resend(office).status()
    }))

    expect statuses.all(status => status == 200)
    expect becomes_true(30s, () => reminder_of(office, id) == "2027-03-01 false")
    expect consistently(20s, () => since.outgoing_calls("MAIL").size == 1)
  })
}

test "a reminder that an older build gave up is sent by a resend, and not before" {
  scenes.with_upgrade(database.Migrations.steps[..old_step_count], [old_flues], () => {
    (office, since) = (owner(), checkpoint())
    expect settles_at(since, 0, "1@example.com")
    expect reminder_of(office, 1) == "2027-02-20 true"

    expect resend(office).json_at("flues") == "[1]"
    expect settles_at(since, 1, "1@example.com") and since.outgoing_calls("MAIL").size == 1
    expect reminder_of(office, 1) == "2027-03-01 false"
  })
}

// ## Unconfirmed tries

test "a reminder that the relay never confirms goes twice, and then waits for a resend" {
  with_server(() => {
    (office, since) = (owner(), checkpoint())
    set_peer("smtp", :drop)
    id = add_flue_visited_on(office, "2027-02-01")
    expect settles_at(since, 2) and reminder_of(office, id) == "null true"
    wait(30m, jumps: 10)
    kill()
    start([])
    wait(30m, jumps: 10)
    expect settles_at(since, 2) and reminder_of(office, id) == "null true"

    set_peer("smtp", :ok)
    expect resend(office).json_at("flues") == "[1]"
    expect settles_at(since, 3) and reminder_of(office, id) == "2027-03-01 false"
  })
}

test "a resend, a new address and a new due date each allow two more" {
  with_server(() => {
    (office, since) = (owner(), checkpoint())
    set_peer("smtp", :drop)
    id = add_flue_visited_on(office, "2027-02-01")
    expect settles_at(since, 2)
    _ = resend(office)
    expect settles_at(since, 4)

    _ = office.patch("/flues/{id}", `{"email":"winifred@example.com"}`)
    expect settles_at(since, 2, "winifred@example.com")
    _ = visit(office, id, "2027-02-02")
    move_clock(day)
    expect settles_at(since, 4, "winifred@example.com") and reminder_of(office, id) == "null true"
  })
}

test "a due date's count outlasts a visit that's taken back, and isn't another due date's" {
  with_server(() => {
    (office, since) = (owner(), checkpoint())
    set_peer("smtp", :stall)
    id = add_flue_visited_on(office, "2027-01-01")
    expect settles_at(since, 1)
    _ = visit(office, id, "2027-01-15")
    start([])
    expect settles_at(since, 2)

    _ = office.delete("/flues/{id}/visits/2027-01-15")
    set_peer("smtp", :drop)
    start([])
    expect settles_at(since, 3) and reminder_of(office, id) == "null true"
  })
}

test "a try that can't be counted sends nothing, and isn't shown as a refusal" {
  with_server(() => {
    (office, since) = (owner(), checkpoint())
    jam = scenes.refusal_of("alter table flue add constraint jam check (unconfirmed_tries = '\{}')")
    expect jam == ""
    id = add_flue_visited_on(office, "2027-02-01")
    expect settles_at(since, 0) and reminder_of(office, id) == "null false"

    expect scenes.refusal_of("alter table flue drop constraint jam") == ""
    expect becomes_true(11m, () => reminder_of(office, id) == "2027-03-01 false")
    expect settles_at(since, 1)
  })
}

test "tries in an outage don't count toward those two" {
  set_time_limit(2m)
  with_server(() => {
    (office, since) = (owner(), checkpoint())
    set_peer("smtp", :down)
    id = add_flue_visited_on(office, "2027-02-01")
    wait(1h, jumps: 10)

    set_peer("smtp", :drop)
    expect becomes_true(11m, () => since.outgoing_calls("MAIL").size == 1)
    expect reminder_of(office, id) == "null false"
    set_peer("smtp", :ok)
    expect becomes_true(11m, () => reminder_of(office, id) == "2027-03-01 false")
    expect settles_at(since, 2)
  })
}
