// Checks the limit on a reminder's copies, over generated runs of whatever can go wrong with a try.

import server/scenarios { checkpoint, kill, set_peer, start, wait }
import ./scenes { Relay, TestFlue, owner, with_server }

with scenarios

type FailingRelay = Relay where it is :hanging_up | :silent | :down | :deferring

// A crashed try's lease lasts 20 seconds, a relay has ten minutes to confirm a mail, and tries are
// up to ten minutes apart.
table Spell | length: Duration {
  moment    | 2s
  short     | 30s
  long      | 12m
}

type Event = nothing | crash | database_outage | resend
type Troubles = List<(FailingRelay, Spell, Event)> where it.size <= 6

fn check_run(troubles: [(FailingRelay, Spell, Event)]) {
  with_server(() => {
    office = owner()
    fuel_id = scenes.add_fuel(office, 12)
    set_peer("smtp", :down, optional: true)
    _ = scenes.add_flue(office, TestFlue { fuel_id, email: "banks@example.com" })

    var since = checkpoint()
    for (relay, spell, event) in troubles {
      set_peer("smtp", relay.response, optional: true)
      wait(spell.length, jumps: 3)
      expect since.outgoing_calls("MAIL").size <= 2
      match event {
        :nothing => {}
        :crash => {
          kill()
          start([])
        }
        :database_outage => {
          set_peer("sql", :down, optional: true)
          wait(30s)
          set_peer("sql", :ok)
          wait(10s)
        }
        :resend => if scenes.resend(office).json_at("flues") == "[1]" { since = checkpoint() }
      }
    }

    // Only two copies that the relay really took can use up the reminder, and then that's shown.
    unconfirmed = since.outgoing_calls("MAIL").size
    set_peer("smtp", :ok)
    wait(25m, jumps: 6)
    (copies, flue) = (since.outgoing_calls("MAIL").size, office.get("/flues/1"))
    shown = (flue.json_at("reminded_on"), flue.json_at("was_reminder_refused"))
    if unconfirmed < 2 {
      expect copies == unconfirmed + 1 and shown == (`"2027-03-01"`, "false")
    } else {
      expect copies == 2 and shown == ("null", "true")
    }
  })
}

test "a reminder is sent until it's confirmed or two copies have gone, whatever goes wrong" (
  troubles: Troubles,
) {
  set_time_limit(5m)
  check_run(troubles)
}

test "copies whose tries end in a crash count too" {
  check_run(List<(FailingRelay, Spell, Event)>.filled(4, (:silent, :short, :crash)))
}
