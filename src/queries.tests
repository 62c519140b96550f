import json
import server/scenarios { Reply, TestClient, anonymous, checkpoint, consistently, move_clock }
import server/test_db
import ./scenes { add_flues, join, owner, plan, summary, visit, with_server }

with scenarios

fn is_refused_for(reply: Reply, name: Str) -> Bool {
  reply.status() == 400 and reply.text_at("field") == name
}

test "a day that's in the wrong place, or misspelled, is refused and isn't taken for today" {
  with_server(() => {
    (office, ann) = (owner(), join("ann").client)
    _ = scenes.add_sweep(office, "bert")
    add_flues(office, due: 4, not_due: 2, hours: 1)
    _ = plan(office, 8)
    move_clock(24h)
    _ = plan(office, 8)

    expect is_refused_for(ann.post("/flues/3/visits?day=2027-03-01", "\{}"), "day")
    expect office.get("/flues/3/visits").int_at("items.size") == 0
    expect visit(ann, 3, "2027-03-01").text_at("due_on") == "2028-03-01"

    expect is_refused_for(office.delete("/flues/4/stop?day=2027-03-01"), "day")
    for day in ["2027-03-01", "2027-03-02"] {
      expect summary(office, "?day={day}") == "ann [1, 3], bert [2, 4], overflow []"
    }

    misspelled = "/routes.csv?date=2027-03-01"
    expect is_refused_for(office.get(misspelled), "date")
    expect ann.get(misspelled).status() == 403 and anonymous().get(misspelled).status() == 401

    due = "/flues?due_by=2027-03-02&limit=2"
    first = office.get(due)
    expect first.int_at("items.0.id") == 1 and first.int_at("items.1.id") == 2
    expect office.get("{due}&after={first.text_at("next")}").int_at("items.0.id") == 4
  })
}

test "a caller who's outranked gets 403 whatever the query, and a refused call invites nobody" {
  with_server(() => {
    (clerk, since) = (join("clara", :office), checkpoint())
    peer = `{"name":"olga","email":"olga@example.com","role":"office"}`
    expect clerk.client.post("/people?x=1", peer).status() == 403
    expect clerk.client.patch("/people/{clerk.id}?x=1", `{"is_active":false}`).status() == 403
    expect is_refused_for(clerk.client.patch("/people/nobody?x=1", `{"is_active":false}`), "x")

    expect is_refused_for(owner().post("/people?x=1", peer), "x")
    expect is_refused_for(owner().patch("/people/{clerk.id}?x=1", `{"is_active":false}`), "x")
    expect consistently(20s, () => since.outgoing_calls("MAIL").is_empty())
    expect clerk.client.get("/people").int_at("items.size") == 2
  })
}

test "a call on someone of lower rank is refused for its query, whatever else is wrong with it" {
  with_server(() => {
    (clara, ann) = (join("clara", :office).client, join("ann"))
    again = `{"name":"ann","email":"ann@example.com","role":"sweep"}`
    expect clara.post("/people", again).status() == 409
    for body in [again, "[", " ".repeat(70_000)] {
      expect is_refused_for(clara.post("/people?x=1", body), "x")
    }

    expect is_refused_for(clara.patch("/people/{ann.id}?x=1", `{"is_active":false}`), "x")
    keyed = clara.with_header("idempotency-key", "k")
    expect scenes.set_active(keyed, ann.id, true).status() == 200
    expect is_refused_for(keyed.patch("/people/{ann.id}?x=1", `{"is_active":true}`), "x")
    expect ann.client.post("/logout", "").status() == 204
  })
}

test "an empty day is today, and a day that's given twice is refused" {
  with_server(() => {
    office = owner()
    add_flues(office, due: 4, not_due: 2, hours: 1)
    expect office.get("/routes?day=").text_at("day") == "2027-03-01"
    expect summary(office, "?day=") == "overflow [1, 2, 3, 4]"
    expect is_refused_for(office.get("/routes?day=2027-03-01&day=2027-03-01"), "day")
  })
}

test "a name is refused however it's written, and one that's taken is read however it's written" {
  with_server(() => {
    office = owner()
    for (query, name) in [
      ("date", "date"),
      ("date=", "date"),
      ("day=2027-02-28&&x=1&y=2", "x"),
      ("day%20=2027-02-28", "day "),
      ("day%5B%5D=2027-02-28", "day[]"),
      ("?day=2027-02-28", "?day"),
      ("%00=1", "\u{0}"),
    ] {
      expect is_refused_for(office.get("/routes?{query}"), name)
    }

    for query in ["=2027-02-28", "%ff=1", "day=2027-02-28;x=1"] {
      expect office.get("/routes?{query}").status() == 400
    }

    expect office.get("/routes?&d%61y=2027-02-28&").text_at("day") == "2027-02-28"
    expect office.call("HEAD", "/routes?day=2027-02-28", "").status() == 200
    expect office.call("HEAD", "/routes?date=2027-02-28", "").status() == 400
  })
}

test "a refused query neither uses up its idempotency key, nor gets the key's first reply" {
  with_server(() => {
    office = owner().with_header("idempotency-key", "k")
    fuel = `{"name":"peat","interval_months":3}`
    expect is_refused_for(office.post("/fuels?x=1", fuel), "x")
    expect office.post("/fuels", fuel).status() == 201
    expect is_refused_for(office.post("/fuels?x=1", fuel), "x")
  })
}

test "the calls that are open to anyone ignore their query" {
  with_server(() => {
    code = scenes.code_mailed_to(scenes.owner_email, () => {
      asked = anonymous().post("/forgot-password?x=1", `{"email":"owner@example.com"}`)
      expect asked.status() == 202
    })

    chosen = json.object().put("code", code).put("password", "a winter password").finish()
    expect anonymous().post("/password?x=1", chosen).status() == 204
    login = `{"email":"owner@example.com","password":"a winter password"}`
    expect anonymous().post("/login?x=1", login).status() == 200
  })
}

// ## Every call

// A call that works on the book below. `takes` is a query with each name that README.md gives it.
data Sample {
  route: Text,
  path: Text,
  body: Text = "",
  takes: Text = "",
  is_for_sweeps: Bool = false,
}

// They also work one after another, in this order.
fn samples(sweep_id: Str) -> List<Sample> {
  (paging, day) = ("limit=2&after=", "day=2027-03-01")
  person = `{"name":"sam","email":"sam@example.com","role":"sweep"}`
  flue = `{"customer":"Mr Dawes","address":"1 Bank Street","fuel_id":1,"hours":1}`
  sweep = json.object().put("sweep_id", sweep_id).finish()
  [
    Sample { route: "GET /people", path: "/people", takes: paging },
    Sample { route: "POST /people", path: "/people", body: person },
    Sample { route: "GET /fuels", path: "/fuels", takes: paging },
    Sample { route: "POST /fuels", path: "/fuels", body: `{"name":"peat","interval_months":3}` },
    Sample { route: "PATCH /fuels/:id", path: "/fuels/1", body: `{"interval_months":11}` },
    Sample {
      route: "GET /flues",
      path: "/flues",
      takes: "{paging}&due_by=2027-03-01&was_reminder_refused=false",
    },
    Sample { route: "GET /flues/:id", path: "/flues/1" },
    Sample { route: "POST /flues", path: "/flues", body: flue },
    Sample { route: "PATCH /flues/:id", path: "/flues/1", body: `{"area":"Elm"}` },
    Sample { route: "DELETE /flues/:id", path: "/flues/2" },
    Sample { route: "GET /flues/:id/visits", path: "/flues/5/visits", takes: paging },
    Sample {
      route: "POST /flues/:id/visits",
      path: "/flues/1/visits",
      body: "\{}",
      is_for_sweeps: true,
    },
    Sample { route: "DELETE /flues/:id/visits/:day", path: "/flues/5/visits/2026-06-01" },
    Sample {
      route: "POST /flues/:id/booking",
      path: "/flues/1/booking",
      body: `{"day":"2027-03-09"}`,
    },
    Sample { route: "DELETE /flues/:id/booking", path: "/flues/6/booking" },
    Sample { route: "GET /diary", path: "/diary", takes: "from=2027-03-01" },
    Sample { route: "DELETE /flues/:id/stop", path: "/flues/3/stop" },
    Sample { route: "POST /flues/:id/stop", path: "/flues/3/stop", body: sweep },
    Sample { route: "POST /routes", path: "/routes", body: `{"cap_hours":8}` },
    Sample { route: "GET /routes", path: "/routes", takes: day },
    Sample { route: "GET /routes.csv", path: "/routes.csv", takes: day },
    Sample { route: "POST /reminders/resend", path: "/reminders/resend", body: "\{}" },
    Sample { route: "GET /my-route", path: "/my-route", takes: day, is_for_sweeps: true },
    Sample { route: "PATCH /people/:id", path: "/people/{sweep_id}", body: `{"is_active":false}` },
    Sample { route: "POST /logout", path: "/logout", is_for_sweeps: true },
  ]
}

fn Sample.send(self, client: TestClient, query: Str) -> Reply {
  client.call(@route.cut(' ').0, "{@path}?{query}", @body)
}

fn whole_book() -> List<List<List<Text?>>> {
  [
    test_db.rows("select * from person order by id"),
    test_db.rows("select * from fuel order by id"),
    test_db.rows("select * from flue order by id"),
    test_db.rows("select * from visit order by flue_id, day"),
    test_db.rows("select * from route order by day, sweep_id"),
    test_db.rows("select * from stop order by day, flue_id"),
  ]
}

const open_to_anyone: List<Text> = ["POST /login", "POST /forgot-password", "POST /password"]

// The names of every call's query, some from a path or a body, and some near misses.
const names: List<Text> = [
  "day", "from", "due_by", "was_reminder_refused", "limit", "after", "id", "cap_hours", "Day", "da",
]

test "every call takes just its own names in the query, and any other changes nothing" {
  with_server(() => {
    (office, ann) = (owner(), join("ann").client)
    bert = scenes.add_sweep(office, "bert")
    add_flues(office, due: 4, not_due: 2, hours: 1)
    _ = scenes.book(office, 6, "2027-03-05")
    _ = plan(office, 3)

    // A route that's added later needs a sample too.
    calls = samples(bert)
    served = scenarios.served_routes().map(((method, pattern)) => "{method} {pattern}")
    expect served.sorted() == (calls.map(call => copy call.route) + open_to_anyone).sorted()

    for call in calls {
      (caller, before) = (if call.is_for_sweeps { ann } else { office }, whole_book())
      for name in names.filter(name => not "&{call.takes}".contains("&{name}=")) {
        expect is_refused_for(call.send(caller, "{call.takes}&{name}=1"), name)
      }

      expect is_refused_for(Sample { ..copy call, body: "" }.send(caller, "x=1"), "x")
      expect call.send(anonymous(), "x=1").status() == 401
      expect call.is_for_sweeps or call.send(ann, "x=1").status() == 403
      expect whole_book() == before
      expect call.send(caller, call.takes).status() < 300
    }
  })
}
