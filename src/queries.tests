import server/scenarios { Reply, anonymous, move_clock }
import ./scenes { add_six_flues, join, owner, plan, summary, visit, with_server }

with scenarios

fn is_refused_for(reply: Reply, name: Str) -> Bool {
  reply.status() == 400 and reply.text_at("field") == name
}

test "a day that's in the wrong place, or misspelled, is refused and isn't taken for today" {
  with_server(() => {
    (office, ann) = (owner(), join("ann").client)
    _ = scenes.add_sweep(office, "bert")
    add_six_flues(office)
    _ = plan(office, 8)
    move_clock(24h)
    _ = plan(office, 8)

    expect is_refused_for(ann.post("/flues/3/visits?day=2027-03-01", "\{}"), "day")
    expect office.get("/flues/3/visits").int_at("items.size") == 0
    expect visit(ann, 3, "2027-03-01").text_at("due_on") == "2028-03-01"

    expect is_refused_for(office.delete("/flues/4/stop?day=2027-03-01"), "day")
    for day in ["2027-03-01", "2027-03-02"] {
      expect summary(office, "?day={day}") == "ann [1, 3], bert [2, 4], overflow []"
    }

    misspelled = "/routes.csv?date=2027-03-01"
    expect is_refused_for(office.get(misspelled), "date")
    expect ann.get(misspelled).status() == 403 and anonymous().get(misspelled).status() == 401

    due = "/flues?due_by=2027-03-02&limit=2"
    first = office.get(due)
    expect first.int_at("items.0.id") == 1 and first.int_at("items.1.id") == 2
    expect office.get("{due}&after={first.text_at("next")}").int_at("items.0.id") == 4
  })
}
