#!/usr/bin/env python3
"""Runs a morning's work on the built server, with a large book that's all overdue.

Every text is as long as it may be. FLUES sets the size of the book, and REMINDERS how many of its
customers have an email address.
"""
import csv
import io
import os
import time

from served import running_server, sql, wait_until

FLUES = int(os.environ.get("FLUES", 10_000))
SWEEPS = 50
REMINDERS = int(os.environ.get("REMINDERS", 200))


def timed(method, path, body=None):
    started = time.monotonic()
    reply = office.call(method, path, body)
    print(f"{method} {path}: {time.monotonic() - started:.1f} s", flush=True)
    return reply


def fill_book():
    office.call("POST", "/fuels", {"name": "w" * 100, "interval_months": 12})
    for n in range(SWEEPS):
        sweep = {"name": f"sweep {n}", "email": f"{n}@example.com", "role": "sweep"}
        office.call("POST", "/people", sweep)

    # The last visits are spread over ten years, and the latest was over two years ago.
    sql(f"""
        insert into flue
          (customer, email, address, area, fuel_id, hours, added_on, last_visit_on, due_on)
        select repeat('c', 100), case when n <= {REMINDERS} then 'c' || n || '@example.com' end,
          repeat('a', 300), lpad((n % 500)::text, 100, 'x'), 1, (1 + n % 8) * 0.25, current_date,
          visited, visited + interval '12 months'
        from generate_series(1, {FLUES}) n, lateral (select current_date - 800 - n % 3650) v (visited);
        insert into visit (flue_id, day, recorded_by)
        select flue.id, last_visit_on, person.id from flue, person where role = 'owner';
        analyze flue, visit
        """)


def check_morning():
    # The reminders are going out meanwhile.
    timed("PATCH", "/fuels/1", {"interval_months": 13})
    planned = timed("POST", "/routes", {"cap_hours": 24})
    assert planned["routed"] > 0 and planned["routed"] + planned["overflow"] == FLUES, planned

    sheet = timed("GET", "/routes?day=" + planned["day"])
    assert len(sheet["routes"]) == SWEEPS
    for route in sheet["routes"]:
        assert sum(stop["hours"] for stop in route["stops"]) == route["total_hours"] <= 24
    lines = [stop for route in sheet["routes"] for stop in route["stops"]] + sheet["overflow"]
    assert sorted(line["flue_id"] for line in lines) == list(range(1, FLUES + 1))

    rows = csv.DictReader(io.StringIO(timed("GET", "/routes.csv")))
    assert sorted(int(row["Flue"]) for row in rows if row["Flue"]) == list(range(1, FLUES + 1))

    reminded = "select count(*), max(reminder_count) from flue where reminded_on is not null"
    wait_until("each customer has had one reminder", lambda: sql(reminded) == f"{REMINDERS}|1")


def check_planning_again():
    def stops_by_sweep():
        routes = office.call("GET", "/routes")["routes"]
        return {route["sweep_id"]: {stop["flue_id"] for stop in route["stops"]} for route in routes}

    printed = stops_by_sweep()
    sick = next(iter(printed))
    timed("POST", "/routes", {"cap_hours": 24, "sweeps_off": [sick]})
    replanned = stops_by_sweep()
    assert replanned.keys() == printed.keys() - {sick}
    assert all(printed[sweep] <= stops for sweep, stops in replanned.items())

    timed("POST", "/routes", {"cap_hours": 24, "start_over": True})
    assert stops_by_sweep() == printed


def check_moves():
    # The routes are full, so two stops of the same length change places by the overflow list.
    planned = office.call("GET", "/routes")
    first, second = planned["routes"][:2]
    mine, theirs = next(
        (a, b) for a in first["stops"] for b in second["stops"] if a["hours"] == b["hours"]
    )
    timed("DELETE", f"/flues/{theirs['flue_id']}/stop")
    timed("POST", f"/flues/{mine['flue_id']}/stop", {"sweep_id": second["sweep_id"]})
    timed("POST", f"/flues/{theirs['flue_id']}/stop", {"sweep_id": first["sweep_id"]})

    first["stops"][first["stops"].index(mine)] = theirs
    second["stops"][second["stops"].index(theirs)] = mine
    moved = office.call("GET", "/routes")
    for route in planned["routes"] + moved["routes"]:
        route["stops"].sort(key=lambda stop: stop["flue_id"])
    assert moved == planned


def check_bookings():
    # Every other flue is booked for today, and the rest for one of the next 27 days.
    today = office.call("GET", "/routes")["day"]
    sql(f"""
        update flue set booking_note = repeat('n', 200),
          booked_on = date '{today}' + (id % 2 * (1 + id % 27))::int;
        analyze flue
        """)
    timed("POST", "/flues/2/booking", {"day": today, "note": "n" * 200})
    days = timed("GET", "/diary")["days"]
    assert sorted(line["flue_id"] for day in days for line in day["flues"]) == list(range(1, FLUES + 1))

    planned = timed("POST", "/routes", {"cap_hours": 24, "start_over": True})
    sheet = timed("GET", "/routes")
    routed = [stop["flue_id"] for route in sheet["routes"] for stop in route["stops"]]
    unplaced = planned["unplaced_bookings"]
    assert sorted(routed + unplaced) == list(range(2, FLUES + 1, 2))
    assert [line["flue_id"] for line in sheet["overflow"][: len(unplaced)]] == unplaced
    assert (planned["routed"], planned["overflow"]) == (len(routed), FLUES - len(routed))

    rows = csv.DictReader(io.StringIO(timed("GET", "/routes.csv")))
    assert sum(row["Note"] == "n" * 200 for row in rows) == FLUES
    timed("DELETE", "/flues/2/booking")


def check_corrected_hours():
    sql("update flue set hours = 24")
    routes = timed("GET", "/routes")["routes"]
    stops = [stop for route in routes for stop in route["stops"]]
    assert all(stop["hours_now"] == 24 for stop in stops)
    rows = csv.DictReader(io.StringIO(timed("GET", "/routes.csv")))
    assert sum(row["Hours now"] == "24.00" for row in rows) == len(stops)


def check_missed_bookings():
    sql("""
        update flue set booking_note = repeat('n', 200), booked_on = current_date - 2 - (id % 9)::int
        """)
    missed = [line["flue_id"] for line in timed("GET", "/diary")["missed"]]
    assert missed == sorted(range(1, FLUES + 1), key=lambda id: (-(id % 9), id))
    timed("DELETE", "/flues/2/booking")


def check_resend():
    # Every reminder was refused, as an older build saved that.
    sql("""
        update flue
        set email = 'c' || id || '@example.com', was_reminder_refused = true, reminded_on = due_on
        """)
    assert timed("GET", "/flues?was_reminder_refused=false")["items"] == []
    assert timed("POST", "/reminders/resend", {})["flues"] == list(range(1, FLUES + 1))
    sent = "select count(*) from flue where not was_reminder_refused"
    wait_until("the reminders are going out", lambda: int(sql(sent)) >= REMINDERS)
    assert len(timed("POST", "/reminders/resend", {})["flues"]) <= FLUES - REMINDERS


with running_server() as office:
    fill_book()
    check_morning()
    check_planning_again()
    check_moves()
    check_bookings()
    check_corrected_hours()
    check_missed_bookings()
    check_resend()
