#!/usr/bin/env python3
"""Runs two copies of the server on one database, with a relay that needs TLS and a login."""
import itertools
import os
import threading
import time
from collections import Counter
from concurrent.futures import ThreadPoolExecutor

from relay import Relay
from served import PORT, log_of, running_server, sql, wait_until

CUSTOMERS = [f"customer{n}@example.com" for n in range(60)]
PORTS = [PORT, PORT + 1]
RELAY_PORT = PORT + 2
is_being_sent, was_corrected = threading.Event(), threading.Event()
is_being_refused, was_resent = threading.Event(), threading.Event()
unrelayed_tries = itertools.count(1)
expected_mail = Counter()


def answer(recipient):
    if recipient == "mistyped@example.com":
        is_being_sent.set()
        was_corrected.wait(120)
        return "554 5.7.1 rejected"
    if recipient == "unrelayed@example.com":
        number = next(unrelayed_tries)
        if number == 2:
            is_being_refused.set()
            was_resent.wait(120)
        return "550 relay not permitted" if number <= 2 else "250 ok"
    return "550 5.4.1 access denied" if recipient == "gone@example.com" else "250 ok"


def confirm(recipient):
    unusual = {"unconfirmed@example.com": None, "deferred@example.com": "451 4.7.1 try later"}
    return unusual.get(recipient, "250 taken")


def add_flue(office, email):
    flue = {"customer": "c", "email": email, "address": "a", "fuel_id": 1, "hours": 1}
    return office.call("POST", "/flues", flue)["id"]


def expect_mail(recipients):
    """Each check names the mail that it causes, and check_no_other_mail rules out any more."""
    wanted = Counter(recipients)
    expected_mail.update(wanted)
    wait_until("the mail has gone", lambda: not wanted - Counter(relay.delivered))


# The scenes' relay can't delay a refusal.
def check_refusal_of_corrected_address():
    path = f"/flues/{add_flue(first, 'mistyped@example.com')}"
    wait_until("the mail is on its way", is_being_sent.is_set)
    second.call("PATCH", path, {"email": None})
    was_corrected.set()
    wait_until("the try has failed", lambda: any("554 5.7.1" in log_of(port) for port in PORTS))
    assert not first.call("GET", path)["was_reminder_refused"]


# The relay is mended during the first resend's try, which it still refuses.
def check_resend_during_refusal():
    id = add_flue(first, "unrelayed@example.com")
    wait_until("it's refused", lambda: first.call("GET", f"/flues/{id}")["was_reminder_refused"])
    assert first.call("POST", "/reminders/resend", {}) == {"flues": [id]}
    wait_until("it's tried again", is_being_refused.is_set)
    assert second.call("POST", "/reminders/resend", {}) == {"flues": [id]}
    was_resent.set()
    wait_until("it has gone", lambda: first.call("GET", f"/flues/{id}")["reminded_on"])
    expect_mail(["unrelayed@example.com"])


def check_refusal_is_shown(email):
    path = f"/flues/{add_flue(first, email)}"
    wait_until("the office is told", lambda: second.call("GET", path)["was_reminder_refused"])
    assert second.call("GET", path)["reminded_on"] is None


def check_unconfirmed_mail_goes_twice():
    check_refusal_is_shown("unconfirmed@example.com")
    expect_mail(["unconfirmed@example.com"] * 2)


# The scenes' relay can't turn a mail away once it has all of it. The next try is minutes off.
def check_late_deferral_is_not_counted():
    check_refusal_is_shown("deferred@example.com")
    assert sql("select unconfirmed_tries from flue where email = 'deferred@example.com'") == "{}"


def add_flue_and_plan(n):
    office = [first, second][n % 2]
    add_flue(office, CUSTOMERS[n])
    office.call("POST", "/routes", {"cap_hours": 8})


def check_work_at_once():
    for name in ["ann", "bert"]:
        first.call("POST", "/people", {"name": name, "email": f"{name}@example.org", "role": "sweep"})
    with ThreadPoolExecutor(6) as pool:
        list(pool.map(add_flue_and_plan, range(len(CUSTOMERS))))

    day = sql("select max(day) from route")
    sheet = second.call("GET", f"/routes?day={day}")
    assert [route["total_hours"] for route in sheet["routes"]] == [8, 8]
    lines = [stop for route in sheet["routes"] for stop in route["stops"]] + sheet["overflow"]
    in_book = [int(id) for id in sql("select id from flue order by id").split()]
    assert sorted(line["flue_id"] for line in lines) == in_book
    expect_mail(CUSTOMERS + ["ann@example.org", "bert@example.org"])


def check_no_other_mail():
    time.sleep(2)  # Long enough for the other copy to send a second one.
    assert Counter(relay.delivered) == expected_mail


# The scenes try only a few orders of such a race. Every route has room, so nothing may be refused.
def check_moves_at_once():
    sweeps = [route["sweep_id"] for route in first.call("GET", "/routes")["routes"]]
    sql("delete from flue where id not in (select id from flue order by id limit 8)")
    for id in sql("select id from flue").split() * 3:
        first.call("POST", "/routes", {"cap_hours": 8})
        first.call("DELETE", f"/flues/{id}/stop")
        calls = [
            (first, "/routes", {"cap_hours": 8}),
            (second, f"/flues/{id}/stop", {"sweep_id": sweeps[0]}),
            (first, f"/flues/{id}/stop", {"sweep_id": sweeps[1]}),
        ]
        with ThreadPoolExecutor(len(calls)) as pool:
            list(pool.map(lambda call: call[0].call("POST", *call[1:]), calls))
        assert sql("select count(distinct flue_id), count(*) from stop") == "8|8"


relay = Relay(RELAY_PORT, "firm", "secret", answer, confirm)
settings = {
    "SMTP": f"localhost:{RELAY_PORT}",
    "SMTP_LOGIN": "firm:secret@localhost",
    "SSL_CERT_FILE": os.path.abspath("ca.pem"),
}
with running_server(PORTS[0], **settings) as first, running_server(PORTS[1], **settings) as second:
    first.call("POST", "/fuels", {"name": "wood", "interval_months": 12})
    check_refusal_of_corrected_address()
    check_resend_during_refusal()
    check_refusal_is_shown("gone@example.com")
    check_unconfirmed_mail_goes_twice()
    check_late_deferral_is_not_counted()
    check_work_at_once()
    check_no_other_mail()
    check_moves_at_once()
