#!/usr/bin/env python3
"""A sweep can sign off the longest route that there can be, but can't fill the database.

Each change that's sent with a new Idempotency-Key leaves a row for a day, even if it changes nothing.
"""
import collections
import re
import urllib.error
from concurrent.futures import ThreadPoolExecutor

from served import PASSWORD, PORT, Client, log_of, running_server, sql, wait_until

MOST_STOPS = 2400  # A cap of 24 hours, in visits of 0.01.
FLOOD = 6000


def join(name):
    def codes():
        return re.findall(r"mail: +(\w{32})$", log_of(PORT), re.MULTILINE)

    email, earlier = f"{name}@example.com", len(codes())
    office.call("POST", "/people", {"name": name, "email": email, "role": "sweep"})
    wait_until("the invitation is in the log", lambda: len(codes()) > earlier)
    sweep = Client(PORT)
    sweep.call("POST", "/password", {"code": codes()[-1], "password": PASSWORD})
    sweep.sign_in(email)
    return sweep


def sign_off(client, flue_id, key):
    try:
        client.call("POST", f"/flues/{flue_id}/visits", {"day": day}, {"idempotency-key": key})
    except urllib.error.HTTPError as error:
        return error.code
    return 200


def statuses(count, request):
    with ThreadPoolExecutor(4) as pool:
        return collections.Counter(pool.map(request, range(1, count + 1)))


with running_server() as office:
    ann = join("ann")
    office.call("POST", "/fuels", {"name": "wood", "interval_months": 12})
    sql(f"""
        insert into flue (customer, address, area, fuel_id, hours, added_on, due_on)
        select 'c', 'a', '', 1, 0.01, '2020-01-01', '2020-01-01' from generate_series(1, {MOST_STOPS});
        analyze flue
        """)
    planned = office.call("POST", "/routes", {"cap_hours": 24})
    assert planned["routed"] == MOST_STOPS, planned
    day = planned["day"]

    for attempt in ["first", "retry"]:
        replies = statuses(MOST_STOPS, lambda n: sign_off(ann, n, f"stop-{n}"))
        assert replies == {200: MOST_STOPS}, (attempt, replies)

    replies = statuses(FLOOD, lambda n: sign_off(ann, 1, f"flood-{n}"))
    kept = int(sql("select count(*) from acted_once"))
    assert kept <= 5000, f"one sweep has left {kept} rows"
    assert set(replies) == {200, 429}, replies

    # The limit is that sweep's own, and the office has none.
    assert sign_off(join("bert"), 1, "bert") == 404
    assert statuses(FLOOD, lambda n: sign_off(office, 1, f"office-{n}")) == {200: FLOOD}
