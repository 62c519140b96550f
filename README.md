# Chimney Sweep Due Book

An HTTP service on Postgres that keeps a chimney sweeping firm's book of flues. It sets each flue's
next due date after a visit, groups the flues that are due into day routes under a cap on hours,
gives the routes as a CSV to print, and mails customers when their flue falls due.

## Running it

    stet build
    export OWNER_EMAIL=owner@example.com OWNER_PASSWORD='soot and cinders'
    export MAIL_FROM=office@example.com SMTP=log
    kit/bin/with-database tmp/main

That serves http://127.0.0.1:8080 on a development database, for which Postgres 14 or later has to
be installed. To ship it, build with `stet release`, and run what that writes to out/.

| Setting | |
|-|-|
| `DATABASE_URL` | The Postgres database. The server creates its tables |
| `OWNER_EMAIL`, `OWNER_PASSWORD` | The first account, which is added once |
| `MAIL_FROM` | The address that mail comes from, and that customers reply to |
| `SMTP`, `SMTP_LOGIN` | The relay's HOST:PORT, and user:password@HOST if it needs a login. `SMTP=log` prints mail instead |
| `TIME_ZONE` | The firm's, such as Europe/London. It says when a day begins, and is UTC if it's unset |
| `HOST`, `PORT`, `HOSTS` | Where it listens, and the names that it answers to. Put TLS in front of it |

In another shell, with curl and jq:

    url=http://127.0.0.1:8080
    token=$(curl -s $url/login --json '{"email":"owner@example.com","password":"soot and cinders"}' | jq -r .token)
    call() { path=$1; shift; curl -s "$url$path" -H "Authorization: Bearer $token" "$@"; echo; }

    call /people --json '{"name":"Bert","email":"bert@example.com","role":"sweep"}'
    call /fuels --json '{"name":"wood","interval_months":6}'
    call /flues --json '{"customer":"Mrs Banks","email":"banks@example.com","address":"17 Cherry Tree Lane",
      "area":"NW1","fuel_id":1,"hours":1.5,"last_visit_on":"2025-08-31"}'   # due on 2026-02-28
    call /routes --json '{"cap_hours":8}'
    call /routes.csv
    call /flues/1/visits --json '{}'

## The API

Bodies are JSON, and `?` marks what may be left out. A `day` is written 2027-03-01, and is today if
it's left out. Lists take `limit` and `after`, which is the last page's `next`. A change that's sent
again with the same `Idempotency-Key` header is made once.

| Who | Route | |
|-|-|-|
| Anyone | `POST /login` | `email`, `password`. Returns a bearer `token` |
| | `POST /forgot-password` | `email`. Mails a code |
| | `POST /password` | `code`, `password`. For an invitation too |
| Signed in | `POST /logout` | |
| | `GET /my-route?day=` | The caller's own route |
| | `POST /flues/:id/visits` | `day?`. Returns the new due date. A sweep needs the flue on their route for that day |
| Office | `GET`, `POST /people` | `name`, `email`, `role` (`sweep`, or `office` if the owner adds them). Mails an invitation |
| | `PATCH /people/:id` | `is_active`. Shuts someone out, as between seasons, or lets them back |
| | `GET`, `POST /fuels`, `PATCH /fuels/:id` | `name`, `interval_months` |
| | `GET /flues?due_by=`, `GET`, `DELETE /flues/:id` | |
| | `POST /flues`, `PATCH /flues/:id` | `customer`, `email?`, `address`, `area?`, `fuel_id`, `hours` for a visit, and when it's added, `last_visit_on?` |
| | `GET /flues/:id/visits`, `DELETE /flues/:id/visits/:day` | |
| | `POST /routes` | `cap_hours`, `sweeps_off?` (their ids). Plans today, or plans it again |
| | `GET /routes?day=`, `GET /routes.csv?day=` | The routes and the overflow list |

NOTES.md has the finer rules, and the questions that the spec leaves open.

## What's proved, checked and tested

**Proved,** for every input on which the calculation returns:
- The due date that's worked out from a visit is exactly the interval's months later, on the same
  day or on the last day of a shorter month. It's always after the visit, and a later visit never
  gives an earlier due date.
- The planner puts each flue that it's given on exactly one route or leaves it over, and takes no
  route over the cap, counting the hours that it's told were worked already.
- It takes flues in order of their due dates, and leaves one over only if those before it left no
  route with room for it.

**Checked by the database at every commit:** a flue's saved due date follows from its latest visit
and its fuel's interval, no saved route is over its cap, and no flue is on two routes on one day.

**Only tested:** finding the flues that are due and the sweeps who are working, the overflow list
that's shown, keeping an area together, the CSV, reminders, passwords, and who may see what. The
tests include requests at the same time, crashes and outages, and a book of 10,000 overdue flues.
