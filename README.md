# Chimney Sweep Due Book

An HTTP service on Postgres that keeps a chimney sweeping firm's book of flues. It sets each flue's
next due date after a visit, groups the flues that are due into day routes under a cap on hours,
gives the routes as a CSV to print, and mails customers when their flue falls due. The office can
book a flue for a day when its customer is home, and move today's stops by hand.

## Running it

    stet build
    export OWNER_EMAIL=owner@example.com OWNER_PASSWORD='soot and cinders'
    export MAIL_FROM=office@example.com SMTP=log
    kit/bin/with-database tmp/main

That serves http://127.0.0.1:8080 on a development database, for which Postgres 14 or later has to
be installed. To ship it, build with `stet release`, and run what that writes to out/.

| Setting | |
|-|-|
| `DATABASE_URL` | The Postgres database. The server creates its tables |
| `OWNER_EMAIL`, `OWNER_PASSWORD` | The first account, which is added once. A new address adds another owner, and the old one stays |
| `MAIL_FROM` | The address that mail comes from, and that customers reply to |
| `SMTP`, `SMTP_LOGIN` | The relay's HOST:PORT, and user:password@HOST if it needs a login. `SMTP=log` prints mail instead |
| `TIME_ZONE` | The firm's, such as Europe/London. It says when a day begins, and is UTC if it's unset |
| `HOST`, `PORT`, `HOSTS` | Where it listens, and the names that it answers to. Put TLS in front of it |
| `STET_BEHIND_PROXY` | `https`, once there's a proxy in front that sets X-Forwarded-For. Without it all callers count as one, so a stranger can use up everyone's password resets |

Give the owner's account a mailbox that belongs to the firm, and not to one person. Nobody can shut
an owner out or change their address, and whoever reads that mailbox can reset the password.

In another shell, with curl and jq:

    url=http://127.0.0.1:8080
    token=$(curl -s $url/login --json '{"email":"owner@example.com","password":"soot and cinders"}' | jq -r .token)
    call() { path=$1; shift; curl -s "$url$path" -H "Authorization: Bearer $token" "$@"; echo; }

    call /people --json '{"name":"Bert","email":"bert@example.com","role":"sweep"}'
    call /fuels --json '{"name":"wood","interval_months":6}'
    call /flues --json '{"customer":"Mrs Banks","email":"banks@example.com","address":"17 Cherry Tree Lane",
      "area":"NW1","fuel_id":1,"hours":1.5,"last_visit_on":"2025-08-31"}'   # due on 2026-02-28
    call /routes --json '{"cap_hours":8}'
    call /routes.csv
    call /flues/1/visits --json '{}'

## The API

Bodies are JSON, and `?` marks what may be left out. A `day` is written 2027-03-01, and is today if
it's left out. Lists take `limit` and `after`, which is the last page's `next`. A change that's sent
again with the same `Idempotency-Key` header is made once.

| Who | Route | |
|-|-|-|
| Anyone | `POST /login` | `email`, `password`. Returns a bearer `token` |
| | `POST /forgot-password` | `email`. Mails a code |
| | `POST /password` | `code`, `password`. For an invitation too |
| Signed in | `POST /logout` | |
| | `GET /my-route?day=` | The caller's own route, if it's at most seven days old |
| | `POST /flues/:id/visits` | `day?`. Returns the new due date. A sweep needs the flue on their route for that day, and has seven days more to send it |
| Office | `GET`, `POST /people` | `name`, `email`, `role` (`sweep`, or `office` if the owner adds them). Mails an invitation |
| | `PATCH /people/:id` | `is_active`. Shuts someone out, as between seasons, or lets them back |
| | `GET`, `POST /fuels`, `PATCH /fuels/:id` | `name`, `interval_months` |
| | `GET /flues?due_by=`, `GET`, `DELETE /flues/:id` | |
| | `POST /flues`, `PATCH /flues/:id` | `customer`, `email?`, `address`, `area?`, `fuel_id`, `hours` for a visit, and when it's added, `last_visit_on?` |
| | `GET /flues/:id/visits`, `DELETE /flues/:id/visits/:day` | |
| | `POST /flues/:id/booking` | `day`, which has to be given, and `note?` for the sweep. Replaces any booking, and returns the flue |
| | `DELETE /flues/:id/booking` | Cancels it |
| | `GET /diary?from=` | The booked `days` among the 28 from that day, or from today. Each has its `total_hours` and `flues` |
| | `POST /routes` | `cap_hours`, `sweeps_off?` (their ids), `start_over?`. Plans today, or plans it again. Returns how many due flues are `routed`, whether kept or new, and how many `overflow`. `unplaced_bookings` has the ids of today's booked flues that are left over |
| | `POST /flues/:id/stop` | `sweep_id`. Gives the flue to that sweep for today, from another route or the overflow list |
| | `DELETE /flues/:id/stop` | Takes the flue off today's route |
| | `GET /routes?day=`, `GET /routes.csv?day=` | The routes and the overflow list |

Planning again leaves each sweep the stops that they have, and fills the room that's left. With
`"start_over": true` it keeps only the visited stops. That's for before the sweeps set out, or once
their visits are entered, since it gives out again the hours of any work that's only on paper.

A booked flue gets no new stop before its day. On its day it counts as due until it's visited, and is
placed before the others, though it never pushes out a kept stop. Booking changes no route until the
office plans again, and a stop whose flue is booked for later is then given up. So before you plan
again after booking a return call, enter the first visit.

A move gets 409 if the stop has been visited today. So does giving a flue that's booked for a later
day, or giving one to a sweep who's shut out, has no route today or has no room under the cap. To
swap stops between full routes, take one off first. Moving a stop frees its hours, so don't move one
whose visit is only on paper. A move sends no mail, so tell any sweep who has a printed route.

NOTES.md has the finer rules.

## What's proved, checked and tested

**Proved,** for every call that returns. A proof can't see what a SQL statement finds or changes, so
each stops there.
- The due date that's worked out from a visit is exactly the interval's months later, on the same
  day or on the last day of a shorter month. It's always after the visit, and a later visit never
  gives an earlier due date.
- The planner puts each flue that it's given on exactly one route or leaves it over, and takes no
  route over the cap, counting the hours that it's told each route has already.
- It takes the day's booked flues and then the others, each in order of their due dates, and leaves
  one over only if those before it left no route with room for it. A flue goes to the route that was
  last given its area if that has room, and otherwise to one with the fewest hours. That ties go by
  number is only tested.
- Of the stops that it finds for today, a plan keeps those that are visited. Unless it starts over,
  it also keeps each whose sweep was found to be working, and whose flue was found to be due with the
  same hours and no booking for a later day. It sends all the others to be removed, and only those.
- The stops that a plan sends to be saved are for today, for the sweeps who were found to be
  working, and for the flues that were found to be due, have no kept stop and aren't booked for a
  later day. Each has its flue's hours, and a flue that's found once gets at most one. With the
  stops that were kept, no sweep is over the cap that was asked for, and none of those flues that's
  left out would fit on a working sweep's route. One that's booked for today wouldn't fit even if
  the routes had only the kept stops and the other bookings. Finding those flues, sweeps and stops
  is only tested, which includes treating a booked flue as due. So are removing and saving the
  stops, and the reply.
- A move sends only that flue's stop for today to be removed, and never one that was found to be
  visited. Giving a flue then sends one stop to be saved, unless it was that sweep's already. It's
  for today and for the sweep who was found, and has the flue's hours. That sweep is active, the
  stop fits under the cap with the hours that were found on their route, and the flue isn't booked
  for a later day. The rule for giving accepts every flue that meets those conditions, if the sweep
  has a route. Finding the sweep, the flue, its stop and the route is only tested, which includes
  the 400 and the 404. So are removing and saving the stop, that an unvisited stop can always be
  taken off, and that a refused move changes nothing.
- A try at a reminder sends at most one mail, and only to the address that was read from the flue.
  It's reported as sent only if the relay took it. Finding the reminders that are owed, and saving
  the report, are only tested.
- Every route needs a member of staff, apart from the six that the table above gives to anyone or to
  those signed in. That staff means the office and the owner is only tested, and so is what a sweep
  reaches by those six.

**Checked by the database at every commit:**
- A flue's saved due date follows from its latest visit and its fuel's interval, so no booking can
  move it.
- No saved route is over its cap, and no flue is on two routes on one day.
- A new stop is for an active sweep, and a visit that a sweep records is to their own stop that day.

**Only tested:**
- Generated runs of the office's and the sweeps' work are compared with a plain model after each
  action: the due dates, the bookings, the diary, the routes, the overflow list, the CSV and each
  sweep's own route. A fresh plan has to leave each kept stop with its sweep, and may add only flues
  that count as due and aren't booked for later. It may leave one of those over only if it wouldn't
  fit in place of new stops whose turn comes after its own. No action makes a plan forget a visited
  stop's hours, except removing the visit. The runs also move stops, and the model says what each
  move's status and routes have to be.
- A route closes to its sweep after seven days, and a booking lapses when its day ends. Both are in
  the generated runs, and are tried on each side of the firm's midnight in three time zones.
- Generated runs of visits, intervals, bookings, changed email addresses, outages and crashes, in
  three time zones, have to send exactly the reminders that are owed, with any booked day and no
  note.
- A sweep's replies are the same whether or not another sweep's flue is in the book, and
  whatever has become of a flue on a route that has closed. A stranger's are the same whether or not
  someone works here. How long they take isn't compared.
- Examples cover passwords, roles, requests at the same time, crashes while a reminder is being sent,
  a book of 10,000 overdue flues with and without bookings, a sweep who floods the server with
  sign-offs, and that a move sends no mail.
- Two copies of the server share a database, and mail each customer once through a local relay that
  needs STARTTLS and a login. They also move a flue and plan the day at the same time.

**Not tested:** a hosted mail relay, or one on port 465.
