# Chimney Sweep Due Book

An HTTP service on Postgres that keeps a chimney sweeping firm's book of flues. It sets each flue's
next due date after a visit, groups the flues that are due into day routes under a cap on hours,
gives the routes as a CSV to print, and mails customers when their flue falls due. The office can
book a flue for a day when its customer is home, and move today's stops by hand.

## Running it

    stet build
    export OWNER_EMAIL=owner@example.com OWNER_PASSWORD='soot and cinders'
    export MAIL_FROM=office@example.com SMTP=log
    kit/bin/with-database tmp/main

That serves http://127.0.0.1:8080 on a development database, for which Postgres 14 or later has to
be installed. To ship it, build with `stet release`, and run what that writes to out/.

| Setting | |
|-|-|
| `DATABASE_URL` | The Postgres database. The server creates its tables |
| `OWNER_EMAIL`, `OWNER_PASSWORD` | The first account, which is added once. A new address adds another owner, and the old one stays |
| `MAIL_FROM` | The address that mail comes from, and that customers reply to |
| `SMTP`, `SMTP_LOGIN` | The relay's HOST:PORT, and user:password@HOST if it needs a login. `SMTP=log` prints mail instead |
| `TIME_ZONE` | The firm's, such as Europe/London. It says when a day begins, and is UTC if it's unset |
| `HOST`, `PORT`, `HOSTS` | Where it listens, and the names that it answers to. Put TLS in front of it |
| `STET_BEHIND_PROXY` | `https`, once there's a proxy in front that sets X-Forwarded-For. Without it all callers count as one, so a stranger can use up everyone's password resets |

Give the owner's account a mailbox that belongs to the firm, and not to one person. Nobody can shut
an owner out or change their address, and whoever reads that mailbox can reset the password.

In another shell, with curl and jq:

    url=http://127.0.0.1:8080
    token=$(curl -s $url/login --json '{"email":"owner@example.com","password":"soot and cinders"}' | jq -r .token)
    call() { path=$1; shift; curl -s "$url$path" -H "Authorization: Bearer $token" "$@"; echo; }

    call /people --json '{"name":"Bert","email":"bert@example.com","role":"sweep"}'
    call /fuels --json '{"name":"wood","interval_months":6}'
    call /flues --json '{"customer":"Mrs Banks","email":"banks@example.com","address":"17 Cherry Tree Lane",
      "area":"NW1","fuel_id":1,"hours":1.5,"last_visit_on":"2025-08-31"}'   # due on 2026-02-28
    call /routes --json '{"cap_hours":8}'
    call /routes.csv
    call /flues/1/visits --json '{}'

## The API

Bodies are JSON, and `?` marks what may be left out. A `day` is written 2027-03-01, and is today if
it's left out. Lists take `limit` and `after`, which is the last page's `next`. A change that's sent
again with the same `Idempotency-Key` header is made once. A name in the query that the call doesn't
take gets 400, apart from on the three calls that are open to anyone.

| Who | Route | |
|-|-|-|
| Anyone | `POST /login` | `email`, `password`. Returns a bearer `token` |
| | `POST /forgot-password` | `email`. Mails a code |
| | `POST /password` | `code`, `password`. For an invitation too |
| Signed in | `POST /logout` | |
| | `GET /my-route?day=` | The caller's own route, if it's at most seven days old |
| | `POST /flues/:id/visits` | `day?`. Returns the new due date. A sweep needs the flue on their route for that day, and has seven days more to send it |
| Office | `GET`, `POST /people` | `name`, `email`, `role` (`sweep`, or `office` if the owner adds them). Mails an invitation |
| | `PATCH /people/:id` | `is_active`. Shuts someone out, as between seasons, or lets them back |
| | `GET`, `POST /fuels`, `PATCH /fuels/:id` | `name`, `interval_months` |
| | `GET /flues?due_by=&was_reminder_refused=` | Either filter, or both. The second is `true` or `false` |
| | `GET`, `DELETE /flues/:id` | |
| | `POST /flues`, `PATCH /flues/:id` | `customer`, `email?`, `address`, `area?`, `fuel_id`, `hours` for a visit, and when it's added, `last_visit_on?` |
| | `GET /flues/:id/visits`, `DELETE /flues/:id/visits/:day` | |
| | `POST /flues/:id/booking` | `day`, which has to be given, and `note?` for the sweep. Replaces any booking, and returns the flue |
| | `DELETE /flues/:id/booking` | Cancels it, even if it was missed |
| | `GET /diary?from=` | The booked `days` among the 28 from that day, or from today. Each has its `total_hours` and `flues`. `missed` has every booking whose day has ended with no visit then or since |
| | `POST /routes` | `cap_hours`, `sweeps_off?` (their ids), `start_over?`. Plans today, or plans it again. Returns how many due flues are `routed`, whether kept or new, and how many `overflow`. `unplaced_bookings` has the ids of today's booked flues that are left over |
| | `POST /flues/:id/stop` | `sweep_id`. Gives the flue to that sweep for today, from another route or the overflow list |
| | `DELETE /flues/:id/stop` | Takes the flue off today's route |
| | `GET /routes?day=`, `GET /routes.csv?day=` | The routes and the overflow list |
| | `POST /reminders/resend` | `{}`. Each due flue that shows a refusal is owed its reminder afresh. `flues` has their ids |

Planning again leaves each sweep the stops that they have, and fills the room that's left. With
`"start_over": true` it keeps only the visited stops. That's for before the sweeps set out, or once
their visits are entered, since it gives out again the hours of any work that's only on paper.

If a flue's hours are corrected, its stop keeps the old ones, and so does its route's total. Until
it's visited, today's stop shows the new ones as `hours_now`, and in the CSV's last column, "Hours
now". Planning again gives such a stop up, and places the flue afresh.

A booked flue gets no new stop before its day. On its day it counts as due until it's visited, and
is placed before the others, though it never pushes out a kept stop. Booking changes no route until
the office plans again, and a stop whose flue is booked for later is then given up. So before you
plan again after booking a return call, enter the first visit. A missed booking puts no flue on a
route, so look at the diary's `missed` each morning, and book those flues again or cancel them.

A move gets 409 if the stop has been visited today. So does giving a flue that's booked for a later
day, or giving one to a sweep who's shut out, has no route today or has no room under the cap. To
swap stops between full routes, take one off first. Moving a stop frees its hours, so don't move one
whose visit is only on paper. A move sends no mail, so tell any sweep who has a printed route.

A flue's `reminded_on` is the day on which the relay last confirmed its reminder. If the relay turns
one away, the flue shows `was_reminder_refused`. Correct the address, or mend the relay and resend.

A mail that the relay takes but doesn't confirm may have arrived, and so may one that's cut off by a
crash. **The limit is two such tries** for one due date and address. The reminder then stops, and
shows as refused, and each resend allows two more. A try that can't have delivered anything, as when
the relay is down, doesn't count.

NOTES.md has the finer rules.

## What's proved, checked and tested

**Proved,** of what the server does with the rows that it has read. Reading and saving those rows is
only tested, which includes finding the flues that count as due and listing the overflow. So is
telling which day is today.

*Due dates*
- A due date is exactly the interval's months after the visit, on the same day or on the last day of
  a shorter month. It's always after the visit, and a later visit never gives an earlier due date.

*Plans*
- A plan keeps today's visited stops. Unless it starts over, it also keeps each stop whose sweep is
  working, and whose flue still counts as due, has the same hours and isn't booked for a later day.
  It gives up all the others.
- Each new stop is for today and for a working sweep, and has its flue's hours. The flue counts as
  due, has no other stop today, and isn't booked for a later day.
- No sweep goes over the cap, counting the stops that were kept.
- A due flue is left over only if it's booked for a later day, or fits on no working sweep's route.
  One that's booked for today can be crowded out only by kept stops and other bookings.
- The planner takes today's booked flues and then the others, each lot by due date. It leaves a flue
  over only if no route has room when its turn comes. A flue goes to the route that this plan last
  gave its area if that has room, and otherwise to one with the fewest hours. That the saved routes
  follow these choices is only tested, and so is breaking ties by number.

*Moves*
- A move removes only that flue's stop for today, and never a visited one.
- Giving a flue to a sweep saves one stop, unless it was theirs already. The stop is for today, has
  the flue's hours and fits under the cap. The sweep is active and has a route, and the flue isn't
  booked for a later day.

For plans and moves, it's only tested that a valid request is accepted and gets the right reply,
that a refused one changes nothing, and that a move leaves due dates and bookings alone.

*Reminders*
- Each try sends at most one mail, and only to the flue's own address.
- A try counts as sent only if the relay confirmed it. Saving that as `reminded_on` is only tested,
  and so are resends, the limit of two unconfirmed tries, when a reminder is owed, and what it says.

*Access*
- Every API call needs a member of staff, apart from the six that the table above opens to anyone or
  to those signed in. That staff means the office and the owner is only tested, and so is what a
  sweep can reach by those six.

**Checked by the database at every commit:**
- A flue's saved due date follows from its latest visit and its fuel's interval, so no booking can
  move it.
- No saved route is over its cap, and no flue is on two routes on one day. A stop counts for the
  hours that its flue had when it was planned or moved.
- A new stop is for an active sweep, and a visit that a sweep records is to their own stop that day.

**Only tested:**
- Generated runs of the office's and the sweeps' work are compared with a plain model after each
  action: the due dates, the bookings, the diary, the routes, the overflow list, the CSV and each
  sweep's own route. A fresh plan has to leave each kept stop with its sweep, and may add only flues
  that count as due and aren't booked for later. It may leave one of those over only if it wouldn't
  fit in place of new stops whose turn comes after its own. No action makes a plan forget a visited
  stop's hours, except removing the visit. The runs also move stops, and the model says what each
  move's status and routes have to be. Each booking that's left undone has to stay in the diary,
  and each of today's unvisited stops has to show its flue's present hours.
- A route closes to its sweep after seven days, and a booking lapses when its day ends. Both are in
  the generated runs, and are tried on each side of the firm's midnight in three time zones.
- Generated runs of visits, intervals, bookings, changed email addresses, refusals, resends, outages
  and crashes, in three time zones, have to send exactly the reminders that are owed, with any
  booked day and no note. `reminded_on` has to be the day of a mail that the relay confirmed, and
  once the relay is mended, a resend has to leave no due flue's customer untold.
- Generated runs of a relay that hangs up, stays silent, is down or defers, with crashes, database
  outages and resends, have to send a reminder until it's confirmed or two copies have gone.
- A sweep's replies are the same whether or not another sweep's flue is in the book, and
  whatever has become of a flue on a route that has closed. A stranger's are the same whether or not
  someone works here. How long they take isn't compared.
- Every call that needs a sign-in is sent names that it doesn't take. It has to refuse each, after
  any 401 or 403, and leave the book as it was.
- Examples cover passwords, roles, requests at the same time, crashes while a reminder is being
  sent, a book of 10,000 overdue flues with and without bookings, a sweep who floods the server with
  sign-offs, and that a move sends no mail.
- Two copies of the server share a database, and mail each customer once through a local relay that
  needs STARTTLS and a login. They keep to two copies when it hangs up, and a resend outlasts a try
  that's being refused. They also move a flue and plan the day at the same time.

**Not tested:** a hosted mail relay, or one on port 465.
