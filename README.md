# Chimney Sweep Due Book

This program keeps a chimney sweeping firm's book of flues, as an HTTP service on Postgres. After a
visit, it works out when the flue is next due, and it mails the customer when that day comes. Each
morning the office has it share the due flues among the sweeps, under a cap on their hours, and
prints the routes. The office can also book a flue for a day when its customer is home, and move
today's stops by hand.

## Planning a day

You need Postgres 14 or later, curl and jq. These commands start the server at
http://127.0.0.1:8080, on a development database:

    stet build
    export OWNER_EMAIL=owner@example.com OWNER_PASSWORD='soot and cinders'
    export MAIL_FROM=office@example.com SMTP=log
    kit/bin/with-database tmp/main

In another shell, sign in and add a sweep, a fuel and two flues to the empty book. Then plan the day
with a cap of 8 hours, and print its sheet:

    url=http://127.0.0.1:8080
    token=$(curl -s $url/login --json '{"email":"owner@example.com","password":"soot and cinders"}' | jq -r .token)
    call() { route=$1; shift; curl -s "$url$route" -H "Authorization: Bearer $token" "$@"; echo; }

    call /people --json '{"name":"Bert","email":"bert@example.com","role":"sweep"}'
    call /fuels --json '{"name":"wood","interval_months":6}'
    call /flues --json '{"customer":"Mrs Banks","email":"banks@example.com","address":"17 Cherry Tree Lane",
      "area":"NW1","fuel_id":1,"hours":1.5,"last_visit_on":"2025-08-31"}'
    call /flues --json '{"customer":"Mr Dawes","address":"1 Bank Street",
      "area":"EC2","fuel_id":1,"hours":7,"last_visit_on":"2025-09-15"}'
    call /routes --json '{"cap_hours":8}'
    call /routes.csv

The last call prints this sheet, with the day on which you run it in the first column:

    Day,Route,Flue,Customer,Address,Area,Fuel,Due,Hours,Visited,Booked,Note,Hours now
    2027-01-07,Bert,1,Mrs Banks,17 Cherry Tree Lane,NW1,wood,2026-02-28,1.50,,,,
    2027-01-07,Bert,,"Total, of at most 8.00 hours",,,,,1.50,,,,
    2027-01-07,Overflow,2,Mr Dawes,1 Bank Street,EC2,wood,2026-03-15,7.00,,,,

Mrs Banks's flue fell due on 28 February, since that month has no 31st. Mr Dawes's would take Bert
over the cap, so it's on the overflow list. Once Bert has called, this records his visit and returns
the flue's next due date:

    call /flues/1/visits --json '{}'

## Settings

To ship the server, build it with `stet release`, and run what that writes to out/. It reads these
settings from its environment.

| Setting | |
|-|-|
| `DATABASE_URL` | The Postgres database. The server creates its tables |
| `OWNER_EMAIL`, `OWNER_PASSWORD` | The first account, which is added once. A new address adds another owner, and the old one stays |
| `MAIL_FROM` | The address that mail comes from, and that customers reply to |
| `SMTP`, `SMTP_LOGIN` | The relay's HOST:PORT, and user:password@HOST if it needs a login. `SMTP=log` prints mail instead |
| `TIME_ZONE` | The firm's, such as Europe/London. It says when a day begins, and is UTC if it's unset |
| `HOST`, `PORT`, `HOSTS` | Where it listens, and the names that it answers to. Put TLS in front of it |
| `STET_BEHIND_PROXY` | `https`, once there's a proxy in front that sets X-Forwarded-For. Without it all callers count as one, so a stranger can use up everyone's password resets |

Give the owner's account a mailbox that belongs to the firm, and not to one person. Nobody can shut
an owner out or change their address, and whoever reads that mailbox can reset the password.

## The API

Bodies are JSON, and `?` marks what may be left out. A `day` is written 2027-03-01, and is today if
it's left out. Lists take `limit` and `after`, which is the last page's `next`. A change that's sent
again with the same `Idempotency-Key` header is made once. A name in the query that the call doesn't
take gets 400, apart from on the three calls that are open to anyone.

| Who | Route | |
|-|-|-|
| Anyone | `POST /login` | `email`, `password`. Returns a bearer `token` |
| | `POST /forgot-password` | `email`. Mails a code |
| | `POST /password` | `code`, `password`. For an invitation too |
| Signed in | `POST /logout` | |
| | `GET /my-route?day=` | The caller's own route, if it's at most seven days old |
| | `POST /flues/:id/visits` | `day?`. Returns the new due date. A sweep needs the flue on their route for that day, and has seven days more to send it |
| Office | `GET`, `POST /people` | `name`, `email`, `role` (`sweep`, or `office` if the owner adds them). Mails an invitation |
| | `PATCH /people/:id` | `is_active`. Shuts someone out, as between seasons, or lets them back |
| | `GET`, `POST /fuels`, `PATCH /fuels/:id` | `name`, `interval_months` |
| | `GET /flues?due_by=&was_reminder_refused=` | Either filter, or both. The second is `true` or `false` |
| | `GET`, `DELETE /flues/:id` | |
| | `POST /flues`, `PATCH /flues/:id` | `customer`, `email?`, `address`, `area?`, `fuel_id`, `hours` for a visit, and when it's added, `last_visit_on?` |
| | `GET /flues/:id/visits`, `DELETE /flues/:id/visits/:day` | |
| | `POST /flues/:id/booking` | `day`, which has to be given, and `note?` for the sweep. Replaces any booking, and returns the flue |
| | `DELETE /flues/:id/booking` | Cancels it, even if it was missed |
| | `GET /diary?from=` | The booked `days` among the 28 from that day, or from today. Each has its `total_hours` and `flues`. `missed` has every booking whose day has ended with no visit then or since |
| | `POST /routes` | `cap_hours`, `sweeps_off?` (their ids), `start_over?`. Plans today, or plans it again. Returns how many due flues are `routed`, whether kept or new, and how many `overflow`. `unplaced_bookings` has the ids of today's booked flues that are left over |
| | `POST /flues/:id/stop` | `sweep_id`. Gives the flue to that sweep for today, from another route or the overflow list |
| | `DELETE /flues/:id/stop` | Takes the flue off today's route |
| | `GET /routes?day=`, `GET /routes.csv?day=` | The routes and the overflow list |
| | `POST /reminders/resend` | `{}`. Each due flue that shows a refusal is owed its reminder afresh. `flues` has their ids |

## What the office should know

Planning again leaves each sweep the stops that they have, and fills the room that's left. With
`"start_over": true` it keeps only the visited stops. That's for before the sweeps set out, or once
their visits are entered, since it gives out again the hours of any work that's only on paper.

If a flue's hours are corrected, its stop keeps the old ones, and so does its route's total. Until
it's visited, today's stop shows the new ones as `hours_now`, and in the CSV's last column, "Hours
now". Planning again gives such a stop up, and places the flue afresh.

A booked flue gets no new stop before its day. On its day it counts as due until it's visited, and
is placed before the others, though it never pushes out a kept stop. Booking changes no route until
the office plans again, and a stop whose flue is booked for later is then given up. So before you
plan again after booking a return call, enter the first visit. A missed booking puts no flue on a
route, so look at the diary's `missed` each morning, and book those flues again or cancel them.

A move gets 409 if the stop has been visited today. So does giving a flue that's booked for a later
day, or giving one to a sweep who's shut out, has no route today or has no room under the cap. To
swap stops between full routes, take one off first. Moving a stop frees its hours, so don't move one
whose visit is only on paper. A move sends no mail, so tell any sweep who has a printed route.

A flue's `reminded_on` is the day on which the relay last confirmed its reminder. If the relay turns
one away, the flue shows `was_reminder_refused`. Correct the address, or mend the relay and resend.

A mail that the relay takes but doesn't confirm may have arrived, and so may one that's cut off by a
crash. **The limit is two such tries** for one due date and address. The reminder then stops, and
shows as refused, and each resend allows two more. A try that can't have delivered anything, as when
the relay is down, doesn't count.

NOTES.md has the finer rules.

## What's proved

The proofs are about what the server does with the rows that it has read. The last section says
where they stop.

**Due dates**
- A due date is exactly the interval's months after the visit, on the same day or on the last day of
  a shorter month.
- It's always after the visit, and a later visit never gives an earlier due date.

**Plans**
- No sweep goes over the cap, counting the stops that were kept.
- A plan keeps today's visited stops. Unless it starts over, it also keeps each stop whose sweep is
  working, and whose flue still counts as due, has the same hours and isn't booked for a later day.
  It gives up all the others.
- Each new stop is for today and for a working sweep, and has its flue's hours. The flue counts as
  due, has no other stop today, and isn't booked for a later day.
- A due flue is left over only if it's booked for a later day, or fits on no working sweep's route.
  One that's booked for today can be crowded out only by kept stops and other bookings.

**The planner's choices**
- It takes today's booked flues and then the others, each lot by due date. It leaves a flue over
  only if no route has room when its turn comes.
- It chooses the route that this plan last gave the flue's area if that has room, and otherwise one
  with the fewest hours.

**Moves**
- A move removes only that flue's stop for today, and never a visited one.
- Giving a flue to a sweep saves one stop, unless it was theirs already. The stop is for today, has
  the flue's hours and fits under the cap. The sweep is active and has a route, and the flue isn't
  booked for a later day.

**Reminders**
- Each try sends at most one mail, and only to the flue's own address.
- A try counts as sent only if the relay confirmed it.

**Access**
- Every call needs a member of staff, apart from the six that the table above opens to anyone or to
  those signed in.

## What the database checks at every commit

- A flue's saved due date follows from its latest visit and its fuel's interval, so no booking can
  move it.
- No saved route is over its cap, and no flue is on two routes on one day. A stop counts for the
  hours that its flue had when it was planned or moved.
- A new stop is for an active sweep, and a visit that a sweep records is to their own stop that day.

## What's only tested

- **Rows and days.** Reading and saving rows is only tested, which includes finding the flues that
  count as due and listing the overflow. So is telling which day is today.
- **Plans and moves.** Tests check that the saved routes follow the planner's choices, with ties
  broken by number. They check that a valid request is accepted and gets the right reply, that a
  refused one changes nothing, and that a move sends no mail and leaves due dates and bookings
  alone.
- **Sheets and bookings.** Tests check what the routes, the CSV and the diary show, including
  corrected hours, and that a booking lapses when its day ends and stays listed if it was missed.
- **Reminders.** Tests check when one is owed, what it says, and that `reminded_on` is the day of a
  confirmed mail. They also check resends, and the limit of two unconfirmed tries.
- **Access.** Tests check passwords, that staff means the office and the owner, what a sweep can
  reach, and that a route closes to them after seven days. They check that replies tell a sweep
  nothing of other flues, and don't tell a stranger who works here.
- **Queries.** Tests check that each call that needs a sign-in refuses a name that it doesn't take,
  and changes nothing.

Many of these tests are generated runs, which compare the server with a plain model after each
action. Others try crashes, outages, callers at the same time, and midnight in three time zones. The
scripts in test/ run a book of 10,000 flues, a sweep who floods the server with sign-offs, and two
copies of the server with a local relay that needs STARTTLS and a login.

Nothing tests a hosted mail relay or one on port 465, or whether the time that a reply takes gives
anything away.

To check it all, run `stet prove --thorough` and then `stet test --thorough --scripts`.
