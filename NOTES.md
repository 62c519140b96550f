# Notes

## Rules that must always hold
1. A flue is due exactly its fuel's interval after its last visit: on the same day of the month, or
   on the month's last day if that month is shorter.
2. A flue is never due before the visit that its due date follows.
3. No sweep's route takes more hours than the cap, counting the stops that they've visited today and
   any others that are kept from an earlier plan or moved there.
4. Every flue that is due, or is treated as due, is on exactly one route or on the overflow list. A
   booked flue is *treated as due* on its day, unless it has been visited that day.
5. A customer is reminded when their flue falls due, and not before.
6. Only the office keeps the book, which includes booking, cancelling, moving stops, resending
   reminders and reading the diary. A sweep sees and signs off a stop only while it's on their own
   route.
7. Planning again keeps each visited stop with its sweep. It keeps every other stop too, unless the
   office starts over, the sweep is named as off or is shut out, or the flue is neither due nor
   treated as due, is booked for a later day, or no longer has the stop's hours.
8. A sweep can see and sign off a route's stops on its day and for the seven days after, by the
   firm's calendar. Later they get the same 404 as if it had never been theirs.
9. Neither a plan nor a move sends a sweep to a booked flue before its day.
10. On its day, a plan leaves a booked flue over only if kept stops and other bookings leave no
    route with room for it. The office may still take it off by hand.
11. A booking never moves a due date.
12. A move changes no other stop, no other day's routes, and no due date or booking. A refused one
    changes nothing.
13. A booking whose day has ended is *missed* while its flue has no visit on that day or later, so
    removing a visit can bring one back. A missed booking stays in the diary until the flue is
    visited or booked again, or the office cancels it.
14. A call that's refused for its query changes nothing.
15. `reminded_on` is set only when the relay has confirmed the mail, so a refusal leaves it as it
    was, and a resend never repeats a confirmed reminder.

## Other rules
**Queries**
- The 400 for a name that a call doesn't take names the first such, even if it has no value. It
  comes after a 401 or any 403, including one for being outranked, and before a bad body, a missing
  row or a used `Idempotency-Key`.

**Visits and flues**
- The office can record a visit for any day up to today, and nobody can for a later one. A second
  visit on one day changes nothing.
- The last visit is the one with the latest date, whenever it was entered.
- A flue is due on its due date and every day after, until it's visited, so a missed stop is planned
  again the next day. One that has never been visited is due from the day that it's added.
- A fuel's new interval also applies to the flues that were already visited.
- A flue's hours are all that a visit takes. There are no distances, so the office includes travel.
- Removing a flue removes its visits, its booking, and its stops from every day's routes. One whose
  stop was visited today can't be removed until tomorrow, since it counts toward its sweep's hours.
- Hours have two decimal places, and a visit or a cap is at most 24. An interval is 1 to 1,200
  months.

**Bookings**
- A flue has at most one, and a new one replaces the old note too. The flue needn't be due, and no
  day is refused for being full.
- The day is from today to 730 days ahead by the firm's calendar. A note has at most 200 characters,
  none of them NUL. Anything else gets 400 naming its field.
- A visit never cancels a booking. It *lapses* when its day ends, and then isn't shown on its flue,
  on any sheet or among the diary's days. Cancelling it then gets 404, unless it was missed.
- Every flue, stop and overflow line shows the flue's present booking, whichever day is being read.
  `booked_on` and `booking_note` are null if there's none, and the note is empty if none was given.
  So any sweep who can still read a route with the flue is trusted with its note.
- The diary lists flues by booked day and then number, with their present hours. One that has been
  visited on its day still counts, and shows `is_visited`. `from` has no effect on `missed`.

**Plans**
- Only today can be planned. Every active sweep who isn't named as off gets a route, even if they
  haven't chosen a password yet. The day has one cap, which is the same for every sweep.
- A sweep who's invited again for the office, before they've joined, is treated as off.
- The day's booked flues are placed by due date and then number, and then the others likewise. None
  pushes out a kept stop, however long it has waited.
- A flue goes to the sweep who was last given its area, if they have room, and otherwise to the one
  with the fewest hours. A booked flue counts as having been given its area, and a kept stop
  doesn't. No search is made for the tightest packing.
- A due flue stays on the overflow list if it's booked for later, or takes longer than the cap.
- A stop whose visit is removed is unvisited again, for plans and for moves.
- A cap below any sweep's kept hours gets 409 `cap_too_low`, and changes nothing. The message
  mentions `start_over` only if every sweep's visited stops fit under that cap.

**Sheets**
- The office can read any day's. A route is listed by area and address, and an old day's routes show
  each flue's present details and due date.
- Routes stay as they were planned until the office moves a stop or plans again, even if a flue's
  hours change, it stops being due, its booking changes, or its sweep is shut out.
- `hours_now` is null on every line, apart from today's unvisited stops whose flues' hours differ.
- A day's overflow list is the flues that, as the book now stands, are due or treated as due on that
  day and on none of its routes. So it has those that were added after planning, and for a future
  day it's a forecast. It's in the order of placing, so it begins with those that are booked for
  that day.

**Moves**
- A flue can be given to a sweep if it's on one of today's routes, even when it's no longer due, or
  on the overflow list. It takes its present hours.
- A sweep who was named as off but kept a visited stop has a route, and so can be given a flue. A
  route that a move leaves empty stays listed.
- Giving a flue is answered by the first of these that applies:
  1. 400 naming `sweep_id`, if that isn't a sweep's.
  2. 404, if the flue is on neither a route nor the overflow list.
  3. 409 `shut_out` or `no_route`, for the sweep.
  4. 204 if the stop is theirs already. Nothing changes, even if the flue's hours have.
  5. 409 `visited_today`, `booked_for_later` or `over_cap`.
- Nothing marks a stop as moved. Planning again keeps it or gives it up like any other, and may
  place a flue that was taken off. Starting over pays no heed to earlier moves.

**Reminders**
- One is mailed as the due date begins, or at once for a flue that's added when it's already due. A
  flue with no email address gets none.
- Booking sends no mail, and moves no reminder. If the flue is booked when its reminder is sent, the
  mail says which day the sweep will call. It never gives the note.
- If a due date moves, another is mailed only if the new date is after the day on which the last was
  confirmed or given up. A changed email address gets the reminder afresh.
- While the relay is down, it's tried until it's sent or the flue is no longer due.
- A try is *unconfirmed* if the whole mail may have gone and no answer was saved: the relay hung up
  or took over ten minutes, or the server crashed or lost its database. No other try counts toward
  the limit, including one that the relay turns away once it has the whole mail.
- If the relay's code says that the address or the mail is bad, as a plain 550 does, the reminder is
  given up for that due date and address. After any other code it's still tried, every five to ten
  minutes.
- A flue shows `was_reminder_refused` until a reminder is sent or its email address changes. So a
  second resend may list it again, but sends no second mail.
- After a resend, a reminder that was given up goes at once, and one that's still being tried goes
  at its next try.
- A resend leaves out a flue whose due date has moved back to one that its customer was told of,
  even if it shows a later reminder's refusal.
- An older build saved a refusal's day as `reminded_on`, and such a flue may still show that. A
  resend takes its customer as untold, even if its due date has moved back.

**People**
- The owner outranks the office, and the office outranks sweeps. People can add, shut out and let
  back only those below them, so one owner can't shut out another.
- Nobody can change a person's name, email address or role once they've joined.
- An invitation is the firm's, so it still works after its sender is shut out. It lasts a week, and
  adding the person again sends a new one. A reset code lasts an hour, and a session 30 days.
- Someone who's shut out gets no reset code until they're let back.
- A sweep can send 5,000 sign-offs in any 24 hours, counting retries, and then gets 429. Each copy
  of the server keeps its own count. The office has no limit.
- A sign-off that was made in time, and is repeated within a day under its `Idempotency-Key`, gets
  its first reply even if the route has closed since. It changes nothing, and shows nothing new.
