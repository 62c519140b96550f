# Notes

## Open questions
None.

## Rules that must always hold
1. A flue is due exactly its fuel's interval after its last visit: on the same day of the month, or
   on the month's last day if that month is shorter.
2. A flue is never due before the visit that its due date follows.
3. No sweep's route takes more hours than the cap, counting the stops that they've visited today and
   any others that are kept from an earlier plan or moved there.
4. Every flue that is due, or is treated as due, is on exactly one route or on the overflow list.
5. A customer is reminded when their flue falls due, and not before.
6. Only the office keeps the book, which includes booking, cancelling, moving stops, resending
   reminders and reading the diary. A sweep sees and signs off a stop only while it's on their own
   route.
7. Unless the office starts over, planning again never takes a stop from a working sweep while its
   flue is still due or treated as due, isn't booked for a later day, and has the same hours.
8. A sweep can neither see nor sign off anything through a route that's more than seven days old.
9. Neither a plan nor a move sends a sweep to a booked flue before its day.
10. On its day, a plan leaves a booked flue over only if kept stops and other bookings leave no
    route with room for it. The office may still take it off by hand.
11. A booking never moves a due date.
12. A move changes no other stop, no other day's routes, and no due date or booking. A refused one
    changes nothing.
13. A booking that ends without a visit stays in the office's sight until the flue is visited or
    booked again, or the office cancels it.
14. A call that's refused for its query changes nothing.
15. `reminded_on` is set only when the relay has confirmed the mail, and a resend never repeats a
    confirmed reminder.

## Other rules
**Queries**
- The 400 for a name that a call doesn't take names the first such, even if it has no value. It
  comes after a 401 or any 403, including one for being outranked, and before a bad body, a missing
  row or a used `Idempotency-Key`.

**Visits and flues**
- A visit can't be dated in the future. A second visit on one day changes nothing.
- The last visit is the one with the latest date, whenever it was entered.
- A flue that has never been visited is due on the day that it's added to the book.
- A fuel's new interval also applies to the flues that were already visited.
- A flue's hours are all that a visit takes. There are no distances, so the office includes travel.
- Removing a flue removes its visits, its booking, and its stops from every day's routes. One whose
  stop was visited today can't be removed until tomorrow, since it counts toward its sweep's hours.
- Hours have two decimal places, and a visit or a cap is at most 24. An interval is 1 to 1,200
  months.

**Bookings**
- A flue has at most one, and a new one replaces the old, note and all. The flue needn't be due, and
  no day is refused for being full.
- The day has to be given, and is from today to 730 days ahead by the firm's calendar. A note has at
  most 200 characters, none of them NUL. Anything else gets 400 naming its field.
- A visit never cancels a booking. It lapses when its day ends, and then puts no flue on a route,
  and isn't shown on its flue, on any sheet or among the diary's days.
- A lapsed booking is *missed* while its flue has no visit on its day or later, so removing a visit
  can bring one back. The diary lists those by day and then number, whatever `from` is. A missed
  booking can be cancelled, and any other that has lapsed gets 404.
- Every flue, stop and overflow line shows the flue's present booking, whichever day is being read.
  `booked_on` and `booking_note` are null if there's none, and the note is empty if none was given.
  So a sweep who has the flue on a route of the last seven days is trusted with its note.
- On its day a booked flue is *treated as due*, unless it has been visited that day. Before its day
  it gets no new stop, and stays on the overflow list if it's due.
- The diary covers 28 days, and lists those that have bookings, each with its flues by number and
  their present hours. A flue that has been visited on its day still counts, and shows `is_visited`.

**Routes**
- A flue is due on its due date and every day after, until it's visited. So a missed stop is planned
  again the next day.
- Only today can be planned. Every active sweep who isn't named as off gets a route, even if they
  haven't chosen a password yet. The day has one cap, which is the same for every sweep.
- The day's booked flues are placed first, and then the others. Each lot goes by due date and then
  number.
- A flue goes to the sweep who was last given its area, if they have room, and otherwise to the one
  with the fewest hours. A booked flue counts as having been given its area. No search is made for
  the tightest packing. A route is listed by area and address.
- A flue whose visit is longer than the cap stays on the overflow list.
- Routes stay as they were planned until the office moves a stop or plans again, even if a flue's
  hours change, it stops being due, its booking changes, or its sweep is shut out.
- An unvisited stop on today's routes shows its flue's hours as `hours_now`, if they differ from its
  own. Every other line has null there. A route's total still counts the stop's own.
- Planning again keeps each stop with its sweep, and counts its hours. A visited stop always stays.
  Any other is given up only if its sweep is named as off or is shut out, its flue is neither due
  nor treated as due, its flue is booked for a later day, or its flue's hours now differ from the
  stop's. With `start_over`, only the visited stops are kept. A stop whose visit is removed is
  unvisited again.
- A sweep who's invited again for the office, before they've joined, is treated as off.
- The due flues that have no kept stop are placed in the room that's left. They never push one out,
  however long they've waited and even if they're booked, and a kept stop doesn't count as having
  been given its area.
- A cap below any sweep's kept hours gets 409 `cap_too_low`, and changes nothing. The message
  mentions `start_over` only if every sweep's visited stops fit under that cap.
- A day's overflow list is the flues that, as the book now stands, are due or treated as due on that
  day and on none of its routes. So it has those that were added after planning, and for a future
  day it's a forecast. It's in the order of placing, so it begins with those that are booked for
  that day. An old day's routes show each flue's present details and due date.
- A sweep can read a route, and sign off its stops, on its day and for the seven days after, by the
  firm's calendar. Later they get the same 404 as if it had never been theirs. The office can read
  any day, and record a visit for any past day.
- A sign-off that was made in time, and is repeated within a day under its `Idempotency-Key`, gets
  its first reply even if the route has closed since. It changes nothing, and shows nothing new.

**Moves**
- Only today's stops can be moved. A flue can be given to a sweep if it's on a route, even when it's
  no longer due, or on the overflow list. It takes its present hours, and no mail is sent.
- The sweep has to be active and have a route today. That can be one who was named as off but kept a
  visited stop. A route that a move leaves empty stays listed.
- A stop that's been visited today can't be moved or taken off, since it counts toward its sweep's
  hours. The office can remove the visit first.
- A move never takes a route over the day's cap, and never pushes out another stop to make room.
- Giving a flue is answered by the first of these that applies:
  1. 400 naming `sweep_id`, if that isn't a sweep's.
  2. 404, if the flue is on neither a route nor the overflow list.
  3. 409 `shut_out` or `no_route`, for the sweep.
  4. 204 if the stop is theirs already. Nothing changes, even if the flue's hours have.
  5. 409 `visited_today`, `booked_for_later` or `over_cap`.
- To give out a flue that's booked for later, the office cancels the booking or changes it to today.
- A flue that's taken off is on the overflow list if it's due or treated as due. Its booking stands.
- Nothing marks a stop as moved. Planning again keeps it or gives it up like any other, and may
  place a flue that was taken off. Starting over pays no heed to earlier moves.

**Reminders**
- One is mailed as the due date begins, or at once for a flue that's added when it's already due. A
  flue with no email address gets none.
- Booking sends no mail, and moves no reminder. If the flue is booked when its reminder is sent, the
  mail says which day the sweep will call. It never gives the note.
- If a due date moves, another is mailed only if the new date is after the day on which the last was
  confirmed or given up. A changed email address gets the reminder afresh.
- While the relay is down, it's tried until it's sent or the flue is no longer due.
- A try is *unconfirmed* if the whole mail may have gone and no answer was saved: the relay hung up
  or took over ten minutes, or the server crashed or lost its database. After two for one due date
  and address, the reminder is given up and shown as refused. A resend allows two more. No other try
  counts, including one that the relay turns away once it has the whole mail.
- If the relay turns it away, the flue shows `was_reminder_refused` until one is sent or its email
  address changes. If the relay's code says that the address or the mail is bad, as a plain 550
  does, it isn't tried again for that due date and address. After any other code it's still tried,
  every five to ten minutes.
- A refusal leaves `reminded_on` as it was. One that an older build saved may have its own day
  there.
- After a resend, each flue that shows a refusal and is due is owed its reminder afresh. One that
  was given up goes at once, and one that's still being tried goes at its next try. The flue shows
  the refusal until then, so a second resend may list it again, but sends no second mail.
- A resend leaves out a flue whose due date has moved back to one that its customer was told of,
  even if it shows a later reminder's refusal. It can't tell that of a refusal that an older build
  saved.

**People**
- The owner outranks the office, and the office outranks sweeps. People can add, shut out and let
  back only those below them. So nobody can shut out an owner, even an owner who's added later.
- People are added by their email address. Nobody can change a person's name, address or role once
  they've joined.
- An invitation is the firm's, so it still works after its sender is shut out. It lasts a week, and
  adding the person again sends a new one. A reset code lasts an hour, and a session 30 days.
- A sweep can send 5,000 sign-offs in any 24 hours, counting retries, and then gets 429. Each copy
  of the server keeps its own count. The office has no limit.
- Someone who's shut out gets no reset code until they're let back.
