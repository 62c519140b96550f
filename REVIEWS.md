# Reviews

## 2027-01-07, at 11cd64b: no bug found

### What I tried
All of it was on the built server and Postgres.
- **Dates and fields:** 56 due dates at month ends and leap days, against Python's calendar; the
  years 0, 1, 26 and 9999; hours at and past their limits; odd email addresses; NULs, line breaks,
  formulas and the longest text, through to the CSV and the mail; lists read one item to a page.
- **Moves:** to a full route; of a visited stop, and of one that's booked for later; with bad sweep
  ids; with a repeated or reused `Idempotency-Key`; and the next day, with a late sign-off.
- **People:** a stranger and a sweep on the office's calls; the office against its peers and the
  owner; shutting someone out before and after they join; an `OWNER_EMAIL` that's a sweep's.
- **Callers at once:** six callers on two servers sent about 22,000 plans, moves, sign-offs,
  bookings, removals and other calls, and one server was killed and restarted. None got a 5xx or an
  unexplained 409, and no sheet had a flue twice or a route over its cap.
- **Mail,** through a local relay: 100 refused addresses held up 50 good ones for 7 s at most. I also
  tried a refused sender, a sending limit, greylisting and a wrong login.
- **Size:** 60,000 flues, 32 sweeps and 358,000 old stops. The slowest call took 3.5 s, to start
  over with 56,000 stops of 0.01 hours.

### For the owner to decide
README.md or NOTES.md allows each of these, so none counts as a bug. I saw each, and each could hurt.
1. **A wrongly set up relay can cancel every reminder that's owed.** While it answered each
   recipient `550 relay not permitted`, 20 reminders were all given up. Each flue shows
   `was_reminder_refused`, but also a `reminded_on` of that day, though no mail went. To send them,
   the office has to find each flue, clear its address and put it back. A wrong relay login loses no
   reminder, but shows only in the log. Do you want a list of the refused ones, and one call that
   sends them again?
2. **A sweep who works from paper can be given more than the cap, and can't sign off their work.**
   With a cap of 2 hours, Ann has done flues 1 and 3, of an hour each, and hasn't entered them. The
   office takes 1 off and gives her 5, which makes 3 hours. She gets 404 for signing off 1. The
   office can enter it, but her route still shows 2 hours. Starting over then gave 3 to Bert, who
   would call there again. Is README.md's warning enough?
3. **A stop keeps its old hours when its flue's are corrected.** With a cap of 2, change a routed
   flue from 1 hour to 6. Its route still shows a total of 2, for 7 hours of work, and nothing warns
   the office. Giving the flue to the same sweep gets 204 and changes nothing. Planning again gives
   the stop up, unless it has been visited by then. Should the sheet mark such a stop?
4. **A stranger can hold up everyone's password resets, if callers share one address.** That's so
   behind a proxy, unless `STET_BEHIND_PROXY` is set. After 60 requests in an hour, a real sweep's
   request got 429. Check that setting before the season starts.
