# Reviews

The owner has settled all ten questions below. The program has since changed for the first review's
1 and 3, and the second's 1, 4 and 5. The others stay as they are.

## 2027-01-07, at 11cd64b: no bug found

### What I tried
All of it was on the built server and Postgres.
- **Dates and fields:** 56 due dates at month ends and leap days, against Python's calendar; the
  years 0, 1, 26 and 9999; hours at and past their limits; odd email addresses; NULs, line breaks,
  formulas and the longest text, through to the CSV and the mail; lists read one item to a page.
- **Moves:** to a full route; of a visited stop, and of one that's booked for later; with bad sweep
  ids; with a repeated or reused `Idempotency-Key`; and the next day, with a late sign-off.
- **People:** a stranger and a sweep on the office's calls; the office against its peers and the
  owner; shutting someone out before and after they join; an `OWNER_EMAIL` that's a sweep's.
- **Callers at once:** six callers on two servers sent about 22,000 plans, moves, sign-offs,
  bookings, removals and other calls, and one server was killed and restarted. None got a 5xx or an
  unexplained 409, and no sheet had a flue twice or a route over its cap.
- **Mail,** through a local relay: 100 refused addresses held up 50 good ones for 7 s at most. I also
  tried a refused sender, a sending limit, greylisting and a wrong login.
- **Size:** 60,000 flues, 32 sweeps and 358,000 old stops. The slowest call took 3.5 s, to start
  over with 56,000 stops of 0.01 hours.

### For the owner to decide
README.md or NOTES.md allows each of these, so none counts as a bug. I saw each, and each could hurt.
1. **A wrongly set up relay can cancel every reminder that's owed.** While it answered each
   recipient `550 relay not permitted`, 20 reminders were all given up. Each flue shows
   `was_reminder_refused`, but also a `reminded_on` of that day, though no mail went. To send them,
   the office has to find each flue, clear its address and put it back. A wrong relay login loses no
   reminder, but shows only in the log. Do you want a list of the refused ones, and one call that
   sends them again?
2. **A sweep who works from paper can be given more than the cap, and can't sign off their work.**
   With a cap of 2 hours, Ann has done flues 1 and 3, of an hour each, and hasn't entered them. The
   office takes 1 off and gives her 5, which makes 3 hours. She gets 404 for signing off 1. The
   office can enter it, but her route still shows 2 hours. Starting over then gave 3 to Bert, who
   would call there again. Is README.md's warning enough?
3. **A stop keeps its old hours when its flue's are corrected.** With a cap of 2, change a routed
   flue from 1 hour to 6. Its route still shows a total of 2, for 7 hours of work, and nothing warns
   the office. Giving the flue to the same sweep gets 204 and changes nothing. Planning again gives
   the stop up, unless it has been visited by then. Should the sheet mark such a stop?
4. **A stranger can hold up everyone's password resets, if callers share one address.** That's so
   behind a proxy, unless `STET_BEHIND_PROXY` is set. After 60 requests in an hour, a real sweep's
   request got 429. Check that setting before the season starts.

## 2027-01-07, at 887e507: no bug found

### What I tried
I looked where the review above didn't, again on the built server and Postgres.
- **Plans and moves:** 12,000 random actions over two days, against a model written in Python. After
  each, it gave the exact routes and overflow list, with the choice by area and every tie, which
  README.md says are only tested. All agreed.
- **A real midnight,** in Asia/Yangon, while plans and sheets were being asked for. None mixed the
  two days, and the 20 reminders that fell due went in the first second after it.
- **The database:** 120 cut connections, 87 of them at a commit, and a 90 s outage. No flue was lost
  or added twice, and each customer got one mail. I also tried a dump and restore, a database with
  its own date style and time zone, and upgrades from eb25d7a and 5c1170a with the old copy running.
- **Mail:** a local relay on port 465, which README.md says isn't tested; one without SMTPUTF8; one
  that takes 200 s to confirm; flues changed or removed during a slow send, with two servers; a
  restart during a backlog; and 3,000 reminders of which 300 always get 450.
- **Passwords:** one code used five times at once; old codes and sessions after a reset, a shut-out
  or a second invitation; and a forged `X-Forwarded-For`. In a small sample, a login or a reset took
  about as long for an unknown address as for a sweep's.
- **Size:** 30,000 flues with 300,000 visits and stale statistics, where plans and sheets took under
  2 s. A new interval took up to 11 s while sweeps were signing off, and all of them succeeded.

I didn't try the output of `stet release`, or a hosted relay.

### For the owner to decide
README.md or NOTES.md allows each of these, or doesn't rule it out. I saw each, and each could hurt.
The four above still stand.
1. **A missed booking is forgotten overnight, if its flue isn't due.** Two such flues were booked for
   7 January with the note "smoke in the room". One was routed but not visited, and the other was
   taken off its route. On the 8th neither was on a route, the overflow list or the diary, and the
   notes were gone. The second wasn't even on the 7th's sheet. Should a booking that ends without a
   visit stay on a list until the office clears it?
2. **A mistyped interval mails the customers at once.** With 100 flues that weren't due, I changed
   their fuel from 12 months to 1. Within 10 s all 100 customers had been told that their flue fell
   due months ago. The reply doesn't say how many flues became due. Should such reminders wait a
   while, so that the office can put a slip right?
3. **The office can't see who has joined.** `GET /people` shows an invited sweep as active, and they
   get stops. If their invitation has expired, as it may for a seasonal sweep who's added early,
   `POST /forgot-password` gets 202 and sends nothing, so the office has to add them again. If their
   address was mistyped, whoever gets the mail can join and read that route's customers and notes.
   Should the list show who hasn't joined yet?
4. **A visit's day is ignored if it's in the query.** A sweep reads yesterday's route by
   `/my-route?day=2027-01-07`. On the 8th, with the flue on their route again,
   `POST /flues/3/visits?day=2027-01-07` with the body `{}` got 200 and recorded the 8th, so the due
   date was a day late. A misspelled query is ignored too: `/routes.csv?date=…` gives today's sheet.
   An unknown name in a body gets 400. Should one in a query?
5. **A reminder can arrive many times, without a crash.** A relay that took the mail and hung up
   without confirming it was sent 10 copies in nine minutes, and the flue showed neither
   `reminded_on` nor a refusal. The copies have one Message-ID, so many mailboxes would hide them.
   Should there be a limit on tries that may have arrived?
6. **Two sweeps with one name look the same on the CSV.** Both routes were headed "Ann", with no id
   or email address, and a name can't be changed once its owner has joined. Should a name that's in
   use be refused?
