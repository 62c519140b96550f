# Notes

## Open questions about the spec
- **Is the cap the same for every sweep?** Taken as yes: the office gives one cap when it plans the day.
- **Does travel count as working hours?** The spec has no distances. Each flue has the hours that a
  visit takes, and the office is meant to include travel in them.
- **When is a flue due that has never been visited?** Taken as the day that it's added to the book.
- **Does a new interval apply to flues that were already visited?** Taken as yes, since a due date
  is "exactly the interval's months after the last visit".
- **"Adds sweeps by address"** is taken to mean their email address.

## Rules that must always hold
1. A flue is due exactly its fuel's interval after its last visit: on the same day of the month, or
   on the month's last day if that month is shorter.
2. A flue is never due before the visit that its due date follows.
3. No sweep's route takes more hours than the cap.
4. Every flue that is due is on exactly one route or on the overflow list.
5. A customer is reminded when their flue falls due, and not before.
6. Only the office keeps the book. A sweep sees and signs off only the flues on their own route.
