stet 55 sha384:26ddffcae810c9e652173bd82c143449b901fbec22662ef3d37be99e9c436ea6b13803723d2f2c6d0cbd96cded67af8a

// All that this program may access. If its code needs more, stet check says what to add.
limits src/main.stet
  may listen on ($HOST or 127.0.0.1):($PORT or 8080)
  may connect to $DATABASE_URL, $SMTP

  // One file says which rows a statement can reach. Plain SQL can reach any (stet doc POSTGRES).
  only src/access may use server/tables
  nobody may use db.unchecked

  // Only the reminders reach flues with no caller.
  only src/reminder_state may use src/access.flues_for_reminders
  only src/reminders may use src/reminder_state.stet except src/reminder_state.forget

  // A sweep changes the book only as a caller from src/access, which limits how often. Signing out
  // and reading their route leave no rows behind.
  only src/access may use http.MaybeStaff.admit
  only src/sign_in, src/day_sheet may use http.SignedIn.admit
