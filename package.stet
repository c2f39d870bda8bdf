stet 55 sha384:26ddffcae810c9e652173bd82c143449b901fbec22662ef3d37be99e9c436ea6b13803723d2f2c6d0cbd96cded67af8a

// All that this program may access. If its code needs more, stet check says what to add.
limits src/main.stet
  may listen on ($HOST or 127.0.0.1):($PORT or 8080)
  may connect to $DATABASE_URL

  // One file says which rows a statement can reach. Plain SQL can reach any (stet doc POSTGRES).
  only src/access may use server/tables
  only src/renewals may use src/access.subscriptions_for_job
  only src/coupons may use src/access.coupons
  only src/ledger may use src/access.books_of, src/access.subscription_of, src/access.changes_of
  only src/ledger may use src/access.invoices_of, src/access.lines_of
  nobody may use db.unchecked
