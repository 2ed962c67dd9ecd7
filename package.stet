stet 55 sha384:26ddffcae810c9e652173bd82c143449b901fbec22662ef3d37be99e9c436ea6b13803723d2f2c6d0cbd96cded67af8a

// All that this program may access. If its code needs more, stet check says what to add.
limits src/main.stet
  may listen on ($HOST or 127.0.0.1):($PORT or 8080)
  may connect to $DATABASE_URL

  // One file says which rows a statement can reach. Plain SQL can reach any (stet doc POSTGRES).
  only src/access may use server/tables
  only src/log_rules may use src/access.lock_log
  only src/tax_return may use src/access.closed_quarters
  only src/filing may use src/access.closed_quarters_to_edit
  only src/amendments may use src/access.amendments_to_edit, src/access.amended_returns_to_edit
  nobody may use db.unchecked

  // One file adds the routes that save, so none can ignore a query name.
  only src/writes may use http.Router.writes

  // A route's `writes.Lock` says who takes the lock on writes.
  only src/writes may use src/books.lock_for_writing
  only src/filing, src/amendments may use src/books.lock_for_closing
