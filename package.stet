stet 55 sha384:26ddffcae810c9e652173bd82c143449b901fbec22662ef3d37be99e9c436ea6b13803723d2f2c6d0cbd96cded67af8a

// All that this program may access.
limits src/main.stet
  may listen on ($HOST or 127.0.0.1):($PORT or 8080)
  may connect to $DATABASE_URL

  // One file says who may change each table.
  only src/access may use server/tables
  nobody may use db.unchecked

  // A read takes a caller from src/queries, which refuses the parameters that it has no use for.
  nobody may use http.SignedIn.admit

  // Steps are added and removed in one place, and signed in one other.
  only src/planning may use src/access.step_sets_for, src/access.needs_for
  only src/planning may use src/access.step_sets_to_add, src/access.needs_to_add
  only src/planning may use src/access.step_sets_to_rework
  only src/signing may use src/access.step_sets_to_sign, src/access.jobs_to_sign
