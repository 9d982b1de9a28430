stet 55 sha384:26ddffcae810c9e652173bd82c143449b901fbec22662ef3d37be99e9c436ea6b13803723d2f2c6d0cbd96cded67af8a

// All that this program may access.
limits src/main.stet
  may listen on ($HOST or 127.0.0.1):($PORT or 8080)
  may connect to $DATABASE_URL

  // The library's callers don't check that a token is still good when the transaction begins.
  only src/access may use http.SignedIn.admit, http.Staff.admit, http.MaybeStaff.admit
  only src/access may use http.IfSignedIn.admit, verbs.HasRole.admit

  // The library's routes that read ignore a query parameter that they don't have.
  only src/queries may use verbs.Verbs.query
  nobody may use verbs.Verbs.read

  // One file says which rows a statement can reach. Plain SQL can reach any.
  only src/access may use server/tables
  only src/people/choosing, src/people/loading may use src/access.all_alumni
  only src/people/granting, src/people/loading, src/people/reviewing may use src/access.all_reservations
  only src/people/loading may use src/access.all_contacts
  only src/reservations may use src/access.User.alumni_with_addresses
  nobody may use db.unchecked
