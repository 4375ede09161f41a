stet 55 sha384:26ddffcae810c9e652173bd82c143449b901fbec22662ef3d37be99e9c436ea6b13803723d2f2c6d0cbd96cded67af8a

// All that this program may access. If its code needs more, stet check says what to add.
limits src/main.stet
  may listen on ($HOST or 127.0.0.1):($PORT or 8080)
  may connect to $DATABASE_URL

  // One file says which rows a statement can reach. Plain SQL can reach any (stet doc POSTGRES).
  only src/access may use server/tables
  nobody may use db.unchecked
  only src/access may use tables.any_owner_references
  nobody may use other opt-outs

  // Tickets and corrections are only written from a Pour, and the rules reach nothing outside themselves.
  only src/pours may use src/access.User.tickets
  only src/pours may use src/access.User.corrections
  only src/pours may use src/rules/pour.Pour.new
  only src/main, src/access, src/pours, src/routes/ may use ports
