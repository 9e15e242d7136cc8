stet 55 sha384:26ddffcae810c9e652173bd82c143449b901fbec22662ef3d37be99e9c436ea6b13803723d2f2c6d0cbd96cded67af8a

// All that this program may access.
limits src/main.stet
  may listen on ($HOST or 127.0.0.1):($PORT or 8080)
  may connect to $DATABASE_URL
  may read /etc/localtime, /usr/share/zoneinfo

  // One file says which rows a statement can reach.
  only src/access may use server/tables
  only src/plans may use src/access.all_absences, src/access.all_stand_ins
  only src/dispatch, src/decisions may use src/access.open_requests
  nobody may use db.unchecked

  // One handler makes tokens, and it takes an access.Admin. main is here for http.serve's own use.
  only src/main, src/employees may use auth.new_token
