stet 55 sha384:26ddffcae810c9e652173bd82c143449b901fbec22662ef3d37be99e9c436ea6b13803723d2f2c6d0cbd96cded67af8a

// All that this program may access. If its code needs more, stet check says what to add.
limits src/main.stet
  may listen on ($HOST or 127.0.0.1):($PORT or 8080)
  may connect to $DATABASE_URL

  // One file says which rows a statement can reach. Plain SQL can reach any (stet doc POSTGRES).
  only src/access may use server/tables

  // A group's key can name any plan, so only the module that keeps the rules may make one.
  only src/store may use db.unchecked
  only src/store may use src/access.lock_plan
  only src/resets may use src/access.plans_for_job

  // This permission reaches any account, even the last admin's.
  only src/accounts may use members.allowed_by_app

  // Its claims say which changes of role take a password.
  only src/accounts may use members.set_role

  // Nobody checks who owns an address that's used as a name, so only staff's lookup goes by one.
  only src/accounts may use members_sql.any_by_name
