stet 55 sha384:26ddffcae810c9e652173bd82c143449b901fbec22662ef3d37be99e9c436ea6b13803723d2f2c6d0cbd96cded67af8a

// All that this program may access.
limits src/main.stet
  may listen on ($HOST or 127.0.0.1):($PORT or 8080)
  may connect to $DATABASE_URL, $SMTP

  // One file says which rows a statement can reach. Plain SQL could reach password hashes too.
  only src/access may use server/tables
  nobody may use db.unchecked

  // A refusal may name a pipe by its code, or the field or parameter that's wrong, and repeats no
  // other text that someone typed.
  only src/manholes may use error.any_text

  // Only a start may go round the ranks, to settle who the head is.
  only src/head may use members.allowed_by_app, members_sql.any_by_name
  only src/head may use members.add_admin_from_env, members.add_admin_from_env_with
  only src/main may use src/head.stet
