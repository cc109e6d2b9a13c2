import tasks
import server/scenarios { as_user, checkpoint, consistently, day, move_clock, wait }
import ./helpers {
  ask_for_code, choose_password, invite_as, joined, mailed_code, signed_in, try_login,
}
import ./main { with_server }

with scenarios

test "the supervisor from the settings signs in, with the right password alone" {
  with_server(() => {
    expect try_login("sue", "a wrong password").status() == 401
    expect try_login("eve", "sue's password").status() == 401
    reply = try_login("sue", "sue's password")
    expect reply.text_at("role") == "supervisor" and reply.text_at("token") != ""
  })
}

test "signing out ends the session" {
  with_server(() => {
    sue = signed_in("sue")
    expect sue.post("/logout", "").status() == 204
    expect invite_as(sue, "ann", :surveyor).status() == 401
  })
}

test "a session lasts 30 days, whether or not it's used" {
  with_server(() => {
    (busy, idle) = (signed_in("sue"), signed_in("sue"))
    move_clock(day * 15)
    expect busy.get("/manholes").status() == 200
    move_clock(day * 15 - 1m)
    for client in [busy, idle] { expect client.get("/manholes").status() == 200 }
    move_clock(2m)
    for client in [busy, idle] { expect client.get("/manholes").status() == 401 }
    expect signed_in("sue").get("/manholes").status() == 200
  })
}

// Asks for a code, and returns the one that's mailed.
fn new_code(name: Str) -> Text {
  since = checkpoint()
  expect ask_for_code(name).status() == 202
  mailed_code(name, since)
}

test "a new code replaces a forgotten password, works once, and ends the old sessions" {
  with_server(() => {
    ann = joined("ann", :surveyor)
    since = checkpoint()
    expect ask_for_code("ann").status() == 202
    code = mailed_code("ann", since)
    expect choose_password("not {code}", "another password").status() == 403
    expect choose_password(code, "another password").status() == 204
    expect choose_password(code, "a third password").status() == 403

    expect try_login("ann", "ann's password").status() == 401
    expect try_login("ann", "another password").status() == 200
    expect ann.post("/logout", "").status() == 401
  })
}

test "a code for a forgotten password lasts an hour" {
  with_server(() => {
    since = checkpoint()
    _ = ask_for_code("sue")
    code = mailed_code("sue", since)
    wait(61m)
    expect choose_password(code, "another password").status() == 403
  })
}

test "a code for a forgotten password still works just before its hour is up" {
  with_server(() => {
    code = new_code("sue")
    move_clock(59m)
    expect choose_password(code, "another password").status() == 204
  })
}

test "while a code is unused, another is only sent after ten minutes" {
  with_server(() => {
    first = new_code("sue")
    move_clock(9m)
    since = checkpoint()
    expect ask_for_code("sue").status() == 202
    expect consistently(20s, () => since.outgoing_calls("MAIL").is_empty())

    move_clock(1m)
    second = new_code("sue")
    expect choose_password(first, "another password").status() == 403
    expect choose_password(second, "another password").status() == 204
  })
}

test "a short or well-known password is refused, and doesn't use up the code" {
  with_server(() => {
    code = new_code("sue")
    for weak in ["k7#pq2z", "password"] { expect choose_password(code, weak).status() == 400 }
    expect choose_password(code, "k7#pq2zv").status() == 204
  })
}

test "of two who use one code at once, just one sets the password" {
  with_server(() => {
    (code, passwords) = (new_code("sue"), ["first password", "second password"])
    statuses = simulate(
      only: [],
      () => tasks.map_index(2, i => choose_password(code, passwords[i]).status()),
    )
    expect statuses.sorted() == [204, 403]
    for i, password in passwords {
      expect try_login("sue", password).status() == if statuses[i] == 204 { 200 } else { 401 }
    }
  })
}

test "a code goes only to its owner's mailbox, and a password or a token goes nowhere" {
  with_server(() => {
    since = checkpoint()
    code = new_code("sue")
    expect choose_password(code, "another password").status() == 204
    expect choose_password(code, "another password").status() == 403
    token = try_login("sue", "another password").text_at("token")
    expect as_user("sue").with_header("authorization", "Bearer {token}").get("/loops").status()
      == 200
    wait(10s)
    secrets = [("a code", code[..]), ("a password", "another password"), ("a token", token[..])]
    since.check_places_reached(secrets, """
      a code: mail to sue@example.com
      a password: nowhere
      a token: nowhere
      """)
  })
}

test "a stranger who asks for a code gets the same reply, and no mail" {
  with_server(() => {
    since = checkpoint()
    expect ask_for_code("eve").status() == 202 and ask_for_code("sue").status() == 202
    _ = mailed_code("sue", since)
    expect consistently(20s, () => since.outgoing_calls("MAIL").size == 1)
  })
}
