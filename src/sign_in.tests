import server/scenarios {
  Checkpoint, Reply, TestClient, anonymous, as_user, becomes_true, checkpoint, consistently,
  last_as_reply, wait,
}
import ./main { with_server }
import ./people { invite_as, joined }

with scenarios

pub fn try_login(name: Str, password: Str) -> Reply {
  body = json.object().put("email", "{name}@example.com").put("password", password).finish()
  anonymous().post("/login", body)
}

pub fn signed_in(name: Str) -> TestClient {
  as_user(name).with_login(try_login(name, "{name}'s password"))
}

pub fn mailed_code(name: Str, since: Checkpoint) -> Text {
  to_them: Text = "MAIL {name}@example.com"
  expect becomes_true(20s, () => not since.outgoing_calls(to_them).is_empty())
  mail = last_as_reply(since.outgoing_calls(to_them)).body
  (mail.cut_text("Code: ").1 else panic("the mail has no code")).lines()[0]
}

pub fn choose_password(code: Str, password: Str) -> Reply {
  anonymous().post("/password", json.object().put("code", code).put("password", password).finish())
}

fn ask_for_code(name: Str) -> Reply {
  anonymous().post("/password/code", json.object().put("email", "{name}@example.com").finish())
}

test "the supervisor from the settings signs in, with the right password alone" {
  with_server(() => {
    expect try_login("sue", "a wrong password").status() == 401
    expect try_login("eve", "sue's password").status() == 401
    reply = try_login("sue", "sue's password")
    expect reply.text_at("role") == "supervisor" and reply.text_at("token") != ""
  })
}

test "signing out ends the session" {
  with_server(() => {
    sue = signed_in("sue")
    expect sue.post("/logout", "").status() == 204
    expect invite_as(sue, "ann", :surveyor).status() == 401
  })
}

test "a new code replaces a forgotten password, works once, and ends the old sessions" {
  with_server(() => {
    ann = joined("ann", :surveyor)
    since = checkpoint()
    expect ask_for_code("ann").status() == 202
    code = mailed_code("ann", since)
    expect choose_password("not {code}", "another password").status() == 403
    expect choose_password(code, "another password").status() == 204
    expect choose_password(code, "a third password").status() == 403

    expect try_login("ann", "ann's password").status() == 401
    expect try_login("ann", "another password").status() == 200
    expect ann.post("/logout", "").status() == 401
  })
}

test "a code for a forgotten password lasts an hour" {
  with_server(() => {
    since = checkpoint()
    _ = ask_for_code("sue")
    code = mailed_code("sue", since)
    wait(61m)
    expect choose_password(code, "another password").status() == 403
  })
}

test "a stranger who asks for a code gets the same reply, and no mail" {
  with_server(() => {
    since = checkpoint()
    expect ask_for_code("eve").status() == 202 and ask_for_code("sue").status() == 202
    _ = mailed_code("sue", since)
    expect consistently(20s, () => since.outgoing_calls("MAIL").size == 1)
  })
}
