// The requests that several files' tests make, and ways to read the replies. main.tests starts the
// server for them. Sue is the head, and Ann is ann@example.com, with "ann's password".
import json
import server/scenarios {
  Checkpoint, Reply, TestClient, anonymous, as_user, becomes_true, checkpoint, last_as_reply,
}
import ./access { Role }

// ## People

pub fn try_login(name: Str, password: Str) -> Reply {
  body = json.object().put("email", "{name}@example.com").put("password", password).finish()
  anonymous().post("/login", body)
}

pub fn signed_in(name: Str) -> TestClient {
  as_user(name).with_login(try_login(name, "{name}'s password"))
}

pub fn mailed_code(name: Str, since: Checkpoint) -> Text {
  to_them: Text = "MAIL {name}@example.com"
  expect becomes_true(20s, () => not since.outgoing_calls(to_them).is_empty())
  mail = last_as_reply(since.outgoing_calls(to_them)).body
  (mail.cut_text("Code: ").1 else panic("the mail has no code")).lines()[0]
}

pub fn choose_password(code: Str, password: Str) -> Reply {
  anonymous().post("/password", json.object().put("code", code).put("password", password).finish())
}

pub fn ask_for_code(name: Str) -> Reply {
  anonymous().post("/password/code", json.object().put("email", "{name}@example.com").finish())
}

pub fn invite_as(client: TestClient, name: Str, role: Role) -> Reply {
  body = json.object().put("email", "{name}@example.com").put("role", role.name)
  client.post("/people", body.finish())
}

// `path` is where their access is changed, and `code` is what they were mailed.
pub data Invitee { path: Text, code: Text }

pub fn invitee_of(supervisor: TestClient, name: Str, role: Role) -> Invitee {
  since = checkpoint()
  reply = invite_as(supervisor, name, role)
  expect reply.status() == 201
  Invitee { path: "/people/{reply.text_at("id")}", code: mailed_code(name, since) }
}

// Invites someone, who chooses a password and signs in.
pub fn joined(name: Str, role: Role) -> TestClient {
  code = invitee_of(signed_in("sue"), name, role).code
  expect choose_password(code, "{name}'s password").status() == 204
  signed_in(name)
}

pub fn id_of(name: Str) -> Text { try_login(name, "{name}'s password").text_at("id") }
pub fn path_of(name: Str) -> Text { "/people/{id_of(name)}" }
