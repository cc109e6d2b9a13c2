import server/scenarios { Reply, TestClient, anonymous, checkpoint, kill, set_peer, start, wait }
import ./main { with_server }
import ./sign_in { choose_password, mailed_code, signed_in, try_login }

with scenarios

pub fn invite_as(client: TestClient, name: Str, role: Role) -> Reply {
  client.post("/people", json.encode(Invitation { email: "{name}@example.com", role }))
}

// Invites someone, who chooses a password and signs in.
pub fn joined(name: Str, role: Role) -> TestClient {
  since = checkpoint()
  expect invite_as(signed_in("sue"), name, role).status() == 201
  expect choose_password(mailed_code(name, since), "{name}'s password").status() == 204
  signed_in(name)
}

test "someone who's invited gets in by the mailed code, with the role that they were given" {
  with_server(() => {
    (sue, since) = (signed_in("sue"), checkpoint())
    invited = invite_as(sue, "ed", :engineer)
    code = mailed_code("ed", since)
    expect invited.text_at("status") == "invited" and not invited.contains(code)
    expect try_login("ed", "ed's password").status() == 401

    expect choose_password(code, "ed's password").status() == 204
    expect try_login("ed", "ed's password").text_at("role") == "engineer"
    expect invite_as(sue, "ed", :supervisor).status() == 409
  })
}

test "only a supervisor invites, and only an address" {
  with_server(() => {
    expect invite_as(anonymous(), "eve", :surveyor).status() == 401
    expect invite_as(joined("ann", :surveyor), "eve", :surveyor).status() == 403
    expect invite_as(joined("ed", :engineer), "eve", :surveyor).status() == 403
    sam = joined("sam", :supervisor)
    expect invite_as(sam, "eve", :surveyor).status() == 201
    expect sam.post("/people", `{"email":"eve","role":"surveyor"}`).status() == 400
  })
}

test "an invitation is mailed after the relay's outage and a restart" {
  with_server(() => {
    set_peer("smtp", :down)
    expect invite_as(signed_in("sue"), "ann", :surveyor).status() == 201
    wait(3s)
    kill()
    set_peer("smtp", :ok)
    since = checkpoint()
    start([])
    expect choose_password(mailed_code("ann", since), "ann's password").status() == 204
  })
}

fn path_of(name: Str) -> Text {
  "/people/{try_login(name, "{name}'s password").text_at("id")}"
}

test "someone who's disabled is signed out and kept out, until they're enabled" {
  with_server(() => {
    (sue, ann) = (signed_in("sue"), joined("ann", :surveyor))
    path = path_of("ann")
    expect sue.patch(path, `{"is_disabled":true}`).status() == 204
    expect ann.post("/logout", "").status() == 401
    expect try_login("ann", "ann's password").status() == 403
    expect sue.get("/people").text_at("items.1.status") == "disabled"

    expect sue.patch(path, `{"is_disabled":false,"role":"engineer"}`).status() == 204
    expect try_login("ann", "ann's password").text_at("role") == "engineer"
    expect sue.patch("/people/nobody", `{"is_disabled":true}`).status() == 404
  })
}

test "the first supervisor can demote the others, and nobody can shut her out" {
  with_server(() => {
    (sue, sam) = (signed_in("sue"), joined("sam", :supervisor))
    expect sam.patch(path_of("sue"), `{"is_disabled":true}`).status() == 403
    expect sue.patch(path_of("sue"), `{"role":"surveyor"}`).status() == 403
    expect sue.patch(path_of("sam"), `{"role":"surveyor"}`).status() == 204
    expect sam.get("/people").status() == 403
    expect sam.patch(path_of("sam"), `{"role":"supervisor"}`).status() == 403
  })
}
