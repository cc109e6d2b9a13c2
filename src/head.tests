import server/scenarios { checkpoint, start }
import ./main { with_server }
import ./people { field_of_each, invite_as, joined, path_of }
import ./sign_in { signed_in, try_login }

with scenarios

fn start_with(email: Str, password: Str) {
  start(["SUPERVISOR_EMAIL={email}", "SUPERVISOR_PASSWORD={password}"])
}

test "a new address in the settings replaces the head, who can then be disabled for good" {
  with_server(() => {
    sue = signed_in("sue")
    start_with("tom@example.com", "tom's password")
    tom = signed_in("tom")
    expect tom.patch(path_of("tom"), `{"is_disabled":true}`).status() == 403
    expect invite_as(sue, "ann", :surveyor).status() == 201
    expect invite_as(sue, "sid", :supervisor).status() == 403
    expect sue.patch(path_of("tom"), `{"is_disabled":true}`).status() == 403
    expect field_of_each(tom, "is_head") == "false true false"
    expect tom.patch(path_of("sue"), `{"is_disabled":true}`).status() == 204
    expect sue.get("/people").status() == 401

    (before, since) = (tom.get("/people").body, checkpoint())
    start_with("sue@example.com", "sue's password")
    expect tom.get("/people").body == before
    expect since.was_logged("SUPERVISOR_EMAIL names someone who's disabled")
  })
}

test "someone active whom the settings name becomes the head, and keeps their password" {
  with_server(() => {
    cal = joined("cal", :surveyor)
    for _ in 0..2 {
      start_with("CAL@EXAMPLE.COM", "not his password")
      expect try_login("cal", "not his password").status() == 401
      expect try_login("cal", "cal's password").json_at("is_head") == "true"
      expect field_of_each(cal, "is_head") == "false true"
      expect field_of_each(cal, "role") == `"supervisor" "supervisor"`
      expect field_of_each(cal, "invited_by") == `null "sue@example.com"`
    }
  })
}
