import server/scenarios { Reply, anonymous }
import ./main { with_server }

with scenarios

pub fn try_login(name: Str, password: Str) -> Reply {
  body = json.object().put("email", "{name}@example.com").put("password", password).finish()
  anonymous().post("/login", body)
}

test "the supervisor from the settings signs in, with the right password alone" {
  with_server(() => {
    expect try_login("sue", "a wrong password").status() == 401
    expect try_login("eve", "sue's password").status() == 401
    reply = try_login("sue", "sue's password")
    expect reply.text_at("role") == "supervisor" and reply.text_at("token") != ""
  })
}
