// Signing in.
import json { Json }
import server/account { Password }
import server/http { Anyone, NoLimit, Request, Response }
import server/members
import server/verbs { Verbs }
import ./database { accounts }
import ./people

// The library limits how often each of the public routes may be tried.
pub fn add_routes(edit router: http.Router<Text>) {
  router.with(members.slow, group => { group.write("POST /login", log_in) })
}

data Credentials is Json { email: Text, password: Password }

// The library adds the session's token to the reply.
fn log_in(_: Anyone<NoLimit>, request: Request, sent: Credentials) -> Response {
  members.log_in(request, members.Login(sent.email, sent.password), accounts, (_, member) => {
    http.json(200, json.encode(people.person(member)))
  })
}
