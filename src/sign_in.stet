// Signing in and out, and choosing a password by a mailed code.
import json { Json }
import server/account { Password }
import server/http { Anyone, NoLimit, Request, Response, SignedIn }
import server/members
import server/password_reset
import server/verbs { Verbs }
import ./database { accounts }
import ./people

// The library limits how often each of the public routes may be tried.
pub fn add_routes(edit router: http.Router<Text>) {
  router.with(members.slow, group => {
    group.write("POST /login", log_in)
    group.write("POST /password", set_password)
  })

  router.write("POST /password/code", request_code)
  router.write("POST /logout", log_out)
}

data Credentials is Json { email: Text, password: Password }

// The library adds the session's token to the reply.
fn log_in(_: Anyone<NoLimit>, request: Request, sent: Credentials) -> Response {
  members.log_in(request, members.Login(sent.email, sent.password), accounts, (tx, member) => {
    http.json(200, json.encode(people.person(edit tx, member)))
  })
}

fn log_out(caller: SignedIn<Text>, request: Request) -> Response {
  members.log_out(request, caller, accounts)
}

data Forgetter is Json { email: Text }

// The reply is the same for any address, so it doesn't tell who has an account.
fn request_code(_: Anyone<NoLimit>, request: Request, sent: Forgetter) -> Response {
  password_reset.request_code(request, sent.email, accounts)
  http.empty(202)
}

data NewPassword is Json { code: Text, password: Password }

fn set_password(_: Anyone<NoLimit>, request: Request, sent: NewPassword) -> Response {
  password_reset.finish(request, sent.code, sent.password, accounts, (_, _) => http.empty(204))
}
