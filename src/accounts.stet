// Signing up, logging in and leaving.
import error
import multipart
import settings
import server/account
import server/http { Anyone, NoLimit, Request, Response, SignedIn }
import server/members
import server/verbs { Verbs }
import ./inputs { NoQuery }
import ./state { database, State }

pub fn add_routes(edit router: http.Router<Text>) {
  router.write("POST /logout", log_out)

  // These hash a password, so they get a longer time limit.
  router.with(members.slow, group => {
    group.write("POST /join", join)
    group.write("POST /login", log_in)
    group.write("DELETE /me", leave)
  })

  members.on_removed(edit router, database, State.remove_member)
}

pub type SignUp = open | closed

// This uses Env, since `settings` takes an empty value for none, which would leave sign-up open.
pub fn read_sign_up_setting() -> SignUp {
  value = Env.get("SIGN_UP") else return :open
  SignUp.from_name(value) else fail settings.invalid("SIGN_UP", "has to be open or closed")
}

fn is_sign_up_open() -> Bool { settings.Given<SignUp>.get() is :open }

// server/members limits these two itself. Give any other route that lets anyone write a rate limit
// (`stet doc http.Limit`).
fn join(_: Anyone<NoLimit>, request: Request) -> Response {
  if not is_sign_up_open() {
    fail error.forbidden("Sign-up is closed.", code: "sign_up_closed")
  }

  members.sign_up_by_name(request, database)
}

fn log_in(_: Anyone<NoLimit>, request: Request) -> Response {
  members.log_in_by_name(request, database)
}

fn log_out(caller: SignedIn<Text>, request: Request) -> Response {
  members.log_out(request, caller, database)
}

fn leave(
  caller: SignedIn<Text>,
  request: Request,
  _: NoQuery,
  sent: http.Body,
  parts: http.Later<multipart.Form>,
) -> Response {
  password = account.password_if_sent(request)
  inputs.refuse_other_fields(request, sent, parts, known: "password")
  members.delete_account(request, caller, password, database, password_grace: 0s)
}
