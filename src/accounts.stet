// A shop's account: signing up, and logging in and out.
import error
import settings
import server/account
import server/http { Anyone, NoLimit, Request, Response, SignedIn }
import server/members
import server/verbs { Verbs }
import ./join_code { Admission }
import ./state { database }

pub fn add_routes(edit router: http.Router<Text>) {
  router.write("POST /logout", log_out)

  // These hash a password, so they get a longer time limit.
  router.with(members.slow, group => {
    group.write("POST /join", join)
    group.write("POST /login", log_in)
  })
}

// server/members limits the rate of sign-ups and logins itself.
fn join(_: Anyone<NoLimit>, request: Request) -> Response {
  claim before members.sign_up_by_name { last Admission.lets_in returned true }

  // This comes first, or the sign-up's 409 would tell a stranger which names are taken. A code that
  // can't be read as text is as good as none.
  sent = account.text_if_sent(request, "join_code") catch error.Error { status: 400, .. } { none }
  if not settings.Given<Admission>.get().lets_in(sent) {
    fail error.forbidden("Signing up takes this server's join code.", code: "bad_join_code")
  }

  members.sign_up_by_name(request, database)
}

fn log_in(_: Anyone<NoLimit>, request: Request) -> Response {
  members.log_in_by_name(request, database)
}

fn log_out(caller: SignedIn<Text>, request: Request) -> Response {
  members.log_out(request, caller, database)
}
