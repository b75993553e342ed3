// A shop's account: signing up, logging in and out, and changing its password.
import error
import settings
import unicode
import server/account
import server/http { Anyone, NoLimit, Request, Response, SignedIn }
import server/members
import server/verbs { Verbs }
import ./join_code { Admission }
import ./state { database }

pub fn add_routes(edit router: http.Router<Text>) {
  router.write("POST /logout", log_out)
  router.write("POST /logout_all", log_out_everywhere)

  // These hash a password, so they get a longer time limit.
  router.with(members.slow, group => {
    group.write("POST /join", join)
    group.write("POST /login", log_in)
    group.write("POST /password", change_password)
  })
}

// server/members limits the rate of sign-ups and logins itself.
fn join(_: Anyone<NoLimit>, request: Request) -> Response {
  claim before members.sign_up_by_name { last Admission.lets_in returned true }

  // This comes first, or the sign-up's 409 would tell a stranger which names are taken.
  if not settings.Given<Admission>.get().lets_in(text_if_any(request, "join_code")) {
    fail error.forbidden("Signing up takes this server's join code.", code: "bad_join_code")
  }

  members.sign_up_by_name(request, database)
}

fn log_in(_: Anyone<NoLimit>, request: Request) -> Response {
  members.log_in_by_name(request, database)
}

fn log_out(caller: SignedIn<Text>, request: Request) -> Response {
  members.log_out(request, caller, database)
}

// This takes no password, since a stolen session can use up all of the shop's tries at that.
fn log_out_everywhere(caller: SignedIn<Text>) {
  // A `write` would answer a repeated idempotency key with 204, and leave the newer sessions alive.
  database.change(caller, (_, tx) => {
    tx.allow_when_full()
    members.end_sessions(edit tx, caller.id, members.as_self(), database)
  })
}

// This ends all of the shop's sessions and keys, and adds a new session's token to the reply.
fn change_password(caller: SignedIn<Text>, request: Request) -> Response {
  (current, new) = (account.password_in(request), account.password_in(request, "new_password"))
  new_text = text_if_any(request, "new_password")
  members.new_password(request, caller, current, new, database, (_, member) => {
    // The library applies its other rules for a password here too, but this one only at sign-up.
    if new_text is some(text) and unicode.name_key(text) == unicode.name_key(member.name) {
      fail error.bad_request("The password can't be the shop's name.", code: "bad_password")
    }

    member.to_response()
  })
}

// Returns none if the body's field is missing, isn't text, or has a NUL, as no name or code can.
fn text_if_any(request: Request, field: Literal) -> Text? {
  account.text_if_sent(request, field) catch error.Error { status: 400 | 415, .. } { none }
}
