// The API keys that a shop gives its planning software.
import json { Json }
import server/account
import server/api_keys
import server/http { Request, Response, SignedIn }
import server/members
import server/verbs { Verbs }
import ./state { database }

// The routes under these options take a key as well as a session. Settings and keys are changed
// only from a session, so that faulty software can't widen its own tolerance or bounds.
pub const keys_allowed = http.Options { caller_kinds: ["_", "key"] }

pub fn add_routes(edit router: http.Router<Text>) {
  router.with(members.slow, group => group.write("POST /keys", create))
  router.read("GET /keys", list)
  router.write("DELETE /keys/:id", revoke)
}

// This asks for the password, since a key would outlast a stolen session.
fn create(caller: SignedIn<Text>, request: Request) -> Response {
  (password, label) = (account.password_if_sent(request), account.text_in(request, "label"))
  api_keys.create(request, caller, password, label, database, password_grace: 0s, (_, _, key) => {
    http.json_of(201, key)
  })
}

data Keys is Json { items: List<api_keys.Key> }

fn list(caller: SignedIn<Text>) -> Keys {
  Keys { items: api_keys.list(database.members(), :member(caller.id)) }
}

fn revoke(caller: SignedIn<Text>, request: Request, id: Str) -> Response {
  database.write(request, caller, (_, tx) => {
    api_keys.revoke(edit tx, :member(tx.caller_id), id)
    http.empty(204)
  })
}
