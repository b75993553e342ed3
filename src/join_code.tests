import json
import server/scenarios {
  Reply, anonymous, as_user, checkpoint, count_files_containing, kill, run_command, start,
}
import ./scenes { log_in, open_shop, sign_up, with_server }

const code = "north-works-2027-press"

// `sent` is the JSON for `join_code`, or none to leave that out.
fn join(name: Str, sent: Text?) -> Reply {
  field = sent.map(value => ",\"join_code\":{value}") else ""
  anonymous().post("/join", "\{\"name\":\"{name}\",\"password\":\"{name} password\"{field}}")
}

fn login_status(name: Str) -> Int {
  anonymous().post("/login", "name={name}&password={name}+password", :form).status()
}

test "while a join code is set, signing up takes it, and older shops carry on" with scenarios {
  with_server(() => {
    acme = open_shop("acme")
    start(["JOIN_CODE={code}"])

    refused = join("bolt", none)
    expect (refused.status(), refused.text_at("error")) == (403, "bad_join_code")
    wrong = ["north-works-2027-pres", "", "{code}s", "{code} ", "{code}\u{0}", code.upper_ascii()]
    for sent in wrong.map(text => json.quote(text)) + ["null", "true", "7", "[\"{code}\"]"] {
      reply = join("bolt", sent)
      expect (reply.status(), reply.body) == (403, refused.body)
    }

    for body in ["", "[]", `{"name":`] {
      expect anonymous().post("/join", body).body == refused.body
    }

    expect login_status("bolt") == 401

    // A name that's taken, or isn't valid, gets the same reply.
    for reply in [join("acme", none), join("acme", `"wrong"`), join("", none)] {
      expect (reply.status(), reply.body) == (403, refused.body)
    }

    joined = join("bolt", json.quote(code))
    expect joined.status() == 200
    expect as_user("bolt").with_login(joined).get("/jobs").status() == 200
    expect join("acme", json.quote(code)).status() == 409

    expect log_in("acme").get("/jobs").status() == 200
    expect acme.get("/jobs").status() == 200
  })
}

test "a form takes the join code too" with scenarios {
  with_server(() => {
    start(["JOIN_CODE={code}"])
    form = "name=bolt&password=bolt+password"
    expect anonymous().post("/join", form, :form).status() == 403
    expect anonymous().post("/join", "{form}&join_code={code}", :form).status() == 200
  })
}

test "with no join code set, one that's sent is ignored" with scenarios {
  with_server(() => {
    expect join("bolt", each(`"anything"`, `""`, "null", "7")).status() == 200
  })
}

test "the join code is in no reply, log or file" with scenarios {
  with_server(() => {
    since = checkpoint()
    start(["JOIN_CODE={code}"])
    for sent in ["\"{code}!\"", "[\"{code}\"]", "\"{code}\"", "\"{code}\""] {
      expect not join("bolt", sent).contains(code)
    }

    start([])  // Stopping writes out the rest of the log.
    expect since.places_reached(code).is_empty()
    expect count_files_containing(code) == 0
  })
}

test "the server won't start with a join code of under 16 bytes" with scenarios {
  with_server(() => {
    kill()
    not_utf8 = system.decode_file_name(List.filled(15, u8(0xff)))
    ended = run_command("JOIN_CODE={each("", "fifteen-letters", not_utf8)}")
    expect ended.exit_code == 2
    expect ended.stderr.contains("JOIN_CODE: must have at least 16 bytes")
    expect not ended.stderr.contains("fifteen-letters")
  })
}

test "a join code of 16 bytes is enough" with scenarios {
  with_server(() => {
    shortest = each("sixteen-letters!", "éééééééé")
    start(["JOIN_CODE={shortest}"])
    expect join("bolt", none).status() == 403
    expect join("bolt", json.quote(shortest)).status() == 200
  })
}
