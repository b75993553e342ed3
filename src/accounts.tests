import json
import tasks
import server/scenarios {
  Reply, TestClient, anonymous, as_user, becomes_true, kill, power_loss, start, stored_rows, wait,
}
import ./scenes {
  bracket, create_key, hold_backlog, measure, new_sheet, open_shop, release_backlog, sheet_of,
  sign_up, submit_job, with_key, with_server,
}

const old_password = "acme password"
const new_password = "another long password"

fn change(shop: TestClient, from: Str, to: Str) -> Reply {
  shop.post("/password", json.object().put("password", from).put("new_password", to).finish())
}

fn credentials(name: Str, password: Str) -> Text {
  json.object().put("name", name).put("password", password).finish()
}

fn try_login(password: Str) -> Reply { anonymous().post("/login", credentials("acme", password)) }

fn session_from(reply: Reply) -> TestClient { as_user("acme").with_login(reply) }

fn statuses(clients: [TestClient]) -> List<Int> { clients.map(it => it.get("/jobs").status()) }

test "a change of password that's refused changes nothing" with scenarios {
  with_server(() => {
    (planner, owner, spare) = (open_shop("acme"), scenes.log_in("acme"), scenes.log_in("acme"))
    expect change(planner, old_password, new_password).status() == 401
    expect change(anonymous(), old_password, new_password).status() == 401
    expect change(owner, "a wrong password", new_password).status() == 403
    expect change(owner, "", new_password).status() == 403
    expect change(owner, old_password, "short").status() == 400
    expect owner.post("/password", `{"password":"acme password"}`).status() == 400
    expect owner.post("/password", `{"new_password":"another long password"}`).status() == 400

    expect statuses([planner, owner, spare]) == [200, 200, 200]
    expect [old_password, new_password].map(it => try_login(it).status()) == [200, 401]
  })
}

test "a new password is refused just when signing up would refuse it" with scenarios {
  (name, password, status) = each(
    ("Straßenbau", "1234567", 400),
    ("Straßenbau", "iloveyou", 400),
    ("Straßenbau", "x".repeat(4_097), 400),
    ("Straßenbau", "Straßenbau", 400),
    ("Straßenbau", "STRASSENBAU", 400),
    ("Straßenbau", " straßenbau\t", 400),
    ("Straßenbau", "\u{2003}straßenbau", 400),
    ("Métallerie", "me\u{301}tallerie", 400),
    ("Me\u{301}tallerie", "MÉTALLERIE", 400),
    ("Métallerie", "Metallerie", 200),
    ("Straßenbau", "Straßenbau!", 200),
    ("Straßenbau", "Straßenbau\u{0}", 200),
    ("Straßenbau", "qz7 wk2p", 200),
    ("Straßenbau", "x".repeat(4_096), 200),
  )

  with_server(() => {
    expect anonymous().post("/join", credentials(name, password)).status() == status
  })

  with_server(() => {
    owner = session_from(anonymous().post("/join", credentials(name, old_password)))
    expect change(owner, old_password, password).status() == status
    is_changed = status == 200
    expect statuses([owner]) == [if is_changed { 401 } else { 200 }]
    login = anonymous()
      .post("/login", credentials(name, if is_changed { password } else { old_password }))
    expect login.status() == 200
  })
}

test "a new password ends every earlier way in, even after a restart" with scenarios {
  with_server(() => {
    (planner, owner, spare) = (open_shop("acme"), scenes.log_in("acme"), scenes.log_in("acme"))
    other_shop = [sign_up("bolt"), open_shop("cole")]
    job = submit_job(planner, [bracket("90")])
    changed = change(owner, old_password, new_password)
    expect changed.status() == 200

    for _ in 0..2 {
      expect statuses([planner, owner, spare]) == [401, 401, 401]
      expect try_login(old_password).status() == 401
      expect sheet_of(session_from(changed), job).json_at("parts.0.bends.0.depth_mm") == "6.92"
      expect statuses([session_from(try_login(new_password))] + other_shop) == [200, 200, 200]
      power_loss()
      start([])
    }
  })
}

test "going back to an old password, or keeping it, revives no session or key" with scenarios {
  with_server(() => {
    (planner, first) = (open_shop("acme"), scenes.log_in("acme"))
    between = each(new_password, old_password)
    second = session_from(change(first, old_password, between))
    third = session_from(change(second, between, old_password))
    expect statuses([planner, first, second, third]) == [401, 401, 401, 200]
  })
}

test "repeating an earlier request with its idempotency key doesn't get back in" with scenarios {
  with_server(() => {
    body = credentials("acme", old_password)
    join = anonymous().with_header("idempotency-key", "a").new_request("POST", "/join", body)
    login = anonymous().with_header("idempotency-key", "b").new_request("POST", "/login", body)
    _ = join.send()
    owner = session_from(login.send()).with_header("idempotency-key", "c")
    expect change(owner, old_password, new_password).status() == 200

    expect (join.send().status(), login.send().status()) == (409, 401)
    expect change(owner, old_password, new_password).status() == 401
  })
}

test "a shop keeps its data and its queued jobs when it changes its password" with scenarios {
  with_server(() => {
    (planner, owner) = (open_shop("acme"), scenes.log_in("acme"))
    _ = owner.put("/shop", `{"tolerance_deg":0.25}`)
    first = new_sheet(planner, [bracket("100")]).text_at("id")
    _ = measure(planner, first, "100.8")
    paths = ["/shop", "/materials", "/materials/S235/springback", "/jobs/{first}"]
    before = paths.map(path => owner.get(path).body)

    jobs = hold_backlog(planner, 20, [bracket("100")])
    renewed = session_from(change(owner, old_password, new_password))
    expect renewed.get("/jobs").contains("queued")
    release_backlog()

    for job in jobs {
      expect sheet_of(renewed, job).json_at("parts.0.bends.0.depth_mm") == "6.02"
    }

    expect paths.map(path => renewed.get(path).body) == before
    expect renewed.get("/keys").int_at("items.size") == 0
    key = renewed.post("/keys", `{"label":"planner","password":"another long password"}`)
    expect statuses([with_key("acme", key)]) == [200]
  })
}

test "a login or a key that races a change of password doesn't outlast it" with scenarios {
  with_server(() => {
    (owner, thief) = (sign_up("acme"), scenes.log_in("acme"))
    (changed, login, key) = simulate(
      only: [],
      () => tasks.all(
        () => change(owner, old_password, new_password),
        () => try_login(old_password),
        () => create_key(thief),
      ),
    )

    expect statuses([session_from(changed), thief]) == [200, 401]
    if login.status() == 200 { expect statuses([session_from(login)]) == [401] }
    if key.status() == 201 { expect statuses([with_key("acme", key)]) == [401] }
  })
}

test "of two changes of password at once, one wins" with scenarios {
  with_server(() => {
    (sessions, passwords) =
      ([sign_up("acme"), scenes.log_in("acme")], [new_password, "a third password"])
    replies = simulate(
      only: [],
      () => tasks.map_index(2, i => change(sessions[i], old_password, passwords[i])),
    )
    won = replies.map(reply => reply.status() == 200)
    expect won.count(it => it) == 1
    for i in 0..2 { expect (try_login(passwords[i]).status() == 200) == won[i] }
  })
}

test "whatever fails, a password changes together with its sessions and keys" with scenarios {
  with_server(() => {
    (planner, owner) = (open_shop("acme"), scenes.log_in("acme"))
    reply = simulate(() => change(owner, old_password, new_password))

    is_changed = try_login(new_password).status() == 200
    if reply.end is :status(200) { expect is_changed }
    earlier = statuses([planner, owner]) + [try_login(old_password).status()]
    expect earlier == List.filled(3, if is_changed { 401 } else { 200 })
  })
}

fn log_out_all(shop: TestClient) -> Reply { shop.post("/logout_all", "") }

// Sends a wrong password ten times a second, without waiting for the replies.
fn guess_for(time: Duration, thief: TestClient) {
  tasks.each_index(time.ms() / 100, max_tasks: 1_000, i => {
    _ = tasks.sleep(100ms * i)
    _ = thief.post("/keys", `{"label":"thief","password":"a wrong password"}`)
  })
}

test "a stolen session that keeps guessing can be ended, and the password then changed"
    with scenarios {
  set_time_limit(120s)
  with_server(() => {
    (planner, owner, thief) = (open_shop("acme"), scenes.log_in("acme"), scenes.log_in("acme"))
    other_shop = [sign_up("bolt"), open_shop("cole")]
    sheet = new_sheet(planner, [bracket("90")])
    _ = tasks.all(
      () => guess_for(80s, thief),
      () => {
        _ = tasks.sleep(10s)
        expect log_out_all(planner).status() == 401
        expect log_out_all(owner).status() == 204
        logged_out = Clock.monotonic()
        expect statuses([planner, owner, thief]) == [401, 401, 401]

        renewed = scenes.log_in("acme")
        expect renewed.get("/jobs/{sheet.text_at("id")}").body == sheet.body
        expect becomes_true(1m, () => change(renewed, old_password, new_password).status() == 200)
        expect Clock.monotonic() - logged_out <= 1m
      },
    )

    expect statuses(other_shop) == [200, 200]
  })
}

test "logging out everywhere outlasts a restart, and keeps the password and the queued jobs"
    with scenarios {
  with_server(() => {
    (planner, owner, spare) = (open_shop("acme"), scenes.log_in("acme"), scenes.log_in("acme"))
    other_shop = [sign_up("bolt"), open_shop("cole")]
    expect log_out_all(anonymous()).status() == 401

    jobs = hold_backlog(planner, 20, [bracket("90")])
    expect log_out_all(owner).status() == 204
    renewed = scenes.log_in("acme")
    expect renewed.get("/jobs").contains("queued")
    release_backlog()

    for _ in 0..2 {
      expect statuses([planner, owner, spare]) == [401, 401, 401]
      expect statuses([renewed, scenes.log_in("acme")] + other_shop) == [200, 200, 200, 200]
      expect renewed.get("/keys").int_at("items.size") == 0
      for job in jobs {
        expect sheet_of(renewed, job).json_at("parts.0.bends.0.depth_mm") == "6.92"
      }

      power_loss()
      start([])
    }
  })
}

type AccountStep = log_in | add_key | guess | restart | log_out_all(repeats_its_key: Bool)
type AccountSteps = List<AccountStep> where it.size <= 12

test "the sessions and keys that work are just those from since the last logging out everywhere" (
  steps: AccountSteps,
) with scenarios {
  with_server(() => {
    var owner = sign_up("acme"), live: List<TestClient> = [owner], ended = List<TestClient>()
    for step in steps + [:log_out_all(true), :log_in, :log_out_all(true)] {
      match step {
        :log_in => live.push(scenes.log_in("acme"))
        :add_key => {
          wait(1m)  // for a try, if guesses have used them up
          live.push(with_key("acme", create_key(owner)))
        }
        :guess => guess_for(1s, owner)
        :restart => {
          power_loss()
          start([])
        }
        :log_out_all(repeats_its_key) => {
          caller = if repeats_its_key { owner.with_header("idempotency-key", "k") } else { owner }
          expect log_out_all(caller).status() == 204
          ended += live
          owner = scenes.log_in("acme")
          live = [owner]
        }
      }

      expect statuses(live).all(it => it == 200) and statuses(ended).all(it => it == 401)
    }
  })
}

test "a key or a password that races logging out everywhere doesn't keep its session's way in"
    with scenarios {
  with_server(() => {
    (owner, thief) = (sign_up("acme"), scenes.log_in("acme"))
    (logout, key, changed) = simulate(
      only: [],
      () => tasks.all(
        () => log_out_all(owner),
        () => create_key(thief),
        () => change(thief, old_password, new_password),
      ),
    )

    // Whichever is saved first ends the other's session.
    expect [logout.status(), changed.status()] is [204, 401] | [401, 200]
    expect statuses([owner, thief]) == [401, 401]
    if key.status() == 201 { expect statuses([with_key("acme", key)]) == [401] }
  })
}

test "whatever fails, logging out everywhere ends every session and key or none" with scenarios {
  with_server(() => {
    (planner, owner, spare) = (open_shop("acme"), scenes.log_in("acme"), scenes.log_in("acme"))
    reply = simulate(() => log_out_all(owner))

    earlier = statuses([planner, owner, spare])
    expect earlier == [401, 401, 401]
      or earlier == [200, 200, 200] and reply.end is not :status(204)
    expect try_login(old_password).status() == 200
  })
}

test "logging out everywhere gives a guesser no more tries" with scenarios {
  with_server(() => {
    owner = sign_up("acme")
    guess_for(10s, owner)
    expect log_out_all(owner).status() == 204
    expect change(scenes.log_in("acme"), "a wrong password", new_password).status() == 429
  })
}

test "logging out ends just its own session, and takes no key" with scenarios {
  with_server(() => {
    first = sign_up("acme")
    (planner, second) = (with_key("acme", create_key(first)), scenes.log_in("acme"))
    expect planner.post("/logout", "").status() == 401
    expect second.post("/logout", "").status() == 204
    expect statuses([second, first, planner]) == [401, 200, 200]
  })
}
