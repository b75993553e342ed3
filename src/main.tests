// These tests find every route by themselves. Each feature's own scenes are beside its module.
import server/access_test { Customer }
import server/request_search
import server/scenarios { anonymous }
import server/two_worlds
import ./scenes {
  ask_radius, bracket, create_key, job_of, log_in, measure, new_sheet, s235, sign_up, with_key,
  with_server,
}

fn named_part(name: Str) -> Text { bracket("90,45,120", name, material: "{name}-steel") }

// If a test below can't make a route's request work, send that route one here.
fn set_up_shop(name: Str) -> Customer {
  _ = sign_up(name)
    .post("/password", "password={name}+password&new_password={name}+password", :form)
  (owner, spare) = (log_in(name), log_in(name))
  _ = owner.put("/materials/{name}-steel", s235())
  (planner, old_key) = (with_key(name, create_key(owner)), create_key(owner))
  job = new_sheet(planner, [named_part(name)]).text_at("id")
  _ = measure(planner, job, "91")
  _ = ask_radius(planner, job, "117", bend: 2)
  Customer {
    people: [owner, planner],
    leavers: [
      (spare, spare.new_request("POST", "/logout", "")),
      (with_key(name, old_key), owner.new_request("DELETE", "/keys/{old_key.text_at("id")}", "")),
    ],
  }
}

test "each route keeps shops apart" with scenarios {
  set_time_limit(5m)
  access_test.run(with_server, set_up_shop)
}

test "no sequence of requests breaks a rule" (seed: request_search.Seed) with scenarios {
  request_search.run(with_server, seed, set_up_shop)
}

test "nobody else can tell what Ann has done" with scenarios {
  two_worlds.run(with_server, worlds => {
    (ann, bo) = (set_up_shop("ann").people[0], set_up_shop("bo").people[0])
    _ = worlds.secretly(owner: ann, outsiders: [bo, anonymous()], () => {
      _ = ann.put("/shop", `{"tolerance_deg":0.25,"ram_offset_mm":0.1}`)
      job = new_sheet(ann, [named_part("ann")]).text_at("id")
      measure(ann, job, "95")
    })
  })
}

test "nobody else can tell that Ann has a new material, or has learned its springback"
    with scenarios {
  two_worlds.run(with_server, worlds => {
    (ann, bo) = (set_up_shop("ann").people[0], set_up_shop("bo").people[0])

    // Bo has a material of the second name too, and the same tooling.
    _ = worlds.secretly(owner: ann, outsiders: [bo, anonymous()], () => {
      for name in ["secret", "bo"] {
        _ = ann.put("/materials/{name}-steel", s235(initial: "1.25"))
        job = new_sheet(ann, [named_part(name)]).text_at("id")
        expect measure(ann, job, "95").status() == 200
      }

      ann.get("/materials")
    })

    worlds.also_get(["/materials/secret-steel/springback", "/materials/bo-steel/springback"])
    _ = new_sheet(bo, [named_part("bo")])
    _ = bo.post("/jobs", job_of([named_part("secret")]))
  })
}
