import tasks
import server/scenarios
import ./scenes { s235, sign_up, with_server }

test "a shop's materials are saved, listed in pages and deleted" with scenarios {
  with_server(() => {
    ann = sign_up("ann")
    for name in ["S235", "1.4301"] { expect ann.put("/materials/{name}", s235()).status() == 200 }

    first = ann.get("/materials?limit=1")
    expect first.text_at("items.0.name") == "1.4301"
    expect first.json_at("items.0.initial_springback_deg") == "1.50"
    expect ann.get("/materials?from={first.text_at("next")}").text_at("items.0.name") == "S235"

    expect ann.delete("/materials/S235").status() == 204
    expect ann.delete("/materials/S235").status() == 404
    expect ann.get("/materials").int_at("items.size") == 1
  })
}

test "a shop at its quota gets 409, and can still change and delete what it has" with scenarios {
  set_time_limit(120s)
  with_server(() => {
    (ann, bo) = (sign_up("ann"), sign_up("bo"))
    for i in 0..1_000 { expect ann.put("/materials/{i}", s235()).status() == 200 }
    expect ann.put("/materials/S235", s235()).status() == 409
    expect bo.put("/materials/S235", s235()).status() == 200

    expect ann.put("/materials/0", s235(initial: "2")).status() == 200
    expect ann.delete("/materials/1").status() == 204
    expect ann.put("/materials/S235", s235()).status() == 200
  })
}

test "a material with impossible bounds or a long name is refused" with scenarios {
  with_server(() => {
    ann = sign_up("ann")
    expect ann.put("/materials/S235", s235(initial: "3.01")).status() == 400
    expect ann.put("/materials/S235", s235(initial: "0.49")).status() == 400
    expect ann.put("/materials/{"x".repeat(65)}", s235()).status() == 400
    expect ann.get("/materials").int_at("items.size") == 0
  })
}

test "a percentage that's left out is kept, or is 0 for a new material" with scenarios {
  with_server(() => {
    (ann, bo) = (sign_up("ann"), sign_up("bo"))
    expect ann.put("/materials/S235", s235()).json_at("radius_percent") == "0.0"
    expect ann.put("/materials/S235", s235(percent: "16")).json_at("radius_percent") == "16.0"
    expect ann.put("/materials/S235", s235()).json_at("radius_percent") == "16.0"
    for percent in ["50.1", "-1", "16.25", "null"] {
      expect ann.put("/materials/S235", s235(percent: percent)).status() == 400
    }

    expect ann.get("/materials").json_at("items.0.radius_percent") == "16.0"
    expect ann.put("/materials/S355", s235()).json_at("radius_percent") == "0.0"
    expect bo.put("/materials/S235", s235()).json_at("radius_percent") == "0.0"

    expect ann.put("/materials/S235", s235(percent: "50")).json_at("radius_percent") == "50.0"
    expect ann.delete("/materials/S235").status() == 204
    expect ann.put("/materials/S235", s235()).json_at("radius_percent") == "0.0"
  })
}

test "a percentage isn't lost to changes that leave it out at the same time" with scenarios {
  with_server(() => {
    ann = sign_up("ann")
    bodies = [s235(), s235(percent: "16"), s235()]
    _ = simulate(only: [], () => tasks.map(bodies, body => ann.put("/materials/S235", body)))
    expect ann.get("/materials").json_at("items.0.radius_percent") == "16.0"
  })
}
