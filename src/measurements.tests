import tasks
import server/scenarios { kill, start }
import ./scenes {
  ask_radius, bracket, expect_conflict, log_in, measure, new_sheet, open_as_owner, open_shop,
  put_material, s235, solved_job, springback_for, with_server,
}

test "a part that comes out too open makes later ones deeper" with scenarios {
  with_server(() => {
    ann = open_shop("ann")
    first = new_sheet(ann, [bracket("100")])
    expect first.json_at("parts.0.bends.0.depth_mm") == "5.99"
    expect measure(ann, first.text_at("id"), "100.8").json_at("springback_deg") == "1.91"

    kill()
    start([])
    expect new_sheet(ann, [bracket("100")]).json_at("parts.0.bends.0.depth_mm") == "6.02"
    expect ann.get("/jobs/{first.text_at("id")}").body == first.body
  })
}

test "springback is learned for one shop, material, thickness and tooling" with scenarios {
  with_server(() => {
    (ann, bo) = (open_shop("ann"), open_shop("bo"))
    put_material(log_in("ann"), s235(), name: "S355")
    part = bracket("100", shoulders: "1,2")
    _ = measure(ann, new_sheet(ann, [part]).text_at("id"), "170")

    for same_setup in [
      bracket("120", shoulders: "1,2"),
      bracket("100", shoulders: "2,1"),
      bracket("100", shoulders: "1,2", safe_depth: "7"),
    ] {
      expect springback_for(ann, same_setup) == "2.00"
    }

    expect springback_for(bo, part) == "1.50"
    for other_setup in [
      bracket("100", material: "S355", shoulders: "1,2"),
      bracket("100", thickness: "2.001", shoulders: "1,2"),
      bracket("100", punch_radius: "0.8", shoulders: "1,2"),
      bracket("100", v_opening: "12", shoulders: "1,2"),
      bracket("100", shoulders: "1,2", die_angle: "86"),
      bracket("100", shoulders: "2,2"),
    ] {
      expect springback_for(ann, other_setup) == "1.50"
    }
  })
}

test "many pieces from one sheet settle on one springback" with scenarios {
  with_server(() => {
    ann = open_shop("ann")
    job = solved_job(ann)
    for _ in 0..20 { _ = measure(ann, job, "100.8") }
    expect ann.get("/materials/S235/springback").json_at("items.0.springback_deg") == "2.45"
  })
}

test "wild measurements move springback a step each, up to its bound" with scenarios {
  with_server(() => {
    ann = open_shop("ann")
    job = solved_job(ann)
    replies = simulate(only: [], () => tasks.map_index(4, _ => measure(ann, job, "180")))
    steps = replies.map(reply => (reply.int_at("measurements"), reply.json_at("springback_deg")))
    expect steps.sorted() == [(1, "2.00"), (2, "2.50"), (3, "3.00"), (4, "3.00")]
  })
}

test "a true measurement of the same sheet wins back the right angle that a wild one cost"
    with scenarios {
  with_server(() => {
    ann = open_shop("ann", percent: "16")
    job = new_sheet(ann, [bracket("90")]).text_at("id")
    expect measure(ann, job, "99").json_at("springback_deg") == "2.00"
    expect new_sheet(ann, [bracket("90")]).json_at("parts.0.bends.0")
      == `{"target_deg":90.00,"refused":"bottoms_out","nearest_deg":90.13}`

    mended = measure(ann, job, "90.02")
    expect (mended.json_at("springback_deg"), mended.int_at("measurements")) == ("1.76", 2)
    expect new_sheet(ann, [bracket("90")]).json_at("parts.0.bends.0")
      == `{"target_deg":90.00,"depth_mm":6.26,"predicted_deg":90.02}`
  })
}

test "deleting a job keeps what it taught" with scenarios {
  with_server(() => {
    ann = open_shop("ann", percent: "16")
    job = new_sheet(ann, [bracket("90")]).text_at("id")
    expect measure(ann, job, "90.42").status() == 200
    expect ann.delete("/jobs/{job}").status() == 204

    list = ann.get("/materials/S235/springback")
    expect list.json_at("items.0.springback_deg") == "1.70"
    expect list.int_at("items.0.measurements") == 1
    expect new_sheet(ann, [bracket("90")]).json_at("parts.0.bends.0.depth_mm") == "6.26"
    expect measure(ann, job, "90.42").status() == 404
  })
}

test "a negative springback is solved for, judges a trial and is learned" with scenarios {
  with_server(() => {
    ann = open_as_owner("ann", percent: "16")
    put_material(ann, s235(lowest: "-2", initial: "-1", highest: "0"))
    sheet = new_sheet(ann, [bracket("90,120,60")])
    expect sheet.json_at("parts.0.bends")
      == `[{"target_deg":90.00,"depth_mm":6.05,"predicted_deg":90.01},`
        + `{"target_deg":120.00,"depth_mm":4.01,"predicted_deg":119.93},`
        + `{"target_deg":60.00,"refused":"bottoms_out","nearest_deg":87.10}]`

    job = sheet.text_at("id")
    expect_conflict(ask_radius(ann, job, "88.50"), "too_sharp")
    expect ask_radius(ann, job, "88.51").json_at("radius_percent") == "17.7"
    expect measure(ann, job, "89").json_at("springback_deg") == "-1.50"
  })
}

test "a measurement that's retried counts once" with scenarios {
  with_server(() => {
    ann = open_shop("ann")
    job = solved_job(ann)
    for _ in 0..2 {
      _ = measure(ann.with_header("idempotency-key", "k"), job, "180")
    }

    expect springback_for(ann, bracket("100")) == "2.00"
  })
}

test "only a bend that was given a depth can be measured" with scenarios {
  with_server(() => {
    ann = open_shop("ann")
    path = "/jobs/{solved_job(ann)}/measurements"
    expect ann.post(path, `{"part":0,"bend":1,"angle_deg":45}`).text_at("error") == "no_depth"
    expect ann.post(path, `{"part":0,"bend":2,"angle_deg":45}`).status() == 404
    expect ann.post(path, `{"part":1,"bend":0,"angle_deg":45}`).status() == 404
    expect ann.post(path, `{"part":0,"bend":0,"angle_deg":181}`).status() == 400
    expect ann.get("/materials/S235/springback").int_at("items.size") == 0
  })
}

test "measuring a sheet that was left flat doesn't change later depths" with scenarios {
  with_server(() => {
    ann = open_shop("ann")
    flat = new_sheet(ann, [bracket("180")]).text_at("id")
    replies = List.filled_by(4, _ => measure(ann, flat, "179.5"))
    expect new_sheet(ann, [bracket("90")]).json_at("parts.0.bends.0.depth_mm") == "6.92"
    expect replies.all(reply => reply.status() == 409 and reply.text_at("error") == "not_bent")
    expect ann.get("/materials/S235/springback").int_at("items.size") == 0
  })
}

test "measuring a crease doesn't spoil right angles" with scenarios {
  with_server(() => {
    ann = open_shop("ann")
    (part, angle) = (bracket("90,175"), each("175.4", "174.6"))
    first = new_sheet(ann, [part])
    for _ in 0..9 { _ = measure(ann, first.text_at("id"), angle, bend: 1) }
    expect new_sheet(ann, [part]).json_at("parts.0.bends.0")
      == `{"target_deg":90.00,"depth_mm":6.92,"predicted_deg":89.97}`
  })
}

test "only a target of 135° or sharper teaches, and other refusals come first" with scenarios {
  with_server(() => {
    (ann, owner) = (open_shop("ann"), log_in("ann"))
    part = bracket("90,175,135,135.01,180,60")
    first = new_sheet(ann, [part])
    job = first.text_at("id")
    depths = List.filled_by(4, bend => first.json_at("parts.0.bends.{bend}.depth_mm"))
    expect depths == ["6.92", "0.38", "3.26", "3.26"]

    for _ in 0..9 {
      expect_conflict(measure(ann, job, "175.4", bend: 1), "too_slight")
    }

    expect_conflict(measure(ann, job, "90", bend: 1), "too_slight")
    expect ann.get("/materials/S235/springback").int_at("items.size") == 0
    expect new_sheet(ann, [part]).json_at("parts") == first.json_at("parts")

    expect_conflict(measure(ann, job, "135.4", bend: 3), "too_slight")
    taught = measure(ann, job, "135.4", bend: 2)
    expect taught.status() == 200
    expect (taught.json_at("springback_deg"), taught.int_at("measurements")) == ("1.70", 1)

    expect_conflict(measure(ann, job, "174.6", bend: 1), "too_slight")
    expect ann.get("/materials/S235/springback").json_at("items") == "[{taught.body}]"
    expect_conflict(measure(ann, job, "179.5", bend: 4), "not_bent")
    expect_conflict(measure(ann, job, "60", bend: 5), "no_depth")

    expect owner.delete("/materials/S235").status() == 204
    expect_conflict(measure(ann, job, "175.4", bend: 1), "unknown_material")
  })
}

test "a slight bend that was refused a depth gets no_depth" with scenarios {
  with_server(() => {
    ann = open_shop("ann")
    shallow = bracket("150", safe_depth: "1")
    expect_conflict(measure(ann, new_sheet(ann, [shallow]).text_at("id"), "150"), "no_depth")
  })
}

test "a slight bend gets its depth from what sharper ones have taught" with scenarios {
  with_server(() => {
    ann = open_shop("ann")
    before = new_sheet(ann, [bracket("140,100")])
    _ = measure(ann, before.text_at("id"), "180", bend: 1)
    after = new_sheet(ann, [bracket("140")])
    expect after.json_at("parts.0.springback_deg") == "2.00"
    expect [before, after].map(sheet => sheet.json_at("parts.0.bends.0.depth_mm"))
      == ["2.90", "2.92"]
  })
}

test "narrower bounds pull in what was learned, and deleting the material forgets it"
    with scenarios {
  with_server(() => {
    (ann, owner) = (open_shop("ann"), log_in("ann"))
    job = solved_job(ann)
    _ = measure(ann, job, "180")
    put_material(owner, s235(highest: "1.75"))
    expect springback_for(ann, bracket("100")) == "1.75"

    expect owner.delete("/materials/S235").status() == 204
    expect measure(ann, job, "180").status() == 409
    put_material(owner, s235())
    expect springback_for(ann, bracket("100")) == "1.50"
  })
}

test "a higher lower bound pulls up each setup below it, and leaves the rest alone" with scenarios {
  with_server(() => {
    (ann, owner) = (open_shop("ann"), log_in("ann"))
    put_material(owner, s235(), name: "S235J")
    parts = ["1", "2", "3"].map(thickness => bracket("100", thickness: thickness))
    other_material = bracket("100", material: "S235J")
    for (part, angle) in [
      (parts[0], "0"),
      (parts[1], "180"),
      (parts[2], "0"),
      (other_material, "0"),
    ] {
      expect measure(ann, new_sheet(ann, [part]).text_at("id"), angle).status() == 200
    }

    put_material(owner, s235(lowest: "1.8", initial: "2.5"))
    expect parts.map(part => springback_for(ann, part)) == ["1.80", "2.00", "1.80"]
    expect springback_for(ann, other_material) == "1.00"
  })
}

test "a new initial springback only affects setups that haven't been measured" with scenarios {
  with_server(() => {
    (ann, owner) = (open_shop("ann"), log_in("ann"))
    parts = ["1", "2", "3"].map(thickness => bracket("100", thickness: thickness))
    sheets = parts.map(part => new_sheet(ann, [part]))
    expect measure(ann, sheets[0].text_at("id"), "180").json_at("springback_deg") == "2.00"

    // A measurement that only confirms the old initial springback counts too.
    expect measure(ann, sheets[1].text_at("id"), "99.97").json_at("springback_deg") == "1.50"

    put_material(owner, s235(initial: "2.75"))
    expect parts.map(part => springback_for(ann, part)) == ["2.00", "1.50", "2.75"]

    // The first step is taken from today's initial springback, even on a sheet from before it.
    expect measure(ann, sheets[2].text_at("id"), "0").json_at("springback_deg") == "2.25"
  })
}
