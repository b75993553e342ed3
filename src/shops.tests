import tasks
import server/scenarios { kill, start }
import ./scenes {
  ask_radius, bracket, expect_conflict, measure, new_sheet, open_as_owner, put_offset,
  release_backlog, sheet_at, sheet_of, sign_up, submit_behind_backlog, with_server,
}

test "a shop's tolerance is half a degree until it sets its own" with scenarios {
  with_server(() => {
    (ann, bo) = (sign_up("ann"), sign_up("bo"))
    expect ann.put("/shop", `{"tolerance_deg":0.25}`).status() == 200

    kill()
    start([])
    expect ann.get("/shop").json_at("tolerance_deg") == "0.25"
    expect bo.get("/shop").json_at("tolerance_deg") == "0.50"
  })
}

test "a tolerance that's out of range or too fine is refused" with scenarios {
  with_server(() => {
    ann = sign_up("ann")
    for tolerance in ["0", "-1", "10.01", "0.125"] {
      expect ann.put("/shop", "\{\"tolerance_deg\":{tolerance}}").status() == 400
    }
  })
}

test "a shop's offset is 0 until it sets its own, and is kept if it's left out" with scenarios {
  with_server(() => {
    (ann, bo) = (sign_up("ann"), sign_up("bo"))
    expect ann.get("/shop").body == `{"tolerance_deg":0.50,"ram_offset_mm":0.00}`

    settings = `{"tolerance_deg":0.50,"ram_offset_mm":0.10}`
    expect put_offset(ann, "0.1").body == settings
    expect ann.put("/shop", `{"tolerance_deg":0.5}`).body == settings
    expect ann.get("/shop").body == settings
    expect bo.get("/shop").json_at("ram_offset_mm") == "0.00"

    for offset in ["2.00", "-2.00", "0.00"] {
      expect put_offset(ann, offset).json_at("ram_offset_mm") == offset
    }
  })
}

test "an offset that's out of range, too fine, null or alone is refused, and changes nothing"
    with scenarios {
  with_server(() => {
    ann = sign_up("ann")
    settings = ann.put("/shop", `{"tolerance_deg":0.25,"ram_offset_mm":0.1}`).body
    for offset in ["2.01", "-2.01", "0.105", "null", `"2.01"`, `"short"`, "true"] {
      expect put_offset(ann, offset).status() == 400
    }

    expect ann.put("/shop", `{"ram_offset_mm":0.2}`).status() == 400
    expect ann.get("/shop").body == settings
  })
}

test "a tolerance that's put at the same time doesn't undo a new offset" with scenarios {
  with_server(() => {
    ann = sign_up("ann")
    bodies = [`{"tolerance_deg":0.25}`, `{"tolerance_deg":0.25,"ram_offset_mm":0.1}`]
    _ = simulate(only: [], () => tasks.map_index(3, i => ann.put("/shop", bodies[i % 2])))
    expect ann.get("/shop").body == `{"tolerance_deg":0.25,"ram_offset_mm":0.10}`
  })
}

test "a sheet's depths have the offset of when it was sent, and its angles don't" with scenarios {
  with_server(() => {
    (ann, part) = (open_as_owner("ann", percent: "16"), bracket("90,120,178,60"))
    a = sheet_at(ann, "0.1", [part, part])
    for i in 0..2 { expect a.json_at("parts.{i}.ram_offset_mm") == "0.10" }
    expect a.json_at("parts.0.bends")
      == `[{"target_deg":90.00,"depth_mm":6.34,"predicted_deg":90.02},`
        + `{"target_deg":120.00,"depth_mm":4.21,"predicted_deg":120.06},`
        + `{"target_deg":178.00,"depth_mm":0.25,"predicted_deg":178.03},`
        + `{"target_deg":60.00,"refused":"bottoms_out","nearest_deg":89.64}]`

    b = sheet_at(ann, "-0.25", [part])
    expect b.json_at("parts.0.ram_offset_mm") == "-0.25"
    expect b.json_at("parts.0.bends")
      == `[{"target_deg":90.00,"depth_mm":5.99,"predicted_deg":90.02},`
        + `{"target_deg":120.00,"depth_mm":3.86,"predicted_deg":120.06},`
        + `{"target_deg":178.00,"depth_mm":-0.10,"predicted_deg":178.03},`
        + `{"target_deg":60.00,"refused":"bottoms_out","nearest_deg":89.64}]`
    expect ann.get("/jobs/{a.text_at("id")}").body == a.body
  })
}

test "a queued job keeps the offset of when it was sent" with scenarios {
  with_server(() => {
    ann = open_as_owner("ann", percent: "16")
    _ = put_offset(ann, "0.1")
    waiting = submit_behind_backlog(ann, [bracket("90")])
    expect put_offset(ann, "-0.25").status() == 200

    queued = ann.get("/jobs/{waiting}")
    expect (queued.text_at("status"), queued.json_at("parts.0.ram_offset_mm")) == ("queued", "0.10")
    release_backlog()
    expect sheet_of(ann, waiting).json_at("parts.0.bends.0.depth_mm") == "6.34"
  })
}

test "an offset takes neither a sheet's depth nor the punch past the safe depth" with scenarios {
  with_server(() => {
    ann = open_as_owner("ann", percent: "16")
    refusal = `{"target_deg":90.00,"refused":"past_safe_depth","nearest_deg":90.53}`
    plain = sheet_at(ann, "0", [bracket("90", safe_depth: "6.2")])
    expect plain.json_at("parts.0.bends.0") == refusal

    // The right angle's travel of 6.24 is safe here, but its depth of 6.34 isn't.
    parts = [bracket("90,90.53", safe_depth: "6.3"), bracket("90", safe_depth: "6.34")]
    short = sheet_at(ann, "0.1", parts)
    expect short.json_at("parts.0.bends.0") == refusal
    expect short.json_at("parts.0.bends.1.depth_mm") == "6.30"
    expect short.json_at("parts.1.bends.0.depth_mm") == "6.34"

    // Here its depth of 5.99 is safe, but its travel isn't.
    far = sheet_at(ann, "-0.25", [bracket("90,90.53", safe_depth: "6.2")])
    expect far.json_at("parts.0.bends.0") == refusal
    expect far.json_at("parts.0.bends.1.depth_mm") == "5.95"
  })
}

test "a ram that can't reach the sheet within the safe depth can only leave it flat"
    with scenarios {
  with_server(() => {
    ann = open_as_owner("ann", percent: "16")
    sheet = sheet_at(ann, "2", [bracket("178,180", safe_depth: "1.5"), bracket("180")])
    expect sheet.json_at("parts.0.bends")
      == `[{"target_deg":178.00,"refused":"past_safe_depth","nearest_deg":180.00},`
        + `{"target_deg":180.00,"depth_mm":1.50,"predicted_deg":180.00}]`
    expect sheet.json_at("parts.1.bends.0.depth_mm") == "2.00"
  })
}

test "measurements and trials go by the travel, and all offsets share a springback" with scenarios {
  with_server(() => {
    (ann, part) = (open_as_owner("ann", percent: "16"), bracket("90,120,178,60"))
    a = sheet_at(ann, "0.1", [part]).text_at("id")
    b = sheet_at(ann, "-0.25", [part]).text_at("id")
    for job in [a, b] {
      expect ask_radius(ann, job, "119", bend: 1).body
        == `{"radius_percent":18.6,"inside_radius_mm":2.976,"predicted_deg":119.02}`
    }

    expect measure(ann, a, "90.42").json_at("springback_deg") == "1.70"
    second = measure(ann, b, "90.01")
    expect (second.json_at("springback_deg"), second.int_at("measurements")) == ("1.60", 2)
    expect ann.get("/materials/S235/springback").json_at("items") == "[{second.body}]"

    // This one's depth is below zero, but it does bend the sheet.
    expect_conflict(measure(ann, b, "178", bend: 2), "too_slight")

    kill()
    start([])
    expect ann.get("/shop").json_at("ram_offset_mm") == "-0.25"
    expect new_sheet(ann, [part]).json_at("parts.0.bends.0")
      == `{"target_deg":90.00,"depth_mm":6.00,"predicted_deg":89.99}`
  })
}

test "a sheet teaches the same, whatever the offset was or is now" with scenarios {
  with_server(() => {
    ann = open_as_owner("ann", percent: "16")
    job = sheet_at(ann, each("-2", "0", "1.5"), [bracket("90,180")]).text_at("id")
    expect put_offset(ann, each("-2", "0", "2")).status() == 200
    expect_conflict(measure(ann, job, "179", bend: 1), "not_bent")
    expect measure(ann, job, "90.42").json_at("springback_deg") == "1.70"
    expect sheet_at(ann, "0", [bracket("90")]).json_at("parts.0.bends.0.depth_mm") == "6.26"
  })
}
