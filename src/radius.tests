import tasks
import server/scenarios { Reply, TestClient, kill, set_disk_fault, start, stored_rows }
import ./samples { v16 }
import ./scenes {
  bracket, job_of, log_in, measure, open_shop, s235, sheet_of, submit_job, with_inside_radius,
  with_percent, with_server,
}

test "a radius is a share of the opening with halves going up, or the punch's if that's larger" {
  expect at_percent(v16, 16).inside_radius == 2.56
  expect at_percent(v16, 6.3).inside_radius == 1.008
  expect at_percent(v16, 6.2).inside_radius == 1
  expect at_percent(Setup { ..v16, v_opening: 1000 }, 50).inside_radius == 500

  // These are 2.0955, 2.0625 and 2.062335.
  expect at_percent(Setup { ..v16, v_opening: 12.7 }, 16.5).inside_radius == 2.096
  expect at_percent(Setup { ..v16, v_opening: 12.5 }, 16.5).inside_radius == 2.063
  expect at_percent(Setup { ..v16, v_opening: 12.499 }, 16.5).inside_radius == 2.062
}

// Gives Ann's S235 README.md's springbacks, and this percentage.
fn set_percent(percent: Str) {
  expect log_in("ann").put("/materials/S235", with_percent(s235, percent)).status() == 200
}

fn new_sheet(shop: TestClient, parts: [Text]) -> Reply { sheet_of(shop, submit_job(shop, parts)) }

fn with_punch(part: Str, radius: Str) -> Text {
  part.replace(`"punch_radius_mm":1`, "\"punch_radius_mm\":{radius}")
}

// A part's inside radius, its springback and its first bend's depth.
fn summary(sheet: Reply, part: Size = 0) -> List<Text> {
  fields = ["inside_radius_mm", "springback_deg", "bends.0.depth_mm"]
  fields.map(field => sheet.json_at("parts.{part}.{field}"))
}

fn learned(reply: Reply) -> List<Text> {
  ["inside_radius_mm", "springback_deg", "measurements"].map(field => reply.json_at(field))
}

test "a sheet bends to its material's radius, and each radius learns its own springback"
    with scenarios {
  with_server(() => {
    (ann, part) = (open_shop("ann"), bracket("90,120,60"))
    expect log_in("ann").put("/materials/S235", s235).status() == 200
    a = new_sheet(ann, [part])
    expect summary(a) == ["1.000", "1.50", "6.92"]
    expect a.json_at("parts.0.bends.1.depth_mm") == "4.36"
    expect a.json_at("parts.0.bends.2")
      == `{"target_deg":60.00,"refused":"bottoms_out","nearest_deg":89.57}`
    expect learned(measure(ann, a.text_at("id"), "89.37")) == ["1.000", "1.20", "1"]

    set_percent("16")
    b = new_sheet(ann, [part])
    expect b.json_at("parts.0.punch_radius_mm") == "1.000"
    expect summary(b) == ["2.560", "1.50", "6.24"]
    expect b.json_at("parts.0.bends")
      == `[{"target_deg":90.00,"depth_mm":6.24,"predicted_deg":90.02},`
        + `{"target_deg":120.00,"depth_mm":4.11,"predicted_deg":120.06},`
        + `{"target_deg":60.00,"refused":"bottoms_out","nearest_deg":89.64}]`
    expect ann.get("/jobs/{a.text_at("id")}").body == a.body
    expect summary(new_sheet(ann, [with_punch(part, "3")])) == ["3.000", "1.50", "6.05"]

    from_b = measure(ann, b.text_at("id"), "90.42")
    from_a = measure(ann, a.text_at("id"), "89.37")
    expect learned(from_b) == ["2.560", "1.70", "1"] and learned(from_a) == ["1.000", "1.05", "2"]
    expect ann.get("/materials/S235/springback").json_at("items") == "[{from_a.body},{from_b.body}]"
    expect summary(new_sheet(ann, [part])) == ["2.560", "1.70", "6.26"]
    expect summary(new_sheet(ann, [with_punch(part, "0.8")])) == ["2.560", "1.50", "6.24"]

    set_percent("0")
    expect summary(new_sheet(ann, [part])) == ["1.000", "1.05", "6.87"]
    set_percent("16.5")
    narrow = part.replace(`"v_opening_mm":16`, `"v_opening_mm":12.7`)
    expect new_sheet(ann, [narrow]).json_at("parts.0.inside_radius_mm") == "2.096"
    set_percent("16")
    kill()
    start([])
    expect summary(new_sheet(ann, [part])) == ["2.560", "1.70", "6.26"]
  })
}

test "a part may give its own inside radius, if that isn't under its punch's" with scenarios {
  with_server(() => {
    (ann, part) = (open_shop("ann"), bracket("90,120,60"))
    _ = measure(ann, new_sheet(ann, [part]).text_at("id"), "89.37")
    set_percent("16")

    given = ["2", "1", "12"].map(radius => with_inside_radius(part, radius))
    sheet = new_sheet(ann, [with_punch(part, "3")] + given)
    expect summary(sheet, 0) == ["3.000", "1.50", "6.05"]
    expect summary(sheet, 1) == ["2.000", "1.50", "6.48"]
    expect summary(sheet, 2) == ["1.000", "1.20", "6.89"]
    expect sheet.json_at("parts.3.punch_radius_mm") == "1.000"
    expect sheet.json_at("parts.3.bends.0")
      == `{"target_deg":90.00,"refused":"pinches","nearest_deg":116.97}`

    for radius in ["0.999", "1000.001", "2.0001", "null"] {
      expect ann.post("/jobs", job_of([part, with_inside_radius(part, radius)])).status() == 400
    }

    expect ann.get("/jobs").int_at("items.size") == 2
  })
}

test "a radius that a part gives shares its springback with the same one from a percentage"
    with scenarios {
  with_server(() => {
    ann = open_shop("ann")
    given = new_sheet(ann, [with_inside_radius(bracket("90"), "2.56")])
    _ = measure(ann, given.text_at("id"), "90.42")
    set_percent("16")
    sheet = new_sheet(ann, [bracket("90"), with_inside_radius(bracket("90"), "2.561")])
    expect summary(sheet, 0) == ["2.560", "1.70", "6.26"]
    expect summary(sheet, 1) == ["2.561", "1.50", "6.24"]
  })
}

test "a queued job keeps the radius of when it was sent" with scenarios {
  with_server(() => {
    ann = open_shop("ann")
    set_percent("16")
    set_disk_fault(:slow(200ms))
    _ = tasks.map_index(40, _ => submit_job(ann, [bracket("135")]))
    waiting = submit_job(ann, [bracket("90")])
    set_percent("20")

    queued = ann.get("/jobs/{waiting}")
    expect queued.text_at("status") == "queued"
    expect queued.json_at("parts.0.inside_radius_mm") == "2.560"
    set_disk_fault(:ok)
    expect summary(sheet_of(ann, waiting)) == ["2.560", "1.50", "6.24"]
  })
}

test "radii that are measured at once are kept apart, and bounds and deleting cover them all"
    with scenarios {
  with_server(() => {
    (ann, owner) = (open_shop("ann"), log_in("ann"))
    jobs = ["0", "16"].map(percent => {
      set_percent(percent)
      new_sheet(ann, [bracket("100")]).text_at("id")
    })

    reports = [(0, "180"), (1, "180"), (0, "180")]
    _ = simulate(only: [], () => tasks.map(reports, ((i, angle)) => measure(ann, jobs[i], angle)))
    list = ann.get("/materials/S235/springback")
    expect [0, 1].map(i => list.json_at("items.{i}.springback_deg")) == ["2.50", "2.00"]

    expect owner.put("/materials/S235", s235.replace(":3,", ":1.75,")).status() == 200
    pulled = ann.get("/materials/S235/springback")
    expect [0, 1].map(i => pulled.json_at("items.{i}.springback_deg")) == ["1.75", "1.75"]
    expect owner.delete("/materials/S235").status() == 204
    expect stored_rows("learned").is_empty()
  })
}
