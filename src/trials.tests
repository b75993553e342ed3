import server/scenarios { TestClient, anonymous, stored_rows }
import ./scenes {
  ask_radius, bracket, expect_conflict, log_in, measure, measurement, new_sheet, open_shop,
  put_material, s235, with_server,
}

const at_117 = `{"radius_percent":14.4,"inside_radius_mm":2.304,"predicted_deg":117.00}`

test "a trial bend shows the percentage, whatever has been learned, and changes nothing"
    with scenarios {
  with_server(() => {
    (ann, owner) = (open_shop("ann"), log_in("ann"))
    a = new_sheet(ann, [bracket("90,120,60")]).text_at("id")
    _ = measure(ann, a, "89.37")
    put_material(owner, s235(percent: "16"))
    _ = measure(ann, new_sheet(ann, [bracket("90")]).text_at("id"), "90.42")
    saved = stored_rows().map(row => (row.table, row.key, row.value))

    for shop in [ann, owner] {
      found = ask_radius(shop, a, "117", bend: 1)
      expect (found.status(), found.body) == (200, at_117)
    }

    expect ask_radius(ann, a, "116.5", bend: 1).body
      == `{"radius_percent":15.6,"inside_radius_mm":2.496,"predicted_deg":116.49}`
    expect_conflict(ask_radius(ann, a, "120.06", bend: 1), "punch_decides")
    expect_conflict(ask_radius(ann, a, "120.56", bend: 1), "punch_decides")
    expect_conflict(ask_radius(ann, a, "120.57", bend: 1), "no_fit")
    expect_conflict(ask_radius(ann, a, "82"), "too_sharp")
    expect stored_rows().map(row => (row.table, row.key, row.value)) == saved
  })
}

test "a trial is judged by its sheet's tolerance and today's initial springback" with scenarios {
  with_server(() => {
    (ann, owner) = (open_shop("ann"), log_in("ann"))
    job = new_sheet(ann, [bracket("120")]).text_at("id")
    expect owner.put("/shop", `{"tolerance_deg":0.01}`).status() == 200
    expect_conflict(ask_radius(ann, job, "120.56"), "punch_decides")

    // With a springback of 3°, 14.4% leaves 63° × 91.5 / 93 of bend.
    put_material(owner, s235(initial: "3"))
    expect ask_radius(ann, job, "118.02").json_at("radius_percent") == "14.4"
  })
}

test "a trial ignores the radius that its part gave" with scenarios {
  with_server(() => {
    ann = open_shop("ann")
    sheet = new_sheet(ann, [bracket("115.1", inside_radius: "3")])
    expect sheet.json_at("parts.0.bends.0.depth_mm") == "4.36"
    expect ask_radius(ann, sheet.text_at("id"), "117").body == at_117
  })
}

test "a trial that may have bottomed out is refused, but can still be measured" with scenarios {
  with_server(() => {
    (ann, owner) = (open_shop("ann"), log_in("ann"))
    sheet = new_sheet(ann, [bracket("90,100,120,150")])
    expect [0, 1, 2].map(i => sheet.json_at("parts.0.bends.{i}.depth_mm"))
      == ["6.92", "5.99", "4.36"]

    // On both faces, a springback of 3° opens to 90.97°, and the tolerance is 0.5°.
    a = sheet.text_at("id")
    for angle in ["89.51", "90.2", "82"] { expect_conflict(ask_radius(ann, a, angle), "too_sharp") }
    expect ask_radius(ann, a, "89.51").contains("try a more open bend")
    expect_conflict(ask_radius(ann, a, "91.47", bend: 1), "too_sharp")
    expect ask_radius(ann, a, "91.48", bend: 1).json_at("radius_percent") == "18.1"
    expect ask_radius(ann, a, "93.26", bend: 1).json_at("radius_percent") == "16.0"
    expect ask_radius(ann, a, "116.32", bend: 2).json_at("radius_percent") == "16.0"
    expect_conflict(ask_radius(ann, a, "89.51", bend: 3), "too_slight")

    // The limit follows today's highest springback, but keeps the sheet's own tolerance.
    put_material(owner, s235(highest: "2"))
    expect owner.put("/shop", `{"tolerance_deg":2}`).status() == 200
    expect_conflict(ask_radius(ann, a, "90.5", bend: 1), "too_sharp")
    expect ask_radius(ann, a, "90.51", bend: 1).json_at("radius_percent") == "19.1"

    put_material(owner, s235())
    measured = measure(ann, a, "89.51")
    fields = ["inside_radius_mm", "springback_deg", "measurements", "at_bound"]
    expect fields.map(field => measured.json_at(field)) == ["1.000", "1.27", "1", "false"]
  })
}

test "no sheet that lay on both faces gets a percentage, whatever its die and springback"
    with scenarios {
  with_server(() => {
    (ann, owner) = (open_shop("ann"), log_in("ann"))
    for die in [30, 60, 88, 120] {
      part = bracket("{die + 3},{die + 8}", die_angle: "{die}", safe_depth: "40")
      put_material(owner, s235())
      job = new_sheet(ann, [part]).text_at("id")
      for highest in [1.5, 3.0, 10.0] {
        put_material(owner, s235(highest: "{highest}"))
        for springback in [0.5, 1.5, highest] {
          opened = 180.0 - F64(180 - die) * 90.0 / (90.0 + springback)
          for (bend, error) in [(0, -0.5), (0, 0.0), (0, 0.5), (1, 0.5)] {
            expect ask_radius(ann, job, (opened + error).to_fixed(2), bend).status() == 409
          }
        }
      }
    }
  })
}

// Sends this body as a measurement and as a trial, and expects the same refusal of both.
fn expect_refused_alike(shop: TestClient, job: Str, body: Str, status: Int) {
  trial = shop.post("/jobs/{job}/radius", body)
  measured = shop.post("/jobs/{job}/measurements", body)
  expect (trial.status(), measured.status()) == (status, status) and trial.body == measured.body
}

test "a trial is refused wherever a measurement would be" with scenarios {
  with_server(() => {
    (ann, bo) = (open_shop("ann"), open_shop("bo"))
    job = new_sheet(ann, [bracket("90,120,60,150,180")]).text_at("id")
    for (bend, code) in [(2, "no_depth"), (3, "too_slight"), (4, "not_bent")] {
      expect_conflict(ask_radius(ann, job, "117", bend), code)
      expect_refused_alike(ann, job, measurement("117", bend), 409)
    }

    body = measurement("117", bend: 1)
    expect_refused_alike(bo, job, body, 404)
    expect_refused_alike(anonymous(), job, body, 401)
    expect_refused_alike(ann, job, measurement("117", bend: 1, part: 1), 404)
    expect_refused_alike(ann, job, measurement("117", bend: 5), 404)
    expect_refused_alike(ann, job, measurement("117.001", bend: 1), 400)
    expect log_in("ann").delete("/materials/S235").status() == 204
    expect_refused_alike(ann, job, body, 409)
  })
}
