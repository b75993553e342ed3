import tasks
import server/scenarios { Reply, kill, start, stored_rows }
import ./samples { usual, v16 }
import ./scenes {
  bracket, job_of, log_in, measure, new_sheet, open_shop, put_material, release_backlog, s235,
  sheet_of, submit_behind_backlog, with_server,
}
import ./units { DieAngle, Hundredths }

test "a radius is a share of the opening with halves going up, or the punch's if that's larger" {
  expect at_percent(v16, 16).inside_radius == 2.56
  expect at_percent(v16, 6.3).inside_radius == 1.008
  expect at_percent(v16, 6.2).inside_radius == 1
  expect at_percent(Setup { ..v16, v_opening: 1000 }, 50).inside_radius == 500

  // These are 2.0955, 2.0625 and 2.062335.
  expect at_percent(Setup { ..v16, v_opening: 12.7 }, 16.5).inside_radius == 2.096
  expect at_percent(Setup { ..v16, v_opening: 12.5 }, 16.5).inside_radius == 2.063
  expect at_percent(Setup { ..v16, v_opening: 12.499 }, 16.5).inside_radius == 2.062
}

// A part's inside radius, its springback and its first bend's depth.
fn summary(sheet: Reply, part: Size = 0) -> List<Text> {
  fields = ["inside_radius_mm", "springback_deg", "bends.0.depth_mm"]
  fields.map(field => sheet.json_at("parts.{part}.{field}"))
}

fn learned(reply: Reply) -> List<Text> {
  ["inside_radius_mm", "springback_deg", "measurements"].map(field => reply.json_at(field))
}

test "a sheet bends to its material's radius, and each radius learns its own springback"
    with scenarios {
  with_server(() => {
    (ann, owner, part) = (open_shop("ann"), log_in("ann"), bracket("90,120,60"))
    a = new_sheet(ann, [part])
    expect summary(a) == ["1.000", "1.50", "6.92"]
    expect a.json_at("parts.0.bends.1.depth_mm") == "4.36"
    expect a.json_at("parts.0.bends.2")
      == `{"target_deg":60.00,"refused":"bottoms_out","nearest_deg":89.57}`
    expect learned(measure(ann, a.text_at("id"), "89.37")) == ["1.000", "1.20", "1"]

    put_material(owner, s235(percent: "16"))
    b = new_sheet(ann, [part])
    expect b.json_at("parts.0.punch_radius_mm") == "1.000"
    expect summary(b) == ["2.560", "1.50", "6.24"]
    expect b.json_at("parts.0.bends")
      == `[{"target_deg":90.00,"depth_mm":6.24,"predicted_deg":90.02},`
        + `{"target_deg":120.00,"depth_mm":4.11,"predicted_deg":120.06},`
        + `{"target_deg":60.00,"refused":"bottoms_out","nearest_deg":89.64}]`
    expect ann.get("/jobs/{a.text_at("id")}").body == a.body
    expect summary(new_sheet(ann, [bracket("90,120,60", punch_radius: "3")]))
      == ["3.000", "1.50", "6.05"]

    from_b = measure(ann, b.text_at("id"), "90.42")
    from_a = measure(ann, a.text_at("id"), "89.37")
    expect learned(from_b) == ["2.560", "1.70", "1"] and learned(from_a) == ["1.000", "1.05", "2"]
    expect ann.get("/materials/S235/springback").json_at("items") == "[{from_a.body},{from_b.body}]"
    expect summary(new_sheet(ann, [part])) == ["2.560", "1.70", "6.26"]
    expect summary(new_sheet(ann, [bracket("90,120,60", punch_radius: "0.8")]))
      == ["2.560", "1.50", "6.24"]

    put_material(owner, s235(percent: "0"))
    expect summary(new_sheet(ann, [part])) == ["1.000", "1.05", "6.87"]
    put_material(owner, s235(percent: "16.5"))
    narrow = bracket("90,120,60", v_opening: "12.7")
    expect new_sheet(ann, [narrow]).json_at("parts.0.inside_radius_mm") == "2.096"
    put_material(owner, s235(percent: "16"))
    kill()
    start([])
    expect summary(new_sheet(ann, [part])) == ["2.560", "1.70", "6.26"]
  })
}

test "a part may give its own inside radius, if that isn't under its punch's" with scenarios {
  with_server(() => {
    (ann, owner, part) = (open_shop("ann"), log_in("ann"), bracket("90,120,60"))
    _ = measure(ann, new_sheet(ann, [part]).text_at("id"), "89.37")
    put_material(owner, s235(percent: "16"))

    given = ["2", "1", "12"].map(radius => bracket("90,120,60", inside_radius: radius))
    sheet = new_sheet(ann, [bracket("90,120,60", punch_radius: "3")] + given)
    expect summary(sheet, 0) == ["3.000", "1.50", "6.05"]
    expect summary(sheet, 1) == ["2.000", "1.50", "6.48"]
    expect summary(sheet, 2) == ["1.000", "1.20", "6.89"]
    expect sheet.json_at("parts.3.punch_radius_mm") == "1.000"
    expect sheet.json_at("parts.3.bends.0")
      == `{"target_deg":90.00,"refused":"pinches","nearest_deg":116.97}`

    for radius in ["0.999", "1000.001", "2.0001", "null"] {
      invalid = bracket("90,120,60", inside_radius: radius)
      expect ann.post("/jobs", job_of([part, invalid])).status() == 400
    }

    expect ann.get("/jobs").int_at("items.size") == 2
  })
}

test "a radius that a part gives shares its springback with the same one from a percentage"
    with scenarios {
  with_server(() => {
    (ann, owner) = (open_shop("ann"), log_in("ann"))
    given = new_sheet(ann, [bracket("90", inside_radius: "2.56")])
    _ = measure(ann, given.text_at("id"), "90.42")
    put_material(owner, s235(percent: "16"))
    sheet = new_sheet(ann, [bracket("90"), bracket("90", inside_radius: "2.561")])
    expect summary(sheet, 0) == ["2.560", "1.70", "6.26"]
    expect summary(sheet, 1) == ["2.561", "1.50", "6.24"]
  })
}

test "a queued job keeps the radius of when it was sent" with scenarios {
  with_server(() => {
    (ann, owner) = (open_shop("ann", percent: "16"), log_in("ann"))
    waiting = submit_behind_backlog(ann, [bracket("90")])
    put_material(owner, s235(percent: "20"))

    queued = ann.get("/jobs/{waiting}")
    expect queued.text_at("status") == "queued"
    expect queued.json_at("parts.0.inside_radius_mm") == "2.560"
    release_backlog()
    expect summary(sheet_of(ann, waiting)) == ["2.560", "1.50", "6.24"]
  })
}

test "radii that are measured at once are kept apart, and bounds and deleting cover them all"
    with scenarios {
  with_server(() => {
    (ann, owner) = (open_shop("ann"), log_in("ann"))
    jobs = ["0", "16"].map(percent => {
      put_material(owner, s235(percent: percent))
      new_sheet(ann, [bracket("100")]).text_at("id")
    })

    reports = [(0, "180"), (1, "180"), (0, "180")]
    _ = simulate(only: [], () => tasks.map(reports, ((i, angle)) => measure(ann, jobs[i], angle)))
    list = ann.get("/materials/S235/springback")
    expect [0, 1].map(i => list.json_at("items.{i}.springback_deg")) == ["2.50", "2.00"]

    put_material(owner, s235(highest: "1.75"))
    pulled = ann.get("/materials/S235/springback")
    expect [0, 1].map(i => pulled.json_at("items.{i}.springback_deg")) == ["1.75", "1.75"]
    expect owner.delete("/materials/S235").status() == 204
    expect stored_rows("learned").is_empty()
  })
}

test "the angle off the die's faces is rounded with halves going up" {
  // By hand, these are 90.968°, 93.75°, 95.625°, 0° and 173.333°.
  cases: [(DieAngle, Springback, Degrees); 5] = [
    (88, 3, 90.97),
    (88, 6, 93.75),
    (90, 6, 95.63),
    (20, -10, 0),
    (170, 45, 173.33),
  ]
  for (die_angle, highest_springback, angle) in cases {
    conditions = Conditions { ..usual, setup: Setup { ..v16, die_angle } }
    expect Trial { conditions, highest_springback, travel: 0, measured: 0 }.angle_off_the_faces()
      == angle
  }
}

test "a percentage at which the sheet would have bottomed out doesn't explain a trial" {
  trial = Trial { conditions: usual, highest_springback: 3, travel: 6.92, measured: 92 }
  expect trial.fit_at(6.8) is not none and trial.fit_at(16) is none
}

test "the smallest percentage wins a tie" {
  // At this travel, 14.4% gives 117.00° and 14.5% gives 116.96°.
  trial = Trial { conditions: usual, highest_springback: 3, travel: 4.36, measured: 116.98 }
  expect trial.fit_at(14.5)?.predicted == 116.96
  expect trial.find_percent() == :found(Fit { percent: 14.4, inside_radius: 2.304, predicted: 117 })
}

test "a sheet that was bent at some percentage is explained by it, or by a smaller one" (
  conditions: Conditions,
  percent: Percent,
  share: u8,
) {
  // The first has a sharp punch, so that the percentage decides.
  punch_radius: Radius = each(0, conditions.setup.punch_radius)
  setup = at_percent(Setup { ..conditions.setup, punch_radius }, percent)
  travel = Hundredths.units(setup.deepest_stroke(1000).travel.units * Int(share) / 255)
  measured = Conditions { ..conditions, setup }.predicted(travel)
  sent = Conditions { ..conditions, setup: Setup { ..conditions.setup, punch_radius } }
  trial = Trial { conditions: sent, highest_springback: conditions.springback, travel, measured }
  match trial.find_percent() {
    :found(fit) => expect fit.predicted == measured and fit.percent <= percent
    :punch_decides => {
      wrapped = Conditions { ..conditions, setup: Setup { ..setup, inside_radius: punch_radius } }
      expect wrapped.predicted(travel) == measured
    }
    :too_sharp => {
      sharpest_bend = 180.0 - F64(setup.die_angle)
      opened = 180.0 - sharpest_bend * 90.0 / (90.0 + F64(conditions.springback))
      expect F64(measured - conditions.tolerance) < opened + 0.005_001
    }
    :no_fit => panic("its own percentage fits")
  }
}
