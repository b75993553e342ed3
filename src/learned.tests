import tasks
import server/scenarios { Reply, kill, start }
import ./scenes {
  bracket, create_key, forget, log_in, measure, new_sheet, open_as_owner, open_shop, put_material,
  put_offset, release_backlog, s235, sheet_at, sheet_of, sign_up, solved_job, springback_for,
  submit_behind_backlog, with_key, with_server,
}
import ./units { Angle, Degrees, Percent }

fn thicknesses(page: Reply) -> List<Text> {
  List.filled_by(page.int_at("items.size"), i => page.json_at("items.{i}.thickness_mm"))
}

test "springbacks are listed in pages, thinnest first" with scenarios {
  with_server(() => {
    ann = open_shop("ann", percent: "16")
    parts = ["3", "1", "2"].map(thickness => bracket("120", thickness: thickness))
    job = new_sheet(ann, parts).text_at("id")
    for part in 0..3 {
      expect measure(ann, job, "120.5", part: part).status() == 200
    }

    path = "/materials/S235/springback"
    first = ann.get("{path}?limit=2")
    expect thicknesses(first) == ["1.000", "2.000"]
    second = ann.get("{path}?limit=2&from={first.text_at("next")}")
    expect thicknesses(second) == ["3.000"] and second.json_at("next") == "null"
    for limit in [0, 201] { expect ann.get("{path}?limit={limit}").status() == 400 }
  })
}

test "a shop can forget what a wrong offset taught, so that it isn't corrected twice"
    with scenarios {
  with_server(() => {
    (ann, part) = (open_as_owner("ann", percent: "16"), bracket("90,120"))
    b = sheet_at(ann, "0", [part])
    reports = List.filled_by(5, _ => measure(ann, b.text_at("id"), "91.30"))
    expect reports[4].json_at("springback_deg") == "2.76"
    put_material(ann, s235(percent: "16"), name: "S355")
    other = sheet_at(ann, "0", [bracket("90,120", material: "S355")]).text_at("id")
    expect measure(ann, other, "90.42").json_at("springback_deg") == "1.70"

    twice = sheet_at(ann, "0.1", [part])
    expect twice.json_at("parts.0.bends.0")
      == `{"target_deg":90.00,"refused":"bottoms_out","nearest_deg":90.87}`
    expect twice.json_at("parts.0.bends.1.depth_mm") == "4.27"

    expect [forget(with_key("ann", create_key(ann))), forget(sign_up("bo"))] == [401, 404]
    expect forget(ann, "S275") == 404
    expect ann.get("/materials/S235/springback").int_at("items.size") == 1
    materials = ann.get("/materials").body
    expect [forget(ann), forget(ann)] == [204, 204]

    for _ in 0..2 {
      expect ann.get("/materials/S235/springback").int_at("items.size") == 0
      expect ann.get("/materials").body == materials
      expect ann.get("/materials/S355/springback").json_at("items.0.springback_deg") == "1.70"
      for sheet in [b, twice] {
        expect ann.get("/jobs/{sheet.text_at("id")}").body == sheet.body
      }

      expect new_sheet(ann, [part]).json_at("parts.0.bends")
        == `[{"target_deg":90.00,"depth_mm":6.34,"predicted_deg":90.02},`
          + `{"target_deg":120.00,"depth_mm":4.21,"predicted_deg":120.06}]`
      kill()
      start([])
    }
  })
}

type Choice = first | second
type PastEvent = report(material: Choice, bend: Choice, angle: Angle) | percent(Percent) | offset
type Past = List<PastEvent> where it.size <= 8

// Bo does all that Ann does, except for measuring S235.
test "once a springback is forgotten, new sheets are those of a shop that never measured it" (
  past: Past,
) with scenarios {
  with_server(() => {
    (ann, bo) = (open_as_owner("ann"), open_as_owner("bo"))
    other = bracket("100,120", material: "S235J")
    parts = [
      bracket("100,120"),
      bracket("100,120", thickness: "1"),
      bracket("100,120", inside_radius: "2"),
      other,
    ]
    for shop in [ann, bo] { put_material(shop, s235(), name: "S235J") }

    for event in past {
      match event {
        :report(:first, bend, angle) => for part in parts[..3] {
          job = new_sheet(ann, [part]).text_at("id")
          expect measure(ann, job, "{angle}", Int(bend)).status() == 200
        }
        :report(:second, bend, angle) => for shop in [ann, bo] {
          job = new_sheet(shop, [other]).text_at("id")
          expect measure(shop, job, "{angle}", Int(bend)).status() == 200
        }
        :percent(percent) => for shop in [ann, bo] {
          put_material(shop, s235(percent: "{percent}"))
        }
        :offset => for shop in [ann, bo] { expect put_offset(shop, "0.1").status() == 200 }
      }
    }

    expect forget(ann) == 204
    sheets = [ann, bo].map(shop => new_sheet(shop, parts).json_at("parts"))
    expect sheets[0] == sheets[1]
    expect ann.get("/materials/S235/springback").int_at("items.size") == 0
  })
}

test "forgetting a springback leaves a queued job as it was sent" with scenarios {
  with_server(() => {
    (ann, owner) = (open_shop("ann"), log_in("ann"))
    _ = measure(ann, solved_job(ann), "100.8")
    waiting = submit_behind_backlog(ann, [bracket("100")])
    expect forget(owner) == 204
    expect ann.get("/jobs/{waiting}").text_at("status") == "queued"

    release_backlog()
    expect sheet_of(ann, waiting).json_at("parts.0.bends.0.depth_mm") == "6.02"
  })
}

test "measurements that race a forgetting are either forgotten or start afresh" with scenarios {
  with_server(() => {
    (ann, owner) = (open_shop("ann"), log_in("ann"))
    job = solved_job(ann)
    _ = measure(ann, job, "0")
    (_, status, _) = simulate(
      only: [],
      () => tasks.all(
        () => measure(ann, job, "180"),
        () => forget(owner),
        () => measure(ann, job, "180"),
      ),
    )

    expect status == 204
    list = ann.get("/materials/S235/springback")
    kept = if list.int_at("items.size") == 0 { 0 } else { list.int_at("items.0.measurements") }
    expect springback_for(ann, bracket("100")) == ["1.50", "2.00", "2.50"][kept]
  })
}

fn standing(reply: Reply, at: Str = "") -> (Text, Text) {
  (reply.json_at("{at}springback_deg"), reply.json_at("{at}at_bound"))
}

test "a springback that's held at a bound says so, until the bound is moved" with scenarios {
  with_server(() => {
    ann = open_as_owner("ann", percent: "16")
    expect put_offset(ann, "0.1").status() == 200
    job = new_sheet(ann, [bracket("90,120")]).text_at("id")
    _ = measure(ann, job, "91.3")
    expect forget(ann) == 204

    rising = List.filled_by(3, _ => measure(ann, job, "99"))
    expect rising[0].int_at("measurements") == 1
    expect rising.map(it => standing(it))
      == [("2.00", "false"), ("2.50", "false"), ("3.00", "true")]
    expect standing(ann.get("/materials/S235/springback"), "items.0.") == ("3.00", "true")

    put_material(ann, s235(highest: "5", percent: "16"))
    expect standing(ann.get("/materials/S235/springback"), "items.0.") == ("3.00", "false")
    falling = List.filled_by(5, _ => standing(measure(ann, job, "80")))
    expect falling[3..] == [("1.00", "false"), ("0.50", "true")]
  })
}

test "a step of 0 counts measurements and learns nothing, which isn't being at a bound"
    with scenarios {
  with_server(() => {
    ann = open_as_owner("ann", percent: "16")
    put_material(ann, s235(step: "0"))
    job = new_sheet(ann, [bracket("90")]).text_at("id")
    replies = List.filled_by(2, _ => measure(ann, job, "99"))
    expect standing(replies[1]) == ("1.50", "false") and replies[1].int_at("measurements") == 2

    put_material(ann, s235(lowest: "1.5", initial: "1.5", highest: "1.5"))
    expect standing(ann.get("/materials/S235/springback"), "items.0.") == ("1.50", "true")
  })
}

// There are few springbacks, so that bounds often meet each other and what was learned.
type Halves = Int where -2 <= it <= 4
type BoundStep = report(setup: Choice, is_too_open: Bool) | put(Halves, Halves, Halves)
type BoundSteps = List<BoundStep> where it.size <= 12

fn expect_flag(reply: Reply, at: Str, bounds: [Springback; 2]) {
  (springback, at_bound) = standing(reply, at)
  expect at_bound == "{bounds.any(bound => "{bound}" == springback)}"
}

test "each reply and entry is at a bound just when it equals today's lowest or highest" (
  steps: BoundSteps,
) with scenarios {
  with_server(() => {
    (ann, owner) = (open_shop("ann"), log_in("ann"))
    parts = [bracket("120"), bracket("120", inside_radius: "2")]
    jobs = parts.map(part => new_sheet(ann, [part]).text_at("id"))

    // One step reaches this lower bound, so every run meets one.
    put_material(owner, s235(lowest: "1"))
    var bounds: [Springback; 2] = [1, 3]
    for step in [BoundStep.report(:first, false)] + steps {
      match step {
        :report(setup, is_too_open) => {
          angle = if is_too_open { "130" } else { "110" }
          expect_flag(measure(ann, jobs[Int(setup)], angle), "", bounds)
        }
        :put(a, b, c) => {
          drawn = [a, b, c].sorted().map(halves => Degrees.units(50 * halves))
          [lowest, initial, highest] = drawn else panic("three were drawn")
          put_material(owner, s235(lowest: "{lowest}", initial: "{initial}", highest: "{highest}"))
          bounds = [lowest, highest]
        }
      }

      list = ann.get("/materials/S235/springback")
      for i in 0..list.int_at("items.size") { expect_flag(list, "items.{i}.", bounds) }
    }
  })
}
