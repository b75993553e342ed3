// test/before_radius is the data of a server that was built before sheets had an inside radius,
// less its padding. Its shop put S235, sent a bracket, and reported 89.37° for its right angle. It
// then sent a second bracket, and the server was killed before it had solved that.
import server/scenarios { TestClient, as_user, kill, start, write_file }
import ./geometry { Setup, SetupV1 }
import ./main
import ./samples { v16 }
import ./scenes { ask_radius, measure, sheet_of }

const before_radius: [(Str, [u8])] = embed "../test/before_radius/"
const before_radius_key = "key_7879a29bff5d66f278b4b967fe4f6c00"
const measured_job = "06647b054e71f0b52ebf27cbabc59f1e"
const queued_job = "06647b054ea8a047c22ca04228231b63"

fn with_old_data(files: [(Str, [u8])], key: Str, scene: fn(TestClient)) {
  scenarios.run(main.main, autostart: false, () => {
    for (name, bytes) in files { write_file("data/{name}", bytes) }
    start([])
    scene(as_user("ann").with_header("authorization", "Bearer {key}"))
  })
}

test "old sheets and springbacks are kept, and an old queued job is solved" with scenarios {
  with_old_data(before_radius, before_radius_key, ann => {
    expect ann.get("/materials").json_at("items")
      == `[{"name":"S235","min_springback_deg":0.50,"initial_springback_deg":1.50,`
        + `"max_springback_deg":3.00,"max_step_deg":0.50,"radius_percent":0.0}]`
    expect ann.get("/materials/S235/springback").json_at("items")
      == `[{"thickness_mm":2.000,"punch_radius_mm":1.000,"inside_radius_mm":1.000,`
        + `"v_opening_mm":16.000,"shoulder_radii_mm":[1.500,1.500],"die_angle_deg":88.00,`
        + `"springback_deg":1.20,"measurements":1,"at_bound":false}]`

    expect ann.get("/jobs/{measured_job}").json_at("parts.0.bends")
      == `[{"target_deg":90.00,"depth_mm":6.92,"predicted_deg":89.97},`
        + `{"target_deg":120.00,"depth_mm":4.36,"predicted_deg":120.06},`
        + `{"target_deg":60.00,"refused":"bottoms_out","nearest_deg":89.57}]`
    for job in [measured_job, queued_job] {
      expect ann.get("/jobs/{job}").json_at("parts.0.inside_radius_mm") == "1.000"
    }

    expect sheet_of(ann, queued_job).json_at("parts.0.bends.0.depth_mm") == "6.89"

    expect ask_radius(ann, measured_job, "117", bend: 1).json_at("radius_percent") == "14.4"
    again = measure(ann, measured_job, "89.37")
    expect (again.json_at("springback_deg"), again.int_at("measurements")) == ("1.05", 2)

    kill()
    start([])
    expect ann.get("/materials/S235/springback").json_at("items") == "[{again.body}]"
  })
}

// The old bracket's shoulders are alike, so it wouldn't show if they were swapped.
test "an old setup keeps each of its sizes" {
  was = SetupV1 {
    thickness: 2,
    punch_radius: 1,
    v_opening: 16,
    die_angle: 88,
    left_shoulder: 0.5,
    right_shoulder: 3,
  }

  expect was.wrapping_its_punch() == Setup { ..v16, left_shoulder: 0.5, right_shoulder: 3 }
}

// This is the data of a server that was built before shops had an offset, less its padding. Its
// shop put S235 at 16% and a tolerance of 0.25, and sent two brackets. The server was killed before
// it had solved the second.
const before_offset: [(Str, [u8])] = embed "../test/before_offset/"
const before_offset_key = "key_092b5d01e4fd2923718672f43ad4a50e"
const done_bracket = "06647b83c35ac80075e99cb1c5c52c31"
const queued_bracket = "06647b83c389a86d4f38ff1223d75384"

test "a shop, a sheet and a queued job from before the offset are kept" with scenarios {
  with_old_data(before_offset, before_offset_key, ann => {
    expect ann.get("/shop").body == `{"tolerance_deg":0.25,"ram_offset_mm":0.00}`
    for job in [done_bracket, queued_bracket] {
      sheet = sheet_of(ann, job)
      expect sheet.json_at("parts.0.ram_offset_mm") == "0.00"
      expect sheet.json_at("parts.0.bends")
        == `[{"target_deg":90.00,"depth_mm":6.24,"predicted_deg":90.02},`
          + `{"target_deg":120.00,"depth_mm":4.11,"predicted_deg":120.06},`
          + `{"target_deg":178.00,"depth_mm":0.15,"predicted_deg":178.03},`
          + `{"target_deg":60.00,"refused":"bottoms_out","nearest_deg":89.64}]`
    }
  })
}
