// What a setup sheet says of the parts that were sent.
import server/scenarios
import ./scenes { bracket, log_in, new_sheet, open_shop, sheet_of, submit_job, with_server }

test "a job comes back as a setup sheet" with scenarios {
  with_server(() => {
    ann = open_shop("ann")
    shallow = bracket("90", safe_depth: "6.9")
    sheet = new_sheet(ann, [bracket("90,135,60"), shallow])
    expect sheet.json_at("parts.0.bends.0")
      == `{"target_deg":90.00,"depth_mm":6.92,"predicted_deg":89.97}`
    expect sheet.json_at("parts.0.bends.1.depth_mm") == "3.26"
    expect sheet.json_at("parts.0.bends.2")
      == `{"target_deg":60.00,"refused":"bottoms_out","nearest_deg":89.57}`
    expect sheet.json_at("parts.1.bends.0")
      == `{"target_deg":90.00,"refused":"past_safe_depth","nearest_deg":90.18}`
  })
}

// The figures in these two tests come from the formula for a die whose shoulders are alike.
test "the angle of the die's V changes the depths, and where the sheet bottoms out" with scenarios {
  with_server(() => {
    ann = open_shop("ann")
    parts = ["60", "120"].map(angle => bracket("135,70,60", die_angle: angle, safe_depth: "12"))
    sheet = new_sheet(ann, parts)
    expect sheet.json_at("parts.0.die.angle_deg") == "60.00"
    expect sheet.json_at("parts.0.bends.0")
      == `{"target_deg":135.00,"depth_mm":3.36,"predicted_deg":134.95}`
    expect sheet.json_at("parts.0.bends.1")
      == `{"target_deg":70.00,"depth_mm":9.57,"predicted_deg":70.02}`
    expect sheet.json_at("parts.0.bends.2")
      == `{"target_deg":60.00,"refused":"bottoms_out","nearest_deg":62.01}`
    expect sheet.json_at("parts.1.bends.0")
      == `{"target_deg":135.00,"depth_mm":3.16,"predicted_deg":135.01}`
    expect sheet.json_at("parts.1.bends.1")
      == `{"target_deg":70.00,"refused":"bottoms_out","nearest_deg":121.05}`
  })
}

test "a punch that's too wide for its die pinches, but can still make a slight bend"
    with scenarios {
  with_server(() => {
    ann = open_shop("ann")
    wide = bracket("90,112.05,135", punch_radius: "8", v_opening: "12", shoulders: "0,0")
    sheet = new_sheet(ann, [wide])
    expect sheet.json_at("parts.0.bends.0")
      == `{"target_deg":90.00,"refused":"pinches","nearest_deg":112.05}`
    expect sheet.json_at("parts.0.bends.1")
      == `{"target_deg":112.05,"depth_mm":1.99,"predicted_deg":112.04}`
    expect sheet.json_at("parts.0.bends.2.depth_mm") == "1.68"
  })
}

test "a job is solved to its own shop's tolerance" with scenarios {
  with_server(() => {
    (ann, bo) = (open_shop("ann"), open_shop("bo"))
    expect log_in("ann").put("/shop", `{"tolerance_deg":0.02}`).status() == 200
    (fine, coarse) = (submit_job(ann, [bracket("90")]), submit_job(bo, [bracket("90")]))
    expect sheet_of(ann, fine).json_at("parts.0.bends.0")
      == `{"target_deg":90.00,"refused":"between_steps","nearest_deg":89.97}`
    expect sheet_of(bo, coarse).json_at("parts.0.bends.0.depth_mm") == "6.92"
  })
}

test "a sheet repeats each part as it was sent" with scenarios {
  with_server(() => {
    ann = open_shop("ann")
    die = `{"v_opening_mm":20.125,"shoulder_radii_mm":[3.000,0.500],"angle_deg":85.50,"safe_depth_mm":9.25}`
    sent = `"name":"lid","material":"S235","thickness_mm":2.505,"punch_radius_mm":0.800`
    sheet = new_sheet(ann, ["\{{sent},\"die\":{die},\"targets_deg\":[180]}"])
    expect sheet.json_at("parts.0")
      == "\{{sent},\"inside_radius_mm\":0.800,\"die\":{die},"
        + `"springback_deg":1.50,"tolerance_deg":0.50,"ram_offset_mm":0.00,`
        + `"bends":[{"target_deg":180.00,"depth_mm":0.00,"predicted_deg":180.00}]}`
  })
}
