import tasks
import server/scenarios { kill, start }
import ./scenes { put_offset, sign_up, with_server }

test "a shop's tolerance is half a degree until it sets its own" with scenarios {
  with_server(() => {
    (ann, bo) = (sign_up("ann"), sign_up("bo"))
    expect ann.put("/shop", `{"tolerance_deg":0.25}`).status() == 200

    kill()
    start([])
    expect ann.get("/shop").json_at("tolerance_deg") == "0.25"
    expect bo.get("/shop").json_at("tolerance_deg") == "0.50"
  })
}

test "a tolerance that's out of range or too fine is refused" with scenarios {
  with_server(() => {
    ann = sign_up("ann")
    for tolerance in ["0", "-1", "10.01", "0.125"] {
      expect ann.put("/shop", "\{\"tolerance_deg\":{tolerance}}").status() == 400
    }
  })
}

test "a shop's offset is 0 until it sets its own, and is kept if it's left out" with scenarios {
  with_server(() => {
    (ann, bo) = (sign_up("ann"), sign_up("bo"))
    expect ann.get("/shop").body == `{"tolerance_deg":0.50,"ram_offset_mm":0.00}`

    settings = `{"tolerance_deg":0.50,"ram_offset_mm":0.10}`
    expect put_offset(ann, "0.1").body == settings
    expect ann.put("/shop", `{"tolerance_deg":0.5}`).body == settings
    expect ann.get("/shop").body == settings
    expect bo.get("/shop").json_at("ram_offset_mm") == "0.00"

    for offset in ["2.00", "-2.00", "0.00"] {
      expect put_offset(ann, offset).json_at("ram_offset_mm") == offset
    }
  })
}

test "an offset that's out of range, too fine, null or alone is refused, and changes nothing"
    with scenarios {
  with_server(() => {
    ann = sign_up("ann")
    settings = ann.put("/shop", `{"tolerance_deg":0.25,"ram_offset_mm":0.1}`).body
    for offset in ["2.01", "-2.01", "0.105", "null", `"2.01"`, `"short"`, "true"] {
      expect put_offset(ann, offset).status() == 400
    }

    expect ann.put("/shop", `{"ram_offset_mm":0.2}`).status() == 400
    expect ann.get("/shop").body == settings
  })
}

test "a tolerance that's put at the same time doesn't undo a new offset" with scenarios {
  with_server(() => {
    ann = sign_up("ann")
    bodies = [`{"tolerance_deg":0.25}`, `{"tolerance_deg":0.25,"ram_offset_mm":0.1}`]
    _ = simulate(only: [], () => tasks.map_index(3, i => ann.put("/shop", bodies[i % 2])))
    expect ann.get("/shop").body == `{"tolerance_deg":0.25,"ram_offset_mm":0.10}`
  })
}
