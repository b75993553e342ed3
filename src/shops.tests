import server/scenarios { kill, start }
import ./scenes { sign_up, with_server }

test "a shop's tolerance is half a degree until it sets its own" with scenarios {
  with_server(() => {
    (ann, bo) = (sign_up("ann"), sign_up("bo"))
    expect ann.put("/shop", `{"tolerance_deg":0.25}`).status() == 200

    kill()
    start([])
    expect ann.get("/shop").json_at("tolerance_deg") == "0.25"
    expect bo.get("/shop").json_at("tolerance_deg") == "0.50"
  })
}

test "a tolerance that's out of range or too fine is refused" with scenarios {
  with_server(() => {
    ann = sign_up("ann")
    for tolerance in ["0", "-1", "10.01", "0.125"] {
      expect ann.put("/shop", "\{\"tolerance_deg\":{tolerance}}").status() == 400
    }
  })
}
