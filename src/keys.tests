import server/scenarios
import ./scenes { create_key, open_as_owner, s235, sign_up, with_key, with_server }

test "a key works until it's revoked" with scenarios {
  with_server(() => {
    ann = sign_up("ann")
    key = create_key(ann)
    expect with_key("ann", key).get("/shop").status() == 200

    listed = ann.get("/keys")
    expect listed.text_at("items.0.id") == key.text_at("id")
    expect not listed.contains(key.text_at("key"))

    expect ann.delete("/keys/{key.text_at("id")}").status() == 204
    expect with_key("ann", key).get("/shop").status() == 401
  })
}

test "a session can't create a key without the password" with scenarios {
  with_server(() => {
    expect sign_up("ann").post("/keys", `{"label":"planner"}`).status() == 403
  })
}

test "a key can't change the shop's settings or its keys" with scenarios {
  with_server(() => {
    ann = open_as_owner("ann")
    key = create_key(ann)
    planner = with_key("ann", key)
    expect planner.get("/materials").int_at("items.size") == 1
    expect planner.put("/shop", `{"tolerance_deg":10}`).status() == 401
    expect planner.put("/materials/S235", s235()).status() == 401
    expect planner.delete("/materials/S235").status() == 401
    expect planner.post("/keys", `{"label":"spare","password":"ann password"}`).status() == 401
    expect planner.delete("/keys/{key.text_at("id")}").status() == 401
  })
}
