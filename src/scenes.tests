// Helpers for the tests that run the real server on a simulated network, disk and clock.
import server/scenarios { Reply, TestClient, anonymous, as_user }
import ./main

pub const steel = """
  \{"min_springback_deg":1,"initial_springback_deg":1.5,"max_springback_deg":3,"max_step_deg":0.5}
  """

pub fn with_server(scene: fn()) { scenarios.run(main.main, scene) }

pub fn sign_up(name: Str) -> TestClient {
  as_user(name).with_login(anonymous().post("/join", "name={name}&password={name}+password", :form))
}

pub fn log_in(name: Str) -> TestClient {
  as_user(name)
    .with_login(anonymous().post("/login", "name={name}&password={name}+password", :form))
}

pub fn create_key(shop: TestClient) -> Reply {
  shop.post("/keys", "label={shop.name}&password={shop.name}+password", :form)
}

pub fn with_key(name: Str, key: Reply) -> TestClient {
  as_user(name).with_header("authorization", "Bearer {key.text_at("key")}")
}
