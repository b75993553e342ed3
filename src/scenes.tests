// Helpers for the tests that run the real server on a simulated network, disk and clock.
import json
import tasks
import server/scenarios { Reply, TestClient, anonymous, as_user, becomes_true, set_disk_fault }
import ./main

pub fn with_server(scene: fn()) { scenarios.run(main.main, scene) }

pub fn sign_up(name: Str) -> TestClient {
  as_user(name).with_login(anonymous().post("/join", "name={name}&password={name}+password", :form))
}

pub fn log_in(name: Str) -> TestClient {
  as_user(name)
    .with_login(anonymous().post("/login", "name={name}&password={name}+password", :form))
}

pub fn create_key(shop: TestClient) -> Reply {
  shop.post("/keys", "label={shop.name}&password={shop.name}+password", :form)
}

pub fn with_key(name: Str, key: Reply) -> TestClient {
  as_user(name).with_header("authorization", "Bearer {key.text_at("key")}")
}

// Returns the owner of a new shop, which has S235.
pub fn open_as_owner(name: Str, percent: Str? = none) -> TestClient {
  owner = sign_up(name)
  put_material(owner, s235(percent: percent))
  owner
}

// The same, but returns the shop's planning software.
pub fn open_shop(name: Str, percent: Str? = none) -> TestClient {
  with_key(name, create_key(open_as_owner(name, percent)))
}

pub fn put_material(owner: TestClient, material: Str, name: Str = "S235") {
  expect owner.put("/materials/{name}", material).status() == 200
}

// Puts the default tolerance, with this offset.
pub fn put_offset(owner: TestClient, offset: Str) -> Reply {
  owner.put("/shop", "\{\"tolerance_deg\":0.5,\"ram_offset_mm\":{offset}}")
}

// README.md's S235, with any of its fields changed, and with no percentage unless one is given.
// Each number is given as its JSON, so that a test can send a bad one. None leaves a field out.
pub fn s235(
  lowest: Str = "0.5",
  initial: Str = "1.5",
  highest: Str = "3",
  step: Str = "0.5",
  percent: Str? = none,
) -> Text {
  material = json.object()
    .raw("min_springback_deg", lowest)
    .raw("initial_springback_deg", initial)
    .raw("max_springback_deg", highest)
    .raw("max_step_deg", step)
  with_field(material, "radius_percent", percent).finish()
}

// README.md's bracket, likewise. `targets` is a list such as "90,135".
pub fn bracket(
  targets: Str,
  name: Str = "bracket",
  material: Str = "S235",
  thickness: Str = "2",
  punch_radius: Str = "1",
  inside_radius: Str? = none,
  v_opening: Str = "16",
  shoulders: Str = "1.5,1.5",
  die_angle: Str? = none,
  safe_depth: Str? = "8",
) -> Text {
  var die = json.object().raw("v_opening_mm", v_opening).raw("shoulder_radii_mm", "[{shoulders}]")
  die = with_field(die, "angle_deg", die_angle)
  die = with_field(die, "safe_depth_mm", safe_depth)

  part = json.object()
    .put("name", name)
    .put("material", material)
    .raw("thickness_mm", thickness)
    .raw("punch_radius_mm", punch_radius)
    .object("die", die)
    .raw("targets_deg", "[{targets}]")
  with_field(part, "inside_radius_mm", inside_radius).finish()
}

fn with_field(take object: json.Writer, name: Str, value: Str?) -> json.Writer {
  object.raw(name, value else return object)
}

pub fn job_of(parts: [Text]) -> Text { "\{\"parts\":[{parts.join(",")}]}" }

// Returns the job's id.
pub fn submit_job(shop: TestClient, parts: [Text]) -> Text {
  reply = shop.post("/jobs", job_of(parts))
  expect reply.status() == 202
  reply.text_at("id")
}

// Waits for a job to be solved.
pub fn sheet_of(shop: TestClient, job: Str) -> Reply {
  expect becomes_true(1m, () => shop.get("/jobs/{job}").text_at("status") == "done")
  shop.get("/jobs/{job}")
}

// Sends a job, and waits for its sheet.
pub fn new_sheet(shop: TestClient, parts: [Text]) -> Reply {
  sheet_of(shop, submit_job(shop, parts))
}

// The same, once the shop has this offset.
pub fn sheet_at(owner: TestClient, offset: Str, parts: [Text]) -> Reply {
  expect put_offset(owner, offset).status() == 200
  new_sheet(owner, parts)
}

// Returns the id of a job that's done, and whose first bend is predicted at 99.97°.
pub fn solved_job(shop: TestClient) -> Text { new_sheet(shop, [bracket("100,45")]).text_at("id") }

// The springback that a new job of this part gets.
pub fn springback_for(shop: TestClient, part: Str) -> Text {
  new_sheet(shop, [part]).json_at("parts.0.springback_deg")
}

// Sends `count` jobs at once, and returns their ids. Solving takes no time in a scene, so this
// slows the disk instead. That keeps most of them queued, along with the shop's next job, until
// `release_backlog`.
pub fn hold_backlog(shop: TestClient, count: Size, parts: [Text]) -> List<Text> {
  set_disk_fault(:slow(200ms))
  tasks.map_index(count, _ => submit_job(shop, parts))
}

// Sends a job that stays queued until `release_backlog`, and returns its id.
pub fn submit_behind_backlog(shop: TestClient, parts: [Text]) -> Text {
  _ = hold_backlog(shop, 40, [bracket("135")])
  submit_job(shop, parts)
}

pub fn release_backlog() { set_disk_fault(:ok) }

// Reports the angle that a bend came out at.
pub fn measure(shop: TestClient, job: Str, angle: Str, bend: Size = 0, part: Size = 0) -> Reply {
  shop.post("/jobs/{job}/measurements", measurement(angle, bend, part))
}

// Asks which percentage explains that angle.
pub fn ask_radius(shop: TestClient, job: Str, angle: Str, bend: Size = 0) -> Reply {
  shop.post("/jobs/{job}/radius", measurement(angle, bend))
}

pub fn measurement(angle: Str, bend: Size, part: Size = 0) -> Text {
  "\{\"part\":{part},\"bend\":{bend},\"angle_deg\":{angle}}"
}

// Forgets what was learned for a material, and returns the status.
pub fn forget(shop: TestClient, material: Str = "S235") -> Int {
  shop.delete("/materials/{material}/springback").status()
}

pub fn expect_conflict(reply: Reply, code: Str) {
  expect (reply.status(), reply.text_at("error")) == (409, code)
}
