// Starts the built server and calls it, for the scripts here and in slow/.
import exec
import json { Json }
import settings
import tasks
import web

data Login is Json { name: Text, password: Text }
data Joined is Json { token: Text }
pub data Bend is Json { depth_mm: F64? }
pub data Part is Json { bends: List<Bend> }
pub data Job is Json { id: Text, status: Text, parts: List<Part> = [] }
data Jobs is Json { items: List<Job> }

pub const most_parts = 1_000
pub const most_bends = 50

// Starts the server, and waits until it says that it's ready.
pub fn start(data: Setting, memory: Setting = "2G") -> exec.Child {
  program = settings.program("PROGRAM") else panic("PROGRAM isn't set")
  options = exec.Start {
    output: :pipe,
    error: :inherit,
    settings: [
      exec.EnvVar { name: "DATA", value: data },
      exec.EnvVar { name: "STET_MEMORY", value: memory },
    ],
    overrides: exec.any_environment(),
  }

  :started(server) = exec.start(program, options) else panic("the server didn't start")
  if Exec.stream(server, :output)?.next() is none { panic("the server didn't start") }
  server
}

pub fn open_shop(name: Str) -> web.Client {
  url = settings.url("URL") else panic("URL isn't set")
  var shop = web.Client { site: web.site(url) }
  login = Login { name, password: "a long password" }
  token = shop.post_json<Joined>("/join", json.encode(login)).token
  shop.auth = web.bearer_from_secret(copy token, url)

  steel = json.object()
    .put("min_springback_deg", 1)
    .put("initial_springback_deg", 2)
    .put("max_springback_deg", 3)
    .put("max_step_deg", 1)
  _ = shop.request("/materials/S235", web.Request { method: "PUT", body: :json(steel.finish()) })
  shop
}

pub data Die is Json {
  v_opening_mm: Int = 16,
  shoulder_radii_mm: [Int; 2] = [1, 2],
  safe_depth_mm: Int = 8,
}

pub data NewPart is Json {
  name: Text,
  material: Text = "S235",
  thickness_mm: Int = 2,
  punch_radius_mm: Int = 1,
  die: Die = Die {},
  targets_deg: List<Int>,
}

pub data NewJob is Json { parts: List<NewPart> }

pub fn submit(shop: web.Client, part_count: Size, bend_count: Size) -> Text {
  part = NewPart { name: "n".repeat(200), targets_deg: List.filled_by(bend_count, i => 100 + i) }
  shop.post_json<Job>("/jobs", json.encode(NewJob { parts: List.filled(part_count, part) })).id
}

pub fn sheet_of(shop: web.Client, id: Str) -> Job {
  for _ in 0..6_000 {
    job = shop.get_json<Job>("/jobs/{id}")
    if job.status == "done" { return job }
    _ = tasks.sleep(10ms)
  }

  panic("a job wasn't solved")
}

// Returns up to 200, newest first.
pub fn jobs_of(shop: web.Client) -> List<Job> { shop.get_json<Jobs>("/jobs?limit=200").items }

pub fn queued_count(shop: web.Client) -> Int { jobs_of(shop).count(job => job.status == "queued") }
