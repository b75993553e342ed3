// Checks the built server, for what a simulation can't show: real sockets and files, the largest
// jobs, the memory that they need, and how long a small job takes beside them.
import exec
import json { Json }
import tasks
import unix
import web
import ./driver {
  Die, Job, NewJob, NewPart, most_bends, most_parts, open_shop, queued_count, sheet_of, start,
  submit,
}

data Fit is Json { predicted_deg: F64 }

const most_springbacks = 10_000
const backlog_jobs = 30
const small_jobs = 9
const crowd_shops = 300

// A time limit alone would let a fast machine solve the whole backlog first, so this also measures
// each wait by how many of the large jobs ended during it.
fn check_fairness(busy: web.Client, small: web.Client) {
  var ended = List<Int>()
  for _ in 0..small_jobs {
    (queued, sent) = (queued_count(busy), Clock.monotonic())
    _ = sheet_of(small, submit(small, 1, 1))
    waited = Clock.monotonic() - sent
    if waited > 5s { panic("one part took {waited} behind a backlog") }
    ended.push(queued - queued_count(busy))
  }

  if queued_count(busy) < backlog_jobs / 2 {
    panic("most of the backlog was solved before the small jobs")
  }

  // A large job may end by chance, above all on a slow disk, but not that often.
  if ended.count(count => count == 0) < small_jobs / 3 {
    panic("small jobs waited for large ones to end")
  }
}

fn check_one_backlog() {
  var server = start("backlog")
  (busy, small) = (open_shop("busy"), open_shop("small"))

  backlog = tasks.map_index(backlog_jobs, _ => submit(busy, most_parts, most_bends))
  check_fairness(busy, small)

  // The rest of the backlog is solved after a crash.
  _ = exec.stop(server, :kill, 0s)
  server = start("backlog")
  for id in backlog {
    depths = sheet_of(busy, id).parts.sum(part => part.bends.count(it => it.depth_mm is not none))
    if depths != most_parts * most_bends { panic("a sheet lacks some depths") }
  }

  trial = json.object().put("part", most_parts - 1).put("bend", 20).put("angle_deg", 117)
  fit = busy.post_json<Fit>("/jobs/{backlog[0]}/radius", trial.finish())
  if (fit.predicted_deg - 117.0).abs() > 0.05 { panic("a trial on the largest job didn't fit") }

  _ = busy.request("/jobs/{backlog[0]}", web.Request { method: "DELETE" })

  // On Windows, :term is a kill.
  stopped = exec.stop(server, :term, 10s)
  if stopped is not :exited(0) and Process.system() is not :windows {
    panic("the server didn't stop cleanly")
  }
}

// Opens that many shops, and then has each send one of the largest jobs.
fn busy_shops(count: Size) -> List<web.Client> {
  shops = tasks.map_index(count, max_tasks: 4, i => open_shop("busy{i}"))
  _ = tasks.map(shops, max_tasks: 8, shop => submit(shop, most_parts, most_bends))
  shops
}

fn check_many_backlogs() {
  server = start("crowd")
  (small, crowd) = (open_shop("small"), busy_shops(crowd_shops))

  sent = Clock.monotonic()
  _ = sheet_of(small, submit(small, 1, 1))
  waited = Clock.monotonic() - sent
  if waited > 5s { panic("one part took {waited} behind many shops' backlogs") }
  if crowd.sum(shop => queued_count(shop)) < crowd_shops / 2 {
    panic("most of the backlogs were solved before the small job")
  }

  _ = exec.stop(server, :kill, 0s)
}

// These sheets take under a third of the memory, but solving them all at once would take more
// than there is.
fn check_little_memory() {
  server = start("little_memory", memory: "256M")
  crowd = busy_shops(64)
  deadline = Clock.monotonic() + 2m
  while crowd.any(shop => queued_count(shop) > 0) {
    if Clock.monotonic() > deadline { panic("jobs that fit in memory weren't solved") }
    _ = tasks.sleep(100ms)
  }

  _ = exec.stop(server, :kill, 0s)
}

// Fills the quota of springbacks, from jobs whose parts all have different dies.
fn check_forgetting() {
  server = start("forgetting")
  shop = open_shop("measurer")
  ids = List.filled_by(most_springbacks / most_parts + 1, job => {
    parts = List.filled_by(most_parts, part => {
      (v_opening_mm, shoulder_radii_mm) = (30 + part % 100, [job, 20 + part / 100])
      die = Die { v_opening_mm, shoulder_radii_mm, safe_depth_mm: 100 }
      NewPart { name: "", die, targets_deg: [120] }
    })

    sheet_of(shop, shop.post_json<Job>("/jobs", json.encode(NewJob { parts })).id).id
  })

  statuses = tasks.map_index(most_springbacks, max_tasks: 32, i => {
    measure(shop, ids[i / most_parts], i % most_parts)
  })

  if statuses.any(status => status != 200) { panic("a measurement within the quota was refused") }
  if measure(shop, ids[ids.size - 1], 0) != 409 { panic("the quota of springbacks isn't full") }
  _ = shop.request("/materials/S235/springback", web.Request { method: "DELETE" })
  if measure(shop, ids[ids.size - 1], 0) != 200 { panic("forgetting didn't free the quota") }
  _ = exec.stop(server, :kill, 0s)
}

// Returns the reply's status.
fn measure(shop: web.Client, id: Str, part: Int) -> Int {
  body = json.object().put("part", part).put("bend", 0).put("angle_deg", 121).finish()
  sent = shop.send("/jobs/{id}/measurements", web.Request { method: "POST", body: :json(body) })
  Int(sent.status() else panic("a measurement got no reply"))
}

fn main() {
  check_one_backlog()
  check_many_backlogs()
  check_little_memory()
  check_forgetting()
}
