// Keeps the built server's memory full for ten minutes, and checks that solving resumes once
// there's room. Run it in an empty folder, with PROGRAM, PORT and URL set as for the scripts in
// test/. Its argument says how room is made: `restart` or `delete`.
import exec
import tasks
import web
import ../test/driver {
  Job, jobs_of, most_bends, most_parts, open_shop, queued_count, start, submit,
}

fn fill_memory() -> List<web.Client> {
  shops = List.filled_by(4, i => open_shop("busy{i}"))
  accepted = tasks.map(shops, shop => List.filled_by(100, _ => is_accepted(shop)).count(it => it))
  _ = tasks.sleep(10m)

  if accepted.sum() == 400 { panic("no job was refused") }
  if shops.map(shop => jobs_of(shop).size) != accepted { panic("an accepted job is missing") }
  if queued(shops) < accepted.sum() / 2 { panic("most jobs were solved") }
  shops
}

fn is_accepted(shop: web.Client) -> Bool {
  _ = submit(shop, most_parts, most_bends) catch _ { return false }
  true
}

fn queued(shops: [web.Client]) -> Int { shops.sum(shop => queued_count(shop)) }

// `waiting` jobs were queued when room was made, at `since`.
fn check_resumes(shops: [web.Client], waiting: Int, since: MonotonicTime) {
  while queued(shops) == waiting {
    if Clock.monotonic() - since > 1m { panic("no job was solved within a minute") }
    _ = tasks.sleep(100ms)
  }

  Console.print("solving resumed after {Clock.monotonic() - since}")
  while queued(shops) > 0 {
    if Clock.monotonic() - since > 5m { panic("some jobs weren't solved") }
    _ = tasks.sleep(1s)
  }

  Console.print("all {waiting} jobs were done after {Clock.monotonic() - since}")
}

fn check_restart() {
  var server = start("restart", memory: "256M")
  bystander = open_shop("bystander")
  shops = fill_memory()

  // A shop can still forget a springback and shut out a thief.
  _ = bystander.request("/materials/S235/springback", web.Request { method: "DELETE" })
  _ = bystander.request("/logout_all", web.Request { method: "POST" })

  waiting = queued(shops)
  _ = exec.stop(server, :term, 30s)
  restarted = Clock.monotonic()
  server = start("restart", memory: "4G")
  check_resumes(shops, waiting, restarted)
  _ = exec.stop(server, :kill, 0s)
}

fn check_deleting() {
  server = start("delete", memory: "256M")
  shops = fill_memory()
  kept = shops
    .flat_map(shop => jobs_of(shop).filter(job => job.status == "queued"))
    .map(job => job.id)
    .sorted()
    .last_items(5)

  began = Clock.monotonic()
  for shop in shops {
    for job in jobs_of(shop) {
      if not kept.has(job.id) {
        _ = shop.request("/jobs/{job.id}", web.Request { method: "DELETE" })
      }
    }
  }

  if shops.sum(shop => jobs_of(shop).size) != 5 { panic("five jobs should be left") }
  check_resumes(shops, 5, began)
  _ = exec.stop(server, :kill, 0s)
}

fn main() {
  match Env.args().map(arg => "{arg}") {
    ["restart"] => check_restart()
    ["delete"] => check_deleting()
    else => panic("the argument is restart or delete")
  }
}
