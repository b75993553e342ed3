// These tests run the queues and the workers with no server, so that a test decides how long a part
// takes to solve. bend_jobs.tests follows jobs through the routes.
import error
import system { FakeDisk, FakeEnv }
import ./parts { Bend }
import ./samples { usual }

// Each test gets new ones, and so an empty store.
with Solvers = new_solvers(),
  Env = FakeEnv {},
  Fs, Disk, FileInfo, FileControl = FakeDisk.new(),
  StoreOperator = KeptOperator {},
  saved_state.Store = open_store()

// Acting for a shop takes the store's operator, which can only be had as the store is opened.
port StoreOperator {
  set(operator: Operator)
  get() -> Operator
}

shared type KeptOperator { operator: Operator? = none }

KeptOperator is StoreOperator {
  fn set(edit self, operator: Operator) { @operator = operator }
  fn get(self) -> Operator { @operator else panic("the store is open") }
}

fn open_store() -> saved_state.OpenStore<State> {
  opened = database.open()
  StoreOperator.set(opened.operator())
  opened
}

// Runs a scene beside the real queues, and workers that solve each part by `solve`.
fn with_workers(
  solve: concurrent fn(Part) -> Solution fails error.Error,
  scene: concurrent fn() fails error.Error,
) {
  with_workers_fed_by(() => run_jobs(StoreOperator.get()), solve, scene)
}

// The same, but `feed` hands the workers their parts, in place of the real queues.
fn with_workers_fed_by(
  feed: concurrent fn() fails error.Error,
  solve: concurrent fn(Part) -> Solution fails error.Error,
  scene: concurrent fn() fails error.Error,
) {
  _ = tasks.race(
    () => scene(),
    () => {
      _ = tasks.all(
        () => tasks.each_index(worker_count, _ => work_queue.worker(Solvers, solve)),
        () => feed(),
      )
    },
  )
}

fn solve_at_once(part: Part) -> Solution { Solution(part) }

// Time is simulated, so this costs nothing.
fn solve_slowly(part: Part) -> Solution {
  _ = tasks.sleep(1s)
  Solution(part)
}

// A test's memory has no limit, so this fails instead, as a worker does when it's full.
fn solve_without_room(_part: Part) -> Solution { fail error.other("it ran out of memory") }

port BegunJobs {
  add(name: Str)
}

shared type JobNames { names: Set<Text> = Set() }

JobNames is BegunJobs {
  fn add(edit self, name: Str) { @names.add(name) }
}

fn note_and_solve(part: Part) -> Solution {
  BegunJobs.add(part.name)
  solve_slowly(part)
}

fn right_angle(name: Str = "") -> Part {
  Part { name, material: "S235", conditions: usual, bends: [Bend { target: 90 }] }
}

// Saves a job of `size` parts for each of these shops, all at one moment. A part is named for
// its shop and job.
fn send_jobs(shops: [Text], id: Str, size: Size) {
  operator = StoreOperator.get()
  for shop in shops {
    part = right_angle("{shop}/{id}")
    database.change(rules.no_caller(), (state, tx) => {
      tx.act_for(operator, shop)
      state.jobs.insert((shop, id), Private(shop, Job { created_at: tx.now }))
      for index in 0..size { state.parts.insert((shop, id, index), Private(shop, part)) }
      enqueue(edit tx, id, size)
    })
  }
}

fn is_done(shop: Str, id: Str) -> Bool {
  viewer = access.writer_for(saved_state.fake_tx(shop, Moment.epoch()))
  viewer.job(database.state(), id) is some(job) and job.is_solved
}

fn becomes_done(shop: Str, id: Str, patience: Duration) -> Bool {
  deadline = Clock.monotonic() + patience
  while not is_done(shop, id) and Clock.monotonic() < deadline { _ = tasks.sleep(1s) }
  is_done(shop, id)
}

// Earlier builds used the library's usual waits, and each job's next try is saved with it.
fn expect_solved_after_upgrade(shortage: Duration) {
  send_jobs(["ann"], "repair", 1)
  _ = tasks.race(
    () => { _ = tasks.sleep(shortage) },
    () => SmallJobs {}.run_calls(database, :exact, _ => fail error.other("it ran out of memory")),
  )

  with_workers(solve_at_once, () => { expect becomes_done("ann", "repair", 1m) })
}

type Shortage = Int where 0 <= it <= 3_600  // in seconds

test "one part doesn't wait for another shop's backlog" {
  backlog = List.filled(20, right_angle())
  with_workers_fed_by(
    () => tasks.each_index(20, _ => {
      _ = solve_parts("ann", backlog) catch _ { return }
    }),
    solve_slowly,
    () => {
      _ = tasks.sleep(2.5s)
      sent = Clock.monotonic()
      _ = solve_parts("bo", [right_angle()])

      // Ann has 80 parts in line, and Bo's is taken by one of the next workers to be free.
      expect Clock.monotonic() - sent == 1.5s
    },
  )
}

// Many busy shops share the workers, which stretches each one's job as these slow workers do.
test "a job that needs minutes of the workers' time is solved in one try" {
  database.change(rules.no_caller(), (_, tx) => enqueue(edit tx, "job", 1_000))
  with_workers_fed_by(
    () => LargeJobs {}.run_calls(database, :exact, options: pacing(:large), _ => {
      _ = solve_parts("ann", List.filled(1_000, right_angle()))
    }),
    solve_slowly,
    () => { _ = tasks.sleep(251s) },
  )

  expect database.jobs().count(LargeJobs {}) == 0
}

test "a one-piece job waits for about 20 parts from each busy shop at most, whatever they've sent" {
  set_time_limit(120s)
  (shop_count, size) = (each(1, 10, 300), each(1, 20, 21, 100))
  busy = List.filled_by(shop_count, i => "busy {i}")
  with_workers(solve_slowly, () => {
    for id in ["first", "second"] { send_jobs(busy, id, size) }
    _ = tasks.sleep(2.5s)

    send_jobs(["small"], "repair", 1)
    patience = 1s * (25 * shop_count / worker_count)
    expect becomes_done("small", "repair", patience)
  })
}

test "a job of 50 parts is done before any of 20 busy shops' largest" {
  busy = List.filled_by(20, i => "busy {i}")
  with_workers(solve_slowly, () => {
    send_jobs(busy, "batch", 1_000)
    _ = tasks.sleep(2.5s)

    send_jobs(["small"], "order", 50)
    expect becomes_done("small", "order", 3m)
    expect not busy.any(shop => is_done(shop, "batch"))
  })
}

// A job's parts are in memory from when it's begun until it's done, at up to 4 KB each.
test "at most 10,000 parts are in hand at once, however many shops are busy"
    with BegunJobs = JobNames {} {
  set_time_limit(120s)
  (shop_count, size) = each((300, 20), (300, 100), (60, 200), (12, 1_000))
  busy = List.filled_by(shop_count, i => "busy {i}")
  with_workers(note_and_solve, () => {
    for id in ["first", "second"] { send_jobs(busy, id, size) }
    for _ in 0..10 {
      _ = tasks.sleep(30s)
      in_hand = BegunJobs.names.keys().count(name => {
        (shop, some(id)) = name.cut('/') else panic("a part is named for its shop and job")
        not is_done(shop, id)
      })

      expect 0 < in_hand * size <= 10_000
    }
  })
}

test "jobs that were stuck for ten minutes are solved within a minute of a restart" {
  with_workers(solve_without_room, () => {
    send_jobs(["ann"], "batch", 1_000)
    _ = tasks.sleep(10m)
    expect not is_done("ann", "batch")
  })

  with_workers(solve_at_once, () => { expect becomes_done("ann", "batch", 1m) })
}

test "every size of job is solved within a minute of there being room, however long that took" (
  seconds: Shortage,
) {
  set_time_limit(120s)
  shops: List<Text> = ["ann", "bo"]
  sizes = [1, 21, 201]
  room_at = Clock.monotonic() + 1s * seconds
  with_workers(
    part => if Clock.monotonic() < room_at { solve_without_room(part) } else { Solution(part) },
    () => {
      for size in sizes { send_jobs(shops, "{size}", size) }
      _ = tasks.sleep(1s * seconds + 1m)
      expect sizes.all(size => shops.all(shop => is_done(shop, "{size}")))
    },
  )
}

test "a job that an earlier build put off for minutes is solved within one of the upgrade" (
  seconds: Shortage,
) {
  set_time_limit(120s)
  expect_solved_after_upgrade(1s * seconds)
}

test "an upgrade doesn't wait for a job that was just put off by 64 s, or by ten minutes" {
  expect_solved_after_upgrade(each(64s, 1_024s))
}
