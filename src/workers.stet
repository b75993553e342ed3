// Solves jobs in the background, fairly among shops.
//
// A job waits in the store, so it outlasts a crash. Once it has one of the places for running jobs,
// it hands its parts to `Solvers` a few at a time. Each size of job has a queue and places of its
// own, so that none waits for a much larger one to end.
import json { Json }
import runtime
import sha256
import tasks
import server/http
import server/jobs
import server/private_rows { Private }
import server/rules
import server/saved_state { Operator, Tx }
import server/work_queue
import ./access { Viewer }
import ./parts { Part, Solution }
import ./state { Job, PartTable, State, database }

const worker_count = 4

// A running job keeps its parts and their solutions in memory, which is 4 MB for the largest. More
// places wouldn't solve jobs any faster, since these keep the workers busy.
table JobSize | places: Size {
  small       | 64
  medium      | 16
  large       | 4
}

table job_size(part_count: Size) -> JobSize {
  0..=20   => :small
  21..=200 => :medium
  else     => :large
}

// A shop that sends many jobs doesn't take more of the places. A try has no time limit, since busy
// shops stretch each other's jobs, and one that's cut off starts over. Tries fail while the
// memory is full, so the longest wait between them is how long the server may idle once there's
// room.
fn pacing(size: JobSize) -> jobs.Options {
  jobs.Options {
    waits: jobs.doubling(1s, 30s),
    max_concurrent: size.places,
    max_concurrent_per_owner: 2,
    give_up: :not_ever,
    try_timeout: forever,
  }
}

pub locked port Solvers = work_queue.Queue<Part, Solution>

// It has room for every part that the running jobs can offer at once.
pub fn new_solvers() -> work_queue.Queue<Part, Solution> {
  work_queue.new(JobSize.all.sum(size => size.places) * worker_count, reserve: 0)
}

pub data JobKey { shop: Text, id: Text }
pub JobKey is Json { is_saved = true }

type SmallJobs {}
type MediumJobs {}
type LargeJobs {}

SmallJobs is jobs.Queue {
  name = "unsolved_small"
  Value = JobKey
}

MediumJobs is jobs.Queue {
  name = "unsolved_medium"
  Value = JobKey
}

// Queued jobs are saved under their queue's name, and renaming it would leave them unsolved. This
// one keeps the name that it had when it was the only queue.
LargeJobs is jobs.Queue {
  name = "unsolved"
  Value = JobKey
}

// Call this in the change that saves the job.
pub fn enqueue(edit tx: Tx, id: Str, part_count: Size) {
  shop = copy tx.user_id
  key = JobKey { shop, id }
  match job_size(part_count) {
    :small => SmallJobs {}.add(edit tx, shop, key)
    :medium => MediumJobs {}.add(edit tx, shop, key)
    :large => LargeJobs {}.add(edit tx, shop, key)
  }
}

pub fn start(edit router: http.Router<Text>) {
  router.background(() => {
    tasks.each_index(worker_count, _ => work_queue.worker(Solvers, part => Solution(part)))
  })

  database.background(edit router, operator => run_jobs(operator))
}

fn run_jobs(operator: Operator) {
  _ = tasks.all(
    () => run_queue(SmallJobs {}, :small, operator),
    () => run_queue(MediumJobs {}, :medium, operator),
    () => run_queue(LargeJobs {}, :large, operator),
  )
}

fn run_queue<Q: jobs.Queue of JobKey>(queue: Q, size: JobSize, operator: Operator) {
  retry_put_off_jobs(queue)
  queue.run(database, :exact, solve_job, options: pacing(size), save: (state, tx, key, solved) => {
    tx.act_for(operator, key.shop)
    save(edit state, tx, key.id, solved)
  })
}

// A job's next try is saved with it, and an earlier build may have put that ten minutes away. This
// may itself run out of memory or disk, which mustn't keep the queue from running.
fn retry_put_off_jobs<Q: jobs.Queue of JobKey>(queue: Q) {
  tasks.isolated(
    () => database.change(rules.no_caller(), (_, tx) => queue.retry_all_now(edit tx))
  ) catch e {
    Log.line("jobs that had failed keep the times of their next tries: {e}")
  }
}

fn solve_job(job: jobs.Job<JobKey>) -> List<Solution> {
  solve_parts(job.value.shop, access.worker_for(job).parts(database.state(), job.value.id))
}

fn solve_parts(shop: Str, unsolved: [Part]) -> List<Solution> {
  runtime.set_tenant(tenant_number(shop))
  tasks.map(unsolved, max_tasks: worker_count, part => work_queue.call(Solvers, part))
}

// The queue tells shops apart by a number that isn't 0.
fn tenant_number(shop: Str) -> Int {
  Int(sha256.sha256(shop).be32(0) else panic("a hash has 32 bytes")) + 1
}

fn save(edit state: State, tx: Tx, id: Str, solved: [Solution]) {
  viewer = access.writer_for(tx)
  job = viewer.job(state, id) else return  // It was deleted while it waited.
  state.jobs.put((tx.user_id, id), Private(tx.user_id, Job { ..job, is_solved: true }))
  fill_in(edit state.parts, viewer, id, solved)
}

// Replaces each of the job's parts with its solution.
fn fill_in(edit parts: PartTable, viewer: Viewer, id: Str, solved: [Solution]) {
  claim every key: (Text, Text, Int) {
    if key.0 == viewer.shop_id() and key.1 == id and (old parts).row(key) is some(was) {
      parts.row(key) is some(now) and is_filled_in(viewer, was, now, solved.get(key.2))
    } else {
      parts.row(key) == (old parts).row(key)
    }
  }

  keys = parts.keys_in(:under((viewer.shop_id(), id)))
  for done, key in keys {
    invariant every other: (Text, Text, Int) {
      if keys[..done].has(other) and (old parts).row(other) is some(was) {
        parts.row(other) is some(now) and is_filled_in(viewer, was, now, solved.get(other.2))
      } else {
        parts.row(other) == (old parts).row(other)
      }
    }

    sent = viewer.open(parts.get(key) else panic("its key was just listed"))
    part = solved[key.2].part
    if part.unsolved() != sent { panic("a job's solutions are in the order of its parts") }
    parts.put(key, Private(viewer.shop_id(), part))
    prove parts.row(key) is some(now)
      and (old parts).row(key) is some(was)
      and is_filled_in(viewer, was, now, solved.get(key.2))
  }
}

spec fn is_filled_in(
  viewer: Viewer,
  was: Private<Part>,
  now: Private<Part>,
  solved: Solution?,
) -> Bool {
  solved is some(solution)
    and solution.part.is_solved()
    and viewer.peek(now) == solution.part
    and viewer.peek(was) == solution.part.unsolved()
}
