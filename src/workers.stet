// Solves jobs in the background, fairly among shops.
//
// There are two queues. `Unsolved` is in the store, so an accepted job outlasts a crash. It hands a
// job's parts to `Solvers` a few at a time, so a small job doesn't wait for a large one to end.
import json { Json }
import runtime
import sha256
import tasks
import server/http
import server/jobs
import server/private_rows { Private }
import server/saved_state { Tx }
import server/work_queue
import ./access
import ./parts { Part }
import ./state { Job, State, database }

const worker_count = 4
const max_running_jobs = 256

// A shop that sends many jobs doesn't take more of the places for running ones.
const pacing = jobs.Options {
  max_concurrent: max_running_jobs,
  max_concurrent_per_owner: 2,
  give_up: :not_ever,
}

pub locked port Solvers = work_queue.Queue<Part, Part>

// It has room for every part that the running jobs can offer at once.
pub fn new_solvers() -> work_queue.Queue<Part, Part> {
  work_queue.new(max_running_jobs * worker_count, reserve: 0)
}

pub data JobKey { shop: Text, id: Text }
pub JobKey is Json { is_saved = true }

type Unsolved {}

Unsolved is jobs.Queue {
  name = "unsolved"
  Value = JobKey
}

// Call this in the change that saves the job.
pub fn enqueue(edit tx: Tx, id: Str) {
  shop = copy tx.user_id
  Unsolved {}.add(edit tx, shop, JobKey { shop, id })
}

pub fn start(edit router: http.Router<Text>) {
  router.background(() => {
    tasks.each_index(worker_count, _ => work_queue.worker(Solvers, part => part.solved()))
  })

  database.background(edit router, operator => {
    Unsolved {}.run(
      database,
      :exact,
      solve_job,
      options: pacing,
      save: (state, tx, key, solved) => {
        tx.act_for(operator, key.shop)
        save(edit state, tx, key.id, solved)
      },
    )
  })
}

fn solve_job(job: jobs.Job<JobKey>) -> List<Part> {
  solve_parts(job.value.shop, access.worker_for(job).parts(database.state(), job.value.id))
}

fn solve_parts(shop: Str, unsolved: [Part]) -> List<Part> {
  runtime.set_tenant(tenant_number(shop))
  tasks.map(unsolved, max_tasks: worker_count, part => work_queue.call(Solvers, part))
}

// The queue tells shops apart by a number that isn't 0.
fn tenant_number(shop: Str) -> Int {
  Int(sha256.sha256(shop).be32(0) else panic("a hash has 32 bytes")) + 1
}

fn save(edit state: State, tx: Tx, id: Str, solved: [Part]) {
  job = access.writer_for(tx).job(state, id) else return  // It was deleted while it waited.
  state.jobs.put((tx.user_id, id), Private(tx.user_id, Job { ..job, is_solved: true }))
  for index, part in solved {
    state.parts.put((tx.user_id, id, index), Private(tx.user_id, part))
  }
}
