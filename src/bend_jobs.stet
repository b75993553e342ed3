// The routes that take jobs and return their setup sheets.
import error
import server/http { Accepted, Reply, Request, Response, SignedIn }
import server/private_rows { Private }
import server/verbs { Verbs }
import ./access { Viewer }
import ./keys { keys_allowed }
import ./paging { Page, Wanted }
import ./parts { Bend, Part }
import ./solver { Conditions }
import ./state { Job, State, database }
import ./wire { JobView, NewJob, NewPart }
import ./workers

pub fn add_routes(edit router: http.Router<Text>) {
  router.with(keys_allowed, group => {
    group.with(http.Options { max_body: 4_000_000 }, large => large.write("POST /jobs", submit))
    group.read("GET /jobs", list)
    group.read("GET /jobs/:id", show)
    group.write("DELETE /jobs/:id", delete)
  })
}

fn submit(caller: SignedIn<Text>, request: Request, new: NewJob) -> Response {
  database.write(request, caller, (state, tx) => {
    (viewer, id) = (access.writer_for(tx), tx.new_id())
    for index, sent in new.parts {
      part = new_part(state, viewer, sent) else fail unknown_material(index)
      state.parts.insert((tx.user_id, id, index), Private(tx.user_id, part))
    }

    job = Job { created_at: tx.now }
    state.jobs.insert((tx.user_id, id), Private(tx.user_id, job))
    workers.enqueue(edit tx, id)
    Accepted(wire.job_view(id, job)).respond()
  })
}

// Returns none if the shop has no such material.
fn new_part(state: State, viewer: Viewer, sent: NewPart) -> Part? {
  claim (result is none) == (viewer.material(state, sent.material) is none)
  claim if result is some(part) { is_as_sent(part, sent) }
  claim if result is some(part) { part.conditions.tolerance == viewer.shop(state).tolerance }
  claim if result is some(part) and viewer.material(state, part.material) is some(material) {
    match viewer.learned(state, part.material, part.conditions.setup) {
      some(learned) => part.conditions.springback == learned.springback
      none => part.conditions.springback == material.initial
    }
  }

  material = try viewer.material(state, sent.material)
  setup = sent.setup()
  conditions = Conditions {
    setup,
    safe_depth: sent.die.safe_depth_mm,
    springback: viewer.learned(state, sent.material, setup)?.springback else material.initial,
    tolerance: viewer.shop(state).tolerance,
  }

  bends = sent.targets_deg.map(target => Bend { target })
  Part { name: sent.name, material: sent.material, conditions, bends }
}

spec fn is_as_sent(part: Part, sent: NewPart) -> Bool {
  Conditions { setup, safe_depth, .. } = part.conditions
  (part.name, part.material) == (sent.name, sent.material)
    and (setup.thickness, setup.punch_radius) == (sent.thickness_mm, sent.punch_radius_mm)
    and (setup.v_opening, setup.die_angle) == (sent.die.v_opening_mm, sent.die.angle_deg)
    and [setup.left_shoulder, setup.right_shoulder] == sent.die.shoulder_radii_mm
    and safe_depth == sent.die.safe_depth_mm
    and part.bends.size == sent.targets_deg.size
    and every i in 0..part.bends.size { part.bends[i] == Bend { target: sent.targets_deg[i] } }
}

fn unknown_material(part: Int) -> error.Error {
  refusal = error.new(422, "isn't one of the shop's materials", code: "unknown_material")
  error.with_field(refusal, "parts[{part}].material")
}

fn list(caller: SignedIn<Text>, request: Request, wanted: Wanted) -> Page<JobView> {
  database.read(request, state => {
    viewer = access.viewer_for(caller)
    newest_first = state.jobs.all().under(viewer.shop_id()).reversed()
    page = newest_first.page(wanted.from, wanted.limit, ((_, id), stored) => {
      wire.job_view(id, viewer.open(stored))
    })

    Page { items: page.items, next: page.next }
  })
}

fn show(caller: SignedIn<Text>, request: Request, id: Str) -> JobView {
  database.read(request, state => {
    viewer = access.viewer_for(caller)
    job = error.found(viewer.job(state, id))
    JobView { ..wire.job_view(id, job), parts: viewer.parts(state, id).map(wire.part_view) }
  })
}

fn delete(caller: SignedIn<Text>, request: Request, id: Str) -> Response {
  database.write(request, caller, (state, tx) => {
    if not state.jobs.has((tx.user_id, id)) { fail error.not_found() }
    state.jobs.remove((tx.user_id, id))
    _ = state.parts.remove_range(:under((tx.user_id, id)))
    http.empty(204)
  })
}
