// The routes that take jobs and return their setup sheets.
import error
import server/http { Accepted, Reply, Request, Response, SignedIn }
import server/private_rows { Private }
import server/verbs { Verbs }
import ./access { Viewer }
import ./geometry { Setup }
import ./keys { keys_allowed }
import ./paging { Page, Wanted }
import ./parts { Bend, Part }
import ./radius
import ./solver { Conditions }
import ./state { Job, LearnedTable, PartTable, State, database }
import ./wire { JobView, NewJob, NewPart }
import ./workers

pub fn add_routes(edit router: http.Router<Text>) {
  router.with(keys_allowed, group => {
    group.with(http.Options { max_body: 4_000_000 }, large => large.write("POST /jobs", submit))
    group.read("GET /jobs", list)
    group.read("GET /jobs/:id", show)
    group.write("DELETE /jobs/:id", delete)
  })
}

fn submit(caller: SignedIn<Text>, request: Request, new: NewJob) -> Response {
  database.write(request, caller, (state, tx) => {
    (viewer, id) = (access.writer_for(tx), tx.new_id())
    added = new_parts(state, viewer, new.parts)
    insert_parts(edit state.parts, viewer, id, added)

    job = Job { created_at: tx.now }
    state.jobs.insert((tx.user_id, id), Private(tx.user_id, job))
    workers.enqueue(edit tx, id, added.size)
    Accepted(wire.job_view(id, job)).respond()
  })
}

fn new_parts(state: State, viewer: Viewer, sent: [NewPart]) -> List<Part> {
  claim if succeeds { result.size == sent.size }
  claim if succeeds {
    every i in 0..sent.size { is_as_sent(result[i], sent[i]) }
  }

  List.filled_by(sent.size, i => new_part(state, viewer, sent[i]) else fail unknown_material(i))
}

fn insert_parts(edit parts: PartTable, viewer: Viewer, id: Str, added: [Part]) {
  claim has_inserted(old parts, parts, viewer, id, added)

  for index, part in added {
    invariant has_inserted(old parts, parts, viewer, id, added[..index])

    parts.insert((viewer.shop_id(), id, index), Private(viewer.shop_id(), part))
  }
}

spec fn has_inserted(
  before: PartTable,
  after: PartTable,
  viewer: Viewer,
  id: Str,
  added: [Part],
) -> Bool {
  every key: (Text, Text, Int) {
    if key.0 == viewer.shop_id() and key.1 == id and added.get(key.2) is some(part) {
      before.row(key) is none and after.row(key) is some(stored) and viewer.peek(stored) == part
    } else {
      after.row(key) == before.row(key)
    }
  }
}

// Returns none if the shop has no such material.
fn new_part(state: State, viewer: Viewer, sent: NewPart) -> Part? {
  claim (result is none) == (viewer.material(state, sent.material) is none)
  claim if result is some(part) { is_as_sent(part, sent) }
  claim if result is some(part) { part.conditions.tolerance == viewer.shop(state).tolerance }
  claim if result is some(part) { part.conditions.ram_offset == viewer.shop(state).ram_offset }
  claim if result is some(part) and viewer.material(state, part.material) is some(material) {
    match viewer.learned(state, part.material, part.conditions.setup) {
      some(learned) => part.conditions.springback == learned.springback
      none => part.conditions.springback == material.initial
    }
  }

  claim if result is some(part) and viewer.material(state, part.material) is some(material) {
    made = part.conditions.setup
    match sent.inside_radius_mm {
      some(given) => made.inside_radius == given
      none if material.radius_percent == 0 => made.inside_radius == sent.punch_radius_mm
      none => radius.has_radius_for(made, material.radius_percent)
    }
  }

  // No depth is worked out for a curve that the punch wouldn't fit inside.
  claim if result is some(part) { part.conditions.setup.inside_radius >= sent.punch_radius_mm }

  material = try viewer.material(state, sent.material)
  (shop, setup) = (viewer.shop(state), sent.setup(material.radius_percent))
  conditions = Conditions {
    setup,
    safe_depth: sent.die.safe_depth_mm,
    springback: viewer.learned(state, sent.material, setup)?.springback else material.initial,
    tolerance: shop.tolerance,
    ram_offset: shop.ram_offset,
  }

  bends = sent.targets_deg.map(target => Bend { target })
  Part { name: sent.name, material: sent.material, conditions, bends }
}

// A part, and so each of its depths, is the same whatever has been learned at other inside radii.
pub proof fn other_radii_change_no_part(
  state: State,
  learned: LearnedTable,
  viewer: Viewer,
  sent: NewPart,
) {
  claim if new_part(state, viewer, sent) is some(part) and every key: (Text, Text, Setup) {
    if key.2.inside_radius == part.conditions.setup.inside_radius {
      learned.row(key) == state.learned.row(key)
    }
  } {
    new_part(State { ..state, learned }, viewer, sent) == part
  }
}

spec fn is_as_sent(part: Part, sent: NewPart) -> Bool {
  Conditions { setup, safe_depth, .. } = part.conditions
  (part.name, part.material) == (sent.name, sent.material)
    and (setup.thickness, setup.punch_radius) == (sent.thickness_mm, sent.punch_radius_mm)
    and (setup.v_opening, setup.die_angle) == (sent.die.v_opening_mm, sent.die.angle_deg)
    and [setup.left_shoulder, setup.right_shoulder] == sent.die.shoulder_radii_mm
    and safe_depth == sent.die.safe_depth_mm
    and part.bends.size == sent.targets_deg.size
    and every i in 0..part.bends.size { part.bends[i] == Bend { target: sent.targets_deg[i] } }
}

fn unknown_material(part: Int) -> error.Error {
  refusal = error.new(422, "isn't one of the shop's materials", code: "unknown_material")
  error.with_field(refusal, "parts[{part}].material")
}

fn list(caller: SignedIn<Text>, request: Request, wanted: Wanted) -> Page<JobView> {
  database.read(request, state => {
    viewer = access.viewer_for(caller)
    newest_first = state.jobs.all().under(viewer.shop_id()).reversed()
    page = newest_first.page(wanted.from, wanted.limit, ((_, id), stored) => {
      wire.job_view(id, viewer.open(stored))
    })

    Page { items: page.items, next: page.next }
  })
}

fn show(caller: SignedIn<Text>, request: Request, id: Str) -> JobView {
  database.read(request, state => {
    viewer = access.viewer_for(caller)
    job = error.found(viewer.job(state, id))
    JobView { ..wire.job_view(id, job), parts: viewer.parts(state, id).map(wire.part_view) }
  })
}

fn delete(caller: SignedIn<Text>, request: Request, id: Str) -> Response {
  database.write(request, caller, (state, tx) => {
    if not state.jobs.has((tx.user_id, id)) { fail error.not_found() }
    state.jobs.remove((tx.user_id, id))
    _ = state.parts.remove_range(:under((tx.user_id, id)))
    http.empty(204)
  })
}
