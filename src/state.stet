// The stored data, and the rules that every change to it follows.
import server/private_rows { Private }
import server/saved_state { Tx }
import server/store
import ./access { Viewer }
import ./geometry { Setup, SetupV1 }
import ./parts { Part }
import ./springback { Material }
import ./units { RamOffset, Springback, Tolerance }

const max_materials = 1_000
const max_parts = 100_000
const max_learned = 10_000

// A name has to fit in one segment of a path.
pub type MaterialName = Text where 1 <= it.size <= 64 and not it.contains("/")

pub data Shop { tolerance: Tolerance = 0.5, ram_offset: RamOffset = 0 }
pub data Job { created_at: Moment, is_solved: Bool = false }
pub data Learned { springback: Springback, measurements: Int }

pub type PartTable = store.Table<(Text, Text, Int), Private<Part>>
pub type LearnedTable = store.Table<(Text, Text, Setup), Private<Learned>>

// Every key begins with the id of the shop's account. Rows are read through access.stet.
pub type State {
  pub shops: store.Table<Text, Private<Shop>> = store.Table(),  // those that changed a default
  pub materials: store.Table<(Text, Text), Private<Material>> = store.Table(),  // by name
  pub jobs: store.Table<(Text, Text), Private<Job>> = store.Table(),  // by id
  pub parts: PartTable = store.Table(),  // by job and position
  pub learned: LearnedTable = store.Table(),  // by material
}

pub State is store.Tables { learned as store.key_version(2, by: with_inside_radius) }

fn with_inside_radius(old: (Text, Text, SetupV1)) -> (Text, Text, Setup)? {
  (shop, material, setup) = old
  (shop, material, setup.wrapping_its_punch())
}

pub const database = saved_state.Database<State>.new()

pub State is saved_state.Stored {
  keeps_members = true
  keeps_jobs = true

  // `keeps_rule` checks a rule on every save, and `proved require` has it proved for every change.
  // A `proved require` never runs, so the check can't go inside it, and its result needs a name.
  fn rules(before: State, after: State, edit tx: Tx) {
    only_own_rows = changes_only_own_rows(before, after, tx)
    kept_own_rows = tx.keeps_rule("a shop can change only its own rows", only_own_rows)
    proved require kept_own_rows
    if not only_own_rows { return }  // The next rules open the rows that changed.

    viewer = access.writer_for(tx)
    kept_limits = tx.keeps_rule(
      "a saved depth is within its part's safe depth and tolerance",
      parts_are_within_limits(before, after, viewer),
    )
    proved require kept_limits

    // This one is only proved, since checking it would solve each bend again.
    proved require tx.skips_proof or saves_only_solver_outcomes(before, after, viewer)

    kept_status = tx.keeps_rule(
      "a job has every outcome if it's done, and none before",
      outcomes_match_status(before, after, viewer),
    )
    proved require kept_status

    kept_sheets = tx.keeps_rule(
      "a sheet changes only by getting its outcomes",
      sheets_are_fixed(before, after, viewer),
    )
    proved require kept_sheets

    kept_bounds = tx.keeps_rule(
      "a learned springback is within its material's bounds",
      springbacks_are_in_bounds(before, after, viewer),
    )
    proved require kept_bounds

    kept_step = tx.keeps_rule(
      "a learned springback moves by at most its material's step",
      springbacks_move_by_one_step(before, after, viewer),
    )
    proved require kept_step

    guard_quotas(after, edit tx)
  }
}

fn changes_only_own_rows(before: State, after: State, tx: Tx) -> Bool {
  // A new table won't compile until it's listed here.
  State { shops, materials, jobs, parts, learned } = after

  shops.all_changes(before.shops, (shop, _, row) => is_own(tx, shop, row))
    and materials.all_changes(before.materials, ((shop, _), _, row) => is_own(tx, shop, row))
    and jobs.all_changes(before.jobs, ((shop, _), _, row) => is_own(tx, shop, row))
    and parts.all_changes(before.parts, ((shop, _, _), _, row) => is_own(tx, shop, row))
    and learned.all_changes(before.learned, ((shop, _, _), _, row) => is_own(tx, shop, row))
}

// Whether a change may leave this row, or none, under a key that begins with `shop`.
fn is_own<T>(tx: Tx, shop: Str, row: Private<T>?) -> Bool {
  shop == tx.user_id and (row is not some(kept) or kept.owner == shop)
}

fn parts_are_within_limits(before: State, after: State, viewer: Viewer) -> Bool {
  after.parts.all_changes(before.parts, (_, _, row) => {
    row is not some(stored) or viewer.open(stored).is_within_limits()
  })
}

spec fn saves_only_solver_outcomes(before: State, after: State, viewer: Viewer) -> Bool {
  every key: (Text, Text, Int) {
    if after.parts.row(key) is some(stored) and before.parts.row(key) != stored {
      viewer.peek(stored) is some(part) and part.has_only_solver_outcomes()
    }
  }
}

fn outcomes_match_status(before: State, after: State, viewer: Viewer) -> Bool {
  changed_parts_match = after.parts.all_changes(before.parts, ((_, id, _), _, row) => {
    row is not some(stored) or matches_its_job(after, viewer, id, stored)
  })

  changed_jobs_match = after.jobs.all_changes(before.jobs, ((shop, id), old_row, _) => {
    // A new job can't have older parts, since this rule lets no part outlive its job.
    if old_row is none { return true }
    rows = after.parts.all().under((shop, id)).values()
    rows.all(stored => matches_its_job(after, viewer, id, stored))
  })

  changed_parts_match and changed_jobs_match
}

fn matches_its_job(state: State, viewer: Viewer, id: Str, stored: Private<Part>) -> Bool {
  job = viewer.job(state, id) else return false
  part = viewer.open(stored)
  if job.is_solved { part.is_solved() } else { part.is_unsolved() }
}

// A part comes and goes with its job, and in between can only be given its outcomes.
fn sheets_are_fixed(before: State, after: State, viewer: Viewer) -> Bool {
  parts_are_fixed = after.parts.all_changes(before.parts, ((shop, id, _), old_row, row) => {
    some(was) = old_row else return not before.jobs.has((shop, id))
    some(now) = row else return not after.jobs.has((shop, id))
    viewer.open(was) == viewer.open(now).unsolved()
  })

  jobs_are_fixed = after.jobs.all_changes(before.jobs, (_, old_row, row) => {
    (some(was), some(now)) = (old_row, row) else return true
    viewer.open(now) == Job { ..viewer.open(was), is_solved: true }
  })

  parts_are_fixed and jobs_are_fixed
}

fn springbacks_are_in_bounds(before: State, after: State, viewer: Viewer) -> Bool {
  after.learned.all_changes(before.learned, ((_, name, _), _, row) => {
    row is not some(stored) or is_in_bounds(after, viewer, name, stored)
  })
    and after.materials.all_changes(before.materials, ((shop, name), _, _) => {
      rows = after.learned.all().under((shop, name)).values()
      rows.all(stored => is_in_bounds(after, viewer, name, stored))
    })
}

fn is_in_bounds(state: State, viewer: Viewer, name: Str, stored: Private<Learned>) -> Bool {
  viewer.material(state, name) is some(material) and material.allows(viewer.open(stored).springback)
}

fn springbacks_move_by_one_step(before: State, after: State, viewer: Viewer) -> Bool {
  after.learned.all_changes(before.learned, ((_, name, _), old_row, row) => {
    some(stored) = row else return true
    material = viewer.material(after, name) else return false
    was = old_row.map(known => viewer.open(known).springback) else material.initial
    now = viewer.open(stored).springback

    // New bounds may pull a springback further than a step, but only just inside them.
    if not material.allows(was) { return now == material.nearest_allowed(was) }
    (now - was).abs() <= material.max_step
  })
}

// A request may break a quota, so these aren't proved, and it gets their messages with a 409.
fn guard_quotas(state: State, edit tx: Tx) {
  tx.guard_rule(
    "a shop's materials are within its quota",
    state.materials.count_under(tx.user_id) <= max_materials,
    message: "You have too many materials. Delete some first.",
  )
  tx.guard_rule(
    "a shop's parts are within its quota",
    state.parts.count_under(tx.user_id) <= max_parts,
    message: "You have too many parts. Delete some old jobs first.",
  )
  tx.guard_rule(
    "a shop's learned springbacks are within its quota",
    state.learned.count_under(tx.user_id) <= max_learned,
    message: "You have measured too many setups. Delete a material first.",
  )
}
