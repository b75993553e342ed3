// The stored data, and the rules that every change to it follows.
import server/private_rows { Private }
import server/saved_state { Tx }
import server/store
import ./access { Viewer }
import ./geometry { Setup }
import ./parts { Part }
import ./springback { Material }
import ./units { Springback, Tolerance }

const max_materials = 1_000
const max_parts = 100_000
const max_learned = 10_000

// A name has to fit in one segment of a path.
pub type MaterialName = Text where 1 <= it.size <= 64 and not it.contains("/")

pub data Shop { tolerance: Tolerance = 0.5 }
pub data Job { created_at: Moment, is_solved: Bool = false }
pub data Learned { springback: Springback, measurements: Int }

pub type LearnedTable = store.Table<(Text, Text, Setup), Private<Learned>>

// Every key begins with the id of the shop's account. Rows are read through access.stet.
pub type State {
  pub shops: store.Table<Text, Private<Shop>> = store.Table(),  // those that changed a default
  pub materials: store.Table<(Text, Text), Private<Material>> = store.Table(),  // by name
  pub jobs: store.Table<(Text, Text), Private<Job>> = store.Table(),  // by id
  pub parts: store.Table<(Text, Text, Int), Private<Part>> = store.Table(),  // by job and position
  pub learned: store.Table<(Text, Text, Setup), Private<Learned>> = store.Table(),  // by material
}

pub State is store.Tables

pub const database = saved_state.Database<State>.new()

pub State is saved_state.Stored {
  keeps_members = true
  keeps_jobs = true

  fn rules(before: State, after: State, edit tx: Tx) {
    // A new table won't compile until it's listed here.
    State { shops, materials, jobs, parts, learned } = after

    only_own_rows = shops.all_changes(before.shops, (shop, _, row) => is_own(tx, shop, row))
      and materials.all_changes(before.materials, ((shop, _), _, row) => is_own(tx, shop, row))
      and jobs.all_changes(before.jobs, ((shop, _), _, row) => is_own(tx, shop, row))
      and parts.all_changes(before.parts, ((shop, _, _), _, row) => is_own(tx, shop, row))
      and learned.all_changes(before.learned, ((shop, _, _), _, row) => is_own(tx, shop, row))
    kept_own_rows = tx.keeps_rule("a shop can change only its own rows", only_own_rows)
    proved require kept_own_rows
    if not only_own_rows { return }  // The next rules open the rows that changed.

    viewer = access.writer_for(tx)
    in_bounds = learned.all_changes(before.learned, ((_, name, _), _, row) => {
      row is not some(stored) or is_in_bounds(after, viewer, name, stored)
    })
      and materials.all_changes(before.materials, ((shop, name), _, _) => {
        rows = learned.all().under((shop, name)).values()
        rows.all(stored => is_in_bounds(after, viewer, name, stored))
      })

    kept_in_bounds =
      tx.keeps_rule("a learned springback is within its material's bounds", in_bounds)
    proved require kept_in_bounds

    by_one_step = learned.all_changes(before.learned, ((_, name, _), old_row, row) => {
      some(stored) = row else return true
      material = viewer.material(after, name) else return false
      was = old_row.map(known => viewer.open(known).springback) else material.initial
      now = viewer.open(stored).springback

      // New bounds may pull a springback further than a step, but only just inside them.
      if not material.allows(was) { return now == material.nearest_allowed(was) }
      (now - was).abs() <= material.max_step
    })

    kept_by_one_step =
      tx.keeps_rule("a learned springback moves by at most its material's step", by_one_step)
    proved require kept_by_one_step

    // A request may break a quota, so these have messages, which it gets with a 409.
    tx.guard_rule(
      "a shop's materials are within its quota",
      materials.count_under(tx.user_id) <= max_materials,
      message: "You have too many materials. Delete some first.",
    )
    tx.guard_rule(
      "a shop's parts are within its quota",
      parts.count_under(tx.user_id) <= max_parts,
      message: "You have too many parts. Delete some old jobs first.",
    )
    tx.guard_rule(
      "a shop's learned springbacks are within its quota",
      learned.count_under(tx.user_id) <= max_learned,
      message: "You have measured too many setups. Delete a material first.",
    )
  }
}

// Whether a change may leave this row, or none, under a key that begins with `shop`.
fn is_own<T>(tx: Tx, shop: Str, row: Private<T>?) -> Bool {
  shop == tx.user_id and (row is not some(kept) or kept.owner == shop)
}

fn is_in_bounds(state: State, viewer: Viewer, name: Str, stored: Private<Learned>) -> Bool {
  viewer.material(state, name) is some(material) and material.allows(viewer.open(stored).springback)
}
