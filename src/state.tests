// These tests break each rule in `State.rules` on purpose. The routes never do, so nothing else
// would notice if a rule were weakened or removed.
import ./samples { steel, usual, v16 }
import ./units { Millimetres }

// Returns whether the rules let `shop` make this edit to Ann's rows. She has `steel`, and has
// learned a springback of 2.75 for it on `v16`.
fn is_allowed(shop: Str, make_edit: fn(edit State)) -> Bool {
  var before = State {}
  before.shops.put("ann", Private("ann", Shop {}))
  add_material(edit before, "S235")
  learn(edit before, v16, 2.75)
  var after = copy before, tx = saved_state.fake_tx(shop, Moment.epoch())
  make_edit(edit after)
  saved_state.run_rules(before, after, edit tx)
  tx.broken_rule is none
}

fn add_material(edit state: State, name: Str) {
  state.materials.put(("ann", name), Private("ann", steel))
}

fn learn(edit state: State, setup: Setup, springback: Springback) {
  state.learned.put(("ann", "S235", setup), Private("ann", Learned { springback, measurements: 1 }))
}

test "a shop can change only its own settings" {
  expect is_allowed("ann", state => state.shops.remove("ann"))
  expect not is_allowed("bo", state => state.shops.remove("ann"))
  expect not is_allowed("bo", state => state.shops.put("bo", Private("ann", Shop {})))
}

test "a shop can change only its own materials" {
  expect is_allowed("ann", state => add_material(edit state, "S355"))
  expect not is_allowed("bo", state => add_material(edit state, "S355"))
  expect not is_allowed("bo", state => state.materials.remove(("ann", "S235")))
}

test "a shop has at most 1,000 materials" {
  expect is_allowed("ann", state => for i in 1..1_000 { add_material(edit state, "{i}") })
  expect not is_allowed("ann", state => for i in 1..1_001 { add_material(edit state, "{i}") })
}

fn add_parts(edit state: State, count: Int) {
  part = Private("ann", Part { name: "", material: "S235", conditions: usual, bends: [] })
  for index in 0..count { state.parts.put(("ann", "job", index), part) }
}

test "a shop can change only its own jobs and parts" {
  job = Private("ann", Job { created_at: Moment.epoch() })
  expect is_allowed("ann", state => state.jobs.put(("ann", "job"), job))
  expect not is_allowed("bo", state => state.jobs.put(("ann", "job"), job))
  expect not is_allowed("bo", state => add_parts(edit state, 1))
}

test "a shop has at most 100,000 parts" {
  set_time_limit(120s)
  expect is_allowed("ann", state => add_parts(edit state, 100_000))
  expect not is_allowed("ann", state => add_parts(edit state, 100_001))
}

test "a shop can change only its own springbacks" {
  expect not is_allowed("bo", state => learn(edit state, v16, 3))
}

test "a learned springback is within its material's bounds" {
  expect is_allowed("ann", state => learn(edit state, v16, 3))
  expect not is_allowed("ann", state => learn(edit state, v16, 3.01))

  narrower = Private("ann", Material { ..steel, highest: 2 })
  expect not is_allowed("ann", state => state.materials.put(("ann", "S235"), narrower))
  expect not is_allowed("ann", state => state.materials.remove(("ann", "S235")))
  expect is_allowed("ann", state => {
    state.materials.put(("ann", "S235"), narrower)
    learn(edit state, v16, 2)
  })
}

test "a learned springback moves by at most its material's step" {
  expect is_allowed("ann", state => learn(edit state, v16, 2.25))
  expect not is_allowed("ann", state => learn(edit state, v16, 2.24))

  unmeasured = Setup { ..v16, thickness: 3 }
  expect is_allowed("ann", state => learn(edit state, unmeasured, 2))
  expect not is_allowed("ann", state => learn(edit state, unmeasured, 2.01))
}

// Changes the material, and the springback that was learned for it, in one change.
fn revise(edit state: State, material: Material, springback: Springback) {
  state.materials.put(("ann", "S235"), Private("ann", material))
  learn(edit state, v16, springback)
}

test "changing a material moves a springback past its step only as far as the new bounds need" {
  narrower = Material { ..steel, highest: 2 }
  expect is_allowed("ann", state => revise(edit state, narrower, 2))
  expect not is_allowed("ann", state => revise(edit state, narrower, 1.99))
  expect not is_allowed("ann", state => revise(edit state, Material { ..steel, initial: 1 }, 1))
}

fn learn_more_setups(edit state: State, count: Int) {
  for i in 0..count {
    learn(edit state, Setup { ..v16, thickness: Millimetres.units(3_000 + i) }, 1.5)
  }
}

test "a shop has at most 10,000 learned springbacks" {
  set_time_limit(120s)
  expect is_allowed("ann", state => learn_more_setups(edit state, 9_999))
  expect not is_allowed("ann", state => learn_more_setups(edit state, 10_000))
}
