// These tests break each rule in `State.rules` on purpose. The routes never do, so nothing else
// would notice if a rule were weakened or removed.
import ./parts { Bend }
import ./samples { steel, usual, v16 }
import ./solver { Conditions, Outcome }
import ./units { Millimetres, Travel }

// Returns the rule that `shop` breaks by making this edit, if any.
fn broken_rule(before: State, shop: Str, make_edit: fn(edit State)) -> Text? {
  var after = copy before, tx = saved_state.fake_tx(shop, Moment.epoch())
  make_edit(edit after)
  saved_state.run_rules(before, after, edit tx)
  tx.broken_rule.map(name => "{name}")
}

// Returns whether the rules let `shop` make this edit to Ann's rows. She has `steel`, and has
// learned a springback of 2.75 for it on `v16`.
fn is_allowed(shop: Str, make_edit: fn(edit State)) -> Bool {
  var before = State {}
  before.shops.put("ann", Private("ann", Shop {}))
  add_material(edit before, "S235")
  learn(edit before, v16, 2.75)
  broken_rule(before, shop, make_edit) is none
}

fn add_material(edit state: State, name: Str) {
  state.materials.put(("ann", name), Private("ann", steel))
}

fn learn(edit state: State, setup: Setup, springback: Springback) {
  state.learned.put(("ann", "S235", setup), Private("ann", Learned { springback, measurements: 1 }))
}

test "a shop can change only its own settings" {
  expect is_allowed("ann", state => state.shops.remove("ann"))
  expect not is_allowed("bo", state => state.shops.remove("ann"))
  expect not is_allowed("bo", state => state.shops.put("bo", Private("ann", Shop {})))
}

test "a shop can change only its own materials" {
  expect is_allowed("ann", state => add_material(edit state, "S355"))
  expect not is_allowed("bo", state => add_material(edit state, "S355"))
  expect not is_allowed("bo", state => state.materials.remove(("ann", "S235")))
}

test "a shop has at most 1,000 materials" {
  expect is_allowed("ann", state => for i in 1..1_000 { add_material(edit state, "{i}") })
  expect not is_allowed("ann", state => for i in 1..1_001 { add_material(edit state, "{i}") })
}

fn add_parts(edit state: State, count: Int) {
  part = Private("ann", Part { name: "", material: "S235", conditions: usual, bends: [] })
  state.jobs.put(("ann", "job"), Private("ann", Job { created_at: Moment.epoch() }))
  for index in 0..count { state.parts.put(("ann", "job", index), part) }
}

test "a shop can change only its own jobs and parts" {
  job = Private("ann", Job { created_at: Moment.epoch() })
  expect is_allowed("ann", state => state.jobs.put(("ann", "job"), job))
  expect not is_allowed("bo", state => state.jobs.put(("ann", "job"), job))
  expect not is_allowed("bo", state => add_parts(edit state, 1))
  expect broken_by(:queued, state => state.parts.remove(("ann", "job", 0)), shop: "bo")
    == "a shop can change only its own rows"
}

test "a shop has at most 100,000 parts" {
  set_time_limit(120s)
  expect is_allowed("ann", state => add_parts(edit state, 100_000))
  expect not is_allowed("ann", state => add_parts(edit state, 100_001))
}

test "a shop can change only its own springbacks" {
  expect not is_allowed("bo", state => learn(edit state, v16, 3))
}

test "a learned springback is within its material's bounds" {
  expect is_allowed("ann", state => learn(edit state, v16, 3))
  expect not is_allowed("ann", state => learn(edit state, v16, 3.01))

  higher = Material { ..steel, lowest: 2.5, initial: 2.5 }
  expect is_allowed("ann", state => revise(edit state, higher, 2.5))
  expect not is_allowed("ann", state => revise(edit state, higher, 2.49))

  narrower = Private("ann", Material { ..steel, highest: 2 })
  expect not is_allowed("ann", state => state.materials.put(("ann", "S235"), narrower))
  expect not is_allowed("ann", state => state.materials.remove(("ann", "S235")))
  expect is_allowed("ann", state => {
    state.materials.put(("ann", "S235"), narrower)
    learn(edit state, v16, 2)
  })
}

test "a learned springback moves by at most its material's step" {
  expect is_allowed("ann", state => learn(edit state, v16, 2.25))
  expect not is_allowed("ann", state => learn(edit state, v16, 2.24))

  unmeasured = Setup { ..v16, thickness: 3 }
  expect is_allowed("ann", state => learn(edit state, unmeasured, 2))
  expect not is_allowed("ann", state => learn(edit state, unmeasured, 2.01))
}

// Changes the material, and the springback that was learned for it, in one change.
fn revise(edit state: State, material: Material, springback: Springback) {
  state.materials.put(("ann", "S235"), Private("ann", material))
  learn(edit state, v16, springback)
}

test "changing a material moves a springback past its step only as far as the new bounds need" {
  narrower = Material { ..steel, highest: 2 }
  expect is_allowed("ann", state => revise(edit state, narrower, 2))
  expect not is_allowed("ann", state => revise(edit state, narrower, 1.99))
  expect not is_allowed("ann", state => revise(edit state, Material { ..steel, initial: 1 }, 1))
}

fn learn_more_setups(edit state: State, count: Int) {
  for i in 0..count {
    learn(edit state, Setup { ..v16, thickness: Millimetres.units(3_000 + i) }, 1.5)
  }
}

test "a shop has at most 10,000 learned springbacks" {
  set_time_limit(120s)
  expect is_allowed("ann", state => learn_more_setups(edit state, 9_999))
  expect not is_allowed("ann", state => learn_more_setups(edit state, 10_000))
  expect not is_allowed("ann", state => {
    learn_more_setups(edit state, 9_999)
    learn(edit state, Setup { ..v16, inside_radius: 2.56 }, 1.5)
  })
}

type Stage = absent | queued | done

const at_90: Outcome = :solved(6.92, 89.97)
const past_limits = "a saved depth is within its part's safe depth and tolerance"
const not_at_once = "a job has every outcome if it's done, and none before"
const not_fixed = "a sheet changes only by getting its outcomes"

// Returns the rule that this edit breaks, if Ann has a job of two parts at this stage.
fn broken_by(stage: Stage, make_edit: fn(edit State), shop: Str = "ann") -> Text? {
  var before = State {}
  put_sheet(edit before, stage)
  broken_rule(before, shop, make_edit)
}

fn put_job(edit state: State, stage: Stage) {
  if stage is :absent { return state.jobs.remove(("ann", "job")) }
  job = Job { created_at: Moment.epoch(), is_solved: stage is :done }
  state.jobs.put(("ann", "job"), Private("ann", job))
}

// A part with two right angles, which have these outcomes.
fn part_with(first: Outcome?, second: Outcome?) -> Part {
  bends = [first, second].map(outcome => Bend { target: 90, outcome })
  Part { name: "", material: "S235", conditions: usual, bends }
}

fn put_part(edit state: State, index: Int, part: Part) {
  state.parts.put(("ann", "job", index), Private("ann", part))
}

fn put_sheet(edit state: State, stage: Stage) {
  put_job(edit state, stage)
  for index in 0..2 {
    match stage {
      :absent => state.parts.remove(("ann", "job", index))
      :queued => put_part(edit state, index, part_with(none, none))
      :done => put_part(edit state, index, part_with(at_90, at_90))
    }
  }
}

// Returns the rule that's broken by finishing a queued job with this as its second part.
fn broken_by_finishing(second: Part) -> Text? {
  broken_by(:queued, state => {
    put_sheet(edit state, :done)
    put_part(edit state, 1, second)
  })
}

test "a job may be sent, finished and deleted, but is never queued again" {
  (from, to) = (each(Stage.all), each(Stage.all))
  broken = broken_by(from, state => put_sheet(edit state, to))
  if (from, to) is (:done, :queued) { expect broken == not_fixed } else { expect broken is none }
}

test "a saved depth is within its part's safe depth and tolerance" {
  for outcome in [Outcome.solved(8, 90.5), :solved(8, 89.5), :refused(:between_steps, 91)] {
    expect broken_by_finishing(part_with(at_90, outcome)) is none
  }

  for outcome in [Outcome.solved(8.01, 90), :solved(8, 90.51), :solved(8, 89.49)] {
    expect broken_by_finishing(part_with(at_90, outcome)) == past_limits
  }
}

test "neither a saved travel nor its depth is past the safe depth, whatever the offset" {
  choices: [(RamOffset, Travel); 2] = [(0.1, 7.9), (-0.1, 8)]
  for (ram_offset, deepest) in choices {
    conditions = Conditions { ..usual, ram_offset }
    broken = [deepest, deepest + 0.01].map(travel => broken_by(:absent, state => {
      put_job(edit state, :done)
      put_part(edit state, 0, Part { ..part_with(at_90, :solved(travel, 90)), conditions })
    }))

    expect broken[0] is none and broken[1] == past_limits
  }
}

test "a job has every outcome if it's done, and none before" {
  expect broken_by_finishing(part_with(at_90, none)) == not_at_once
  expect broken_by_finishing(part_with(none, none)) == not_at_once
  expect broken_by(:queued, state => put_part(edit state, 1, part_with(none, at_90))) == not_at_once
}

test "no part is kept without its job" {
  expect broken_by(:absent, state => put_part(edit state, 0, part_with(none, none))) == not_at_once
  expect broken_by(each(:queued, :done), state => put_job(edit state, :absent)) == not_at_once
}

test "solving a part can't change what was sent" {
  solved = part_with(at_90, at_90)
  for other in [
    Part { ..solved, name: "other" },
    Part { ..solved, material: "S355" },
    Part { ..solved, conditions: Conditions { ..usual, safe_depth: 9 } },
    Part { ..solved, conditions: Conditions { ..usual, tolerance: 1 } },
    Part { ..solved, conditions: Conditions { ..usual, springback: 2 } },
    Part { ..solved, conditions: Conditions { ..usual, ram_offset: 0.1 } },
    Part { ..solved, conditions: Conditions { ..usual, setup: Setup { ..v16, inside_radius: 2 } } },
    Part { ..solved, bends: [solved.bends[0]] },
    Part { ..solved, bends: [solved.bends[0], Bend { target: 90.01, outcome: at_90 }] },
  ] {
    expect broken_by_finishing(other) == not_fixed
  }
}

test "a sheet that's done never changes" {
  deeper = part_with(at_90, :solved(6.93, 89.86))
  expect broken_by(:done, state => put_part(edit state, 1, deeper)) == not_fixed
  expect broken_by(:done, state => put_part(edit state, 2, deeper)) == not_fixed
  expect broken_by(:done, state => state.parts.remove(("ann", "job", 1))) == not_fixed

  redated = Private("ann", Job { created_at: Moment.epoch() + 1s, is_solved: true })
  expect broken_by(:done, state => state.jobs.put(("ann", "job"), redated)) == not_fixed
}
