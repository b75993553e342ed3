// These tests break each rule in `State.rules` on purpose. The routes never do, so nothing else
// would notice if a rule were weakened or removed.

// Returns whether the rules let `shop` make this edit to Ann's rows.
fn is_allowed(shop: Str, make_edit: fn(edit State)) -> Bool {
  var before = State {}
  before.shops.put("ann", Private("ann", Shop {}))
  var after = copy before, tx = saved_state.fake_tx(shop, Moment.epoch())
  make_edit(edit after)
  saved_state.run_rules(before, after, edit tx)
  tx.broken_rule is none
}

test "a shop can change only its own settings" {
  expect is_allowed("ann", state => state.shops.remove("ann"))
  expect not is_allowed("bo", state => state.shops.remove("ann"))
  expect not is_allowed("bo", state => state.shops.put("bo", Private("ann", Shop {})))
}
