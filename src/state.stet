// The stored data, and the rules that every change to it follows.
import server/private_rows { Private }
import server/saved_state { Tx }
import server/store
import ./units { Tolerance }

pub data Shop { tolerance: Tolerance = 0.5 }

// Every key begins with the id of the shop's account. Rows are read through access.stet.
pub type State {
  pub shops: store.Table<Text, Private<Shop>> = store.Table(),  // those that changed a default
}

pub State is store.Tables

pub const database = saved_state.Database<State>.new()

pub State is saved_state.Stored {
  keeps_members = true

  fn rules(before: State, after: State, edit tx: Tx) {
    // A new table won't compile until it's listed here.
    State { shops } = after

    only_own_rows = shops.all_changes(before.shops, (shop, _, row) => is_own(tx, shop, row))
    tx.guard_rule("a shop can change only its own rows", only_own_rows)
  }
}

// Whether a change may leave this row, or none, under a key that begins with `shop`.
fn is_own<T>(tx: Tx, shop: Str, row: Private<T>?) -> Bool {
  shop == tx.user_id and (row is not some(kept) or kept.owner == shop)
}
