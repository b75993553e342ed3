// Who may see what. Each account is one shop, which sees its own rows and no others.
import server/http
import server/private_rows { Private, Reader }
import server/saved_state { Tx }
import ./state { Shop, State }

// The shop that some work is for.
pub check Viewer { reader: Reader }

pub fn viewer_for(caller: http.SignedIn<Text>) -> Viewer {
  claim result.reader.owner == caller.id

  Viewer { reader: private_rows.read_as(caller.id) }
}

// The shop that a change is for, which a handler can't set.
pub fn writer_for(tx: Tx) -> Viewer {
  claim result.reader.owner == tx.user_id

  Viewer { reader: private_rows.read_as(tx.user_id) }
}

pub fn Viewer.shop_id(self) -> Str { @reader.owner }

// Opens a row that was found under the viewer's own key.
pub fn Viewer.open<T: Copy + Owned>(self, stored: Private<T>) -> T {
  claim stored.owner == @reader.owner

  stored.read(@reader) else panic("a row belongs to the shop in its key")
}

pub fn Viewer.shop(self, state: State) -> Shop {
  stored = state.shops.get(@shop_id()) else return Shop {}
  @open(stored)
}
