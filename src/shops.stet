// The routes for a shop's own settings.
import json { Json }
import server/http { Request, Response, SignedIn }
import server/private_rows { Private }
import server/verbs { Verbs }
import ./access
import ./keys { keys_allowed }
import ./state { Shop, State, database }
import ./units { RamOffset, Tolerance }

pub fn add_routes(edit router: http.Router<Text>) {
  router.with(keys_allowed, group => group.read("GET /shop", show))
  router.write("PUT /shop", change)
}

data ShopView is Json { tolerance_deg: Tolerance, ram_offset_mm: RamOffset }

fn shop_view(shop: Shop) -> ShopView {
  ShopView { tolerance_deg: shop.tolerance, ram_offset_mm: shop.ram_offset }
}

fn show(caller: SignedIn<Text>, request: Request) -> ShopView {
  database.read(request, state => shop_view(access.viewer_for(caller).shop(state)))
}

data NewSettings { tolerance_deg: Tolerance, ram_offset_mm: RamOffset? = none }
NewSettings is Json { null_is_none = false }

fn change(caller: SignedIn<Text>, request: Request, sent: NewSettings) -> Response {
  database.write(request, caller, (state, tx) => {
    // No sheet changes, and nothing that was learned is forgotten.
    claim identical(state, State { ..old state, shops: state.shops })

    present = access.writer_for(tx).shop(state)
    shop = Shop {
      tolerance: sent.tolerance_deg,
      ram_offset: sent.ram_offset_mm else present.ram_offset,
    }

    state.shops.put(tx.user_id, Private(tx.user_id, shop))
    http.json_of(200, shop_view(shop))
  })
}
