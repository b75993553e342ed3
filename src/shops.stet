// The routes for a shop's own settings.
import json { Json }
import server/http { Request, Response, SignedIn }
import server/private_rows { Private }
import server/verbs { Verbs }
import ./access
import ./keys { keys_allowed }
import ./state { Shop, database }
import ./units { Tolerance }

pub fn add_routes(edit router: http.Router<Text>) {
  router.with(keys_allowed, group => group.read("GET /shop", show))
  router.write("PUT /shop", change)
}

data ShopSettings is Json { tolerance_deg: Tolerance }

fn show(caller: SignedIn<Text>, request: Request) -> ShopSettings {
  database.read(request, state => {
    ShopSettings { tolerance_deg: access.viewer_for(caller).shop(state).tolerance }
  })
}

fn change(caller: SignedIn<Text>, request: Request, settings: ShopSettings) -> Response {
  database.write(request, caller, (state, tx) => {
    state.shops.put(tx.user_id, Private(tx.user_id, Shop { tolerance: settings.tolerance_deg }))
    http.json_of(200, settings)
  })
}
