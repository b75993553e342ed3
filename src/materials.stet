// The routes for a shop's materials.
import error
import format
import json { Json }
import server/http { Request, Response, SignedIn }
import server/private_rows { Private }
import server/verbs { Verbs }
import ./access
import ./keys { keys_allowed }
import ./paging { Page, Wanted }
import ./springback { Material }
import ./state { Learned, MaterialName, database }

pub fn add_routes(edit router: http.Router<Text>) {
  router.with(keys_allowed, group => group.read("GET /materials", list))

  // allow(mass-assignment): the shop sets every field of a material
  router.write("PUT /materials/:name", put)
  router.write("DELETE /materials/:name", delete)
}

data NamedMaterial is Json { name: Text, material: format.Flat<Material> }

fn list(caller: SignedIn<Text>, request: Request, wanted: Wanted) -> Page<NamedMaterial> {
  database.read(request, state => {
    viewer = access.viewer_for(caller)
    rows = state.materials.all().under(viewer.shop_id())
    page = rows.page(wanted.from, wanted.limit, ((_, name), stored) => {
      NamedMaterial { name, material: format.Flat(viewer.open(stored)) }
    })

    Page { items: page.items, next: page.next }
  })
}

fn put(caller: SignedIn<Text>, request: Request, name: Str, material: Material) -> Response {
  _ = error.check_field("name", MaterialName.of(name), "must have 1 to 64 bytes, and no slash")
  database.write(request, caller, (state, tx) => {
    state.materials.put((tx.user_id, name), Private(tx.user_id, material))

    // What was learned under other bounds has to be within these.
    viewer = access.writer_for(tx)
    for (key, stored) in state.learned.all().under((tx.user_id, name)).to_list() {
      known = viewer.open(stored)
      if material.allows(known.springback) { continue }
      springback = material.nearest_allowed(known.springback)
      state.learned.put(key, Private(tx.user_id, Learned { ..known, springback }))
    }

    http.json_of(200, NamedMaterial { name, material: format.Flat(material) })
  })
}

fn delete(caller: SignedIn<Text>, request: Request, name: Str) -> Response {
  database.write(request, caller, (state, tx) => {
    if not state.materials.has((tx.user_id, name)) { fail error.not_found() }
    state.materials.remove((tx.user_id, name))
    _ = state.learned.remove_range(:under((tx.user_id, name)))
    http.empty(204)
  })
}
