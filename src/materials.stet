// The routes for a shop's materials.
import error
import format
import json { Json }
import server/http { Request, Response, SignedIn }
import server/private_rows { Private }
import server/verbs { Verbs }
import ./access { Viewer }
import ./geometry { Setup }
import ./keys { keys_allowed }
import ./paging { Page, Wanted }
import ./springback { Material, Step }
import ./state { Learned, MaterialName, LearnedTable, database }
import ./units { Percent, Springback }

pub fn add_routes(edit router: http.Router<Text>) {
  router.with(keys_allowed, group => group.read("GET /materials", list))

  router.write("PUT /materials/:name", put)
  router.write("DELETE /materials/:name", delete)
}

// A material in a request or a reply. Only a request may leave out the percentage. `Material` has
// the same rule, for the proofs and the saved rows, but only this one refuses a request.
data MaterialJson {
  min_springback_deg: Springback,
  initial_springback_deg: Springback,
  max_springback_deg: Springback,
  max_step_deg: Step,
  radius_percent: Percent? = none,
}
  where min_springback_deg <= initial_springback_deg <= max_springback_deg,
    "has to have its initial springback within its bounds"

MaterialJson is Json { null_is_none = false }

// `present` is the material that has this one's name, if there is one.
fn MaterialJson.replacing(self, present: Material?) -> Material {
  Material {
    lowest: @min_springback_deg,
    initial: @initial_springback_deg,
    highest: @max_springback_deg,
    max_step: @max_step_deg,
    radius_percent: @radius_percent else present?.radius_percent else 0,
  }
}

data MaterialView is Json { name: Text, material: format.Flat<MaterialJson> }

fn material_view(name: Str, material: Material) -> MaterialView {
  fields = MaterialJson {
    min_springback_deg: material.lowest,
    initial_springback_deg: material.initial,
    max_springback_deg: material.highest,
    max_step_deg: material.max_step,
    radius_percent: material.radius_percent,
  }

  MaterialView { name, material: format.Flat(fields) }
}

fn list(caller: SignedIn<Text>, request: Request, wanted: Wanted) -> Page<MaterialView> {
  database.read(request, state => {
    viewer = access.viewer_for(caller)
    rows = state.materials.all().under(viewer.shop_id())
    page = rows.page(wanted.from, wanted.limit, ((_, name), stored) => {
      material_view(name, viewer.open(stored))
    })

    Page { items: page.items, next: page.next }
  })
}

fn put(caller: SignedIn<Text>, request: Request, name: Str, sent: MaterialJson) -> Response {
  _ = error.check_field("name", MaterialName.of(name), "must have 1 to 64 bytes, and no slash")
  database.write(request, caller, (state, tx) => {
    viewer = access.writer_for(tx)
    material = sent.replacing(viewer.material(state, name))
    state.materials.put((tx.user_id, name), Private(tx.user_id, material))
    pull_into_bounds(edit state.learned, viewer, name, material)
    http.json_of(200, material_view(name, material))
  })
}

// What was learned under other bounds has to be within the material's new ones.
fn pull_into_bounds(edit learned: LearnedTable, viewer: Viewer, name: Str, material: Material) {
  claim every key: (Text, Text, Setup) {
    if key.0 == viewer.shop_id() and key.1 == name and (old learned).row(key) is some(was) {
      learned.row(key) is some(now) and is_pulled_in(viewer, material, was, now)
    } else {
      learned.row(key) == (old learned).row(key)
    }
  }

  keys = learned.keys_in(:under((viewer.shop_id(), name)))
  for done, key in keys {
    invariant every other: (Text, Text, Setup) {
      if keys[..done].has(other) and (old learned).row(other) is some(was) {
        learned.row(other) is some(now) and is_pulled_in(viewer, material, was, now)
      } else {
        learned.row(other) == (old learned).row(other)
      }
    }

    known = viewer.open(learned.get(key) else panic("its key was just listed"))
    if material.allows(known.springback) { continue }
    springback = material.nearest_allowed(known.springback)
    learned.put(key, Private(viewer.shop_id(), Learned { ..known, springback }))
  }
}

spec fn is_pulled_in(
  viewer: Viewer,
  material: Material,
  was: Private<Learned>,
  now: Private<Learned>,
) -> Bool {
  viewer.peek(was) is some(known)
    and viewer.peek(now)
      == Learned { ..known, springback: material.nearest_allowed(known.springback) }
}

fn delete(caller: SignedIn<Text>, request: Request, name: Str) -> Response {
  database.write(request, caller, (state, tx) => {
    if not state.materials.has((tx.user_id, name)) { fail error.not_found() }
    state.materials.remove((tx.user_id, name))
    _ = state.learned.remove_range(:under((tx.user_id, name)))
    http.empty(204)
  })
}
