// The routes that list a material's learned springbacks, and forget them.
import error
import json { Json }
import server/http { Request, Response, SignedIn }
import server/verbs { Verbs }
import ./access
import ./geometry { Setup }
import ./keys { keys_allowed }
import ./paging { Page, Wanted }
import ./springback { Material }
import ./state { Learned, State, database }
import ./units { DieAngle, Opening, Radius, Springback, Thickness }

pub fn add_routes(edit router: http.Router<Text>) {
  router.with(keys_allowed, group => group.read("GET /materials/:name/springback", list))
  router.write("DELETE /materials/:name/springback", forget_learned)
}

pub data LearnedView {
  thickness_mm: Thickness,
  punch_radius_mm: Radius,
  inside_radius_mm: Radius,
  v_opening_mm: Opening,
  shoulder_radii_mm: [Radius; 2],
  die_angle_deg: DieAngle,
  springback_deg: Springback,
  measurements: Int,
  at_bound: Bool,
}

pub LearnedView is Json

pub fn learned_view(material: Material, setup: Setup, learned: Learned) -> LearnedView {
  LearnedView {
    thickness_mm: setup.thickness,
    punch_radius_mm: setup.punch_radius,
    inside_radius_mm: setup.inside_radius,
    v_opening_mm: setup.v_opening,
    shoulder_radii_mm: [setup.left_shoulder, setup.right_shoulder],
    die_angle_deg: setup.die_angle,
    springback_deg: learned.springback,
    measurements: learned.measurements,
    at_bound: learned.springback == material.lowest or learned.springback == material.highest,
  }
}

fn list(caller: SignedIn<Text>, request: Request, name: Str, wanted: Wanted) -> Page<LearnedView> {
  database.read(request, state => {
    viewer = access.viewer_for(caller)
    material = error.found(viewer.material(state, name))
    rows = state.learned.all().under((viewer.shop_id(), name))
    page = rows.page(wanted.from, wanted.limit, ((_, _, setup), stored) => {
      learned_view(material, setup, viewer.open(stored))
    })

    Page { items: page.items, next: page.next }
  })
}

fn forget_learned(caller: SignedIn<Text>, request: Request, name: Str) -> Response {
  database.write(request, caller, (state, tx) => {
    // All of this material's springbacks go, and nothing else changes.
    claim identical(state, State { ..old state, learned: state.learned })
    claim every key: (Text, Text, Setup) {
      if succeeds and key.0 == tx.user_id and key.1 == name {
        state.learned.row(key) is none
      } else {
        state.learned.row(key) == (old state).learned.row(key)
      }
    }

    if not state.materials.has((tx.user_id, name)) { fail error.not_found() }
    _ = state.learned.remove_range(:under((tx.user_id, name)))
    http.empty(204)
  })
}
