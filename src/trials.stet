// The route that finds a material's percentage from a trial bend. radius.stet does the search.
import error
import json { Json }
import server/http { Request, SignedIn }
import server/verbs { Verbs }
import ./access
import ./keys { keys_allowed }
import ./measurements { MeasuredBend, Measurement, measured_bend }
import ./radius { Trial }
import ./solver { Conditions }
import ./state { database }
import ./units { Angle, Percent, Radius }

pub fn add_routes(edit router: http.Router<Text>) {
  router.with(keys_allowed, group => group.read("POST /jobs/:id/radius", find_radius))
}

data FitView is Json { radius_percent: Percent, inside_radius_mm: Radius, predicted_deg: Angle }

fn find_radius(caller: SignedIn<Text>, request: Request, id: Str, sent: Measurement) -> FitView {
  database.read(request, state => {
    (bend, _) = measured_bend(state, access.viewer_for(caller), id, sent)
    match trial_of(bend, sent.angle_deg).find_percent() {
      :found(fit) => FitView {
        radius_percent: fit.percent,
        inside_radius_mm: fit.inside_radius,
        predicted_deg: fit.predicted,
      }
      :too_sharp => fail error.conflict(
        "That sheet may have met the die's faces, so try a more open bend.",
        code: "too_sharp",
      )
      :no_fit => fail error.conflict("No percentage gives that angle.", code: "no_fit")
      :punch_decides => fail error.conflict(
        "That sheet wrapped the punch, so try a sharper punch or a wider V.",
        code: "punch_decides",
      )
    }
  })
}

fn trial_of(bend: MeasuredBend, measured: Angle) -> Trial {
  // What was learned at the sheet's radius may have absorbed some of that radius's error.
  conditions = Conditions { ..bend.part.conditions, springback: bend.material.initial }
  Trial { conditions, highest_springback: bend.material.highest, travel: bend.travel, measured }
}
