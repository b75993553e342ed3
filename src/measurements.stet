// The routes for the angles that operators measure.
import error
import json { Json }
import server/http { Request, Response, SignedIn }
import server/private_rows { Private }
import server/verbs { Verbs }
import ./access { Viewer }
import ./geometry { Setup }
import ./keys { keys_allowed }
import ./learned { learned_view }
import ./parts { Part }
import ./radius { Trial }
import ./solver { Conditions }
import ./springback { Material }
import ./state { Learned, State, database }
import ./units { Angle, Percent, Radius, Travel }

// A bend that's more open than this has too little springback for a protractor to tell.
const most_open_target: Angle = 135

pub fn add_routes(edit router: http.Router<Text>) {
  router.with(keys_allowed, group => {
    group.write("POST /jobs/:id/measurements", record)
    group.read("POST /jobs/:id/radius", find_radius)
  })
}

// `part` and `bend` are positions on the job's setup sheet, counted from 0.
data Measurement is Json { part: Size, bend: Size, angle_deg: Angle }

// `known` is today's springback for the part's setup, and `predicted` is the angle that it gives.
data MeasuredBend {
  part: Part,
  material: Material,
  travel: Travel,
  known: Learned,
  predicted: Angle,
}

// Finds the bend that was measured, and refuses one that nothing can be learned from.
fn measured_bend(state: State, viewer: Viewer, id: Str, sent: Measurement) -> MeasuredBend {
  part = error.found(viewer.part(state, id, sent.part))
  bend = error.found(part.bends.get(sent.bend))
  some(:solved(travel, _)) =
    bend.outcome else fail error.conflict("That bend hasn't been given a depth.", code: "no_depth")
  material = viewer.material(state, part.material)
    else fail error.conflict("That part's material has been deleted.", code: "unknown_material")

  // The sheet's own prediction may be out of date, and would correct the same miss again for each
  // piece that's measured.
  known = viewer.learned(state, part.material, part.conditions.setup)
    else Learned { springback: material.initial, measurements: 0 }
  predicted = Conditions { ..part.conditions, springback: known.springback }.predicted(travel)
  if predicted == 180 {
    fail error.conflict("That bend leaves the sheet flat, with no springback.", code: "not_bent")
  }

  if bend.target > most_open_target {
    fail error.conflict("That bend is too slight to show its springback.", code: "too_slight")
  }

  MeasuredBend { part, material, travel, known, predicted }
}

// What a measurement or a trial is judged by doesn't depend on any shop's present settings.
pub proof fn settings_change_no_measurement(
  state: State,
  other: State,
  viewer: Viewer,
  id: Str,
  sent: Measurement,
) {
  claim if measured_bend(state, viewer, id, sent) returns bend {
    measured_bend(State { ..state, shops: other.shops }, viewer, id, sent) returns same
      and same == bend
  }
}

fn record(caller: SignedIn<Text>, request: Request, id: Str, sent: Measurement) -> Response {
  database.write(request, caller, (state, tx) => {
    // Measuring changes nothing, unless the bend's target on its sheet is 135° or sharper.
    claim identical(state, old state)
      or target_of(old state, access.writer_for(old tx), id, sent.part, sent.bend) is some(target)
        and target <= 135

    // It changes only springbacks, and only at its own sheet's inside radius.
    claim identical(state, State { ..old state, learned: state.learned })
    claim every other: (Text, Text, Setup) {
      state.learned.row(other) == (old state).learned.row(other)
        or radius_of(old state, access.writer_for(old tx), id, sent.part) == other.2.inside_radius
    }

    viewer = access.writer_for(tx)
    MeasuredBend { part, material, known, predicted, .. } = measured_bend(state, viewer, id, sent)
    learned = Learned {
      springback: material.learn(known.springback, predicted, sent.angle_deg),
      measurements: known.measurements + 1,
    }

    key = viewer.learned_key(part.material, part.conditions.setup)
    state.learned.put(key, Private(tx.user_id, learned))
    http.json_of(200, learned_view(material, key.2, learned))
  })
}

spec fn target_of(state: State, viewer: Viewer, job: Str, part: Size, bend: Size) -> Angle? {
  stored = try state.parts.row((viewer.shop_id(), job, part))
  (try viewer.peek(stored)).bends.get(bend)?.target
}

spec fn radius_of(state: State, viewer: Viewer, job: Str, part: Size) -> Radius? {
  stored = try state.parts.row((viewer.shop_id(), job, part))
  (try viewer.peek(stored)).conditions.setup.inside_radius
}

data FitView is Json { radius_percent: Percent, inside_radius_mm: Radius, predicted_deg: Angle }

fn find_radius(caller: SignedIn<Text>, request: Request, id: Str, sent: Measurement) -> FitView {
  database.read(request, state => {
    bend = measured_bend(state, access.viewer_for(caller), id, sent)

    // What was learned at the sheet's radius may have absorbed some of that radius's error.
    conditions = Conditions { ..bend.part.conditions, springback: bend.material.initial }
    trial = Trial {
      conditions,
      highest_springback: bend.material.highest,
      travel: bend.travel,
      measured: sent.angle_deg,
    }

    match trial.find_percent() {
      :found(fit) => FitView {
        radius_percent: fit.percent,
        inside_radius_mm: fit.inside_radius,
        predicted_deg: fit.predicted,
      }
      :too_sharp => fail error.conflict(
        "That sheet may have met the die's faces, so try a more open bend.",
        code: "too_sharp",
      )
      :no_fit => fail error.conflict("No percentage gives that angle.", code: "no_fit")
      :punch_decides => fail error.conflict(
        "That sheet wrapped the punch, so try a sharper punch or a wider V.",
        code: "punch_decides",
      )
    }
  })
}
