// The route that learns springback from an angle that an operator measured.
import error
import json { Json }
import server/http { Request, Response, SignedIn }
import server/private_rows { Private }
import server/verbs { Verbs }
import ./access { Viewer }
import ./geometry { Setup }
import ./keys { keys_allowed }
import ./learned { learned_view }
import ./parts { Part }
import ./solver { Conditions }
import ./springback { Material }
import ./state { Learned, State, database }
import ./units { Angle, Radius, Travel }

// A bend that's more open than this has too little springback for a protractor to tell.
const most_open_target: Angle = 135

pub fn add_routes(edit router: http.Router<Text>) {
  router.with(keys_allowed, group => group.write("POST /jobs/:id/measurements", record))
}

// `part` and `bend` are positions on the job's setup sheet, counted from 0.
pub data Measurement { part: Size, bend: Size, angle_deg: Angle }
pub Measurement is Json

// A bend that was made from a sheet. `material` is as the shop has it today.
pub data MeasuredBend { part: Part, material: Material, travel: Travel }

// Today's springback for a bend's setup, and the angle that it predicts for that bend.
pub data Expectation { known: Learned, predicted: Angle }

// Finds the bend that was measured, and refuses one that nothing can be learned from. Trials use
// this too, so that they're refused alike.
pub fn measured_bend(
  state: State,
  viewer: Viewer,
  id: Str,
  sent: Measurement,
) -> (MeasuredBend, Expectation) {
  part = error.found(viewer.part(state, id, sent.part))
  bend = error.found(part.bends.get(sent.bend))
  some(:solved(travel, _)) =
    bend.outcome else fail error.conflict("That bend hasn't been given a depth.", code: "no_depth")
  material = viewer.material(state, part.material)
    else fail error.conflict("That part's material has been deleted.", code: "unknown_material")

  // The sheet's own prediction may be out of date, and would correct the same miss again for each
  // piece that's measured.
  known = viewer.learned(state, part.material, part.conditions.setup)
    else Learned { springback: material.initial, measurements: 0 }
  predicted = Conditions { ..part.conditions, springback: known.springback }.predicted(travel)
  if predicted == 180 {
    fail error.conflict("That bend leaves the sheet flat, with no springback.", code: "not_bent")
  }

  if bend.target > most_open_target {
    fail error.conflict("That bend is too slight to show its springback.", code: "too_slight")
  }

  (MeasuredBend { part, material, travel }, Expectation { known, predicted })
}

// What a measurement or a trial is judged by doesn't depend on any shop's present settings.
pub proof fn settings_change_no_measurement(
  state: State,
  other: State,
  viewer: Viewer,
  id: Str,
  sent: Measurement,
) {
  claim if measured_bend(state, viewer, id, sent) returns found {
    measured_bend(State { ..state, shops: other.shops }, viewer, id, sent) returns same
      and same == found
  }
}

fn record(caller: SignedIn<Text>, request: Request, id: Str, sent: Measurement) -> Response {
  database.write(request, caller, (state, tx) => {
    // Measuring changes nothing, unless the bend's target on its sheet is 135° or sharper.
    claim identical(state, old state)
      or target_of(old state, access.writer_for(old tx), id, sent.part, sent.bend) is some(target)
        and target <= 135

    // It changes only springbacks, and only at its own sheet's inside radius.
    claim identical(state, State { ..old state, learned: state.learned })
    claim every other: (Text, Text, Setup) {
      state.learned.row(other) == (old state).learned.row(other)
        or radius_of(old state, access.writer_for(old tx), id, sent.part) == other.2.inside_radius
    }

    viewer = access.writer_for(tx)
    (bend, Expectation { known, predicted }) = measured_bend(state, viewer, id, sent)
    learned = Learned {
      springback: bend.material.learn(known.springback, predicted, sent.angle_deg),
      measurements: known.measurements + 1,
    }

    key = viewer.learned_key(bend.part.material, bend.part.conditions.setup)
    state.learned.put(key, Private(tx.user_id, learned))
    http.json_of(200, learned_view(bend.material, key.2, learned))
  })
}

spec fn target_of(state: State, viewer: Viewer, job: Str, part: Size, bend: Size) -> Angle? {
  stored = try state.parts.row((viewer.shop_id(), job, part))
  (try viewer.peek(stored)).bends.get(bend)?.target
}

spec fn radius_of(state: State, viewer: Viewer, job: Str, part: Size) -> Radius? {
  stored = try state.parts.row((viewer.shop_id(), job, part))
  (try viewer.peek(stored)).conditions.setup.inside_radius
}
