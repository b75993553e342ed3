// The angle that a sheet takes at each travel of the punch.
//
// The sheet curves round the nose of a punch of its inside radius, and a straight flank runs from
// there to each of the die's shoulders. The two shoulders may differ, so each flank has its own
// tilt, and the bend is their sum.
import math { pi }
import extra/dual { Dual, Elementary }
import server/store
import ./units { DieAngle, Hundredths, Opening, Radius, SafeDepth, Springback, Thickness, Travel }

// A sheet's thickness and inside radius, and the shape of its tooling. `v_opening` is measured
// between the corners that the V would have if its shoulders weren't rounded. The angles depend on
// `inside_radius`, and not on `punch_radius`.
pub data Setup {
  thickness: Thickness,
  punch_radius: Radius,
  v_opening: Opening,
  die_angle: DieAngle,
  left_shoulder: Radius,
  right_shoulder: Radius,
  inside_radius: Radius,
}

pub Setup is Ordered

pub Setup is store.Row {
  version = 2
  fn upgrade(take old: SetupV1) -> Setup { old.wrapping_its_punch() }
}

// A Setup as it was saved before sheets had an inside radius. Old keys depend on its fields' order.
pub data SetupV1 {
  thickness: Thickness,
  punch_radius: Radius,
  v_opening: Opening,
  die_angle: DieAngle,
  left_shoulder: Radius,
  right_shoulder: Radius,
}

pub SetupV1 is Ordered
pub SetupV1 is store.Row

pub fn SetupV1.wrapping_its_punch(self) -> Setup {
  Setup {
    thickness: @thickness,
    punch_radius: @punch_radius,
    v_opening: @v_opening,
    die_angle: @die_angle,
    left_shoulder: @left_shoulder,
    right_shoulder: @right_shoulder,
    inside_radius: @punch_radius,
  }
}

// A die that's turned round is the same tooling, so this puts the smaller shoulder on the left.
pub fn Setup.either_way_round(self) -> Setup {
  (left, right) = (@left_shoulder, @right_shoulder)
  Setup { ..self, left_shoulder: min(left, right), right_shoulder: max(left, right) }
}

// One side of the sheet. The punch's nose and the shoulder are circles, and the flank touches both.
// - `span`: how far the shoulder's centre is to the side of the nose's.
// - `gap`: how far apart those centres are across the flank, which is both radii and the sheet.
type Flank { span: F64, gap: F64 }

// How steep the faces of the V are, in radians.
fn Setup.face_tilt(self) -> F64 { (90.0 - F64(@die_angle) / 2.0).to_radians() }

fn Setup.flank(self, shoulder: Radius) -> Flank {
  Flank {
    span: F64(@v_opening) / 2.0 + F64(shoulder) * (@face_tilt() / 2.0).tan(),
    gap: F64(@inside_radius) + F64(@thickness) + F64(shoulder),
  }
}

// The flank's tilt in radians, once the punch has travelled that many millimetres.
fn Flank.tilt<T: Elementary>(self, travel: T) -> T {
  rise = @gap - travel  // of the nose's centre above the shoulder's
  length = (@span * @span - travel * (2.0 * @gap - travel)).sqrt()
  (@gap / length).atan() - (rise / @span).atan()
}

// The inverse of `tilt`.
fn Flank.travel_at(self, tilt: F64) -> F64 { @span * tilt.tan() - @gap * (1.0 / tilt.cos() - 1.0) }

// A part's angle in degrees, and how much that changes for each millimetre of travel.
pub data Prediction { angle: F64, slope: F64 }

// Predicts the angle that's left once the punch lifts. `travel` mustn't be past `deepest_stroke`.
pub fn Setup.predict(self, springback: Springback, travel: Travel) -> Prediction {
  [at] = Dual.variables([F64(travel)])
  loaded = @flank(@left_shoulder).tilt(at) + @flank(@right_shoulder).tilt(at)
  kept = 90.0 / (90.0 + F64(springback))
  angle = 180.0 - loaded * (kept * 180.0 / pi)
  Prediction { angle: angle.v, slope: angle.d[0] }
}

// What keeps the punch from going deeper.
// - `bottoms_out`: a flank would lie on the face of the V.
// - `pinches`: the nose would crush the sheet against a shoulder.
pub type Limit = safe_depth | bottoms_out | pinches

pub data Stroke { travel: Travel, limit: Limit }

// Returns the deepest stroke that's safe, and is still an air bend.
pub fn Setup.deepest_stroke(self, safe_depth: SafeDepth) -> Stroke {
  claim result.travel <= safe_depth
  claim (result.limit is :safe_depth) == (result.travel == safe_depth)

  var deepest = Stroke { travel: safe_depth, limit: :safe_depth }
  for shoulder in [@left_shoulder, @right_shoulder] {
    flank = @flank(shoulder)
    pinches = flank.span < flank.gap * @face_tilt().sin()
    last_tilt = if pinches { (flank.span / flank.gap).asin() } else { @face_tilt() }

    // The slope is infinite at a pinch, so stop short of contact by more than rounding could add.
    hundredths = (flank.travel_at(last_tilt) * 100.0 - 1e-6).floor().to_int()
      else panic("a flank's tilt is under 90°")
    if hundredths < deepest.travel.units {
      deepest = Stroke {
        travel: Hundredths.units(hundredths),
        limit: if pinches { :pinches } else { :bottoms_out },
      }
    }
  }

  deepest
}

pub proof fn less_safe_depth_is_no_deeper(setup: Setup, less: SafeDepth, more: SafeDepth) {
  require less <= more
  claim if setup.deepest_stroke(less) returns short and setup.deepest_stroke(more) returns long {
    short.travel <= long.travel
  }
}
