// Finds the ram depth for a target angle, or says why there's none.
import ./geometry { Limit, Setup }
import ./units { Angle, Depth, RamTravel, Springback, Tolerance, to_angle }

// Everything that a bend's depth depends on, apart from its target.
pub data Conditions {
  setup: Setup,
  safe_depth: Depth,
  springback: Springback,
  tolerance: Tolerance,
}

// - `too_sharp`: even the deepest stroke leaves the angle more open than the target.
// - `between_steps`: the target lies between two of the ram's steps, and neither is in tolerance.
pub type Refusal = too_sharp(Limit) | between_steps

pub type Outcome = solved(depth: Depth, predicted: Angle) | refused(reason: Refusal, nearest: Angle)

pub fn Conditions.solve(self, target: Angle) -> Outcome {
  spec deepest = @setup.deepest_stroke(@safe_depth)

  claim if result is :solved(depth, predicted) {
    depth <= @safe_depth
      and depth <= deepest.depth
      and predicted == @predicted(depth)
      and -@tolerance <= predicted - target <= @tolerance
  }

  // A depth is never clipped. It's at most one step from where the angle passes the target.
  claim if result is :solved(depth, _) { @is_beside_target(depth, target) }

  // A bend is refused only for the reason that's given.
  claim (result is :refused(:too_sharp(_), _)) == @falls_short(deepest.depth, target)
  claim if result is :refused(:too_sharp(limit), nearest) {
    limit == deepest.limit and nearest == @sharpest(deepest.depth)
  }

  claim if result is :refused(:between_steps, nearest) {
    (nearest - target).abs() > @tolerance or nearest == @sharpest(deepest.depth)
  }

  // The angle that's offered instead is never sharper than the tooling can bend.
  claim if result is :refused(_, nearest) { nearest >= @sharpest(deepest.depth) }

  stroke = @setup.deepest_stroke(@safe_depth)
  if @falls_short(stroke.depth, target) {
    return :refused(:too_sharp(stroke.limit), @sharpest(stroke.depth))
  }

  depth = @closest_depth(target, stroke.depth)
  predicted = @predicted(depth)
  if (predicted - target).abs() > @tolerance {
    return :refused(:between_steps, max(predicted, @sharpest(stroke.depth)))
  }

  :solved(depth, predicted)
}

// The sharpest target that's in reach. It's rounded up, so that a shop can ask for it and get it.
fn Conditions.sharpest(self, deepest: Depth) -> Angle { to_angle(@angle_at(deepest), :ceiling) }

fn Conditions.angle_at(self, depth: Depth) -> F64 { @setup.predict(@springback, depth).angle }

pub fn Conditions.predicted(self, depth: Depth) -> Angle { to_angle(@angle_at(depth), :half_even) }

fn Conditions.falls_short(self, depth: Depth, target: Angle) -> Bool {
  @angle_at(depth) > F64(target)
}

spec fn Conditions.is_beside_target(self, depth: Depth, target: Angle) -> Bool {
  if @falls_short(depth, target) {
    depth < 1000 and not @falls_short(depth + 0.01, target)
  } else {
    depth == 0 or @falls_short(depth - 0.01, target)
  }
}

// Uses Newton's method, kept between a depth that falls short and one that doesn't.
fn Conditions.closest_depth(self, target: Angle, deepest: Depth) -> Depth {
  proved require not @falls_short(deepest, target)
  claim result <= deepest and @is_beside_target(result, target)

  if not @falls_short(0, target) { return 0 }

  var short: Depth = 0, enough = deepest, guess = F64(deepest) / 2.0
  while enough - short > 0.01 {
    invariant short < enough <= deepest
    invariant @falls_short(short, target) and not @falls_short(enough, target)
    decreases (enough - short).units

    depth = next_trial(guess, short, enough)
    trial = @setup.predict(@springback, depth)
    if trial.angle > F64(target) { short = depth } else { enough = depth }
    guess = F64(depth) - (trial.angle - F64(target)) / trial.slope
  }

  if @angle_at(short) - F64(target) <= F64(target) - @angle_at(enough) { short } else { enough }
}

// Returns the step that's nearest to Newton's guess, or the middle one if the guess has strayed.
fn next_trial(guess: F64, short: Depth, enough: Depth) -> Depth {
  require enough - short > 0.01
  claim short < result < enough

  if not (F64(short) <= guess <= F64(enough)) {
    return RamTravel.units((short.units + enough.units) / 2)
  }

  RamTravel.units((guess * 100.0).round().to_int_clamped(short.units + 1, enough.units - 1))
}
