// Finds the travel and the depth for a target angle, or says why there's none.
import server/store
import ./geometry { Limit, Setup }
import ./units {
  Angle, Depth, Hundredths, RamOffset, SafeDepth, Springback, Tolerance, Travel, to_angle,
}

// Everything that a bend's depth depends on, apart from its target.
pub data Conditions {
  setup: Setup,
  safe_depth: SafeDepth,
  springback: Springback,
  tolerance: Tolerance,
  ram_offset: RamOffset = 0,
}

pub fn Conditions.depth_for(self, travel: Travel) -> Depth {
  // The ram can't safely reach the sheet, so the only travel is 0, and this depth leaves it flat.
  if @ram_offset > @safe_depth { return @safe_depth }
  travel + @ram_offset
}

// - `out_of_reach`: even the deepest stroke leaves the angle more open than the target.
// - `between_steps`: the target lies between two of the ram's steps, and neither is in tolerance.
pub type Refusal = out_of_reach(Limit) | between_steps

// Sheets are saved with this case's old name.
pub Refusal is store.Row { out_of_reach as "too_sharp" }

pub type Outcome =
  | solved(travel: Travel, predicted: Angle)
  | refused(reason: Refusal, nearest: Angle)

// With a ram that stops short, a bend's depth is more than its travel, and both have to be safe. A
// bend whose depth isn't is refused as if the stroke were shorter by the offset.
pub fn Conditions.solve(self, target: Angle) -> Outcome {
  // Neither the travel nor the depth is past the safe depth.
  claim if result is :solved(travel, _) {
    travel <= @safe_depth and @depth_for(travel) <= @safe_depth
  }

  // The depth is the travel plus the offset, unless the ram can't safely reach the sheet at all.
  claim if result is :solved(travel, _) {
    @depth_for(travel) == travel + @ram_offset or @ram_offset > @safe_depth and travel == 0
  }

  // The angle is the one for the travel, which is never clipped.
  claim if result is :solved(travel, predicted) {
    predicted == @predicted(travel)
      and -@tolerance <= predicted - target <= @tolerance
      and travel <= @setup.deepest_stroke(@safe_depth).travel
      and @is_beside_target(travel, target)
  }

  // A bend keeps its travel if its depth is safe. Any other gets the answer for the stroke that
  // can be set, which is the whole one unless the ram stops short.
  claim match @solve_travel(target) {
    :solved(travel, predicted) if travel + @ram_offset <= @safe_depth =>
      result == :solved(travel, predicted)
    outcome if @ram_offset <= 0 => result == outcome
    else => result
      == Conditions { ..self, safe_depth: max(@safe_depth - @ram_offset, 0) }.solve_travel(target)
  }

  outcome = @solve_travel(target)
  if @ram_offset <= 0 { return outcome }
  if outcome is :solved(travel, _) and travel + @ram_offset <= @safe_depth { return outcome }

  safe_travel: Travel = max(@safe_depth - @ram_offset, 0)
  proof geometry.less_safe_depth_is_no_deeper(@setup, safe_travel, @safe_depth)
  Conditions { ..self, safe_depth: safe_travel }.solve_travel(target)
}

// Solves for the travel alone, whatever the offset is.
fn Conditions.solve_travel(self, target: Angle) -> Outcome {
  spec deepest = @setup.deepest_stroke(@safe_depth)

  claim if result is :solved(travel, predicted) {
    travel <= @safe_depth
      and travel <= deepest.travel
      and predicted == @predicted(travel)
      and -@tolerance <= predicted - target <= @tolerance
  }

  // A travel is never clipped. It's at most one step from where the angle passes the target.
  claim if result is :solved(travel, _) { @is_beside_target(travel, target) }

  // A bend is refused only for the reason that's given.
  claim (result is :refused(:out_of_reach(_), _)) == @falls_short(deepest.travel, target)
  claim if result is :refused(:out_of_reach(limit), nearest) {
    limit == deepest.limit and nearest == @sharpest(deepest.travel)
  }

  claim if result is :refused(:between_steps, nearest) {
    (nearest - target).abs() > @tolerance or nearest == @sharpest(deepest.travel)
  }

  // It's between steps only if the steps on both sides miss, and the nearer one is then offered.
  claim if result is :refused(:between_steps, nearest) {
    any nearer: Travel {
      any other: Travel {
        @are_steps_around(nearer, other, target, deepest.travel)
          and @misses(nearer, target)
          and @misses(other, target)
          and nearest == max(@predicted(nearer), @sharpest(deepest.travel))
      }
    }
  }

  // A bend that's in reach is solved, if any travel at all is in tolerance.
  claim if @closes_steadily(target, deepest.travel)
      and not @falls_short(deepest.travel, target)
      and any travel: Travel { travel <= deepest.travel and not @misses(travel, target) } {
    result is :solved(_, _)
  }

  // The angle that's offered instead is never sharper than the tooling can bend.
  claim if result is :refused(_, nearest) { nearest >= @sharpest(deepest.travel) }

  stroke = @setup.deepest_stroke(@safe_depth)
  if @falls_short(stroke.travel, target) {
    return :refused(:out_of_reach(stroke.limit), @sharpest(stroke.travel))
  }

  // The tolerance applies to the rounded angle, so in a near tie it could admit only `other`.
  (nearer, other) = @steps_around(target, stroke.travel)
  if @try_travel(nearer, target) is some(solved) { return solved }
  if @try_travel(other, target) is some(solved) { return solved }
  :refused(:between_steps, max(@predicted(nearer), @sharpest(stroke.travel)))
}

fn Conditions.try_travel(self, travel: Travel, target: Angle) -> Outcome? {
  predicted = @predicted(travel)
  if (predicted - target).abs() <= @tolerance { :solved(travel, predicted) } else { none }
}

// The sharpest target that's in reach. It's rounded up, so that a shop can ask for it and get it.
fn Conditions.sharpest(self, deepest: Travel) -> Angle { to_angle(@angle_at(deepest), :ceiling) }

fn Conditions.angle_at(self, travel: Travel) -> F64 { @setup.predict(@springback, travel).angle }

pub fn Conditions.predicted(self, travel: Travel) -> Angle {
  to_angle(@angle_at(travel), :half_even)
}

fn Conditions.falls_short(self, travel: Travel, target: Angle) -> Bool {
  @angle_at(travel) > F64(target)
}

spec fn Conditions.is_beside_target(self, travel: Travel, target: Angle) -> Bool {
  if @falls_short(travel, target) {
    travel < 1000 and not @falls_short(travel + 0.01, target)
  } else {
    travel == 0 or @falls_short(travel - 0.01, target)
  }
}

spec fn Conditions.misses(self, travel: Travel, target: Angle) -> Bool {
  @predicted(travel) > target + @tolerance or @predicted(travel) < target - @tolerance
}

// Whether the angle passes the target between these two steps, and is no further from it at
// `nearer`. A flat target is met at once, so both steps are then 0.
spec fn Conditions.are_steps_around(
  self,
  nearer: Travel,
  other: Travel,
  target: Angle,
  deepest: Travel,
) -> Bool {
  (short, enough) = (min(nearer, other), max(nearer, other))
  if enough == 0 { return not @falls_short(0, target) }
  (over, under) = (@angle_at(short) - F64(target), F64(target) - @angle_at(enough))
  enough == short + 0.01
    and enough <= deepest
    and @falls_short(short, target)
    and not @falls_short(enough, target)
    and (nearer == short) == (over <= under)
}

// What the prover can't see of the trigonometry and the rounding, so solver.tests checks it: going
// deeper never opens the angle, and rounding never takes an angle across the target.
spec fn Conditions.closes_steadily(self, target: Angle, deepest: Travel) -> Bool {
  every travel: Travel {
    if travel <= deepest {
      angle = @predicted(travel)
      keeps_its_side = if @falls_short(travel, target) { angle >= target } else { angle <= target }
      keeps_its_side and every less: Travel {
        if less < travel { @predicted(less) >= angle }
      }
    }
  }
}

// Returns the steps on either side of the target, with the nearer one first. It uses Newton's
// method, kept between a travel that falls short and one that doesn't.
fn Conditions.steps_around(self, target: Angle, deepest: Travel) -> (Travel, Travel) {
  proved require not @falls_short(deepest, target)
  claim @are_steps_around(result.0, result.1, target, deepest)

  if not @falls_short(0, target) { return (0, 0) }

  var short: Travel = 0, enough = deepest, guess = F64(deepest) / 2.0
  while enough - short > 0.01 {
    invariant short < enough <= deepest
    invariant @falls_short(short, target) and not @falls_short(enough, target)
    decreases (enough - short).units

    travel = next_step(guess, short, enough)
    prediction = @setup.predict(@springback, travel)
    if prediction.angle > F64(target) { short = travel } else { enough = travel }
    guess = F64(travel) - (prediction.angle - F64(target)) / prediction.slope
  }

  is_short_nearer = @angle_at(short) - F64(target) <= F64(target) - @angle_at(enough)
  if is_short_nearer { (short, enough) } else { (enough, short) }
}

// Returns the step that's nearest to Newton's guess, or the middle one if the guess has strayed.
fn next_step(guess: F64, short: Travel, enough: Travel) -> Travel {
  require enough - short > 0.01
  claim short < result < enough

  if not (F64(short) <= guess <= F64(enough)) {
    return Hundredths.units((short.units + enough.units) / 2)
  }

  Hundredths.units((guess * 100.0).round().to_int_clamped(short.units + 1, enough.units - 1))
}
