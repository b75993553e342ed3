// Finds the ram depth for a target angle, or says why there's none.
import ./geometry { Limit, Setup }
import ./units { Angle, Depth, RamOffset, RamTravel, Springback, Tolerance, to_angle }

// Everything that a bend's depth depends on, apart from its target.
pub data Conditions {
  setup: Setup,
  safe_depth: Depth,
  springback: Springback,
  tolerance: Tolerance,
  ram_offset: RamOffset = 0,
}

// The number to type in, for the punch to travel that far. That's what a sheet calls the depth.
pub fn Conditions.ram_setting(self, travel: Depth) -> RamTravel {
  // No safe setting reaches the sheet, so the only travel is 0, and any of them leaves it flat.
  if @ram_offset > @safe_depth { return @safe_depth }
  travel + @ram_offset
}

// - `too_sharp`: even the deepest stroke leaves the angle more open than the target.
// - `between_steps`: the target lies between two of the ram's steps, and neither is in tolerance.
pub type Refusal = too_sharp(Limit) | between_steps

// `depth` is the punch's real travel, which `ram_setting` turns into the number on a sheet.
pub type Outcome = solved(depth: Depth, predicted: Angle) | refused(reason: Refusal, nearest: Angle)

// A ram that stops short is set deeper than it travels, and that setting mustn't pass the safe
// depth either. A bend with no such setting is refused as if the stroke were that much shorter.
pub fn Conditions.solve(self, target: Angle) -> Outcome {
  // Neither the punch nor the number that's typed in goes past the safe depth.
  claim if result is :solved(travel, _) {
    travel <= @safe_depth and @ram_setting(travel) <= @safe_depth
  }

  // That number is the travel plus the offset, unless the ram can't safely reach the sheet at all.
  claim if result is :solved(travel, _) {
    @ram_setting(travel) == travel + @ram_offset or @ram_offset > @safe_depth and travel == 0
  }

  // The angle is the one for the real travel, which is never clipped.
  claim if result is :solved(travel, predicted) {
    predicted == @predicted(travel)
      and -@tolerance <= predicted - target <= @tolerance
      and travel <= @setup.deepest_stroke(@safe_depth).depth
      and @is_beside_target(travel, target)
  }

  // A bend keeps its travel if the setting is safe. Any other gets the answer for the stroke that
  // can be set, which is the whole one unless the ram stops short.
  claim match @solve_travel(target) {
    :solved(travel, predicted) if travel + @ram_offset <= @safe_depth =>
      result == :solved(travel, predicted)
    outcome if @ram_offset <= 0 => result == outcome
    else => result
      == Conditions { ..self, safe_depth: max(@safe_depth - @ram_offset, 0) }.solve_travel(target)
  }

  outcome = @solve_travel(target)
  if @ram_offset <= 0 { return outcome }
  if outcome is :solved(travel, _) and travel + @ram_offset <= @safe_depth { return outcome }

  safe_travel: Depth = max(@safe_depth - @ram_offset, 0)
  proof geometry.less_safe_depth_is_no_deeper(@setup, safe_travel, @safe_depth)
  Conditions { ..self, safe_depth: safe_travel }.solve_travel(target)
}

// Solves for the punch's real travel, whatever the offset is.
fn Conditions.solve_travel(self, target: Angle) -> Outcome {
  spec deepest = @setup.deepest_stroke(@safe_depth)

  claim if result is :solved(depth, predicted) {
    depth <= @safe_depth
      and depth <= deepest.depth
      and predicted == @predicted(depth)
      and -@tolerance <= predicted - target <= @tolerance
  }

  // A depth is never clipped. It's at most one step from where the angle passes the target.
  claim if result is :solved(depth, _) { @is_beside_target(depth, target) }

  // A bend is refused only for the reason that's given.
  claim (result is :refused(:too_sharp(_), _)) == @falls_short(deepest.depth, target)
  claim if result is :refused(:too_sharp(limit), nearest) {
    limit == deepest.limit and nearest == @sharpest(deepest.depth)
  }

  claim if result is :refused(:between_steps, nearest) {
    (nearest - target).abs() > @tolerance or nearest == @sharpest(deepest.depth)
  }

  // It's between steps only if the steps on both sides miss, and the nearer one is then offered.
  claim if result is :refused(:between_steps, nearest) {
    any nearer: Depth {
      any other: Depth {
        @are_steps_around(nearer, other, target, deepest.depth)
          and @misses(nearer, target)
          and @misses(other, target)
          and nearest == max(@predicted(nearer), @sharpest(deepest.depth))
      }
    }
  }

  // A bend that's in reach gets a depth, if any depth at all is in tolerance.
  claim if @closes_steadily(target, deepest.depth)
      and not @falls_short(deepest.depth, target)
      and any depth: Depth { depth <= deepest.depth and not @misses(depth, target) } {
    result is :solved(_, _)
  }

  // The angle that's offered instead is never sharper than the tooling can bend.
  claim if result is :refused(_, nearest) { nearest >= @sharpest(deepest.depth) }

  stroke = @setup.deepest_stroke(@safe_depth)
  if @falls_short(stroke.depth, target) {
    return :refused(:too_sharp(stroke.limit), @sharpest(stroke.depth))
  }

  // The tolerance applies to the rounded angle, so in a near tie it could admit only `other`.
  (nearer, other) = @steps_around(target, stroke.depth)
  if @try_depth(nearer, target) is some(solved) { return solved }
  if @try_depth(other, target) is some(solved) { return solved }
  :refused(:between_steps, max(@predicted(nearer), @sharpest(stroke.depth)))
}

fn Conditions.try_depth(self, depth: Depth, target: Angle) -> Outcome? {
  predicted = @predicted(depth)
  if (predicted - target).abs() <= @tolerance { :solved(depth, predicted) } else { none }
}

// The sharpest target that's in reach. It's rounded up, so that a shop can ask for it and get it.
fn Conditions.sharpest(self, deepest: Depth) -> Angle { to_angle(@angle_at(deepest), :ceiling) }

fn Conditions.angle_at(self, depth: Depth) -> F64 { @setup.predict(@springback, depth).angle }

pub fn Conditions.predicted(self, depth: Depth) -> Angle { to_angle(@angle_at(depth), :half_even) }

fn Conditions.falls_short(self, depth: Depth, target: Angle) -> Bool {
  @angle_at(depth) > F64(target)
}

spec fn Conditions.is_beside_target(self, depth: Depth, target: Angle) -> Bool {
  if @falls_short(depth, target) {
    depth < 1000 and not @falls_short(depth + 0.01, target)
  } else {
    depth == 0 or @falls_short(depth - 0.01, target)
  }
}

spec fn Conditions.misses(self, depth: Depth, target: Angle) -> Bool {
  @predicted(depth) > target + @tolerance or @predicted(depth) < target - @tolerance
}

// Whether the angle passes the target between these two steps, and is no further from it at
// `nearer`. A flat target is met at once, so both steps are then 0.
spec fn Conditions.are_steps_around(
  self,
  nearer: Depth,
  other: Depth,
  target: Angle,
  deepest: Depth,
) -> Bool {
  (short, enough) = (min(nearer, other), max(nearer, other))
  if enough == 0 { return not @falls_short(0, target) }
  (over, under) = (@angle_at(short) - F64(target), F64(target) - @angle_at(enough))
  enough == short + 0.01
    and enough <= deepest
    and @falls_short(short, target)
    and not @falls_short(enough, target)
    and (nearer == short) == (over <= under)
}

// What the prover can't see of the trigonometry and the rounding, so solver.tests checks it: going
// deeper never opens the angle, and rounding never takes an angle across the target.
spec fn Conditions.closes_steadily(self, target: Angle, deepest: Depth) -> Bool {
  every depth: Depth {
    if depth <= deepest {
      angle = @predicted(depth)
      keeps_its_side = if @falls_short(depth, target) { angle >= target } else { angle <= target }
      keeps_its_side and every less: Depth {
        if less < depth { @predicted(less) >= angle }
      }
    }
  }
}

// Returns the steps on either side of the target, with the nearer one first. It uses Newton's
// method, kept between a depth that falls short and one that doesn't.
fn Conditions.steps_around(self, target: Angle, deepest: Depth) -> (Depth, Depth) {
  proved require not @falls_short(deepest, target)
  claim @are_steps_around(result.0, result.1, target, deepest)

  if not @falls_short(0, target) { return (0, 0) }

  var short: Depth = 0, enough = deepest, guess = F64(deepest) / 2.0
  while enough - short > 0.01 {
    invariant short < enough <= deepest
    invariant @falls_short(short, target) and not @falls_short(enough, target)
    decreases (enough - short).units

    depth = next_trial(guess, short, enough)
    trial = @setup.predict(@springback, depth)
    if trial.angle > F64(target) { short = depth } else { enough = depth }
    guess = F64(depth) - (trial.angle - F64(target)) / trial.slope
  }

  is_short_nearer = @angle_at(short) - F64(target) <= F64(target) - @angle_at(enough)
  if is_short_nearer { (short, enough) } else { (enough, short) }
}

// Returns the step that's nearest to Newton's guess, or the middle one if the guess has strayed.
fn next_trial(guess: F64, short: Depth, enough: Depth) -> Depth {
  require enough - short > 0.01
  claim short < result < enough

  if not (F64(short) <= guess <= F64(enough)) {
    return RamTravel.units((short.units + enough.units) / 2)
  }

  RamTravel.units((guess * 100.0).round().to_int_clamped(short.units + 1, enough.units - 1))
}
