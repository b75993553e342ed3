import ./samples { usual }
import ./units { Degrees, Hundredths }

// The travels are worked out by hand, from the formula for a die whose shoulders are alike.
test "usual bends get their travels" {
  expect usual.solve(90) == :solved(6.92, 89.97)
  expect usual.solve(135) == :solved(3.26, 135)
  expect usual.solve(180) == :solved(0, 180)
}

test "more springback takes more travel" {
  :solved(plain, _) = usual.solve(100) else panic("it's in reach")
  :solved(springy, _) = Conditions { ..usual, springback: 5 }.solve(100) else panic("it's in reach")
  expect springy > plain
}

test "a bend that's out of reach is refused, even if the deepest stroke is within tolerance" {
  shallow = Conditions { ..usual, safe_depth: 6.9 }
  expect shallow.solve(90) == :refused(:out_of_reach(:safe_depth), 90.18)
  expect shallow.solve(90.18) == :solved(6.9, 90.17)
  expect usual.solve(0) == :refused(:out_of_reach(:bottoms_out), 89.57)
}

test "a bend is refused if the ram's steps are too coarse for the tolerance" {
  fine = Conditions { ..usual, tolerance: 0.02 }
  expect fine.solve(90) == :refused(:between_steps, 89.97)
  expect Conditions { ..fine, tolerance: 0.03 }.solve(90) == :solved(6.92, 89.97)
}

test "the nearest angle isn't rounded to one that's out of reach" {
  setup = Setup {
    thickness: 130.265,
    punch_radius: 0.003,
    v_opening: 17.964,
    die_angle: 20,
    left_shoulder: 0,
    right_shoulder: 0,
    inside_radius: 0.003,
  }

  conditions = Conditions { setup, safe_depth: 0.31, springback: 0, tolerance: 0.01 }
  expect conditions.solve(172.18) == :refused(:between_steps, 172.17)
  expect conditions.solve(172.17) == :solved(0.31, 172.16)
}

test "the solver agrees with trying every travel" (conditions: Conditions, target: Angle) {
  set_time_limit(120s)
  expect_best_of_every_travel(conditions, target)
}

// Generated targets seldom fall between two steps, or beside the last one that can be set.
test "the solver agrees with trying every travel, around the end of the stroke" {
  conditions = Conditions {
    ..usual,
    safe_depth: 6.9,
    tolerance: each(0.02, 0.5),
    ram_offset: each(-0.1, 0, 0.1),
  }

  for target in 9_000..=9_200 {
    expect_best_of_every_travel(conditions, Degrees.units(target))
  }
}

fn expect_best_of_every_travel(conditions: Conditions, target: Angle) {
  deepest = conditions.setup.deepest_stroke(conditions.safe_depth)

  // A travel can't be used if its depth is past the safe depth, but a sheet can always stay flat.
  travels = List
    .filled_by(deepest.travel.units + 1, step => Hundredths.units(step))
    .filter(travel => travel == 0 or travel + conditions.ram_offset <= conditions.safe_depth)
  angles = travels.map(travel => conditions.setup.predict(conditions.springback, travel).angle)

  best = angles.find_min_by(angle => (angle - F64(target)).abs()) else panic("0 is a travel")
  hundredths = angles[best] * 100.0
  miss = (hundredths - F64(target.units)).abs()

  match conditions.solve(target) {
    :solved(travel, predicted) => {
      expect travel.units == best and (F64(predicted.units) - hundredths).abs() <= 0.5
      expect miss <= F64(conditions.tolerance.units) + 0.5
      expect any step in 0..=deepest.travel.units {
        conditions.setup.predict(conditions.springback, Hundredths.units(step)).angle <= F64(target)
      }
    }
    :refused(:out_of_reach(_), nearest) => {
      expect angles.all(angle => angle > F64(target))
      expect 0.0 <= F64(nearest.units) - hundredths < 1.0
    }
    :refused(:between_steps, nearest) => {
      sharpest = (angles[angles.size - 1] * 100.0).ceil()
      expect (F64(nearest.units) - max(hundredths, sharpest)).abs() <= 0.5
      expect miss >= F64(conditions.tolerance.units) + 0.5
    }
  }
}

// This is `closes_steadily`, for every target at once.
test "going deeper never opens the angle, and rounding never crosses a target" (
  setup: Setup,
  springback: Springback,
) {
  set_time_limit(120s)
  conditions = Conditions { ..usual, setup, springback }
  var above: Angle = 180
  for step in 0..=setup.deepest_stroke(1000).travel.units {
    travel = Hundredths.units(step)
    angle = conditions.predicted(travel)
    expect angle <= above
    expect F64(angle - 0.01) < conditions.angle_at(travel) < F64(angle + 0.01)
    above = angle
  }
}

// A step on this die is about 0.13°, so these tolerances leave gaps of every width, or none.
test "every target in reach gets a depth, exactly if some depth is in tolerance" {
  set_time_limit(120s)
  conditions = Conditions { ..usual, tolerance: each(0.01, 0.03, 0.05, 0.08) }
  angles = Set.of(List.filled_by(697, step => conditions.predicted(Hundredths.units(step)).units))
  slack = conditions.tolerance.units
  for target in 8_957..=18_000 {
    can_be_met = any angle in target - slack..=target + slack { angles.has(angle) }
    expect (conditions.solve(Degrees.units(target)) is :solved(_, _)) == can_be_met
  }
}

test "asking for the nearest reachable angle gets a depth" (conditions: Conditions, target: Angle) {
  if conditions.solve(target) is :refused(_, nearest) {
    expect conditions.solve(nearest) is :solved(_, _)
  }
}

test "every mix of the smallest and largest inputs is solved or refused" {
  setup = Setup {
    thickness: each(0.01, 200),
    punch_radius: 0,
    v_opening: each(1, 1000),
    die_angle: each(20, 170),
    left_shoulder: each(0, 1000),
    right_shoulder: each(0, 1000),
    inside_radius: each(0, 1000),
  }

  conditions = Conditions {
    ..usual,
    setup,
    safe_depth: each(0, 1000),
    springback: each(-10, 45),
    ram_offset: each(-2, 0, 2),
  }

  for degrees in 0..=180 {
    match conditions.solve(Degrees(degrees)) {
      :solved(_, predicted) => expect (predicted - Degrees(degrees)).abs() <= 0.5
      :refused(_, nearest) => expect conditions.solve(nearest) is :solved(_, _)
    }
  }
}

// Generated targets seldom land this close to the end of the stroke.
test "an angle that's offered near the deepest stroke gets a depth" (conditions: Conditions) {
  fine = Conditions { ..conditions, tolerance: 0.01 }
  :refused(_, sharpest) = fine.solve(0) else panic("no die folds a sheet flat")
  for extra in 0..min(10, 18_000 - sharpest.units) {
    if fine.solve(sharpest + Degrees.units(extra)) is :refused(_, nearest) {
      expect fine.solve(nearest) is :solved(_, _)
    }
  }
}

test "a bend gets what a punch of its inside radius would" (conditions: Conditions, target: Angle) {
  setup = Setup { ..conditions.setup, punch_radius: conditions.setup.inside_radius }
  expect conditions.solve(target) == Conditions { ..conditions, setup }.solve(target)
}

test "an offset only shifts a depth, unless that takes it past the safe depth" (
  conditions: Conditions,
  target: Angle,
) {
  plain = Conditions { ..conditions, ram_offset: 0 }.solve(target)
  if plain is :solved(travel, _) and travel + conditions.ram_offset <= conditions.safe_depth {
    expect conditions.solve(target) == plain
    expect conditions.depth_for(travel) == travel + conditions.ram_offset
  }
}

// Generated safe depths seldom land this close to a bend's depth.
test "a bend is refused for its offset exactly if its depth would pass the safe depth" {
  offset = Conditions { ..usual, ram_offset: each(0.01, 0.1, 2) }
  for target in [Degrees(90), 100, 120, 178] {
    :solved(travel, predicted) = usual.solve(target) else panic("it's in reach")
    depth = travel + offset.ram_offset
    expect Conditions { ..offset, safe_depth: depth }.solve(target) == :solved(travel, predicted)

    shallow = Conditions { ..offset, safe_depth: depth - 0.01 }
    :refused(:out_of_reach(:safe_depth), nearest) =
      shallow.solve(target) else panic("it's too deep")
    expect shallow.solve(nearest) is :solved(deepest, _) and deepest == travel - 0.01
  }
}
