import ./samples { v16 }

// A slow model, which finds a flank's tilt in degrees by another route. It hangs a line from the
// outside of the sheet at the nose, and tilts it until it clears the shoulder.
fn model_tilt(setup: Setup, shoulder: Radius, travel: Travel) -> F64 {
  (outer, radius) = (F64(setup.inside_radius) + F64(setup.thickness), F64(shoulder))

  // The shoulder's centre is one radius from the top of the die, and one from the face of the V.
  half_v = (F64(setup.die_angle) / 2.0).to_radians()
  centre_x = F64(setup.v_opening) / 2.0 + radius / half_v.cos() - radius * half_v.tan()
  for ten_thousandths in 0..900_000 by 10 {
    tilt = (F64(ten_thousandths) / 1e4).to_radians()
    (x, y) = (outer * tilt.sin(), outer - F64(travel) - outer * tilt.cos())
    clearance = (centre_x - x) * tilt.sin() + (y + radius) * tilt.cos()
    if clearance >= radius { return F64(ten_thousandths) / 1e4 }
  }

  panic("the sheet doesn't fit")
}

fn some_travel(setup: Setup, share: u8) -> Travel {
  Hundredths.units(setup.deepest_stroke(1000).travel.units * Int(share) / 255)
}

test "with sharp tools and a foil, half the opening makes a right angle" {
  foil = Setup {
    thickness: 0.01,
    punch_radius: 0,
    v_opening: 100,
    die_angle: 60,
    left_shoulder: 0,
    right_shoulder: 0,
    inside_radius: 0,
  }

  expect (foil.predict(0, 50).angle - 90.0).abs() < 0.01
}

test "a right angle that's overbent by the springback ends at 90°" {
  // By hand, 92° of bend takes 8.637 × tan 46° − 4.5 × (1 / cos 46° − 1) = 6.966 mm.
  expect (v16.predict(0, 6.96).angle - 88.05).abs() < 0.02
  expect (v16.predict(2, 6.96).angle - 90.05).abs() < 0.02
}

test "an untouched sheet is flat" (setup: Setup, springback: Springback) {
  expect setup.predict(springback, 0).angle == 180.0
}

test "the angle agrees with a slow model" (setup: Setup, share: u8) {
  travel = some_travel(setup, share)
  (left, right) = (setup.left_shoulder, setup.right_shoulder)
  bend = model_tilt(setup, left, travel) + model_tilt(setup, right, travel)
  expect (setup.predict(0, travel).angle - (180.0 - bend)).abs() <= 0.0021
}

test "each step closes the angle, by what the slope says" (
  setup: Setup,
  springback: Springback,
  share: u8,
) {
  travel = some_travel(setup, share)
  if travel == 0 { return }
  (above, below) = (setup.predict(springback, travel - 0.01), setup.predict(springback, travel))
  expect 0.0 <= below.angle < above.angle <= 180.0

  // The slope may peak between the two, but not by much.
  actual = (below.angle - above.angle) / 0.01
  expect min(above.slope, below.slope) * 1.05 <= actual <= max(above.slope, below.slope) * 0.95
}

test "the stroke ends at whichever limit comes first" {
  expect v16.deepest_stroke(5) == Stroke { travel: 5, limit: :safe_depth }
  expect v16.deepest_stroke(6.96) == Stroke { travel: 6.96, limit: :safe_depth }
  expect v16.deepest_stroke(20) == Stroke { travel: 6.96, limit: :bottoms_out }

  // The nose and the sheet make a circle of radius 10, which rests in a gap of 12 at a depth of 2.
  wide = Setup { ..v16, inside_radius: 8, v_opening: 12, left_shoulder: 0, right_shoulder: 0 }
  expect wide.deepest_stroke(20) == Stroke { travel: 1.99, limit: :pinches }
}

test "no stroke bends a sheet past the die's own angle" (setup: Setup) {
  expect setup.predict(0, setup.deepest_stroke(1000).travel).angle > F64(setup.die_angle)
}

// Says what the sheet hits on one side at this travel, from how far the nose's centre is from the
// nearest point of the die. That point is either on the shoulder or on the face of the V.
fn model_contact(setup: Setup, shoulder: Radius, travel: F64) -> Limit? {
  (outer, radius) = (F64(setup.inside_radius) + F64(setup.thickness), F64(shoulder))
  half_v = (F64(setup.die_angle) / 2.0).to_radians()
  centre_x = F64(setup.v_opening) / 2.0 + radius / half_v.cos() - radius * half_v.tan()
  rise = outer - travel + radius
  if rise * half_v.cos() > centre_x * half_v.sin() {
    return if rise.hypot(centre_x) - radius < outer { :pinches } else { none }
  }

  to_face = F64(setup.v_opening) / 2.0 * half_v.cos() + (outer - travel) * half_v.sin()
  if to_face < outer { :bottoms_out } else { none }
}

// What one side hits first in the step after `travel`. It may touch exactly at that step's end.
fn model_next_contact(setup: Setup, shoulder: Radius, travel: Travel) -> Limit? {
  var clear = F64(travel), hit = F64(travel) + 0.010_001
  for _ in 0..30 {
    middle = (clear + hit) / 2.0
    if model_contact(setup, shoulder, middle) is none { clear = middle } else { hit = middle }
  }

  model_contact(setup, shoulder, hit)
}

fn expect_last_clear_step(setup: Setup, stroke: Stroke) {
  shoulders = [setup.left_shoulder, setup.right_shoulder]
  for step in 1..=stroke.travel.units {
    expect shoulders.all(shoulder => model_contact(setup, shoulder, F64(step) / 100.0) is none)
  }

  if stroke.limit is :safe_depth { return }
  expect shoulders.any(
    shoulder => model_next_contact(setup, shoulder, stroke.travel) == stroke.limit
  )
}

test "the deepest stroke is the last step before the sheet hits the die" (
  setup: Setup,
  safe_depth: SafeDepth,
) {
  expect_last_clear_step(setup, setup.deepest_stroke(safe_depth))
}

test "a sheet that meets the face just below the shoulder bottoms out" {
  setup = Setup {
    thickness: 197.356,
    punch_radius: 0.016,
    v_opening: 128.614,
    die_angle: 141.97,
    left_shoulder: 0,
    right_shoulder: 0,
    inside_radius: 0.016,
  }

  expect setup.deepest_stroke(20) == Stroke { travel: 10.76, limit: :bottoms_out }
  expect_last_clear_step(setup, setup.deepest_stroke(20))
}
