import ./samples { steel, usual }
import ./solver { Conditions }
import ./units { Travel }

test "springback moves by half the miss, as far as the step and the bounds allow" {
  expect steel.learn(1.5, 90, 90) == 1.5
  expect steel.learn(1.5, 90, 90.6) == 1.8
  expect steel.learn(1.5, 90, 89.4) == 1.2
  expect steel.learn(2, 90, 180) == 2.5
  expect steel.learn(2, 90, 0) == 1.5
  expect steel.learn(2.8, 90, 180) == 3
  expect steel.learn(1.2, 90, 0) == 1
}

test "true measurements lead to the true springback" (actual: Springback, initial: Springback) {
  material = Material { lowest: -10, initial, highest: 45, max_step: 1 }
  travel: Travel = each(3.0, 5.0, 6.9)
  measured = Conditions { ..usual, springback: actual }.predicted(travel)

  var springback = initial, miss: Degrees = 180
  for _ in 0..100 {
    predicted = Conditions { ..usual, springback }.predicted(travel)
    expect (measured - predicted).abs() <= miss  // No measurement makes it worse.
    miss = (measured - predicted).abs()
    springback = material.learn(springback, predicted, measured)
  }

  expect miss <= 0.01 and (springback - actual).abs() <= 0.1
}
