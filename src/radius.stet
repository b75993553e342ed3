// The inside radius that a sheet takes in a V.
import ./geometry { Setup }
import ./units { Percent, Radius }

// The same sheet and tooling, with the inside radius of a material that has this percentage.
pub fn at_percent(setup: Setup, percent: Percent) -> Setup {
  claim result == Setup { ..setup, inside_radius: result.inside_radius }
  claim has_radius_for(result, percent)

  share = setup.v_opening.mul_div(percent.units, 1_000, :half_up) else never
  Setup { ..setup, inside_radius: max(share, setup.punch_radius) }
}

// Whether the inside radius is that percentage of the V opening, to the nearest thousandth of a
// millimetre with halves going up, or else the punch's if that's larger.
pub spec fn has_radius_for(setup: Setup, percent: Percent) -> Bool {
  millionths = setup.v_opening.units * percent.units
  setup.inside_radius.units == max((millionths + 500) / 1_000, setup.punch_radius.units)
}
