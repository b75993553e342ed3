// The inside radius that a sheet takes in a V, and how a trial bend shows a material's percentage.
import ./geometry { Setup }
import ./solver { Conditions }
import ./units { Angle, Degrees, Percent, Radius, Springback, Travel }

// The same sheet and tooling, with the inside radius of a material that has this percentage.
pub fn at_percent(setup: Setup, percent: Percent) -> Setup {
  claim result == Setup { ..setup, inside_radius: result.inside_radius }
  claim has_radius_for(result, percent)

  share = setup.v_opening.mul_div(percent.units, 1_000, :half_up) else never
  Setup { ..setup, inside_radius: max(share, setup.punch_radius) }
}

// Whether the inside radius is that percentage of the V opening, to the nearest thousandth of a
// millimetre with halves going up, or else the punch's if that's larger.
pub spec fn has_radius_for(setup: Setup, percent: Percent) -> Bool {
  millionths = setup.v_opening.units * percent.units
  setup.inside_radius.units == max((millionths + 500) / 1_000, setup.punch_radius.units)
}

// A bend that was made with `travel` and then measured. Its conditions' inside radius is ignored.
pub data Trial {
  conditions: Conditions,
  highest_springback: Springback,
  travel: Travel,
  measured: Angle,
}

// What a percentage predicts for a trial bend.
pub data Fit { percent: Percent, inside_radius: Radius, predicted: Angle }

// - `too_sharp`: the sheet may have lain on the die's faces, where many percentages give one angle.
// - `no_fit`: no percentage predicts the measured angle within the tolerance.
// - `punch_decides`: the sheet wrapped the punch, which says nothing of its material.
pub type Finding = found(Fit) | too_sharp | no_fit | punch_decides

pub fn Trial.find_percent(self) -> Finding {
  // A sheet that the die stopped gets no percentage, even if it was measured a tolerance too open.
  claim if result is :found(_) {
    every springback: Springback {
      if springback <= @highest_springback {
        @cleared_the_faces(@measured - @conditions.tolerance, springback)
      }
    }
  }

  claim (result is :too_sharp) == (@measured <= @angle_off_the_faces() + @conditions.tolerance)

  claim if result is :found(fit) {
    @is_best(fit)
      and @miss(fit) <= @conditions.tolerance
      and fit.inside_radius > @conditions.setup.punch_radius
  }

  claim if result is :punch_decides {
    any fit: Fit {
      @is_best(fit)
        and @miss(fit) <= @conditions.tolerance
        and fit.inside_radius == @conditions.setup.punch_radius
    }
  }

  claim if result is :no_fit {
    every percent: Percent {
      if @fit_at(percent) is some(fit) { @miss(fit) > @conditions.tolerance }
    }
  }

  if @measured <= @angle_off_the_faces() + @conditions.tolerance { return :too_sharp }
  best = @best_fit() else return :no_fit
  if @miss(best) > @conditions.tolerance { return :no_fit }
  if best.inside_radius == @conditions.setup.punch_radius { return :punch_decides }
  :found(best)
}

// The most open angle that a sheet springs back to, once it has lain on both faces of the V.
fn Trial.angle_off_the_faces(self) -> Degrees {
  // It's 180 - (180 - the die's angle) × 90 / (90 + the springback), with halves going up.
  spec divisor = 9_000 + @highest_springback.units
  spec exact = 18_000 * divisor - (18_000 - @conditions.setup.die_angle.units) * 9_000
  claim -divisor < 2 * (result.units * divisor - exact) <= divisor

  loaded_bend: Degrees = 180 - @conditions.setup.die_angle
  kept_bend = loaded_bend.mul_div(9_000, 9_000 + @highest_springback.units, :half_down)
    else panic("a bend is at most 180°")
  180 - kept_bend
}

// Whether a sheet that sprang back to this angle had been more open than the die's V under load.
spec fn Trial.cleared_the_faces(self, angle: Degrees, springback: Springback) -> Bool {
  (bend, sharpest_bend) = (18_000 - angle.units, 18_000 - @conditions.setup.die_angle.units)
  bend * (9_000 + springback.units) < sharpest_bend * 9_000
}

// Whether no percentage comes nearer to the measured angle, and no smaller one comes as near.
spec fn Trial.is_best(self, fit: Fit) -> Bool { @leads(fit, 501) }

// The same, among the first `tried` percentages.
spec fn Trial.leads(self, fit: Fit, tried: Int) -> Bool {
  @fit_at(fit.percent) == fit and every percent: Percent {
    if percent.units < tried and @fit_at(percent) is some(other) {
      if percent < fit.percent { @miss(fit) < @miss(other) } else { @miss(fit) <= @miss(other) }
    }
  }
}

fn Trial.best_fit(self) -> Fit? {
  claim match result {
    some(fit) => @is_best(fit)
    none => every percent: Percent { @fit_at(percent) is none }
  }

  var best: Fit? = none
  for tenths in 0..501 {
    invariant match best {
      some(leader) => leader.percent.units < tenths and @leads(leader, tenths)
      none => every percent: Percent {
        if percent.units < tenths { @fit_at(percent) is none }
      }
    }

    fit = @fit_at(Percent.units(tenths)) else continue
    if best is not some(leader) or @miss(fit) < @miss(leader) { best = fit }
  }

  best
}

// Returns none if the sheet would have bottomed out or pinched within the trial's travel.
fn Trial.fit_at(self, percent: Percent) -> Fit? {
  spec bent = at_percent(@conditions.setup, percent)

  claim (result is none) == (bent.deepest_stroke(@travel).limit is :bottoms_out | :pinches)
  claim if result is some(fit) {
    (fit.percent, fit.inside_radius) == (percent, bent.inside_radius)
      and fit.predicted == Conditions { ..@conditions, setup: bent }.predicted(@travel)
  }

  setup = at_percent(@conditions.setup, percent)
  if setup.deepest_stroke(@travel).travel < @travel { return none }
  predicted = Conditions { ..@conditions, setup }.predicted(@travel)
  Fit { percent, inside_radius: setup.inside_radius, predicted }
}

fn Trial.miss(self, fit: Fit) -> Degrees { (fit.predicted - @measured).abs() }
