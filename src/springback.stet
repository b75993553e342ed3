// How springback is learned from measured angles, within what a shop allows for the material.
import ./units { Angle, Degrees, Percent, Springback }

pub type Step = Degrees where 0 <= it <= 55

// `initial` is used until a setup has been measured. A `max_step` of 0 stops the learning.
pub data Material {
  lowest: Springback,
  initial: Springback,
  highest: Springback,
  max_step: Step,
  radius_percent: Percent = 0,
} where lowest <= initial <= highest

pub fn Material.allows(self, springback: Springback) -> Bool { @lowest <= springback <= @highest }

// Returns the springback to use after a bend that `current` predicts at `predicted` was measured.
//
// It moves by half of the miss, so that one operator's error fades. The miss isn't scaled up to a
// right angle, which would magnify the error in measuring a slight bend.
pub fn Material.learn(self, current: Springback, predicted: Angle, measured: Angle) -> Springback {
  require @lowest <= current <= @highest

  // No springback explains a miss on a flat sheet, so learning from one would never settle.
  proved require predicted < 180

  claim @lowest <= result <= @highest
  claim -@max_step <= result - current <= @max_step

  // It never moves against the measurement, or by more than was missed.
  claim if measured >= predicted { 0 <= result - current <= measured - predicted }
  claim if measured <= predicted { 0 <= current - result <= predicted - measured }

  // It does learn, if there's a miss to halve and room to move.
  claim if measured - predicted >= 0.02 and @max_step > 0 and current < @highest {
    result > current
  }

  claim if predicted - measured >= 0.02 and @max_step > 0 and current > @lowest { result < current }

  step = (measured - predicted).div(2, :down).clamp(-@max_step, @max_step)
  @nearest_allowed(current + step)
}

pub fn Material.nearest_allowed(self, springback: Degrees) -> Springback {
  claim @lowest <= result <= @highest
  claim if @lowest <= springback <= @highest { result == springback }

  springback.clamp(@lowest, @highest)
}
