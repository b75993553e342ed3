// What a shop allows a material's springback to be.
import json { Json }
import ./units { Degrees, Springback }

pub type Step = Degrees where 0 <= it <= 55

// `initial` is used until a setup has been measured. A `max_step` of 0 stops the learning.
pub data Material { lowest: Springback, initial: Springback, highest: Springback, max_step: Step }
  where lowest <= initial <= highest, "has to have its initial springback within its bounds"

pub Material is Json {
  lowest as "min_springback_deg"
  initial as "initial_springback_deg"
  highest as "max_springback_deg"
  max_step as "max_step_deg"
}
