// Tooling and a material that several modules' tests share.
import ./geometry { Setup }
import ./solver { Conditions }
import ./springback { Material }

// A 2 mm sheet on a 16 mm die.
pub const v16 = Setup {
  thickness: 2,
  punch_radius: 1,
  v_opening: 16,
  die_angle: 88,
  left_shoulder: 1.5,
  right_shoulder: 1.5,
  inside_radius: 1,
}

pub const usual = Conditions { setup: v16, safe_depth: 8, springback: 1.5, tolerance: 0.5 }
pub const steel = Material { lowest: 1, initial: 1.5, highest: 3, max_step: 0.5 }
