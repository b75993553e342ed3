// The JSON of a job: what planning software sends, and the setup sheet that it gets back.
import json { Json }
import ./geometry { Setup }
import ./parts { Bend, Part }
import ./radius
import ./solver { Conditions, Refusal }
import ./state { Job, MaterialName }
import ./units {
  Angle, Depth, DieAngle, Opening, Percent, Radius, RamOffset, SafeDepth, Springback, Thickness,
  Tolerance,
}

pub type PartName = Text where it.size <= 200
pub type Targets = List<Angle> where 1 <= it.size <= 50, "must have 1 to 50 angles"
pub type NewParts = List<NewPart> where 1 <= it.size <= 1_000, "must have 1 to 1,000 parts"

pub data NewJob { parts: NewParts }
pub NewJob is Json

pub data NewPart {
  name: PartName = "",
  material: MaterialName,
  thickness_mm: Thickness,
  punch_radius_mm: Radius,
  inside_radius_mm: Radius? = none,
  die: Die,
  targets_deg: Targets,
}
  where inside_radius_mm is not some(inside) or inside >= punch_radius_mm,
    "can't have an inside radius that's smaller than its punch's"

pub NewPart is Json { null_is_none = false }

pub data Die {
  v_opening_mm: Opening,
  shoulder_radii_mm: [Radius; 2],
  angle_deg: DieAngle = 88,
  safe_depth_mm: SafeDepth,
}
  where shoulder_radii_mm.all(radius => radius <= v_opening_mm),
    "can't have a shoulder radius that's larger than its opening"

// `percent` is its material's, and is used unless the part gives an inside radius.
pub fn NewPart.setup(self, percent: Percent) -> Setup {
  [left_shoulder, right_shoulder] = @die.shoulder_radii_mm
  sent = Setup {
    thickness: @thickness_mm,
    punch_radius: @punch_radius_mm,
    v_opening: @die.v_opening_mm,
    die_angle: @die.angle_deg,
    left_shoulder,
    right_shoulder,
    inside_radius: @inside_radius_mm else @punch_radius_mm,
  }

  if @inside_radius_mm is none { radius.at_percent(sent, percent) } else { sent }
}

pub type JobStatus = queued | done

// A list of jobs leaves out their `parts`.
pub data JobView { id: Text, status: JobStatus, created_at: Moment, parts: List<PartView>? = none }
pub JobView is Json

pub data PartView {
  name: Text,
  material: Text,
  thickness_mm: Thickness,
  punch_radius_mm: Radius,
  inside_radius_mm: Radius,
  die: Die,
  springback_deg: Springback,
  tolerance_deg: Tolerance,
  ram_offset_mm: RamOffset,
  bends: List<BendView>,
}

pub type Reason = past_safe_depth | bottoms_out | pinches | between_steps

// Once its job is done, a bend has either the second and third fields or the last two.
pub data BendView {
  target_deg: Angle,
  depth_mm: Depth? = none,
  predicted_deg: Angle? = none,
  refused: Reason? = none,
  nearest_deg: Angle? = none,
}

pub fn job_view(id: Str, job: Job) -> JobView {
  claim (result.status is :done) == job.is_solved

  JobView { id, status: if job.is_solved { :done } else { :queued }, created_at: job.created_at }
}

pub fn part_view(part: Part) -> PartView {
  claim result.punch_radius_mm == part.conditions.setup.punch_radius
  claim result.inside_radius_mm == part.conditions.setup.inside_radius
  claim result.die.safe_depth_mm == part.conditions.safe_depth
  claim result.tolerance_deg == part.conditions.tolerance
  claim result.ram_offset_mm == part.conditions.ram_offset
  claim result.springback_deg == part.conditions.springback
  claim result.bends.size == part.bends.size
  claim every i in 0..part.bends.size { result.bends[i].shows(part.bends[i], part.conditions) }

  setup = part.conditions.setup
  PartView {
    name: part.name,
    material: part.material,
    thickness_mm: setup.thickness,
    punch_radius_mm: setup.punch_radius,
    inside_radius_mm: setup.inside_radius,
    die: Die {
      v_opening_mm: setup.v_opening,
      shoulder_radii_mm: [setup.left_shoulder, setup.right_shoulder],
      angle_deg: setup.die_angle,
      safe_depth_mm: part.conditions.safe_depth,
    },
    springback_deg: part.conditions.springback,
    tolerance_deg: part.conditions.tolerance,
    ram_offset_mm: part.conditions.ram_offset,
    bends: part.bends.map(bend => bend_view(bend, part.conditions)),
  }
}

spec fn BendView.shows(self, bend: Bend, conditions: Conditions) -> Bool {
  (answer, refusal) = ((@depth_mm, @predicted_deg), (@refused, @nearest_deg))
  @target_deg == bend.target and match bend.outcome {
    some(:solved(travel, angle)) =>
      answer == (conditions.depth_for(travel), angle) and refusal is (none, none)
    some(:refused(why, nearest)) => answer is (none, none) and refusal == (reason(why), nearest)
    none => answer is (none, none) and refusal is (none, none)
  }
}

fn bend_view(bend: Bend, conditions: Conditions) -> BendView {
  claim result.shows(bend, conditions)

  target_deg = bend.target
  match bend.outcome {
    none => BendView { target_deg }
    some(:solved(travel, predicted_deg)) => BendView {
      target_deg,
      depth_mm: conditions.depth_for(travel),
      predicted_deg,
    }
    some(:refused(why, nearest_deg)) => BendView { target_deg, refused: reason(why), nearest_deg }
  }
}

table reason(refusal: Refusal) -> Reason {
  :out_of_reach(:safe_depth)  => :past_safe_depth
  :out_of_reach(:bottoms_out) => :bottoms_out
  :out_of_reach(:pinches)     => :pinches
  :between_steps              => :between_steps
}
