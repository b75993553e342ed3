// A part as it's stored: what the shop asked for, and in time each bend's outcome.
import ./solver { Conditions, Outcome }
import ./units { Angle }

pub data Bend { target: Angle, outcome: Outcome? = none }

// `conditions` has the tolerance, offset, inside radius and springback of when it was sent.
pub data Part { name: Text, material: Text, conditions: Conditions, bends: List<Bend> }

// The part as it was sent, with no outcomes.
pub fn Part.unsolved(self) -> Part {
  claim result == Part { ..self, bends: result.bends } and result.bends.size == @bends.size
  claim every i in 0..@bends.size { result.bends[i] == Bend { target: @bends[i].target } }

  Part { ..self, bends: @bends.map(bend => Bend { target: bend.target }) }
}

pub fn Part.is_solved(self) -> Bool { @bends.all(bend => bend.outcome is not none) }

pub fn Part.is_unsolved(self) -> Bool { @bends.all(bend => bend.outcome is none) }

// Whether each travel and its depth are within the safe depth, and its angle within the
// tolerance.
pub fn Part.is_within_limits(self) -> Bool {
  Conditions { safe_depth, tolerance, .. } = @conditions
  @bends.all(bend => {
    some(:solved(travel, predicted)) = bend.outcome else return true
    travel <= safe_depth
      and @conditions.depth_for(travel) <= safe_depth
      and bend.target - tolerance <= predicted <= bend.target + tolerance
  })
}

pub spec fn Part.has_only_solver_outcomes(self) -> Bool {
  every bend in @bends {
    if bend.outcome is some(outcome) and @conditions.solve(bend.target) returns answer {
      outcome == answer
    }
  }
}

// A part that has been through the solver. The prover can't follow a part through the workers'
// queues, so this type carries what's known about it to the change that saves it.
pub type Solution { pub readonly part: Part }
  claim @part.is_solved() and @part.has_only_solver_outcomes() and @part.is_within_limits()

pub fn Solution.new(sent: Part) -> Solution {
  claim result.part.unsolved() == sent.unsolved()

  Solution { part: sent.solved() }
}

fn Part.solved(self) -> Part {
  claim result == Part { ..self, bends: result.bends } and result.bends.size == @bends.size
  claim every i in 0..@bends.size {
    result.bends[i].target == @bends[i].target
      and result.bends[i].outcome == @conditions.solve(@bends[i].target)
  }

  bends = @bends.map(bend => Bend { target: bend.target, outcome: @conditions.solve(bend.target) })
  Part { ..self, bends }
}
