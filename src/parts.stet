// A part as it's stored: what the shop asked for, and in time each bend's outcome.
import ./solver { Conditions, Outcome }
import ./units { Angle }

pub data Bend { target: Angle, outcome: Outcome? = none }

// `conditions` has the tolerance and the springback of the moment when the part was sent.
pub data Part { name: Text, material: Text, conditions: Conditions, bends: List<Bend> }

pub fn Part.solved(self) -> Part {
  claim result == Part { ..self, bends: result.bends } and result.bends.size == @bends.size
  claim every i in 0..@bends.size {
    result.bends[i].target == @bends[i].target
      and result.bends[i].outcome == @conditions.solve(@bends[i].target)
  }

  bends = @bends.map(bend => Bend { target: bend.target, outcome: @conditions.solve(bend.target) })
  Part { ..self, bends }
}
