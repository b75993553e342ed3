// A part as it's stored: what the shop asked for, and in time each bend's outcome.
import ./solver { Conditions, Outcome }
import ./units { Angle }

pub data Bend { target: Angle, outcome: Outcome? = none }

// `conditions` has the tolerance and the springback of the moment when the part was sent.
pub data Part { name: Text, material: Text, conditions: Conditions, bends: List<Bend> }
