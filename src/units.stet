// The numbers that shops send and get back. They're exact decimals, and their ranges are checked as
// a request is read.

pub type Degrees = Decimal(2)

// How far from its target, either way, a predicted angle may be.
pub type Tolerance = Degrees where 0.01 <= it <= 10
