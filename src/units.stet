// The numbers that shops send and get back. They're exact decimals, and their ranges are checked as
// a request is read.

pub type Degrees = Decimal(2)

// The angle between a part's two flanges, so a flat sheet has 180.
pub type Angle = Degrees where 0 <= it <= 180

// How far from its target, either way, a predicted angle may be.
pub type Tolerance = Degrees where 0.01 <= it <= 10

// How far past 90° a right angle has to be bent, for it to spring back to 90°. Other bends spring
// back in proportion. It's negative for a press that bends further than the geometry says.
pub type Springback = Degrees where -10 <= it <= 45

// The angle between the faces of a die's V.
pub type DieAngle = Degrees where 20 <= it <= 170

pub type Millimetres = Decimal(3)
pub type Thickness = Millimetres where 0.01 <= it <= 200
pub type Radius = Millimetres where 0 <= it <= 1000
pub type Opening = Millimetres where 1 <= it <= 1000

// The inside radius that a material takes, as a percentage of the V opening.
pub type Percent = Decimal(1) where 0 <= it <= 50

// The ram moves in hundredths of a millimetre.
pub type Hundredths = Decimal(2)

// How far the punch goes after it first touches the sheet.
pub type Travel = Hundredths where 0 <= it <= 1000

// How far short of its setting the ram stops. It's negative for a ram that goes too far.
pub type RamOffset = Hundredths where -2 <= it <= 2

// The number on a sheet, which is typed into the press. It's a travel plus the ram's offset, so it
// may be below zero.
pub type Depth = Hundredths

// A die's limit, which neither a travel nor its depth may pass.
pub type SafeDepth = Hundredths where 0 <= it <= 1000

// Converts a predicted angle, which the geometry keeps between flat and folded.
pub fn to_angle(degrees: F64, rounding: Round) -> Angle {
  rounded = Degrees.from_float(degrees, rounding) else panic("a predicted angle is a number")
  Angle.of(rounded) else panic("a predicted angle is between 0° and 180°")
}
