// Colors as a spectrophotometer reports them, and the tolerance that says which of them match.
import ./formulas { Formula }

pub type Reading = Decimal(2)
pub type Lightness = Reading where 0 <= it <= 100, "L* runs from 0 to 100."
pub type Axis = Reading where -150 <= it <= 150, "a* and b* run from -150 to 150."

// A CIELAB color. `l` runs from black to white, `a` from green to red, and `b` from blue to yellow.
pub data Lab { l: Lightness, a: Axis, b: Axis }

// A color distance, which the trade calls ΔE.
pub type Distance = Decimal(2)
pub type Limit = Distance where 0.1 <= it <= 10, "The tolerance runs from 0.10 to 10.00."

pub data Tolerance { formula: Formula, limit: Limit }

// This is far more than any formula gives for two valid colors.
const max_hundredths = 1_000_000

// Floats can put an exact 1.00 a hair too high, which mustn't be rounded up to 1.01.
const float_noise = 1e-7

pub fn Lab.point(self) -> formulas.Point { formulas.Point { l: F64(@l), a: F64(@a), b: F64(@b) } }

// CMC depends on which color is taken as the standard. Neither of two rolls is, so the worse
// direction counts.
pub fn distance(formula: Formula, one: Lab, other: Lab) -> Distance {
  claim result >= 0
  claim if one == other { result == 0 }

  if one == other { return 0 }
  max(distance_from(formula, one, other), distance_from(formula, other, one))
}

// It rounds up, so a pair that's a hair over the limit never passes as being on it.
fn distance_from(formula: Formula, standard: Lab, sample: Lab) -> Distance {
  claim result >= 0

  hundredths = formula.measure(standard.point(), sample.point()) * 100.0
  Distance.units((hundredths - float_noise).ceil().to_int_clamped(0, max_hundredths))
}

pub proof fn distance_is_symmetric(formula: Formula, one: Lab, other: Lab) {
  claim distance(formula, one, other) == distance(formula, other, one)
}
