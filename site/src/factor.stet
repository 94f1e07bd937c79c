import json { Json }

// A dilution factor is an exact fraction: `part` parts of stock in `whole` parts of liquid. It's
// never rounded, and only reduced on request. Five tubes of the largest volume give a `whole` of
// about 3 × 10^26.
pub data Factor { whole: i128, part: i128 } where whole > 0 and part > 0
Factor is Json

pub const undiluted = Factor { whole: 1, part: 1 }

pub fn one_in(whole: Int) -> Factor { Factor { whole, part: 1 } }

pub fn Factor.times(self, other: Factor) -> Factor {
  Factor { whole: @whole * other.whole, part: @part * other.part }
}

pub fn Factor.plus(self, other: Factor) -> Factor {
  Factor { whole: @whole * other.part + other.whole * @part, part: @part * other.part }
}

// The factor that's still to make, to get here from `start`.
pub fn Factor.over(self, start: Factor) -> Factor {
  Factor { whole: @whole * start.part, part: @part * start.whole }
}

pub fn Factor.in_lowest_terms(self) -> Factor {
  var common = @whole, rest = @part
  while rest > 0 { (common, rest) = (rest, common % rest) }
  Factor { whole: @whole / common, part: @part / common }
}

pub fn Factor.is_one_in(self, target: Int) -> Bool { @whole == @part * target }

// Whether the two give the same strength, whatever terms they're in.
pub fn Factor.matches(self, other: Factor) -> Bool { @whole * other.part == @part * other.whole }

pub fn Factor.is_weaker_than(self, other: Factor) -> Bool {
  @whole * other.part > @part * other.whole
}

// This is rounded, so it's only for drawing and describing, and never for judging.
pub fn Factor.approximate(self) -> F64 { F64(@whole) / F64(@part) }
