// A strength is a whole number of hundred-thousandths of a ng/mL. That's the last of five
// significant digits in the weakest that can be given, so none is ever rounded.
import json { Json }
import ./typed_number

pub const per_nanogram = 100_000
pub const per_microgram = 1000 * per_nanogram
const per_milligram = 1000 * per_microgram

const max_digits = 5
const weakest = per_nanogram / 10
const strongest = 100 * per_milligram
pub type Strength = Int where weakest <= it <= strongest

pub fn micrograms(count: Int) -> Strength { count * per_microgram }

// `places` is how many decimal places of the unit a Strength has.
pub table Unit | label: Str | places: Int {
  milligrams   | "mg/mL"    | 11
  micrograms   | "µg/mL"    | 8
  nanograms    | "ng/mL"    | 5
}

Unit is Json

pub table Typo    | advice: Str {
  blank           | "Enter a strength."
  not_a_number    | "Enter a number, such as 300 or 2.5."
  too_many_digits | "Use five significant digits at most."
  out_of_range    | "A strength is from 0.1 ng/mL to 100 mg/mL."
}

pub fn read_strength(typed: Str, unit: Unit) -> Strength {
  if typed.is_blank() { fail Typo.blank }
  (whole, decimals) = typed_number.cut_large_at_point(typed) else fail Typo.not_a_number
  digits = (whole + decimals).into_bytes()
  first = digits.find_where(it => it != '0') else fail Typo.out_of_range
  last = digits.find_last_where(it => it != '0') else first
  if last - first >= max_digits { fail Typo.too_many_digits }

  var strength = 0
  for at in first..whole.size + unit.places {
    if strength > strongest { fail Typo.out_of_range }
    strength = strength * 10 + Int((digits.get(at) else '0') - '0')
  }

  Strength.of(strength) else fail Typo.out_of_range
}
