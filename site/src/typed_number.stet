// Reads numbers as they're typed, in a plan or in a job's form.
//
// A comma before three last digits separates thousands, as in the volumes that the page writes,
// unless the number starts with it or with a 0. Any other comma is a decimal mark. A large number
// may also have a comma for each further thousand.
import ./plan { Volume }

// Gives the digits on each side of the decimal mark, or none if this isn't a number.
fn cut_at_point(typed: Str) -> (Text, Text)? {
  text = without_one_comma(typed.trim())
  (whole, after_point) = text.cut('.')
  decimals = after_point else ""
  digits = whole + decimals
  if digits.is_empty() or not digits.bytes.all(it => it.is_digit()) { return none }
  (whole, decimals)
}

// Does the same for a number that can run to millions, as a strength can and a volume can't.
pub fn cut_large_at_point(typed: Str) -> (Text, Text)? {
  cut_at_point(without_several_commas(typed.trim()))
}

fn without_one_comma(text: Str) -> Text {
  (before, some(after)) = text.cut(',') else return text
  is_thousands =
    after.cut('.').0.size == 3 and not before.is_empty() and not before.starts_with("0")
  if is_thousands { before + after } else { "{before}.{after}" }
}

fn without_several_commas(text: Str) -> Text {
  whole = text.cut('.').0
  groups = whole.split(',').list()
  is_grouped = groups.size > 2 and groups[1..].all(it => it.size == 3)
  if is_grouped { text.replace(whole, groups.join("")) } else { text }
}

// What can be wrong with a volume. A strength has its own typos, in strength.stet.
pub table Typo | advice: Str {
  blank        | "Enter a volume."
  not_a_number | "Enter a number of microliters, such as 20 or 12.5."
  too_fine     | "The pipette is set in steps of 0.1 µL."
  too_large    | "No tube holds that much."
  no_transfer  | "A tube needs some dye, so take more than 0."
}

pub fn read_volume(typed: Str) -> Volume {
  if typed.is_blank() { fail Typo.blank }
  (whole, decimals) = cut_at_point(typed) else fail Typo.not_a_number
  if decimals.size > 1 and decimals.bytes[1..].any(it => it != '0') { fail Typo.too_fine }
  tenths = "{whole}{decimals}0".first_bytes(whole.size + 1).to_int() else fail Typo.too_large
  Volume.of(tenths) else fail Typo.too_large
}

pub fn read_transfer(typed: Str) -> Volume {
  transfer = read_volume(typed)
  if transfer == 0 { fail Typo.no_transfer }
  transfer
}
