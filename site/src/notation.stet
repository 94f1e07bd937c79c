// Writes volumes, factors and strengths. A figure that had to be rounded always says so, with "≈".
import ./factor { Factor }
import ./plan { stock, tenths_per_microliter }
import ./strength { Strength, per_nanogram }

const tenths_per_milliliter = 1000 * tenths_per_microliter
const max_places = 9

// A number is written in full if it has at most this many digits, and is otherwise rounded.
const exact_digits = 5
const rounded_digits = 4
const largest_number = 1_000_000_000

data Figure { text: Text, is_exact: Bool }

// Long division, to `count` significant digits, or to a whole number if that has more.
fn divide(top: i128, bottom: i128, count: Int) -> Figure {
  var digits = Int(top / bottom), rest = top % bottom, places = 0
  while rest > 0 and digits < 10.pow(count - 1) and places < max_places {
    digits = digits * 10 + Int(rest * 10 / bottom)
    rest = rest * 10 % bottom
    places += 1
  }

  if rest * 2 >= bottom { digits += 1 }
  Figure { text: with_point(digits, places), is_exact: rest == 0 }
}

fn with_point(digits: Int, places: Int) -> Text {
  if places == 0 { return digits.with_commas() }
  if digits % 10 == 0 { return with_point(digits / 10, places - 1) }
  unit = 10.pow(places)
  "{(digits / unit).with_commas()}.{(digits % unit).zero_pad(places)}"
}

fn figure(top: i128, bottom: i128) -> Figure {
  if top / bottom > largest_number { return Figure { text: "over a billion", is_exact: true } }
  exact = divide(top, bottom, exact_digits)
  if exact.is_exact { exact } else { divide(top, bottom, rounded_digits) }
}

fn Figure.mark(self) -> Str {
  if @is_exact { "" } else { "≈" }
}

pub fn number(top: i128, bottom: i128) -> Text {
  written = figure(top, bottom)
  "{written.mark()}{written.text}"
}

pub fn times(factor: Factor) -> Text { number(factor.whole, factor.part) }

// Gives "= 2.5" or "≈ 1.818", to end a sum.
pub fn equals(factor: Factor) -> Text {
  written = figure(factor.whole, factor.part)
  "{if written.is_exact { "=" } else { "≈" }} {written.text}"
}

pub fn ratio(factor: Factor) -> Text {
  written = figure(factor.whole, factor.part)
  "{written.mark()}1 in {written.text}"
}

pub fn is_rounded(factor: Factor) -> Bool { not figure(factor.whole, factor.part).is_exact }

// Gives "3 parts in 10", which is never rounded.
pub fn parts(factor: Factor) -> Text {
  lowest = factor.in_lowest_terms()
  "{in_full(lowest.part)} {if lowest.part == 1 { "part" } else { "parts" }} in {in_full(lowest.whole)}"
}

fn in_full(count: i128) -> Text {
  if count < 1000 { "{count}" } else { "{in_full(count / 1000)},{Int(count % 1000).zero_pad(3)}" }
}

// Gives " (3 parts in 10)", to follow a factor that had to be rounded, and otherwise nothing.
pub fn parts_if_rounded(factor: Factor) -> Text {
  if is_rounded(factor) { " ({parts(factor)})" } else { "" }
}

pub fn bare_volume(tenths: Int) -> Text { with_point(tenths, 1) }

pub fn volume(tenths: Int) -> Text { "{bare_volume(tenths)} µL" }

pub fn strength(stock_strength: Strength, factor: Factor) -> Text {
  "{dye_mass(stock_strength, factor, tenths_per_milliliter)}/mL"
}

// The mass of dye in a volume of liquid.
pub fn dye_mass(stock_strength: Strength, factor: Factor, tenths: Int) -> Text {
  // The exact fraction wouldn't fit an i128. So this divides to a place beyond any that's written,
  // and takes the middle of that place if there's more to come, which rounds just as the fraction
  // does.
  in_stock = i128(stock_strength) * tenths * 10
  both_ways = [Round.floor, Round.ceiling].sum(rounding => {
    in_stock.mul_div(factor.part, factor.whole, rounding)
      else panic("no tube is stronger than the stock")
  })

  in_best_unit(both_ways, 2 * 10 * per_nanogram * tenths_per_milliliter)
}

// Writes top ÷ bottom nanograms.
fn in_best_unit(top: i128, bottom: i128) -> Text {
  if top >= bottom * 1_000_000 { return "{number(top, bottom * 1_000_000)} mg" }
  if top >= bottom * 1000 or top == 0 { return "{number(top, bottom * 1000)} µg" }
  "{number(top, bottom)} ng"
}

pub fn letter(tube: Size) -> Text { "{Char(u8(Int('A') + tube - 1))}" }

// Gives "the stock" or "tube A", for the middle of a sentence.
pub fn vessel(index: Size) -> Text {
  if index == stock { "the stock" } else { "tube {letter(index)}" }
}

// Gives "Stock" or "Tube A", for a label.
pub fn title(index: Size) -> Text {
  if index == stock { "Stock" } else { "Tube {letter(index)}" }
}

// Gives "A", "A and B", or "A, B and C".
pub fn listed(items: [Text]) -> Text {
  last = items.last() else return ""
  if items.size == 1 { last } else { "{items[..items.size - 1].join(", ")} and {last}" }
}
