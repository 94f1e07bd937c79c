import ./factor { undiluted }
import ./notation

fn shown(typed: Str, unit: Unit) -> Text {
  notation.strength(read_strength(typed, unit), undiluted)
}

test shown {
  "0.1", :nanograms            => "0.1 ng/mL"
  "100", :milligrams           => "100 mg/mL"
  " 1,000 ", :micrograms       => "1 mg/mL"
  "2,37", :milligrams          => "2.37 mg/mL"
  "2,370,000.0", :nanograms    => "2.37 mg/mL"
  ".5", :micrograms            => "500 ng/mL"
  "001.500000", :micrograms    => "1.5 µg/mL"
  "0.00000012345", :milligrams => "0.12345 ng/mL"
}

test "what isn't a strength is refused, with the reason" {
  expect read_strength(" ", :micrograms) fails Typo.blank
  expect read_strength(
    each("-1", "1e3", ".", "1,00,000", "1.2.3", "5 mg"),
    :micrograms,
  ) fails Typo.not_a_number
  expect read_strength(each("123.456", "100001"), :nanograms) fails Typo.too_many_digits
  expect read_strength(
    each("0", "0.099999", "0.000000001", "100010000"),
    :nanograms,
  ) fails Typo.out_of_range
  expect read_strength("1{"0".repeat(40)}", :milligrams) fails Typo.out_of_range
}

type Digits = Int where 10_000 <= it <= 99_999

test "any strength that can be given is shown as it is, and reads back the same" (digits: Digits) {
  for zeros in 0..9 {
    given = digits * 10.pow(zeros)
    (number, label) = copy notation.strength(given, undiluted).cut(' ')
    unit = Unit.all.first_where(it => it.label == label) else panic("there's no such unit")
    expect read_strength(number, unit) == given
  }
}
