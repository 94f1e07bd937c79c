import ./factor { one_in }
import ./generators { any_plan }
import ./plan { Plan, Step, max_volume }
import ./strength { micrograms }

expect [volume(0), volume(5), volume(200), volume(12_345)]
  == ["0 µL", "0.5 µL", "20 µL", "1,234.5 µL"]

expect [title(0), title(1), vessel(0), vessel(5)] == ["Stock", "Tube A", "the stock", "tube E"]
expect listed(["A"]) == "A" and listed(["A", "B", "C"]) == "A, B and C"

test "an exact number is written in full, and any other is marked" {
  expect number(20_000, 1) == "20,000"
  expect number(401, 40) == "10.025"
  expect number(1, 20) == "0.05"
  expect number(2, 3) == "≈0.6667"
  expect number(299_999, 30_000) == "≈10"
  expect equals(Factor { whole: 20, part: 11 }) == "≈ 1.818" and equals(one_in(4)) == "= 4"
  expect ratio(Factor { whole: 1000, part: 333 }) == "≈1 in 3.003"
}

test "strengths and masses take the unit that suits them" {
  expect strength(micrograms(2000), one_in(1)) == "2 mg/mL"
  expect strength(micrograms(2000), one_in(2)) == "1 mg/mL"
  expect strength(micrograms(2000), one_in(11)) == "≈181.8 µg/mL"
  expect strength(micrograms(2000), one_in(8000)) == "250 ng/mL"
  expect dye_mass(micrograms(2000), one_in(10), 1500) == "30 µg"
  expect dye_mass(micrograms(2000), one_in(10), 0) == "0 µg"
}

test "the extremes of what can be typed can be written" {
  transfer = each(1, 7, max_volume)
  steps = List.filled_by(5, i => Step { source: i, transfer, water: max_volume })
  factor = Plan { steps }.factor_of(5)
  expect ratio(factor).size < 24
    and dye_mass(micrograms(each(20_000, 100_000)), factor, 2 * max_volume).size < 24
}

test "a factor is never written like a whole number unless it is one" (steps: List<Step>) {
  plan = any_plan(steps)
  factor = plan.factor_of(plan.steps.size)
  if times(factor).replace(",", "").to_int() is some(whole) { expect factor.is_one_in(whole) }
}

test "parts are in lowest terms, and in full" {
  expect parts(Factor { whole: 2000, part: 600 }) == "3 parts in 10"
  expect parts(one_in(40)) == "1 part in 40"
  expect parts(Factor { whole: 1_000_020_003, part: 1000 }) == "1,000 parts in 1,000,020,003"
}

test "a strength that's a hair off a round figure is still marked" {
  hair = i128(10.pow(12)) * 10.pow(12)
  expect strength(micrograms(100_000), Factor { whole: hair + 1, part: hair }) == "≈100 mg/mL"
  expect strength(micrograms(1), Factor { whole: 2 * hair - 1, part: hair }) == "≈500 ng/mL"
  expect strength(micrograms(1), Factor { whole: 2 * hair, part: hair }) == "500 ng/mL"
}
