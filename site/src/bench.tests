import big { Integer }
import ./generators { any_plan }
import ./helpers { plan_of }
import ./plan { max_volume, microliters }

test "a transfer leaves its source, and counts toward the new tube's total" {
  bench = run(microliters(100), plan_of([(0, 20, 180), (1, 50, 150), (1, 30, 30)]))
  expect bench.vessels.map(vessel => vessel.left) == [800, 1200, 2000, 600]
  for i, factor in [1, 10, 40, 20] { expect bench.vessels[i].factor.is_one_in(factor) }
}

test "thirds are kept exactly" {
  bench = run(microliters(100), plan_of([(0, 30, 70), (1, 10, 20)]))
  expect bench.vessels[2].factor.is_one_in(10)
}

test "a tube can be emptied, but the run stops where one is overdrawn" {
  bench = run(microliters(100), plan_of([(0, 20, 80), (1, 100, 50), (1, 1, 9), (0, 10, 10)]))
  expect bench.vessels.map(vessel => vessel.left) == [800, 0, 1500]
}

test "the largest volumes don't overflow" {
  steps = List.filled_by(5, i => Step { source: i, transfer: max_volume, water: max_volume })
  expect run(max_volume, Plan { steps }).vessels[5].factor.is_one_in(32)
}

test "the dye in all the vessels adds up to the dye that the stock began with" (
  stock_volume: Volume,
  steps: List<Step>,
) {
  var dye = Integer.from_int(0), denominator = Integer.from_int(1)
  for vessel in run(stock_volume, any_plan(steps)).vessels {
    whole = Integer.from_i128(vessel.factor.whole)
    held = Integer.from_i128(vessel.factor.part).mul_int(vessel.left)
    dye = dye.mul(whole).add(held.mul(denominator))
    denominator = denominator.mul(whole)
  }

  expect dye == denominator.mul_int(stock_volume)
}
