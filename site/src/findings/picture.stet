// A picture of a mistake is two bars on one scale: what she had in mind, and what really happened.
import ../factor { Factor }
import ../notation { bare_volume, equals, ratio, times, volume }
import ../plan { Step }

// `unnoticed` is the stretch that the mistake overlooks.
pub type Fill = dye | water | unnoticed

pub data Stretch { fill: Fill, length: F64 }
pub data Bar { label: Text, stretches: List<Stretch>, reading: Text }

// The bars are ruled off every `unit`, so that their parts can be counted.
pub data Picture { bars: List<Bar>, unit: F64? }

pub fn Bar.length(self) -> F64 { @stretches.sum(stretch => stretch.length) }

fn stretches(dye: F64, water: F64, unnoticed: F64) -> List<Stretch> {
  all: List<Stretch> = [
    Stretch { fill: :dye, length: dye },
    Stretch { fill: :water, length: water },
    Stretch { fill: :unnoticed, length: unnoticed },
  ]

  all.filter(stretch => stretch.length > 0.0)
}

// Both bars are one part of dye, made up to a factor.
fn two_factors(
  meant: Factor,
  made: Factor,
  unit: F64,
  labels: (Text, Text),
  readings: (Text, Text),
) -> Picture {
  water = min(meant.approximate(), made.approximate()) - 1.0
  extra = made.approximate() - meant.approximate()
  bars: List<Bar> = [
    Bar {
      label: labels.0,
      stretches: stretches(1.0, meant.approximate() - 1.0, 0.0),
      reading: readings.0,
    },
    Bar { label: labels.1, stretches: stretches(1.0, water, extra), reading: readings.1 },
  ]

  Picture { bars, unit }
}

pub fn of_parts(step: Step) -> Picture {
  meant = Factor { whole: step.water, part: step.transfer }
  two_factors(meant, step.factor(), 1.0, ("Meant", "Made"), (ratio(meant), ratio(step.factor())))
}

pub fn of_factors(factors: [Factor]) -> Picture {
  var sum = factors[0], product = factors[0]
  for factor in factors[1..] { (sum, product) = (sum.plus(factor), product.times(factor)) }
  terms = factors.map(times)
  readings = ("{terms.join(" + ")} {equals(sum)}", "{terms.join(" × ")} {equals(product)}")
  two_factors(sum, product, factors[0].approximate(), ("Added", "Multiplied"), readings)
}

pub fn of_leftover(needed: Int, filled: Int, left: Int) -> Picture {
  sum = "{bare_volume(filled)} − {bare_volume(filled - left)} = {volume(left)}"
  bars: List<Bar> = [
    Bar { label: "Needed", stretches: stretches(F64(needed), 0.0, 0.0), reading: volume(needed) },
    Bar { label: "Left", stretches: stretches(F64(left), 0.0, F64(filled - left)), reading: sum },
  ]

  Picture { bars, unit: none }
}

fn Picture.lengths(self) -> List<List<F64>> { @bars.map(bar => bar.stretches.map(it => it.length)) }

test "each picture is to scale" {
  parts = of_parts(Step { source: 0, transfer: 200, water: 2000 })
  expect parts.lengths() == [[1.0, 9.0], [1.0, 9.0, 1.0]]
  expect of_factors([factor.one_in(4), factor.one_in(6)]).lengths()
    == [[1.0, 9.0], [1.0, 9.0, 14.0]]
  expect of_leftover(2000, 2100, 1800).lengths() == [[2000.0], [1800.0, 300.0]]
}
