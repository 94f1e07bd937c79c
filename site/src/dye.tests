import ./factor { one_in }

fn brightness(color: Color) -> Int { Int(color.red()) + color.green() + color.blue() }

// 236 × e^-0.6, 244 × e^-0.26 and 249 × e^-0.055.
expect Dye.methylene_blue.color(one_in(10), one_in(10)) == colors.rgb(130, 188, 236)

test "every halving is paler, and even the weakest target can be told from water" {
  (dye, weakest) = (each(Dye.all), each(4, 64, 16_384))
  var factor = 1
  while factor < weakest {
    stronger = dye.color(one_in(factor), one_in(weakest))
    expect brightness(stronger) < brightness(dye.color(one_in(factor * 2), one_in(weakest)))
    factor *= 2
  }

  expect brightness(dye.color(one_in(weakest), one_in(weakest))) < brightness(water) - 100
}
