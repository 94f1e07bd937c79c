// The color of a dye at any dilution.
import colors { Color }
import ./factor { Factor }

// The numbers are how strongly the stock absorbs red, green and blue light.
pub table Dye    | title: Str       | absorbs: (F64, F64, F64) {
  methylene_blue | "methylene blue" | (6.0, 2.6, 0.55)
  allura_red     | "Allura red"     | (0.45, 6.0, 4.2)
  fast_green     | "fast green"     | (6.0, 1.1, 2.6)
  crystal_violet | "crystal violet" | (1.6, 6.0, 0.8)
  orange_g       | "orange G"       | (0.1, 1.6, 7.0)
}

pub const water = colors.rgb(236, 244, 249)

// A problem's weakest target never looks paler than this dilution really would.
const palest_factor = 10.0

// Light fades through the dye as Beer's law says. A real 1 in 1,000 would look like water, so for a
// problem that goes that deep, the scale is squeezed until its weakest target shows.
pub fn Dye.color(self, factor: Factor, weakest_target: Factor) -> Color {
  squeeze = min(palest_factor.ln() / weakest_target.approximate().ln(), 1.0)
  depth = factor.approximate().pow(-squeeze)
  colors.rgb(
    faded(water.red(), @absorbs.0 * depth),
    faded(water.green(), @absorbs.1 * depth),
    faded(water.blue(), @absorbs.2 * depth),
  )
}

fn faded(light: u8, absorbance: F64) -> u8 {
  u8((F64(light) * (-absorbance).exp()).round().to_int_clamped(0, 255))
}
