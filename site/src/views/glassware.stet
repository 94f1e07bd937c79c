// Drawings of a tube and of the stock's vial. Each is 64 units wide and 170 high. They have one
// shape inside, and `share` is a share of a tube's capacity in both, so less liquid never looks
// like more.
import colors { Color }

pub type Kind = tube | vial

const glass_wall = "M12 16V116L28 162Q32 169 36 162L52 116V16"
const tube_bottom = 164.0
const cone_height = 48.0
const barrel_height = 84.0

// How high the liquid stands when the tube is `share` full. The tip is a cone, which holds a third
// of what the barrel would, so the first drops rise fastest. Too much stops at the brim.
pub fn tube_level(share: F64) -> F64 {
  cone = cone_height / 3.0
  held = min(share, 1.1) * (cone + barrel_height)
  if held < cone { cone_height * (held / cone).cbrt() } else { cone_height + held - cone }
}

expect tube_level(0.0) == 0.0 and tube_level(0.02) == 24.0 and tube_level(1.0) == 132.0

// A tube is graduated. A skirt lets the vial stand, and its collar is for a screw cap.
pub view Glassware(kind: Kind, share: F64, color: Color) {
  <svg class="glassware" viewBox="0 0 64 170" preserveAspectRatio="none" aria-hidden="true">
    if kind == :vial { <path class="skirt" d="M12 116V164L8 167H56L52 164V116Z"/> }
    <path class="glass" d="{glass_wall}Z"/>
    <g class="inside-{kind.name}"><Fill top={tube_bottom - tube_level(share)} color={color}/></g>
    if kind == :tube { <Graduations/> }
    <path class="shine" d="M18 26V113L26 138"/>
    <path class="outline" d={glass_wall}/>
    match kind {
      :tube => <rect class="rim" x="7" y="10" width="50" height="7" rx="2.5"/>
      :vial => <rect class="collar" x="9" y="8" width="46" height="11" rx="2.5"/>
    }
  </svg>
}

view Graduations() {
  for quarter in 1..=4 {
    y = tube_bottom - tube_level(F64(quarter) / 4.0)
    <line class="graduation" x1={if quarter % 2 == 0 { 38 } else { 43 }} x2="52" y1={y} y2={y}/>
  }
}

// The liquid is a tall block that slides up inside the glass, so that CSS can animate its level.
view Fill(top: F64, color: Color) {
  <g class="liquid" style.translate="0 {top}px">
    <rect width="64" height="170" fill="{color}"/>
    <rect class="surface" width="64" height="1.5"/>
  </g>
}
