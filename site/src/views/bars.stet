import colors { Color }
import ../findings/picture { Picture }

// With more rules than this, they would only blur together.
const max_rules = 60.0

pub view Bars(picture: Picture, color: Color) {
  live longest = picture.bars.map(bar => bar.length()).max() else 1.0

  <figure class="bars light" style.color="{color}">
    for i, bar in picture.bars key i {
      <span class="label">{bar.label}</span>
      <div class="bar" style.width="{100.0 * bar.length() / @longest}%" aria-hidden="true">
        for j, stretch in bar.stretches key j {
          <span
            class="fill-{stretch.fill.name}"
            style.width="{100.0 * stretch.length / bar.length()}%"
          ></span>
        }
        if picture.unit is some(unit) and @longest / unit <= max_rules {
          <span class="rules" style.background-size="{100.0 * unit / bar.length()}% 100%"></span>
        }
      </div>
      <span class="reading">{bar.reading}</span>
    }
  </figure>
}
