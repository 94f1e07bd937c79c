import colors
import test_tabs { BrowserTab, css, open_tab }
import ../helpers { figures_for }
import ../notation { title, vessel }
import ../page_helpers { enter_job, has_style, open_with, run_plan, two_targets, type_plan }
import ../problem { Ticket }
import ../session { Session }

with test_tabs

test "each vessel is labeled with the strength and volume that her plan leaves in it" {
  tab = open_with(two_targets)
  expect tab.texts(css(".working .strength")) == ["500 µg/mL", "empty"]
  expect tab.texts(css(".wanted .strength")) == ["50 µg/mL", "5 µg/mL"]
  run_plan(tab, [(20, 200), (30, 90)])
  expect tab.texts(css(".working .strength")) == ["500 µg/mL", "≈45.45 µg/mL", "≈11.36 µg/mL"]
  expect tab.texts(css(".working .held")) == ["30 µL", "190 µL", "120 µL"]
  expect tab.texts(css(".transfer")) == ["20 µL", "30 µL"]
}

fn color_of(tab: BrowserTab, liquid: Str) -> colors.Color? {
  colors.parse(try tab.attribute(css("{liquid} rect:first-child"), "fill"))
}

test "a tube takes the color and the level that her volumes give, right or wrong" {
  tab = open_tab("/")
  (tube, target) = (".working .inside-tube .liquid", ".wanted .liquid")
  run_plan(tab, [(20, 180)])
  expect color_of(tab, tube) == colors.rgb(130, 188, 236)
  expect color_of(tab, target) == colors.rgb(130, 188, 236)

  // Two fifths of the tube is the cone's 48 units and 24 more, up from 164.
  expect has_style(tab, tube, " 92px")

  // At 1 in 5, the light is 236 × e^-1.2, 244 × e^-0.52 and 249 × e^-0.11.
  run_plan(tab, [(20, 80)])
  expect color_of(tab, tube) == colors.rgb(71, 145, 223)
  expect has_style(tab, tube, " 112px")
}

test "editing a step empties its tube, and gives the source its liquid back" {
  tab = open_with(two_targets)
  run_plan(tab, [(20, 180), (20, 180)])
  tab.type("Water in tube B", "100")
  expect tab.texts(css(".working .strength")) == ["500 µg/mL", "50 µg/mL", "empty"]
  expect tab.texts(css(".working .held")) == ["30 µL", "200 µL"]
}

test "tubes stay empty from the step that asks for more than its source has" {
  tab = open_with(two_targets)
  run_plan(tab, [(20, 80), (150, 150), (20, 20)])
  expect tab.texts(css(".working .strength")) == ["500 µg/mL", "100 µg/mL", "empty", "empty"]
  expect tab.texts(css(".faulty b")).has("Tube B")
}

test "a tube is ticked once it holds its target, and flagged if it's at fault" {
  tab = open_with(two_targets)
  run_plan(tab, [(20, 180), (20, 180)])
  expect tab.texts(css(".finished b")) == ["Tube B"] and tab.texts(css(".faulty b")) == ["Tube A"]
  tab.type("Transfer into tube A", "22")
  expect tab.count(css(".place.finished, .place.faulty")) == 0
  run_plan(tab, [(22, 198)])
  expect tab.texts(css(".finished b")) == ["Tube A", "Tube B"]
}

test "the vial drains, the arches start at their sources, and a swatch has its target's color" {
  tab = open_with(two_targets)
  run_plan(tab, [(25, 225), (20, 180), (20, 20)])
  tab.type("Source of tube C", "Tube A")
  run_plan(tab, [])

  // 25 µL is a twentieth of a tube, which stands 48 × ∛(5 ÷ 16) up from 164.
  expect has_style(tab, ".inside-vial .liquid", " 131.4")

  // Of four places, tube A's middle is three eighths of the way across, and tube C is two further.
  expect has_style(tab, ":nth-child(3 of .transfer)", "left: 37.5%")
  expect has_style(tab, ":nth-child(3 of .transfer)", "width: calc(50% - 10px)")

  // The light is 236 × e^-0.045, 244 × e^-0.6 and 249 × e^-0.42.
  expect has_style(tab, ".targets li:last-child .swatch", "rgb(226, 134, 164)")
}

// How far down the drawing the surface of a liquid is.
fn surface(tab: BrowserTab, selector: Str) -> F64 {
  style = tab.attribute(css("{selector} .liquid"), "style") else panic("there's no liquid")
  figure = style.cut_last(' ').1 else panic("there's no level")
  figure.cut_text("px").0.to_float() else panic("the level isn't a number")
}

test "less liquid never stands higher, whether it's in the vial or a tube" {
  // There are 30 µL in the vial, and 200 µL are wanted.
  tab = open_tab("/")
  expect surface(tab, ".inside-vial") > surface(tab, ".wanted")
  run_plan(tab, [(15, 0)])
  expect surface(tab, ".inside-vial") == surface(tab, ".working .inside-tube")
  run_plan(tab, [(14, 0)])
  expect surface(tab, ".inside-vial") < surface(tab, ".working .inside-tube")
  run_plan(tab, [(14, 3)])
  expect surface(tab, ".inside-vial") > surface(tab, ".working .inside-tube")
}

// Every label lies inside the rack, and clear of all the others.
fn expect_whole_labels(tab: BrowserTab) {
  rack = tab.bounding_box(css(".rack"))
  labels = tab.bounding_boxes(css(".rack :is(figcaption > *, .transfer > span, .eyebrow)"))
  for i, label in labels {
    expect rack.x <= label.x and label.x + label.width <= rack.x + rack.width and rack.y <= label.y
    expect labels[..i].filter(other => other.overlaps(label)) == []
  }
}

test "every tube's letter, strength and volume can be read on a phone and on a tablet" {
  set_time_limit(120s)
  tab = open_with(Session { ticket: Ticket { skill: :leftover, level: 3, seed: 1 } })
  accepted = [(20, 100), (25, 100), (24, 96), (20, 80), (20, 80)]
  for tubes in 4..=5 {
    run_plan(tab, accepted[..tubes])
    for width in [360, 980, 1024, 1100] {
      tab.resize(width, 800)
      expect tab.count(css(".working figcaption > *")) == 3 * (tubes + 1)
      expect_whole_labels(tab)
    }
  }
}

// The page's layout changes at 560, 700 and 980 px, and the rack is narrowest just above each.
const widths = [
  360, 400, 480, 559, 560, 699, 700, 760, 979, 980, 1040, 1100, 1165, 1170, 1200, 1400,
]

test "no label covers another, whatever the width and however full the rack" {
  set_time_limit(120s)
  tab = open_tab("/")
  tab.set_reduced_motion(true)
  wanted = ["1,234.5 at 6.1725 mg/mL", "1,234.5 at 1.2345 mg/mL", "1,234.5 at 617.25 µg/mL"]
  enter_job(tab, figures_for("12.345 mg/mL", "9,999.9 0.1 9,999.9", wanted[..each(1, 3)]))

  // These give ticks, flags, the longest volumes and strengths, and arches of every height.
  large: (Text, Text) = ("1,412.5", "1,412.5")
  weak: (Text, Text) = ("0.1", "8,888.8")
  for (volumes, sources) in [
    (large, [0, 1, 2, 3, 4]),
    (large, [0, 0, 0, 0, 0]),
    (large, [0, 0, 1, 2, 1]),
    (weak, [0, 1, 2, 3, 4]),
  ] {
    type_plan(tab, List.filled(5, volumes))
    for i in 1..5 { tab.type("Source of {vessel(i + 1)}", title(sources[i])) }
    run_plan(tab, [])
    for width in widths {
      tab.resize(width, 800)
      expect_whole_labels(tab)
    }
  }

  // With fewer tubes, a phone shows the targets too.
  for tube in ["E", "D", "C"] {
    tab.press_in("Remove tube {tube}", "enter")
    type_plan(tab, [large, large])
    run_plan(tab, [])
    for width in widths {
      tab.resize(width, 800)
      expect_whole_labels(tab)
    }
  }
}
