import test_tabs { BrowserTab, css, open_tab }
import ../helpers { figures_for }
import ../page_helpers {
  advice, details, has_style, headings, in_a_job, open_with, run_plan, two_steps, two_targets,
  type_plan, write_plan,
}
import ../problem { Ticket }
import ../session { Session }

with test_tabs

fn place_of(tab: BrowserTab, heading: Str) -> Size {
  headings(tab).find(heading) else panic("no finding is headed {heading}")
}

fn detail_of(tab: BrowserTab, heading: Str) -> Text { details(tab)[place_of(tab, heading)] }

fn advice_on(tab: BrowserTab, heading: Str) -> Text { advice(tab)[place_of(tab, heading)] }

test "parts taken for totals are explained in her own volumes" {
  tab = open_tab("/")
  run_plan(tab, [(25, 250)])
  expect headings(tab) == ["Parts confused with the total in tube A"]
  expect details(tab) == [
    "It looks as if you meant 25 µL with 250 µL of water to be 1 in 10. But the transfer is part "
      + "of the total too, and 25 µL in 275 µL is 1 in 11.",
  ]

  expect advice(tab)
    == ["For 1 in 10, 250 µL is the total, so the water is 250 µL − 25 µL = 225 µL."]

  expect tab.texts(css(".bars .reading")) == ["1 in 10", "1 in 11"]
}

test "a habit that spoils two targets is told once" {
  tab = open_with(two_targets)
  run_plan(tab, [(25, 250), (20, 200)])
  expect headings(tab) == ["Parts confused with the total in tube A"]
  expect details(tab)[0].ends_with("The same happened in tube B.")
}

test "added factors are explained in her own volumes" {
  tab = open_with(two_steps)
  run_plan(tab, [(20, 300), (20, 460)])
  expect headings(tab) == ["Factors added together in tube B"]
  expect details(tab) == [
    "It looks as if you added: 16 + 24 = 40. But tube B dilutes what is already diluted, so the "
      + "factors multiply: 16 × 24 = 384.",
  ]

  expect advice(tab) == ["From 1 in 16, the factor still to make is 40 ÷ 16 = 2.5."]

  expect tab.texts(css(".bars .reading")) == ["16 + 24 = 40", "16 × 24 = 384"]
}

test "forgotten liquid is explained in her own volumes, and following the advice works" {
  tab = open_with(two_targets)
  run_plan(tab, [(21, 189), (30, 270)])
  expect headings(tab) == ["Liquid forgotten after a transfer from tube A"]
  expect details(tab) == [
    "Tube A has the right strength. You made 210 µL, but it then gave 30 µL to tube B. That leaves "
      + "180 µL, and 200 µL is needed.",
  ]

  expect advice(tab) == ["Make enough to keep and to pass on: at least 200 µL + 30 µL = 230 µL."]

  expect tab.texts(css(".bars .reading")) == ["200 µL", "210 − 30 = 180 µL"]
  run_plan(tab, [(23, 207), (30, 270)])
  expect headings(tab) == []
  expect tab.texts(css(".delivered")) == [
    "You made 200 µL at 50 µg/mL in tube A and 300 µL at 5 µg/mL in tube B, within every limit.",
  ]
}

test "a miss with no known habit is traced to its tube" {
  tab = open_with(two_steps)
  run_plan(tab, [(20, 80), (50, 250)])
  expect headings(tab) == ["Tube B is too strong for 50 µg/mL"]
  expect details(tab) == [
    "50 µL from tube A in a total of 300 µL is a factor of 6. That brings it to 1 in 30, and the "
      + "target is 1 in 40.",
  ]

  expect advice(tab) == ["From 1 in 5, the factor still to make is 40 ÷ 5 = 8."]
}

test "a near miss, a missing tube and an inherited error each get their own words" {
  tab = open_with(two_targets)
  run_plan(tab, [(30, 271)])
  expect headings(tab) == ["Tube A is too weak for 50 µg/mL", "No tube makes 5 µg/mL"]
  expect detail_of(tab, "Tube A is too weak for 50 µg/mL")
    .contains("≈1 in 10.03, and the target is 1 in 10. It’s very close")
  run_plan(tab, [(30, 210), (20, 180)])
  expect headings(tab) == ["Tube A is too strong for 50 µg/mL", "Tube B inherits the error"]
}

test "too little of the right strength says how much to make" {
  tab = open_with(two_steps)
  run_plan(tab, [(20, 180), (30, 90)])
  expect details(tab)
    == ["The strength is right, but you end with 120 µL of it, and 200 µL is needed."]

  expect advice(tab) == ["Scale up the transfer and the water together, to make at least 200 µL."]
}

test "the right strength is still refused if the equipment can't make it" {
  tab = open_with(two_steps)
  run_plan(tab, [(5, 195)])
  expect details(tab) == ["5 µL is less than the pipette’s 20 µL minimum."]
  expect advice(tab) == ["A factor of 40 is more than one tube can do, so split it into steps."]
  run_plan(tab, [(10, 90), (50, 150)])
  expect advice(tab) == ["Scale up the transfer and the water together."]
  tab.click("Remove tube B")
  run_plan(tab, [(20, 780)])
  expect details(tab) == ["20 µL + 780 µL = 800 µL, and a tube holds 500 µL."]
  run_plan(tab, [(40, 360), (50, 150)])
  expect details(tab)
    == ["Tube A asks for 40 µL, but the stock has only 30 µL, so the run stopped there."]
  expect headings(tab).size == 1 and tab.is_visible("Not there yet")
}

test "drawing the same liquid twice is forgotten liquid too" {
  tab = open_with(two_targets)
  run_plan(tab, [(20, 80), (110, 110), (20, 380)])
  tab.type("Transfer into tube B", "100")
  tab.type("Water in tube B", "100")
  tab.type("Source of tube C", "Tube A")
  run_plan(tab, [])
  expect headings(tab) == ["Liquid forgotten after a transfer from tube A"]
  expect details(tab) == [
    "Tube C asks for 20 µL, but tube A has already given 100 µL to tube B. That leaves 0 µL of its "
      + "100 µL, so the run stopped there.",
  ]

  expect advice(tab) == ["Make at least 120 µL in tube A."]
}

test "where one short tube feeds another, she's told to mend the later one first" {
  tab = open_with(two_targets)
  run_plan(tab, [(20, 180), (20, 180), (20, 180)])
  expect advice(tab) == [
    "Make enough to keep and to pass on: at least 200 µL + 20 µL = 220 µL. Mend tube B first, since "
      + "it may need a larger transfer.",
    "Make enough to keep and to pass on: at least 200 µL + 20 µL = 220 µL.",
  ]
}

test "a mistake's bars are drawn to one scale" {
  tab = open_with(two_steps)
  run_plan(tab, [(20, 380), (20, 380)])
  expect has_style(tab, ":nth-child(1 of .bar)", "width: 10%")
  expect has_style(tab, ":nth-child(2 of .bar)", "width: 100%")
  expect has_style(tab, ".fill-unnoticed", "width: 90%")
}

test "advice on too little allows for what the tube passes on" {
  tab = open_with(two_targets)
  run_plan(tab, [(15, 135), (30, 270)])
  expect headings(tab) == ["Too little in tube A", "The transfer into tube A is too small"]
  expect detail_of(tab, "Too little in tube A")
    == "The strength is right, but you end with 120 µL of it, and 200 µL is needed."
  expect advice_on(tab, "Too little in tube A")
    == "Scale up the transfer and the water together, to make at least 230 µL."
}

test "the pipette's minimum applies to the water too" {
  tab = open_with(two_steps)
  run_plan(tab, [(30, 10), (20, 280), (100, 100)])
  expect headings(tab) == ["The water for tube A is too little to measure"]
  expect details(tab) == ["10 µL is less than the pipette’s 20 µL minimum."]
}

test "advice with a rounded factor gives its exact parts, and following them works" {
  tab = open_with(two_steps)
  run_plan(tab, [(20, 181), (50, 150)])
  expect advice(tab) == [
    "From 1 in 10.05, the factor still to make is 40 ÷ 10.05 ≈ 3.98. To be exact, take 201 parts in "
      + "800.",
  ]

  type_plan(tab, [("20", "181"), ("60.3", "179.7")])
  run_plan(tab, [])
  expect tab.is_visible("Plan accepted")
}

test "where no tube can be made in the exact parts, she's told what to change instead" {
  tab = open_with(two_steps)

  // This would take 2,011 parts in 8,000, and a tube holds 5,000 tenths of a microliter.
  type_plan(tab, [("20", "181.1"), ("50", "150")])
  run_plan(tab, [])
  expect advice(tab) == [
    "From 1 in 10.055, the factor still to make is 40 ÷ 10.055 ≈ 3.978. No tube can make exactly "
      + "that with this equipment, so change an earlier tube or split the step.",
  ]

  run_plan(tab, [(30, 15), (20, 400)])
  expect headings(tab)
    == ["Tube B is too strong for 50 µg/mL", "The water for tube A is too little to measure"]
  expect advice_on(tab, "Tube B is too strong for 50 µg/mL").ends_with(
    "≈ 26.67. That’s more than one tube can do, so change an earlier tube or split the step."
  )
}

test "advice on parts for the total gives the exact parts too" {
  tab = open_with(two_steps)
  run_plan(tab, [(20, 220), (60, 200)])
  expect advice(tab) == [
    "For ≈1 in 3.333, 200 µL is the total, so the water is 200 µL − 60 µL = 140 µL. To be exact, "
      + "take 3 parts in 10.",
  ]
}

test "a tube that overflows with the wrong water is advised by the factor that it ought to have" {
  tab = in_a_job(figures_for("1 mg/mL", "100 20 200", ["200 at 100 µg/mL"]))
  run_plan(tab, [(20, 200)])
  expect headings(tab) == ["Parts confused with the total in tube A", "Tube A overflows"]
  expect advice(tab) == [
    "For 1 in 10, 200 µL is the total, so the water is 200 µL − 20 µL = 180 µL.",
    "With the right water, for a factor of 10, it will fit.",
  ]

  run_plan(tab, [(30, 300)])
  expect headings(tab) == ["Parts confused with the total in tube A", "Tube A overflows"]
  expect advice_on(tab, "Tube A overflows")
    == "Scale down the transfer and the water together, at a factor of 10."
  run_plan(tab, [(20, 230)])
  expect headings(tab) == ["Tube A is too weak for 100 µg/mL", "Tube A overflows"]
  expect advice_on(tab, "Tube A overflows")
    == "With the right water, for a factor of 10, it will fit."
}

test "a step is still to be split if the factor that it ought to have is out of reach" {
  tab = open_with(two_steps)
  for (volumes, limit) in [
    ((20, 780), "Tube A overflows"),
    ((20, 800), "Tube A overflows"),
    ((10, 90), "The transfer into tube A is too small"),
  ] {
    run_plan(tab, [volumes])
    expect headings(tab).last() == limit
    expect advice_on(tab, limit)
      == "A factor of 40 is more than one tube can do, so split it into steps."
  }
}

test "she isn't told to scale a tube that no size of its step would suit" {
  // 100 µL at 1 in 24, in tubes of 100 µL.
  tab = open_with(Session {
    ticket: Ticket { skill: :factors, level: 1, seed: 956464, minimum: :five },
  })

  way_out =
    "With this equipment, no step of 1 in 6 makes the 100 µL that tube B needs. So change an "
      + "earlier tube, or make more of that strength in a second tube."
  run_plan(tab, [(5, 15), (15, 75)])
  expect headings(tab) == ["Too little in tube B"] and advice(tab) == [way_out]
  type_plan(tab, [("5", "15"), ("16.7", "83.5")])
  run_plan(tab, [])
  expect headings(tab) == ["Tube B overflows"] and advice(tab) == [way_out]
  run_plan(tab, [(5, 25), (25, 75)])
  expect tab.is_visible("Plan accepted")
}

test "a step that has to be split isn't also to be scaled up" {
  tab = open_with(two_steps)
  run_plan(tab, [(2, 78)])
  expect headings(tab) == ["Too little in tube A", "The transfer into tube A is too small"]
  expect advice(tab)
    == List.filled(2, "A factor of 40 is more than one tube can do, so split it into steps.")
  run_plan(tab, [(20, 180), (25, 75)])
  expect advice(tab) == ["Scale up the transfer and the water together, to make at least 200 µL."]
}

test "she isn't told to take less where no transfer would leave enough" {
  tab = in_a_job(figures_for("1 mg/mL", "100 20 500", ["500 at 100 µg/mL", "200 at 10 µg/mL"]))
  run_plan(tab, [(50, 450), (20, 180)])
  expect headings(tab) == ["Liquid forgotten after a transfer from tube A"]
  expect advice(tab) == [
    "Tube A would need 520 µL, and it holds 500 µL. So make more of that strength in a second tube.",
  ]

  write_plan(tab, [(50, 450), (20, 180), (20, 180)])
  tab.type("Source of tube B", "Stock")
  run_plan(tab, [])
  expect tab.is_visible("Plan accepted")
}

test "nor to take less of the stock, where two of the smallest transfers are too much" {
  tab = open_with(two_steps)
  write_plan(tab, [(20, 180), (20, 180), (50, 150)])
  tab.type("Source of tube B", "Stock")
  run_plan(tab, [])
  expect advice(tab) == [
    "That’s all the stock there is. Change an earlier tube, or draw on a tube that you’ve already made.",
  ]
}

test "she's still told to take less where that works, and to scale the tube if it needs that too" {
  tab = open_with(two_targets)
  ran_dry = "There isn’t enough in tube A"
  run_plan(tab, [(25, 225), (300, 2700)])
  expect headings(tab) == ["Tube B overflows", ran_dry]
  expect advice_on(tab, ran_dry)
    == "Make at least 500 µL in tube A, so that it keeps 200 µL, or take less."
  run_plan(tab, [(20, 180), (400, 3600)])
  expect headings(tab) == ["Tube B overflows", ran_dry]
  expect detail_of(tab, ran_dry)
    == "Tube B asks for 400 µL, but tube A has only 200 µL, so the run stopped there."
  expect advice_on(tab, ran_dry)
    == "Tube A would need 600 µL, and it holds 500 µL. So take less from it, and scale it up."

  run_plan(tab, [(22, 198), (20, 180)])
  expect tab.is_visible("Plan accepted")
}

test "water that's too little at any size isn't to be scaled up, or split" {
  tab = open_with(two_steps)
  run_plan(tab, [(20, 180), (99, 1), (99, 297)])
  expect headings(tab)
    == ["Tube C is too weak for 50 µg/mL", "The water for tube B is too little to measure"]
  expect advice_on(tab, "The water for tube B is too little to measure")
    == "No tube can make exactly 99 parts in 100 with this equipment, so share the "
      + "dilution more evenly between the tubes."
}

test "too little water in a tube that's too strong only needs the right water" {
  tab = open_with(two_steps)
  run_plan(tab, [(20, 180), (50, 10)])
  expect headings(tab)
    == ["Tube B is too strong for 50 µg/mL", "The water for tube B is too little to measure"]
  expect advice_on(tab, "The water for tube B is too little to measure")
    == "With the right water, for a factor of 4, it will be enough to measure."
}

test "where a larger tube would take more stock than there is, she's told to take less from it" {
  tab = open_with(two_steps)
  run_plan(tab, [(20, 20), (100, 400), (50, 150)])
  expect headings(tab) == ["There isn’t enough in tube A"]
  expect advice(tab)
    == ["At this factor, tube A would take more stock than there is. So take less from it."]
  run_plan(tab, [(20, 20), (20, 80)])
  expect tab.is_visible("Plan accepted")
}

test "where no smaller first transfer would leave enough stock, she's told to change the plan" {
  tab = open_with(two_steps)
  write_plan(tab, [(40, 40), (20, 180), (50, 150)])
  tab.type("Source of tube B", "Stock")
  run_plan(tab, [])
  expect advice(tab) == ["That’s all the stock there is, so change the plan to need less of it."]
}

test "a tube that overflows in parts that no tube can make has her change an earlier one" {
  tab = open_with(two_steps)
  type_plan(tab, [("20", "181.1"), ("201.1", "598.9")])
  run_plan(tab, [])
  expect headings(tab) == ["Tube B overflows"]
  expect advice(tab) == [
    "No tube can make exactly 2,011 parts in 8,000 with this equipment, so change an earlier tube.",
  ]
}

test "a miss from the stock is to be split, if one tube can't reach the target" {
  tab = open_with(two_steps)
  run_plan(tab, [(20, 20)])
  expect advice(tab) == [
    "From full strength, the factor to make is 40. That’s more than one tube can do, so split it "
      + "into steps.",
  ]
}

test "so is one whose factor is rounded" {
  tab = in_a_job(figures_for("1 mg/mL", "100 20 500", ["200 at 30 µg/mL"]))
  run_plan(tab, [(20, 20)])
  expect advice(tab) == [
    "From full strength, the factor to make is ≈33.33. That’s more than one tube can do, so split "
      + "the step.",
  ]
}

test "where a second tube is the only way and the rack is full, she's told to free one" {
  tab = in_a_job(figures_for("1 mg/mL", "100 20 500", ["500 at 100 µg/mL", "200 at 10 µg/mL"]))
  run_plan(tab, [(50, 450), (20, 180), (20, 0), (20, 0), (20, 0)])
  expect headings(tab) == ["Liquid forgotten after a transfer from tube A"]
  expect advice(tab) == [
    "Tube A would need 520 µL, and it holds 500 µL. So make more of that strength in a second tube. "
      + "The rack is full, so you’d have to free one.",
  ]
}
