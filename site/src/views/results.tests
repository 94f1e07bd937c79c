import test_tabs { css, role, wait }
import ../page_helpers { open_with, run_plan, two_steps, two_targets }

with test_tabs

test "the working plan is offered only after a run, and is then played on the rack" {
  tab = open_with(two_steps)
  expect not tab.is_visible(role(:tab, "A working plan"))
  run_plan(tab, [(20, 20)])
  tab.click(role(:tab, "A working plan"))
  expect tab.count(css(".pipette")) == 1
  wait(10s)
  expect tab.texts(css(".working .strength")) == ["2 mg/mL", "200 µg/mL", "50 µg/mL"]
  expect tab.texts(css(".ledger tbody b")) == ["Stock", "Tube A", "Tube B"]
  expect tab.count(css(".rack .faulty, .ledger .faulty")) == 0

  tab.click(role(:tab, "Your plan"))
  expect tab.texts(css(".working .strength")) == ["2 mg/mL", "1 mg/mL"]
  expect tab.value("Water in tube A") == "20" and tab.is_visible("Not there yet")
}

test "the working plan gives its reasons" {
  tab = open_with(two_steps)
  run_plan(tab, [(20, 20)])
  tab.click(role(:tab, "A working plan"))
  expect tab.texts(css(".strategy")) == [
    "Divide the stock’s strength by the target’s, both in µg/mL, to get the factor: 2,000 ÷ 50 = "
      + "40. One tube can make a factor of at most 500 ÷ 20 = 25. This plan takes steps of 10 × 4 = "
      + "40. Its volumes are worked out from the last tube back.",
  ]

  expect tab.texts(css(".working-plan li > *")) == [
    "Tube A: 20 µL from the stock and 180 µL of water, to make 1 in 10",
    "It has to pass on 50 µL. 50 ÷ 10 is 5, which is too little for the pipette, so take 20 µL. "
      + "The total is 20 × 10 = 200 µL, and the rest of that is water.",
    "Tube B: 50 µL from tube A and 150 µL of water, to make 1 in 40",
    "It has to hold 200 µL. 200 ÷ 4 is 50, so take 50 µL. The total is 50 × 4 = 200 µL, and the "
      + "rest of that is water.",
  ]
}

test "the working plan stays in view while it's copied, and the copy is accepted" {
  tab = open_with(two_targets)
  run_plan(tab, [(20, 180), (20, 180)])
  tab.click(role(:tab, "A working plan"))
  tab.type("Transfer into tube A", "22")
  tab.type("Water in tube A", "198")
  expect tab.texts(css(".working-plan li > *"))[..2] == [
    "Tube A: 22 µL from the stock and 198 µL of water, to make 1 in 10",
    "It has to keep 200 µL and pass on 20 µL. 220 ÷ 10 is 22, so take 22 µL. The total is 22 × 10 "
      + "= 220 µL, and the rest of that is water.",
  ]

  run_plan(tab, [])
  expect tab.is_visible("Plan accepted")
}

test "moving on from a working plan doesn't give away the next one" {
  tab = open_with(two_steps)
  run_plan(tab, [(20, 20)])
  tab.click(role(:tab, "A working plan"))
  tab.click("Next problem")
  wait(1s)
  expect tab.texts(css(".working .strength"))[1..] == ["empty"]
    and tab.count(css(".working-plan")) == 0
}
