import test_tabs { css }
import ../page_helpers { open_with, run_plan, two_steps, two_targets }

with test_tabs

test "the ledger accounts for all the liquid and all the dye" {
  tab = open_with(two_targets)
  run_plan(tab, [(25, 225), (30, 270)])
  expect tab.texts(css(".ledger tbody b")) == ["Stock", "Tube A", "Tube B"]
  expect tab.texts(css(".ledger .figure")) == [
    "50 µL", "full strength", "25 µL", "25 µL", "12.5 µg",
    "25 + 225 = 250 µL", "1 in 10", "30 µL", "220 µL", "11 µg",
    "30 + 270 = 300 µL", "1 in 100", "–", "300 µL", "1.5 µg",
  ]

  expect tab.texts(css(".balance")) == [
    "The vessels hold 545 µL in all: 50 µL of stock and 495 µL of water. Between them they have "
      + "the stock’s whole 25 µg of dye.",
  ]
}

test "the ledger shows where her expectation parts from what she made" {
  tab = open_with(two_steps)
  run_plan(tab, [(20, 200), (50, 150)])
  expect tab.texts(css(".ledger .faulty")) == ["Tube A"]
  expect tab.texts(css("td:has(.expected)")) == ["1 in 11, not 1 in 10", "1 in 44, not 1 in 40"]
  run_plan(tab, [(20, 180), (50, 200)])
  expect tab.texts(css(".ledger .faulty")) == ["Tube B"]
  expect tab.texts(css("td:has(.expected)")) == ["1 in 50, not 1 in 40"]
}
