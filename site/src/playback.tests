import test_tabs { css, open_tab, wait }
import ./page_helpers { open_with, run_plan, two_steps, write_plan }

with test_tabs

test "the tubes are made one at a time, and the result waits for the last" {
  tab = open_with(two_steps)
  write_plan(tab, [(20, 180), (50, 150)])
  tab.click("Run the plan")
  expect tab.texts(css(".working .strength")) == ["2 mg/mL", "water", "empty"]
  wait(2800ms)
  expect tab.texts(css(".playing p")) == ["Tube B: 150 µL of water, and 50 µL from tube A"]
  expect tab.texts(css(".working .held")) == ["10 µL", "150 µL", "150 µL"]
  expect tab.count(css(".pipette")) == 1 and not tab.is_visible("Plan accepted")
  wait(2s)
  expect tab.count(css(".pipette")) == 0 and tab.is_visible("Plan accepted")
}

test "a second run starts from the step that was changed" {
  tab = open_with(two_steps)
  run_plan(tab, [(20, 180), (50, 200)])
  tab.type("Water in tube B", "150")
  tab.click("Run the plan")
  expect tab.texts(css(".working .strength")) == ["2 mg/mL", "200 µg/mL", "water"]
}

test "skipping, or reloading partway, goes straight to the result" {
  tab = open_with(two_steps)
  write_plan(tab, [(20, 180), (50, 150)])
  tab.click("Run the plan")
  if each(true, false) { tab.click("Skip to the result") } else { tab.reload() }
  expect tab.is_visible("Plan accepted")
  expect tab.texts(css(".working .strength")) == ["2 mg/mL", "200 µg/mL", "50 µg/mL"]
}

test "removing a tube while it's being made stops the playing for good" {
  tab = open_with(two_steps)
  write_plan(tab, [(20, 180), (50, 150)])
  tab.click("Run the plan")
  wait(2800ms)
  tab.click("Remove tube B")
  wait(300ms)
  expect tab.count(css(".pipette")) == 0 and tab.texts(css(".working .held")) == ["10 µL", "200 µL"]
}

test "another tab that moves on stops this one's playing, and both show the new problem" {
  (first, second) = (open_tab("/"), open_tab("/"))
  write_plan(first, [(20, 180)])
  first.click("Run the plan")
  second.click("Next problem")
  expect first.count(css(".pipette")) == 0 and first.value("Water in tube A") == ""
  expect first.texts(css(".targets strong")) == second.texts(css(".targets strong"))
}
