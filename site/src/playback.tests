import sim { always }
import test_tabs { BrowserTab, css, open_tab, role, wait }
import ./page_helpers { open_with, run_plan, two_steps, write_plan }
import ./session { Session }

with test_tabs

test "the tubes are made one at a time, and the result waits for the last" {
  tab = open_with(two_steps)
  write_plan(tab, [(20, 180), (50, 150)])
  tab.click("Run the plan")
  expect tab.texts(css(".working .strength")) == ["2 mg/mL", "water", "empty"]
  wait(2800ms)
  expect tab.texts(css(".playing p")) == ["Tube B: 150 µL of water, and 50 µL from tube A"]
  expect tab.texts(css(".working .held")) == ["10 µL", "150 µL", "150 µL"]
  expect tab.count(css(".pipette")) == 1 and not tab.is_visible("Plan accepted")
  wait(2s)
  expect tab.count(css(".pipette")) == 0 and tab.is_visible("Plan accepted")
}

test "a second run starts from the step that was changed" {
  tab = open_with(two_steps)
  run_plan(tab, [(20, 180), (50, 200)])
  tab.type("Water in tube B", "150")
  tab.click("Run the plan")
  expect tab.texts(css(".working .strength")) == ["2 mg/mL", "200 µg/mL", "water"]
}

test "skipping, or reloading partway, goes straight to the result" {
  tab = open_with(two_steps)
  write_plan(tab, [(20, 180), (50, 150)])
  tab.click("Run the plan")
  if each(true, false) { tab.click("Skip to the result") } else { tab.reload() }
  expect tab.is_visible("Plan accepted")
  expect tab.texts(css(".working .strength")) == ["2 mg/mL", "200 µg/mL", "50 µg/mL"]
}

test "a double click on Run keeps the win back until the playing ends, and it counts once" {
  tab = open_with(two_steps)
  write_plan(tab, [(20, 180), (50, 150)])
  tab.double_click("Run the plan")
  expect tab.count(css(".pipette")) == 1 and tab.count(role(:img, "0 of 6 wins")) == 3
  wait(10s)
  expect tab.attribute(css(".progress li:nth-child(2) .drops"), "aria-label") == "1 of 6 wins"
  expect tab.texts(css(".consequence")) == ["Your first run worked, so this problem is a win."]
}

test "Enter pressed again while the pipette moves keeps the mistake back until it's stopped" {
  tab = open_with(two_steps)
  write_plan(tab, [(20, 380), (20, 380)])
  tab.press("enter")
  wait(1s)
  tab.press("enter")
  expect tab.count(css(".pipette")) == 1 and tab.texts(css(".standing"))[1] == "Level 1 of 3"
  tab.click("Skip to the result")
  expect tab.texts(css(".standing"))[1] == "Coming back, 2 wins to clear"
}

test "removing a tube while it's being made stops the playing for good" {
  tab = open_with(two_steps)
  write_plan(tab, [(20, 180), (50, 150)])
  tab.click("Run the plan")
  wait(2800ms)
  tab.click("Remove tube B")
  wait(300ms)
  expect tab.count(css(".pipette")) == 0 and tab.texts(css(".working .held")) == ["10 µL", "200 µL"]
}

test "another tab that moves on stops this one's playing, and both show the new problem" {
  (first, second) = (open_tab("/"), open_tab("/"))
  write_plan(first, [(20, 180)])
  first.click("Run the plan")
  second.click("Next problem")
  expect first.count(css(".pipette")) == 0 and first.value("Water in tube A") == ""
  expect first.texts(css(".targets strong")) == second.texts(css(".targets strong"))
}

fn open_with_less_motion(session: Session) -> BrowserTab {
  tab = open_with(session)
  tab.set_reduced_motion(true)
  tab
}

test "with less motion, a run goes straight to its result, and counts as any other" {
  tab = open_with_less_motion(two_steps)
  write_plan(tab, [(20, 180), (50, 150)])
  always(() => tab.count(css(".pipette, .playing")) == 0, () => tab.click("Run the plan"))
  expect tab.is_visible("Plan accepted") and tab.texts(role(:status)).has("The plan was accepted.")
  expect tab.texts(css(".working .strength")) == ["2 mg/mL", "200 µg/mL", "50 µg/mL"]
  expect tab.texts(css(".working .held")) == ["10 µL", "150 µL", "200 µL"]
  expect tab.texts(css(".finished b")) == ["Tube B"] and tab.count(css(".earned")) == 1
}

test "with less motion, a mistake and the working plan are shown at once too" {
  tab = open_with_less_motion(two_steps)
  write_plan(tab, [(20, 380), (20, 380)])
  always(
    () => tab.count(css(".pipette, .playing")) == 0,
    () => {
      tab.click("Run the plan")
      expect tab.texts(css(".finding h3")) == ["Factors added together in tube B"]
      expect tab.texts(css(".working .strength")) == ["2 mg/mL", "100 µg/mL", "5 µg/mL"]
      expect tab.texts(css(".standing.owed")) == ["Coming back, 2 wins to clear"]
      tab.click(role(:tab, "A working plan"))
      expect tab.texts(css(".working .strength")) == ["2 mg/mL", "200 µg/mL", "50 µg/mL"]
      expect tab.texts(css(".finished b")) == ["Tube B"]
      wait(10s)
    },
  )
}

test "the device is asked at each run, so a change of setting needs no reload" {
  tab = open_with_less_motion(two_steps)
  run_plan(tab, [(20, 180), (50, 150)])
  tab.set_reduced_motion(false)
  tab.click("Run the plan")
  expect tab.count(css(".pipette")) == 1

  // A run that's started while the last one plays leaves no pipette behind.
  tab.set_reduced_motion(true)
  tab.click("Run the plan")
  expect tab.count(css(".pipette")) == 0 and tab.is_visible("Plan accepted")
}
