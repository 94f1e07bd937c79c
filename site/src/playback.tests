import sim { always }
import test_tabs { BrowserTab, css, open_tab, role, wait }
import ./page_helpers { headings, open_with, run_plan, two_steps, write_plan }
import ./session { Session }

with test_tabs

test "the tubes are made one at a time, and the result waits for the last" {
  tab = open_with(two_steps)
  write_plan(tab, [(20, 180), (50, 150)])
  tab.click("Run the plan")
  expect tab.texts(css(".working .strength")) == ["2 mg/mL", "water", "empty"]
  wait(2800ms)
  expect tab.texts(css(".playing p")) == ["Tube B: 150 µL of water, and 50 µL from tube A"]
  expect tab.texts(css(".working .held")) == ["10 µL", "150 µL", "150 µL"]
  expect tab.count(css(".pipette")) == 1 and not tab.is_visible("Plan accepted")
  wait(2s)
  expect tab.count(css(".pipette")) == 0 and tab.is_visible("Plan accepted")
}

test "a second run starts from the step that was changed" {
  tab = open_with(two_steps)
  run_plan(tab, [(20, 180), (50, 200)])
  tab.type("Water in tube B", "150")
  tab.click("Run the plan")
  expect tab.texts(css(".working .strength")) == ["2 mg/mL", "200 µg/mL", "water"]
}

test "skipping, or reloading partway, goes straight to the result" {
  tab = open_with(two_steps)
  write_plan(tab, [(20, 180), (50, 150)])
  tab.click("Run the plan")
  if each(true, false) { tab.click("Skip to the result") } else { tab.reload() }
  expect tab.is_visible("Plan accepted")
  expect tab.texts(css(".working .strength")) == ["2 mg/mL", "200 µg/mL", "50 µg/mL"]
}

test "a double click on Run keeps the win back until the playing ends, and it counts once" {
  tab = open_with(two_steps)
  write_plan(tab, [(20, 180), (50, 150)])
  tab.double_click("Run the plan")
  expect tab.count(css(".pipette")) == 1 and tab.count(role(:img, "0 of 6 wins")) == 3
  wait(10s)
  expect tab.attribute(css(".progress li:nth-child(2) .drops"), "aria-label") == "1 of 6 wins"
  expect tab.texts(css(".consequence")) == ["Your first run worked, so this problem is a win."]
}

test "Enter pressed again while the pipette moves keeps the mistake back until it's stopped" {
  tab = open_with(two_steps)
  write_plan(tab, [(20, 380), (20, 380)])
  tab.press("enter")
  wait(1s)
  tab.press("enter")
  expect tab.count(css(".pipette")) == 1 and tab.texts(css(".standing"))[1] == "Level 1 of 3"
  tab.click("Skip to the result")
  expect tab.texts(css(".standing"))[1] == "Coming back, 2 wins to clear"
}

type Deed = run | enter | write(is_right: Bool) | watch(tenths: Tenths) | stop | see_working_plan
type Tenths = Int where 0 <= it <= 50
type Deeds = List<Deed> where it.size <= 8

// Everything outside the rack that a win or a mistake changes.
fn score(tab: BrowserTab) -> (List<Text>, Int, Int) {
  (tab.texts(css(".progress")), tab.count(css(".earned")), tab.count(css(".plan .primary")))
}

fn write_try(tab: BrowserTab, is_right: Bool) {
  write_plan(tab, if is_right { [(20, 180), (50, 150)] } else { [(20, 380), (20, 380)] })
}

test "whatever she does, the score stands still while a run plays" (is_right: Bool, deeds: Deeds) {
  tab = open_with(two_steps)
  write_try(tab, is_right)
  var at_rest = score(tab)
  for deed in [Deed.run] + deeds {
    match deed {
      :run => tab.click("Run the plan")
      :enter => tab.press_in("Water in tube B", "enter")
      :write(is_now_right) => write_try(tab, is_now_right)
      :watch(tenths) => wait(100ms * tenths)
      :stop => if tab.is_visible("Skip to the result") { tab.click("Skip to the result") }
      :see_working_plan => if tab.is_visible("A working plan") { tab.click("A working plan") }
    }

    if tab.is_visible("Skip to the result") {
      expect score(tab) == at_rest
    } else {
      at_rest = score(tab)
    }
  }

  // Once it's over, nothing is held back, and the first run has counted once.
  wait(10s)
  expect tab.count(css(".earned")) == if is_right { 1 } else { 0 }
  expect tab.texts(css(".owed")) == if is_right { [] } else { ["Coming back, 2 wins to clear"] }
}

test "removing a tube while it's being made stops the playing for good" {
  tab = open_with(two_steps)
  write_plan(tab, [(20, 180), (50, 150)])
  tab.click("Run the plan")
  wait(2800ms)
  tab.click("Remove tube B")
  wait(300ms)
  expect tab.count(css(".pipette")) == 0 and tab.texts(css(".working .held")) == ["10 µL", "200 µL"]
}

test "another tab that moves on stops this one's playing, and both show the new problem" {
  (first, second) = (open_tab("/"), open_tab("/"))
  write_plan(first, [(20, 180)])
  first.click("Run the plan")
  second.click("Next problem")
  expect first.count(css(".pipette")) == 0 and first.value("Water in tube A") == ""
  expect first.texts(css(".targets strong")) == second.texts(css(".targets strong"))
}

fn open_with_less_motion(session: Session) -> BrowserTab {
  tab = open_with(session)
  tab.set_reduced_motion(true)
  tab
}

test "with less motion, a run goes straight to its result, and counts as any other" {
  tab = open_with_less_motion(two_steps)
  write_plan(tab, [(20, 180), (50, 150)])
  always(() => tab.count(css(".pipette, .playing")) == 0, () => tab.click("Run the plan"))
  expect tab.is_visible("Plan accepted") and tab.texts(role(:status)).has("The plan was accepted.")
  expect tab.texts(css(".working .strength")) == ["2 mg/mL", "200 µg/mL", "50 µg/mL"]
  expect tab.texts(css(".working .held")) == ["10 µL", "150 µL", "200 µL"]
  expect tab.texts(css(".finished b")) == ["Tube B"] and tab.count(css(".earned")) == 1
}

test "with less motion, a mistake and the working plan are shown at once too" {
  tab = open_with_less_motion(two_steps)
  write_plan(tab, [(20, 380), (20, 380)])
  always(
    () => tab.count(css(".pipette, .playing")) == 0,
    () => {
      tab.click("Run the plan")
      expect headings(tab) == ["Factors added together in tube B"]
      expect tab.texts(css(".working .strength")) == ["2 mg/mL", "100 µg/mL", "5 µg/mL"]
      expect tab.texts(css(".standing.owed")) == ["Coming back, 2 wins to clear"]
      tab.click(role(:tab, "A working plan"))
      expect tab.texts(css(".working .strength")) == ["2 mg/mL", "200 µg/mL", "50 µg/mL"]
      expect tab.texts(css(".finished b")) == ["Tube B"]
      wait(10s)
    },
  )
}

test "the device is asked at each run, so a change of setting needs no reload" {
  tab = open_with_less_motion(two_steps)
  run_plan(tab, [(20, 180), (50, 150)])
  tab.set_reduced_motion(false)
  tab.click("Run the plan")
  expect tab.count(css(".pipette")) == 1

  // A run that's started while the last one plays leaves no pipette behind.
  tab.set_reduced_motion(true)
  tab.click("Run the plan")
  expect tab.count(css(".pipette")) == 0 and tab.is_visible("Plan accepted")
}
