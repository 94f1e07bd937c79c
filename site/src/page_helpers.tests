import json
import test_tabs { BrowserTab, open_blank_tab, wait }
import ./notation
import ./session { Session }

pub fn open_with(session: Session) -> BrowserTab {
  tab = open_blank_tab()
  tab.store(:local, "dilution-ladder", json.encode(session))
  tab.visit("/")
  tab
}

// Types (transfer, water) for each tube, and adds tubes as they're needed.
pub fn write_plan(tab: BrowserTab, steps: [(Int, Int)]) {
  for i, (transfer, water) in steps {
    tube = notation.vessel(i + 1)
    if not tab.is_visible("Water in {tube}") { tab.click("Add a tube") }
    tab.type("Transfer into {tube}", "{transfer}")
    tab.type("Water in {tube}", "{water}")
  }
}

pub fn run_plan(tab: BrowserTab, steps: [(Int, Int)]) {
  write_plan(tab, steps)
  tab.click("Run the plan")
  wait(20s)
}
